// Reads an import's CSV a line at a time, since it may arrive slowly through a pipe.
import csv
import system
import unicode
import ./entries { Entry, Refund, Sale, TakeBack, has_control_character }
import ./money { Amount, Money }

pub data InvalidFeed { reason: Text }

pub unique type Feed { rows: csv.LineReader, columns: List<Text>? = none }

pub fn Feed.new() -> Feed {
  Feed { rows: csv.line_reader_with(csv.Options { max_row_bytes: system.no_limit }) }
}

// Returns the entry that this line ends, if it ends one.
pub fn Feed.add_line(edit self, line: [u8]) -> Entry? {
  match @rows.add_line(line) {
    :row => {}
    :need_input => return none
    :invalid(kind) => fail invalid(@rows.error_line(), "{kind.message()}")
  }

  cells = @rows.row.map(cell => Text(unicode.trim(cell)))
  if @columns is some(columns) { return Row { line: @rows.line, columns, cells }.entry() }
  @columns = read_header(@rows.line, cells)
  none
}

// Fails if the input can't end here.
pub fn Feed.end(edit self) {
  if @rows.end() is :invalid(kind) { fail invalid(@rows.error_line(), "{kind.message()}") }
  if @columns is none { fail InvalidFeed { reason: "the input is empty" } }
}

fn invalid(line: Int, reason: Str) -> InvalidFeed {
  InvalidFeed { reason: "line {line}: {reason}" }
}

fn read_header(line: Int, cells: [Text]) -> List<Text> {
  columns = cells.map(cell => cell.lower_ascii())
  for name in ["kind", "id", "amount"] {
    if not columns.has(name) { fail invalid(line, "the column {name} is missing") }
  }

  for name in ["kind", "id", "amount", "rep", "sale", "take_back"] {
    if columns.count(column => column == name) > 1 {
      fail invalid(line, "the column {name} appears twice")
    }
  }

  for heading in cells {
    if is_misspelled_take_back(heading.lower_ascii()) {
      fail invalid(line, "write take_back for the column \"{heading}\"")
    }
  }

  columns
}

fn is_misspelled_take_back(column: Str) -> Bool {
  var letters = ""
  for char in column.chars {
    is_hyphen = char is '-' | '\u{ad}' | '\u{2010}' | '\u{2011}'
    if not (char.is_space() or is_hyphen or char == '_') { letters.push_char(char) }
  }

  letters == "takeback" and column != "take_back"
}

type Row { line: Int, columns: [Text], cells: [Text] }

fn Row.entry(self) -> Entry {
  if @cells.size != @columns.size {
    fail invalid(@line, "expected {@columns.size} cells, but found {@cells.size}")
  }

  match @cell("kind").lower_ascii() {
    "sale" => :sale(Sale { id: @cell("id"), rep: @cell("rep"), amount: @amount() })
    "refund" => :refund(Refund {
      id: @cell("id"),
      sale: @cell("sale"),
      amount: @amount(),
      take_back: @take_back(),
    })
    else => fail invalid(@line, "kind must be sale or refund")
  }
}

fn Row.cell(self, column: Str) -> Text {
  at = @columns.find(column) else fail invalid(@line, "the column {column} is missing")
  cell = @cells[at]
  if cell.is_empty() { fail invalid(@line, "{column} is empty") }
  if has_control_character(cell) { fail invalid(@line, "{column} has a control character") }

  cell
}

fn Row.money_in(self, column: Str) -> Money? {
  cell = @cell(column)
  money.read_money(cell) catch e { fail invalid(@line, "{column} {e}") }
}

fn Row.amount(self) -> Amount {
  if @money_in("amount") is some(number) and number > 0 { return number }
  fail invalid(@line, "amount must be above zero and in whole cents, such as 1250.00")
}

fn Row.take_back(self) -> TakeBack? {
  at = try @columns.find("take_back")
  if @cells[at].is_empty() { return none }
  if @money_in("take_back") is some(number) and number >= 0 { return number }
  fail invalid(@line, "take_back must be zero or more and in whole cents, such as 12.50")
}
