// Reads an import's CSV a line at a time, since it may arrive slowly through a pipe.
import csv
import system
import unicode
import ./columns { Header, InvalidCsv, Row, invalid }
import ./entries { Entry, Refund, Sale, TakeBack }
import ./money { Amount, Money }

pub unique type Feed { reader: csv.LineReader, header: Header? = none }

pub fn Feed.new() -> Feed {
  Feed { reader: csv.line_reader_with(csv.Options { max_row_bytes: system.no_limit }) }
}

// Returns the entry that this line ends, if it ends one.
pub fn Feed.add_line(edit self, line: [u8]) -> Entry? {
  match @reader.add_line(line) {
    :row => {}
    :need_input => return none
    :invalid(kind) => fail invalid(@reader.error_line(), "{kind.message()}")
  }

  header = @header else {
    first = Header.new(@reader.line, @reader.row)
    check_header(first)
    @header = first
    return none
  }

  cells = @reader.row.map(cell => Text(unicode.trim(cell)))
  row = header.row(@reader.line, cells)
    else fail invalid(@reader.line, "expected {header.names.size} cells, but found {cells.size}")
  entry_of(row)
}

// Fails if the input can't end here.
pub fn Feed.end(edit self) {
  if @reader.end() is :invalid(kind) { fail invalid(@reader.error_line(), "{kind.message()}") }
  if @header is none { fail InvalidCsv { reason: "the input is empty" } }
}

fn check_header(header: Header) {
  for name in ["kind", "id", "amount"] {
    if not header.names.has(name) { fail invalid(header.line, "the column {name} is missing") }
  }

  for name in ["kind", "id", "amount", "rep", "sale", "take_back"] {
    if header.names.count(each => each == name) > 1 {
      fail invalid(header.line, "the column {name} appears twice")
    }
  }

  for at, name in header.names {
    if is_misspelled_take_back(name) {
      fail invalid(header.line, "write take_back for the column \"{header.headings[at]}\"")
    }
  }
}

fn is_misspelled_take_back(column: Str) -> Bool {
  var letters = ""
  for char in column.chars {
    is_hyphen = char is '-' | '\u{ad}' | '\u{2010}' | '\u{2011}'
    if not (char.is_space() or is_hyphen or char == '_') { letters.push_char(char) }
  }

  letters == "takeback" and column != "take_back"
}

fn entry_of(row: Row) -> Entry {
  match text_in(row, "kind").lower_ascii() {
    "sale" =>
      :sale(Sale { id: text_in(row, "id"), rep: text_in(row, "rep"), amount: amount_in(row) })
    "refund" => :refund(Refund {
      id: text_in(row, "id"),
      sale: text_in(row, "sale"),
      amount: amount_in(row),
      take_back: take_back_in(row),
    })
    else => fail invalid(row.line, "kind must be sale or refund")
  }
}

// Only a row that needs the column `rep` or `sale` minds if it's missing.
fn text_in(row: Row, column: Str) -> Str {
  cell = row.cell(column) else fail invalid(row.line, "the column {column} is missing")
  if cell.is_empty() { fail invalid(row.line, "{column} is empty") }
  row.check_no_control_character(column, cell)
  cell
}

fn money_in(row: Row, column: Str) -> Money? { row.read_money(column, text_in(row, column)) }

fn amount_in(row: Row) -> Amount {
  if money_in(row, "amount") is some(number) and number > 0 { return number }
  fail invalid(row.line, "amount must be above zero and in whole cents, such as 1250.00")
}

fn take_back_in(row: Row) -> TakeBack? {
  if (try row.cell("take_back")).is_empty() { return none }
  if money_in(row, "take_back") is some(number) and number >= 0 { return number }
  fail invalid(row.line, "take_back must be zero or more and in whole cents, such as 12.50")
}
