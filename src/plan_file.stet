// Reads a plan: CSV with the columns `from` and `percent`, and perhaps `rep`, `draw` and `note`.
import csv
import unicode
import ./columns { Header, InvalidCsv, Row, invalid }
import ./money { Amount, Money }
import ./plan as plans { FourPlaces, Percent, Plan, Tier }

pub fn parse(text: Str) -> Plan fails InvalidCsv {
  read_rows(csv.reader(text, ',')) catch csv.ParseError(e) { fail InvalidCsv { reason: "{e}" } }
}

fn read_rows(take reader: csv.Reader) -> Plan {
  header = if reader.next() { Header.new(reader.line, reader.row) } else { Header.new(1, []) }
  check_header(header)

  // A plan with no rows just has no tiers, and any fault in the first row is reported before this.
  if not (header.names.has("from") and header.names.has("percent")) and reader.next() {
    _ = rep_of(current_row(header, reader))
    fail InvalidCsv { reason: "the columns from and percent are needed" }
  }

  var plan = Plan { tiers: [] }
  while reader.next() {
    row = current_row(header, reader)
    rep = rep_of(row)
    add_tier(edit plan, rep, row)
    add_draw(edit plan, rep, row)
  }

  if plan.tiers.is_empty() {
    which = if header.names.has("rep") { "general tiers, in rows with no rep" } else { "tiers" }
    fail InvalidCsv { reason: "there are no {which}" }
  }

  plan
}

fn check_header(header: Header) {
  for at, name in header.names {
    if name is not ("from" | "percent" | "rep" | "draw" | "note" | "") {
      heading = header.headings[at]
      fail invalid(header.line, "the column \"{heading}\" isn't from, percent, rep, draw or note")
    }

    if name != "" and header.names[..at].has(name) {
      fail malformed(header.line, :duplicate_column)
    }
  }
}

// These are worded as the library words a plan's other faults of CSV, with the line last.
fn malformed(line: Int, kind: csv.ErrorKind) -> InvalidCsv {
  InvalidCsv { reason: "{kind.message()}, on line {line}" }
}

fn current_row(header: Header, reader: csv.Reader) -> Row {
  row = header.row(reader.line, reader.row) else fail malformed(reader.line, :wrong_cell_count)
  for at, cell in row.cells {
    if row.names[at] == "" and unicode.trim(cell) != "" {
      fail invalid(row.line, "column {at + 1} has no heading, so it must be empty")
    }
  }

  row
}

// A column that's left out is as good as an empty one.
fn text_in(row: Row, column: Str) -> Str { row.cell(column) else "" }

// A name is trimmed as it is in an import, so that the two match. A number loses only ASCII spaces.
fn rep_of(row: Row) -> Text? {
  rep = unicode.trim(text_in(row, "rep"))
  row.check_no_control_character("rep", rep)
  if rep.is_empty() { none } else { rep }
}

fn money_in(row: Row, column: Str) -> Money {
  row.read_money(column, text_in(row, column).trim())
    else fail invalid(row.line, "{column} must be an amount, such as 1000.00")
}

fn percent_in(row: Row) -> Percent? {
  Percent.of(try money.read_decimal<FourPlaces>(text_in(row, "percent").trim()))
}

fn add_tier(edit plan: Plan, rep: Text?, row: Row) {
  is_blank = text_in(row, "from").is_blank() and text_in(row, "percent").is_blank()
  if is_blank and rep is not none { return }

  from = money_in(row, "from")
  percent = percent_in(row) else fail invalid(row.line, "percent must be 0 to 100, to four places")
  edit tiers = if rep is some(name) { plan.own_tiers.get_or_insert(name, []) } else { plan.tiers }
  if tiers.last() is some(below) and from <= below.from {
    fail invalid(row.line, "from must be higher than in the tier before")
  }

  tiers.push(Tier { from, percent })
}

fn add_draw(edit plan: Plan, rep: Text?, row: Row) {
  if text_in(row, "draw").is_blank() { return }
  draw = Amount.of(money_in(row, "draw")) else return  // Zero means none.
  name = rep else fail invalid(row.line, "a draw needs a rep")
  if plan.draws.get_or_insert(name, draw) != draw {
    fail invalid(row.line, "this rep already has a different draw")
  }
}
