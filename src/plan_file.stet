// Reads a plan from CSV with the columns `from` and `percent`, and perhaps `rep`, `draw` and
// `note`.
import csv
import unicode
import ./entries { has_control_character }
import ./money
import ./plan as plans { FourPlaces, Percent, Plan, Threshold, Tier }

pub data InvalidPlan { reason: Text }

pub fn parse(text: Str) -> Plan {
  var rows = csv.reader(text, ','), plan = Plan { tiers: [] }
  columns = if rows.next() { read_header(rows) } else { List<Text>() }
  while rows.next() {
    row = read_row(rows, columns)
    rep = read_rep(row)
    add_tier(edit plan, rep, row)
    add_draw(edit plan, rep, row)
  }

  if plan.tiers.is_empty() {
    which = if columns.has("rep") { "general tiers, in rows with no rep" } else { "tiers" }
    fail InvalidPlan { reason: "there are no {which}" }
  }

  plan
}

// Any other column might be one of these, misspelled.
fn read_header(header: csv.Reader) -> List<Text> {
  var columns = List<Text>()
  for cell in header.row {
    heading = unicode.trim(cell)
    column = heading.lower_ascii()
    if column is not ("from" | "percent" | "rep" | "draw" | "note" | "") {
      reason = "the column \"{heading}\" isn't from, percent, rep, draw or note"
      fail InvalidPlan { reason: "line {header.line}: {reason}" }
    }

    if column != "" and columns.has(column) {
      fail csv.ParseError { line: header.line, kind: :duplicate_column }
    }

    columns.push(column)
  }

  columns
}

// Its cells are by column.
type Row { line: Int, cells: Map<Text, Text> }

fn read_row(rows: csv.Reader, columns: [Text]) -> Row {
  if rows.row.size != columns.size {
    fail csv.ParseError { line: rows.line, kind: :wrong_cell_count }
  }

  var row = Row { line: rows.line, cells: Map() }
  for at, cell in rows.row {
    if columns[at] == "" and unicode.trim(cell) != "" {
      fail invalid(row, "column {at + 1} has no heading, so it must be empty")
    }

    row.cells[columns[at]] = cell
  }

  row
}

fn add_tier(edit plan: Plan, rep: Text?, row: Row) {
  (some(from_cell), some(percent_cell)) = (row.cells.get("from"), row.cells.get("percent"))
    else fail InvalidPlan { reason: "the columns from and percent are needed" }
  if rep is not none and from_cell.is_blank() and percent_cell.is_blank() { return }

  from = read_amount(row, "from", from_cell)
  percent = read_percent(percent_cell.trim())
    else fail invalid(row, "percent must be 0 to 100, to four places")
  edit tiers = if rep is some(name) { plan.own_tiers.get_or_insert(name, []) } else { plan.tiers }
  if tiers.last() is some(below) and from <= below.from {
    fail invalid(row, "from must be higher than in the tier before")
  }

  tiers.push(Tier { from, percent })
}

fn add_draw(edit plan: Plan, rep: Text?, row: Row) {
  cell = row.cells.get("draw") else return
  if cell.is_blank() { return }
  draw = read_amount(row, "draw", cell)
  if draw == 0 { return }

  name = rep else fail invalid(row, "a draw needs a rep")
  if plan.draws.get_or_insert(name, draw) != draw {
    fail invalid(row, "this rep already has a different draw")
  }
}

fn invalid(row: Row, reason: Str) -> InvalidPlan {
  InvalidPlan { reason: "line {row.line}: {reason}" }
}

fn read_rep(row: Row) -> Text? {
  rep = unicode.trim(try row.cells.get("rep"))
  if has_control_character(rep) { fail invalid(row, "rep has a control character") }
  if rep.is_empty() { none } else { rep }
}

fn read_amount(row: Row, column: Str, cell: Str) -> Threshold {
  amount = read_threshold(cell.trim()) catch e { fail invalid(row, "{column} {e}") }
  amount else fail invalid(row, "{column} must be an amount, such as 1000.00")
}

fn read_threshold(cell: Str) -> Threshold? { Threshold.of(try money.read_money(cell)) }

fn read_percent(cell: Str) -> Percent? { Percent.of(try money.read_decimal<FourPlaces>(cell)) }
