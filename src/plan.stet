// A commission plan: the rate that each part of a rep's monthly sales earns, and their draw.
import csv
import json { Json }
import unicode
import ./entries { has_control_character }
import ./money { Amount, Money, Total }

pub type FourPlaces = Decimal(4)
pub type Percent = FourPlaces where 0 <= it <= 100
pub type Threshold = Money where it >= 0

// The rate applies to the sales above `from`, up to where the next tier begins.
pub data Tier { from: Threshold, percent: Percent }

pub data Plan {
  tiers: List<Tier>,  // for each rep who has none of their own
  own_tiers: Map<Text, List<Tier>> = Map(),
  draws: Map<Text, Amount> = Map(),  // the least that each of these reps is paid
}

// A plan that names no rep is saved as earlier versions saved it.
Plan is Json { omits_defaults = true }

pub data InvalidPlan { reason: Text }

// A Percent's units are millionths.
const million = 1_000_000

// The commission on `volume` cents before it is rounded, in millionths of a cent.
spec fn unrounded(tiers: [Tier], volume: Int) -> Int {
  top = tiers.last() else return 0
  above = max(volume - top.from.units, 0)
  above * top.percent.units + unrounded(tiers[..tiers.size - 1], volume - above)
}

pub spec fn Plan.owed_on(self, rep: Text, volume: Int) -> Int {
  (unrounded(@own_tiers.get(rep) else @tiers, volume) + million / 2) / million
}

// The commission on a rep's sales in a month, rounded once, with half a cent going to the rep.
pub fn Plan.commission(self, rep: Text, volume: Total) -> Total {
  require volume >= 0
  claim result == @owed_on(rep, volume)

  tiers = @own_tiers.get(rep) else @tiers
  var left = volume, millionths: i128 = 0
  for at, tier in reverse tiers {
    invariant millionths + unrounded(tiers[..at], left) == unrounded(tiers, volume)

    above = max(left - tier.from.units, 0)
    millionths += above * tier.percent.units
    left -= above
  }

  (millionths + million / 2) / million
}

// Selling more never lowers a commission, and never raises it by more than was sold.
pub proof fn selling_more(plan: Plan, rep: Text, volume: Int, more: Int) {
  require volume >= 0, more >= 0
  claim plan.owed_on(rep, 0) == 0
  claim 0 <= plan.owed_on(rep, volume + more) - plan.owed_on(rep, volume) <= more

  unrounded_grows(plan.own_tiers.get(rep) else plan.tiers, volume, volume + more)
}

proof fn unrounded_grows(tiers: [Tier], low: Int, high: Int) {
  require 0 <= low <= high
  claim unrounded(tiers, 0) == 0
  claim 0 <= unrounded(tiers, high) - unrounded(tiers, low) <= (high - low) * million

  if tiers.last() is some(top) {
    unrounded_grows(tiers[..tiers.size - 1], min(low, top.from.units), min(high, top.from.units))
  }
}

// Reads CSV with the columns `from` and `percent`, and perhaps `rep`, `draw` and `note`.
pub fn parse(text: Str) -> Plan {
  var rows = csv.reader(text, ','), plan = Plan { tiers: [] }
  columns = if rows.next() { read_header(rows) } else { List<Text>() }
  while rows.next() {
    row = read_row(rows, columns)
    rep = read_rep(row)
    plan.add_tier(rep, row)
    plan.add_draw(rep, row)
  }

  if plan.tiers.is_empty() {
    which = if columns.has("rep") { "general tiers, in rows with no rep" } else { "tiers" }
    fail InvalidPlan { reason: "there are no {which}" }
  }

  plan
}

// Any other column might be one of these, misspelled.
fn read_header(header: csv.Reader) -> List<Text> {
  var columns = List<Text>()
  for cell in header.row {
    heading = unicode.trim(cell)
    column = heading.lower_ascii()
    if column is not ("from" | "percent" | "rep" | "draw" | "note" | "") {
      reason = "the column \"{heading}\" isn't from, percent, rep, draw or note"
      fail InvalidPlan { reason: "line {header.line}: {reason}" }
    }

    if column != "" and columns.has(column) {
      fail csv.ParseError { line: header.line, kind: :duplicate_column }
    }

    columns.push(column)
  }

  columns
}

// Its cells are by column.
type Row { line: Int, cells: Map<Text, Text> }

fn read_row(rows: csv.Reader, columns: [Text]) -> Row {
  if rows.row.size != columns.size {
    fail csv.ParseError { line: rows.line, kind: :wrong_cell_count }
  }

  var row = Row { line: rows.line, cells: Map() }
  for at, cell in rows.row {
    if columns[at] == "" and unicode.trim(cell) != "" {
      fail invalid(row, "column {at + 1} has no heading, so it must be empty")
    }

    row.cells[columns[at]] = cell
  }

  row
}

fn Plan.add_tier(edit self, rep: Text?, row: Row) {
  (some(from_cell), some(percent_cell)) = (row.cells.get("from"), row.cells.get("percent"))
    else fail InvalidPlan { reason: "the columns from and percent are needed" }
  if rep is not none and from_cell.is_blank() and percent_cell.is_blank() { return }

  from = read_amount(row, "from", from_cell)
  percent = read_percent(percent_cell.trim())
    else fail invalid(row, "percent must be 0 to 100, to four places")
  edit tiers = if rep is some(name) { @own_tiers.get_or_insert(name, []) } else { @tiers }
  if tiers.last() is some(below) and from <= below.from {
    fail invalid(row, "from must be higher than in the tier before")
  }

  tiers.push(Tier { from, percent })
}

fn Plan.add_draw(edit self, rep: Text?, row: Row) {
  cell = row.cells.get("draw") else return
  if cell.is_blank() { return }
  draw = read_amount(row, "draw", cell)
  if draw == 0 { return }

  name = rep else fail invalid(row, "a draw needs a rep")
  if @draws.get_or_insert(name, draw) != draw {
    fail invalid(row, "this rep already has a different draw")
  }
}

fn invalid(row: Row, reason: Str) -> InvalidPlan {
  InvalidPlan { reason: "line {row.line}: {reason}" }
}

fn read_rep(row: Row) -> Text? {
  rep = unicode.trim(try row.cells.get("rep"))
  if has_control_character(rep) { fail invalid(row, "rep has a control character") }
  if rep.is_empty() { none } else { rep }
}

fn read_amount(row: Row, column: Str, cell: Str) -> Threshold {
  amount = read_threshold(cell.trim()) catch e { fail invalid(row, "{column} {e}") }
  amount else fail invalid(row, "{column} must be an amount, such as 1000.00")
}

fn read_threshold(cell: Str) -> Threshold? { Threshold.of(try money.read_money(cell)) }

fn read_percent(cell: Str) -> Percent? { Percent.of(try money.read_decimal<FourPlaces>(cell)) }
