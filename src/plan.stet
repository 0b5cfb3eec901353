// A commission plan: the rate that each part of a rep's monthly sales earns.
import csv
import ./money { Money, Total }

pub type FourPlaces = Decimal(4)
pub type Percent = FourPlaces where 0 <= it <= 100
pub type Threshold = Money where it >= 0

// The rate applies to the sales above `from`, up to where the next tier begins.
pub data Tier { from: Threshold, percent: Percent }

pub data Plan { tiers: List<Tier> }

pub data InvalidPlan { reason: Text }

// A Percent's units are millionths.
const million = 1_000_000

// The commission on `volume` cents before it is rounded, in millionths of a cent.
spec fn unrounded(tiers: [Tier], volume: Int) -> Int {
  top = tiers.last() else return 0
  above = max(volume - top.from.units, 0)
  above * top.percent.units + unrounded(tiers[..tiers.size - 1], volume - above)
}

pub spec fn Plan.owed_on(self, volume: Int) -> Int {
  (unrounded(@tiers, volume) + million / 2) / million
}

// The commission on a month's sales, rounded once, with half a cent going to the rep.
pub fn Plan.commission(self, volume: Total) -> Total {
  require volume >= 0
  claim result == @owed_on(volume)

  var left = volume, millionths: i128 = 0
  for at, tier in reverse @tiers {
    invariant millionths + unrounded(@tiers[..at], left) == unrounded(@tiers, volume)

    above = max(left - tier.from.units, 0)
    millionths += above * tier.percent.units
    left -= above
  }

  (millionths + million / 2) / million
}

// Selling more never lowers a commission, and never raises it by more than was sold.
pub proof fn selling_more(plan: Plan, volume: Int, more: Int) {
  require volume >= 0, more >= 0
  claim plan.owed_on(0) == 0
  claim 0 <= plan.owed_on(volume + more) - plan.owed_on(volume) <= more

  unrounded_grows(plan.tiers, volume, volume + more)
}

proof fn unrounded_grows(tiers: [Tier], low: Int, high: Int) {
  require 0 <= low <= high
  claim unrounded(tiers, 0) == 0
  claim 0 <= unrounded(tiers, high) - unrounded(tiers, low) <= (high - low) * million

  if tiers.last() is some(top) {
    unrounded_grows(tiers[..tiers.size - 1], min(low, top.from.units), min(high, top.from.units))
  }
}

// Reads CSV with the columns `from` and `percent`.
pub fn parse(text: Str) -> Plan {
  var rows = csv.named_reader(text, ','), tiers = List<Tier>()
  rows.rename_columns(name => name.trim().lower_ascii())
  while rows.next() {
    tier = read_tier(rows)
    if tiers.last() is some(below) and tier.from <= below.from {
      fail InvalidPlan { reason: "line {rows.line}: from must be higher than in the tier before" }
    }

    tiers.push(tier)
  }

  if tiers.is_empty() { fail InvalidPlan { reason: "there are no tiers" } }
  Plan { tiers }
}

fn read_tier(row: csv.Reader) -> Tier {
  (some(from_cell), some(percent_cell)) = (row.get("from"), row.get("percent"))
    else fail InvalidPlan { reason: "the columns from and percent are needed" }
  threshold = read_threshold(from_cell.trim()) catch e {
    fail InvalidPlan { reason: "line {row.line}: from {e}" }
  }

  from = threshold
    else fail InvalidPlan { reason: "line {row.line}: from must be an amount, such as 1000.00" }
  percent = read_percent(percent_cell.trim())
    else fail InvalidPlan { reason: "line {row.line}: percent must be 0 to 100, to four places" }
  Tier { from, percent }
}

fn read_threshold(cell: Str) -> Threshold? { Threshold.of(try money.read_money(cell)) }

fn read_percent(cell: Str) -> Percent? { Percent.of(try money.read_decimal<FourPlaces>(cell)) }
