// A commission plan: the rate that each part of a rep's monthly sales earns, and their draw.
import json { Json }
import ./money { Amount, Money, Total }

pub type FourPlaces = Decimal(4)
pub type Percent = FourPlaces where 0 <= it <= 100
pub type Threshold = Money where it >= 0

// The rate applies to the sales above `from`, up to where the next tier begins.
pub data Tier { from: Threshold, percent: Percent }

pub data Plan {
  tiers: List<Tier>,  // for each rep who has none of their own
  own_tiers: Map<Text, List<Tier>> = Map(),
  draws: Map<Text, Amount> = Map(),  // the least that each of these reps is paid
}

// A plan that names no rep is saved as it was before reps had terms, so old seals still match.
Plan is Json { omits_defaults = true }

// A Percent's units are millionths.
const million = 1_000_000

// The commission on `volume` cents before it is rounded, in millionths of a cent.
spec fn unrounded(tiers: [Tier], volume: Int) -> Int {
  top = tiers.last() else return 0
  above = max(volume - top.from.units, 0)
  above * top.percent.units + unrounded(tiers[..tiers.size - 1], volume - above)
}

pub spec fn Plan.owed_on(self, rep: Text, volume: Int) -> Int {
  (unrounded(@own_tiers.get(rep) else @tiers, volume) + million / 2) / million
}

// The commission on a rep's sales in a month, rounded once, with half a cent going to the rep.
pub fn Plan.commission(self, rep: Text, volume: Total) -> Total {
  require volume >= 0
  claim result == @owed_on(rep, volume)

  tiers = @own_tiers.get(rep) else @tiers
  var left = volume, millionths: i128 = 0
  for at, tier in reverse tiers {
    invariant millionths + unrounded(tiers[..at], left) == unrounded(tiers, volume)

    above = max(left - tier.from.units, 0)
    millionths += above * tier.percent.units
    left -= above
  }

  (millionths + million / 2) / million
}

// Selling more never lowers a commission, and never raises it by more than was sold.
pub proof fn selling_more(plan: Plan, rep: Text, volume: Int, more: Int) {
  require volume >= 0, more >= 0
  claim plan.owed_on(rep, 0) == 0
  claim 0 <= plan.owed_on(rep, volume + more) - plan.owed_on(rep, volume) <= more

  unrounded_grows(plan.own_tiers.get(rep) else plan.tiers, volume, volume + more)
}

proof fn unrounded_grows(tiers: [Tier], low: Int, high: Int) {
  require 0 <= low <= high
  claim unrounded(tiers, 0) == 0
  claim 0 <= unrounded(tiers, high) - unrounded(tiers, low) <= (high - low) * million

  if tiers.last() is some(top) {
    unrounded_grows(tiers[..tiers.size - 1], min(low, top.from.units), min(high, top.from.units))
  }
}
