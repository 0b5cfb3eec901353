import ./plan_file { parse }

const tiered = "from,percent\n0,5\n10000,7.5\n50000,10\n"

test "each tier pays on its own part of the sales" {
  plan = parse(tiered)
  expect plan.commission("Ann", 0) == 0
  expect plan.commission("Ann", 10_000_00) == 500_00
  expect plan.commission("Ann", 12_000_00) == 650_00
  expect plan.commission("Ann", 60_000_00) == 4_500_00
}

test "sales below the first tier earn nothing" {
  plan = parse("from,percent\n100,10\n")
  expect plan.commission("Ann", 100_00) == 0
  expect plan.commission("Ann", 150_00) == 5_00
}

test "half a cent goes to the rep" {
  expect parse(tiered).commission("Ann", 9) == 0
  expect parse(tiered).commission("Ann", 10) == 1
}

test "a commission is the sum of what each cent earns" (steps: List<(u8, Percent)>, volume: u8) {
  var tiers = List<Tier>(), from = 0
  for (width, percent) in steps {
    tiers.push(Tier { from: Money.units(from), percent })
    from += Int(width) % 64 + 1
  }

  var millionths = 0
  for cent in 0..Int(volume) {
    if tiers.last_where(tier => tier.from.units <= cent) is some(tier) {
      millionths += tier.percent.units
    }
  }

  expect Plan { tiers }.commission("Ann", volume) == (millionths + 500_000) / 1_000_000
}
