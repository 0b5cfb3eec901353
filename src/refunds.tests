import time { YearMonth }
import ./earnings
import ./entries { Sale }
import ./money { Amount }
import ./plan

// The account of the sale S1, at a rate of 10%.
fn account(amount: Amount) -> Account {
  credits = earnings.credit(plan.parse("from,percent\n0,10"), YearMonth { year: 2027, month: 1 }, [
    Sale { id: "S1", rep: "Ann", amount },
  ])

  Account.new(credits[0])
}

fn refund_in_parts(sold: Amount, parts: [Amount]) -> List<(Money, Money)> {
  refunds = parts.map(amount => Refund { id: "R", sale: "S1", amount })
  outcome = apply_all(Map.of_pairs([("S1", account(sold))]), refunds)
  outcome.adjustments.map(each => (each.applied, each.taken_back))
}

test "a refund takes back its share of what the sale earned" {
  expect refund_in_parts(200, [50]) == [(50, 5)]
}

test "refunds stop at the amount of the sale" {
  expect refund_in_parts(200, [150, 150, 150]) == [(150, 15), (50, 5), (0, 0)]
}

test "shares are rounded down, and the last refund takes the rest" {
  expect refund_in_parts(0.15, [0.05, 0.05, 0.05]) == [(0.05, 0), (0.05, 0.01), (0.05, 0.01)]
}

test "the largest sale can be refunded twice" {
  largest = Money.units(Int.max_value())
  expect refund_in_parts(largest, [largest, largest])
    == [(largest, account(largest).credit.earned), (0, 0)]
}

test "a refund of an unknown sale is held" {
  stray = Refund { id: "R1", sale: "S2", amount: 1 }
  expect apply_all(Map.of_pairs([("S1", account(1))]), [stray])
    == Outcome { adjustments: [], held: [stray] }
}
