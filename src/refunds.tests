import time { YearMonth }
import ./earnings
import ./entries { Sale, TakeBack }
import ./money { Amount }
import ./plan_file

// The account of the sale S1, at a rate of 10%.
fn account(amount: Amount) -> Account {
  credits = earnings.credit(
    plan_file.parse("from,percent\n0,10"),
    YearMonth { year: 2027, month: 1 },
    [Sale { id: "S1", rep: "Ann", amount }],
  )

  Account.new(credits[0])
}

fn refund_in_parts(sold: Amount, parts: [Amount]) -> List<(Money, Money)> {
  refunds = parts.map(amount => Refund { id: "R", sale: "S1", amount })
  outcome = apply_all(Map.of_pairs([("S1", account(sold))]), refunds)
  outcome.adjustments.map(each => (each.applied, each.taken_back))
}

test "a refund takes back its share of what the sale earned" {
  expect refund_in_parts(200, [50]) == [(50, 5)]
}

test "refunds stop at the amount of the sale" {
  expect refund_in_parts(200, [150, 150, 150]) == [(150, 15), (50, 5), (0, 0)]
}

test "shares are rounded down, and the last refund takes the rest" {
  expect refund_in_parts(0.15, [0.05, 0.05, 0.05]) == [(0.05, 0), (0.05, 0.01), (0.05, 0.01)]
}

test "the largest sale can be refunded twice" {
  largest = Money.units(Int.max_value())
  expect refund_in_parts(largest, [largest, largest])
    == [(largest, account(largest).credit.earned), (0, 0)]
}

// What each refund of the sale takes back, given its amount and its figure.
fn taken_by(sold: Amount, parts: [(Amount, TakeBack?)]) -> List<Money> {
  refunds = parts.map(((amount, take_back)) => Refund { id: "R", sale: "S1", amount, take_back })
  apply_all(Map.of_pairs([("S1", account(sold))]), refunds).adjustments.map(each => each.taken_back)
}

test "a figure replaces its own refund's share, and no other's" {
  expect taken_by(200, [(50, 0), (150, none)]) == [0, 15]
  expect taken_by(200, [(50, 8), (50, none), (150, 1), (50, none)]) == [8, 5, 1, 0]
}

test "a figure is taken back even if nothing is left of the sale" {
  expect taken_by(200, [(200, 0), (50, none), (50, 7)]) == [0, 0, 7]
}

test "no refund takes back more than is left of the sale's commission" {
  expect taken_by(200, [(50, Money.units(Int.max_value())), (50, 1), (50, none)]) == [20, 0, 0]
  expect taken_by(200, [(50, 18), (150, none)]) == [18, 2]
  expect taken_by(200, [(150, none), (50, 18)]) == [15, 5]
}

test "figures of 0 take back nothing, and change no other refund" (
  sold: Amount,
  parts: List<(Amount, Bool)>,
) {
  plain = taken_by(sold, parts.map(((amount, _)) => (amount, none)))
  waived = taken_by(
    sold,
    parts.map(((amount, is_waived)) => (amount, if is_waived { some(0) } else { none })),
  )

  for at, (_, is_waived) in parts {
    expect waived[at] == if is_waived { 0 } else { plain[at] }
  }
}

test "a refund of an unknown sale is held" {
  stray = Refund { id: "R1", sale: "S2", amount: 1 }
  expect apply_all(Map.of_pairs([("S1", account(1))]), [stray])
    == Outcome { adjustments: [], held: [stray] }
}
