import time { YearMonth }
import ./entries { Refund, Sale }
import ./plan_file

fn credits(sales: [Sale]) -> List<Credit> {
  earnings.credit(plan_file.parse("from,percent\n0,10"), YearMonth { year: 2027, month: 1 }, sales)
}

test "a rep with only a refund gets a statement, whose net is negative" {
  var earlier = refunds.Account.new(credits([Sale { id: "S1", rep: "Bo", amount: 50 }])[0])
  adjustment = earlier.apply(Refund { id: "R1", sale: "S1", amount: 20 })
  sales = [Sale { id: "S2", rep: "Ann", amount: 10 }, Sale { id: "S3", rep: "Ann", amount: 30 }]

  statements = by_rep(credits(sales), [adjustment])
  expect statements.size == 2
  expect statements["Ann"] == Statement { sales: 2, sold: 40_00, commission: 4_00 }
  expect statements["Bo"] == Statement { refunded: 20_00, taken_back: 2_00 }
  expect statements["Bo"].net() == -2_00
}
