import ./batches { Progress, Start }
import ./entries { Refund, Sale }
import ./ledger { Ledger }
import ./plan_file

const january = YearMonth { year: 2027, month: 1 }

fn files(sales: List<Sale>, refunds: List<Refund>, excluded: [Excluded]) -> Map<Text, Text> {
  terms = plan_file.parse("from,percent\n0,10")
  settled = Ledger.new(sales, refunds).settle(terms, january)
  paid = payouts.work_out(terms, statements.by_rep(settled.credits, settled.adjustments), [])
  Map.of_pairs(render(january, settled, paid, excluded))
}

test "every report of a month that has some of everything" {
  first = Sale { id: "S1", rep: "Bo", amount: 100 }
  refund = Refund { id: "R1", sale: "S1", amount: 130 }
  start = Start { source: "shop.csv", at: Moment.epoch(), pid: 7 }
  made = files(
    [first, Sale { id: "S2", rep: "Ann", amount: 20.5 }, first, Sale { ..first, rep: "Cy" }],
    [refund, Refund { ..refund, amount: 1 }, Refund { id: "R2", sale: "S9", amount: 5 }],
    [
      Excluded { batch: 2, progress: Progress { start, rows: 3 }, reason: "died" },
      Excluded { batch: 4, progress: Progress {}, reason: "died" },
    ],
  )

  expect made["summary.txt"].lines() == [
    "2027-01 is closed",
    "  sales counted: 2",
    "  refunds applied: 1",
    "  refunds held for a missing sale: 1",
    "  duplicates skipped: 1",
    "  conflicting rows skipped: 2",
    "  partial imports excluded: 2",
  ]

  expect made["statements.csv"].lines() == [
    "rep,sales,sold,commission,refunded,taken_back,net",
    "Ann,1,20.50,2.05,0.00,0.00,2.05",
    "Bo,1,100.00,10.00,100.00,10.00,0.00",
  ]

  expect made["payouts.csv"].lines() == [
    "month,rep,commission,taken_back,owed_before,draw,pay,owed_after",
    "2027-01,Ann,2.05,0.00,0.00,0.00,2.05,0.00",
    "2027-01,Bo,10.00,10.00,0.00,0.00,0.00,0.00",
  ]

  expect made["sales.csv"] == "sale,rep,amount,earned\nS1,Bo,100.00,10.00\nS2,Ann,20.50,2.05\n"
  expect made["adjustments.csv"].lines() == [
    "refund,sale,rep,sale_month,sale_earned,amount,applied,taken_back",
    "R1,S1,Bo,2027-01,10.00,130.00,100.00,10.00",
  ]

  expect made["held.csv"] == "refund,sale,amount\nR2,S9,5.00\n"
  expect made["conflicts.csv"].lines() == [
    "kind,id,kept,skipped",
    "sale,S1,100.00 by Bo,100.00 by Cy",
    "refund,R1,130.00 of S1,1.00 of S1",
  ]

  expect made["excluded.csv"].lines() == [
    "batch,source,rows,reason,started",
    "2,shop.csv,3,died,1970-01-01T00:00:00.000Z",
    "4,,0,died,",
  ]
}

test "a rep's name can't run as a formula" {
  made = files([Sale { id: "S1", rep: "=1+1", amount: 1 }], [], [])
  expect csv.rows(made["statements.csv"], ',')[1][0] == "'=1+1"
  expect csv.rows(made["payouts.csv"], ',')[1][1] == "'=1+1"
}
