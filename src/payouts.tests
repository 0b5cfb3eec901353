import ./plan_file

fn with_draws(rows: Str) -> Plan { plan_file.parse("rep,draw,from,percent\n,,0,5\n{rows}") }

// Pays Cy alone. The draw is in whole dollars.
fn pay_cy(draw: Int, statement: Statement?, previous: [Payout]) -> List<Payout> {
  var by_rep = Map<Text, Statement>()
  if statement is some(own) { by_rep["Cy"] = own }
  work_out(with_draws("Cy,{draw},,"), by_rep, previous)
}

test "later commission repays a draw" {
  first = pay_cy(400, Statement { commission: 150_00 }, [])
  expect first is [Payout { owed_before: 0, pay: 400_00, owed_after: 250_00, .. }]
  second = pay_cy(400, Statement { commission: 500_00 }, first)
  expect second is [Payout { owed_before: 250_00, pay: 400_00, owed_after: 150_00, .. }]
  third = pay_cy(400, Statement { commission: 800_00 }, second)
  expect third is [Payout { owed_before: 150_00, pay: 650_00, owed_after: 0, .. }]
  expect pay_cy(0, none, third).is_empty()
}

test "a negative net pays nothing, and stays owed by a rep who has left" {
  first = pay_cy(0, Statement { commission: 50_00, taken_back: 650_00 }, [])
  expect first is [Payout { pay: 0, owed_after: 600_00, .. }]
  expect work_out(with_draws(""), Map(), first)
    is [Payout { rep: "Cy", owed_before: 600_00, pay: 0, owed_after: 600_00, .. }]
}

test "each rep with a statement, a draw or a debt has one payout, in order of name" {
  by_rep = Map.of(["ann", "Di"], rep => (Text(rep), Statement {}))
  paid = work_out(with_draws("Di,1,,\nBo,1,,\nEd,,0,6"), by_rep, pay_cy(1, none, []))
  expect paid.map(each => each.rep) == ["Bo", "Cy", "Di", "ann"]
}

test "over any months, a rep's pay is their net plus what they now owe" (
  months: List<(u8, (u16, u16)?)>,
) {
  var latest = List<Payout>(), paid: Total = 0, net: Total = 0
  for (draw, totals) in months {
    statement = totals.map(((commission, taken_back)) => Statement { commission, taken_back })
    latest = pay_cy(draw, statement, latest)
    if totals is some((earned, lost)) { net += Int(earned) - Int(lost) }
    paid += latest.sum(each => each.pay)
    expect paid == net + latest.sum(each => each.owed_after)
  }
}
