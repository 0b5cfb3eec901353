// What a close counts and prints, and the plans that it refuses.
import server/scenarios { CommandResult, run_command, write_file }
import /src/main {
  close, header, import_rows, ok, printed_payouts, refusal, report, summary, three_places,
  try_close, with_book, with_machine,
}

test "three months, with repeated imports and refunds of earlier sales" with scenarios {
  with_book(() => {
    import_rows("sale,S1,Ann,80,\nsale,S2,Ann,40,\nrefund,R0,,10,S4\n")
    import_rows("sale,S2,Ann,40,\nsale,S3,Bo,60,\n")
    _ = run_command("b import - --name bad", "{header}sale,S4,Bo,20,\nsale,S5,Bo,x,\n")
    expect ok("close 2027-01 --plan plan.csv")
      == summary("2027-01", sales: 3, held: 1, duplicates: 1, excluded: 1)

    expect report("2027-01", "statements")
      == ["Ann,2,120.00,7.00,0.00,0.00,7.00", "Bo,1,60.00,3.00,0.00,0.00,3.00"]
    expect report("2027-01", "excluded")[0].starts_with("3,bad,1,line 3: amount must be")

    write_file("plan.csv", "from,percent\n0,50\n")
    import_rows("sale,S1,Ann,80,\nsale,S3,Ann,60,\nsale,S4,Bo,20,\nrefund,R1,,30,S2\n")
    close("2027-02")
    expect report("2027-02", "statements")
      == ["Ann,0,0.00,0.00,30.00,2.25,-2.25", "Bo,1,20.00,10.00,10.00,5.00,5.00"]
    expect report("2027-02", "conflicts") == ["sale,S3,60.00 by Bo,60.00 by Ann"]

    import_rows("refund,R0,,10,S4\nrefund,R1,,30,S2\nrefund,R2,,30,S2\n")
    close("2027-03")
    expect report("2027-03", "adjustments") == ["R2,S2,Ann,2027-01,3.00,30.00,10.00,0.75"]
    expect ok("status").lines()
      == ["2027-01 closed", "2027-02 closed", "2027-03 closed", "2027-04 open, 0 complete imports"]
  })
}

test "closing a month again changes nothing" with scenarios {
  with_book(() => {
    import_rows("sale,S1,Ann,80,\n")
    printed = ok("close 2027-01 --plan plan.csv")
    import_rows("sale,S2,Ann,80,\n")
    expect ok("close 2027-01 --plan plan.csv") == printed

    write_file("plan.csv", "from,percent\n0,50\n")
    expect try_close("2027-01")
      == refusal("2027-01 was closed under another plan, and can't be changed")
    expect report("2027-01", "statements") == ["Ann,1,80.00,4.00,0.00,0.00,4.00"]
    expect ok("status") == "2027-01 closed\n2027-02 open, 1 complete import\n"
  })
}

test "a close with the wrong month or a bad plan cuts nothing off" with scenarios {
  with_book(() => {
    month = each("2026-12", "2027-02")
    expect try_close(month)
      == refusal("{month} isn't a month of this book: the open month is 2027-01")
    write_file("plan.csv", "from,percent\n")
    expect try_close("2027-01") == refusal("plan.csv: there are no tiers")
    expect ok("status") == "2027-01 open, 0 complete imports\n"
  })
}

test "a plan's first fault is the one that's reported" with scenarios {
  (plan, reason) = each(
    ("", "there are no tiers"),
    ("rep\n", "there are no general tiers, in rows with no rep"),
    ("from,From\n1\n", "two columns have the same name, on line 1"),
    ("from\n1,2\n", "a row has a different number of cells than the header, on line 2"),
    ("from\n\"1\n", "a quote isn't closed, on line 2"),
    ("from,\n1,x\n", "line 2: column 2 has no heading, so it must be empty"),
    ("from,rep\n1,a\tb\n", "line 2: rep has a control character"),
    ("from\n1\n1,2\n", "the columns from and percent are needed"),
    ("from,percent\n0\u{a0},x\n", "line 2: from must be an amount, such as 1000.00"),
  )

  with_book(() => {
    write_file("plan.csv", plan)
    expect try_close("2027-01") == refusal("plan.csv: {reason}")
  })
}

test "a plan with a threshold of 10.000 is refused before the cut" with scenarios {
  with_book(() => {
    import_rows("sale,S1,Ann,8000,\n")
    write_file("plan.csv", "from,percent\n0,5\n10.000,7.5\n")
    expect try_close("2027-01") == refusal("plan.csv: line 3: from {three_places}")
    expect ok("status") == "2027-01 open, 1 complete import\n"

    write_file("plan.csv", "from,percent\n0,5\n10000.0000,7.125\n")
    close("2027-01")
    expect report("2027-01", "statements") == ["Ann,1,8000.00,400.00,0.00,0.00,400.00"]
  })
}

test "a misspelled column refuses a plan before the cut, or excludes an import" with scenarios {
  with_book(() => {
    sales = "sale,S1,Bo,4000,Acme,no\nsale,S2,Ann,4000,Birch,no\nsale,S3,Cy,4000,Cole,no\n"
    expect ok("import -", "kind,id,rep,amount,Customer,taken back\n{sales}")
      == "batch 1 of 2027-01 is complete, with 3 rows\n"

    write_file("plan.csv", "from,percent,reps\n0,5,\n1000,6,Ann\n")
    expect try_close("2027-01")
      == refusal(`plan.csv: line 1: the column "reps" isn't from, percent, rep, draw or note`)
    expect ok("status") == "2027-01 open, 1 complete import\n"

    refund = "refund,R1,S2,1000,0\n"
    for (batch, heading) in [(2, "Take Back"), (3, "takeback")] {
      reason = "line 1: write take_back for the column \"{heading}\""
      expect run_command("b import -", "kind,id,sale,amount,{heading}\n{refund}")
        == refusal("batch {batch} of 2027-01 is excluded: {reason}")
    }

    expect ok("import -", "kind,id,sale,amount,TAKE_BACK\n{refund}")
      == "batch 4 of 2027-01 is complete, with 1 row\n"

    terms = "0,5,,,everyone,\n0,6,Ann,,agreed in May,\n,,Cy,400,,\n"
    write_file("plan.csv", "from,\u{a0}percent,rep\u{a0},Draw\u{a0},Note,\n{terms}")
    expect ok("close 2027-01 --plan plan.csv")
      == summary("2027-01", sales: 3, applied: 1, excluded: 2)
    expect printed_payouts() == [
      "2027-01,Ann,240.00,0.00,0.00,0.00,240.00,0.00",
      "2027-01,Bo,200.00,0.00,0.00,0.00,200.00,0.00",
      "2027-01,Cy,200.00,0.00,0.00,400.00,400.00,200.00",
    ]
  })
}

test "months are calculated in order, whatever a dead importer has left in them" with scenarios {
  with_machine(() => {
    write_file("plan.csv", "rep,from,percent\n,0,5\nCy,3000,10\n")
    write_file("ragged.csv", "from,percent\n0,5\n3000,10,Cy\n")
    write_file("b/book.json", `{"first_month":"2027-01"}`)
    start = `{"start":{"source":"till","at":"2027-01-08T09:00:00.000Z","pid":7}}`
    sale = `{"entry":{"sale":{"id":"S1","rep":"Ed","amount":900.00}}}`
    write_file("b/2027-01-imports/000001.jsonl", "{start}\n{sale}\n")
    write_file("b/2027-01-register/000001", "")
    write_file("b/2027-02-imports/0123456789abcdef.draft", "")

    too_few = "--rows is 2, but the input has 1"
    expect run_command("b import - --name short --rows 2", "kind,id,rep,amount\nsale,S2,Ed,700\n")
      == refusal("batch 1 of 2027-02 is excluded: {too_few}")
    rows = "sale,S1,Ann,,4000,\nsale,S1,Bo,,4000,\nsale,S2,Cy,,4000,\nsale,S3,Di,,0.10,\n"
      + "refund,R1,,S1,1000,180\nrefund,R2,,S1,3000,\n"
    expect ok("import - --rows 6", "kind,id,rep,sale,amount,take_back\n{rows}")
      == "batch 2 of 2027-02 is complete, with 6 rows\n"

    expect try_close("2027-02") == CommandResult {
      exit_code: 3,
      stderr: "commissions: 2027-02 is cut off, but 2027-01 has to be closed first\n",
    }

    expect ok("status").lines() == [
      "2027-01 cut off, 0 complete imports",
      "  batch 1 (till, 1 row): died",
      "2027-02 cut off, 1 complete import",
      "  batch 1 (short, 1 row): rejected: {too_few}",
      "2027-03 open, 0 complete imports",
    ]

    expect run_command("b close 2027-01 --plan ragged.csv")
      == refusal("ragged.csv: a row has a different number of cells than the header, on line 3")
    expect ok("close 2027-01 --plan plan.csv") == summary("2027-01", excluded: 1)
    expect ok("close 2027-02 --plan plan.csv")
      == summary("2027-02", sales: 3, applied: 2, conflicts: 1, excluded: 1)
    expect printed_payouts() == [
      "2027-02,Ann,200.00,200.00,0.00,0.00,0.00,0.00",
      "2027-02,Cy,100.00,0.00,0.00,0.00,100.00,0.00",
      "2027-02,Di,0.01,0.00,0.00,0.00,0.01,0.00",
    ]
  })
}
