// What a close counts and prints, and the plans that it refuses.
import server/scenarios { run_command, write_file }
import /src/main {
  close, header, import_rows, ok, plain_summary, printed_payouts, refusal, report, three_places,
  try_close, with_book,
}

test "three months, with repeated imports and refunds of earlier sales" with scenarios {
  with_book(() => {
    import_rows("sale,S1,Ann,80,\nsale,S2,Ann,40,\nrefund,R0,,10,S4\n")
    import_rows("sale,S2,Ann,40,\nsale,S3,Bo,60,\n")
    _ = run_command("b import - --name bad", "{header}sale,S4,Bo,20,\nsale,S5,Bo,x,\n")
    expect ok("close 2027-01 --plan plan.csv").lines() == [
      "2027-01 is closed",
      "  sales counted: 3",
      "  refunds applied: 0",
      "  refunds held for a missing sale: 1",
      "  duplicates skipped: 1",
      "  conflicting rows skipped: 0",
      "  partial imports excluded: 1",
      "The reports are in b/2027-01-closed",
    ]

    expect report("2027-01", "statements")
      == ["Ann,2,120.00,7.00,0.00,0.00,7.00", "Bo,1,60.00,3.00,0.00,0.00,3.00"]
    expect report("2027-01", "excluded")[0].starts_with("3,bad,1,line 3: amount must be")

    write_file("plan.csv", "from,percent\n0,50\n")
    import_rows("sale,S1,Ann,80,\nsale,S3,Ann,60,\nsale,S4,Bo,20,\nrefund,R1,,30,S2\n")
    close("2027-02")
    expect report("2027-02", "statements")
      == ["Ann,0,0.00,0.00,30.00,2.25,-2.25", "Bo,1,20.00,10.00,10.00,5.00,5.00"]
    expect report("2027-02", "conflicts") == ["sale,S3,60.00 by Bo,60.00 by Ann"]

    import_rows("refund,R0,,10,S4\nrefund,R1,,30,S2\nrefund,R2,,30,S2\n")
    close("2027-03")
    expect report("2027-03", "adjustments") == ["R2,S2,Ann,2027-01,3.00,30.00,10.00,0.75"]
    expect ok("status").lines()
      == ["2027-01 closed", "2027-02 closed", "2027-03 closed", "2027-04 open, 0 complete imports"]
  })
}

test "closing a month again changes nothing" with scenarios {
  with_book(() => {
    import_rows("sale,S1,Ann,80,\n")
    printed = ok("close 2027-01 --plan plan.csv")
    import_rows("sale,S2,Ann,80,\n")
    expect ok("close 2027-01 --plan plan.csv") == printed

    write_file("plan.csv", "from,percent\n0,50\n")
    expect try_close("2027-01")
      == refusal("2027-01 was closed under another plan, and can't be changed")
    expect report("2027-01", "statements") == ["Ann,1,80.00,4.00,0.00,0.00,4.00"]
    expect ok("status") == "2027-01 closed\n2027-02 open, 1 complete import\n"
  })
}

test "a close with the wrong month or a bad plan cuts nothing off" with scenarios {
  with_book(() => {
    month = each("2026-12", "2027-02")
    expect try_close(month)
      == refusal("{month} isn't a month of this book: the open month is 2027-01")
    write_file("plan.csv", "from,percent\n")
    expect try_close("2027-01") == refusal("plan.csv: there are no tiers")
    expect ok("status") == "2027-01 open, 0 complete imports\n"
  })
}

test "a plan with a threshold of 10.000 is refused before the cut" with scenarios {
  with_book(() => {
    import_rows("sale,S1,Ann,8000,\n")
    write_file("plan.csv", "from,percent\n0,5\n10.000,7.5\n")
    expect try_close("2027-01") == refusal("plan.csv: line 3: from {three_places}")
    expect ok("status") == "2027-01 open, 1 complete import\n"

    write_file("plan.csv", "from,percent\n0,5\n10000.0000,7.125\n")
    close("2027-01")
    expect report("2027-01", "statements") == ["Ann,1,8000.00,400.00,0.00,0.00,400.00"]
  })
}

test "a misspelled column refuses a plan before the cut, or excludes an import" with scenarios {
  with_book(() => {
    sales = "sale,S1,Bo,4000,Acme,no\nsale,S2,Ann,4000,Birch,no\nsale,S3,Cy,4000,Cole,no\n"
    expect ok("import -", "kind,id,rep,amount,Customer,taken back\n{sales}")
      == "batch 1 of 2027-01 is complete, with 3 rows\n"

    write_file("plan.csv", "from,percent,reps\n0,5,\n1000,6,Ann\n")
    expect try_close("2027-01")
      == refusal(`plan.csv: line 1: the column "reps" isn't from, percent, rep, draw or note`)
    expect ok("status") == "2027-01 open, 1 complete import\n"

    refund = "refund,R1,S2,1000,0\n"
    for (batch, heading) in [(2, "Take Back"), (3, "takeback")] {
      reason = "line 1: write take_back for the column \"{heading}\""
      expect run_command("b import -", "kind,id,sale,amount,{heading}\n{refund}")
        == refusal("batch {batch} of 2027-01 is excluded: {reason}")
    }

    expect ok("import -", "kind,id,sale,amount,TAKE_BACK\n{refund}")
      == "batch 4 of 2027-01 is complete, with 1 row\n"

    terms = "0,5,,,everyone,\n0,6,Ann,,agreed in May,\n,,Cy,400,,\n"
    write_file("plan.csv", "from,\u{a0}percent,rep\u{a0},Draw\u{a0},Note,\n{terms}")
    expect ok("close 2027-01 --plan plan.csv")
      == plain_summary("2027-01", 3).replace("excluded: 0", "excluded: 2")
    expect printed_payouts() == [
      "2027-01,Ann,240.00,0.00,0.00,0.00,240.00,0.00",
      "2027-01,Bo,200.00,0.00,0.00,0.00,200.00,0.00",
      "2027-01,Cy,200.00,0.00,0.00,400.00,400.00,200.00",
    ]
  })
}
