// Books that were written before the program had registers, corrected refunds or payouts.
import io
import server/scenarios { read_file, run_command, write_file }
import /src/main {
  close, contents_of, header, import_rows, ok, printed_payouts, refusal, report, summary,
  three_places, try_close, with_book, with_debt, with_machine, with_readme_book,
}
import ./backups { back_up, lose, on_disk }
import ./book_with_edited_reports
import ./book_with_lost_folder

fn with_edited_book(scene: fn()) {
  with_machine(() => {
    for (path, contents) in book_with_edited_reports.files() { write_file(path, contents) }
    write_file("plan.csv", "from,percent\n0,5\n10000,7.5\n")
    scene()
  })
}

// What the version that never replaced a refund sealed for the import in the test below.
const seal_under_the_old_refund_rule =
  `{"plan":{"tiers":[{"from":0.00,"percent":5.0000},{"from":100.00,"percent":10.0000}]},`
    + `"postings_checksum":"8e9d157a7f9143f8b2a9bf5ff1440a6e81e4ec965f75fcc7201399df802596d3",`
    + `"held_checksum":"9c74718444c6bafa404ea61901591bdae0303b9f4a577ba35a4addbe09688f28",`
    + `"report_checksums":{`
    + `"summary.txt":"560de5bb7774aec2b64394ab5fa8e108f7bcb88507c7b701757a2928b29e2c18",`
    + `"statements.csv":"a69f9e8ff94656835d501746846d74a97dc39b5378d5b4d75c739ccd18bdc9a7",`
    + `"sales.csv":"19b30275609aacd87f952a227b0ac11e85cd1aa7b05d552e5bd30a7269fbeaa9",`
    + `"adjustments.csv":"c4b40cc31db848425154dac8ef4a9ee27db48c9a2913d5b9edb54ad786963120",`
    + `"held.csv":"31f1860e1a29e2efbd7ada945cd26b13f22328c27950ba2b6cf41a850dd8155f",`
    + `"conflicts.csv":"1b95315f4c89fd8fdefa79731d0fe580376e0c3977b7f74fd9efbeaab48ec9db"}}`

test "a book from before registers and outside seals carries on" with scenarios {
  with_readme_book(() => {
    for added in ["b/2027-01-register", "b/2027-02-register", "b/2027-01-seal.json"] {
      _ = lose(added)
    }

    seal = contents_of("b/2027-01-closed/seal.json")
    (older, some(_)) =
      seal.cut_text(`,"report_checksums"`) else panic("the newer fields begin there")
    write_file("b/2027-01-closed/seal.json", "{older}}")

    close("2027-01")
    close("2027-02")
    expect report("2027-02", "adjustments") == ["R1,S2,Ann,2027-01,250.00,1000.00,1000.00,62.50"]
  })
}

test "a book from before corrected refunds carries on, though a statement was edited"
    with scenarios {
  with_edited_book(() => {
    january = "2027-01 closed\n  adjustments.csv is missing\n  statements.csv has been changed\n"
    warnings = "commissions: 2027-01: adjustments.csv is missing\n"
      + "commissions: 2027-01: statements.csv has been changed\n"
    expect ok("status") == "{january}2027-02 open, 1 complete import\n"

    expect run_command("b import -", "{header}sale,S3,Ann,20,\nsale,S4,Ann,10.000,\n")
      == refusal("batch 2 of 2027-02 is excluded: line 3: amount {three_places}")
    refunds = "refund,R2,,250,S9\nrefund,R2,,250,S2\nrefund,R3,,10,S7\nrefund,R3,,10.0,S8\n"
    expect ok("import -", "{header}{refunds}sale,S2,Bo,1250.0000,\n")
      == "batch 3 of 2027-02 is complete, with 5 rows\n"

    write_file("dotted.csv", "from,percent\n0,5\n10.000,7.5\n")
    expect run_command("b close 2027-02 --plan dotted.csv")
      == refusal("dotted.csv: line 3: from {three_places}")
    write_file("fine.csv", "from,percent\n0,5\n10000.0000,7.125\n")
    february = run_command("b close 2027-02 --plan fine.csv")
    expect february.exit_code == 0 and february.stderr == warnings
    expect february.stdout
      == summary("2027-02", sales: 1, applied: 2, held: 1, conflicts: 3, excluded: 1)

    expect ok("import -", "{header}sale,S1,Ann,1000,\nrefund,R1,,1000,SI\nsale,SI,Cy,1000,\n")
      == "batch 1 of 2027-03 is complete, with 3 rows\n"
    march = try_close("2027-03")
    expect march.exit_code == 0 and march.stderr == warnings
    expect march.stdout == summary("2027-03", sales: 1, held: 1, duplicates: 1, conflicts: 1)

    expect ok("status")
      == "{january}2027-02 closed\n2027-03 closed\n2027-04 open, 0 complete imports\n"
  })
}

test "edited reports from before payouts can be made again as they were" with scenarios {
  with_edited_book(() => {
    close("2027-02")
    _ = lose("b/2027-01-closed")
    close("2027-01")
    expect report("2027-01", "statements") == ["Ann,1,1000.00,50.00,0.00,0.00,50.00"]
    expect back_up("b/2027-01-closed/payouts").files.is_empty()
    for (path, contents) in book_with_edited_reports.files() {
      if not path.ends_with("statements.csv") { expect read_file(path) == contents }
    }

    expect ok("status") == "2027-01 closed\n2027-02 closed\n2027-03 open, 0 complete imports\n"
  })
}

test "a lost month that the old refund rule settled differently isn't made again" with scenarios {
  with_book(() => {
    import_rows("sale,S1,Ann,80,\nrefund,R1,,80,SI\nrefund,R1,,80,S1\n")
    write_file("b/2027-01-seal.json", seal_under_the_old_refund_rule)
    expect try_close("2027-01") == refusal("b/2027-01-closed is missing: restore it")
    expect read_file("b/2027-01-closed/statements.csv") is none
    expect read_file("b/2027-01-seal.json") == seal_under_the_old_refund_rule
  })
}

test "a book from before payouts carries on with each rep's own terms" with scenarios {
  with_machine(() => {
    for (path, contents) in book_with_lost_folder.files() { write_file(path, contents) }
    on_disk(() => io.make_folders("b/2027-02-imports"))
    write_file("plan.csv", "from,percent\n0,5\n10000,7.5\n")
    expect ok("close 2027-01 --plan plan.csv") == summary("2027-01", sales: 1, applied: 1)
    expect ok("status") == "2026-12 closed\n2027-01 closed\n2027-02 open, 0 complete imports\n"

    terms =
      "rep,from,percent,draw\n,0,5,\nBo,0,6,\n,10000,7.5,\nBo,5000,10,0\nCy,,,400\nDi,0,8,250\n"
    write_file("terms.csv", terms)
    write_file("two-draws.csv", "{terms}Di,20000,9,300\n")
    write_file("raised.csv", terms.replace("400", "450"))
    import_rows("sale,S2,Ann,12000,\nsale,S3,Bo,8000,\nrefund,R1,,6000,S1\nsale,S4,Cy,3000,\n")
    expect run_command("b close 2027-02 --plan two-draws.csv")
      == refusal("two-draws.csv: line 8: this rep already has a different draw")
    expect ok("status").ends_with("2027-02 open, 1 complete import\n")
    expect ok("close 2027-02 --plan terms.csv") == summary("2027-02", sales: 3, applied: 1)
    expect run_command("b close 2027-02 --plan raised.csv")
      == refusal("2027-02 was closed under another plan, and can't be changed")

    import_rows("refund,R2,,12000,S2\nsale,S5,Ann,1000,\nsale,S6,Cy,10000,\nsale,S7,Di,10000,\n")
    expect ok("close 2027-03 --plan terms.csv") == summary("2027-03", sales: 3, applied: 1)

    write_file("april.csv", "rep,from,percent\nBo,0,4\nBo,5000,10\n,0,5\n,10000,7.5\n")
    import_rows("sale,S8,Ann,4000,\nrefund,R3,,2000,S3\nsale,S9,Bo,5000.10,\n")
    expect ok("close 2027-04 --plan april.csv") == summary("2027-04", sales: 2, applied: 1)
    expect printed_payouts() == [
      "2027-02,Ann,650.00,0.00,0.00,0.00,650.00,0.00",
      "2027-02,Bo,600.00,325.00,0.00,0.00,275.00,0.00",
      "2027-02,Cy,150.00,0.00,0.00,400.00,400.00,250.00",
      "2027-02,Di,0.00,0.00,0.00,250.00,250.00,250.00",
      "2027-03,Ann,50.00,650.00,0.00,0.00,0.00,600.00",
      "2027-03,Cy,500.00,0.00,250.00,400.00,400.00,150.00",
      "2027-03,Di,800.00,0.00,250.00,250.00,550.00,0.00",
      "2027-04,Ann,200.00,0.00,600.00,0.00,0.00,400.00",
      "2027-04,Bo,200.01,150.00,0.00,0.00,50.01,0.00",
      "2027-04,Cy,0.00,0.00,150.00,0.00,0.00,150.00",
    ]

    expect printed_payouts("--month 2027-03 --rep Cy")
      == ["2027-03,Cy,500.00,0.00,250.00,400.00,400.00,150.00"]
  })
}

test "a debt outlasts a month that was closed without payouts" with scenarios {
  with_debt(() => {
    close("2027-02")
    for seal in ["b/2027-02-seal.json", "b/2027-02-closed/seal.json"] {
      write_file(seal, contents_of(seal).cut_text(`,"payouts.csv"`).0 + "}}")
    }

    _ = lose("b/2027-02-closed/payouts")
    close("2027-03")
    expect report("2027-03", "payouts") == ["2027-03,Cy,0.00,0.00,250.00,400.00,400.00,650.00"]
  })
}

test "payouts skips a month that was sealed without them, even if it's lost" with scenarios {
  gone = each("", "/seal.json", "/postings.jsonl", "/no such file")
  with_edited_book(() => {
    close("2027-02")
    _ = lose("b/2027-01-closed{gone}")
    expect printed_payouts() == ["2027-02,Ann,0.00,50.00,0.00,0.00,0.00,50.00"]
    expect run_command("b payouts --month 2027-01")
      == refusal("2027-01 has no payouts, since an earlier version closed it")
  })
}

test "a seal from before payouts can't hide a folder's payouts" with scenarios {
  with_debt(() => {
    write_file("b/2027-01-seal.json", seal_under_the_old_refund_rule)
    expect run_command("b payouts") == refusal("b/2027-01-closed doesn't match b/2027-01-seal.json")
  })
}
