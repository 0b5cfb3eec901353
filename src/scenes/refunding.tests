// Refunds that are held, corrected, or given a take_back figure.
import server/scenarios { read_file_bytes, run_command, write_file }
import /src/main {
  close, import_rows, ok, printed_payouts, refusal, report, summary, three_places, with_book,
}
import ./backups { lose }

test "a corrected refund replaces one that's held for a mistyped sale" with scenarios {
  with_book(() => {
    write_file("plan.csv", "from,percent\n0,5\n10000,7.5\n")
    import_rows("sale,S1,Ann,1000,\nrefund,R1,,1000,SI\n")
    close("2027-01")
    expect report("2027-01", "held") == ["R1,SI,1000.00"]

    import_rows("refund,R1,,1000,S1\n")
    import_rows("refund,R2,,250,S9\nrefund,R2,,250,S2\nrefund,R3,,10,S7\nrefund,R3,,10.0,S8\n")
    import_rows("sale,S2,Bo,1250.0000,\n")
    close("2027-02")
    expect report("2027-02", "adjustments") == [
      "R1,S1,Ann,2027-01,50.00,1000.00,1000.00,50.00",
      "R2,S2,Bo,2027-02,62.50,250.00,250.00,12.50",
    ]

    expect report("2027-02", "held") == ["R3,S7,10.00"]
    expect report("2027-02", "conflicts") == [
      "refund,R1,1000.00 of S1,1000.00 of SI",
      "refund,R2,250.00 of S2,250.00 of S9",
      "refund,R3,10.00 of S7,10.00 of S8",
    ]

    import_rows("sale,S1,Ann,1000,\nrefund,R1,,1000,SI\nsale,SI,Cy,1000,\n")
    close("2027-03")
    expect report("2027-03", "statements") == ["Cy,1,1000.00,50.00,0.00,0.00,50.00"]
    expect report("2027-03", "conflicts") == ["refund,R1,1000.00 of S1,1000.00 of SI"]
  })
}

const figure_header = "kind,id,rep,sale,amount,take_back\n"

test "refunds take back their figures, which are among their details" with scenarios {
  with_book(() => {
    write_file("plan.csv", "from,percent\n0,5\n10000,7.5\n")
    january = "sale,S1,Ann,,8000,\nsale,S2,Ann,,4000,n/a\nsale,S3,Bo,,2000,\n"
      + "refund,R1,,S2,1000,0\nrefund,R2,,S3,500,40\nrefund,R3,,S4,600,12.50\n"
    expect ok("import -", figure_header + january)
      == "batch 1 of 2027-01 is complete, with 6 rows\n"
    negative = "take_back must be zero or more and in whole cents, such as 12.50"
    expect run_command("b import -", "{figure_header}refund,R8,,S1,100,5\nrefund,R9,,S1,100,-5\n")
      == refusal("batch 2 of 2027-01 is excluded: line 3: {negative}")
    expect ok("close 2027-01 --plan plan.csv")
      == summary("2027-01", sales: 3, applied: 2, held: 1, excluded: 1)

    expect report("2027-01", "held") == ["R3,S4,600.00"]
    expect report("2027-01", "statements")
      == ["Ann,2,12000.00,650.00,1000.00,0.00,650.00", "Bo,1,2000.00,100.00,500.00,40.00,60.00"]

    february = "sale,S4,Cy,,3000,\nrefund,R1,,S2,1000,0.00\nrefund,R2,,S3,500,\n"
      + "refund,R4,,S2,3000,\nrefund,R5,,S1,8000,100\n"
    expect ok("import -", figure_header + february)
      == "batch 1 of 2027-02 is complete, with 5 rows\n"
    expect run_command("b import -", "kind,id,sale,amount,Take_Back\nrefund,R9,S4,100,1.000\n")
      == refusal("batch 2 of 2027-02 is excluded: line 2: take_back {three_places}")
    expect ok("close 2027-02 --plan plan.csv")
      == summary("2027-02", sales: 1, applied: 3, duplicates: 1, conflicts: 1, excluded: 1)

    expect report("2027-02", "adjustments") == [
      "R3,S4,Cy,2027-02,150.00,600.00,600.00,12.50",
      "R4,S2,Ann,2027-01,250.00,3000.00,3000.00,187.50",
      "R5,S1,Ann,2027-01,400.00,8000.00,8000.00,100.00",
    ]

    expect report("2027-02", "conflicts")
      == ["refund,R2,500.00 of S3 taking back 40.00,500.00 of S3"]
    expect printed_payouts() == [
      "2027-01,Ann,650.00,0.00,0.00,0.00,650.00,0.00",
      "2027-01,Bo,100.00,40.00,0.00,0.00,60.00,0.00",
      "2027-02,Ann,0.00,287.50,0.00,0.00,0.00,287.50",
      "2027-02,Cy,150.00,12.50,0.00,0.00,137.50,0.00",
    ]
  })
}

test "figures take back no more than a sale earned, also when a month is made again"
    with scenarios {
  with_book(() => {
    write_file("plan.csv", "from,percent\n0,6.25\n")
    months: List<(Text, Text)> = [
      ("2027-01", "sale,S1,Ann,,4000,\nrefund,R1,,S1,1000,200\nrefund,R2,,S2,1,300\n"),
      ("2027-02", "sale,S2,Bo,,4000,\nrefund,R3,,S1,3000,\n"),
      ("2027-03", "refund,R2,,S2,1,300\nrefund,R2,,S2,1,250\nrefund,R3,,S1,3000,0\n"),
    ]

    for (month, rows) in months {
      _ = ok("import -", figure_header + rows)
      close(month)
    }

    for (month, _) in months {
      original = lose("b/{month}-closed")
      close(month)
      for (path, contents) in original.files { expect read_file_bytes(path) == contents }
    }

    expect report("2027-02", "adjustments") == [
      "R2,S2,Bo,2027-02,250.00,1.00,1.00,250.00",
      "R3,S1,Ann,2027-01,250.00,3000.00,3000.00,50.00",
    ]

    expect report("2027-03", "conflicts") == [
      "refund,R2,1.00 of S2 taking back 300.00,1.00 of S2 taking back 250.00",
      "refund,R3,3000.00 of S1,3000.00 of S1 taking back 0.00",
    ]
  })
}
