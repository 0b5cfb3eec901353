// Batches and closed folders that are lost or damaged.
import server/scenarios {
  CommandResult, power_loss, read_file, read_file_bytes, remove_file, run_command, write_file,
}
import /src/main {
  close, contents_of, header, import_rows, ok, one_sale, refusal, report, sale_ids, start_import,
  try_close, with_book, with_readme_book,
}
import ./backups { book_paths, lose, put_back }

test "whichever file or folder is lost, a close stops or pays the same" with scenarios {
  set_time_limit(120s)
  at = each(0..40)
  with_readme_book(() => {
    import_rows("sale,S1,Ann,8000,\nsale,S3,Bo,100,\n")
    paths = book_paths()
    expect paths.size <= 40
    path = paths[at % paths.size]
    _ = lose(path.trim_suffix("/"))

    ran = try_close("2027-02")
    if ran.exit_code == 0 {
      expect report("2027-02", "statements")
        == ["Ann,0,0.00,0.00,1000.00,62.50,-62.50", "Bo,1,100.00,5.00,0.00,0.00,5.00"]
    } else {
      expect ran.exit_code == if path == "b/2027-01-closed/" { 3 } else { 1 }
      expect read_file("b/2027-02-closed/statements.csv") is none
    }
  })
}

test "damage stops a close, and doesn't change what anyone is paid" with scenarios {
  (path, was, now) = each(
    ("b/2027-02-imports/000001.jsonl", "20.00", "90.00"),
    ("b/2027-02-imports/000001.receipt", "completed", "complete"),
    ("b/2027-01-closed/postings.jsonl", "S1", "S7"),
    ("b/2027-01-closed/seal.json", "held", "hold"),
    ("b/2027-01-closed/held.jsonl", "30.00", "10.00"),
    ("b/2027-01-closed/payouts.jsonl", `"owed_after":"0"`, `"owed_after":"9"`),
  )

  with_book(() => {
    import_rows("sale,S1,Ann,80,\nrefund,R1,,30,S2\n")
    close("2027-01")
    import_rows("sale,S1,Ann,80,\nsale,S2,Ann,20,\n")
    intact = contents_of(path)

    write_file(path, intact.replace(was, now))
    expect try_close("2027-02") == refusal("{path} is damaged")

    write_file(path, intact)
    close("2027-02")
    expect report("2027-02", "statements") == ["Ann,1,20.00,1.00,20.00,1.00,0.00"]
  })
}

test "a lost batch stops the close until it's restored" with scenarios {
  number = each(1, 2, 3)
  files = each("", ".jsonl")
  with_book(() => {
    for id in 1..=3 { import_rows("sale,S{id},Ann,10,\n") }
    batch = "b/2027-01-imports/00000{number}"
    power_loss()
    backup = lose(batch + files)
    expect ok("status") == "2027-01 open, 2 complete imports\n  batch {number}: missing\n"
    expect try_close("2027-01") == refusal("{batch}.jsonl is missing: restore it")

    put_back(backup)
    close("2027-01")
    expect sale_ids("2027-01") == ["S1", "S2", "S3"]
  })
}

test "a completed batch that loses its receipt stops the close until it's restored" with scenarios {
  with_book(() => {
    import_rows("sale,S1,Ann,10,\n")
    power_loss()
    receipt = "b/2027-01-imports/000001.receipt"
    backup = lose(receipt)
    expect try_close("2027-01") == refusal("{receipt} is missing: restore it")
    expect ok("status").starts_with("2027-01 cut off, 0 complete imports\n  batch 1: missing\n")

    put_back(backup)
    close("2027-01")
    expect sale_ids("2027-01") == ["S1"]
  })
}

test "a lost batch's number isn't given to the next import" with scenarios {
  with_book(() => {
    import_rows("sale,S1,Ann,10,\n")
    _ = lose("b/2027-01-imports/000001")
    expect ok("import -", header).starts_with("batch 2 ")
    expect try_close("2027-01") == refusal("b/2027-01-imports/000001.jsonl is missing: restore it")
  })
}

test "a hole in the numbers is noticed in a month that has no register" with scenarios {
  with_book(() => {
    for id in 1..=3 { import_rows("sale,S{id},Ann,10,\n") }
    _ = lose("b/2027-01-register")
    _ = lose("b/2027-01-imports/000002")
    expect try_close("2027-01") == refusal("b/2027-01-imports/000002.jsonl is missing: restore it")
  })
}

test "losing all of the open month's imports doesn't reopen the month before" with scenarios {
  with_book(() => {
    stuck = start_import("stuck", "sale,S1,Ann,10,\n")
    expect run_command("b close 2027-01 --plan plan.csv --wait 1s").exit_code == 3
    import_rows("sale,S2,Ann,10,\n")
    backup = lose("b/2027-02-imports")
    gone = refusal("b/2027-02-imports/: no such file or folder")
    expect run_command("b import -", one_sale) == gone

    stuck.close_input()
    close("2027-01")
    expect try_close("2027-02") == gone
    put_back(backup)
    close("2027-02")
    expect sale_ids("2027-02") == ["S2"]
  })
}

test "a lost batch that's given up is listed as excluded" with scenarios {
  with_book(() => {
    for id in 1..=3 { import_rows("sale,S{id},Ann,10,\n") }
    _ = lose("b/2027-01-imports/000002")
    write_file("b/2027-01-imports/000002.jsonl", "")
    expect try_close("2027-01")
      == refusal("b/2027-01-imports/000002.receipt is missing: restore it")

    remove_file("b/2027-01-register/000002.completed")
    close("2027-01")
    expect sale_ids("2027-01") == ["S1", "S3"]
    expect report("2027-01", "excluded") == ["2,,0,the importer died,"]
  })
}

test "a lost month with no seal isn't calculated again once a later one is closed" with scenarios {
  with_readme_book(() => {
    close("2027-02")
    _ = lose("b/2027-01-seal.json")  // The first version kept no seal outside the folder.
    backup = lose("b/2027-01-closed")
    expect ok("status").starts_with("2027-01 closed, but its reports are missing\n2027-02 closed\n")

    gone = refusal("b/2027-01-closed is missing: restore it")
    expect run_command("b close 2027-01 --plan other.csv") == gone
    expect try_close("2027-03") == gone

    put_back(backup)
    close("2027-03")
    expect report("2027-01", "statements") == ["Ann,2,12000.00,650.00,0.00,0.00,650.00"]
  })
}

test "a lost month can only be made again as it was" with scenarios {
  is_latest = each(true, false)
  with_readme_book(() => {
    if not is_latest { close("2027-02") }
    next = if is_latest { "2027-02" } else { "2027-03" }
    original = lose("b/2027-01-closed")
    expect ok("status").starts_with("2027-01 closed, but its reports are missing\n")
    expect run_command("b close 2027-01 --plan other.csv")
      == refusal("2027-01 was closed under another plan, and can't be changed")
    expect try_close(next)
      == if is_latest {
        advice = "close 2027-01 again, or restore b/2027-01-closed"
        stderr = "commissions: 2027-02 is cut off, but 2027-01 has no reports: {advice}\n"
        CommandResult { exit_code: 3, stderr }
      } else {
        refusal("b/2027-01-closed is missing: restore it")
      }

    close("2027-01")
    expect original.files.size == 12
    for (path, contents) in original.files { expect read_file_bytes(path) == contents }
    close(next)
  })
}

test "a lost month isn't made again from other batches" with scenarios {
  with_readme_book(() => {
    _ = lose("b/2027-01-closed")
    remove_file("b/2027-01-imports/000001.receipt")
    remove_file("b/2027-01-register/000001.completed")
    expect try_close("2027-01") == refusal("b/2027-01-closed is missing: restore it")
    expect read_file("b/2027-01-closed/statements.csv") is none
  })
}

test "a closed folder from another run isn't taken for the month's own" with scenarios {
  with_readme_book(() => {
    other_run = lose("b/2027-01-closed")
    remove_file("b/2027-01-seal.json")
    _ = ok("close 2027-01 --plan other.csv")
    _ = lose("b/2027-01-closed")
    put_back(other_run)
    expect try_close("2027-02") == refusal("b/2027-01-closed doesn't match b/2027-01-seal.json")
  })
}
