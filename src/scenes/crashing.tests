// Kills, power cuts and disk failures, during imports and closes.
import tasks
import server/scenarios { power_loss, read_file, run_command, wait }
import /src/main {
  close, expect_counted_as_told, first_column, header, import_rows, ok, one_sale, refusal, report,
  sale_ids, send_again, start_import, try_close, with_book, with_readme_book,
}
import ./backups { lose }

fn saved_reports(month: Str) -> List<Text?> {
  ["statements", "sales", "adjustments", "excluded", "payouts"].map(
    name => read_file("b/{month}-closed/{name}.csv")
  )
}

test "whatever fails during imports and a close, no sale is lost, split or counted twice"
    with scenarios {
  set_time_limit(300s)
  with_book(() => {
    import_rows("sale,S1,Ann,10,\n")
    (first, second, closed) = simulate(
      () => tasks.all(
        () => run_command(
          "b import -",
          "{header}sale,S1,Ann,10,\nsale,S2,Ann,10,\nsale,S3,Ann,10,\n",
        ),
        () => run_command("b import -", "{header}sale,S4,Bo,10,\n"),
        () => try_close("2027-01"),
      )
    )

    published = saved_reports("2027-01")
    power_loss()
    close("2027-01")
    if closed.exit_code == 0 { expect saved_reports("2027-01") == published }
    close("2027-02")

    counted = sale_ids("2027-01") + sale_ids("2027-02")
    expect sale_ids("2027-01").has("S1") and Set.of(counted).size == counted.size
    expect counted.has("S2") == counted.has("S3")
    if first.exit_code == 0 { expect counted.has("S2") }
    if second.exit_code == 0 { expect counted.has("S4") }
  })
}

test "an import that follows a killed closer survives a power cut" with scenarios {
  with_book(() => {
    _ = simulate(only: [:crash], () => try_close("2027-01"))
    imported = run_command("b import -", one_sale)
    power_loss()
    close("2027-01")
    expect_counted_as_told(imported)
  })
}

test "importers that race into a power cut leave nothing that looks like a lost batch"
    with scenarios {
  set_time_limit(300s)
  with_book(() => {
    _ = simulate(
      () => tasks.all(
        () => run_command("b import -", one_sale),
        () => run_command("b import -", one_sale),
      )
    )

    power_loss()
    _ = ok("import -", one_sale)
    close("2027-01")
    expect sale_ids("2027-01") == ["S1"]
  })
}

test "whatever became of an import, a power cut doesn't undo what its month was sealed with"
    with scenarios {
  set_time_limit(300s)
  with_book(() => {
    imported = simulate(() => run_command("b import -", one_sale))
    expect not imported.stderr.contains(send_again)  // No other fault is taken for a restore.
    close("2027-01")
    statements = report("2027-01", "statements")
    power_loss()
    _ = lose("b/2027-01-closed")
    close("2027-01")
    expect report("2027-01", "statements") == statements
  })
}

test "whatever fails during a close, running it again gives the same reports" with scenarios {
  set_time_limit(300s)
  with_book(() => {
    import_rows("sale,S1,Ann,80,\n")
    close("2027-01")
    import_rows("sale,S1,Ann,80,\nsale,S2,Ann,120,\nrefund,R1,,20,S1\n")
    january = saved_reports("2027-01")

    _ = simulate(() => try_close("2027-02"))
    seen = read_file("b/2027-02-closed/statements.csv")
    close("2027-02")
    power_loss()

    expect report("2027-02", "statements") == ["Ann,1,120.00,7.00,20.00,1.00,6.00"]
    expect seen is none or seen == read_file("b/2027-02-closed/statements.csv")
    expect saved_reports("2027-01") == january
    expect ok("status") == "2027-01 closed\n2027-02 closed\n2027-03 open, 0 complete imports\n"
  })
}

test "whatever fails during a close, a statement that could be seen is sealed" with scenarios {
  set_time_limit(300s)
  with_readme_book(() => {
    _ = simulate(() => try_close("2027-02"))
    was_seen = read_file("b/2027-02-closed/statements.csv") is not none
    power_loss()
    _ = lose("b/2027-02-closed")
    if was_seen {
      expect run_command("b close 2027-02 --plan other.csv")
        == refusal("2027-02 was closed under another plan, and can't be changed")
    }
  })
}

test "whatever interrupts a close, the next month's succeeds or says not yet" with scenarios {
  set_time_limit(300s)
  with_readme_book(() => {
    _ = simulate(() => try_close("2027-02"))

    // An import makes the cut last, where one that `status` shows may be undone by a power cut.
    if not ok("import -", header).contains("of 2027-03") { return }
    is_february_closed = read_file("b/2027-02-closed/statements.csv") is not none
    expect try_close("2027-03").exit_code == if is_february_closed { 0 } else { 3 }

    close("2027-02")
    close("2027-03")
  })
}

test "a close can be finished after a power cut has taken a dead importer's rows" with scenarios {
  set_time_limit(300s)
  with_book(() => {
    import_rows("sale,S1,Ann,10,\n")
    start_import("dead", "sale,S2,Ann,10,\n").signal(:kill)
    wait(1s)
    _ = simulate(() => try_close("2027-01"))
    power_loss()
    close("2027-01")
    expect sale_ids("2027-01") == ["S1"] and first_column("2027-01", "excluded") == ["2"]
  })
}
