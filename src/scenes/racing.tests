// Importers and closers that run at the same time.
import server/scenarios {
  CommandResult, check_concurrent, run_command, start_command, wait, write_file,
}
import /src/main {
  close, expect_counted_as_told, header, import_rows, ok, one_sale, report, sale_ids, start_import,
  try_close, waiting, with_book,
}
import ./pauses { pause_at_each_operation }

test "the closer waits for importers from before the cut, and for no others" with scenarios {
  with_book(() => {
    slow = start_import("slow", "sale,S1,Ann,10,\n")
    doomed = start_import("doomed", "sale,S2,Ann,10,\n")
    closer = start_command("b close 2027-01 --plan plan.csv")
    wait(1s)

    late = start_import("late", "sale,S3,Ann,10,\n")
    expect ok("import -", "{header}sale,S1,Ann,10,\nsale,S4,Ann,10,\n").contains("of 2027-02")

    slow.type_text("sale,S5,Ann,10,\n")
    slow.close_input()
    expect slow.wait_for_exit(1s) == 0
    expect closer.wait_for_exit(1m) is none

    doomed.signal(:kill)
    expect closer.wait_for_exit(1s) == 0
    expect sale_ids("2027-01") == ["S1", "S5"]
    expect report("2027-01", "excluded") is [row]
      and row.starts_with("2,doomed,1,the importer died,")

    late.close_input()
    close("2027-02")
    expect sale_ids("2027-02") == ["S3", "S4"]
  })
}

test "a stuck importer delays statements, but never a cut" with scenarios {
  with_book(() => {
    stuck = start_import("stuck", "sale,S1,Ann,10,\n")
    expect run_command("b close 2027-01 --plan plan.csv --wait 5s").exit_code == 3
    import_rows("sale,S1,Ann,10,\n")
    expect try_close("2027-02") == CommandResult {
      exit_code: 3,
      stderr: "commissions: 2027-02 is cut off, but 2027-01 has to be closed first\n",
    }

    expect ok("import -", header).contains("of 2027-03")
    stuck.close_input()
    close("2027-01")
    close("2027-02")
    expect sale_ids("2027-01") == ["S1"] and sale_ids("2027-02").is_empty()
  })
}

test "however long a close waits, it says only that it's waiting" with scenarios {
  set_time_limit(120s)
  with_book(() => {
    slow = start_import("slow", "sale,S1,Ann,10,\n")
    closer = start_command("b close 2027-01 --plan plan.csv")
    expect closer.wait_for_exit(each(13s, 61m)) is none and closer.stderr() == waiting
    slow.close_input()
    expect closer.wait_for_exit(1s) == 0 and sale_ids("2027-01") == ["S1"]
  })
}

test "a close waits for all of --wait, and no longer" with scenarios {
  set_time_limit(120s)
  with_book(() => {
    _ = start_import("stuck", "")
    closer = start_command("b close 2027-01 --plan plan.csv --wait 61m")
    expect closer.wait_for_exit(61m - 5s) is none and closer.wait_for_exit(10s) == 3
  })
}

test "wherever an importer is when the cut comes, its sale counts once" with scenarios {
  set_time_limit(120s)
  with_book(() => {
    (imported, closed) = pause_at_each_operation(
      :importing,
      () => run_command("b import -", one_sale),
      () => try_close("2027-01"),
    )

    if closed is some(ran) { expect ran.exit_code == 0 } else { close("2027-01") }
    expect_counted_as_told(imported)
  })
}

test "wherever a closer is paused, an importer doesn't wait for it" with scenarios {
  set_time_limit(120s)
  with_book(() => {
    (closed, imported) = pause_at_each_operation(
      :closing,
      () => try_close("2027-01"),
      () => {
        began = Clock.monotonic()
        ran = run_command("b import -", one_sale)
        expect Clock.monotonic() - began < 1s
        ran
      },
    )

    expect closed.exit_code == 0
    if imported is some(ran) { expect_counted_as_told(ran) }
  })
}

test "wherever an importer is paused, another gets by and no batch looks lost" with scenarios {
  set_time_limit(120s)
  with_book(() => {
    (first, shown) = pause_at_each_operation(
      :importing,
      () => run_command("b import -", one_sale),
      () => {
        began = Clock.monotonic()
        import_rows("sale,S2,Bo,10,\n")
        expect Clock.monotonic() - began < 1s
        ok("status")
      },
    )

    expect first.exit_code == 0
    status_text = shown else return
    expect not status_text.contains("missing")
    close("2027-01")
    expect sale_ids("2027-01").sorted() == ["S1", "S2"]
  })
}

test "two closers at once close one month, once" with scenarios {
  set_time_limit(480s)
  with_book(() => {
    import_rows("sale,S1,Ann,10,\n")
    write_file("other.csv", "from,percent\n0,50\n")
    check_concurrent("b close 2027-01 --plan plan.csv", "b close 2027-01 --plan other.csv")
  })
}

test "wherever a closer is paused, the next month's close succeeds or says not yet" with scenarios {
  set_time_limit(120s)
  with_book(() => {
    import_rows("sale,S1,Ann,10,\n")
    (january, february) = pause_at_each_operation(
      :closing,
      () => try_close("2027-01"),
      () => if ok("status").contains("2027-02 open") { some(try_close("2027-02")) } else { none },
    )

    expect january.exit_code == 0
    if february is some(some(ran)) { expect ran.exit_code is 0 | 3 }
  })
}
