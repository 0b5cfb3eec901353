// Debts from month to month, and what the payouts command prints.
import server/scenarios { CommandResult, power_loss, remove_file, run_command, write_file }
import /src/main {
  close, contents_of, cy_rows, drawing_plan, import_rows, ok, printed_payouts, refusal, report,
  report_names, start_import, try_close, with_book, with_debt,
}
import ./backups { lose }
import ./pauses { pause_at_each_operation }

fn unfinished(month: Str) -> CommandResult {
  advice = "so wait for it or run it again, and otherwise restore the folder"
  refusal("b/{month}-closed is missing: its close may be unfinished, {advice}")
}

test "editing payouts.csv doesn't change a later month" with scenarios {
  with_debt(() => {
    path = "b/2027-01-closed/payouts.csv"
    write_file(path, contents_of(path).replace("250.00", "0.00"))
    close("2027-02")
    expect report("2027-02", "payouts") == [cy_rows[1]]
  })
}

test "a seal that loses its payouts' checksum doesn't cancel a debt" with scenarios {
  with_debt(() => {
    seal = "b/2027-01-closed/seal.json"
    write_file(seal, contents_of(seal).replace("payouts_checksum", "payouts_checksun"))
    remove_file("b/2027-01-seal.json")
    expect try_close("2027-02") == refusal("{seal} is damaged")
  })
}

test "whatever interrupts a close, and whichever month is made again, a debt is recovered once"
    with scenarios {
  set_time_limit(300s)
  with_debt(() => {
    _ = simulate(() => try_close("2027-02"))
    power_loss()
    close("2027-02")
    close("2027-03")
    for at, month in ["2027-01", "2027-02", "2027-03"] {
      expect report(month, "payouts") == [cy_rows[at]]
      _ = lose("b/{month}-closed")
      close(month)
      expect report(month, "payouts") == [cy_rows[at]]
    }
  })
}

test "the largest draws and sales don't overflow a debt" with scenarios {
  largest = "92233720368547758.07"
  twice = "184467440737095516.14"
  with_book(() => {
    write_file("plan.csv", "rep,from,percent,draw\n,0,100,\nCy,,,{largest}\n")
    close("2027-01")
    close("2027-02")
    for id in 1..=3 { import_rows("sale,S{id},Cy,{largest},\n") }
    close("2027-03")
    expect printed_payouts("--month 2027-03")
      == ["2027-03,Cy,276701161105643274.21,0.00,{twice},{largest},{largest},0.00"]
  })
}

test "payouts prints only closed months, and each option narrows the rows" with scenarios {
  with_book(() => {
    expect printed_payouts().is_empty()
    close("2027-01")
    for month in ["2027-02", "2027-03"] {
      import_rows("sale,A{month},Ann,20,\nsale,B{month},=Bo,40,\n")
      close(month)
    }

    ann = ["2027-02", "2027-03"].map(month => "{month},Ann,1.00,0.00,0.00,0.00,1.00,0.00")
    expect printed_payouts().size == 4
    expect printed_payouts("--rep ' Ann '") == ann
    expect printed_payouts("--rep Ann --month 2027-03") == ann[1..]
    expect printed_payouts("--rep =Bo").size == 2
    expect printed_payouts("--rep ann").is_empty() and printed_payouts("--month 2027-01").is_empty()
    expect ok("payouts --month 2027-02") == contents_of("b/2027-02-closed/payouts.csv")

    _ = start_import("stuck", "")
    expect run_command("b close 2027-04 --plan plan.csv --wait 1s").exit_code == 3
    expect printed_payouts().size == 4
    for month in ["2026-12", "2027-04", "2027-05", "2027-06"] {
      expect run_command("b payouts --month {month}") == refusal("{month} isn't closed")
    }
  })
}

test "whichever file is lost or edited, payouts and debts are as sealed, or the month is named"
    with scenarios {
  set_time_limit(120s)
  name = each(report_names + ["payouts.jsonl", "postings.jsonl", "held.jsonl", "seal.json"])
  is_removed = each(true, false)
  with_debt(() => {
    path = "b/2027-01-closed/{name}"
    if is_removed { remove_file(path) } else { write_file(path, contents_of(path) + "edited\n") }
    if report_names.has(name) {
      close("2027-02")
      expect printed_payouts() == cy_rows[..2]
    } else {
      stopped = refusal(path + if is_removed { ": no such file or folder" } else { " is damaged" })
      expect run_command("b payouts") == stopped and try_close("2027-02") == stopped
    }
  })
}

test "payouts prints nothing if a month that it needs is lost" with scenarios {
  (gone, other) = each(("2027-01", "2027-02"), ("2027-02", "2027-01"))
  with_debt(() => {
    close("2027-02")
    _ = lose("b/{gone}-closed")
    lost = refusal("b/{gone}-closed is missing: restore it")
    for flags in ["", "--rep Di", "--month {gone}"] {
      expect run_command("b payouts {flags}") == if gone > other { unfinished(gone) } else { lost }
    }

    expect printed_payouts("--month {other}") == report(other, "payouts")
  })
}

test "payouts says that the last sealed month's close may be unfinished" with scenarios {
  with_debt(() => {
    _ = lose("b/2027-01-closed")
    expect run_command("b payouts") == unfinished("2027-01")
    close("2027-01")
    expect printed_payouts() == cy_rows[..1]
  })
}

test "wherever a closer is paused, payouts prints whole months or says to wait" with scenarios {
  set_time_limit(120s)
  with_book(() => {
    write_file("plan.csv", drawing_plan)
    import_rows("sale,S1,Cy,3000,\n")
    (closed, printed) =
      pause_at_each_operation(:closing, () => try_close("2027-01"), () => run_command("b payouts"))

    expect closed.exit_code == 0
    ran = printed else return
    if ran.exit_code != 0 { expect ran == unfinished("2027-01") }
    if ran.stdout.lines().size > 1 { expect ran.stdout == ok("payouts") }
  })
}

test "wherever payouts is paused while a close finishes, it prints whole months or says to wait"
    with scenarios {
  set_time_limit(120s)
  with_debt(() => {
    _ = lose("b/2027-01-closed")
    (ran, finished) = pause_at_each_operation(
      :printing,
      () => run_command("b payouts"),
      () => for month in ["2027-01", "2027-02"] { close(month) },
    )

    if ran.exit_code == 0 {
      rows = ran.stdout.lines().map(line => Text(line))[1..]
      expect rows == cy_rows[..1] or rows == cy_rows[..2]
    } else {
      expect ran == unfinished("2027-01")
    }
  })
}

test "wherever payouts is paused, a close and an import get by, and whole months are printed"
    with scenarios {
  set_time_limit(120s)
  with_debt(() => {
    (rows, waited) = pause_at_each_operation(
      :printing,
      () => printed_payouts(),
      () => {
        began = Clock.monotonic()
        close("2027-02")
        import_rows("sale,S3,Cy,10,\n")
        Clock.monotonic() - began
      },
    )

    if waited is some(taken) { expect taken < 1s }
    expect rows == cy_rows[..1] or rows == cy_rows[..2]
  })
}
