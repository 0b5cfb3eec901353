// A backup is put back while an import or a close is running.
import server/scenarios { read_file, run_command, start_command, wait, write_file }
import /src/main {
  close, contents_of, header, import_rows, ok, one_sale, printed_payouts, refusal, report, sale_ids,
  send_again, start_import, try_close, waiting, with_book,
}
import ./backups { Backup, PutBack, back_up, lose, put_back }
import ./pauses { pause_at_each_operation }

// What happens after a restore, before the import from before it goes on.
type Meanwhile = another_completes | another_begins | another_dies | month_closes

test "whenever a restored copy of the imports was made, a close stops or counts every sale"
    with scenarios {
  set_time_limit(120s)
  with_book(() => {
    import_rows("sale,S0,Bo,10,\n")
    (imported, backup) = pause_at_each_operation(
      :importing,
      () => run_command("b import -", one_sale),
      () => back_up("b/2027-01-imports/"),
    )

    expect imported.exit_code == 0
    copied = backup else return
    _ = lose("b/2027-01-imports/")
    put_back(copied)

    ran = try_close("2027-01")
    if ran.exit_code == 0 {
      expect sale_ids("2027-01") == ["S0", "S1"]
    } else {
      expect ran.exit_code == 1 and ran.stderr.ends_with(" is missing: restore it\n")
    }
  })
}

test "an import that fails after a restore doesn't exclude a later one" with scenarios {
  way = each(PutBack.book, :folders, :files)
  with_book(() => {
    write_file("plan.csv", "from,percent\n0,5\n")
    import_rows("sale,S0,Cy,100,\n")
    backup = back_up()
    slow = start_import("slow", "sale,S1,Bo,4000,\n")
    put_back(backup, way)
    expect ok("import -", "{header}sale,S3,Ann,1000,\n")
      .starts_with("batch 2 of 2027-01 is complete")

    slow.type_text("sale,S2,Bo,40")
    slow.close_input()
    expect slow.wait_for_exit(1s) == 1
    close("2027-01")
    expect printed_payouts("--rep Ann") == ["2027-01,Ann,50.00,0.00,0.00,0.00,50.00,0.00"]
    expect sale_ids("2027-01") == ["S0", "S3"] and report("2027-01", "excluded").is_empty()
    cut_short = "the last line has no line ending, so it may be cut short"
    expect slow.stderr() == "commissions: {cut_short}, and {send_again}\n"
  })
}

test "an import that outlasts a restore and the close says to send it again" with scenarios {
  way = each(PutBack.book, :folders)
  with_book(() => {
    import_rows("sale,S0,Cy,100,\n")
    backup = back_up()
    slow = start_import("slow", "sale,S1,Bo,4000,\n")
    put_back(backup, way)
    close("2027-01")
    sealed = back_up()

    slow.close_input()
    expect slow.wait_for_exit(1s) == 1 and slow.stderr() == "commissions: {send_again}\n"
    expect back_up() == sealed
  })
}

test "wherever an import is at a restore, what's told that it's complete counts" with scenarios {
  set_time_limit(300s)
  way = each(PutBack.book, :folders, :files)
  (last_row, meanwhile) = each(
    ("", Meanwhile.another_completes),
    ("", :another_begins),
    ("", :another_dies),
    ("", :month_closes),
    ("bad\n", :another_completes),
  )

  with_book(() => {
    import_rows("sale,S0,Cy,10,\n")
    backup = back_up()
    import_rows("sale,S9,Cy,10,\n")  // The restore removes this, so its number is free again.
    (first, restored) = pause_at_each_operation(
      :importing,
      () => run_command("b import -", one_sale + last_row),
      () => {
        had_ended = read_file("b/2027-01-register/000003.completed") is not none
        put_back(backup, way)
        if meanwhile is :month_closes {
          expect run_command("b close 2027-01 --plan plan.csv --wait 1s").exit_code is 0 | 3
        }

        // These take the first import's number, and the one before.
        import_rows("sale,S2,Bo,10,\n")
        other = start_import("other", "sale,S3,Bo,10,\n")
        if meanwhile is :another_dies { other.signal(:kill) }
        if meanwhile is :another_completes { other.close_input() }
        wait(1s)
        (had_ended, other)
      },
      longest: 1m,
    )

    (had_ended, other) = restored else return
    other.close_input()
    if meanwhile is not :another_dies { expect other.wait_for_exit(1s) == 0 }
    close("2027-01")
    close("2027-02")

    counted = sale_ids("2027-01") + sale_ids("2027-02")
    others: List<Text> = if meanwhile is :another_dies { ["S0", "S2"] } else { ["S0", "S2", "S3"] }
    expect counted.filter(id => id != "S1") == others
    if first.exit_code == 0 {
      expect counted.has("S1") or had_ended
    } else if last_row == "" {
      expect first == refusal(send_again)
    } else {
      expect first.exit_code == 1 and not counted.has("S1")
    }
  })
}

test "an import whose own rows are put back counts whole, or says to send it again" with scenarios {
  set_time_limit(300s)
  way = each(PutBack.all)
  with_book(() => {
    slow = start_import("slow", "sale,S1,Ann,10,\n")
    backup = back_up()
    slow.type_text("sale,S2,Ann,10,\n")
    wait(1s)
    (exit_code, had_ended) = pause_at_each_operation(
      :ending_import,
      () => {
        slow.type_text("sale,S3,Ann,10,\n")
        slow.close_input()
        slow.wait_for_exit(1m)
      },
      () => {
        had_receipt = read_file("b/2027-01-imports/000001.receipt") is not none
        put_back(backup, way)
        had_receipt
      },
    )

    if had_ended is not some(false) { return }
    expect exit_code == 1 and slow.stderr() == "commissions: {send_again}\n"
    if read_file("b/2027-01-imports/000001.receipt") is not none {
      // A copy that removes nothing leaves the receipt's draft, as it would leave the receipt.
      expect way is :in_place
      expect try_close("2027-01") == refusal("b/2027-01-imports/000001.jsonl is damaged")
      return
    }

    import_rows("sale,S1,Ann,10,\nsale,S2,Ann,10,\nsale,S3,Ann,10,\n")
    close("2027-01")
    expect sale_ids("2027-01") == ["S1", "S2", "S3"]
  })
}

test "an import doesn't add to another's rows that were copied over its own" with scenarios {
  with_book(() => {
    empty = back_up()
    _ = ok("import - --name good", "{header}sale,S1,Ann,10,\n")
    backup = back_up()
    put_back(empty, :book)
    slow = start_import("slow", "sale,S2,Ann,10,\n")
    rows = "b/2027-01-imports/000001.jsonl"
    size = contents_of(rows).size
    put_back(backup)
    expect contents_of(rows).size == size  // So its size can't tell them apart.

    slow.type_text("sale,S3,Ann,10,\n")
    expect slow.wait_for_exit(1s) == 1 and slow.stderr() == "commissions: {send_again}\n"
    close("2027-01")
    expect sale_ids("2027-01") == ["S1"]
  })
}

test "an import doesn't complete in a month that a restore has sealed" with scenarios {
  with_book(() => {
    empty = back_up()
    close("2027-01")
    sealed = back_up()
    put_back(empty, :book)
    slow = start_import("slow", "sale,S1,Ann,10,\n")
    put_back(sealed)
    slow.close_input()
    expect slow.wait_for_exit(1s) == 1 and slow.stderr() == "commissions: {send_again}\n"
  })
}

test "wherever an import is at a restore from before the cut, the old month is open again"
    with scenarios {
  set_time_limit(120s)
  with_book(() => {
    backup = back_up()
    close("2027-01")
    (first, restored) = pause_at_each_operation(
      :importing,
      () => run_command("b import -", one_sale),
      () => put_back(backup, :book),
    )

    if restored is none { return }
    if first.exit_code != 0 { expect first == refusal(send_again) }
    expect ok("import -", one_sale).contains("of 2027-01")
  })
}

test "a close that was waiting through a restore stops, and can be run again" with scenarios {
  way = each(PutBack.book, :folders)
  with_book(() => {
    backup = back_up()
    slow = start_import("slow", "sale,S1,Bo,10,\n")
    closer = start_command("b close 2027-01 --plan plan.csv")
    wait(1s)
    put_back(backup, way)
    late = start_import("late", "sale,S2,Ann,10,\n")
    slow.close_input()
    expect slow.wait_for_exit(1s) == 1

    late.close_input()
    expect late.wait_for_exit(1s) == 0 and closer.wait_for_exit(1s) == 1
    expect closer.stderr()
      == "{waiting}commissions: the book was put back during this close, so run it again\n"
    close("2027-01")
    expect sale_ids("2027-01") == ["S2"]
  })
}

test "a close that was waiting doesn't seal a month that's only half put back" with scenarios {
  with_book(() => {
    import_rows("sale,S1,Ann,10,\n")
    _ = start_import("stuck", "")
    closer = start_command("b close 2027-01 --plan plan.csv")
    wait(1s)
    backup = back_up()
    closer.signal(:stop)
    put_back(Backup { ..backup, files: [] }, :folders)
    closer.signal(:cont)
    expect closer.wait_for_exit(1s) == 1

    put_back(backup)
    close("2027-01")
    expect sale_ids("2027-01") == ["S1"]
  })
}

test "wherever a close is at a restore, an import that follows counts" with scenarios {
  set_time_limit(300s)
  with_book(() => {
    import_rows("sale,S0,Cy,10,\n")
    backup = back_up()
    (_, imported) = pause_at_each_operation(
      :closing,
      () => try_close("2027-01"),
      () => {
        put_back(backup, :book)
        run_command("b import -", one_sale)
      },
    )

    ran = imported else return
    expect ran.exit_code == 0
    close("2027-01")
    close("2027-02")
    expect sale_ids("2027-01") + sale_ids("2027-02") == ["S0", "S1"]
  })
}
