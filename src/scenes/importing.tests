// What an import accepts and excludes, and how status shows it.
import server/scenarios { main_host, run_command, wait, write_file }
import /src/main {
  close, first_column, header, import_rows, ok, refusal, report, start_import, three_places,
  with_book,
}
import ./pauses { pause_at_each_operation }

// An export that is long enough to take several reads.
fn export_of(count: Int, prefix: Str, amount: Str) -> Text {
  header + List.filled_by(count, at => "sale,{prefix}{at.zero_pad(3)},Ann,{amount},\n").join("")
}

test "each import gets a batch of its own" with scenarios {
  with_book(() => {
    write_file("in.csv", "\u{feff}kind,id,rep,amount\r\nsale,S1,Ann,1\r\nsale,S2,Ann,2\r\n")
    expect ok("import in.csv --rows 2") == "batch 1 of 2027-01 is complete, with 2 rows\n"
    expect run_command("b import x.csv") == refusal("x.csv: no such file or folder")
    expect ok("import -", "{header}refund,R1,,1,S1\n")
      == "batch 2 of 2027-01 is complete, with 1 row\n"
  })
}

test "an import that is wrong or cut short is excluded" with scenarios {
  (flags, rows, reason) = each(
    ("", "sale,S1,Ann,1,\nsale,S2,,1,\n", "line 3: rep is empty"),
    ("", "sale,S1,Ann,1,", "the last line has no line ending, so it may be cut short"),
    ("--rows 2", "sale,S1,Ann,1,\n", "--rows is 2, but the input has 1"),
  )

  with_book(() => {
    expect run_command("b import - {flags}", header + rows)
      == refusal("batch 1 of 2027-01 is excluded: {reason}")
  })
}

test "an import with an amount of 10.000 is excluded" with scenarios {
  row = each("sale,S2,Ann,10.000,", "refund,R1,,10.000,S1")
  with_book(() => {
    expect run_command("b import -", "{header}sale,S1,Ann,20,\n{row}\n")
      == refusal("batch 1 of 2027-01 is excluded: line 3: amount {three_places}")
    import_rows("sale,S3,Bo,1250.0000,\n")
    close("2027-01")
    expect report("2027-01", "sales") == ["S3,Bo,1250.00,120.00"]
    expect first_column("2027-01", "excluded") == ["1"]
  })
}

test "a file that is rewritten during its import counts as one version, or not at all"
    with scenarios {
  set_time_limit(120s)
  next_count = each(250, 300, 350)
  with_book(() => {
    write_file("in.csv", export_of(300, "A", "10.00"))
    (imported, rewritten) = pause_at_each_operation(
      :importing_file,
      () => run_command("b import in.csv"),
      () => write_file("in.csv", export_of(next_count, "B", "90.00")),
    )

    close("2027-01")
    sold = report("2027-01", "statements").map(row => row.split(',').list()[1..3].join(","))
    if imported.exit_code == 0 {
      expect sold == ["300,3000.00"] or sold == ["{next_count},{next_count * 90}.00"]
    } else {
      expect rewritten is not none and sold.is_empty()
      expect imported.exit_code == 1 and first_column("2027-01", "excluded") == ["1"]
    }
  })
}

test "an import that can only write some of its rows is excluded, and says why" with scenarios {
  with_book(() => {
    main_host().edit_disk((edit disk) => disk.max_file_size = 1000)
    ran = run_command("b import -", export_of(300, "A", "10.00"))
    reason = "b/2027-01-imports/000001.jsonl: it's too large"
    expect ran == refusal("batch 1 of 2027-01 is excluded: {reason}")
    expect ok("status").ends_with("rejected: {reason}\n")
  })
}

test "an import's name can't put control characters in a report" with scenarios {
  with_book(() => {
    _ = run_command("b import - --name 'a\u{1b}b'")
    close("2027-01")
    expect report("2027-01", "excluded")[0].starts_with("1,a\u{fffd}b,0,the input is empty,")
  })
}

test "status tells a running importer from a dead one" with scenarios {
  with_book(() => {
    _ = ok("import -", header)
    _ = run_command("b import - --name bad", "{header}sale\n")
    dead = start_import("dead", "sale,S1,Ann,1,\n")
    _ = start_import("slow", "sale,S2,Ann,1,\nsale,S3,Ann,1,\nsale,S4,")
    dead.signal(:kill)
    wait(1s)

    [month, bad, died, slow] = ok("status").lines() else panic("expected four lines")
    expect month == "2027-01 open, 1 complete import"
    expect bad == "  batch 2 (bad, 0 rows): rejected: line 2: expected 5 cells, but found 1"
    expect died == "  batch 3 (dead, 1 row): died"
    expect slow.starts_with("  batch 4 (slow, 2 rows): running as process ")
  })
}
