// Reports are saved read-only, and an edit to one is noticed.
import file_details
import server/scenarios { main_host, power_loss, read_file_bytes, remove_file, write_file }
import /src/main {
  close, contents_of, import_rows, ok, refusal, report, report_names, try_close, with_book,
  with_readme_book,
}
import /src/records
import ./backups { on_disk }

type Edit = flip(at: u8, bit: Bit) | cut(size: u8) | add(byte: u8) | remove | put_back | other_month
type Bit = Int where 0 <= it <= 7
type ReportAt = Int where 0 <= it < 16
type Edits = List<(ReportAt, Edit)> where it.size <= 6

fn mode_of(path: Path) -> Int? {
  on_disk(() => file_details.metadata(path, follow: false)?.mode)
}

test "closing a month again notices an edit to any of its reports" with scenarios {
  name = each(
    "summary.txt",
    "statements.csv",
    "sales.csv",
    "adjustments.csv",
    "held.csv",
    "conflicts.csv",
    "excluded.csv",
    "payouts.csv",
  )
  with_readme_book(() => {
    path = "b/2027-01-closed/{name}"
    write_file(path, contents_of(path) + "edited\n")
    expect try_close("2027-01") == refusal("{path} is damaged")
    close("2027-02")  // Later months don't depend on the reports.
  })
}

test "status and a later close name a report that was edited or removed" with scenarios {
  with_readme_book(() => {
    statements = "b/2027-01-closed/statements.csv"
    write_file(statements, contents_of(statements).replace("0.00,650.00\n", "0.00,6500.00\n"))
    remove_file("b/2027-01-closed/adjustments.csv")
    expect ok("status").lines() == [
      "2027-01 closed",
      "  adjustments.csv is missing",
      "  statements.csv has been changed",
      "2027-02 open, 1 complete import",
    ]

    february = try_close("2027-02")
    expect february.exit_code == 0
    expect february.stderr.lines() == [
      "commissions: 2027-01: adjustments.csv is missing",
      "commissions: 2027-01: statements.csv has been changed",
    ]
  })
}

test "whatever is done to the reports, just those that differ are named" (edits: Edits)
    with scenarios {
  set_time_limit(300s)
  with_readme_book(() => {
    close("2027-02")
    import_rows("sale,S1,Ann,8000,\nsale,S3,Bo,100,\nrefund,R2,,1000,S2\n")
    months = ["2027-01", "2027-02"]
    paths = months.flat_map(month => report_names.map(name => "b/{month}-closed/{name}"))
    saved = paths.map(path => contents_of(path).into_bytes())
    for (at, change) in edits {
      var contents = copy saved[at]
      match change {
        :flip(position, bit) => contents[Int(position) % saved[at].size] ^= u8(1 << bit)
        :cut(size) => contents.truncate(size)
        :add(byte) => contents.push(byte)
        :other_month => contents = copy saved[(at + 8) % 16]
        :remove | :put_back => {}
      }

      if change is :remove { remove_file(paths[at]) } else { write_file(paths[at], contents) }
    }

    var shown = "", warned = ""
    for at, path in paths {
      (month, name) = (months[at / 8], report_names[at % 8])
      if at % 8 == 0 { shown.add("{month} closed\n") }
      now = read_file_bytes(path)
      if now == saved[at] { continue }
      line = if now is none { "{name} is missing" } else { "{name} has been changed" }
      shown.add("  {line}\n")
      warned.add("commissions: {month}: {line}\n")
    }

    expect ok("status") == "{shown}2027-03 open, 1 complete import\n"
    march = try_close("2027-03")
    expect march.exit_code == 0 and march.stderr == warned
    expect report("2027-03", "statements")
      == ["Ann,0,0.00,0.00,1000.00,62.50,-62.50", "Bo,1,100.00,5.00,0.00,0.00,5.00"]
  })
}

test "a report that can't be read is named, and stops nothing" with scenarios {
  with_readme_book(() => {
    remove_file("b/2027-01-closed/held.csv")
    write_file("b/2027-01-closed/held.csv/inner", "")
    main_host().edit_disk((edit disk) => disk.denied.push("b/2027-01-closed/sales.csv"))
    expect ok("status").lines()[..3]
      == ["2027-01 closed", "  held.csv has been changed", "  sales.csv can't be read"]
    february = try_close("2027-02")
    expect february.exit_code == 0 and february.stderr.lines().size == 2
  })
}

test "an edit can't be hidden by what's done to a seal" with scenarios {
  (inside, outside) = ("b/2027-01-closed/seal.json", "b/2027-01-seal.json")
  harm = each("removed", "emptied", "outside emptied", "rewritten", "checksums dropped")
  with_readme_book(() => {
    close("2027-02")
    statements = "b/2027-01-closed/statements.csv"
    (seal, was) = (contents_of(inside), records.checksum_of(contents_of(statements)))
    write_file(statements, "edited")
    match harm {
      "removed" => remove_file(inside)
      "emptied" => write_file(inside, "")
      "outside emptied" => write_file(outside, "")
      "rewritten" => write_file(inside, seal.replace(was, records.checksum_of("edited")))
      else => {
        write_file(inside, seal.cut_text(`,"report_checksums"`).0 + "}")
        remove_file(outside)
      }
    }

    remove_file("b/2027-02-closed/held.csv")
    expect ok("status").lines() == [
      "2027-01 closed",
      "  the reports can't be checked",
      "2027-02 closed",
      "  held.csv is missing",
      "2027-03 open, 0 complete imports",
    ]
  })
}

test "whatever fails during a close, no report that can be seen can be written to" with scenarios {
  set_time_limit(300s)
  with_book(() => {
    _ = simulate(() => try_close("2027-01"))
    if each(false, true) { power_loss() }
    for name in report_names {
      expect mode_of("b/2027-01-closed/{name}") is none | some(0o444)
    }

    close("2027-01")
    for name in report_names { expect mode_of("b/2027-01-closed/{name}") == 0o444 }
  })
}

test "a month closes on a disk that has no permissions" with scenarios {
  with_book(() => {
    main_host().edit_disk((edit disk) => disk.fixed_mode = 0o777)
    close("2027-01")
    expect ok("status") == "2027-01 closed\n2027-02 open, 0 complete imports\n"
  })
}
