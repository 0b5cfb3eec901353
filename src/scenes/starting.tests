// Starting a book, and holding it to its first month.
import server/scenarios {
  check_all_or_nothing, check_concurrent, read_file, remove_file, run_command, write_file,
}
import /src/main {
  close, contents_of, header, import_rows, ok, refusal, report, sale_ids, try_close, with_machine,
  with_readme_book,
}
import ./backups { book_paths, lose }

test "init starts a book once" with scenarios {
  with_machine(() => {
    expect run_command("b status") == refusal("b isn't a book yet: run init")
    expect run_command("b init 2027-13").exit_code == 2
    expect ok("init 2027-01") == "2027-01 is open\n"
    expect ok("init 2027-01") == "2027-01 is open\n"
    expect run_command("b init 2027-02") == refusal("b is already a book, which began in 2027-01")
    expect ok("status") == "2027-01 open, 0 complete imports\n"

    write_file("b/book.json", "")
    expect run_command("b status") == refusal("b/book.json is damaged")
  })
}

test "of two inits at once, one wins" with scenarios {
  with_machine(() => check_concurrent("b init 2027-01", "b init 2027-02", reads: ["b status"]))
}

test "whatever fails, init can be run again" with scenarios {
  with_machine(() => check_all_or_nothing("b init 2027-01", reads: ["b status"]))
}

test "a book that has lost book.json can only begin again where it began" with scenarios {
  with_readme_book(() => {
    remove_file("b/book.json")
    expect run_command("b init 2027-02") == refusal("b is already a book, which began in 2027-01")
    expect run_command("b status")
      == refusal("b/book.json is missing: restore it, or run init 2027-01")

    expect ok("init 2027-01") == "2027-02 is open\n"
    import_rows("sale,S1,Ann,8000,\n")
    close("2027-02")
    expect report("2027-02", "statements") == ["Ann,0,0.00,0.00,1000.00,62.50,-62.50"]
  })
}

// Sends January's sale S1 again, and closes every month that can be closed.
fn expect_no_close_to_overlook_january() {
  _ = run_command("b import -", "{header}sale,S1,Ann,8000,\n")
  months = ["2027-01", "2027-02", "2027-03"]
  for month in months { _ = try_close(month) }
  for month in months[1..] {
    if read_file("b/{month}-closed/sales.csv") is not none { expect sale_ids(month).is_empty() }
  }

  if read_file("b/2027-02-closed/held.csv") is not none {
    expect report("2027-02", "held").is_empty()
  }
}

test "whichever file or folder is lost, no init makes a close overlook a month" with scenarios {
  set_time_limit(120s)
  at = each(0..30)
  first = each("2026-12", "2027-01", "2027-02", "2027-03")
  with_readme_book(() => {
    paths = book_paths().filter(path => path != "b/")  // With that gone, init starts a new book.
    expect paths.size <= 30
    _ = lose(paths[at % paths.size].trim_suffix("/"))
    _ = run_command("b init {first}")
    expect_no_close_to_overlook_january()
  })
}

test "whichever month book.json names, no close overlooks a month" with scenarios {
  first = each("2026-12", "2027-02", "2027-03")
  with_readme_book(() => {
    cover = contents_of("b/book.json")
    write_file("b/book.json", cover.replace("2027-01", first))
    expect_no_close_to_overlook_january()
  })
}
