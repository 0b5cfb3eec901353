// These tests run the real main on a simulated machine.
import server/scenarios {
  CommandResult, HostProcess, start_command, wait, check_all_or_nothing, check_concurrent,
  run_command, write_file,
}

fn with_machine(scene: fn()) { scenarios.run(main, autostart: false, scene) }

const header = "kind,id,rep,amount,sale\n"

// The scene begins with January open.
fn with_book(scene: fn()) {
  with_machine(() => {
    _ = ok("init 2027-01")
    scene()
  })
}

// Runs a command that has to succeed on the book b, and returns what it printed.
fn ok(arguments: Str, input: Str = "") -> Text {
  ran = run_command("b {arguments}", input)
  expect ran is CommandResult { exit_code: 0, .. }
  ran.stdout
}

// Starts an import that has sent these rows, and whose input stays open.
fn start_import(name: Str, rows: Str) -> HostProcess {
  process = start_command("b import - --name {name}")
  process.type_text(header + rows)
  wait(1s)
  process
}

fn refusal(message: Str) -> CommandResult {
  CommandResult { exit_code: 1, stderr: "commissions: {message}\n" }
}

test "init starts a book once" with scenarios {
  with_machine(() => {
    expect run_command("b status") == refusal("b isn't a book yet: run init")
    expect run_command("b init 2027-13").exit_code == 2
    expect ok("init 2027-01") == "2027-01 is open\n"
    expect ok("init 2027-01") == "2027-01 is open\n"
    expect run_command("b init 2027-02") == refusal("b is already a book, which began in 2027-01")
    expect ok("status") == "2027-01 open, 0 complete imports\n"

    write_file("b/book.json", "")
    expect run_command("b status") == refusal("b/book.json is damaged")
  })
}

test "of two inits at once, one wins" with scenarios {
  with_machine(() => check_concurrent("b init 2027-01", "b init 2027-02", reads: ["b status"]))
}

test "whatever fails, init can be run again" with scenarios {
  with_machine(() => check_all_or_nothing("b init 2027-01", reads: ["b status"]))
}

test "each import gets a batch of its own" with scenarios {
  with_book(() => {
    write_file("in.csv", "\u{feff}kind,id,rep,amount\r\nsale,S1,Ann,1\r\nsale,S2,Ann,2\r\n")
    expect ok("import in.csv --rows 2") == "batch 1 of 2027-01 is complete, with 2 rows\n"
    expect run_command("b import x.csv") == refusal("x.csv: no such file or folder")
    expect ok("import -", "{header}refund,R1,,1,S1\n")
      == "batch 2 of 2027-01 is complete, with 1 row\n"
  })
}

test "an import that is wrong or cut short is excluded" with scenarios {
  (flags, rows, reason) = each(
    ("", "sale,S1,Ann,1,\nsale,S2,,1,\n", "line 3: rep is empty"),
    ("", "sale,S1,Ann,1,", "the last line has no line ending, so it may be cut short"),
    ("--rows 2", "sale,S1,Ann,1,\n", "--rows is 2, but the input has 1"),
  )

  with_book(() => {
    expect run_command("b import - {flags}", header + rows)
      == refusal("batch 1 of 2027-01 is excluded: {reason}")
  })
}

test "status tells a running importer from a dead one" with scenarios {
  with_book(() => {
    _ = ok("import -", header)
    _ = run_command("b import - --name bad", "{header}sale\n")
    dead = start_import("dead", "sale,S1,Ann,1,\n")
    _ = start_import("slow", "sale,S2,Ann,1,\nsale,S3,Ann,1,\nsale,S4,")
    dead.signal(:kill)
    wait(1s)

    [month, bad, died, slow] = ok("status").lines() else panic("expected four lines")
    expect month == "2027-01 open, 1 complete import"
    expect bad == "  batch 2 (bad, 0 rows): rejected: line 2: expected 5 cells, but found 1"
    expect died == "  batch 3 (dead, 1 row): died"
    expect slow.starts_with("  batch 4 (slow, 2 rows): running as process ")
  })
}
