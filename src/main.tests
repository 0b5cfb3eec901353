// These tests run the real main on a simulated machine.
import server/scenarios {
  CommandResult, check_all_or_nothing, check_concurrent, run_command, write_file,
}

fn with_machine(scene: fn()) { scenarios.run(main, autostart: false, scene) }

// Runs a command that has to succeed on the book b, and returns what it printed.
fn ok(arguments: Str, input: Str = "") -> Text {
  ran = run_command("b {arguments}", input)
  expect ran is CommandResult { exit_code: 0, .. }
  ran.stdout
}

fn refusal(message: Str) -> CommandResult {
  CommandResult { exit_code: 1, stderr: "commissions: {message}\n" }
}

test "init starts a book once" with scenarios {
  with_machine(() => {
    expect run_command("b status") == refusal("b isn't a book yet: run init")
    expect run_command("b init 2027-13").exit_code == 2
    expect ok("init 2027-01") == "2027-01 is open\n"
    expect ok("init 2027-01") == "2027-01 is open\n"
    expect run_command("b init 2027-02") == refusal("b is already a book, which began in 2027-01")
    expect ok("status") == "2027-01 open\n"

    write_file("b/book.json", "")
    expect run_command("b status") == refusal("b/book.json is damaged")
  })
}

test "of two inits at once, one wins" with scenarios {
  with_machine(() => check_concurrent("b init 2027-01", "b init 2027-02", reads: ["b status"]))
}

test "whatever fails, init can be run again" with scenarios {
  with_machine(() => check_all_or_nothing("b init 2027-01", reads: ["b status"]))
}
