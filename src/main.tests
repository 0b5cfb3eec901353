// Helpers for the tests in scenes/, which run the real main on a simulated machine. Each file there
// has one subject. They also share scenes/backups.tests and scenes/pauses.tests.
import csv
import server/scenarios {
  CommandResult, HostProcess, read_file, run_command, start_command, wait, write_file,
}

pub const header = "kind,id,rep,amount,sale\n"

pub const one_sale = "kind,id,rep,amount\nsale,S1,Ann,10\n"

pub const three_places = "has three digits after its point: for 10.000, write 10000 or 10.00"

pub const waiting =
  "commissions: 2027-01 is cut off, and is waiting for an importer or another close\n"

pub const send_again =
  "the book was put back during this import, which may not count, so send it again"

// In order of name.
pub const report_names: List<Text> = [
  "adjustments.csv", "conflicts.csv", "excluded.csv", "held.csv", "payouts.csv", "sales.csv",
  "statements.csv", "summary.txt",
]

pub fn with_machine(scene: fn()) { scenarios.run(main, autostart: false, scene) }

// The scene begins with January open.
pub fn with_book(scene: fn()) {
  with_machine(() => {
    _ = ok("init 2027-01")
    write_file("plan.csv", "from,percent\n0,5\n100,10\n")
    scene()
  })
}

// Closes January on the sales and the plan in README.md, and imports its refund into February.
pub fn with_readme_book(scene: fn()) {
  with_book(() => {
    write_file("plan.csv", "from,percent\n0,5\n10000,7.5\n")
    write_file("other.csv", "from,percent\n0,1\n")
    import_rows("sale,S1,Ann,8000,\nsale,S2,Ann,4000,\n")
    close("2027-01")
    import_rows("refund,R1,,1000,S2\n")
    scene()
  })
}

pub const drawing_plan = "rep,from,percent,draw\n,0,5,\nCy,,,400\n"

// Cy's payouts in January, February and March, if the last has no sales.
pub const cy_rows: List<Text> = [
  "2027-01,Cy,150.00,0.00,0.00,400.00,400.00,250.00",
  "2027-02,Cy,500.00,0.00,250.00,400.00,400.00,150.00",
  "2027-03,Cy,0.00,0.00,150.00,400.00,400.00,550.00",
]

// Closes January with Cy in debt, and imports a sale into February that will repay some of it.
pub fn with_debt(scene: fn()) {
  with_book(() => {
    write_file("plan.csv", drawing_plan)
    import_rows("sale,S1,Cy,3000,\n")
    close("2027-01")
    import_rows("sale,S2,Cy,10000,\n")
    scene()
  })
}

// Runs a command that has to succeed on the book b, and returns what it printed.
pub fn ok(arguments: Str, input: Str = "") -> Text {
  ran = run_command("b {arguments}", input)
  expect ran is CommandResult { exit_code: 0, .. }
  ran.stdout
}

pub fn refusal(message: Str) -> CommandResult {
  CommandResult { exit_code: 1, stderr: "commissions: {message}\n" }
}

// Starts an import that has sent these rows, and whose input stays open.
pub fn start_import(name: Str, rows: Str, columns: Str = header) -> HostProcess {
  process = start_command("b import - --name {name}")
  process.type_text(columns + rows)
  wait(1s)
  process
}

pub fn import_rows(rows: Str) { _ = ok("import -", header + rows) }

pub fn close(month: Str) { _ = ok("close {month} --plan plan.csv") }

pub fn try_close(month: Str) -> CommandResult { run_command("b close {month} --plan plan.csv") }

pub fn contents_of(path: Str) -> Text { read_file(path) else panic("it was saved") }

// Returns the rows of a closed month's report, without its header or any quotes.
pub fn report(month: Str, name: Str) -> List<Text> {
  csv.rows(contents_of("b/{month}-closed/{name}.csv"), ',')[1..].map(cells => cells.join(","))
}

pub fn first_column(month: Str, name: Str) -> List<Text> {
  report(month, name).map(row => Text(row.cut(',').0))
}

pub fn sale_ids(month: Str) -> List<Text> { first_column(month, "sales") }

// Returns the rows that `payouts` prints under its header.
pub fn printed_payouts(flags: Str = "") -> List<Text> {
  lines = ok("payouts {flags}").lines().map(line => Text(line))
  expect lines[0] == "month,rep,commission,taken_back,owed_before,draw,pay,owed_after"
  lines[1..]
}

// What a close prints.
pub fn summary(
  month: Str,
  sales: Int = 0,
  applied: Int = 0,
  held: Int = 0,
  duplicates: Int = 0,
  conflicts: Int = 0,
  excluded: Int = 0,
) -> Text {
  """
    {month} is closed
      sales counted: {sales}
      refunds applied: {applied}
      refunds held for a missing sale: {held}
      duplicates skipped: {duplicates}
      conflicting rows skipped: {conflicts}
      partial imports excluded: {excluded}
    The reports are in b/{month}-closed

    """
}

// The sale has to be in the month that its importer named, and in no other.
pub fn expect_counted_as_told(imported: CommandResult) {
  expect imported.exit_code == 0
  close("2027-02")
  (told, other) = if imported.stdout.contains("2027-01") {
    ("2027-01", "2027-02")
  } else {
    ("2027-02", "2027-01")
  }

  expect sale_ids(told) == ["S1"] and sale_ids(other).is_empty()
  expect report("2027-01", "excluded").is_empty()
}
