// Makes something happen at each point in a command.
import sim

// Each limit is more file operations than that work takes. A test fails if one is outgrown.
pub table Work   | limit: Int {
  importing      | 140
  importing_file | 160  // one that takes several reads
  ending_import  | 100  // from its last row on
  closing        | 360
  printing       | 60  // the payouts command
}

// Runs the test once for each file operation of `command`, which is paused just before it while
// `meanwhile` runs, for `longest` at most. Returns both results. The second is none if the command
// ended without a pause.
pub fn pause_at_each_operation<A, B>(
  work: Work,
  command: concurrent fn() -> A,
  meanwhile: concurrent fn() -> B,
  longest: Duration = 5s,
) -> (A, B?) {
  operation = each(1..=work.limit)
  (ran, happened) = sim.pause_at_file_operation(operation, longest, command, _ => meanwhile())
  if operation == work.limit { expect happened is none }  // So no operation was left out.
  (ran, happened)
}
