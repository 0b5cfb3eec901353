import cli
import error
import file_details
import file_trees
import io
import system
import time { YearMonth }
import unicode
import ./book
import ./closed_writer
import ./closer
import ./drafts
import ./failures { Damaged, NotYet, Refused }
import ./importer
import ./open_batch
import ./payroll
import ./plan as plans { Plan }
import ./plan_file
import ./status

// Only drafts are removed or renamed, and no file is saved without asking whether its name is free.
claim never uses files except [
  files.read,
  io.lock,
  io.File.lock,
  io.sync,
  io.File.sync,
  io.make_folders,
  io.Folder.open_to_edit,
  io.Folder.sync,
  io.Folder.make_folders,
  io.Folder.create_new,
  io.File.add,
  io.save_new,
  io.Folder.rename_new,
  io.Folder.remove,
  file_details.chmod,
  file_trees.save_tree_with,
  file_trees.TreeWriter.add_file,
]

claim never uses io.Folder.rename_new except [drafts.Draft.publish]
claim never uses io.Folder.remove except [drafts.Draft.discard]
claim never uses io.File.add except [open_batch.OpenBatch.append, drafts.write]
claim never uses file_trees.save_tree_with except [closed_writer.save]
claim never uses file_details.chmod except [closed_writer.save]
claim never uses closed_writer.save except [closer.calculate]

// No single wait for a lock is endless, or the library would advise ending the run that has it.
claim before io.lock(_, wait, _) { wait <= 1h }
claim before io.File.lock(_, wait, _) { wait == 0s }

// Closes a commission month while sales imports keep arriving.
data Options {
  book: cli.File,  // the folder that holds the months
  command: Command,
}

type Command =
  | init(month: YearMonth)  // start a book, with this month open (as in 2027-01)
  // add a CSV file, or - for standard input, to the open month
  | import(file: cli.FileOrDash, Import)
  | close(month: YearMonth, Close)  // open the next month, and calculate this one
  | status                          // show each month, and the imports that aren't complete
  | payouts(Payouts)                // print what each rep is paid for each closed month, as CSV

data Import {
  name: Text?,  // what reports call this import (by default, its file)
  rows: Size?,  // exclude the import unless it has exactly this many rows
}

data Close {
  plan: cli.File,   // a CSV file with the columns from and percent, and perhaps rep and draw
  wait: Duration?,  // give up waiting for importers after this long, with exit code 3
}

data Payouts {
  month: YearMonth?,  // print only this month's rows
  rep: Text?,         // print only this rep's rows
}

Options is cli.Cli { book as "BOOK", command as "COMMAND" }
Import is cli.Cli { name as "--name NAME", rows as "--rows N" }
Close is cli.Cli { plan as "--plan FILE" }
Payouts is cli.Cli { month as "--month MONTH", rep as "--rep REP" }

fn read_plan(path: Path) -> Plan {
  text = io.read_text(path)
  plan_file.parse(text) catch e { fail Refused { reason: "{path.display()}: {e.reason}" } }
}

// Returns what to print. By then every lock is released, so a slow reader holds nobody up.
fn run(options: Options) -> Text {
  root = options.book.path()
  match options.command {
    :init(month) => {
      book.create(root, month)
      "{book.open(root).open_month()} is open\n"
    }
    :import(file, flags) => {
      input = if file.path() is some(path) { some(io.open(path)) } else { io.open_stdin() }
      importer.run(book.open(root), flags.name else file.text(), input, flags.rows)
    }
    :close(month, flags) => {
      // The plan is read first, since the cut can't be undone.
      plan = read_plan(flags.plan.path())
      closer.run(book.open(root), month, plan, flags.wait else forever)
    }
    :status => status.report(book.open(root))
    :payouts(flags) =>
      payroll.report(book.open(root), flags.month, flags.rep.map(rep => unicode.trim(rep)))
  }
}

fn stop(exit_code: u8, message: Str) -> u8 {
  io.report(exit_code, "commissions: {system.unquoted_line(message)}")
}

fn main() -> u8 {
  options = cli.read<Options>("commissions") catch e { return cli.report(e) }
  output = run(options) catch e {
    return match e {
      Refused(refused) => stop(1, refused.reason)
      NotYet(not_yet) => stop(3, not_yet.reason)
      error.Error(failure) => stop(1, failure.operator_message())
      Damaged(file) => stop(1, "{file.path} is damaged")
      io.Error(failure) => stop(1, failure.unquoted())
    }
  }

  io.write_stdout(output) catch e { return stop(1, "it's done, but the output was lost: {e}") }
  0
}
