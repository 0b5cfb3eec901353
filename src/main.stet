import cli
import io
import system
import time { YearMonth }
import ./book
import ./failures { Damaged, Refused }
import ./status

// Closes a commission month while sales imports keep arriving.
data Options {
  book: cli.File,  // the folder that holds the months
  command: Command,
}

type Command =
  | init(month: YearMonth)  // start a book, with this month open (as in 2027-01)
  | status                  // show where each month stands

Options is cli.Cli { book as "BOOK", command as "COMMAND" }

// Returns what to print. By then every lock is released, so a slow reader holds nobody up.
fn run(options: Options) -> Text {
  root = options.book.path()
  match options.command {
    :init(month) => {
      book.create(root, month)
      "{book.open(root).open_month()} is open\n"
    }
    :status => status.report(book.open(root))
  }
}

fn stop(exit_code: u8, message: Str) -> u8 {
  io.report(exit_code, "commissions: {system.unquoted_line(message)}")
}

fn main() -> u8 {
  options = cli.read<Options>("commissions") catch e { return cli.report(e) }
  output = run(options) catch e {
    return match e {
      Refused(refused) => stop(1, refused.reason)
      Damaged(file) => stop(1, "{file.path} is damaged")
      io.Error(failure) => stop(1, failure.unquoted())
    }
  }

  io.write_stdout(output) catch e { return stop(1, "it's done, but the output was lost: {e}") }
  0
}
