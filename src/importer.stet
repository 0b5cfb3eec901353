// Copies a feed into a batch of the open month, all or nothing.
import io
import printf
import ./batches
import ./book { Book }
import ./cutoff
import ./failures { Refused }
import ./feed { Feed, InvalidFeed }
import ./restores { Restored }

// It names no batch, since that number may now be another import's.
const restored = "the book was put back during this import, which may not count, so send it again"

// Returns what to tell the user. With no `input`, it reads standard input as a stream.
pub fn run(book: Book, source: Str, input: io.File?, expected_rows: Size?) -> Text {
  claim before batches.Writer.complete(_) { copy_input returned _ }
  claim if succeeds { batches.Writer.complete returned _ }

  pin = cutoff.pin_open_month(book)
  month = pin.month
  var writer = batches.begin(book, pin, printf.replace_control_chars(source)) catch e {
    match e {
      io.Error(failure) if failure.reason is not :missing => fail failure
      else => fail Refused { reason: restored }
    }
  }

  name = "batch {writer.batch.number} of {month}"
  copy_input(input, expected_rows, edit writer) catch e {
    reason = match e {
      InvalidFeed(invalid) => invalid.reason
      io.Error(failure) => failure.unquoted()
      Restored(_) => fail Refused { reason: restored }
    }

    // With no receipt the batch is excluded just the same, and only its reason is lost.
    writer.reject(reason) catch unsaved {
      match unsaved {
        io.Error(failure) if failure.reason is not :missing => Log.line("commissions: {failure}")
        else => fail Refused { reason: "{reason}, and {restored}" }
      }
    }

    fail Refused { reason: "{name} is excluded: {reason}" }
  }

  rows = writer.rows
  writer.complete() catch e {
    reason = match e {
      io.Error(failure) if failure.reason is not :missing =>
        "{name} may not count, so import it again: {failure.unquoted()}"
      else => restored
    }

    fail Refused { reason }
  }

  "{name} is complete, with {rows.with_noun("row", "rows")}\n"
}

fn copy_input(input: io.File?, expected_rows: Size?, edit writer: batches.Writer) {
  claim if succeeds { copy_rows returned _ }

  match input {
    // If the next export overwrites a file, the rows that were read may be part of each.
    some(file) if file.stat().kind is :file =>
      file.fail_if_changed(() => copy_rows(file.reader(), expected_rows, edit writer))
    some(pipe) => copy_rows(pipe.reader(), expected_rows, edit writer)
    none => {
      before = stdin_version()
      copy_rows(io.stdin(), expected_rows, edit writer)
      if stdin_version() != before { fail io.Error { path: "standard input", reason: :changed } }
    }
  }
}

// Standard input is a stream even if it's a file, once a script has read some of it, or if it's
// open for writing too. Returns none if it isn't a file.
fn stdin_version() -> io.Stat? {
  stat = try io.stat("/dev/stdin")
  if stat.kind is :file { stat } else { none }
}

fn copy_rows(take input: io.Reader, expected_rows: Size?, edit writer: batches.Writer) {
  var rows = Feed.new()
  loop {
    // What has arrived is written before waiting for more, so a stalled batch shows its progress.
    if not input.buffered().has('\n') { writer.flush() }
    line_start = input.position()
    line = input.read_until('\n') else break

    // An export that died looks like one that ended, and 1250.00 cut short is still an amount.
    if input.position() - line_start == line.size {
      fail InvalidFeed { reason: "the last line has no line ending, so it may be cut short" }
    }

    if rows.add_line(line + ['\n']) is some(entry) { writer.add(entry) }
  }

  rows.end()
  if expected_rows is some(expected) and writer.rows != expected {
    fail InvalidFeed { reason: "--rows is {expected}, but the input has {writer.rows}" }
  }
}
