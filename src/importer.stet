// Copies a feed into a batch of the open month, all or nothing.
import io
import printf
import ./batch_writer { Writer }
import ./book { Book }
import ./columns { InvalidCsv }
import ./cutoff
import ./failures { Refused }
import ./feed { Feed }
import ./restores { Restored }

// It names no batch, since that number may now be another import's.
const restored = "the book was put back during this import, which may not count, so send it again"

// Returns what to tell the user. With no `input`, it reads standard input as a stream.
pub fn run(book: Book, source: Str, input: io.File?, expected_rows: Size?) -> Text {
  claim before Writer.complete(_) { copy_input returned _ }
  claim if succeeds { Writer.complete returned _ }

  fill_batch(book, source, input, expected_rows) catch Restored(_) {
    fail Refused { reason: restored }
  }
}

fn fill_batch(book: Book, source: Str, input: io.File?, expected_rows: Size?) -> Text {
  pin = cutoff.pin_open_month(book)
  month = pin.month
  var writer = batch_writer.begin(book, pin, printf.replace_control_chars(source))
  name = "batch {writer.batch_number()} of {month}"
  copy_input(input, expected_rows, edit writer) catch e {
    reason = match e {
      InvalidCsv(invalid) => invalid.reason
      io.Error(failure) => failure.unquoted()
      Restored(_) => fail Restored {}
    }

    reject(writer, reason)
    fail Refused { reason: "{name} is excluded: {reason}" }
  }

  rows = writer.rows
  writer.complete() catch io.Error(failure) {
    fail Refused { reason: "{name} may not count, so import it again: {failure.unquoted()}" }
  }

  "{name} is complete, with {rows.with_noun("row", "rows")}\n"
}

fn reject(take writer: Writer, reason: Str) {
  writer.reject(reason) catch e {
    match e {
      // With no receipt the batch is excluded just the same, and only its reason is lost.
      io.Error(failure) => Log.line("commissions: {failure}")
      Restored(_) => fail Refused { reason: "{reason}, and {restored}" }
    }
  }
}

fn copy_input(input: io.File?, expected_rows: Size?, edit writer: Writer) {
  claim if succeeds { copy_rows returned _ }

  match input {
    // If the next export overwrites a file, the rows that were read may be part of each.
    some(file) if file.stat().kind is :file =>
      file.fail_if_changed(() => copy_rows(file.reader(), expected_rows, edit writer))
    some(pipe) => copy_rows(pipe.reader(), expected_rows, edit writer)
    none => {
      before = stdin_version()
      copy_rows(io.stdin(), expected_rows, edit writer)
      if stdin_version() != before { fail io.Error { path: "standard input", reason: :changed } }
    }
  }
}

// Standard input is a stream even if it's a file, once a script has read some of it, or if it's
// open for writing too. Returns none if it isn't a file.
fn stdin_version() -> io.Stat? {
  stat = try io.stat("/dev/stdin")
  if stat.kind is :file { stat } else { none }
}

fn copy_rows(take input: io.Reader, expected_rows: Size?, edit writer: Writer) {
  var rows = Feed.new()
  loop {
    // What has arrived is written before waiting for more, so a stalled batch shows its progress.
    if not input.buffered().has('\n') { writer.flush() }
    line_start = input.position()
    line = input.read_until('\n') else break

    // An export that died looks like one that ended, and 1250.00 cut short is still an amount.
    if input.position() - line_start == line.size {
      fail InvalidCsv { reason: "the last line has no line ending, so it may be cut short" }
    }

    if rows.add_line(line + ['\n']) is some(entry) { writer.add(entry) }
  }

  rows.end()
  if expected_rows is some(expected) and writer.rows != expected {
    fail InvalidCsv { reason: "--rows is {expected}, but the input has {writer.rows}" }
  }
}
