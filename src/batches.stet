// Each import writes a batch of its own, as two files in its month's folder:
//
//   000001.jsonl     who began it, and then its rows
//   000001.receipt   how it ended. This is saved after the rows, so an importer that died has none.
//
// It also leaves empty files in the month's register, which is another folder, so that neither of
// those can be lost unnoticed:
//
//   000001             it has begun
//   000001.completed   its receipt says that it's complete
//
// A restore can take a running import's files away, and free its number for another. So each file
// is added as a draft, and gets its name only if the batch is still this import's.
import io
import json { Json }
import time { YearMonth }
import unix { Process }
import ./book { Book, register_name }
import ./cutoff { Pin }
import ./drafts { Draft }
import ./entries { Entry, Refund, Sale }
import ./records
import ./restores { Restored, check_still_at }

pub data Start { source: Text, at: Moment, pid: Int }

type Line = start(Start) | entry(Entry)
Line is Json { is_saved = true }

pub type Receipt = completed(checksum: Text) | rejected(reason: Text)
Receipt is Json { is_saved = true }

pub data Batch { folder: Path, register: Path, number: Int }

fn Batch.rows_name(self) -> Text { "{@number.zero_pad(6)}.jsonl" }
fn Batch.receipt_name(self) -> Text { "{@number.zero_pad(6)}.receipt" }
fn Batch.begun_name(self) -> Text { @number.zero_pad(6) }
fn Batch.completed_name(self) -> Text { "{@number.zero_pad(6)}.completed" }

pub fn Batch.rows_path(self) -> Path { "{@folder}/{@rows_name()}" }
fn Batch.receipt_path(self) -> Path { "{@folder}/{@receipt_name()}" }
fn Batch.completed_mark(self) -> Path { "{@register}/{@completed_name()}" }

// Returns a month's batches in the order that they began. No number is ever skipped, so this
// includes those whose files have been lost.
pub fn list(book: Book, month: YearMonth) -> List<Batch> {
  claim if succeeds {
    any last_number(of, asked) returned last {
      of == book and asked == month and last == result.size
    }
      and every at, batch in result {
        batch.folder == book.imports_folder(month)
          and batch.register == book.register_folder(month)
          and batch.number == at + 1
      }
  }

  (folder, register) = (book.imports_folder(month), book.register_folder(month))
  List.filled_by(last_number(book, month), at => Batch { folder, register, number: at + 1 })
}

fn last_number(book: Book, month: YearMonth) -> Size {
  present = io.list_names(book.imports_folder(month)).filter_map(name => {
    Text(try (name.strip_suffix(".jsonl") else name.strip_suffix(".receipt")))
  })

  // A month has no register until its first import.
  register = book.register_folder(month)
  registered = io.list_names(register) catch io.Error { reason: :missing, .. } { [] }
  numbers = present + registered.map(name => Text(name.trim_suffix(".completed")))
  numbers.filter_map(digits => Size.of(try digits.to_int())).max() else 0
}

// Returns a file that this batch has had, and has no longer.
pub fn Batch.lost_file(self) -> Path? {
  if not io.exists(@rows_path()) { return @rows_path() }

  // The mark is looked for first, so that a batch which is completed meanwhile isn't called lost.
  if io.exists(@completed_mark()) and not io.exists(@receipt_path()) { return @receipt_path() }
  none
}

pub fn Batch.receipt(self) -> Receipt? {
  records.read_one<Receipt>(@receipt_path()) catch io.Error { reason: :missing, .. } { return none }
}

pub data Rows { sales: List<Sale> = [], refunds: List<Refund> = [] }

pub fn Batch.rows(self, checksum: Str) -> Rows {
  claim if succeeds {
    any records.Reader<Line>.next(reader) returned none {
      reader.path == @rows_path()
        and reader.checksum == checksum
        and result.are_all_of(reader.so_far)
    }
  }

  var reader = records.open<Line>(@rows_path(), checksum), rows = Rows {}
  while take reader.next() is some(line) {
    invariant rows.are_all_of(reader.so_far)

    match take line {
      :start(_) => {}
      :entry(:sale(sale)) => rows.sales.push(sale)
      :entry(:refund(refund)) => rows.refunds.push(refund)
    }
  }

  rows
}

spec fn Rows.are_all_of(self, lines: [Line]) -> Bool {
  @sales == lines.filter_map(line => if line is :entry(:sale(sale)) { some(sale) } else { none })
    and @refunds
      == lines.filter_map(line => if line is :entry(:refund(refund)) { some(refund) } else { none })
}

// What a batch holds so far. It has no start if its importer never got as far as writing that.
pub data Progress { start: Start? = none, rows: Int = 0 }

pub fn Batch.progress(self) -> Progress {
  var progress = Progress {}
  records.read_unfinished<Line>(@rows_path(), line => match line {
    :start(start) => progress.start = start
    :entry(_) => progress.rows += 1
  })

  progress
}

// An importer locks its file before it writes, and holds the lock until its receipt is saved. Call
// this only on a batch that has a start, or the test could take the lock just before its importer.
pub fn Batch.is_being_written(self) -> Bool {
  io.open(@rows_path()).lock(wait: 0s, shared: true) catch io.Error { reason: :busy, .. } {
    return true
  }

  false
}

// It owns the pin, so nothing can be written to a month that isn't pinned.
pub unique type Writer {
  book: Book,
  pin: Pin,
  pub readonly batch: Batch,
  pub readonly rows: Int = 0,
  file: io.File,
  encoder: records.Encoder<Line>,
  size: Int = 0,              // how many bytes have been written to the file
  first_line: List<u8> = [],  // which tells its rows from any other import's
  receipt: Receipt? = none,   // once it's saved
}

pub fn begin(book: Book, take pin: Pin, source: Str) -> Writer {
  // This is opened before the check, or the register could add its month to a restored book.
  root = io.Folder.open_to_edit(book.root)
  register = book.register_folder(pin.month)
  var batch = Batch { folder: pin.folder, register, number: 0 }
  rows = drafts.write(pin.folder, [], draft => {
    pin.check(book)
    batch = publish_next(draft, pin.folder, register, last_number(book, pin.month))
  })

  file = io.File.of(rows.into_handle(), batch.rows_path().display())
  file.lock(wait: 0s)
  root.make_folders(register_name(pin.month))

  var writer = Writer { book, pin, batch, file, encoder: records.Encoder.new() }
  writer.add_file(register, batch.begun_name(), [])
  writer.encoder.add(Line.start(Start { source, at: Clock.now(), pid: Process.pid() }))
  writer.flush()
  writer
}

// Importers race for a number by giving their file its name, and the loser tries the next.
fn publish_next(draft: Draft, folder: Path, register: Path, last: Int) -> Batch {
  var number = last
  loop {
    io.sync(folder)  // Otherwise a power cut could keep this number and lose the one before.
    number += 1
    batch = Batch { folder, register, number }
    draft.publish(batch.rows_name()) catch io.Error { reason: :exists, .. } { continue }
    return batch
  }
}

pub fn Writer.add(edit self, entry: Entry) {
  @encoder.add(Line.entry(entry))
  @rows += 1
}

pub fn Writer.flush(edit self) {
  lines = @encoder.take_lines()
  if lines.is_empty() { return }
  @check_contents()
  start = @size
  @file.add(lines) catch e {
    @size = @file.size()  // Some may have been written, which mustn't be taken for a restore.
    fail e
  }

  @size += lines.size
  if start == 0 {
    @first_line = lines
  } else if @file.read_exact(start - 1, 1) is not some(['\n']) {
    fail Restored {}  // It was cut short just before that write, which left a hole.
  }
}

// Fails if a restore has copied something else over the file.
fn Writer.check_contents(self) {
  if @file.size() != @size or @file.read_exact(0, @first_line.size) != @first_line {
    fail Restored {}
  }
}

// Fails unless the month's close will find this batch, just as it has been written.
fn Writer.check(self) {
  @pin.check(@book)
  @check_contents()
  check_still_at(@file, @batch.rows_path())
  if @batch.receipt() != @receipt { fail Restored {} }
}

fn Writer.add_file(self, folder: Path, name: Str, contents: [u8]) {
  claim before drafts.write(into, saved, _) { into == folder and saved == contents }
  claim before Draft.publish(_, given) { given == name and Writer.check returned _ }
  claim if succeeds { Draft.publish returned _ }

  _ = drafts.write(folder, contents, draft => {
    @check()
    draft.publish(name)
  })
}

pub fn Writer.complete(take self) {
  // The rows are synced before anything else is saved, and none are written after that.
  claim before Writer.add_file(_, _, _, _) { io.File.sync returned _ }
  claim before Writer.flush(_) { not io.File.sync called }

  // The register says that it's complete, and never does so before the receipt.
  spec batch = (old self).batch
  claim before Writer.add_file(_, folder, name, _) {
    (folder == batch.folder and name == batch.receipt_name())
      or Writer.add_file(folder: batch.folder, name: batch.receipt_name()) returned _
  }

  claim if succeeds {
    Writer.add_file(folder: batch.register, name: batch.completed_name()) returned _
  }

  @flush()
  @file.sync()
  receipt = Receipt.completed(@encoder.checksum())
  @add_file(@batch.folder, @batch.receipt_name(), json.encode(receipt))
  @receipt = receipt
  @add_file(@batch.register, @batch.completed_name(), [])
  @check()
}

pub fn Writer.reject(take self, reason: Str) {
  claim before Writer.add_file(_, folder, name, _) {
    folder == (old self).batch.folder and name == (old self).batch.receipt_name()
  }

  @flush()
  @add_file(@batch.folder, @batch.receipt_name(), json.encode(Receipt.rejected(reason)))
}
