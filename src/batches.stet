// Each import writes a batch of its own, as two files in its month's folder:
//
//   000001.jsonl     who began it, and then its rows
//   000001.receipt   how it ended. This is saved after the rows, so an importer that died has none.
//
// It also leaves empty files in the month's register, which is another folder, so that neither of
// those can be lost unnoticed:
//
//   000001             it has begun
//   000001.completed   its receipt says that it's complete
//
// This module reads them, and batch_writer.stet writes them.
import io
import json { Json }
import time { YearMonth }
import ./book { Book }
import ./entries { Entry, Refund, Sale }
import ./records

pub data Start { source: Text, at: Moment, pid: Int }

pub type Line = start(Start) | entry(Entry)
pub Line is Json { is_saved = true }

pub type Receipt = completed(checksum: Text) | rejected(reason: Text)
pub Receipt is Json { is_saved = true }

pub data Batch { folder: Path, register: Path, number: Int }

pub fn Batch.rows_name(self) -> Text { "{@number.zero_pad(6)}.jsonl" }
pub fn Batch.receipt_name(self) -> Text { "{@number.zero_pad(6)}.receipt" }
pub fn Batch.begun_name(self) -> Text { @number.zero_pad(6) }
pub fn Batch.completed_name(self) -> Text { "{@number.zero_pad(6)}.completed" }

pub fn Batch.rows_path(self) -> Path { "{@folder}/{@rows_name()}" }
fn Batch.receipt_path(self) -> Path { "{@folder}/{@receipt_name()}" }
fn Batch.completed_mark(self) -> Path { "{@register}/{@completed_name()}" }

// Returns a month's batches in the order that they began. No number is ever skipped, so this
// includes those whose files have been lost.
pub fn list(book: Book, month: YearMonth) -> List<Batch> {
  claim if succeeds {
    any last_number(of, asked) returned last {
      of == book and asked == month and last == result.size
    }
      and every at, batch in result {
        batch.folder == book.imports_folder(month)
          and batch.register == book.register_folder(month)
          and batch.number == at + 1
      }
  }

  (folder, register) = (book.imports_folder(month), book.register_folder(month))
  List.filled_by(last_number(book, month), at => Batch { folder, register, number: at + 1 })
}

pub fn last_number(book: Book, month: YearMonth) -> Size {
  present = io.list_names(book.imports_folder(month)).filter_map(name => {
    Text(try (name.strip_suffix(".jsonl") else name.strip_suffix(".receipt")))
  })

  // A month has no register until its first import.
  register = book.register_folder(month)
  registered = io.list_names(register) catch io.Error { reason: :missing, .. } { [] }
  numbers = present + registered.map(name => Text(name.trim_suffix(".completed")))
  numbers.filter_map(digits => Size.of(try digits.to_int())).max() else 0
}

// Returns a file that this batch has had, and has no longer.
pub fn Batch.lost_file(self) -> Path? {
  if not io.exists(@rows_path()) { return @rows_path() }

  // The mark is looked for first, so that a batch which is completed meanwhile isn't called lost.
  if io.exists(@completed_mark()) and not io.exists(@receipt_path()) { return @receipt_path() }
  none
}

pub fn Batch.receipt(self) -> Receipt? {
  records.read_one<Receipt>(@receipt_path()) catch io.Error { reason: :missing, .. } { return none }
}

pub data Rows { sales: List<Sale> = [], refunds: List<Refund> = [] }

pub fn Batch.rows(self, checksum: Str) -> Rows {
  claim if succeeds {
    any records.Reader<Line>.next(reader) returned none {
      reader.path == @rows_path()
        and reader.checksum == checksum
        and result.are_all_of(reader.so_far)
    }
  }

  var reader = records.open<Line>(@rows_path(), checksum), rows = Rows {}
  while take reader.next() is some(line) {
    invariant rows.are_all_of(reader.so_far)

    match take line {
      :start(_) => {}
      :entry(:sale(sale)) => rows.sales.push(sale)
      :entry(:refund(refund)) => rows.refunds.push(refund)
    }
  }

  rows
}

spec fn Rows.are_all_of(self, lines: [Line]) -> Bool {
  @sales == lines.filter_map(line => if line is :entry(:sale(sale)) { some(sale) } else { none })
    and @refunds
      == lines.filter_map(line => if line is :entry(:refund(refund)) { some(refund) } else { none })
}

// What a batch holds so far. It has no start if its importer never got as far as writing that.
pub data Progress { start: Start? = none, rows: Int = 0 }

pub fn Batch.progress(self) -> Progress {
  var progress = Progress {}
  records.read_unfinished<Line>(@rows_path(), line => match line {
    :start(start) => progress.start = start
    :entry(_) => progress.rows += 1
  })

  progress
}

// An importer locks its file before it writes, and holds the lock until its receipt is saved. Call
// this only on a batch that has a start, or the test could take the lock just before its importer.
pub fn Batch.is_being_written(self) -> Bool {
  io.open(@rows_path()).lock(wait: 0s, shared: true) catch io.Error { reason: :busy, .. } {
    return true
  }

  false
}
