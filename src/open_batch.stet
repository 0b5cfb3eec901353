// The files of the batch that an import is writing, kept safe from a restore.
//
// A restore can take a running import's files away, copy over them, or free its number for another
// import. So each file is added as a draft, and gets its name only if the batch is still this
// import's. If it isn't, the call fails with `Restored`.
import io
import json
import ./batches { Batch, Receipt }
import ./book { Book, register_name }
import ./cutoff { Pin }
import ./drafts { Draft }
import ./failures { Damaged }
import ./restores { Restored, check_still_at }

// It owns the pin, so nothing can be written to a month that isn't pinned.
pub unique type OpenBatch {
  book: Book,
  pin: Pin,
  pub readonly batch: Batch,
  file: io.File,              // its rows, which stay locked
  size: Int = 0,              // how many bytes have been written to the file
  first_line: List<u8> = [],  // which tells its rows from any other import's
  receipt: Receipt? = none,   // once it's saved
}

// Starts the pinned month's next batch, and registers it.
pub fn begin(book: Book, take pin: Pin) -> OpenBatch {
  (file, batch) = missing_means_restored(() => create_next(book, pin))
  opened = OpenBatch { book, pin, batch, file }
  opened.add_file(batch.register, batch.begun_name(), [])
  opened
}

// No command removes a folder or another's file. So if one that this import has found or made is
// missing, a restore has taken it away. A write doesn't notice that, but a sync or a rename does.
fn missing_means_restored<T, E>(step: fn() -> T fails io.Error | E) -> T {
  step() catch io.Error { reason: :missing, .. } { fail Restored {} }
}

// Returns the new batch, and its empty file of rows.
fn create_next(book: Book, pin: Pin) -> (io.File, Batch) {
  // This is opened before the check, or the register could add its month to a restored book.
  root = io.Folder.open_to_edit(book.root)
  (rows, batch) = drafts.write(pin.folder, [], draft => {
    pin.check(book)
    publish_next(draft, book, pin)
  })

  file = io.File.of(rows.into_handle(), batch.rows_path().display())
  file.lock(wait: 0s)
  root.make_folders(register_name(pin.month))
  (file, batch)
}

// Importers race for a number by giving their file its name, and the loser tries the next.
fn publish_next(draft: Draft, book: Book, pin: Pin) -> Batch {
  var number: Int = batches.last_number(book, pin.month)
  loop {
    io.sync(pin.folder)  // Otherwise a power cut could keep this number and lose the one before.
    number += 1
    batch = Batch { folder: pin.folder, register: book.register_folder(pin.month), number }
    draft.publish(batch.rows_name()) catch io.Error { reason: :exists, .. } { continue }
    return batch
  }
}

// Adds whole lines to the file of rows.
pub fn OpenBatch.append(edit self, take lines: List<u8>) {
  if lines.is_empty() { return }
  @check_contents()
  start = @size
  @file.add(lines) catch e {
    @size = @file.size()  // Some may have been written, which mustn't be taken for a restore.
    fail e
  }

  @size += lines.size
  if start == 0 {
    @first_line = lines
  } else if @file.read_exact(start - 1, 1) is not some(['\n']) {
    fail Restored {}  // It was cut short just before that write, which left a hole.
  }
}

pub fn OpenBatch.sync_rows(self) { missing_means_restored(() => @file.sync()) }

pub fn OpenBatch.save_receipt(edit self, receipt: Receipt) {
  @add_file(@batch.folder, @batch.receipt_name(), json.encode(receipt))
  @receipt = receipt
}

pub fn OpenBatch.mark_completed(self) {
  @add_file(@batch.register, @batch.completed_name(), [])
  @check()
}

fn OpenBatch.add_file(self, folder: Path, name: Str, contents: [u8]) {
  claim before drafts.write(into, saved, _) { into == folder and saved == contents }
  claim before Draft.publish(_, given) { given == name and OpenBatch.check returned _ }
  claim if succeeds { Draft.publish returned _ }

  _ = missing_means_restored(() => drafts.write(folder, contents, draft => {
    @check()
    draft.publish(name)
  }))
}

// Fails unless the month's close will find this batch, just as it has been written.
fn OpenBatch.check(self) {
  @pin.check(@book)
  @check_contents()
  check_still_at(@file, @batch.rows_path())

  // This import's receipt appears whole, so a damaged one has been copied in.
  found = @batch.receipt() catch Damaged(_) { fail Restored {} }
  if found != @receipt { fail Restored {} }
}

// Fails if a restore has copied something else over the file.
fn OpenBatch.check_contents(self) {
  if @file.size() != @size or @file.read_exact(0, @first_line.size) != @first_line {
    fail Restored {}
  }
}
