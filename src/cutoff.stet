// How importers and the closer keep out of each other's way.
//
// An importer takes a shared flock on the open month's folder, and then checks that the month is
// still open. The closer opens the next month, and then takes the same flock exclusively. Whichever
// way they interleave, either the importer sees the cut and moves on, or the closer sees the lock
// and waits. The kernel drops the lock of an importer that dies.
import io
import time { YearMonth }
import ./book { Book }
import ./failures { Refused }
import ./restores { Restored, check_still_at, id_at }

// The slash makes it the folder's own lock, so that a missing folder isn't replaced by a file.
pub fn lock_on(folder: Path) -> Path { "{folder}/" }

// While this is held, its month can't be calculated, unless the book is put back from a backup.
pub unique type Pin { pub readonly month: YearMonth, pub readonly folder: Path, lock: io.Lock }

// Fails unless the month's close is still to come, and will wait for this pin.
pub fn Pin.check(self, book: Book) {
  check_still_at(@lock.file, @folder)
  if book.is_sealed(@month) { fail Restored {} }
}

pub fn pin_open_month(book: Book) -> Pin {
  // It never waits for the lock, and never keeps another importer out.
  claim before io.lock(_, wait, shared) { wait == 0s and shared }

  loop {
    if try_pin(book, book.open_month()) is some(pin) {
      book.sync()
      return pin
    }
  }
}

// Returns none if the month has been cut off, or put back.
fn try_pin(book: Book, month: YearMonth) -> Pin? {
  claim before io.lock(path, _, _) { path == lock_on(book.imports_folder(month)) }
  claim if succeeds and result is some(pin) { pin.folder == book.imports_folder(month) }
  claim if succeeds and result is some(pin) {
    pin.month == month and io.lock returned _ and after io.lock(_, _, _) returned _ {
      any Book.open_month(_) returned open { open == month }
    }
  }

  folder = book.imports_folder(month)
  before = id_at(folder)
  lock = io.lock(lock_on(folder), wait: 0s, shared: true) catch e {
    // A closer locks a month only after the cut, so on an open month this is some other program,
    // unless a restore has just replaced the folder.
    if e.reason is :busy | :missing and book.open_month() != month { return none }
    if id_at(folder) != before { return none }
    fail e
  }

  if book.open_month() != month { return none }
  Pin { month, folder, lock }
}

// A month that no new importer can pin.
pub type Cut { pub readonly month: YearMonth, folder: Path }

// Opens the next month, unless that has been done. Making its folder is the cut.
pub fn cut(book: Book, month: YearMonth) -> Cut {
  // The cut waits for nobody.
  claim io.lock never called

  open = book.open_month()
  if not (book.first <= month <= open) {
    fail Refused { reason: "{month} isn't a month of this book: the open month is {open}" }
  }

  if month == open {
    next = month.plus_months(1) else fail Refused { reason: "there is no month after {month}" }
    io.make_folders(book.imports_folder(next))
  }

  book.sync()
  Cut { month, folder: book.imports_folder(month) }
}

// A month whose importers have all finished or died, so that its batches can't change. While this
// is held, no other closer has one for that month.
pub unique type Drained { pub readonly month: YearMonth, pub readonly folder: Path, lock: io.Lock }

// Fails if a restore has undone the cut or replaced the folder, since importers could then get in.
pub fn Drained.check(self, book: Book) {
  check_still_at(@lock.file, @folder)
  if book.open_month() <= @month { fail Restored {} }
}

// Returns none if the month is still in use after `wait`.
pub fn Cut.drain(self, wait: Duration) -> Drained? {
  claim if succeeds and result is not none { io.lock(shared: false) returned _ }

  // The lock is tried by its path, so it could be got on a folder that's only half restored.
  awaited = io.open(lock_on(@folder))

  // It waits an hour at a time, since an endless wait makes the library log advice of its own.
  var left = wait
  loop {
    lock = io.lock(lock_on(@folder), min(left, 1h)) catch e {
      check_still_at(awaited, @folder)
      if e.reason is not :busy { fail e }
      if left <= 1h { return none }
      left -= 1h
      continue
    }

    check_still_at(awaited, @folder)
    return Drained { month: @month, folder: @folder, lock }
  }
}
