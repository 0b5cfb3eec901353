// Closes a month: cuts it off, waits for its importers, and then calculates. Each step can be
// repeated, so a close that was interrupted is finished by running it again.
import io
import time { YearMonth }
import ./batches
import ./book { Book }
import ./closed
import ./cutoff { Cut, Drained }
import ./failures { NotYet, damaged, lost }
import ./intake { Intake }
import ./ledger { Inconsistent, Ledger }
import ./plan { Plan }
import ./reports

// Returns what to tell the user.
pub fn run(book: Book, month: YearMonth, plan: Plan, wait: Duration) -> Text {
  cut = cutoff.cut(book, month)
  if not book.is_closed(month) {
    drained = wait_for_importers(cut, wait)

    // Another closer may have been ahead of this one.
    if not book.is_closed(month) { calculate(book, drained, plan) }
  }

  book.sync()
  saved = closed.open(book, month)
  saved.check_plan(plan)
  saved.check_reports()
  "{saved.summary()}The reports are in {book.closed_folder(month).display()}\n"
}

fn wait_for_importers(cut: Cut, wait: Duration) -> Drained {
  if take cut.drain(0s) is some(drained) { return drained }
  Log.line("commissions: {cut.month} is cut off, and is waiting for an importer or another close")
  cut.drain(wait)
    else fail NotYet { reason: "{cut.month} is still in use: see status, and run close again" }
}

fn calculate(book: Book, drained: Drained, plan: Plan) {
  // With no seal, nothing could show that a lost month comes out as it did before.
  if book.is_lost(drained.month) and not book.is_sealed(drained.month) {
    fail lost(book.closed_folder(drained.month))
  }

  earlier = book.first.through(drained.month).filter(month => month < drained.month)
  for month in earlier {
    if not book.is_closed(month) {
      if book.is_lost(month) { fail lost(book.closed_folder(month)) }
      fail NotYet { reason: "{drained.month} is cut off, but {month} has to be closed first" }
    }
  }

  // A killed closer or importer may have left work that a power cut would still undo.
  book.sync()
  io.sync(drained.folder)

  held = if earlier.last() is some(previous) {
    closed.open(book, previous).held_refunds()
  } else {
    []
  }

  Intake { sales, refunds, excluded } =
    intake.join(intake.read_each(batches.list(book, drained.month)))
  var ledger = Ledger.new(sales, held + refunds)
  for month in earlier {
    closed.open(book, month).each_posting(posting => ledger.recall(posting)) catch Inconsistent(_) {
      fail damaged(book.closed_folder(month))
    }
  }

  settled = ledger.settle(plan, drained.month)
  sheets = reports.render(drained.month, settled, excluded)
  closed.save(book, drained.month, plan, settled, sheets)
}
