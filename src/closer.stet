// Closes a month: cuts it off, waits for its importers, and then calculates. Each step can be
// repeated, so a close that was interrupted is finished by running it again.
import io
import system
import time { YearMonth }
import ./book { Book }
import ./closed { Closed, Postings }
import ./closed_writer
import ./cutoff { Cut, Drained }
import ./entries { Refund }
import ./failures { NotYet, Refused, lost }
import ./intake { Intake }
import ./ledger { Ledger, Posting, Settlement }
import ./payouts { Payout }
import ./plan { Plan }
import ./report_checks
import ./reports
import ./restores { Restored }
import ./seals
import ./statements

// Returns what to tell the user.
pub fn run(book: Book, month: YearMonth, plan: Plan, wait: Duration) -> Text {
  // It takes the lock that this month's importers take and no other, after the cut.
  claim before io.lock(path, _, _) {
    path == cutoff.lock_on(book.imports_folder(month)) and cutoff.cut(book, month) returned _
  }

  claim before calculate(_, drained, under) {
    drained.month == month and under == plan and io.lock(shared: false) returned _
  }

  cut = cutoff.cut(book, month)
  if not book.is_closed(month) {
    finish(book, cut, plan, wait) catch Restored(_) {
      fail Refused { reason: "the book was put back during this close, so run it again" }
    }
  }

  book.sync()
  saved = closed.open(book, month)
  saved.check_plan(plan)
  report_checks.check_all(saved)
  "{saved.summary()}The reports are in {book.closed_folder(month).display()}\n"
}

fn finish(book: Book, cut: Cut, plan: Plan, wait: Duration) {
  drained = wait_for_importers(cut, wait)

  // Another closer may have been ahead of this one.
  if not book.is_closed(cut.month) { calculate(book, drained, plan) }
}

fn wait_for_importers(cut: Cut, wait: Duration) -> Drained {
  if take cut.drain(0s) is some(drained) { return drained }
  Log.line("commissions: {cut.month} is cut off, and is waiting for an importer or another close")
  cut.drain(wait)
    else fail NotYet { reason: "{cut.month} is still in use: see status, and run close again" }
}

fn calculate(book: Book, drained: Drained, plan: Plan) {
  // The ledger has each of the month's batches in turn, after what the month before held.
  claim before Ledger.settle(ledger, _, _) {
    any intake.read_month(from, month) returned arrived {
      from == book
        and month == drained.month
        and ledger.sales == arrived.sales
        and any held_before(of, next) returned held {
          of == book and next == month and ledger.refunds == held + arrived.refunds
        }
    }
  }

  // It has recalled every earlier month, and nothing else.
  claim before Ledger.settle(ledger, _, _) {
    any recall_before(from, month, _) returned months {
      from == book and month == drained.month and ledger.past == months.flat_map(each => each)
    }
  }

  // What it settles is what's saved.
  claim before closed_writer.save(into, saved, under, settled, paid, sheets) {
    month = drained.month
    into == book
      and saved.month == month
      and under == plan
      and Ledger.settle(plan: plan, month: month) returned settled
      and payouts_for(book, month, plan, settled) returned paid
      and any reports.render(titled, shown, listed, excluded) returned made {
        titled == month
          and shown == settled
          and listed == paid
          and made == sheets
          and any intake.read_month(_, _) returned arrived { excluded == arrived.excluded }
      }
  }

  claim if succeeds { closed_writer.save returned _ }

  // The book is synced after the earlier months were found closed.
  claim before closed_writer.save(_, _, _, _, _, _) {
    check_turn(book, drained.month) returned _
      and after check_turn(_, _) returned _ { Book.sync(book) returned _ }
  }

  month = drained.month
  drained.check(book)
  check_turn(book, month)

  // A killed closer or importer may have left work that a power cut would still undo.
  book.sync()
  io.sync(drained.folder)

  held = held_before(book, month)
  Intake { sales, refunds, excluded } = take intake.read_month(book, month)
  var ledger = Ledger.new(sales, held + refunds)
  _ = recall_before(book, month, edit ledger)
  warn_of_altered_reports(book, month)

  settled = ledger.settle(plan, month)
  paid = payouts_for(book, month, plan, settled)
  closed_writer.save(
    book,
    drained,
    plan,
    settled,
    paid,
    reports.render(month, settled, paid, excluded),
  )
}

// Returns none for a month that was sealed without payouts, which has to be made again as it was.
fn payouts_for(book: Book, month: YearMonth, plan: Plan, settled: Settlement) -> List<Payout>? {
  claim before payouts.work_out(terms, by_rep, previous) {
    terms == plan
      and statements.by_rep(settled.credits, settled.adjustments) returned by_rep
      and payouts_before(book, month) returned previous
  }

  claim if succeeds {
    if result is some(paid) {
      payouts.work_out returned paid
    } else {
      seals.predates_payouts(book, month) returned true
    }
  }

  if seals.predates_payouts(book, month) { return none }
  by_rep = statements.by_rep(settled.credits, settled.adjustments)
  payouts.work_out(plan, by_rep, payouts_before(book, month))
}

// Returns those of the latest earlier month that has payouts. That's the month before, unless a
// version without payouts closed it.
fn payouts_before(book: Book, month: YearMonth) -> List<Payout> {
  claim if succeeds {
    all = book.months_before(month)
    (result.is_empty() and have_no_payouts(book, all)) or any at in 0..all.size {
      has_payouts(book, all[at], result) and have_no_payouts(book, all[at + 1..])
    }
  }

  months = book.months_before(month)
  for at, earlier in reverse months {
    invariant have_no_payouts(book, months[at..])

    if closed.open(book, earlier).payouts() is some(paid) { return paid }
  }

  []
}

spec fn has_payouts(book: Book, month: YearMonth, paid: [Payout]) -> Bool {
  any Closed.payouts(from) returned found {
    from.folder == book.closed_folder(month) and found is some(rows) and rows == paid
  }
}

spec fn have_no_payouts(book: Book, months: [YearMonth]) -> Bool {
  every month in months {
    any Closed.payouts(from) returned none { from.folder == book.closed_folder(month) }
  }
}

// Fails unless this month is the next to be calculated.
fn check_turn(book: Book, month: YearMonth) {
  // With no seal, nothing could show that a lost month comes out as it did before.
  if book.lacks_its_reports(month) and not book.is_sealed(month) {
    fail lost(book.closed_folder(month))
  }

  latest_sealed = book.latest_sealed()
  for earlier in book.months_before(month) {
    folder = book.closed_folder(earlier)
    match book.stage_of(earlier, latest_sealed) {
      :closed => {}
      :lost => fail lost(folder)
      :unfinished => {
        advice = "close {earlier} again, or restore {folder.display()}"
        fail NotYet { reason: "{month} is cut off, but {earlier} has no reports: {advice}" }
      }
      :unsealed => fail NotYet {
        reason: "{month} is cut off, but {earlier} has to be closed first",
      }
    }
  }
}

// No calculation reads the reports, so this doesn't stop the close.
fn warn_of_altered_reports(book: Book, month: YearMonth) {
  claim succeeds

  for earlier in book.months_before(month) {
    altered = report_checks.describe_altered(book, earlier) else continue
    for line in altered {
      Log.line("commissions: {earlier}: {system.unquoted_line(line)}")
    }
  }
}

fn held_before(book: Book, month: YearMonth) -> List<Refund> {
  claim if succeeds {
    if book.months_before(month).last() is some(previous) {
      any Closed.held_refunds(from) returned held {
        from.folder == book.closed_folder(previous) and held == result
      }
    } else {
      result.is_empty()
    }
  }

  previous = book.months_before(month).last() else return []
  closed.open(book, previous).held_refunds()
}

fn recall_before(book: Book, month: YearMonth, edit ledger: Ledger) -> List<Postings> {
  claim ledger.sales == old ledger.sales and ledger.refunds == old ledger.refunds
  claim if succeeds {
    ledger.past == old ledger.past + result.flat_map(each => each)
  }

  claim if succeeds {
    result.size == book.months_before(month).size
      and every at, earlier in book.months_before(month) { was_recalled(book, earlier, result[at]) }
  }

  var recalled = List<Postings>()
  months = book.months_before(month)
  for at, earlier in months {
    invariant recalled.size == at

    recalled.push(recall_month(book, earlier, edit ledger))
  }

  recalled
}

spec fn was_recalled(book: Book, month: YearMonth, postings: [Posting]) -> Bool {
  any recall_month(from, asked, _) returned all {
    from == book and asked == month and all == postings
  }
}

fn recall_month(book: Book, month: YearMonth, edit ledger: Ledger) -> Postings {
  claim before Closed.recall_into(from, _) { from.folder == book.closed_folder(month) }
  claim ledger.sales == old ledger.sales and ledger.refunds == old ledger.refunds
  claim if succeeds {
    ledger.past == old ledger.past + result
      and any Closed.recall_into(_, _) returned all { all == result }
  }

  closed.open(book, month).recall_into(edit ledger)
}
