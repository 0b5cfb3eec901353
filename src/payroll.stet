// Prints closed months' payouts as they were sealed.
import time { YearMonth }
import ./book { Book }
import ./closed
import ./failures { Refused, lost }
import ./payouts { Payout }
import ./reports
import ./seals

pub fn report(book: Book, only_month: YearMonth?, only_rep: Str?) -> Text {
  // It changes nothing, and takes no lock.
  claim never uses files except [files.read]

  var months = book.sealed_months(), shown = List<(YearMonth, List<Payout>)>()
  latest_sealed = months.last()
  if only_month is some(month) {
    if not months.has(month) { fail Refused { reason: "{month} isn't closed" } }
    months = [month]
  }

  for month in months {
    paid = sealed_payouts(book, month, latest_sealed) else {
      if only_month is none { continue }
      fail Refused { reason: "{month} has no payouts, since an earlier version closed it" }
    }

    shown.push((month, paid.filter(each => only_rep is none or only_rep == each.rep)))
  }

  reports.payout_sheet(shown)
}

// Returns none for a month that was sealed without payouts, even if it's lost or damaged. Fails if
// any other is lost, or if what it passes on to later months is damaged.
fn sealed_payouts(book: Book, month: YearMonth, latest_sealed: YearMonth?) -> List<Payout>? {
  stage = book.stage_of(month, latest_sealed)
  if stage is not :closed {
    if seals.predates_payouts(book, month) { return none }
    folder = book.closed_folder(month)
    fail if stage is :unfinished { unfinished(folder) } else { lost(folder) }
  }

  saved = closed.open(book, month) catch e {
    // The outside seal is believed by itself, unless the one inside contradicts it.
    if e is not Refused(_) and seals.predates_payouts(book, month) { return none }
    fail e
  }

  paid = try saved.payouts()
  saved.check_postings_and_held()
  paid
}

fn unfinished(folder: Path) -> Refused {
  advice = "so wait for it or run it again, and otherwise restore the folder"
  Refused { reason: "{folder.display()} is missing: its close may be unfinished, {advice}" }
}
