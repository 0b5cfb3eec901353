// Prints closed months' payouts as they were sealed.
import time { YearMonth }
import ./book { Book }
import ./closed
import ./failures { Refused }
import ./payouts { Payout }
import ./reports

pub fn report(book: Book, only_month: YearMonth?, only_rep: Str?) -> Text {
  // It changes nothing, and takes no lock.
  claim never uses files except [files.read]

  var months = book.sealed_months(), shown = List<(YearMonth, List<Payout>)>()
  last = months.last()
  if only_month is some(month) {
    if not months.has(month) { fail Refused { reason: "{month} isn't closed" } }
    months = [month]
  }

  for month in months {
    paid = closed.sealed_payouts(book, month, is_last: last == month) else {
      if only_month is none { continue }
      fail Refused { reason: "{month} has no payouts, since an earlier version closed it" }
    }

    shown.push((month, paid.filter(each => only_rep is none or only_rep == each.rep)))
  }

  reports.payout_sheet(shown)
}
