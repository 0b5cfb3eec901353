// Shows where each month stands. It changes nothing, and waits for nobody.
import ./book { Book }

pub fn report(book: Book) -> Text {
  var report = ""
  open = book.open_month()
  for month in book.first.through(open) {
    state = if month == open {
      "open"
    } else if book.is_closed(month) {
      "closed"
    } else {
      "cut off"
    }

    report.add("{month} {state}\n")
  }

  report
}
