// Shows where each month stands. It changes nothing, and holds nobody up.
import io
import ./batches { Batch, Progress }
import ./book { Book }
import ./report_checks

pub fn report(book: Book) -> Text {
  claim never uses files except [files.read, io.File.lock]

  var report = ""
  open = book.open_month()
  for month in book.first.through(open) {
    if book.is_closed(month) {
      report.add("{month} closed\n")
      altered = report_checks.describe_altered(book, month) else ["the reports can't be checked"]
      for line in altered { report.add("  {line}\n") }
      continue
    }

    if book.lacks_its_reports(month) {
      report.add("{month} closed, but its reports are missing\n")
      continue
    }

    all = batches.list(book, month)
    incomplete = all.filter_map(batch => describe_incomplete(batch))
    state = if month == open { "open" } else { "cut off" }
    complete = (all.size - incomplete.size).with_noun("complete import", "complete imports")
    report.add("{month} {state}, {complete}\n")
    for line in incomplete { report.add("  {line}\n") }
  }

  report
}

fn describe_incomplete(batch: Batch) -> Text? {
  if batch.lost_file() is not none { return "batch {batch.number}: missing" }
  if batch.receipt() is some(:completed(_)) { return none }
  Progress { start: some(start), rows } =
    batch.progress() else return "batch {batch.number}: nothing written"

  // The receipt is read after the lock, so an importer that finishes meanwhile isn't called dead.
  is_running = batch.is_being_written()
  state = match batch.receipt() {
    some(:completed(_)) => return none
    some(:rejected(reason)) => "rejected: {reason}"
    none => if is_running { "running as process {start.pid} since {start.at}" } else { "died" }
  }

  "batch {batch.number} ({start.source}, {rows.with_noun("row", "rows")}): {state}"
}
