import system { FakeDisk }
import time { YearMonth }
import ./batches
import ./book
import ./cutoff

with Fs, Disk, FileInfo, FileControl = FakeDisk.new()

const january = YearMonth { year: 2027, month: 1 }

test "a power cut leaves no gap in the numbers" {
  book.create("b", january)
  opened = book.open("b")
  pin = cutoff.pin_open_month(opened)
  _ = io.create_new("{pin.folder}/000001.jsonl", replacing: none)  // Its importer gets no further.

  changes = each(0..=20)
  Disk.power_loss_after = changes
  Process.pid.answer_next(7)
  _ = begin(opened, pin, "second") catch _ { expect changes < 20 }  // So no change was left out.
  Disk.restart(each(0..16))
  expect not batches.list(opened, january).any(batch => batch.lost_file() is not none)
}
