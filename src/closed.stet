// Reads a closed month's folder. Beside the reports it has what later closes read, so they never
// depend on an old month's batches.
import io
import time { YearMonth }
import ./book { Book }
import ./entries { Refund }
import ./failures { Refused, damaged, lost }
import ./ledger { Inconsistent, Ledger, Posting }
import ./payouts { Payout }
import ./plan { Plan }
import ./records
import ./reports
import ./seals { Seal }

// The files that aren't reports.
pub const seal_name: Literal = "seal.json"
pub const postings_name: Literal = "postings.jsonl"
pub const held_name: Literal = "held.jsonl"
pub const payouts_name: Literal = "payouts.jsonl"

// A folder whose seal is the one that its month was closed with.
pub type Closed { month: YearMonth, pub readonly folder: Path, pub readonly seal: Seal }

pub fn open(book: Book, month: YearMonth) -> Closed {
  claim if succeeds { result.folder == book.closed_folder(month) }

  folder = book.closed_folder(month)
  seal = records.read_one<Seal>("{folder}/{seal_name}")
  if seals.read_outside(book, month) is some(kept) and kept != seal.lasting_part() {
    fail Refused { reason: "{folder.display()} doesn't match {book.seal_path(month).display()}" }
  }

  Closed { month, folder, seal }
}

pub fn Closed.check_plan(self, plan: Plan) { @seal.check_plan(@month, plan) }

pub fn Closed.summary(self) -> Text { io.read_text("{@folder}/{reports.summary_name}") }

pub type Postings = ProofOnly<List<Posting>>

// Tells the ledger of all that this month posted.
pub fn Closed.recall_into(self, edit ledger: Ledger) -> Postings {
  claim ledger.sales == old ledger.sales and ledger.refunds == old ledger.refunds
  claim if succeeds {
    ledger.past == old ledger.past + result
      and any records.Reader<Posting>.next(reader) returned none {
        reader.path == @postings_path()
          and reader.checksum == @seal.postings_checksum
          and reader.so_far == result
      }
  }

  var reader = records.open<Posting>(@postings_path(), @seal.postings_checksum)
  while reader.next() is some(posting) {
    invariant ledger.past == old ledger.past + reader.so_far

    ledger.recall(posting) catch Inconsistent(_) { fail damaged(@folder) }
  }

  reader.so_far
}

pub fn Closed.held_refunds(self) -> List<Refund> {
  claim if succeeds {
    any records.Reader<Refund>.next(reader) returned none {
      reader.path == @held_path()
        and reader.checksum == @seal.held_checksum
        and reader.so_far == result
    }
  }

  records.read_all<Refund>(@held_path(), @seal.held_checksum)
}

// Returns none for a month that an earlier version sealed.
pub fn Closed.payouts(self) -> List<Payout>? {
  claim if succeeds {
    if result is some(paid) {
      any records.Reader<Payout>.next(reader) returned none {
        reader.path == @payouts_path()
          and @seal.payouts_checksum == reader.checksum
          and reader.so_far == paid
      }
    } else {
      @seal.payouts_checksum is none
    }
  }

  if @seal.lacks_payouts() { return none }
  checksum = @seal.payouts_checksum else fail damaged("{@folder}/{seal_name}")
  records.read_all<Payout>(@payouts_path(), checksum)
}

// Returns none for a month that an earlier version sealed. Fails if any other is lost, or if what
// it passes on to later months is damaged.
pub fn sealed_payouts(book: Book, month: YearMonth, is_last: Bool) -> List<Payout>? {
  // This comes first, so that a folder which appears meanwhile isn't taken for a damaged one.
  was_closed = book.is_closed(month)
  saved = open(book, month) catch e {
    // The outside seal is believed by itself, unless the one inside contradicts it.
    if e is not Refused(_) and seals.predates_payouts(book, month) { return none }
    if was_closed { fail e }
    folder = book.closed_folder(month)
    fail if is_last { unfinished(folder) } else { lost(folder) }
  }

  paid = try saved.payouts()
  records.check_file(saved.postings_path(), saved.seal.postings_checksum)
  records.check_file(saved.held_path(), saved.seal.held_checksum)
  paid
}

// A month is sealed before its folder appears.
fn unfinished(folder: Path) -> Refused {
  advice = "so wait for it or run it again, and otherwise restore the folder"
  Refused { reason: "{folder.display()} is missing: its close may be unfinished, {advice}" }
}

fn Closed.postings_path(self) -> Path { "{@folder}/{postings_name}" }
fn Closed.held_path(self) -> Path { "{@folder}/{held_name}" }
fn Closed.payouts_path(self) -> Path { "{@folder}/{payouts_name}" }
