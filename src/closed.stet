// Reads a closed month's folder. Beside the reports it has what later closes read, so they never
// depend on an old month's batches.
import io
import time { YearMonth }
import ./book { Book }
import ./entries { Refund }
import ./failures { Refused, damaged }
import ./ledger { Inconsistent, Ledger, Posting }
import ./payouts { Payout }
import ./plan { Plan }
import ./records
import ./reports
import ./seals { Seal }

// The files that aren't reports.
pub const seal_name = "seal.json"
pub const postings_name = "postings.jsonl"
pub const held_name = "held.jsonl"
pub const payouts_name = "payouts.jsonl"

// A folder whose seal is the one that its month was closed with.
pub type Closed { month: YearMonth, pub readonly folder: Path, pub readonly seal: Seal }

// Fails with `Refused` only if the seals inside and outside the folder differ.
pub fn open(book: Book, month: YearMonth) -> Closed {
  claim if succeeds { result.folder == book.closed_folder(month) }

  folder = book.closed_folder(month)
  seal = records.read_one<Seal>("{folder}/{seal_name}")
  if seals.read_outside(book, month) is some(kept) and kept != seal.lasting_part() {
    fail Refused { reason: "{folder.display()} doesn't match {book.seal_path(month).display()}" }
  }

  Closed { month, folder, seal }
}

pub fn Closed.check_plan(self, plan: Plan) { @seal.check_plan(@month, plan) }

pub fn Closed.summary(self) -> Text { io.read_text("{@folder}/{reports.summary_name}") }

pub type Postings = ProofOnly<List<Posting>>

// Tells the ledger of all that this month posted.
pub fn Closed.recall_into(self, edit ledger: Ledger) -> Postings {
  claim ledger.sales == old ledger.sales and ledger.refunds == old ledger.refunds
  claim if succeeds {
    ledger.past == old ledger.past + result
      and any records.Reader<Posting>.next(reader) returned none {
        reader.path == @postings_path()
          and reader.checksum == @seal.postings_checksum
          and reader.so_far == result
      }
  }

  var reader = records.open<Posting>(@postings_path(), @seal.postings_checksum)
  while reader.next() is some(posting) {
    invariant ledger.past == old ledger.past + reader.so_far

    ledger.recall(posting) catch Inconsistent(_) { fail damaged(@folder) }
  }

  reader.so_far
}

pub fn Closed.held_refunds(self) -> List<Refund> {
  claim if succeeds {
    any records.Reader<Refund>.next(reader) returned none {
      reader.path == @held_path()
        and reader.checksum == @seal.held_checksum
        and reader.so_far == result
    }
  }

  records.read_all<Refund>(@held_path(), @seal.held_checksum)
}

// Returns none for a month that a version without payouts sealed.
pub fn Closed.payouts(self) -> List<Payout>? {
  claim if succeeds {
    if result is some(paid) {
      any records.Reader<Payout>.next(reader) returned none {
        reader.path == @payouts_path()
          and @seal.payouts_checksum == reader.checksum
          and reader.so_far == paid
      }
    } else {
      @seal.payouts_checksum is none
    }
  }

  if @seal.lacks_payouts() { return none }
  checksum = @seal.payouts_checksum else fail damaged("{@folder}/{seal_name}")
  records.read_all<Payout>(@payouts_path(), checksum)
}

// Fails if the postings or the held refunds are missing or damaged.
pub fn Closed.check_postings_and_held(self) {
  records.check_file(@postings_path(), @seal.postings_checksum)
  records.check_file(@held_path(), @seal.held_checksum)
}

fn Closed.postings_path(self) -> Path { "{@folder}/{postings_name}" }
fn Closed.held_path(self) -> Path { "{@folder}/{held_name}" }
fn Closed.payouts_path(self) -> Path { "{@folder}/{payouts_name}" }
