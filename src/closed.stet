// A closed month's folder. It appears whole or not at all, and nothing replaces it. Beside the
// reports it has what later closes read, so they never depend on an old month's batches.
import file_details
import file_trees
import io
import json
import system
import time { YearMonth }
import ./book { Book }
import ./cutoff { Drained }
import ./entries { Refund }
import ./failures { Refused, damaged, lost }
import ./ledger { Inconsistent, Ledger, Posting, Settlement, adjustments_in, credits_in }
import ./payouts { Payout }
import ./plan { Plan }
import ./records
import ./reports
import ./seals { Seal }

pub fn save(
  book: Book,
  drained: Drained,
  plan: Plan,
  settled: Settlement,
  paid: List<Payout>?,
  sheets: [(Text, Text)],
) {
  claim before file_trees.save_tree_with(_, options, _) { not options.replace_target }

  // What's sealed for later months is all that was settled.
  claim before seals.commit_to(into, sealed, seal) {
    into == book
      and sealed.month == drained.month
      and seal.plan == plan
      and any records.Encoder<Posting>.checksum(postings) returned checksum {
        checksum == seal.postings_checksum
          and credits_in(postings.so_far) == settled.credits
          and adjustments_in(postings.so_far) == settled.adjustments
      }
      and any records.Encoder<Refund>.checksum(held) returned checksum {
        checksum == seal.held_checksum and held.so_far == settled.held
      }
  }

  claim before seals.commit_to(_, _, seal) {
    if paid is some(rows) {
      any records.Encoder<Payout>.checksum(written) returned checksum {
        seal.payouts_checksum == checksum and written.so_far == rows
      }
    } else {
      seal.payouts_checksum is none
    }
  }

  claim if succeeds { seals.commit_to returned _ }

  month = drained.month
  options = system.TreeOptions { max_total_bytes: system.no_limit, mode: 0o666 }
  file_trees.save_tree_with(book.closed_folder(month), options, (edit tree) => {
    for (name, text) in sheets { tree.add_file(name, fill: add => add(text)) }
    write_protect(book.draft_folder(month))

    var postings = records.Encoder<Posting>.new(), held = records.Encoder<Refund>.new()
    tree.add_file("postings.jsonl", fill: add => { postings = write_postings(settled, add) })
    tree.add_file("held.jsonl", fill: add => { held = records.write_all(settled.held, add) })

    var payouts_checksum: Text? = none
    if paid is some(rows) {
      tree.add_file("payouts.jsonl", fill: add => {
        payouts_checksum = records.write_all(rows, add).checksum()
      })
    }

    seal = Seal {
      plan,
      postings_checksum: postings.checksum(),
      held_checksum: held.checksum(),
      report_checksums: Map.of(sheets, ((name, text)) => (name, records.checksum_of(text))),
      payouts_checksum,
    }

    tree.add_file("seal.json", fill: add => add(json.encode(seal)))
    seals.commit_to(book, drained, seal.lasting_part())
  })
}

// The library only makes files that their owner can write to. That's undone while they're still in
// its draft, so that a close which is killed leaves no writable report.
fn write_protect(draft: Path) {
  for entry in io.walk(draft, enter: _ => true) {
    if entry.stat.kind is not :file { continue }
    file = io.open(entry.path)
    file_details.chmod(entry.path, file_details.metadata_of(file).mode & 0o444)
    file.sync()
  }
}

fn write_postings<E>(settled: Settlement, add: fn([u8]) fails E) -> records.Encoder<Posting> {
  claim if succeeds {
    credits_in(result.so_far) == settled.credits
      and adjustments_in(result.so_far) == settled.adjustments
  }

  var encoder = records.Encoder<Posting>.new()
  for at, credit in settled.credits {
    invariant credits_in(encoder.so_far) == settled.credits[..at]
    invariant adjustments_in(encoder.so_far).is_empty()

    encoder.add(:credit(credit))
    add(encoder.take_lines())
  }

  for at, adjustment in settled.adjustments {
    invariant adjustments_in(encoder.so_far) == settled.adjustments[..at]

    encoder.add(:adjustment(adjustment))
    add(encoder.take_lines())
  }

  encoder
}

// A folder whose seal is the one that its month was closed with.
pub type Closed { month: YearMonth, pub readonly folder: Path, seal: Seal }

pub fn open(book: Book, month: YearMonth) -> Closed {
  claim if succeeds { result.folder == book.closed_folder(month) }

  folder = book.closed_folder(month)
  seal = records.read_one<Seal>("{folder}/seal.json")
  if seals.read_outside(book, month) is some(kept) and kept != seal.lasting_part() {
    fail Refused { reason: "{folder.display()} doesn't match {book.seal_path(month).display()}" }
  }

  Closed { month, folder, seal }
}

pub fn Closed.check_plan(self, plan: Plan) { @seal.check_plan(@month, plan) }

pub fn Closed.check_reports(self) {
  for name, checksum in @seal.report_checksums { records.check_file("{@folder}/{name}", checksum) }
}

// Returns a line about each report that isn't as it was saved, in order of name, or none if the
// month's seal can't tell.
pub fn altered_reports(book: Book, month: YearMonth) -> List<Text>? {
  claim succeeds

  saved = open(book, month) catch _ { return none }
  checksums = saved.seal.report_checksums
  if checksums.is_empty() { return none }
  checksums.keys().sorted().filter_map(name => {
    "{name} {try alteration("{saved.folder}/{name}", checksums[name])}"
  })
}

fn alteration(path: Path, checksum: Str) -> Text? {
  // A report passes only if it was read, and gave this checksum.
  claim (result is none) == any records.checksum_of_file(read_from) returned found {
    read_from == path and found == checksum
  }

  found = records.checksum_of_file(path) catch e {
    return match e.reason {
      :missing => "is missing"
      :is_folder | :not_file => "has been changed"
      else => "can't be read"
    }
  }

  if found == checksum { none } else { "has been changed" }
}

pub fn Closed.summary(self) -> Text { io.read_text("{@folder}/{reports.summary_name}") }

pub type Postings = ProofOnly<List<Posting>>

// Tells the ledger of all that this month posted.
pub fn Closed.recall_into(self, edit ledger: Ledger) -> Postings {
  claim ledger.sales == old ledger.sales and ledger.refunds == old ledger.refunds
  claim if succeeds {
    ledger.past == old ledger.past + result
      and any records.Reader<Posting>.next(reader) returned none {
        reader.path == @postings_path()
          and reader.checksum == @seal.postings_checksum
          and reader.so_far == result
      }
  }

  var reader = records.open<Posting>(@postings_path(), @seal.postings_checksum)
  while reader.next() is some(posting) {
    invariant ledger.past == old ledger.past + reader.so_far

    ledger.recall(posting) catch Inconsistent(_) { fail damaged(@folder) }
  }

  reader.so_far
}

pub fn Closed.held_refunds(self) -> List<Refund> {
  claim if succeeds {
    any records.Reader<Refund>.next(reader) returned none {
      reader.path == @held_path()
        and reader.checksum == @seal.held_checksum
        and reader.so_far == result
    }
  }

  records.read_all<Refund>(@held_path(), @seal.held_checksum)
}

// Returns none for a month that an earlier version sealed.
pub fn Closed.payouts(self) -> List<Payout>? {
  claim if succeeds {
    if result is some(paid) {
      any records.Reader<Payout>.next(reader) returned none {
        reader.path == @payouts_path()
          and @seal.payouts_checksum == reader.checksum
          and reader.so_far == paid
      }
    } else {
      @seal.payouts_checksum is none
    }
  }

  if @seal.lacks_payouts() { return none }
  checksum = @seal.payouts_checksum else fail damaged("{@folder}/seal.json")
  records.read_all<Payout>(@payouts_path(), checksum)
}

// Returns none for a month that an earlier version sealed. Fails if any other is lost, or if what
// it passes on to later months is damaged.
pub fn sealed_payouts(book: Book, month: YearMonth, is_last: Bool) -> List<Payout>? {
  // This comes first, so that a folder which appears meanwhile isn't taken for a damaged one.
  was_closed = book.is_closed(month)
  saved = open(book, month) catch e {
    // The outside seal is believed by itself, unless the one inside contradicts it.
    if e is not Refused(_) and seals.predates_payouts(book, month) { return none }
    if was_closed { fail e }
    folder = book.closed_folder(month)
    fail if is_last { unfinished(folder) } else { lost(folder) }
  }

  paid = try saved.payouts()
  records.check_file(saved.postings_path(), saved.seal.postings_checksum)
  records.check_file(saved.held_path(), saved.seal.held_checksum)
  paid
}

// A month is sealed before its folder appears.
fn unfinished(folder: Path) -> Refused {
  advice = "so wait for it or run it again, and otherwise restore the folder"
  Refused { reason: "{folder.display()} is missing: its close may be unfinished, {advice}" }
}

fn Closed.postings_path(self) -> Path { "{@folder}/postings.jsonl" }
fn Closed.held_path(self) -> Path { "{@folder}/held.jsonl" }
fn Closed.payouts_path(self) -> Path { "{@folder}/payouts.jsonl" }
