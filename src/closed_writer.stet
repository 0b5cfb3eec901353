// Saves a closed month's folder. It appears whole or not at all, and nothing replaces it.
import file_details
import file_trees
import io
import json
import system
import ./book { Book }
import ./closed
import ./cutoff { Drained }
import ./entries { Refund }
import ./ledger { Posting, Settlement, adjustments_in, credits_in }
import ./payouts { Payout }
import ./plan { Plan }
import ./records
import ./seals { Seal }

pub fn save(
  book: Book,
  drained: Drained,
  plan: Plan,
  settled: Settlement,
  paid: List<Payout>?,
  sheets: [(Text, Text)],
) {
  claim before file_trees.save_tree_with(_, options, _) { not options.replace_target }

  // What's sealed for later months is all that was settled.
  claim before seals.commit_to(into, sealed, seal) {
    into == book
      and sealed.month == drained.month
      and seal.plan == plan
      and any records.Encoder<Posting>.checksum(postings) returned checksum {
        checksum == seal.postings_checksum
          and credits_in(postings.so_far) == settled.credits
          and adjustments_in(postings.so_far) == settled.adjustments
      }
      and any records.Encoder<Refund>.checksum(held) returned checksum {
        checksum == seal.held_checksum and held.so_far == settled.held
      }
  }

  claim before seals.commit_to(_, _, seal) {
    if paid is some(rows) {
      any records.Encoder<Payout>.checksum(written) returned checksum {
        seal.payouts_checksum == checksum and written.so_far == rows
      }
    } else {
      seal.payouts_checksum is none
    }
  }

  claim if succeeds { seals.commit_to returned _ }

  month = drained.month
  options = system.TreeOptions { max_total_bytes: system.no_limit, mode: 0o666 }
  file_trees.save_tree_with(book.closed_folder(month), options, (edit tree) => {
    for (name, text) in sheets { tree.add_file(name, fill: add => add(text)) }
    write_protect(book.partial_closed_folder(month))

    var postings = records.Encoder<Posting>.new(), held = records.Encoder<Refund>.new()
    tree.add_file(closed.postings_name, fill: add => { postings = write_postings(settled, add) })
    tree.add_file(closed.held_name, fill: add => { held = records.write_all(settled.held, add) })

    var payouts_checksum: Text? = none
    if paid is some(rows) {
      tree.add_file(closed.payouts_name, fill: add => {
        payouts_checksum = records.write_all(rows, add).checksum()
      })
    }

    seal = Seal {
      plan,
      postings_checksum: postings.checksum(),
      held_checksum: held.checksum(),
      report_checksums: Map.of(sheets, ((name, text)) => (name, records.checksum_of(text))),
      payouts_checksum,
    }

    tree.add_file(closed.seal_name, fill: add => add(json.encode(seal)))
    seals.commit_to(book, drained, seal.lasting_part())
  })
}

// The library only makes files that their owner can write to. That's undone while they're still in
// its partial folder, so that a close which is killed leaves no writable report.
fn write_protect(folder: Path) {
  for entry in io.walk(folder, enter: _ => true) {
    if entry.stat.kind is not :file { continue }
    file = io.open(entry.path)
    file_details.chmod(entry.path, file_details.metadata_of(file).mode & 0o444)
    file.sync()
  }
}

fn write_postings<E>(settled: Settlement, add: fn([u8]) fails E) -> records.Encoder<Posting> {
  claim if succeeds {
    credits_in(result.so_far) == settled.credits
      and adjustments_in(result.so_far) == settled.adjustments
  }

  var encoder = records.Encoder<Posting>.new()
  for at, credit in settled.credits {
    invariant credits_in(encoder.so_far) == settled.credits[..at]
    invariant adjustments_in(encoder.so_far).is_empty()

    encoder.add(:credit(credit))
    add(encoder.take_lines())
  }

  for at, adjustment in settled.adjustments {
    invariant adjustments_in(encoder.so_far) == settled.adjustments[..at]

    encoder.add(:adjustment(adjustment))
    add(encoder.take_lines())
  }

  encoder
}
