// A closed month's folder. It appears whole or not at all, and nothing replaces it. Beside the
// reports it has what later closes read, so they never depend on an old month's batches.
import file_trees
import io
import json { Json }
import system
import ./entries { Refund }
import ./ledger { Posting, Settlement }
import ./plan { Plan }
import ./records
import ./reports

pub data Seal { plan: Plan, postings_checksum: Text, held_checksum: Text }
Seal is Json { is_saved = true }

pub fn save(folder: Path, plan: Plan, settled: Settlement, sheets: [(Text, Text)]) {
  claim before file_trees.save_tree_with(_, options, _) { not options.replace_target }

  options = system.TreeOptions { max_total_bytes: system.no_limit, mode: 0o666 }
  file_trees.save_tree_with(folder, options, (edit tree) => {
    for (name, text) in sheets { tree.add_file(name, fill: add => add(text)) }

    var postings = records.Encoder.new(), held = records.Encoder.new()
    tree.add_file("postings.jsonl", fill: add => settled.each_posting(posting => {
      postings.add(posting)
      add(postings.take_lines())
    }))

    for refund in settled.held { held.add(refund) }
    tree.add_file("held.jsonl", fill: add => add(held.take_lines()))

    seal = Seal { plan, postings_checksum: postings.checksum(), held_checksum: held.checksum() }
    tree.add_file("seal.json", fill: add => add(json.encode(seal)))
  })
}

pub fn seal(folder: Path) -> Seal { records.read_one<Seal>("{folder}/seal.json") }

pub fn summary(folder: Path) -> Text { io.read_text("{folder}/{reports.summary_name}") }

pub fn each_posting<E>(folder: Path, visit: fn(Posting) fails E) {
  records.read_checked<Posting>("{folder}/postings.jsonl", seal(folder).postings_checksum, visit)
}

pub fn held_refunds(folder: Path) -> List<Refund> {
  var held = List<Refund>()
  records.read_checked<Refund>(
    "{folder}/held.jsonl",
    seal(folder).held_checksum,
    refund => held.push(refund),
  )
  held
}
