import system { FakeDisk }
import ./failures { Damaged }

with Fs, Disk, FileInfo, FileControl = FakeDisk.new()

data Note { text: Text }
Note is Json

// Saves the file "notes", and returns its checksum.
fn save_notes(notes: [Note]) -> Text {
  var encoder = Encoder<Note>.new()
  for note in notes { encoder.add(note) }
  io.save("notes", encoder.take_lines())
  encoder.checksum()
}

fn read_notes(checksum: Str) -> List<Note> {
  var reader = open<Note>("notes", checksum), notes = List<Note>()
  while reader.next() is some(note) { notes.push(note) }
  notes
}

test "records read back" (notes: List<Note>) { expect read_notes(save_notes(notes)) == notes }

test "a changed or missing record is noticed" {
  checksum = save_notes([Note { text: "a" }, Note { text: "b" }])
  io.save("notes", each("\{\"text\":\"a\"}\n", "\{\"text\":\"a\"}\n\{\"text\":\"c\"}\n", "\{", ""))
  expect read_notes(checksum) fails Damaged { path: "notes" }
}

test "an unfinished file gives its whole records" {
  io.save("notes", "\{\"text\":\"a\"}\n\{\"te")
  var notes = List<Note>()
  read_unfinished<Note>("notes", note => notes.push(note))
  expect notes == [Note { text: "a" }]
}
