import system { FakeDisk }
import ./failures { Damaged }

with Fs, Disk, FileInfo, FileControl = FakeDisk.new()

data Note { text: Text }
Note is Json

// Saves the file "notes", and returns its checksum.
fn save_notes(notes: [Note]) -> Text {
  write_all(notes, lines => io.save("notes", lines)).checksum()
}

test "records read back" (notes: List<Note>) {
  expect read_all<Note>("notes", save_notes(notes)) == notes
}

test "a changed or missing record is noticed" {
  checksum = save_notes([Note { text: "a" }, Note { text: "b" }])
  io.save("notes", each("\{\"text\":\"a\"}\n", "\{\"text\":\"a\"}\n\{\"text\":\"c\"}\n", "\{", ""))
  expect read_all<Note>("notes", checksum) fails Damaged { path: "notes" }
}

test "an unfinished file gives its whole records" {
  io.save("notes", "\{\"text\":\"a\"}\n\{\"te")
  var notes = List<Note>()
  read_unfinished<Note>("notes", note => notes.push(note))
  expect notes == [Note { text: "a" }]
}
