// Adds a file to a book that may be put back from a backup at any moment.
//
// Checking the book and then saving isn't enough, since a restore could come in between. So the
// file is first written as a draft, then the book is checked, and then the draft is renamed. A
// restore before the check is seen by it, and one after the check takes the draft away.
import codec
import io

// It holds its folder open, since a rename by path could lead from the old book into the new.
pub type Draft { folder: io.Folder, name: Text }

// `finish` has to check the book, and then publish the draft. Returns the file, still open, and
// the result of `finish`.
pub fn write<T: Owned, E>(
  folder: Path,
  contents: [u8],
  finish: fn(Draft) -> T fails E,
) -> (io.File, T) {
  claim before io.Folder.open_to_edit(path) { path == folder }
  claim before io.File.add(_, written) { written == contents }
  claim if succeeds and not contents.is_empty() {
    io.File.add returned _ and io.File.sync returned _
  }

  // It isn't hidden, so that `rm folder/*` takes it too.
  name = "{codec.hex(Random.bytes(8))}.draft"
  draft = Draft { folder: io.Folder.open_to_edit(folder), name }
  file = draft.folder.create_new(name, replacing: none)
  finished = {
    if not contents.is_empty() {
      file.add(contents)
      file.sync()
    }

    finish(draft)
  } catch e {
    draft.discard()
    fail e
  }

  (file, finished)
}

// Fails with :exists if the name is taken, and with :missing if the draft is gone.
pub fn Draft.publish(self, name: Str) {
  claim before io.Folder.sync(_, _) { io.Folder.rename_new(to: name) returned _ }
  claim if succeeds { io.Folder.sync returned _ }

  @folder.rename_new(@name, name, durable: false)
  @folder.sync()
}

// It doesn't matter if this fails, since nothing reads a draft that's left behind.
pub fn Draft.discard(self) {
  @folder.remove(@name, durable: false) catch _ {}
}
