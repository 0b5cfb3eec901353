// Loses parts of the book b, copies them, and puts them back.
import io
import server/scenarios { main_host }

// Folders and files, by their paths.
pub data Backup { folders: List<Text>, files: List<(Text, List<u8>)> }

pub type PutBack =
  | book      // the book is moved away first
  | folders   // each month's -imports and -register folders are, and only those are put back
  | files     // the same, but they're emptied as by `rm DIR/*`
  | in_place  // the backup is copied over what's there

// Runs file operations on the simulated machine.
pub fn on_disk<T>(work: fn() -> T fails io.Error) -> T {
  main_host().run_function(() => work() catch e { panic("the disk works, but {e}") })
}

// Copies every folder and file in the book whose path begins with `prefix`.
pub fn back_up(prefix: Str = "b/") -> Backup {
  on_disk(() => {
    var backup = Backup { folders: [], files: [] }
    for entry in io.walk("b", enter: _ => true) {
      path = "b/{entry.name}"
      if not path.starts_with(prefix) { continue }
      if entry.stat.kind is :file {
        backup.files.push((path, io.read(entry.path)))
      } else {
        backup.folders.push(path)
      }
    }

    backup
  })
}

// Every file and folder in the book.
pub fn book_paths() -> List<Text> {
  files = back_up().files.map(((path, _)) => path)
  Set.of(files + files.map(path => Text(path.cut_last('/').0) + "/")).keys().sorted()
}

// Removes every folder and file whose path begins with `prefix`, and returns a backup of them.
pub fn lose(prefix: Str) -> Backup {
  gone = back_up(prefix)
  main_host().edit_disk((edit disk) => {
    disk.files.retain((path, _) => not path.starts_with(prefix))
    disk.folders.retain((path, _) => not path.starts_with(prefix))
  })

  gone
}

pub fn put_back(backup: Backup, way: PutBack = :in_place) {
  on_disk(() => {
    clear_for(way)
    root = io.Folder.open_or_create("b")
    for path in backup.folders {
      if way.covers(path) { root.make_folders(path.trim_prefix("b/")) }
    }

    for (path, contents) in backup.files {
      if not way.covers(path) { continue }
      file = root.open_to_write(path.trim_prefix("b/"))
      file.resize(0)
      file.add(contents)
    }
  })
}

// It clears every month's folders, since the open month may have changed.
fn clear_for(way: PutBack) {
  match way {
    :book => io.rename("b", "broken")
    :folders => for folder in import_folders() { io.rename("b/{folder}", "./{folder}") }
    :files => for folder in import_folders() {
      for name in io.list_names("b/{folder}") {
        if not name.starts_with(".") { io.remove("b/{folder}/{name}") }
      }
    }
    :in_place => {}
  }
}

fn PutBack.covers(self, path: Str) -> Bool { self is :book | :in_place or is_of_imports(path) }

fn import_folders() -> List<Text> { io.list_names("b").filter(name => is_of_imports(name)) }

fn is_of_imports(path: Str) -> Bool { path.contains("-imports") or path.contains("-register") }
