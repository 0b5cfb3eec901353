// Notices that the book has been put back from a backup while a command is running.
import file_details { Opened }
import io

// The book's files aren't those that this run began with. The importer and the closer each turn
// this into their own advice.
pub data Restored {}

// What tells a file or a folder from a copy that has taken its name.
pub data FileId { device: Int, inode: Int }

// Returns none if there's nothing at that path.
pub fn id_at(path: Path) -> FileId? {
  io.stat(path).map(found => FileId { device: found.device, inode: found.inode })
}

// Fails unless `path` still leads to what was opened. A lock or a write goes to what was opened, so
// it's no use once a restore has put a copy in its place.
pub fn check_still_at(opened: any Opened, path: Path) {
  held = file_details.metadata_of(opened)
  if id_at(path) != FileId { device: held.device, inode: held.inode } { fail Restored {} }
}
