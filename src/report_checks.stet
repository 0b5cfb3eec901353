// Compares a closed month's reports with the checksums in its seal.
import time { YearMonth }
import ./book { Book }
import ./closed { Closed }
import ./records

// Fails at the first report that isn't as it was saved.
pub fn check_all(saved: Closed) {
  for name, checksum in saved.seal.report_checksums {
    records.check_file("{saved.folder}/{name}", checksum)
  }
}

// Returns a line about each report that isn't as it was saved, in order of name, or none if the
// month's seal can't tell.
pub fn describe_altered(book: Book, month: YearMonth) -> List<Text>? {
  claim succeeds

  saved = closed.open(book, month) catch _ { return none }
  checksums = saved.seal.report_checksums
  if checksums.is_empty() { return none }
  checksums.keys().sorted().filter_map(name => {
    "{name} {try alteration("{saved.folder}/{name}", checksums[name])}"
  })
}

fn alteration(path: Path, checksum: Str) -> Text? {
  // A report passes only if it was read, and gave this checksum.
  claim (result is none) == any records.checksum_of_file(read_from) returned found {
    read_from == path and found == checksum
  }

  found = records.checksum_of_file(path) catch e {
    return match e.reason {
      :missing => "is missing"
      :is_folder | :not_file => "has been changed"
      else => "can't be read"
    }
  }

  if found == checksum { none } else { "has been changed" }
}
