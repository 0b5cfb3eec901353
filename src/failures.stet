// Why a command stops, other than a failed file operation.

pub data Refused { reason: Text }

// A file of the book's isn't as this program left it.
pub data Damaged { path: Text }

pub fn damaged(path: Path) -> Damaged { Damaged { path: path.display() } }

// A file or a folder of the book's is gone.
pub fn lost(path: Path) -> Refused {
  Refused { reason: "{path.display()} is missing: restore it" }
}

// The month has been cut off, but can't be calculated yet.
pub data NotYet { reason: Text }
