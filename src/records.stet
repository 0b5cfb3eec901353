// Files with a JSON record on each line. Their checksum is kept elsewhere, and written last.
import codec
import io
import json { Json }
import sha256 { Sha256 }
import ./failures { damaged }

pub type Encoder { pending: List<u8> = [], hash: Sha256 }

pub fn Encoder.new() -> Encoder { Encoder { hash: Sha256.new() } }

pub fn Encoder.add<T: Json>(edit self, record: T) {
  line = json.encode(record) + "\n"
  @hash.add(line)
  @pending.extend(line)
}

// Returns the lines that have been added since the last call.
pub fn Encoder.take_lines(edit self) -> List<u8> { replace(edit @pending, []) }

pub fn Encoder.checksum(self) -> Text { codec.hex(@hash.digest()) }

pub fn checksum_of(contents: [u8]) -> Text { codec.hex(sha256.sha256(contents)) }

// Damage may come to light only at the end, so act on the records once this has returned.
pub fn read_checked<T: Json + Owned, E>(path: Path, checksum: Str, visit: fn(T) fails E) {
  var hash = Sha256.new()
  io.open(path).each_line(line => {
    hash.add(line)
    hash.add("\n")
    visit(decode<T>(path, line))
  })

  if codec.hex(hash.digest()) != checksum { fail damaged(path) }
}

// Reads what can be read of a file whose writer hasn't finished, and perhaps never will.
pub fn read_unfinished<T: Json + Owned>(path: Path, visit: fn(T)) {
  io.open(path).each_line(line => {
    if line.utf8() is some(text) and json.try_decode<T>(text) is some(record) { visit(record) }
  })
}

// Reads a file that is a single record.
pub fn read_one<T: Json + Owned>(path: Path) -> T { decode<T>(path, io.read(path)) }

fn decode<T: Json + Owned>(path: Path, saved: [u8]) -> T {
  json.decode_saved<T>(saved) catch _ { fail damaged(path) }
}
