// Files with a JSON record on each line. Their checksum is kept elsewhere, and written last.
import codec
import file_details
import io
import json { Json }
import sha256 { Sha256 }
import streams { LineReader }
import system
import ./failures { damaged }

pub type Encoder<T: Json + Owned> {
  pub readonly so_far: ProofOnly<List<T>> = proof_only([]),
  pending: List<u8> = [],
  hash: Sha256,
}

pub fn Encoder.new() -> Encoder<T> { Encoder { hash: Sha256.new() } }

pub fn Encoder.add(edit self, record: T) {
  claim @so_far == old @so_far + [record]

  line = json.encode(record) + "\n"
  @hash.add(line)
  @pending.extend(line)
  @so_far = proof_only(@so_far + [record])
}

// Returns the lines that have been added since the last call.
pub fn Encoder.take_lines(edit self) -> List<u8> { replace(edit @pending, []) }

pub fn Encoder.checksum(self) -> Text { codec.hex(@hash.digest()) }

// Passes the records to `add`, and returns the encoder that has their checksum.
pub fn write_all<T: Json + Owned, E>(all: [T], add: fn([u8]) fails E) -> Encoder<T> {
  claim if succeeds { result.so_far == all }

  var encoder = Encoder<T>.new()
  for record in all { encoder.add(record) }
  add(encoder.take_lines())
  encoder
}

pub fn checksum_of(contents: [u8]) -> Text { codec.hex(sha256.sha256(contents)) }

// It fails on a named pipe, and doesn't wait for a writer.
pub fn checksum_of_file(path: Path) -> Text {
  var hash = Sha256.new()
  file_details.open_regular_file(path).read_with(chunk => hash.add(chunk))
  codec.hex(hash.digest())
}

pub fn check_file(path: Path, checksum: Str) {
  if checksum_of_file(path) != checksum { fail damaged(path) }
}

// Reads a file that has to match its checksum. Damage may come to light only at the end, so act on
// the records once `next` has returned none.
pub unique type Reader<T: Json + Owned> {
  pub readonly path: Path,
  pub readonly checksum: Text,
  pub readonly so_far: ProofOnly<List<T>> = proof_only([]),
  file: io.File,
  lines: LineReader,
  hash: Sha256,
}

pub fn open<T: Json + Owned>(path: Path, checksum: Str) -> Reader<T> {
  lines = LineReader.new(system.no_limit)
  Reader { path, checksum, file: io.open(path), lines, hash: Sha256.new() }
}

pub fn Reader.next(edit self) -> T? {
  claim @path == old @path and @checksum == old @checksum
  claim if succeeds {
    @so_far == if result is some(record) { old @so_far + [record] } else { old @so_far }
  }

  if not @file.next_line(edit @lines) {
    if codec.hex(@hash.digest()) != @checksum { fail damaged(@path) }
    return none
  }

  @hash.add(@lines.line())
  @hash.add("\n")
  record = decode<T>(@path, @lines.line())
  @so_far = proof_only(@so_far + [record])
  record
}

pub fn read_all<T: Json + Owned>(path: Path, checksum: Str) -> List<T> {
  var reader = open<T>(path, checksum), all = List<T>()
  while reader.next() is some(record) {
    invariant all == reader.so_far

    all.push(record)
  }

  all
}

// Reads what can be read of a file whose writer hasn't finished, and perhaps never will.
pub fn read_unfinished<T: Json + Owned>(path: Path, visit: fn(T)) {
  io.open(path).each_line(line => {
    if line.utf8() is some(text) and json.try_decode<T>(text) is some(record) { visit(record) }
  })
}

// Reads a file that is a single record.
pub fn read_one<T: Json + Owned>(path: Path) -> T { decode<T>(path, io.read(path)) }

fn decode<T: Json + Owned>(path: Path, saved: [u8]) -> T {
  json.decode_saved<T>(saved) catch _ { fail damaged(path) }
}
