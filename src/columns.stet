// What imports and plans share, as CSV whose first row names the columns.
//
// The two readers differ on purpose. An import is some other program's export, so feed.stet ignores
// columns that it doesn't know. A plan is typed by hand, so plan_file.stet takes any such column
// for a misspelling. Each also has its own words for a repeated column or a row of the wrong size.
import unicode
import ./money { Money }

pub data InvalidCsv { reason: Text }

pub fn invalid(line: Int, reason: Str) -> InvalidCsv {
  InvalidCsv { reason: "line {line}: {reason}" }
}

pub data Header {
  line: Int,
  headings: List<Text>,  // trimmed, and otherwise as they were written
  names: List<Text>,     // the same, in lower case
}

pub fn Header.new(line: Int, cells: [Text]) -> Header {
  headings = cells.map(cell => Text(unicode.trim(cell)))
  names = headings.map(heading => heading.lower_ascii())
  Header { line, headings, names }
}

// It has a cell for each of the header's names.
pub data Row { line: Int, names: [Text], cells: [Text] }

// Returns none if the number of cells isn't the header's.
pub fn Header.row(self, line: Int, cells: [Text]) -> Row? {
  if cells.size == @names.size { Row { line, names: @names, cells } } else { none }
}

// Returns none if there's no such column.
pub fn Row.cell(self, column: Str) -> Str? { @cells[try @names.find(column)] }

pub fn Row.check_no_control_character(self, column: Str, cell: Str) {
  if cell.bytes.any(byte => byte < ' ' or byte == 0x7f) {
    fail invalid(@line, "{column} has a control character")
  }
}

// Returns none if the cell isn't a number of whole cents. It has no sign, so it's never negative.
pub fn Row.read_money(self, column: Str, cell: Str) -> Money? {
  money.read_money(cell) catch e { fail invalid(@line, "{column} {e}") }
}
