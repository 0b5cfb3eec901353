import ./spellings { WrittenAmount }

const header = "kind,id,rep,amount,sale\n"

fn read_all(input: [u8]) -> List<Entry> {
  var feed = Feed.new(), found = List<Entry>()
  for line in input.split('\n') {
    if feed.add_line(line) is some(entry) { found.push(entry) }
  }

  feed.end()
  found
}

test "reads sales and refunds" {
  expect read_all("{header}sale,S1,Ann,100,\n\nrefund,R1,,2.5,S1\n") == [
    :sale(Sale { id: "S1", rep: "Ann", amount: 100 }),
    :refund(Refund { id: "R1", sale: "S1", amount: 2.5 }),
  ]
}

test "columns are found by name, others are ignored, and cells are trimmed" {
  expect read_all("Amount,note, Rep,ID,Kind\n 7 ,\"two\nlines\",\"Lee, Bo\",S1\u{a0},Sale\n")
    == [:sale(Sale { id: "S1", rep: "Lee, Bo", amount: 7 })]
}

test "a header alone is an import of nothing" { expect read_all(header).is_empty() }

test "a bad row is refused with its line" {
  (row, reason) = each(
    ("sale,S1,Ann,0,", "amount must be above zero and in whole cents, such as 1250.00"),
    ("sale,S1,Ann,1.0005,", "amount must be above zero and in whole cents, such as 1250.00"),
    (
      "sale,S1,Ann,1.005,",
      "amount has three digits after its point: for 10.000, write 10000 or 10.00",
    ),
    ("sale,S1,Ann,1,000,", "expected 5 cells, but found 6"),
    ("sale,S1, ,1,", "rep is empty"),
    ("sale,S\t1,Ann,1,", "id has a control character"),
    ("refund,R1,Ann,1,", "sale is empty"),
    ("return,R1,,1,S1", "kind must be sale or refund"),
    ("sale,\"S1,Ann,1,", "a quote isn't closed"),
  )

  expect read_all("{header}{row}") fails InvalidCsv { reason: "line 2: {reason}" }
}

test "however an amount is written, it's read as it was meant or refused" (written: WrittenAmount) {
  for spelling in written.spellings() {
    found = read_all("{header}sale,S1,Ann,\"{spelling.text}\",") catch InvalidCsv(_) {
      expect not spelling.is_plain
      continue
    }

    expect found is [:sale(sale)] and sale.amount.units == spelling.meant
  }
}

const figure_header = "kind,id,rep,sale,amount,Take_Back\n"

test "a refund's figure may be zero, or left empty" {
  cases: List<(Text, TakeBack?)> = [("", none), (" ", none), ("0", 0), (" 12.5000 ", 12.5)]
  for (cell, take_back) in cases {
    expect read_all("{figure_header}refund,R1,,S1,1,{cell}")
      == [:refund(Refund { id: "R1", sale: "S1", amount: 1, take_back })]
  }
}

test "a bad figure is refused on a refund's row, and ignored on a sale's" {
  not_money = "must be zero or more and in whole cents, such as 12.50"
  (cell, reason) = each(
    ("-5", not_money),
    ("n/a", not_money),
    ("0.0001", not_money),
    ("92233720368547758.08", not_money),
    ("0.000", "has three digits after its point: for 10.000, write 10000 or 10.00"),
    ("1\t0", "has a control character"),
  )

  expect read_all("{figure_header}refund,R1,,S1,1,{cell}") fails InvalidCsv {
    reason: "line 2: take_back {reason}",
  }

  expect read_all("{figure_header}sale,S1,Ann,,1,{cell}")
    == [:sale(Sale { id: "S1", rep: "Ann", amount: 1 })]
}

test "a bad header is refused" {
  expect read_all("") fails InvalidCsv { reason: "the input is empty" }
  expect read_all("id,rep,amount") fails InvalidCsv { reason: "line 1: the column kind is missing" }

  expect read_all("kind,id,amount,Amount") fails InvalidCsv {
    reason: "line 1: the column amount appears twice",
  }

  expect read_all("kind,id,amount,take_back,Take_Back") fails InvalidCsv {
    reason: "line 1: the column take_back appears twice",
  }
}

test "a misspelled take_back is refused even beside the right one" {
  expect read_all("kind,id,amount,take_back,Take-Back") fails InvalidCsv {
    reason: `line 1: write take_back for the column "Take-Back"`,
  }
}

test "damaged input is read or refused, and never panics" (position: u8, byte: u8) {
  var input = concat([header, "sale,S1,\"Ann\",100,\nrefund,R1,,2.5,S1\n"])
  at = Int(position) % input.size
  input[at] = byte
  _ = read_all(input) catch InvalidCsv(_) { return }
}

table Gap         | text: Str {
  nothing         | ""
  underscore      | "_"
  space           | " "
  no_break_space  | "\u{a0}"
  hyphen          | "-"
  typeset_hyphen  | "\u{2010}"
  no_break_hyphen | "\u{2011}"
  soft_hyphen     | "\u{ad}"
  spaced_hyphen   | " - "
}

// What comes before each of the eight letters and after the last, and which letters are capitals.
test "however take_back is spaced, its figure is read or the import says how to write it" (
  drawn: [Gap; 9],
  capitals: [Bool; 8],
) {
  var right = [Gap.nothing; 9]
  right[4] = :underscore
  gaps = each(drawn, right)

  var heading = Text(gaps[0].text)
  for at, letter in "takeback".bytes {
    heading.push(if capitals[at] { letter.upper_ascii() } else { letter })
    heading.add(gaps[at + 1].text)
  }

  found = read_all("kind,id,sale,amount,{heading}\nrefund,R1,S1,1,0") catch InvalidCsv(invalid) {
    expect gaps != right and invalid.reason.contains("write take_back")
    return
  }

  expect found == [:refund(Refund { id: "R1", sale: "S1", amount: 1, take_back: 0 })]
}
