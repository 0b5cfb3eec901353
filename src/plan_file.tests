import ./spellings { WrittenAmount }

test "a plan that makes no sense is refused" {
  rows = each("", "0,101", "0,-1", "-1,5", "0,5%", "0,5.00001", "5,1\n5,2", "5,1\n4,2")
  expect parse("from,percent\n{rows}") fails InvalidCsv { .. }
  expect parse("from,rate\n0,5\n") fails InvalidCsv { .. }
}

test "however a threshold is written, it's read as it was meant or refused" (
  written: WrittenAmount,
) {
  for spelling in written.spellings() {
    plan = parse("from,percent\n\"{spelling.text}\",5\n") catch InvalidCsv(_) {
      expect not spelling.is_plain
      continue
    }

    expect plan.tiers is [tier] and tier.from.units == spelling.meant
  }
}

fn with_reps(rows: Str) -> Plan { parse("rep,from,percent\n{rows}") }

test "a rep's own tiers wholly replace the general ones, for that rep alone" {
  plan = with_reps(",0,5\n\u{a0}Bo ,50,6\n ,100,50\nBo,200,10\nCy, , \n")
  expect plan.commission("Bo", 300_00) == 19_00
  expect plan.commission(each("Ann", "bo", "Cy"), 300_00) == 105_00
}

test "a bad row of a rep's is refused by its line" {
  (row, reason) = each(
    ("Bo,50,7", "from must be higher than in the tier before"),
    (",0,7", "from must be higher than in the tier before"),
    ("Bo,,7", "from must be an amount, such as 1000.00"),
    (",,", "from must be an amount, such as 1000.00"),
    ("Bo,60,", "percent must be 0 to 100, to four places"),
    ("B\to,60,7", "rep has a control character"),
  )

  expect with_reps("Bo,50,6\n,0,5\n{row}") fails InvalidCsv { reason: "line 4: {reason}" }
}

test "a plan needs general tiers" {
  expect with_reps(each("Bo,0,6", "Bo,,")) fails InvalidCsv {
    reason: "there are no general tiers, in rows with no rep",
  }
}

test "plans differ by each rep's tiers, and not by the order of reps" {
  plan = with_reps(",0,5\nAnn,0,6\nBo,0,7")
  expect plan == with_reps("Bo,0,7.0\nCy,,\nAnn,0,6\n,0,5")
  expect plan != with_reps(each(",0,5\nAnn,0,7\nBo,0,6", ",0,5\nAnn,0,6"))
}

fn with_draws(rows: Str) -> Plan { parse("rep,from,percent,draw\n,0,5,0\n{rows}") }

test "a draw may be repeated, and empty or zero means none" {
  other = each("400.00", " ", "0")
  rows = each("Cy,0,6,400\nCy,9,7,{other}", "Cy,,,{other}\nCy,,, 400")
  expect with_draws("Bo,,,0.00\n{rows}").draws.map((rep, draw) => "{rep} {draw}") == ["Cy 400.00"]
}

test "a bad draw is refused by its line" {
  (row, reason) = each(
    (",9,6,400", "a draw needs a rep"),
    (" Cy,,,400.01", "this rep already has a different draw"),
    ("Bo,,,-1", "draw must be an amount, such as 1000.00"),
    ("Bo,,,1.000", "draw has three digits after its point: for 10.000, write 10000 or 10.00"),
  )

  expect with_draws("Cy,,,400\n{row}") fails InvalidCsv { reason: "line 4: {reason}" }
}

test "plans differ by each rep's draw, and not by the order of reps" {
  plan = with_draws("Bo,,,100\nCy,,,400")
  expect plan == with_draws("Cy,,,400.0\nDi,,,0\nBo,,,100")
  expect plan != with_draws(each("Bo,,,400\nCy,,,100", "Bo,,,100"))
}

test "a space that can't be seen around a heading changes nothing" {
  var headings: List<Text> = ["from", "percent", "rep", "draw"]
  rows = "0,5,,\n1000,6,Ann,400\n"
  plain = parse("{headings.join(",")}\n{rows}")

  at = each(0..4)
  space = each("\u{a0}", "\u{202f}", "\u{3000}")
  headings[at] = each("{headings[at]}{space}", "{space}{headings[at]}")
  expect parse("{headings.join(",")}\n{rows}") == plain
}

test "a note is ignored, and so is a column with no heading and nothing in it" {
  expect parse("\u{feff},from, ,NOTE,percent, \n,0,,for now,5,\u{a0}\n")
    == parse("from,percent\n0,5\n")
}

test "any other column is refused, even if it's empty" {
  (text, reason) = each(
    (
      "from,percent, Reps\n0,5,",
      `line 1: the column "Reps" isn't from, percent, rep, draw or note`,
    ),
    ("from,percent,x,x\n0,5,,", `line 1: the column "x" isn't from, percent, rep, draw or note`),
    ("from,percent,,\n0,5,,\n9,6,,Ann", "line 3: column 4 has no heading, so it must be empty"),
  )

  expect parse(text) fails InvalidCsv { reason }
}

test "a repeated column, or a cell with no column, is refused" {
  expect parse("from,percent,rep,Rep\u{a0}\n0,5,,") fails InvalidCsv {
    reason: "two columns have the same name, on line 1",
  }

  expect parse(each("from,percent\n0,5,Ann", "from,percent,rep\n0,5")) fails InvalidCsv {
    reason: "a row has a different number of cells than the header, on line 2",
  }
}

type Heading = from | percent | rep | draw | note | blank
type Slip = as_is | capitals | padded | plural | drop(at: u8) | insert(at: u8, letter: Char)
type ColumnAt = Int where 0 <= it <= 3

fn Heading.typed(self, slip: Slip) -> Text {
  word = if self is :blank { "" } else { Text(@name) }
  match slip {
    :as_is => word
    :capitals => word.upper_ascii()
    :padded => " {word}\u{a0}"
    :plural => "{word}s"
    :drop(at) => {
      cut = Int(at) % (word.size + 1)
      word[..cut] + word[min(cut + 1, word.size)..]
    }
    :insert(at, letter) => {
      cut = Int(at) % (word.size + 1)
      "{word[..cut]}{letter}{word[cut..]}".replace("\"", "\"\"")
    }
  }
}

test "whatever a column is headed, what's in it counts or is refused, unless it's a note" (
  at: ColumnAt,
  heading: Heading,
  slip: Slip,
) {
  var headings: List<Text> = ["from", "percent", "rep", "draw"]
  headings[at] = heading.typed(slip)
  if unicode.trim(headings[at]).lower_ascii() == "note" { return }

  // The two plans differ only in that column.
  var cells: List<Text> = ["10", "20", "30", "0"]
  start = "\"{headings.join("\",\"")}\"\n0,5,,\n"
  one = parse("{start}{cells.join(",")}\n") catch _ { return }
  cells[at] = "40"
  other = parse("{start}{cells.join(",")}\n") catch _ { return }
  expect one != other
}
