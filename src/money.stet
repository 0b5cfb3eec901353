// Amounts of money, in a single currency with two decimal places.

pub type Money = Decimal(2)

// What a sale or a refund is for.
pub type Amount = Money where it > 0

// A sum of amounts, in cents. It is wide enough that no accepted import can overflow a close.
pub type Total = i128

// Reads digits with an optional decimal point. Exponents are refused, since a spreadsheet writes
// one only after it has rounded the number.
pub fn read_decimal<D: Decimal>(text: Str) -> D? {
  if not text.bytes.all(byte => byte.is_digit() or byte == '.') { return none }
  D.read(text)
}

// Where a point separates thousands, 10.000 is ten thousand.
pub data Ambiguous {}

pub Ambiguous is Shown {
  fn text(self) -> Text {
    "has three digits after its point: for 10.000, write 10000 or 10.00"
  }
}

// Reads money that a person wrote. Returns none if it isn't a number in whole cents.
pub fn read_money(text: Str) -> Money? {
  if text.cut('.') is (_, some(places))
      and places.size == 3
      and places.parse_digits(10) is not none {
    fail Ambiguous {}
  }

  read_decimal<Money>(text)
}

pub fn total_text(cents: Total) -> Text {
  sign = if cents < 0 { "-" } else { "" }
  "{sign}{cents.abs() / 100}.{Int(cents.abs() % 100).zero_pad(2)}"
}

expect read_decimal<Money>("12.5") == Money.units(1250)
expect read_decimal<Money>(each("", ".", "-1", "1e3", "1,000", "0.001")) is none
expect read_decimal<Money>("92233720368547758.08") is none
expect read_money(each("10.000", "0.000", "1.005", ".500")) fails Ambiguous {}
expect total_text(-5) == "-0.05"
expect total_text(i128(Int.max_value()) * 10) == "922337203685477580.70"

test "a total prints as the same amount of Money does" (cents: Int) {
  expect total_text(cents) == "{Money.units(cents)}"
}
