import ./plan_file

const january = YearMonth { year: 2027, month: 1 }

fn earned(plan_rows: Str, amounts: [(Text, Money)]) -> List<Money> {
  sales = amounts.map(((rep, amount)) => Sale { id: "S", rep, amount })
  credit(plan_file.parse("from,percent\n{plan_rows}"), january, sales).map(each => each.earned)
}

test "a sale that crosses a threshold earns both rates, and each rep climbs alone" {
  expect earned("0,5\n100,10", [("Ann", 80), ("Bo", 80), ("Ann", 40), ("Ann", 10)]) == [4, 4, 3, 1]
}

test "small sales add up to the commission on their total" {
  expect earned("0,25", [("Ann", 0.01), ("Ann", 0.01), ("Ann", 0.01), ("Ann", 0.01)])
    == [0, 0.01, 0, 0]
}

test "the largest amounts don't overflow" {
  largest = Money.units(Int.max_value())
  expect earned("0,100", [("Ann", largest), ("Ann", largest)]) == [largest, largest]
}

test "each sale earns at its own rep's rates" {
  plan = plan_file.parse("rep,from,percent\n,0,5\nBo,0,6\nBo,100,10")
  sales = ["Ann", "Bo", "Ann", "Bo"].map(rep => Sale { id: "S", rep, amount: 100 })
  expect credit(plan, january, sales).map(each => each.earned) == [5, 6, 5, 10]
}
