import ./entries { Sale }
import ./money { Amount }

fn sale(id: Str, amount: Amount) -> Sale { Sale { id, rep: "Ann", amount } }

test "the first sale with an id counts, and a later one that differs is a conflict" {
  known = Map.of([sale("old", 1)], each => (each.id, each))
  arrived = [sale("a", 2), sale("old", 1), sale("a", 3), sale("b", 4), sale("a", 2), sale("old", 5)]
  expect sort_out(known, arrived, each => each.id, _ => false) == Arrivals {
    fresh: [sale("a", 2), sale("b", 4)],
    duplicates: 2,
    conflicts: [
      Conflict { kept: sale("a", 2), ignored: sale("a", 3) },
      Conflict { kept: sale("old", 1), ignored: sale("old", 5) },
    ],
  }
}

test "the first that is preferred stands in its own place, unless its id is known" {
  known = Map.of([sale("old", 1)], each => (each.id, each))
  (wrong, right, late) = (sale("a", 1), sale("a", 10), sale("a", 20))
  arrived = [wrong, sale("old", 10), sale("b", 2), wrong, right, late, right]
  expect sort_out(known, arrived, each => each.id, each => each.amount >= 10) == Arrivals {
    fresh: [sale("b", 2), right],
    duplicates: 1,
    conflicts: [
      Conflict { kept: right, ignored: wrong },
      Conflict { kept: sale("old", 1), ignored: sale("old", 10) },
      Conflict { kept: right, ignored: wrong },
      Conflict { kept: right, ignored: late },
    ],
  }
}
