import ./entries { Sale }
import ./money { Amount }

fn sale(id: Str, amount: Amount) -> Sale { Sale { id, rep: "Ann", amount } }

test "the first sale with an id counts, and a later one that differs is a conflict" {
  known = Map.of([sale("old", 1)], each => (each.id, each))
  arrived = [sale("a", 2), sale("old", 1), sale("a", 3), sale("b", 4), sale("a", 2), sale("old", 5)]
  expect sort_out(known, arrived, each => each.id) == Arrivals {
    fresh: [sale("a", 2), sale("b", 4)],
    duplicates: 2,
    conflicts: [
      Conflict { first: sale("a", 2), ignored: sale("a", 3) },
      Conflict { first: sale("old", 1), ignored: sale("old", 5) },
    ],
  }
}
