// Tells new sales and refunds from those that have been imported before. Of those that arrive
// with an id, one stands: the first that is preferred, or else the first.

// An arrival that has the same id as `kept`, but says something else.
pub data Conflict<T> { kept: T, ignored: T }

pub data Arrivals<T> { fresh: List<T>, duplicates: Int, conflicts: List<Conflict<T>> }

// Whether `some_of` are in the order that they first arrived.
pub spec fn are_in_order<T: Exact + Equal>(arrived: [T], some_of: [T]) -> Bool {
  every i in 1..some_of.size {
    (arrived.find(some_of[i - 1]) else 0) < (arrived.find(some_of[i]) else 0)
  }
}

// `known` has what earlier months counted, by id. None of that is ever replaced.
pub fn sort_out<T: Equal + Copy>(
  known: Map<Text, T>,
  arrived: [T],
  id_of: fn(T) -> Text,
  is_preferred: fn(T) -> Bool,
) -> Arrivals<T> {
  claim every id: Text {
    result.fresh.count(each => id_of(each) == id)
      == if not known.has(id) and arrived.any(each => id_of(each) == id) { 1 } else { 0 }
  }

  claim every item in result.fresh { arrived.has(item) }
  claim result.fresh.size + result.duplicates + result.conflicts.size == arrived.size

  // If any with an id is preferred, so is the one that stands.
  claim every item in arrived {
    if is_preferred(item) and not known.has(id_of(item)) {
      result.fresh.any(each => id_of(each) == id_of(item) and is_preferred(each))
    }
  }

  // Each is the first of its kind with its id, and they stay in the order that they arrived.
  claim every item in result.fresh {
    if is_preferred(item) {
      arrived.first_where(each => id_of(each) == id_of(item) and is_preferred(each)) == item
    } else {
      arrived.first_where(each => id_of(each) == id_of(item)) == item
    }
  }

  claim are_in_order(arrived, result.fresh)

  preferred = first_preferred(arrived, id_of, is_preferred)
  var standing = Map<Text, T>(), fresh = List<T>(), duplicates = 0, conflicts = List<Conflict<T>>()
  for at, item in arrived {
    invariant every id: Text {
      standing.has(id)
        == (not known.has(id) and match preferred.get(id) {
          some(chosen) => arrived[..at].has(chosen)
          none => arrived[..at].any(each => id_of(each) == id)
        })
    }

    invariant every id: Text {
      fresh.count(each => id_of(each) == id) == if standing.has(id) { 1 } else { 0 }
    }

    invariant every kept in fresh {
      (preferred.get(id_of(kept)) else arrived.first_where(each => id_of(each) == id_of(kept)))
        == kept
    }

    invariant every kept in fresh { arrived.find(kept) is some(position) and position < at }

    match known.get(id_of(item)) else standing.get(id_of(item)) {
      some(kept) if kept == item => duplicates += 1
      some(kept) => conflicts.push(Conflict { kept, ignored: item })
      none => if preferred.get(id_of(item)) is some(kept) and kept != item {
        conflicts.push(Conflict { kept, ignored: item })
      } else {
        standing[id_of(item)] = item
        fresh.push(item)
      }
    }
  }

  Arrivals { fresh, duplicates, conflicts }
}

fn first_preferred<T: Equal + Copy>(
  arrived: [T],
  id_of: fn(T) -> Text,
  is_preferred: fn(T) -> Bool,
) -> Map<Text, T> {
  claim every id: Text {
    result.get(id) == arrived.first_where(each => id_of(each) == id and is_preferred(each))
  }

  var firsts = Map<Text, T>()
  for item in arrived {
    if is_preferred(item) and not firsts.has(id_of(item)) { firsts[id_of(item)] = item }
  }

  firsts
}
