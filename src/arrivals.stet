// Tells new sales and refunds from those that have been imported before. The first to arrive with
// an id is the one that counts.

// A later arrival that has the same id as `first`, but says something else.
pub data Conflict<T> { first: T, ignored: T }

pub data Arrivals<T> { fresh: List<T>, duplicates: Int, conflicts: List<Conflict<T>> }

// `known` has what earlier months counted, by id.
pub fn sort_out<T: Equal + Copy>(
  known: Map<Text, T>,
  arrived: [T],
  id_of: fn(T) -> Text,
) -> Arrivals<T> {
  claim every id: Text {
    result.fresh.count(each => id_of(each) == id)
      == if not known.has(id) and arrived.any(each => id_of(each) == id) { 1 } else { 0 }
  }

  claim every item in result.fresh { arrived.has(item) }
  claim result.fresh.size + result.duplicates + result.conflicts.size == arrived.size

  // Each is the first to arrive with its id, and they stay in the order that they arrived.
  claim every item in result.fresh {
    arrived.first_where(each => id_of(each) == id_of(item)) == item
  }

  claim every i in 1..result.fresh.size {
    (arrived.find(result.fresh[i - 1]) else 0) < (arrived.find(result.fresh[i]) else 0)
  }

  var firsts = Map<Text, T>(), fresh = List<T>(), duplicates = 0, conflicts = List<Conflict<T>>()
  for at, item in arrived {
    invariant every id: Text {
      firsts.has(id) == (not known.has(id) and arrived[..at].any(each => id_of(each) == id))
    }

    invariant every id: Text {
      fresh.count(each => id_of(each) == id) == if firsts.has(id) { 1 } else { 0 }
    }

    invariant every each in fresh { arrived.has(each) }
    invariant every kept in fresh {
      arrived.first_where(each => id_of(each) == id_of(kept)) == kept
    }

    invariant every kept in fresh { arrived.find(kept) is some(position) and position < at }
    invariant every i in 1..fresh.size {
      (arrived.find(fresh[i - 1]) else 0) < (arrived.find(fresh[i]) else 0)
    }

    invariant fresh.size + duplicates + conflicts.size == at

    match known.get(id_of(item)) else firsts.get(id_of(item)) {
      none => {
        firsts[id_of(item)] = item
        fresh.push(item)
      }
      some(first) if first == item => duplicates += 1
      some(first) => conflicts.push(Conflict { first, ignored: item })
    }
  }

  Arrivals { fresh, duplicates, conflicts }
}
