// What a month's batches bring to its close.
import time { YearMonth }
import ./batches { Batch, Progress, Rows }
import ./book { Book }
import ./entries { Refund, Sale }
import ./failures { lost }

// A partial import, none of whose rows count.
pub data Excluded { batch: Int, progress: Progress, reason: Text }

pub data Intake {
  sales: List<Sale> = [],
  refunds: List<Refund> = [],
  excluded: List<Excluded> = [],
}

pub fn read_month(book: Book, month: YearMonth) -> Intake {
  claim if succeeds {
    any read_each(all) returned parts {
      result.is_joined_from(parts) and any batches.list(from, asked) returned listed {
        from == book and asked == month and listed == all
      }
    }
  }

  join(read_each(batches.list(book, month)))
}

fn read_batch(batch: Batch) -> Intake {
  // A completed batch brings all of its rows. Any other brings none, and is listed.
  claim if succeeds {
    any Batch.receipt(asked) returned receipt {
      asked == batch and match receipt {
        some(:completed(checksum)) => result.has_just_rows_of(batch, checksum)
        else => result.just_excludes(batch)
      }
    }
  }

  claim if succeeds { Batch.lost_file(batch) returned none }

  if batch.lost_file() is some(path) { fail lost(path) }
  match batch.receipt() {
    some(:completed(checksum)) => {
      Rows { sales, refunds } = take batch.rows(checksum)
      Intake { sales, refunds }
    }
    some(:rejected(reason)) => exclude(batch, reason)
    none => exclude(batch, "the importer died")
  }
}

spec fn Intake.has_just_rows_of(self, batch: Batch, checksum: Text) -> Bool {
  @excluded.is_empty()
    and any Batch.rows(from, expected) returned rows {
      from == batch and expected == checksum and rows.sales == @sales and rows.refunds == @refunds
    }
}

spec fn Intake.just_excludes(self, batch: Batch) -> Bool {
  @sales.is_empty() and @refunds.is_empty() and @excluded.map(each => each.batch) == [batch.number]
}

fn exclude(batch: Batch, reason: Str) -> Intake {
  Intake { excluded: [Excluded { batch: batch.number, progress: batch.progress(), reason }] }
}

fn read_each(all: [Batch]) -> List<Intake> {
  claim if succeeds {
    result.size == all.size and every i in 0..all.size {
      any read_batch(batch) returned part { batch == all[i] and part == result[i] }
    }
  }

  all.map(batch => read_batch(batch))
}

spec fn Intake.is_joined_from(self, parts: [Intake]) -> Bool {
  @sales == parts.flat_map(each => each.sales)
    and @refunds == parts.flat_map(each => each.refunds)
    and @excluded == parts.flat_map(each => each.excluded)
}

fn join(take parts: List<Intake>) -> Intake {
  claim result.is_joined_from(old parts)

  var whole = Intake {}
  for each in take parts {
    whole.sales.append(each.sales)
    whole.refunds.append(each.refunds)
    whole.excluded.append(each.excluded)
  }

  whole
}
