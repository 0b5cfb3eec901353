import ./entries { Entry }
import ./money { Amount, Money }
import ./plan_file

const january = YearMonth { year: 2027, month: 1 }

// Settles the months in turn, as the closer does.
fn settle_months(plan: Plan, months: [List<Entry>]) -> List<Settlement> {
  var settled = List<Settlement>()
  for at, entries in months {
    var sales = List<Sale>(), refunded = copy settled.last()?.held else []
    for entry in entries {
      match entry {
        :sale(each) => sales.push(each)
        :refund(each) => refunded.push(each)
      }
    }

    var ledger = Ledger.new(sales, refunded)
    for earlier in settled {
      for credit in earlier.credits { ledger.recall(:credit(credit)) }
      for adjustment in earlier.adjustments { ledger.recall(:adjustment(adjustment)) }
    }

    settled.push(ledger.settle(plan, january.plus_months(at) else panic("it's within range")))
  }

  settled
}

fn two_tiers() -> Plan { plan_file.parse("from,percent\n0,5\n100,10") }
fn sale(id: Str, amount: Amount) -> Entry { :sale(Sale { id, rep: "Ann", amount }) }
fn refund(id: Str, of: Str, amount: Amount) -> Entry { :refund(Refund { id, sale: of, amount }) }

fn taken_back(months: [List<Entry>]) -> List<List<Money>> {
  settle_months(two_tiers(), months).map(month => month.adjustments.map(each => each.taken_back))
}

test "a refund takes back at the rate that its sale earned, in any later month" {
  expect taken_back([
    [sale("S1", 100), sale("S2", 100)],
    [refund("R1", "S2", 60)],
    [refund("R1", "S2", 60), refund("R2", "S2", 60), refund("R3", "S1", 100)],
  ]) == [[], [6], [4, 5]]
}

test "a refund waits for its sale, and counts once" {
  early = refund("R1", "S1", 20)
  expect taken_back([[early], [early], [sale("S1", 100)], [early]]) == [[], [], [1], []]
}

test "a figure lasts while its refund is held, and later months know what it took back" {
  agreed = Entry.refund(Refund { id: "R1", sale: "S1", amount: 20, take_back: 3 })
  expect taken_back([
    [agreed],
    [],
    [sale("S1", 100), refund("R1", "S1", 20)],
    [agreed, refund("R2", "S1", 20)],
    [refund("R3", "S1", 60)],
  ]) == [[], [], [3], [1], [1]]
}

test "a refund's mistyped and corrected rows take back once, in any order and any months" {
  (mistyped, corrected) = (refund("R1", "SI", 20), refund("R1", "S1", 20))
  var months: List<List<Entry>> = [[sale("S1", 100)]]
  for _ in 0..5 {
    row = each(some(mistyped), some(corrected), none) else {
      months.push([])
      continue
    }

    months[months.size - 1].push(row)
  }

  months.push([corrected, mistyped])
  months.push([sale("SI", 100), mistyped, corrected])
  settled = settle_months(two_tiers(), months)
  expect settled.flat_map(month => month.adjustments).map(each => each.refund.sale) == ["S1"]
  expect settled[settled.size - 2].held.is_empty()
}

test "a history that counts a sale twice is refused" {
  credit = settle_months(two_tiers(), [[sale("S1", 1)]])[0].credits[0]
  var ledger = Ledger.new([credit.sale], [])
  ledger.recall(:credit(credit))
  expect ledger.recall(:credit(credit)) fails Inconsistent { id: "S1" }
}

type Few = Int where 0 <= it <= 3
type Step = sell(id: Few, amount: Amount) | give_back(id: Few, of: Few, amount: Amount) | close

test "over any months, each id counts once and no sale loses more than it earned" (
  plan: Plan,
  steps: List<Step>,
) {
  var months: List<List<Entry>> = [[]], first_seen = Map<Text, (Int, Money)>()
  var refund_ids = Set<Text>()
  for step in steps {
    now = months.size - 1
    match step {
      :sell(id, amount) => {
        months[now].push(sale("{id}", amount))
        _ = first_seen.get_or_insert("{id}", (now, amount))
      }
      :give_back(id, of, amount) => {
        months[now].push(refund("{id}", "{of}", amount))
        refund_ids.add("{id}")
      }
      :close => months.push([])
    }
  }

  settled = settle_months(plan, months)
  credits = settled.flat_map(month => month.credits)
  adjustments = settled.flat_map(month => month.adjustments)
  expect credits.map(each => each.sale.id) == first_seen.keys()
  for credit in credits {
    expect first_seen.get(credit.sale.id)
      == (january.months_until(credit.month), credit.sale.amount)
    own = adjustments.filter(each => each.refund.sale == credit.sale.id)
    lost = own.sum(each => each.taken_back)
    expect lost <= credit.earned
    if own.sum(each => i128(each.refund.amount.units)) >= credit.sale.amount.units {
      expect lost == credit.earned
    }
  }

  held = settled[settled.size - 1].held
  expect held.all(each => not first_seen.has(each.sale))
  expect (adjustments.map(each => each.refund.id) + held.map(each => each.id)).sorted()
    == refund_ids.keys().sorted()
}
