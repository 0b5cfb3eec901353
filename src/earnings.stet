// What each of a month's sales earns.
import json { Json }
import time { YearMonth }
import ./entries { Sale }
import ./money { Money, Total }
import ./plan as plans { Plan }

// A sale that counts in `month`.
pub type Credit {
  pub readonly sale: Sale,
  pub readonly month: YearMonth,
  pub readonly earned: Money,
}
  claim 0 <= @earned <= @sale.amount

pub Credit is Json

// Each sale earns what it adds to its rep's commission, so no cent is lost to rounding.
pub fn credit(plan: Plan, month: YearMonth, sales: [Sale]) -> List<Credit> {
  claim result.size == sales.size
  claim every i in 0..sales.size { result[i].sale == sales[i] and result[i].month == month }
  claim every rep: Text {
    earned_by(result, rep) == plan.owed_on(rep, sold_by(sales, rep))
  }

  claim every i in 0..sales.size {
    result[i].earned.units == added_by(plan, sales[..i], sales[i])
  }

  var volumes = Map<Text, Total>(), credits = List<Credit>()
  prove every rep: Text { plan.owed_on(rep, 0) == 0 } by { plans.selling_more(plan, rep, 0, 0) }
  for at, sale in sales {
    invariant credits.size == at
    invariant every i in 0..at { credits[i].sale == sales[i] and credits[i].month == month }
    invariant every i in 0..at {
      credits[i].earned.units == added_by(plan, sales[..i], sales[i])
    }

    invariant every rep: Text { (volumes.get(rep) else 0) == sold_by(sales[..at], rep) }
    invariant every rep: Text {
      earned_by(credits, rep) == plan.owed_on(rep, volumes.get(rep) else 0)
    }

    before = volumes.get(sale.rep) else 0
    after = before + sale.amount.units
    proof plans.selling_more(plan, sale.rep, before, sale.amount.units)
    earned = Money.units(Int(plan.commission(sale.rep, after) - plan.commission(sale.rep, before)))
    credits.push(Credit { sale, month, earned })
    volumes[sale.rep] = after
  }

  credits
}

pub spec fn added_by(plan: Plan, earlier: [Sale], sale: Sale) -> Int {
  volume = sold_by(earlier, sale.rep)
  plan.owed_on(sale.rep, volume + sale.amount.units) - plan.owed_on(sale.rep, volume)
}

pub spec fn sold_by(sales: [Sale], rep: Text) -> Int {
  sales.sum(sale => if sale.rep == rep { sale.amount.units } else { 0 })
}

pub spec fn earned_by(credits: [Credit], rep: Text) -> Int {
  credits.sum(each => if each.sale.rep == rep { each.earned.units } else { 0 })
}
