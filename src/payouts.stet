// What each rep is paid for a month, and the debt that they carry into the next.
import json { Json }
import ./money { Total }
import ./plan as plans { Plan }
import ./statements { Statement, statement_of }

pub type Debt = Total where it >= 0

pub data Payout {
  rep: Text,
  commission: Total,
  taken_back: Total,
  owed_before: Debt,
  draw: Total,
  pay: Total,
  owed_after: Debt,
}

Payout is Json { is_saved = true }

spec fn paid_to(payouts: [Payout], rep: Text) -> Int {
  payouts.sum(each => if each.rep == rep { each.pay } else { 0 })
}

spec fn net_of(payouts: [Payout], rep: Text) -> Int {
  payouts.sum(each => if each.rep == rep { each.commission - each.taken_back } else { 0 })
}

spec fn owed_by(latest: [Payout], rep: Text) -> Int {
  latest.sum(each => if each.rep == rep { each.owed_after } else { 0 })
}

// Over `all` months, each rep's pay is their net plus what they owe after the latest.
spec fn balances(all: [Payout], latest: [Payout]) -> Bool {
  every rep: Text { paid_to(all, rep) == net_of(all, rep) + owed_by(latest, rep) }
}

pub proof fn a_new_book_balances() { claim balances([], []) }

// Returns a payout for each rep with a statement, a draw or a debt, in order of name. `previous`
// is from the latest earlier month that has payouts, which needn't be the month before.
pub fn work_out(plan: Plan, by_rep: Map<Text, Statement>, previous: [Payout]) -> List<Payout> {
  // No debt is lost, and none is recovered twice.
  claim every earlier: List<Payout> {
    if balances(earlier, previous) { balances(earlier + result, result) }
  }

  claim every rep: Text {
    is_due = by_rep.has(rep) or plan.draws.has(rep) or owed_by(previous, rep) > 0
    result.count(each => each.rep == rep) == if is_due { 1 } else { 0 }
  }

  claim every each in result {
    each.commission == statement_of(by_rep, each.rep).commission
      and each.taken_back == statement_of(by_rep, each.rep).taken_back
      and each.owed_before == owed_by(previous, each.rep)
      and each.draw == (plan.draws.get(each.rep)?.units else 0)
  }

  claim every each in result {
    net = each.commission - each.taken_back
    each.pay == max(net - each.owed_before, each.draw)
      and each.owed_after == each.owed_before + each.pay - net
  }

  // Nobody has to hand money back, and nobody who still owes gets more than their draw.
  claim every each in result {
    each.pay >= 0 and (each.owed_after == 0 or each.pay == each.draw)
  }

  debts = debts_after(previous)
  reps = sorted_once(by_rep.keys() + plan.draws.keys() + debts.keys())
  prove every rep: Text {
    reps.has(rep) == (by_rep.has(rep) or plan.draws.has(rep) or debts.has(rep))
  }

  var paid = List<Payout>()
  for at, rep in reps {
    invariant every name: Text {
      paid.count(each => each.rep == name) == if reps[..at].has(name) { 1 } else { 0 }
    }

    invariant every name: Text {
      carried = if reps[..at].has(name) { owed_by(previous, name) } else { 0 }
      paid_to(paid, name) + carried == net_of(paid, name) + owed_by(paid, name)
    }

    prove not reps[..at].has(rep)
    draw = plan.draws.get(rep)?.units else 0
    paid.push(pay_out(rep, by_rep.get(rep) else Statement {}, debts.get(rep) else 0, draw))
  }

  paid
}

fn pay_out(rep: Text, statement: Statement, owed_before: Debt, draw: Total) -> Payout {
  pay = max(statement.net() - owed_before, draw)
  Payout {
    rep,
    commission: statement.commission,
    taken_back: statement.taken_back,
    owed_before,
    draw,
    pay,
    owed_after: owed_before + pay - statement.net(),
  }
}

fn debts_after(payouts: [Payout]) -> Map<Text, Debt> {
  claim every rep: Text { (result.get(rep) else 0) == owed_by(payouts, rep) }
  claim every _, debt in result { debt > 0 }

  var debts = Map<Text, Debt>()
  for payout in payouts {
    invariant every _, debt in debts { debt > 0 }

    if payout.owed_after > 0 { debts.get_or_insert(payout.rep, 0) += payout.owed_after }
  }

  debts
}

fn sorted_once(names: [Text]) -> List<Text> {
  claim every name: Text { result.has(name) == names.has(name) }
  claim result.all_distinct(name => name)

  Set.of(names).keys().sorted()
}
