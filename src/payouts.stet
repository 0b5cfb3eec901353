// What each rep is paid for a month, and the debt that they carry into the next.
import json { Json }
import ./money { Total }
import ./plan as plans { Plan }
import ./statements { Statement }

pub type Debt = Total where it >= 0

pub data Payout {
  rep: Text,
  commission: Total,
  taken_back: Total,
  owed_before: Debt,
  draw: Total,
  pay: Total,
  owed_after: Debt,
}

Payout is Json { is_saved = true }

// Returns a payout for each rep with a statement, a draw or a debt, in order of name. `previous`
// has the payouts of the month before.
pub fn work_out(plan: Plan, by_rep: Map<Text, Statement>, previous: [Payout]) -> List<Payout> {
  debts = debts_after(previous)
  reps = Set.of(by_rep.keys() + plan.draws.keys() + debts.keys()).keys().sorted()
  reps.map(rep => {
    draw = plan.draws.get(rep)?.units else 0
    pay_out(rep, by_rep.get(rep) else Statement {}, debts.get(rep) else 0, draw)
  })
}

fn pay_out(rep: Text, statement: Statement, owed_before: Debt, draw: Total) -> Payout {
  pay = max(statement.net() - owed_before, draw)
  Payout {
    rep,
    commission: statement.commission,
    taken_back: statement.taken_back,
    owed_before,
    draw,
    pay,
    owed_after: owed_before + pay - statement.net(),
  }
}

fn debts_after(payouts: [Payout]) -> Map<Text, Debt> {
  var debts = Map<Text, Debt>()
  for payout in payouts {
    if payout.owed_after > 0 { debts.get_or_insert(payout.rep, 0) += payout.owed_after }
  }

  debts
}
