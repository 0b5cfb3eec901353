// What refunds take back from the commission that their sales earned.
import ./earnings { Credit }
import ./entries { Refund }
import ./money { Money }

// A sale, and what has been refunded of it in all months so far.
pub type Account {
  pub readonly credit: Credit,
  pub readonly refunded: Money = 0,
  pub readonly taken_back: Money = 0,
}
  claim 0 <= @refunded <= @credit.sale.amount
  claim 0 <= @taken_back <= @credit.earned

// `applied` is less than the refund's amount if less than that was left of the sale.
pub data Adjustment { refund: Refund, credit: Credit, applied: Money, taken_back: Money }

// A refund is held while its sale is unknown, since that sale's import may have to be run again.
pub data Outcome { adjustments: List<Adjustment>, held: List<Refund> }

pub fn Account.new(credit: Credit) -> Account { Account { credit } }

pub spec fn Account.has_lost_its_share(self) -> Bool {
  @taken_back.units == share_of(@credit, @refunded.units)
}

pub fn Account.apply(edit self, refund: Refund) -> Adjustment {
  claim @credit == old @credit and result.credit == @credit and result.refund == refund
  claim result.applied == min(refund.amount, @credit.sale.amount - old @refunded)
  claim @refunded == old @refunded + result.applied
  claim @taken_back == old @taken_back + result.taken_back and result.taken_back >= 0
  claim result.takes_its_due((old @refunded).units, (old @taken_back).units)
  claim if (old self).has_lost_its_share() and refund.take_back is none { @has_lost_its_share() }

  applied = min(refund.amount, @credit.sale.amount - @refunded)

  // The share is of the running total, so rounding doesn't add up over several refunds.
  share = earned_on(@credit, @refunded + applied) - earned_on(@credit, @refunded)

  // Whatever was agreed for this refund or an earlier one, a sale loses no more than it earned.
  taken_back = min(refund.take_back else share, @credit.earned - @taken_back)
  @refunded += applied
  @taken_back += taken_back
  Adjustment { refund, credit: @credit, applied, taken_back }
}

// The commission on a part of a sale, rounded down.
fn earned_on(credit: Credit, part: Money) -> Money {
  Money.units(Int(i128(credit.earned.units) * part.units / credit.sale.amount.units))
}

// `accounts` has the sales by id.
pub fn apply_all(take accounts: Map<Text, Account>, refunds: [Refund]) -> Outcome {
  claim result.held == refunds.filter(refund => not (old accounts).has(refund.sale))
  claim result.adjustments.map(each => each.refund)
    == refunds.filter(refund => (old accounts).has(refund.sale))
  claim every id: Text {
    result.adjustments.count(each => each.refund.id == id)
        + result.held.count(each => each.id == id)
      == refunds.count(each => each.id == id)
  }

  claim every each in result.adjustments { each.taken_back >= 0 }
  claim every id, account in old accounts {
    account.taken_back.units + taken_from(result.adjustments, id) <= account.credit.earned.units
  }

  claim every each in result.adjustments {
    (old accounts).get(each.refund.sale)?.credit == each.credit
  }

  claim every id, account in old accounts {
    if account.has_lost_its_share() and not has_figure(result.adjustments, id) {
      account.taken_back.units + taken_from(result.adjustments, id)
        == share_of(account.credit, account.refunded.units + asked_of(result.adjustments, id))
    }
  }

  claim follow_from(old accounts, result.adjustments)

  spec before = accounts
  var adjustments = List<Adjustment>(), held = List<Refund>()
  for at, refund in refunds {
    invariant every id: Text { accounts.has(id) == before.has(id) }
    invariant held == refunds[..at].filter(each => not before.has(each.sale))
    invariant adjustments.map(each => each.refund)
      == refunds[..at].filter(each => before.has(each.sale))
    invariant every id: Text {
      adjustments.count(each => each.refund.id == id) + held.count(each => each.id == id)
        == refunds[..at].count(each => each.id == id)
    }

    invariant every each in adjustments { each.taken_back >= 0 }
    invariant every id, was in before {
      accounts[id].credit == was.credit
        and accounts[id].taken_back.units == was.taken_back.units + taken_from(adjustments, id)
    }

    invariant every each in adjustments { before.get(each.refund.sale)?.credit == each.credit }
    invariant every id, was in before {
      accounts[id].refunded.units
        == min(was.refunded.units + asked_of(adjustments, id), was.credit.sale.amount.units)
    }

    invariant every id, was in before {
      if was.has_lost_its_share() and not has_figure(adjustments, id) {
        accounts[id].has_lost_its_share()
      }
    }

    invariant follow_from(before, adjustments)

    if edit accounts.get(refund.sale) is some(account) {
      adjustments.push(account.apply(refund))
    } else {
      held.push(refund)
    }
  }

  Outcome { adjustments, held }
}

pub spec fn taken_from(adjustments: [Adjustment], sale: Text) -> Int {
  adjustments.sum(each => if each.refund.sale == sale { each.taken_back.units } else { 0 })
}

pub spec fn asked_of(adjustments: [Adjustment], sale: Text) -> Int {
  adjustments.sum(each => if each.refund.sale == sale { each.refund.amount.units } else { 0 })
}

pub spec fn has_figure(adjustments: [Adjustment], sale: Text) -> Bool {
  adjustments.any(each => each.refund.sale == sale and each.refund.take_back is not none)
}

// Each takes its due, after what its account began with and the adjustments before it.
pub spec fn follow_from(accounts: Map<Text, Account>, adjustments: [Adjustment]) -> Bool {
  every at, each in adjustments {
    accounts.get(each.refund.sale) is some(account)
      and each.takes_its_due(
        account.refunded.units + asked_of(adjustments[..at], each.refund.sale),
        account.taken_back.units + taken_from(adjustments[..at], each.refund.sale),
      )
  }
}

// The sale's earlier refunds were for `asked` cents, and took back `taken`.
pub spec fn Adjustment.takes_its_due(self, asked: Int, taken: Int) -> Bool {
  due = match @refund.take_back {
    some(figure) => figure.units
    none => share_of(@credit, asked + @refund.amount.units) - share_of(@credit, asked)
  }

  taken + @taken_back.units == min(taken + due, @credit.earned.units)
}

// What refunds of `asked` cents, all together, take back from a sale if none has a figure.
pub spec fn share_of(credit: Credit, asked: Int) -> Int {
  sold = credit.sale.amount.units
  credit.earned.units * min(asked, sold) / sold
}
