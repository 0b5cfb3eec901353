part of ledger

// Among a month's refunds, having an account is the same as having a sale that has counted.
spec fn are_for_counted_sales(
  accounts: Map<Text, Account>,
  arrived: [Refund],
  credits: [Credit],
) -> Bool {
  every refund in arrived {
    accounts.has(refund.sale) == credits.any(credit => credit.sale.id == refund.sale)
  }
}

// With the month's new sales added, there's an up-to-date account for each sale that it names.
proof fn accounts_are_ready(ledger: Ledger, credits: [Credit], accounts: Map<Text, Account>) {
  spec counted = credits_in(ledger.past)
  spec applied = adjustments_in(ledger.past)

  require every each in credits {
    ledger.sale_ids.has(each.sale.id) and not ledger.accounts.has(each.sale.id)
  }

  require every id, account in ledger.accounts { accounts.get(id) == account }
  require every each in credits { accounts.get(each.sale.id) == Account.new(each) }
  require every id, account in accounts {
    ledger.accounts.has(id) or (account.credit.sale.id == id and credits.has(account.credit))
  }

  claim history.are_up_to_date(accounts, counted + credits, applied)
  claim are_for_counted_sales(accounts, ledger.refunds, counted + credits)
}

// Adding credits and applying refunds, all with new ids, keeps the rules that span months.
proof fn history_carries_on(
  counted: [Credit],
  applied: [Adjustment],
  credits: [Credit],
  accounts: Map<Text, Account>,
  fresh: [Refund],
  outcome: Outcome,
) {
  spec all_credits = counted + credits
  spec all_adjustments = applied + outcome.adjustments

  require every id: Text {
    credits.count(each => each.sale.id == id)
      <= if counted.any(each => each.sale.id == id) { 0 } else { 1 }
  }

  require every id: Text {
    fresh.count(each => each.id == id)
      <= if applied.any(each => each.refund.id == id) { 0 } else { 1 }
  }

  require every each in credits { accounts.get(each.sale.id) == Account.new(each) }
  require history.are_up_to_date(accounts, all_credits, applied)
  require outcome == refunds.apply_all(accounts, fresh)

  claim every _, account in accounts { history.loses_its_share(account.credit, all_adjustments) }
  claim if history.is_sound(counted, applied) { history.is_sound(all_credits, all_adjustments) }

  history.shares_add_up(accounts, all_credits, applied, outcome.adjustments)
  history.dues_carry_on(accounts, all_credits, applied, outcome.adjustments)
  if history.is_sound(counted, applied) {
    history.shares_stay_fair(accounts, all_credits, applied, outcome.adjustments)
  }
}

// Of the rows that stand, just those whose sale has counted are applied, and they keep their order.
proof fn right_refunds_stand(
  ledger: Ledger,
  credits: [Credit],
  accounts: Map<Text, Account>,
  fresh: [Refund],
  outcome: Outcome,
) {
  spec arrived = ledger.refunds
  spec all_credits = credits_in(ledger.past) + credits

  require are_for_counted_sales(accounts, arrived, all_credits)
  require are_in_order(arrived, fresh)
  require every each in fresh {
    if accounts.has(each.sale) {
      arrived.first_where(refund => refund.id == each.id and accounts.has(refund.sale)) == each
    }
  }

  require outcome == refunds.apply_all(accounts, fresh)

  claim every each in outcome.held { fresh.has(each) }
  claim every each in outcome.adjustments {
    fresh.has(each.refund) and accounts.has(each.refund.sale)
  }

  claim every each in fresh {
    if accounts.has(each.sale) { outcome.adjustments.any(made => made.refund == each) }
  }

  claim are_in_order(arrived, outcome.adjustments.map(each => each.refund))
  claim every each in outcome.adjustments {
    arrived.first_where(refund => {
      refund.id == each.refund.id and all_credits.any(credit => credit.sale.id == refund.sale)
    }) == each.refund
  }

  adjustments_keep_order(arrived, fresh, accounts, outcome.adjustments)
}

// Leaving out the refunds that are held keeps the others in their order of arrival.
proof fn adjustments_keep_order(
  arrived: [Refund],
  fresh: [Refund],
  accounts: Map<Text, Account>,
  adjustments: [Adjustment],
) {
  require are_in_order(arrived, fresh)
  require adjustments.map(each => each.refund) == fresh.filter(refund => accounts.has(refund.sale))
  claim are_in_order(arrived, adjustments.map(each => each.refund))
}
