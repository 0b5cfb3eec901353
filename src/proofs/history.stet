part of history

// What `refunds.apply_all` does to each account holds of its sale's refunds in all months.
pub proof fn shares_add_up(
  accounts: Map<Text, Account>,
  credits: [Credit],
  earlier: [Adjustment],
  added: [Adjustment],
) {
  require are_up_to_date(accounts, credits, earlier)
  require every id, account in accounts {
    taken = account.taken_back.units + taken_from(added, id)
    taken <= account.credit.earned.units
      and if account.has_lost_its_share() and not has_figure(added, id) {
        taken == share_of(account.credit, account.refunded.units + asked_of(added, id))
      }
  }

  claim every _, account in accounts { loses_its_share(account.credit, earlier + added) }
}

// An account has all that a refund's due depends on, from every earlier month.
pub proof fn dues_carry_on(
  accounts: Map<Text, Account>,
  credits: [Credit],
  earlier: [Adjustment],
  added: [Adjustment],
) {
  require are_up_to_date(accounts, credits, earlier)
  require follow_from(accounts, added)
  require every each in added { accounts.get(each.refund.sale)?.credit == each.credit }
  claim if each_takes_its_due(earlier) { each_takes_its_due(earlier + added) }

  spec all = earlier + added
  prove every at in earlier.size..all.size {
    sale = all[at].refund.sale
    all[at].takes_its_due(asked_of(all[..at], sale), taken_from(all[..at], sale))
  } by {
    due_carries_on(accounts[all[at].refund.sale], earlier, added[..at - earlier.size], all[at])
  }
}

// An account forgets what was asked beyond the sale's amount, which changes no share.
proof fn due_carries_on(
  account: Account,
  earlier: [Adjustment],
  since: [Adjustment],
  next: Adjustment,
) {
  spec sale = next.refund.sale

  require account.refunded.units == min(asked_of(earlier, sale), next.credit.sale.amount.units)
  require next.takes_its_due(
    account.refunded.units + asked_of(since, sale),
    taken_from(earlier, sale) + taken_from(since, sale),
  )

  claim next.takes_its_due(asked_of(earlier + since, sale), taken_from(earlier + since, sale))
}

// A sale that has no account is left alone, and one that has an account is the only one with its
// id.
pub proof fn shares_stay_fair(
  accounts: Map<Text, Account>,
  credits: [Credit],
  earlier: [Adjustment],
  added: [Adjustment],
) {
  require every id: Text { credits.count(each => each.sale.id == id) <= 1 }
  require every each in added { accounts.has(each.refund.sale) }
  require every credit in credits {
    accounts.has(credit.sale.id) or loses_its_share(credit, earlier)
  }

  require every id, account in accounts {
    account.credit.sale.id == id
      and credits.has(account.credit)
      and loses_its_share(account.credit, earlier + added)
  }

  claim takes_back_fair_shares(credits, earlier + added)

  prove every credit in credits {
    if accounts.get(credit.sale.id) is some(account) { account.credit == credit }
  }
}
