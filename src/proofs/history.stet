part of history

// What `refunds.apply_all` does to each account holds of its sale's refunds in all months.
pub proof fn shares_add_up(
  accounts: Map<Text, Account>,
  credits: [Credit],
  earlier: [Adjustment],
  added: [Adjustment],
) {
  require are_up_to_date(accounts, credits, earlier)
  require every id, account in accounts {
    taken = account.taken_back.units + taken_from(added, id)
    taken <= account.credit.earned.units
      and taken == share_of(account.credit, account.refunded.units + asked_of(added, id))
  }

  claim every _, account in accounts { loses_its_share(account.credit, earlier + added) }
}

// A sale that has no account is left alone, and one that has an account is the only one with its
// id.
pub proof fn shares_stay_fair(
  accounts: Map<Text, Account>,
  credits: [Credit],
  earlier: [Adjustment],
  added: [Adjustment],
) {
  require every id: Text { credits.count(each => each.sale.id == id) <= 1 }
  require every each in added { accounts.has(each.refund.sale) }
  require every credit in credits {
    accounts.has(credit.sale.id) or loses_its_share(credit, earlier)
  }

  require every id, account in accounts {
    account.credit.sale.id == id
      and credits.has(account.credit)
      and loses_its_share(account.credit, earlier + added)
  }

  claim takes_back_fair_shares(credits, earlier + added)

  prove every credit in credits {
    if accounts.get(credit.sale.id) is some(account) { account.credit == credit }
  }
}
