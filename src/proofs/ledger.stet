part of ledger

// Leaving out the refunds that are held keeps the others in their order of arrival.
proof fn adjustments_keep_order(
  arrived: [Refund],
  fresh: [Refund],
  accounts: Map<Text, Account>,
  adjustments: [Adjustment],
) {
  require are_in_order(arrived, fresh)
  require adjustments.map(each => each.refund) == fresh.filter(refund => accounts.has(refund.sale))
  claim are_in_order(arrived, adjustments.map(each => each.refund))
}

// Among a month's refunds, having an account is the same as having a sale that has counted.
proof fn first_counted_stands(
  arrived: [Refund],
  fresh: [Refund],
  credits: [Credit],
  accounts: Map<Text, Account>,
  adjustments: [Adjustment],
) {
  require every refund in arrived {
    accounts.has(refund.sale) == credits.any(credit => credit.sale.id == refund.sale)
  }

  require every each in adjustments { fresh.has(each.refund) and accounts.has(each.refund.sale) }
  require every each in fresh {
    if accounts.has(each.sale) {
      arrived.first_where(refund => refund.id == each.id and accounts.has(refund.sale)) == each
    }
  }

  claim every each in adjustments {
    arrived.first_where(refund => {
      refund.id == each.refund.id and credits.any(credit => credit.sale.id == refund.sale)
    }) == each.refund
  }
}
