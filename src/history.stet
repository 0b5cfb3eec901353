// The rules that span months. They are about the credits and adjustments of all closed months
// together, and `Ledger.settle` is proved to keep them when it adds a month.
import ./earnings { Credit }
import ./refunds { Account, Adjustment, asked_of, follow_from, has_figure, share_of, taken_from }

part proofs/history

pub spec fn is_sound(credits: [Credit], adjustments: [Adjustment]) -> Bool {
  counts_no_id_twice(credits, adjustments)
    and charges_the_named_sales(credits, adjustments)
    and takes_back_fair_shares(credits, adjustments)
    and each_takes_its_due(adjustments)
}

pub proof fn a_new_book_is_sound() { claim is_sound([], []) }

pub spec fn counts_no_id_twice(credits: [Credit], adjustments: [Adjustment]) -> Bool {
  every id: Text {
    credits.count(each => each.sale.id == id) <= 1
      and adjustments.count(each => each.refund.id == id) <= 1
  }
}

pub spec fn charges_the_named_sales(credits: [Credit], adjustments: [Adjustment]) -> Bool {
  every each in adjustments {
    credits.has(each.credit) and each.credit.sale.id == each.refund.sale
  }
}

pub spec fn takes_back_fair_shares(credits: [Credit], adjustments: [Adjustment]) -> Bool {
  every credit in credits { loses_its_share(credit, adjustments) }
}

pub spec fn loses_its_share(credit: Credit, adjustments: [Adjustment]) -> Bool {
  taken = taken_from(adjustments, credit.sale.id)
  share = share_of(credit, asked_of(adjustments, credit.sale.id))
  taken <= credit.earned.units and (has_figure(adjustments, credit.sale.id) or taken == share)
}

pub spec fn each_takes_its_due(adjustments: [Adjustment]) -> Bool {
  every at, each in adjustments {
    (earlier, sale) = (adjustments[..at], each.refund.sale)
    each.takes_its_due(asked_of(earlier, sale), taken_from(earlier, sale))
  }
}

// A rep pays no more for a refund than was agreed. If nothing was, they pay no more than its own
// amount earned, rounded up. So what one refund waives, no other takes back.
pub proof fn no_refund_pays_for_another(credits: [Credit], adjustments: [Adjustment]) {
  require is_sound(credits, adjustments)
  claim every each in adjustments {
    match each.refund.take_back {
      some(agreed) => each.taken_back <= agreed
      none => (each.taken_back.units - 1) * each.credit.sale.amount.units
        < each.credit.earned.units * each.refund.amount.units
    }
  }
}

// Each account is for one of these credits, and has had just these adjustments.
pub spec fn are_up_to_date(
  accounts: Map<Text, Account>,
  credits: [Credit],
  adjustments: [Adjustment],
) -> Bool {
  every id, account in accounts {
    account.credit.sale.id == id
      and credits.has(account.credit)
      and account.taken_back.units == taken_from(adjustments, id)
      and account.refunded.units == min(asked_of(adjustments, id), account.credit.sale.amount.units)
      and (has_figure(adjustments, id) or account.has_lost_its_share())
  }
}
