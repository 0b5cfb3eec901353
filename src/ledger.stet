// Settles one month against what earlier months counted.
import json { Json }
import time { YearMonth }
import ./arrivals { Conflict }
import ./earnings { Credit, earned_by, sold_by }
import ./entries { Refund, Sale }
import ./plan as plans { Plan }
import ./refunds { Account, Adjustment, taken_from }

// What a closed month passes on to the months after it.
pub type Posting = credit(Credit) | adjustment(Adjustment)
pub Posting is Json { is_saved = true }

// The postings of earlier months don't fit together.
pub data Inconsistent { id: Text }

pub data Settlement {
  credits: List<Credit>,
  adjustments: List<Adjustment>,
  held: List<Refund>,
  duplicates: Int,
  sale_conflicts: List<Conflict<Sale>>,
  refund_conflicts: List<Conflict<Refund>>,
}

// A month's sales and refunds, in order of arrival. Of earlier months it keeps only what concerns
// their ids, so a close needs no more memory as the years go by.
pub type Ledger {
  sales: List<Sale>,
  refunds: List<Refund>,
  sale_ids: Set<Text>,
  refund_ids: Set<Text>,
  earlier_sales: Map<Text, Sale> = Map(),
  earlier_refunds: Map<Text, Refund> = Map(),
  accounts: Map<Text, Account> = Map(),
}
  claim every id: Text { @accounts.has(id) == @earlier_sales.has(id) }
  claim every id, account in @accounts { account.credit.sale.id == id }

// `refunds` begins with those that the month before held.
pub fn Ledger.new(take sales: List<Sale>, take refunds: List<Refund>) -> Ledger {
  sale_ids = Set.of(sales.map(sale => sale.id) + refunds.map(refund => refund.sale))
  refund_ids = Set.of(refunds.map(refund => refund.id))
  Ledger { sales, refunds, sale_ids, refund_ids }
}

// Call this with every posting of every earlier month, oldest first.
pub fn Ledger.recall(edit self, posting: Posting) {
  match posting {
    :credit(credit) => {
      id = credit.sale.id
      if not @sale_ids.has(id) { return }
      if @accounts.has(id) { fail Inconsistent { id } }
      @earlier_sales[id] = credit.sale
      @accounts[id] = Account.new(credit)
    }
    :adjustment(adjustment) => {
      refund = adjustment.refund
      if @refund_ids.has(refund.id) { @earlier_refunds[refund.id] = refund }
      if not @sale_ids.has(refund.sale) { return }
      edit account = @accounts.get(refund.sale) else fail Inconsistent { id: refund.id }
      if account.apply(refund) != adjustment { fail Inconsistent { id: refund.id } }
    }
  }
}

// Sales come before refunds, so it doesn't matter which of the two was imported first.
pub fn Ledger.settle(self, plan: Plan, month: YearMonth) -> Settlement {
  // A sale counts once, unless an earlier month has counted it.
  claim every id: Text {
    result.credits.count(each => each.sale.id == id)
      == if not @earlier_sales.has(id) and @sales.any(sale => sale.id == id) { 1 } else { 0 }
  }

  // The first to arrive with an id is the one that stands, and sales keep their order.
  claim every each in result.credits {
    @sales.first_where(sale => sale.id == each.sale.id) == each.sale and each.month == month
  }

  claim every i in 1..result.credits.size {
    (@sales.find(result.credits[i - 1].sale) else 0) < (@sales.find(result.credits[i].sale) else 0)
  }

  claim every each in result.adjustments {
    @refunds.first_where(refund => refund.id == each.refund.id) == each.refund
  }

  claim every each in result.held { @refunds.first_where(refund => refund.id == each.id) == each }

  claim every rep: Text {
    earned_by(result.credits, rep)
      == plan.owed_on(sold_by(result.credits.map(each => each.sale), rep))
  }

  // A refund is applied or held once, unless an earlier month has applied it.
  claim every id: Text {
    result.adjustments.count(each => each.refund.id == id)
        + result.held.count(each => each.id == id)
      == if not @earlier_refunds.has(id) and @refunds.any(refund => refund.id == id) {
        1
      } else {
        0
      }
  }

  // A refund is charged to the sale that it names, and is held only if there's no such sale.
  claim every each in result.adjustments {
    each.credit.sale.id == each.refund.sale
      and (@accounts.get(each.refund.sale)?.credit == each.credit
        or result.credits.has(each.credit))
  }

  claim every each in result.held {
    not @accounts.has(each.sale) and not result.credits.any(credit => credit.sale.id == each.sale)
  }

  // No sale loses more than it earned, whether it's from an earlier month or from this one.
  claim every id, account in @accounts {
    account.taken_back.units + taken_from(result.adjustments, id) <= account.credit.earned.units
  }

  claim every each in result.credits {
    taken_from(result.adjustments, each.sale.id) <= each.earned.units
  }

  new_sales = arrivals.sort_out(@earlier_sales, @sales, sale => sale.id)
  new_refunds = arrivals.sort_out(@earlier_refunds, @refunds, refund => refund.id)
  credits = earnings.credit(plan, month, new_sales.fresh)

  outcome = refunds.apply_all(with_new_accounts(@accounts, credits), new_refunds.fresh)
  Settlement {
    credits,
    adjustments: outcome.adjustments,
    held: outcome.held,
    duplicates: new_sales.duplicates + new_refunds.duplicates,
    sale_conflicts: new_sales.conflicts,
    refund_conflicts: new_refunds.conflicts,
  }
}

fn with_new_accounts(earlier: Map<Text, Account>, credits: [Credit]) -> Map<Text, Account> {
  proved require every id: Text {
    credits.count(each => each.sale.id == id) <= if earlier.has(id) { 0 } else { 1 }
  }

  claim every id, account in earlier { result.get(id) == account }
  claim every each in credits { result.get(each.sale.id) == Account.new(each) }
  claim every id, account in result {
    earlier.has(id) or (account.credit.sale.id == id and credits.has(account.credit))
  }

  var accounts = copy earlier
  for at, credit in credits {
    invariant every each in credits[..at] { accounts.get(each.sale.id) == Account.new(each) }
    invariant every id, account in accounts {
      earlier.has(id) or (account.credit.sale.id == id and credits.has(account.credit))
    }

    accounts[credit.sale.id] = Account.new(credit)
  }

  accounts
}

pub fn Settlement.each_posting<E>(self, visit: fn(Posting) fails E) {
  for credit in @credits { visit(:credit(credit)) }
  for adjustment in @adjustments { visit(:adjustment(adjustment)) }
}
