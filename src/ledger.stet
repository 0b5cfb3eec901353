// Settles one month against what earlier months counted.
import json { Json }
import time { YearMonth }
import ./arrivals { Conflict, are_in_order }
import ./earnings { Credit, added_by, earned_by, sold_by }
import ./entries { Refund, Sale }
import ./history
import ./plan as plans { Plan }
import ./refunds { Account, Adjustment, Outcome, asked_of, taken_from }

part proofs/ledger

// What a closed month passes on to the months after it.
pub type Posting = credit(Credit) | adjustment(Adjustment)
pub Posting is Json { is_saved = true }

pub spec fn credits_in(postings: [Posting]) -> [Credit] {
  postings.filter_map(posting => if posting is :credit(credit) { some(credit) } else { none })
}

pub spec fn adjustments_in(postings: [Posting]) -> [Adjustment] {
  postings.filter_map(posting => if posting is :adjustment(made) { some(made) } else { none })
}

// The postings of earlier months don't fit together.
pub data Inconsistent { id: Text }

pub data Settlement {
  credits: List<Credit>,
  adjustments: List<Adjustment>,
  held: List<Refund>,
  duplicates: Int,
  sale_conflicts: List<Conflict<Sale>>,
  refund_conflicts: List<Conflict<Refund>>,
}

// A month's sales and refunds, in order of arrival. Of earlier months it keeps only what concerns
// their ids, so a close needs no more memory as the years go by.
pub type Ledger {
  pub readonly sales: List<Sale>,
  pub readonly refunds: List<Refund>,
  pub readonly past: ProofOnly<List<Posting>> = proof_only([]),  // all that has been recalled
  sale_ids: Set<Text>,
  refund_ids: Set<Text>,
  earlier_sales: Map<Text, Sale> = Map(),
  earlier_refunds: Map<Text, Refund> = Map(),
  accounts: Map<Text, Account> = Map(),
}
  // It looks out for every id that the month names.
  claim every sale in @sales { @sale_ids.has(sale.id) }
  claim every refund in @refunds { @refund_ids.has(refund.id) and @sale_ids.has(refund.sale) }

  // Of those, it forgets no earlier sale, refund or amount taken back, and makes none up.
  claim every id: Text { @accounts.has(id) == @earlier_sales.has(id) }
  claim history.are_up_to_date(@accounts, credits_in(@past), adjustments_in(@past))
  claim every id, _ in @accounts { @sale_ids.has(id) }
  claim every each in credits_in(@past) {
    if @sale_ids.has(each.sale.id) { @accounts.has(each.sale.id) }
  }
  claim every each in adjustments_in(@past) {
    if @sale_ids.has(each.refund.sale) { @accounts.has(each.refund.sale) }
  }
  claim every id in @refund_ids {
    @earlier_refunds.has(id) == adjustments_in(@past).any(each => each.refund.id == id)
  }

// `refunds` begins with those that the month before held.
pub fn Ledger.new(take sales: List<Sale>, take refunds: List<Refund>) -> Ledger {
  claim result.sales == old sales and result.refunds == old refunds and result.past.is_empty()

  sale_ids = Set.of(sales.map(sale => sale.id) + refunds.map(refund => refund.sale))
  refund_ids = Set.of(refunds.map(refund => refund.id))
  Ledger { sales, refunds, sale_ids, refund_ids }
}

// Call this with every posting of every earlier month, oldest first.
pub fn Ledger.recall(edit self, posting: Posting) {
  claim @sales == old @sales and @refunds == old @refunds
  claim if succeeds { @past == old @past + [posting] }

  match posting {
    :credit(credit) => if @sale_ids.has(credit.sale.id) {
      id = credit.sale.id
      if @accounts.has(id) { fail Inconsistent { id } }
      @earlier_sales[id] = credit.sale
      @accounts[id] = Account.new(credit)
    }
    :adjustment(adjustment) => {
      refund = adjustment.refund
      if @sale_ids.has(refund.sale) {
        var account = @accounts.get(refund.sale) else fail Inconsistent { id: refund.id }
        if account.apply(refund) != adjustment { fail Inconsistent { id: refund.id } }
        @accounts[refund.sale] = account
      }

      if @refund_ids.has(refund.id) { @earlier_refunds[refund.id] = refund }
    }
  }

  @past = proof_only(@past + [posting])
}

// Sales come before refunds, so it doesn't matter which of the two was imported first.
//
// The claims say which sales count, what they earn, which refunds are applied or held, and what
// those take back.
pub fn Ledger.settle(self, plan: Plan, month: YearMonth) -> Settlement {
  spec counted = credits_in(@past)
  spec applied = adjustments_in(@past)

  // A sale counts once, unless an earlier month has counted it.
  claim every id: Text {
    result.credits.count(each => each.sale.id == id)
      == if not counted.any(each => each.sale.id == id) and @sales.any(sale => sale.id == id) {
        1
      } else {
        0
      }
  }

  // The first sale to arrive with an id is the one that stands, and sales keep their order.
  claim every each in result.credits {
    @sales.first_where(sale => sale.id == each.sale.id) == each.sale and each.month == month
  }

  claim are_in_order(@sales, result.credits.map(each => each.sale))

  // A rep's commission is what the plan gives for their total.
  claim every rep: Text {
    earned_by(result.credits, rep)
      == plan.owed_on(rep, sold_by(result.credits.map(each => each.sale), rep))
  }

  // Each sale earns what it adds to that commission, and that's what its refunds share.
  claim every i in 0..result.credits.size {
    earlier = result.credits.map(each => each.sale)[..i]
    result.credits[i].earned.units == added_by(plan, earlier, result.credits[i].sale)
  }

  // A refund is applied or held once, unless an earlier month has applied it.
  claim every id: Text {
    result.adjustments.count(each => each.refund.id == id)
        + result.held.count(each => each.id == id)
      == if not applied.any(each => each.refund.id == id)
          and @refunds.any(refund => refund.id == id) {
            1
          } else {
            0
          }
  }

  // Of the refunds with an id, the first whose sale has counted is applied, in its own place.
  claim every each in result.adjustments {
    @refunds.first_where(refund => {
      refund.id == each.refund.id
        and (counted + result.credits).any(credit => credit.sale.id == refund.sale)
    }) == each.refund
  }

  claim are_in_order(@refunds, result.adjustments.map(each => each.refund))

  // If there's none, the first is held. None is held whose sale has counted.
  claim every each in result.held { @refunds.first_where(refund => refund.id == each.id) == each }
  claim every each in result.held {
    not (counted + result.credits).any(credit => credit.sale.id == each.sale)
  }

  // No rep keeps the commission on a refunded sale because another row took the refund's id.
  claim every refund in @refunds {
    if (counted + result.credits).any(credit => credit.sale.id == refund.sale) {
      (applied + result.adjustments).any(each => each.refund.id == refund.id)
    }
  }

  // A refund is charged to the sale that it names, and never adds to a commission.
  claim history.charges_the_named_sales(counted + result.credits, result.adjustments)
  claim every each in result.adjustments { each.taken_back >= 0 }

  // The rules that span months still hold with this one added.
  claim if history.is_sound(counted, applied) {
    history.is_sound(counted + result.credits, applied + result.adjustments)
  }

  // That says nothing if the past is unsound, and a close doesn't check all of it. These two need
  // no such assumption: no sale that this month names loses more than it earned, whether it's from
  // an earlier month or from this one.
  claim every id, account in @accounts {
    taken_from(applied + result.adjustments, id) <= account.credit.earned.units
  }

  claim every each in result.credits {
    taken_from(applied + result.adjustments, each.sale.id) <= each.earned.units
  }

  // No row of a sale is preferred to another, since only a refund can be corrected.
  new_sales = arrivals.sort_out(@earlier_sales, @sales, sale => sale.id, is_preferred: _ => false)
  credits = earnings.credit(plan, month, new_sales.fresh)
  accounts = with_new_accounts(@accounts, credits)

  // A row whose sale has counted may be the correction of one that was mistyped.
  new_refunds = arrivals.sort_out(
    @earlier_refunds,
    @refunds,
    refund => refund.id,
    is_preferred: refund => accounts.has(refund.sale),
  )

  spec opening = accounts
  outcome = refunds.apply_all(accounts, new_refunds.fresh)

  proof accounts_are_ready(self, credits, opening)
  proof history_carries_on(counted, applied, credits, opening, new_refunds.fresh, outcome)
  proof right_refunds_stand(self, credits, opening, new_refunds.fresh, outcome)

  Settlement {
    credits,
    adjustments: outcome.adjustments,
    held: outcome.held,
    duplicates: new_sales.duplicates + new_refunds.duplicates,
    sale_conflicts: new_sales.conflicts,
    refund_conflicts: new_refunds.conflicts,
  }
}

fn with_new_accounts(earlier: Map<Text, Account>, credits: [Credit]) -> Map<Text, Account> {
  proved require every id: Text {
    credits.count(each => each.sale.id == id) <= if earlier.has(id) { 0 } else { 1 }
  }

  claim every id, account in earlier { result.get(id) == account }
  claim every each in credits { result.get(each.sale.id) == Account.new(each) }
  claim every id, account in result {
    earlier.has(id) or (account.credit.sale.id == id and credits.has(account.credit))
  }

  var accounts = copy earlier
  for at, credit in credits {
    invariant every each in credits[..at] { accounts.get(each.sale.id) == Account.new(each) }

    accounts[credit.sale.id] = Account.new(credit)
  }

  accounts
}
