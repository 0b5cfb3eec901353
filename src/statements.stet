// Adds up a settled month for each rep.
import ./earnings { Credit, earned_by }
import ./money { Total }
import ./refunds { Adjustment }

pub data Statement {
  sales: Int = 0,
  sold: Total = 0,
  commission: Total = 0,
  refunded: Total = 0,
  taken_back: Total = 0,
}

pub fn Statement.net(self) -> Total { @commission - @taken_back }

// Returns a statement for each rep who has a sale or an adjustment.
pub fn by_rep(credits: [Credit], adjustments: [Adjustment]) -> Map<Text, Statement> {
  claim every rep: Text { statement_of(result, rep).adds_up(rep, credits, adjustments) }
  claim every rep: Text { result.has(rep) == is_named_in(rep, credits, adjustments) }

  var statements = Map<Text, Statement>()
  for at, credit in credits {
    invariant every rep: Text { statements.has(rep) == is_named_in(rep, credits[..at], []) }
    invariant every rep: Text {
      statement_of(statements, rep).adds_up(rep, credits[..at], [])
    }

    edit statement = statements.get_or_insert(credit.sale.rep, Statement {})
    statement.sales += 1
    statement.sold += credit.sale.amount.units
    statement.commission += credit.earned.units
  }

  for at, adjustment in adjustments {
    invariant every rep: Text {
      statements.has(rep) == is_named_in(rep, credits, adjustments[..at])
    }

    invariant every rep: Text {
      statement_of(statements, rep).adds_up(rep, credits, adjustments[..at])
    }

    edit statement = statements.get_or_insert(adjustment.credit.sale.rep, Statement {})
    statement.refunded += adjustment.applied.units
    statement.taken_back += adjustment.taken_back.units
  }

  statements
}

spec fn is_named_in(rep: Text, credits: [Credit], adjustments: [Adjustment]) -> Bool {
  credits.any(each => each.sale.rep == rep) or adjustments.any(each => each.credit.sale.rep == rep)
}

pub spec fn statement_of(statements: Map<Text, Statement>, rep: Text) -> Statement {
  statements.get(rep) else Statement {}
}

spec fn Statement.adds_up(self, rep: Text, credits: [Credit], adjustments: [Adjustment]) -> Bool {
  own = credits.filter(each => each.sale.rep == rep)
  charged = adjustments.filter(each => each.credit.sale.rep == rep)
  @sales == own.size
    and @sold == own.sum(each => each.sale.amount.units)
    and @commission == earned_by(credits, rep)
    and @refunded == charged.sum(each => each.applied.units)
    and @taken_back == charged.sum(each => each.taken_back.units)
}
