// The files that people read in a closed month's folder.
import csv
import time { YearMonth }
import ./entries { Refund }
import ./intake { Excluded }
import ./ledger { Settlement }
import ./money { total_text }
import ./payouts { Payout }
import ./statements

pub const summary_name = "summary.txt"
pub const excluded_name = "excluded.csv"
pub const payouts_name = "payouts.csv"

// Returns each file's name and text.
pub fn render(
  month: YearMonth,
  settled: Settlement,
  paid: List<Payout>?,
  excluded: [Excluded],
) -> List<(Text, Text)> {
  var sheets: List<(Text, Text)> = [
    (summary_name, summary(month, settled, excluded)),
    ("statements.csv", statement_sheet(settled)),
    ("sales.csv", sale_sheet(settled)),
    ("adjustments.csv", adjustment_sheet(settled)),
    ("held.csv", held_sheet(settled)),
    ("conflicts.csv", conflict_sheet(settled)),
    (excluded_name, excluded_sheet(excluded)),
  ]

  if paid is some(rows) { sheets.push((payouts_name, payout_sheet([(month, rows)]))) }
  sheets
}

fn summary(month: YearMonth, settled: Settlement, excluded: [Excluded]) -> Text {
  """
    {month} is closed
      sales counted: {settled.credits.size}
      refunds applied: {settled.adjustments.size}
      refunds held for a missing sale: {settled.held.size}
      duplicates skipped: {settled.duplicates}
      conflicting rows skipped: {settled.sale_conflicts.size + settled.refund_conflicts.size}
      partial imports excluded: {excluded.size}

    """
}

// Names and ids come from imports, so they are written in a way that can't run as a formula.
fn new_sheet(columns: [Text]) -> csv.Writer {
  var sheet = csv.Writer.for_people(',', line_ending: :lf)
  sheet.write_row(columns)
  sheet
}

fn statement_sheet(settled: Settlement) -> Text {
  var sheet = new_sheet(["rep", "sales", "sold", "commission", "refunded", "taken_back", "net"])
  by_rep = statements.by_rep(settled.credits, settled.adjustments)
  for rep in by_rep.keys().sorted() {
    own = by_rep[rep]
    sheet.write_row([
      rep,
      "{own.sales}",
      total_text(own.sold),
      total_text(own.commission),
      total_text(own.refunded),
      total_text(own.taken_back),
      total_text(own.net()),
    ])
  }

  sheet.take_text()
}

pub fn payout_sheet(months: [(YearMonth, List<Payout>)]) -> Text {
  var sheet = new_sheet([
    "month", "rep", "commission", "taken_back", "owed_before", "draw", "pay", "owed_after",
  ])
  for (month, paid) in months {
    for payout in paid {
      sheet.write_row([
        "{month}",
        payout.rep,
        total_text(payout.commission),
        total_text(payout.taken_back),
        total_text(payout.owed_before),
        total_text(payout.draw),
        total_text(payout.pay),
        total_text(payout.owed_after),
      ])
    }
  }

  sheet.take_text()
}

fn sale_sheet(settled: Settlement) -> Text {
  var sheet = new_sheet(["sale", "rep", "amount", "earned"])
  for credit in settled.credits {
    sheet.write_row([credit.sale.id, credit.sale.rep, "{credit.sale.amount}", "{credit.earned}"])
  }

  sheet.take_text()
}

fn adjustment_sheet(settled: Settlement) -> Text {
  var sheet = new_sheet([
    "refund", "sale", "rep", "sale_month", "sale_earned", "amount", "applied", "taken_back",
  ])
  for adjustment in settled.adjustments {
    sheet.write_row([
      adjustment.refund.id,
      adjustment.refund.sale,
      adjustment.credit.sale.rep,
      "{adjustment.credit.month}",
      "{adjustment.credit.earned}",
      "{adjustment.refund.amount}",
      "{adjustment.applied}",
      "{adjustment.taken_back}",
    ])
  }

  sheet.take_text()
}

fn held_sheet(settled: Settlement) -> Text {
  var sheet = new_sheet(["refund", "sale", "amount"])
  for refund in settled.held { sheet.write_row([refund.id, refund.sale, "{refund.amount}"]) }
  sheet.take_text()
}

fn conflict_sheet(settled: Settlement) -> Text {
  var sheet = new_sheet(["kind", "id", "kept", "skipped"])
  for conflict in settled.sale_conflicts {
    (kept, skipped) = (conflict.kept, conflict.ignored)
    sheet.write_row([
      "sale",
      kept.id,
      "{kept.amount} by {kept.rep}",
      "{skipped.amount} by {skipped.rep}",
    ])
  }

  for conflict in settled.refund_conflicts {
    (kept, skipped) = (conflict.kept, conflict.ignored)
    sheet.write_row(["refund", kept.id, refund_details(kept), refund_details(skipped)])
  }

  sheet.take_text()
}

fn refund_details(refund: Refund) -> Text {
  figure = refund.take_back.map(agreed => " taking back {agreed}") else ""
  "{refund.amount} of {refund.sale}{figure}"
}

fn excluded_sheet(excluded: [Excluded]) -> Text {
  var sheet = new_sheet(["batch", "source", "rows", "reason", "started"])
  for each in excluded {
    start = each.progress.start
    sheet.write_row([
      "{each.batch}",
      start?.source else "",
      "{each.progress.rows}",
      each.reason,
      start.map(known => "{known.at}") else "",
    ])
  }

  sheet.take_text()
}
