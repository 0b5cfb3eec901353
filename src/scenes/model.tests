// Compares generated books with a plain model.
import server/scenarios { run_command, write_file }
import /src/main { close, first_column, ok, printed_payouts, report, start_import, with_book }

// There are few ids, so that they're often repeated and refunded.
type Id = Int where 0 <= it <= 3
type Cents = Int where 1 <= it <= 150_00
type Rep = ann | bo
type Figure = Int where 0 <= it <= 10_00  // a refund's take_back

type Row =
  | sale(id: Id, rep: Rep, cents: Cents)
  | refund(id: Id, of: Id, cents: Cents, figure: Figure?)

type Rows = List<Row> where 1 <= it.size <= 4
type Ending = completed | rejected | killed
type Imports = List<(Rows, Ending)> where it.size <= 4

fn dollars(cents: Int) -> Text {
  "{if cents < 0 { "-" } else { "" }}{cents.abs() / 100}.{(cents.abs() % 100).zero_pad(2)}"
}

fn send(rows: [Row], ending: Ending) {
  lines = rows
    .map(row => match row {
      :sale(id, rep, cents) => "sale,{id},{rep.name},{dollars(cents)},,\n"
      :refund(id, of, cents, figure) =>
        "refund,{id},,{dollars(cents)},{of},{figure.map(agreed => dollars(agreed)) else ""}\n"
    })
    .join("")

  columns = "kind,id,rep,amount,sale,take_back\n"
  match ending {
    :completed => _ = ok("import -", columns + lines)
    :rejected => expect run_command("b import -", "{columns}{lines}bad\n").exit_code == 1
    :killed => start_import("killed", lines, columns).signal(:kill)
  }
}

// A rep's own tiers, if any, are a single rate on the sales above 20.00.
data Terms { percent: WholePercent?, draw: Draw? }
type WholePercent = Int where 0 <= it <= 100
type Draw = Int where 0 <= it <= 20_00
type Team = [Terms; 2]

fn plan_for(team: Team) -> Text {
  rows = Rep.all.map(rep => {
    terms = team[Int(rep)]
    tier = terms.percent.map(percent => "20,{percent}") else ","
    "{rep.name},{tier},{terms.draw.map(cents => dollars(cents)) else ""}\n"
  })

  "rep,from,percent,draw\n,0,5,\n{rows.join("")},100,10,\n"
}

// The rules in README.md and NOTES.md, for those plans. This shares no code with the program.
data ModelSale { rep: Rep, cents: Int, earned: Int, refunded: Int = 0, lost: Int = 0 }
data ModelRefund { id: Id, of: Id, cents: Int, figure: Figure? }
data ModelPay { sales: Int = 0, sold: Int = 0, refunded: Int = 0, taken_back: Int = 0 }

data Model {
  sales: Map<Id, ModelSale> = Map(),
  applied: Map<Id, ModelRefund> = Map(),
  held: List<ModelRefund> = [],
  overpaid: [Int; 2] = [0, 0],  // each rep's pay so far, less their net so far
}

// A month's statements and payouts, the refunds that it applied, and its conflicts between refunds.
data ModelMonth {
  statements: List<Text>,
  payouts: List<Text>,
  applied: List<Text>,
  conflicts: List<Text>,
}

fn ModelRefund.described(self) -> Text {
  match @figure {
    some(agreed) => "{dollars(@cents)} of {@of} taking back {dollars(agreed)}"
    none => "{dollars(@cents)} of {@of}"
  }
}

fn Terms.commission(self, sold: Int) -> Int {
  if @percent is some(percent) { return (max(sold - 20_00, 0) * percent + 50) / 100 }
  (sold * 5 + max(sold - 100_00, 0) * 5 + 50) / 100
}

// Returns the rep's row of payouts.csv, without its month.
fn Model.pay_out(edit self, rep: Rep, terms: Terms, own: ModelPay?) -> Text? {
  (owed, draw) = (@overpaid[Int(rep)], terms.draw else 0)
  if own is none and owed == 0 and draw == 0 { return none }
  (earned, lost) = (terms.commission(own?.sold else 0), own?.taken_back else 0)
  paid = if earned - lost - owed > draw { earned - lost - owed } else { draw }
  @overpaid[Int(rep)] += paid - (earned - lost)
  amounts = [earned, lost, owed, draw, paid, @overpaid[Int(rep)]]
  "{rep.name},{amounts.map(cents => dollars(cents)).join(",")}"
}

fn Model.close(edit self, rows: [Row], team: Team) -> ModelMonth {
  var pay = Map<Rep, ModelPay>(), refunds = replace(edit @held, [])
  for row in rows {
    match row {
      :sale(id, rep, cents) => if not @sales.has(id) {
        edit own = pay.get_or_insert(rep, ModelPay {})
        terms = team[Int(rep)]
        earned = terms.commission(own.sold + cents) - terms.commission(own.sold)
        @sales[id] = ModelSale { rep, cents, earned }
        own.sales += 1
        own.sold += cents
      }
      :refund(id, of, cents, figure) => refunds.push(ModelRefund { id, of, cents, figure })
    }
  }

  var applied = List<Text>(), conflicts = List<Text>()
  for at, refund in refunds {
    stands_at = refunds.find_where(each => each.id == refund.id and @sales.has(each.of))
      else refunds.find_where(each => each.id == refund.id)
      else panic("it's one of them")
    kept = @applied.get(refund.id) else refunds[stands_at]
    if refund != kept {
      conflicts.push("refund,{kept.id},{kept.described()},{refund.described()}")
    }

    if @applied.has(refund.id) or at != stands_at { continue }
    edit sale = @sales.get(refund.of) else {
      @held.push(refund)
      continue
    }

    edit own = pay.get_or_insert(sale.rep, ModelPay {})
    refunded = min(sale.refunded + refund.cents, sale.cents)
    own.refunded += refunded - sale.refunded
    share = sale.earned * refunded / sale.cents - sale.earned * sale.refunded / sale.cents
    lost = min(sale.lost + (refund.figure else share), sale.earned)
    own.taken_back += lost - sale.lost
    sale.lost = lost
    sale.refunded = refunded
    @applied[refund.id] = refund
    applied.push("{refund.id}")
  }

  statements = pay
    .map((rep, own) => {
      earned = team[Int(rep)].commission(own.sold)
      amounts = [own.sold, earned, own.refunded, own.taken_back, earned - own.taken_back]
      "{rep.name},{own.sales},{amounts.map(cents => dollars(cents)).join(",")}"
    })
    .sorted()
  payouts = Rep.all.filter_map(rep => @pay_out(rep, team[Int(rep)], pay.get(rep)))
  ModelMonth { statements, payouts, applied, conflicts }
}

test "four months of any imports and terms give the reports of a plain model" (
  months: [(Imports, Team); 4],
) with scenarios {
  set_time_limit(300s)
  with_book(() => {
    var model = Model {}, payouts = List<Text>()
    for at, (imports, team) in months {
      var completed = List<Row>(), partial = List<Text>()
      for index, (rows, ending) in imports {
        send(rows, ending)
        if ending is :completed { completed.extend(rows) } else { partial.push("{index + 1}") }
      }

      month = "2027-0{at + 1}"
      write_file("plan.csv", plan_for(team))
      close(month)
      payouts.extend(report(month, "payouts"))
      expect model.close(completed, team) == ModelMonth {
        statements: report(month, "statements"),
        payouts: report(month, "payouts").map(row => Text(row.trim_prefix("{month},"))),
        applied: first_column(month, "adjustments"),
        conflicts: report(month, "conflicts").filter(row => row.starts_with("refund,")),
      }

      expect first_column(month, "excluded") == partial
      expect report(month, "held")
        == model.held.map(each => "{each.id},{each.of},{dollars(each.cents)}")
    }

    expect printed_payouts() == payouts
  })
}
