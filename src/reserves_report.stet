// The report that prices the reserves.
import ./deal { Deal }
import ./format { amount, mean, trial_number }
import ./ledger { Kind, Totals }
import ./pricing { Pricing }
import ./report { policy_table }
import ./results { Results, Row }

pub fn write(deal: Deal, results: Results<Pricing>, trials: Int, seed: Int, cover: Int) -> Text {
  rows = results.finished
  tables = [rate_table(rows, cover)]
    + Kind.all.map(kind => fund_table(kind, deal, rows))
    + [year_table(rows, trials)]
  report.assemble(deal, results, tables, trials, seed)
}

fn rate_table(rows: [Row<Pricing>], cover: Int) -> Text {
  columns = ["per hour", "per flight", "average per hour", "average per flight", "return misses"]
  policy_table("Rates that cover {cover}% of trials", columns, rows, pricing => {
    pricing.funds.map(fund => fund.quote.map(rate => amount(rate)) else "none")
      + pricing.funds.map(fund => fund.average.map(amount) else "-")
      + [amount(pricing.misses)]
  })
}

fn fund_table(kind: Kind, deal: Deal, rows: [Row<Pricing>]) -> Text {
  columns: List<Str> = ["paid in", "paid out", "left", "not claimed", "shortfall"]
    + ["P90 shortfall", "trials short", "first trial"]
  title = "{kind.title} funds, at {amount(kind.rate(deal))} per {kind.unit}"
  policy_table(title, columns, rows, pricing => {
    fund = pricing.funds[Int(kind)]
    totals = fund.totals
    money = [totals.paid_in, totals.paid_out, totals.left, fund.not_claimed, totals.shortfall]
    money.map(total => mean(total, pricing.trials))
      + [amount(fund.p90_shortfall), amount(fund.trials_short), trial_number(fund.first_short)]
  })
}

// A lease year, with the totals of all the funds as it ends and as the year before it did.
data Year { number: Int, before: Totals, closing: Totals }

fn year_table(rows: [Row<Pricing>], trials: Int) -> Text {
  var years = List<Row<Year>>()
  for row in rows {
    var before = Totals {}
    for at, closing in row.figures.closings {
      years.push(Row { policy: row.policy, figures: Year { number: at + 1, before, closing } })
      before = closing
    }
  }

  columns = ["year", "paid in", "paid out", "shortfall", "balance"]
  policy_table("All funds by lease year", columns, years, year => {
    Year { number, before, closing } = year
    money = [
      closing.paid_in - before.paid_in,
      closing.paid_out - before.paid_out,
      closing.shortfall - before.shortfall,
      closing.left,
    ]
    ["{number}"] + money.map(total => mean(total, trials))
  })
}
