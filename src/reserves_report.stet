// The report that prices the reserves.
import ./deal { Deal }
import ./format { amount, mean, trial_number }
import ./ledger { Kind, Totals }
import ./pricing { Pricing }
import ./record { NoPackage }
import ./report { titled_table }

// There's no report if every policy stopped.
pub fn write(
  deal: Deal,
  pricings: [Pricing],
  stopped: [NoPackage],
  trials: Int,
  seed: Int,
  cover: Int,
) -> Text {
  if pricings.is_empty() { return "" }

  tables: List<Text> = [
    rate_table(pricings, cover),
    fund_table("Restoration funds", :restoration, deal, pricings),
    fund_table("Parts funds", :parts, deal, pricings),
    year_table(pricings),
  ]
  report.assemble(deal, tables, stopped, trials, seed)
}

fn rate_table(pricings: [Pricing], cover: Int) -> Text {
  columns = ["per hour", "per flight", "average per hour", "average per flight", "return misses"]
  rows = pricings.map(pricing => {
    funds = [pricing.restoration, pricing.parts]
    ["{pricing.policy}"]
      + funds.map(fund => fund.quote.map(rate => amount(rate)) else "none")
      + funds.map(fund => fund.average.map(amount) else "-")
      + [amount(pricing.misses)]
  })

  titled_table("Rates that cover {cover}% of trials", columns, rows)
}

fn fund_table(title: Str, kind: Kind, deal: Deal, pricings: [Pricing]) -> Text {
  columns: List<Str> = ["paid in", "paid out", "left", "not claimed", "shortfall"]
    + ["P90 shortfall", "trials short", "first trial"]
  rows = pricings.map(pricing => {
    fund = pricing.of(kind)
    totals = fund.totals
    money = [totals.paid_in, totals.paid_out, totals.left, fund.not_claimed, totals.shortfall]
    ["{pricing.policy}"]
      + money.map(total => mean(total, pricing.trials))
      + [amount(fund.p90_shortfall), amount(fund.trials_short), trial_number(fund.first_short)]
  })

  titled_table("{title}, at {amount(kind.rate(deal))} per {kind.unit}", columns, rows)
}

fn year_table(pricings: [Pricing]) -> Text {
  var rows = List<List<Text>>()
  for pricing in pricings {
    var before = Totals {}
    for at, closing in pricing.closings {
      money = [
        closing.paid_in - before.paid_in,
        closing.paid_out - before.paid_out,
        closing.shortfall - before.shortfall,
        closing.left,
      ]
      rows.push(["{pricing.policy}", "{at + 1}"] + money.map(total => mean(total, pricing.trials)))
      before = closing
    }
  }

  columns = ["year", "paid in", "paid out", "shortfall", "balance"]
  titled_table("All funds by lease year", columns, rows)
}
