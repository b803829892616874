// The report that compares the policies.
import ./deal { Deal }
import ./format { amount, mean, trial_number }
import ./handback { Shortfall }
import ./policy { Cause }
import ./report { policy_table }
import ./results { Results, Row }
import ./summary { Spread, Summary }

pub fn write(deal: Deal, results: Results<Summary>, trials: Int, seed: Int) -> Text {
  rows = results.finished
  tables: List<Text> = [
    spread_table("Total cost", rows, summary => summary.cost),
    miss_table(rows),
    bill_table(rows),
    visit_table(deal, rows),
    package_table(deal, rows),
    spread_table("Grounded days", rows, summary => summary.grounded_days),
    waste_table(rows),
  ]
  report.assemble(deal, results, tables, trials, seed)
}

fn spread_table(title: Str, rows: [Row<Summary>], pick: fn(Summary) -> Spread) -> Text {
  policy_table(title, ["mean", "least", "P10", "median", "P90", "most"], rows, summary => {
    spread = pick(summary)
    [mean(spread.total, summary.trials)]
      + [spread.least, spread.p10, spread.median, spread.p90, spread.most].map(amount)
  })
}

fn bill_table(rows: [Row<Summary>]) -> Text {
  policy_table(
    "Mean cost by kind",
    ["packages", "new parts", "grounding", "penalties"],
    rows,
    summary => {
      bill = summary.bill
      [bill.packages, bill.new_parts, bill.grounding, bill.penalties].map(
        total => mean(total, summary.trials)
      )
    },
  )
}

fn visit_table(deal: Deal, rows: [Row<Summary>]) -> Text {
  columns = ["all"] + Cause.all.map(cause => cause.label) + ["engine flights per visit"]
  policy_table("Mean shop visits by cause", columns, rows, summary => {
    visits = summary.visits_by_cause.sum()
    interval = if visits == 0 { "-" } else { mean(summary.flights * deal.engines_on_wing, visits) }
    ([visits] + summary.visits_by_cause).map(total => fine_mean(total, summary.trials)) + [interval]
  })
}

fn package_table(deal: Deal, rows: [Row<Summary>]) -> Text {
  columns = deal.packages.map(package => package.name[..])
  policy_table("Mean shop visits by package", columns, rows, summary => {
    summary.package_uses.map(total => fine_mean(total, summary.trials))
  })
}

fn waste_table(rows: [Row<Summary>]) -> Text {
  policy_table(
    "Part life thrown away",
    ["mean flights", "P10", "P90", "mean value"],
    rows,
    summary => {
      flights = summary.wasted_flights
      [
        mean(flights.total, summary.trials),
        amount(flights.p10),
        amount(flights.p90),
        mean(summary.wasted_value, summary.trials),
      ]
    },
  )
}

fn miss_table(rows: [Row<Summary>]) -> Text {
  columns = ["misses", "share"] + Shortfall.all.map(shortfall => shortfall.label) + ["first trial"]
  policy_table("Trials that miss the return conditions", columns, rows, summary => {
    [amount(summary.misses), miss_share(summary.misses, summary.trials)]
      + summary.misses_by_shortfall.map(count => amount(count))
      + [trial_number(summary.first_miss)]
  })
}

fn fine_mean(total: Int, count: Int) -> Text {
  rounded = (F64(total) / F64(count)).to_fixed(2)
  if total > 0 and rounded == "0.00" { "<0.01" } else { rounded }
}

// This rounds up, so that a rare miss never shows as 0.0%.
fn miss_share(misses: Int, trials: Int) -> Text {
  tenths = (misses * 1000).ceil_div(trials)
  "{tenths / 10}.{tenths % 10}%"
}
