// The report that compares the policies.
import printf
import unicode { Align }
import ./deal { Deal }
import ./handback { Shortfall }
import ./policy { Cause }
import ./record { NoPackage }
import ./summary { Spread, Summary }

// There's no report if every policy stopped.
pub fn compare(
  deal: Deal,
  summaries: [Summary],
  stopped: [NoPackage],
  trials: Int,
  seed: Int,
) -> Text {
  if summaries.is_empty() { return "" }

  tables: List<Text> = [
    spread_table("Total cost", summaries, summary => summary.cost),
    miss_table(summaries),
    bill_table(summaries),
    visit_table(deal, summaries),
    package_table(deal, summaries),
    spread_table("Grounded days", summaries, summary => summary.grounded_days),
    waste_table(summaries),
  ]
  assemble(deal, tables, stopped, trials, seed)
}

pub fn assemble(deal: Deal, tables: [Text], stopped: [NoPackage], trials: Int, seed: Int) -> Text {
  var sections: List<Text> = [heading(deal, trials, seed)] + tables
  if not stopped.is_empty() { sections.push(stopped_list(stopped)) }
  sections.join("\n")
}

fn heading(deal: Deal, trials: Int, seed: Int) -> Text {
  engines = deal.engines_on_wing.with_noun("engine", "engines")
  spares = (deal.engines.size - deal.engines_on_wing).with_noun("spare", "spares")
  "{deal.lease_months}-month lease, {engines} on the wing and {spares}. "
    + "{trials.with_noun("trial", "trials")} of each policy, seed {seed}.\n"
}

fn spread_table(title: Str, summaries: [Summary], pick: fn(Summary) -> Spread) -> Text {
  policy_table(title, ["mean", "least", "P10", "median", "P90", "most"], summaries, summary => {
    spread = pick(summary)
    [mean(spread.total, summary.trials)]
      + [spread.least, spread.p10, spread.median, spread.p90, spread.most].map(amount)
  })
}

fn bill_table(summaries: [Summary]) -> Text {
  policy_table(
    "Mean cost by kind",
    ["packages", "new parts", "grounding", "penalties"],
    summaries,
    summary => {
      bill = summary.bill
      [bill.packages, bill.new_parts, bill.grounding, bill.penalties].map(
        total => mean(total, summary.trials)
      )
    },
  )
}

fn visit_table(deal: Deal, summaries: [Summary]) -> Text {
  columns = ["all"] + Cause.all.map(cause => cause.label) + ["engine flights per visit"]
  policy_table("Mean shop visits by cause", columns, summaries, summary => {
    visits = summary.visits_by_cause.sum()
    interval = if visits == 0 { "-" } else { mean(summary.flights * deal.engines_on_wing, visits) }
    ([visits] + summary.visits_by_cause).map(total => fine_mean(total, summary.trials)) + [interval]
  })
}

fn package_table(deal: Deal, summaries: [Summary]) -> Text {
  columns = deal.packages.map(package => package.name[..])
  policy_table("Mean shop visits by package", columns, summaries, summary => {
    summary.package_uses.map(total => fine_mean(total, summary.trials))
  })
}

fn waste_table(summaries: [Summary]) -> Text {
  policy_table(
    "Part life thrown away",
    ["mean flights", "P10", "P90", "mean value"],
    summaries,
    summary => {
      flights = summary.wasted_flights
      [
        mean(flights.total, summary.trials),
        amount(flights.p10),
        amount(flights.p90),
        mean(summary.wasted_value, summary.trials),
      ]
    },
  )
}

fn miss_table(summaries: [Summary]) -> Text {
  columns = ["misses", "share"] + Shortfall.all.map(shortfall => shortfall.label) + ["first trial"]
  policy_table("Trials that miss the return conditions", columns, summaries, summary => {
    [amount(summary.misses), miss_share(summary.misses, summary.trials)]
      + summary.misses_by_shortfall.map(count => amount(count))
      + [trial_number(summary.first_miss)]
  })
}

fn stopped_list(stopped: [NoPackage]) -> Text {
  var text = "Policies with no figures\n"
  for stop in stopped {
    name = printf.replace_control_chars(stop.policy)
    text.add("{name}: no package meets its target in trial {stop.trial}\n")
  }

  text
}

fn policy_table(
  title: Str,
  columns: [Str],
  summaries: [Summary],
  cells: fn(Summary) -> List<Text>,
) -> Text {
  titled_table(title, columns, summaries.map(summary => ["{summary.policy}"] + cells(summary)))
}

// Each row has a policy's name, and then a cell for each of the columns.
pub fn titled_table(title: Str, columns: [Str], rows: [List<Text>]) -> Text {
  top = (["policy"] + columns).map(column => "{column}")
  alignments = [Align.left] + List.filled(columns.size, Align.right)
  "{title}\n" + unicode.format_table([top] + rows, alignments)
}

pub fn trial_number(trial: Int?) -> Text {
  if trial is some(number) { "{number}" } else { "-" }
}

pub fn amount(value: i128) -> Text { value.text().with_commas() }

pub fn mean(total: i128, count: Int) -> Text { amount((total + count / 2) / count) }

fn fine_mean(total: Int, count: Int) -> Text {
  rounded = (F64(total) / F64(count)).to_fixed(2)
  if total > 0 and rounded == "0.00" { "<0.01" } else { rounded }
}

// This rounds up, so that a rare miss never shows as 0.0%.
fn miss_share(misses: Int, trials: Int) -> Text {
  tenths = (misses * 1000).ceil_div(trials)
  "{tenths / 10}.{tenths % 10}%"
}
