// The layout that the reports of compare and reserves share.
import printf
import unicode { Align }
import ./deal { Deal }
import ./record { NoPackage }
import ./results { Results, Row }

// There's no report if every policy stopped.
pub fn assemble<T>(
  deal: Deal,
  results: Results<T>,
  tables: [Text],
  trials: Int,
  seed: Int,
) -> Text {
  if results.finished.is_empty() { return "" }

  var sections: List<Text> = [heading(deal, trials, seed)] + tables
  if not results.stopped.is_empty() { sections.push(stopped_list(results.stopped)) }
  sections.join("\n")
}

fn heading(deal: Deal, trials: Int, seed: Int) -> Text {
  engines = deal.engines_on_wing.with_noun("engine", "engines")
  spares = (deal.engines.size - deal.engines_on_wing).with_noun("spare", "spares")
  "{deal.lease_months}-month lease, {engines} on the wing and {spares}. "
    + "{trials.with_noun("trial", "trials")} of each policy, seed {seed}.\n"
}

fn stopped_list(stopped: [NoPackage]) -> Text {
  var text = "Policies with no figures\n"
  for stop in stopped {
    name = printf.replace_control_chars(stop.policy)
    text.add("{name}: no package meets its target in trial {stop.trial}\n")
  }

  text
}

// Each row has its policy's name, and then one of `cells` for each of the columns.
pub fn policy_table<T>(
  title: Str,
  columns: [Str],
  rows: [Row<T>],
  cells: fn(T) -> List<Text>,
) -> Text {
  top = (["policy"] + columns).map(column => "{column}")
  body = rows.map(row => ["{row.policy}"] + cells(row.figures))
  alignments = [Align.left] + List.filled(columns.size, Align.right)
  "{title}\n" + unicode.format_table([top] + body, alignments)
}
