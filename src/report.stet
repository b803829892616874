// The layout that the reports of compare and reserves share.
import printf
import unicode { Align }
import ./deal { Deal }
import ./record { NoPackage }

pub fn assemble(deal: Deal, tables: [Text], stopped: [NoPackage], trials: Int, seed: Int) -> Text {
  var sections: List<Text> = [heading(deal, trials, seed)] + tables
  if not stopped.is_empty() { sections.push(stopped_list(stopped)) }
  sections.join("\n")
}

fn heading(deal: Deal, trials: Int, seed: Int) -> Text {
  engines = deal.engines_on_wing.with_noun("engine", "engines")
  spares = (deal.engines.size - deal.engines_on_wing).with_noun("spare", "spares")
  "{deal.lease_months}-month lease, {engines} on the wing and {spares}. "
    + "{trials.with_noun("trial", "trials")} of each policy, seed {seed}.\n"
}

fn stopped_list(stopped: [NoPackage]) -> Text {
  var text = "Policies with no figures\n"
  for stop in stopped {
    name = printf.replace_control_chars(stop.policy)
    text.add("{name}: no package meets its target in trial {stop.trial}\n")
  }

  text
}

// Each row has a policy's name, and then a cell for each of the columns.
pub fn titled_table(title: Str, columns: [Str], rows: [List<Text>]) -> Text {
  top = (["policy"] + columns).map(column => "{column}")
  alignments = [Align.left] + List.filled(columns.size, Align.right)
  "{title}\n" + unicode.format_table([top] + rows, alignments)
}
