// The command line. This is the only module that reads or prints anything.
import cli
import io
import system
import ./deal { Deal }
import ./logbook
import ./plan { Plan }
import ./pricing { Pricing }
import ./rate { Cover }
import ./record { NoPackage }
import ./report
import ./reserves_report
import ./summary { Summary, TrialCount }
import ./trial
import ./units { Margin }

// Ages aircraft engines through a proposed lease, to compare repair policies.
type Command =
  | compare(deal: cli.File, Compare)    // compare the deal's policies over many trials
  | logbook(deal: cli.File, Logbook)    // show one trial, visit by visit
  | reserves(deal: cli.File, Reserves)  // price the maintenance reserves over many trials

data Compare {
  trials: TrialCount = 1000,  // how many trials to run for each policy
  seed: Int = 1,              // the same seed gives the same trials
}

data Logbook {
  policy: Text,           // one of the deal's policies
  trial: TrialCount = 1,  // the number of the trial, as compare gives it
  seed: Int = 1,          // the seed that compare was given
}

data Reserves {
  trials: TrialCount = 1000,  // how many trials to run for each policy
  seed: Int = 1,              // the same seed gives the same trials
  cover: Cover = 90,          // the share of trials that a quoted rate has to cover
}

Command is cli.Cli
Compare is cli.Cli
Logbook is cli.Cli { policy as "--policy NAME" }
Reserves is cli.Cli { cover as "--cover PERCENT" }

// Why a report is missing, in whole or in part.
data Failure { exit_code: u8, message: Text }

data Printout { output: Text, failures: List<Failure> = [] }

fn bad_input(message: Str) -> Failure { Failure { exit_code: 2, message } }

fn read_deal(file: cli.File) -> Deal {
  source = io.read(file.path()) catch e { fail bad_input("{e}") }
  Deal.parse(source) catch e { fail bad_input("the deal is invalid: {e.message}") }
}

fn unmet_target(e: NoPackage) -> Failure {
  var needs: List<Text> = []
  if e.engine.margin < Margin(e.target.margin) {
    needs.push("restores {e.target.margin.text().without_trailing_zeros()} C of margin")
  }

  for module in e.engine.damaged_modules { needs.push_unique("opens \"{module}\"") }
  flights = e.target.part_flights
  for part in e.engine.parts {
    kind = part.kind
    if kind.flight_limit < flights {
      needs.push("gives \"{kind.name}\" {flights} flights (its limit is {kind.flight_limit})")
    } else if part.flights_left() < flights {
      needs.push_unique("opens \"{kind.module}\"")
    }
  }

  place = "policy \"{e.policy}\", trial {e.trial}, day {e.day + 1}, engine \"{e.engine.name}\""
  Failure { exit_code: 1, message: "{place}: no listed package {needs.join(" and ")}" }
}

fn compare(deal: Deal, options: Compare) -> Printout uses nothing {
  // Every policy flies the same deal from the same seed.
  claim before summary.run_trials(plan, trials) {
    identical(plan.deal, deal) and plan.seed == options.seed and trials == options.trials
  }

  // Each policy is reported, with figures for all of its trials or else as stopped.
  claim before report.compare(_, finished, others, _, _) {
    finished.size + others.size == deal.policies.size
      and every figures in finished { figures.trials == options.trials }
  }

  var summaries = List<Summary>(), stopped = List<NoPackage>()
  for policy in deal.policies {
    figures = summary.run_trials(Plan.new(deal, policy, options.seed), options.trials) catch e {
      stopped.push(e)
      continue
    }

    summaries.push(figures)
  }

  Printout {
    output: report.compare(deal, summaries, stopped, options.trials, options.seed),
    failures: stopped.map(unmet_target),
  }
}

fn price_reserves(deal: Deal, options: Reserves) -> Printout uses nothing {
  // Every policy flies the same deal from the same seed, as it does for compare.
  claim before pricing.run_trials(plan, count, share) {
    identical(plan.deal, deal)
      and plan.seed == options.seed
      and count == options.trials
      and share == options.cover
  }

  // Each policy is reported, with figures for all of its trials or else as stopped.
  claim before reserves_report.write(_, finished, others, _, _, _) {
    finished.size + others.size == deal.policies.size
      and every figures in finished { figures.trials == options.trials }
  }

  Reserves { trials, seed, cover } = options
  var pricings = List<Pricing>(), stopped = List<NoPackage>()
  for policy in deal.policies {
    figures = pricing.run_trials(Plan.new(deal, policy, seed), trials, cover) catch e {
      stopped.push(e)
      continue
    }

    pricings.push(figures)
  }

  Printout {
    output: reserves_report.write(deal, pricings, stopped, trials, seed, cover),
    failures: stopped.map(unmet_target),
  }
}

fn show_logbook(deal: Deal, options: Logbook) -> Text uses nothing {
  // It flies the trial that was asked for, as compare would.
  claim before trial.run(plan, number) {
    identical(plan.deal, deal)
      and plan.policy.name == options.policy
      and plan.seed == options.seed
      and number == options.trial
  }

  policy = deal.policies.first_where(policy => policy.name == options.policy) else {
    names = deal.policies.map(policy => policy.name).join(", ")
    fail bad_input("there's no policy \"{options.policy}\". The deal has: {names}")
  }

  plan = Plan.new(deal, policy, options.seed)
  flown = trial.run(plan, options.trial) catch e { fail unmet_target(e) }
  logbook.write(plan, options.trial, flown)
}

// Prints the command's output, and returns all that went wrong, with the gravest last.
fn run(command: Command) -> List<Failure> {
  var printout = match command {
    :compare(file, options) => compare(read_deal(file), options)
    :logbook(file, options) => Printout { output: show_logbook(read_deal(file), options) }
    :reserves(file, options) => price_reserves(read_deal(file), options)
  }

  if printout.output.is_empty() { return printout.failures }

  _ = io.write_stdout(printout.output) catch e {
    printout.failures.push(Failure { exit_code: 3, message: "output was lost: {e}" })
  }

  printout.failures
}

fn main() -> u8 {
  command = cli.read<Command>("shopvisits") catch e { return cli.report(e) }
  failures: List<Failure> = run(command) catch e { [e] }
  var exit_code: u8 = 0
  for failure in failures {
    exit_code = io.report(failure.exit_code, "shopvisits: {system.unquoted_line(failure.message)}")
  }

  exit_code
}
