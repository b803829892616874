// What each command makes of a deal and its options. Reading and printing are left to main.stet.
import cli
import ./compare_report
import ./deal { Deal }
import ./logbook
import ./plan { Plan }
import ./pricing
import ./rate { Cover }
import ./record { NoPackage }
import ./reserves_report
import ./results { try_policies }
import ./summary { TrialCount }
import ./trial
import ./units { Margin }

pub data CompareOptions {
  trials: TrialCount = 1000,  // how many trials to run for each policy
  seed: Int = 1,              // the same seed gives the same trials
}

pub data LogbookOptions {
  policy: Text,           // one of the deal's policies
  trial: TrialCount = 1,  // the number of the trial, as compare gives it
  seed: Int = 1,          // the seed that compare was given
}

pub data ReservesOptions {
  trials: TrialCount = 1000,  // how many trials to run for each policy
  seed: Int = 1,              // the same seed gives the same trials
  cover: Cover = 90,          // the share of trials that a quoted rate has to cover
}

pub CompareOptions is cli.Cli
pub LogbookOptions is cli.Cli { policy as "--policy NAME" }
pub ReservesOptions is cli.Cli { cover as "--cover PERCENT" }

// Why a report is missing, in whole or in part.
pub data Failure { exit_code: u8, message: Text }

pub data Printout { output: Text, failures: List<Failure> = [] }

pub fn bad_input(message: Str) -> Failure { Failure { exit_code: 2, message } }

pub fn compare(deal: Deal, options: CompareOptions) -> Printout uses nothing {
  // Every policy flies the same deal from the same seed.
  claim before summary.run_trials(plan, count) {
    identical(plan.deal, deal) and plan.seed == options.seed and count == options.trials
  }

  // Each policy is reported, with figures for all of its trials or else as stopped.
  claim before compare_report.write(_, reported, _, _) {
    reported.finished.size + reported.stopped.size == deal.policies.size
      and every row in reported.finished { row.figures.trials == options.trials }
  }

  CompareOptions { trials, seed } = options
  found = try_policies(deal, seed, plan => summary.run_trials(plan, trials))
  Printout {
    output: compare_report.write(deal, found, trials, seed),
    failures: found.stopped.map(unmet_target),
  }
}

pub fn price_reserves(deal: Deal, options: ReservesOptions) -> Printout uses nothing {
  // Every policy flies the same deal from the same seed, as it does for compare.
  claim before pricing.run_trials(plan, count, share) {
    identical(plan.deal, deal)
      and plan.seed == options.seed
      and count == options.trials
      and share == options.cover
  }

  // Each policy is reported, with figures for all of its trials or else as stopped.
  claim before reserves_report.write(_, reported, _, _, _) {
    reported.finished.size + reported.stopped.size == deal.policies.size
      and every row in reported.finished { row.figures.trials == options.trials }
  }

  ReservesOptions { trials, seed, cover } = options
  found = try_policies(deal, seed, plan => pricing.run_trials(plan, trials, cover))
  Printout {
    output: reserves_report.write(deal, found, trials, seed, cover),
    failures: found.stopped.map(unmet_target),
  }
}

pub fn show_logbook(deal: Deal, options: LogbookOptions) -> Text uses nothing {
  // It flies the trial that was asked for, as compare would.
  claim before trial.run(plan, number) {
    identical(plan.deal, deal)
      and plan.policy.name == options.policy
      and plan.seed == options.seed
      and number == options.trial
  }

  policy = deal.policies.first_where(policy => policy.name == options.policy) else {
    names = deal.policies.map(policy => policy.name).join(", ")
    fail bad_input("there's no policy \"{options.policy}\". The deal has: {names}")
  }

  plan = Plan.new(deal, policy, options.seed)
  flown = trial.run(plan, options.trial) catch e { fail unmet_target(e) }
  logbook.write(plan, options.trial, flown)
}

fn unmet_target(e: NoPackage) -> Failure {
  var needs: List<Text> = []
  if e.engine.margin < Margin(e.target.margin) {
    needs.push("restores {e.target.margin.text().without_trailing_zeros()} C of margin")
  }

  for module in e.engine.damaged_modules { needs.push_unique("opens \"{module}\"") }
  flights = e.target.part_flights
  for part in e.engine.parts {
    kind = part.kind
    if kind.flight_limit < flights {
      needs.push("gives \"{kind.name}\" {flights} flights (its limit is {kind.flight_limit})")
    } else if part.flights_left() < flights {
      needs.push_unique("opens \"{kind.module}\"")
    }
  }

  place = "policy \"{e.policy}\", trial {e.trial}, day {e.day + 1}, engine \"{e.engine.name}\""
  Failure { exit_code: 1, message: "{place}: no listed package {needs.join(" and ")}" }
}
