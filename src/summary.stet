// Runs a policy's trials, and sums up their outcomes.
import parallel
import ./handback { Shortfall }
import ./outcome { Bill, Outcome, misses_return }
import ./plan { Plan }
import ./policy { Cause }
import ./trial

// Every outcome is held in memory, for the percentiles.
pub type TrialCount = Int where 1 <= it <= 1_000_000

// Counts and amounts are totals over all the trials.
pub data Summary {
  trials: Int,
  cost: Spread,
  bill: Bill,
  grounded_days: Spread,
  wasted_flights: Spread,
  wasted_value: i128,
  flights: Int,
  visits_by_cause: List<Int>,  // in the order of Cause.all
  package_uses: List<Int>,     // in the order of the deal's packages
  misses: Int,
  misses_by_shortfall: List<Int>,  // in the order of Shortfall.all
  first_miss: Int?,                // the number of a trial, counting from 1
}

pub data Spread { total: i128, least: i128, p10: i128, median: i128, p90: i128, most: i128 }

pub fn Spread.new(take values: List<i128>) -> Spread {
  require not values.is_empty()
  claim result.total == (old values).sum()
  claim (old values).has(result.least) and (old values).has(result.most)
  claim every value in old values { result.least <= value <= result.most }
  claim is_percentile(old values, 10, result.p10)
  claim is_percentile(old values, 50, result.median)
  claim is_percentile(old values, 90, result.p90)

  values.sort()
  Spread {
    total: values.sum(),
    least: values[0],
    p10: percentile(values, 10),
    median: percentile(values, 50),
    p90: percentile(values, 90),
    most: values[values.size - 1],
  }
}

// The smallest value that at least this share of the trials didn't exceed.
spec fn is_percentile(values: [i128], percent: Int, found: i128) -> Bool {
  100 * values.count(value => value <= found) >= percent * values.size
    and 100 * values.count(value => value < found) < percent * values.size
}

fn percentile(sorted: [i128], percent: Int) -> i128 {
  proved require sorted.is_sorted() and sorted.size > 0 and 1 <= percent <= 100
  claim is_percentile(sorted, percent, result)

  at = (sorted.size * percent).ceil_div(100) - 1
  prove sorted[..at + 1].count(value => value <= sorted[at]) == at + 1
  prove sorted[at..].count(value => value < sorted[at]) == 0
  sorted[at]
}

pub spec fn is_missed(plan: Plan, number: Int) -> Bool {
  trial.run(plan, number) returns flown and misses_return(plan.deal, flown)
}

pub fn run_trials(plan: Plan, trials: TrialCount) -> Summary {
  // There are figures only if every trial finishes.
  claim if succeeds { result.trials == trials }
  claim every number in 1..=trials {
    if succeeds { trial.run(plan, number) returns _ }
  }

  // The first miss is that of the same trials flown one by one, as the logbook flies them.
  claim if succeeds { (result.misses > 0) == (result.first_miss is not none) }
  claim if succeeds and result.first_miss is some(first) { is_missed(plan, first) }
  claim every number in 1..=trials {
    if succeeds and is_missed(plan, number) { result.first_miss is some(first) and first <= number }
  }

  outcomes = parallel.filled_by(trials, at => run_trial(plan, at + 1))
  prove every at in 0..trials { run_trial(plan, at + 1) returns _ }
  prove every at in 0..trials {
    (outcomes[at].shortfalls.size > 0) == is_missed(plan, at + 1)
  }

  Summary.new(plan, outcomes)
}

fn run_trial(plan: Plan, number: Int) -> Outcome {
  claim if succeeds { (result.shortfalls.size > 0) == is_missed(plan, number) }

  Outcome.new(plan.deal, trial.run(plan, number))
}

fn Summary.new(plan: Plan, outcomes: [Outcome]) -> Summary {
  // No miss is left out of the count.
  claim result.trials == outcomes.size
  claim result.misses == outcomes.size - outcomes.count(outcome => outcome.shortfalls.size == 0)

  // A trial counts under each of its shortfalls.
  claim result.misses_by_shortfall.size == Shortfall.all.size
  claim every at, shortfall in Shortfall.all {
    result.misses_by_shortfall[at] == outcomes.count(outcome => outcome.shortfalls.has(shortfall))
  }

  // The trial that's named is a miss, and none before it is.
  claim (result.first_miss is none) == (result.misses == 0)
  claim if result.first_miss is some(number) {
    1 <= number <= outcomes.size
      and outcomes[number - 1].shortfalls.size > 0
      and every at in 0..number - 1 { outcomes[at].shortfalls.size == 0 }
  }

  proof count_range(outcomes, outcome => outcome.is_miss())
  Summary {
    trials: outcomes.size,
    cost: Spread.new(outcomes.map(outcome => outcome.bill.total())),
    bill: Bill {
      packages: outcomes.sum(outcome => outcome.bill.packages),
      new_parts: outcomes.sum(outcome => outcome.bill.new_parts),
      grounding: outcomes.sum(outcome => outcome.bill.grounding),
      penalties: outcomes.sum(outcome => outcome.bill.penalties),
    },
    grounded_days: Spread.new(outcomes.map(outcome => i128(outcome.grounded_days))),
    wasted_flights: Spread.new(outcomes.map(outcome => i128(outcome.wasted_flights))),
    wasted_value: outcomes.sum(outcome => outcome.wasted_value),
    flights: outcomes.sum(outcome => outcome.flights),
    visits_by_cause: Cause.all.map(cause => {
      outcomes.sum(outcome => outcome.visit_causes.count(other => other == cause))
    }),
    package_uses: List.filled_by(plan.deal.packages.size, at => {
      outcomes.sum(outcome => outcome.package_uses[at])
    }),
    misses: outcomes.count(outcome => outcome.is_miss()),
    misses_by_shortfall: Shortfall.all.map(shortfall => {
      outcomes.count(outcome => outcome.shortfalls.has(shortfall))
    }),
    first_miss: outcomes.find_where(outcome => outcome.is_miss()).map(at => at + 1),
  }
}
