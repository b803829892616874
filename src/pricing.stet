// Runs a policy's trials, and sums up what they mean for the reserves.
import parallel
import ./deal { Deal }
import ./ledger { Kind, Ledger, Totals }
import ./outcome { Outcome }
import ./rate { Cover }
import ./summary { Spread, TrialCount }
import ./trial { Event, Plan }
import ./units { Name, Price }

// Counts and amounts are totals over all the engines and trials.
pub data Pricing {
  policy: Name,
  trials: Int,
  misses: Int,
  restoration: FundSummary,
  parts: FundSummary,
  closings: List<Totals>,  // of both kinds together, as each lease year ends
}

pub data FundSummary {
  quote: Price?,
  average: i128?,
  totals: Totals,
  not_claimed: i128,
  p90_shortfall: i128,
  trials_short: Int,
  first_short: Int?,  // the number of a trial, counting from 1
}

pub fn Pricing.of(self, kind: Kind) -> FundSummary {
  match kind {
    :restoration => @restoration
    :parts => @parts
  }
}

// What one trial came to.
data Books { is_miss: Bool, restoration: FundBooks, parts: FundBooks }
data FundBooks { least_rate: Price?, totals: Totals, not_claimed: i128, steps: Int }

// Trials are run this many at a time, since a million trials' yearly figures would fill gigabytes.
const batch_size = 4096

pub fn run_trials(plan: Plan, trials: TrialCount, cover: Cover) -> Pricing {
  var all = List<Books>(), closings = List<Totals>()
  while all.size < trials {
    done = all.size
    batch = parallel.filled_by(min(batch_size, trials - done), at => run_trial(plan, done + at + 1))
    for (books, years) in batch {
      all.push(books)
      add_years(edit closings, years)
    }
  }

  Pricing {
    policy: plan.policy.name,
    trials: all.size,
    misses: all.count(books => books.is_miss),
    restoration: FundSummary.new(:restoration, all.map(books => books.restoration), cover),
    parts: FundSummary.new(:parts, all.map(books => books.parts), cover),
    closings,
  }
}

// Returns the trial's books, and the totals of all its funds as each year ends.
fn run_trial(plan: Plan, number: Int) -> (Books, List<Totals>) {
  flown = trial.run(plan, number)
  var closings = List<Totals>()
  books = Books {
    is_miss: Outcome.new(plan.deal, flown).is_miss(),
    restoration: keep_books(:restoration, plan.deal, flown.events, edit closings),
    parts: keep_books(:parts, plan.deal, flown.events, edit closings),
  }

  (books, closings)
}

fn keep_books(kind: Kind, deal: Deal, events: [Event], edit closings: List<Totals>) -> FundBooks {
  kept = Ledger.new(kind, deal, events)
  add_years(edit closings, kept.closings)
  FundBooks {
    least_rate: rate.least_for_trial(kind, deal.engines, events),
    totals: kept.totals(),
    not_claimed: kept.not_claimed,
    steps: kept.steps,
  }
}

fn add_years(edit closings: List<Totals>, more: [Totals]) {
  closings.grow_to(more.size, Totals {})
  for year, totals in more { closings[year].add(totals) }
}

fn FundSummary.new(kind: Kind, trials: [FundBooks], cover: Cover) -> FundSummary {
  var totals = Totals {}
  for books in trials { totals.add(books.totals) }

  steps = trials.sum(books => i128(books.steps))
  FundSummary {
    quote: rate.quote(trials.map(books => books.least_rate), cover),
    average: rate.per_unit(kind, totals.paid_out + totals.shortfall, steps),
    totals,
    not_claimed: trials.sum(books => books.not_claimed),
    p90_shortfall: Spread.new(trials.map(books => books.totals.shortfall)).p90,
    trials_short: trials.count(books => books.totals.shortfall > 0),
    first_short: trials.find_where(books => books.totals.shortfall > 0).map(at => at + 1),
  }
}
