// Runs a policy's trials, and sums up what they mean for the reserves.
import parallel
import ./deal { Deal }
import ./ledger { ByKind, Kind, Ledger, Totals, by_kind, pays_every_claim }
import ./outcome { Outcome }
import ./plan { Plan }
import ./rate { Cover, reaches }
import ./record { Event }
import ./summary { Spread, TrialCount, is_missed }
import ./trial
import ./units { Price }

// Counts and amounts are totals over all the engines and trials.
pub data Pricing {
  trials: Int,
  misses: Int,
  funds: ByKind<FundSummary>,
  closings: List<Totals>,  // of both kinds together, as each lease year ends
}

pub data FundSummary {
  quote: Price?,
  average: i128?,
  totals: Totals,
  not_claimed: i128,
  p90_shortfall: i128,
  trials_short: Int,
  first_short: Int?,  // the number of a trial, counting from 1
}

// What one trial came to.
data Books { is_miss: Bool, funds: ByKind<FundBooks> }
data FundBooks { least_rate: Price?, totals: Totals, not_claimed: i128, steps: Int }

// At this rate, no engine's fund of this kind is short in the trial with this number.
spec fn covers(rate: Int, kind: Kind, plan: Plan, number: Int) -> Bool {
  trial.run(plan, number) returns flown
    and pays_every_claim(rate, kind, plan.deal.engines, flown.events)
}

// The list says, for each trial in turn, whether this rate covers it.
spec fn are_verdicts(verdicts: [Bool], rate: Int, kind: Kind, plan: Plan) -> Bool {
  every at, verdict in verdicts { verdict == covers(rate, kind, plan, at + 1) }
}

// The list says, for each trial in turn, whether it misses the return.
spec fn are_misses(missed: [Bool], plan: Plan, trials: Int) -> Bool {
  missed.size == trials and every at, is_miss in missed { is_miss == is_missed(plan, at + 1) }
}

spec fn FundBooks.are_of(self, kind: Kind, plan: Plan, number: Int) -> Bool {
  (@totals.shortfall > 0) == not covers(kind.rate(plan.deal), kind, plan, number)
    and every rate: Price {
      reaches(rate, @least_rate) == covers(rate, kind, plan, number)
    }
}

spec fn Books.are_of(self, plan: Plan, number: Int) -> Bool {
  trial.run(plan, number) returns _
    and @is_miss == is_missed(plan, number)
    and every kind: Kind { @funds[Int(kind)].are_of(kind, plan, number) }
}

// The trials are counted through a list of verdicts, since a claim's `count` can't fly them itself.
spec fn FundSummary.is_of(self, kind: Kind, plan: Plan, trials: Int, cover: Int) -> Bool {
  every rate: Price, verdicts: List<Bool> {
    if verdicts.size == trials and are_verdicts(verdicts, rate, kind, plan) {
      covered = verdicts.count(verdict => verdict)
      reaches(rate, @quote) == (100 * covered >= cover * trials)
        and if rate == kind.rate(plan.deal) { @trials_short == trials - covered }
    }
  }
}

// Trials are run this many at a time, since a million trials' yearly figures would fill gigabytes.
const batch_size = 4096

pub fn run_trials(plan: Plan, trials: TrialCount, cover: Cover) -> Pricing {
  // There are figures only if every trial finishes.
  claim if succeeds { result.trials == trials }
  claim every number in 1..=trials {
    if succeeds { trial.run(plan, number) returns _ }
  }

  // A low rate can't hide a miss.
  claim every missed: List<Bool> {
    if succeeds and are_misses(missed, plan, trials) {
      result.misses == missed.count(is_miss => is_miss)
    }
  }

  // The quote covers the share asked for, and no lower rate does. It's none if no rate does.
  claim every kind: Kind {
    if succeeds { result.funds[Int(kind)].is_of(kind, plan, trials, cover) }
  }

  (all, closings) = run_in_batches(plan, trials)
  Pricing {
    trials: all.size,
    misses: all.count(books => books.is_miss),
    funds: by_kind(kind => {
      FundSummary.new(kind, plan, all.map(books => books.funds[Int(kind)]), cover)
    }),
    closings,
  }
}

fn run_in_batches(plan: Plan, trials: TrialCount) -> (List<Books>, List<Totals>) {
  claim if succeeds {
    result.0.size == trials and every at, books in result.0 { books.are_of(plan, at + 1) }
  }

  var all = List<Books>(), closings = List<Totals>()
  while all.size < trials {
    done = all.size
    batch = parallel.filled_by(min(batch_size, trials - done), at => run_trial(plan, done + at + 1))
    prove every at in 0..batch.size { run_trial(plan, done + at + 1) returns _ }
    prove every at in 0..batch.size { batch[at].0.are_of(plan, done + at + 1) }
    all += batch.map(((books, _)) => books)
    for (_, years) in batch { add_years(edit closings, years) }
  }

  (all, closings)
}

// Returns the trial's books, and the totals of all its funds as each year ends.
fn run_trial(plan: Plan, number: Int) -> (Books, List<Totals>) {
  claim if succeeds { result.0.are_of(plan, number) }

  flown = trial.run(plan, number)
  ledgers = by_kind(kind => Ledger.new(kind, plan.deal, flown.events))
  books = Books {
    is_miss: Outcome.new(plan.deal, flown).is_miss(),
    funds: by_kind(kind => FundBooks.new(ledgers[Int(kind)], plan.deal, flown.events)),
  }

  var closings = List<Totals>()
  for ledger in ledgers { add_years(edit closings, ledger.closings) }

  (books, closings)
}

// The ledger is the one that was kept of these events.
fn FundBooks.new(ledger: Ledger, deal: Deal, events: [Event]) -> FundBooks {
  claim (result.totals.shortfall > 0) == not ledger.has_no_shortfall()
  claim every rate: Price {
    reaches(rate, result.least_rate) == pays_every_claim(rate, ledger.kind, deal.engines, events)
  }

  FundBooks {
    least_rate: rate.least_for_trial(ledger.kind, deal.engines, events),
    totals: ledger.totals(),
    not_claimed: ledger.not_claimed,
    steps: ledger.steps,
  }
}

fn add_years(edit closings: List<Totals>, more: [Totals]) {
  closings.grow_to(more.size, Totals {})
  for year, totals in more { closings[year].add(totals) }
}

fn FundSummary.new(kind: Kind, plan: Plan, trials: [FundBooks], cover: Cover) -> FundSummary {
  proved require every at, books in trials { books.are_of(kind, plan, at + 1) }
  claim result.is_of(kind, plan, trials.size, cover)

  least_rates = trials.map(books => books.least_rate)
  prove every rate: Price, verdicts: List<Bool> {
    if verdicts.size == trials.size and are_verdicts(verdicts, rate, kind, plan) {
      least_rates.count(least => reaches(rate, least)) == verdicts.count(verdict => verdict)
    }
  }

  var totals = Totals {}
  for books in trials { totals.add(books.totals) }

  steps = trials.sum(books => i128(books.steps))
  FundSummary {
    quote: rate.quote(least_rates, cover),
    average: rate.per_unit(kind, totals.paid_out + totals.shortfall, steps),
    totals,
    not_claimed: trials.sum(books => books.not_claimed),
    p90_shortfall: Spread.new(trials.map(books => books.totals.shortfall)).p90,
    trials_short: trials.count(books => books.totals.shortfall > 0),
    first_short: trials.find_where(books => books.totals.shortfall > 0).map(at => at + 1),
  }
}
