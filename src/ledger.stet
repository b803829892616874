// Keeps the books of one kind of reserve fund. They're worked out from a trial that's already been
// flown, so they can't change it.
import ./deal { Deal, DeliveredEngine }
import ./fund { Fund }
import ./trial { Event, Usage, Visit }
import ./units { Price }

// A rate is for one `unit`, and usage is counted in steps: minutes of an hour, or whole flights.
pub table Kind | unit: Str | steps_per_unit: Int {
  restoration  | "hour"    | 60
  parts        | "flight"  | 1
}

pub fn Kind.rate(self, deal: Deal) -> Price {
  reserves = deal.reserves else return 0
  match self {
    :restoration => reserves.per_hour
    :parts => reserves.per_flight
  }
}

pub fn Kind.opening(self, engine: DeliveredEngine) -> Price {
  match self {
    :restoration => engine.restoration_fund
    :parts => engine.parts_fund
  }
}

pub fn Kind.steps(self, usage: Usage) -> Int {
  match self {
    :restoration => usage.minutes
    :parts => usage.flights
  }
}

pub fn Kind.bill(self, visit: Visit) -> i128 {
  match self {
    :restoration => visit.work.package.price
    :parts => visit.work.new_parts_cost()
  }
}

// It's the total since delivery that's rounded down, so fractions carry over.
fn Kind.earnings(self, rate: Price, usage: Usage) -> i128 {
  i128(rate) * @steps(usage) / @steps_per_unit
}

pub fn is_claimed(visit: Visit) -> Bool { visit.cause is not :damage }

pub data Ledger {
  kind: Kind,
  funds: List<Fund>,  // in the order of the deal's engines
  not_claimed: i128 = 0,
  payments: List<i128> = [],    // what was paid out at each of the trial's events
  closings: List<Totals> = [],  // as each lease year ends
  steps: Int = 0,               // the usage of all the engines, by the end of the latest year
}

// Several funds added up. The amounts are those since delivery, apart from what's left.
pub data Totals { paid_in: i128 = 0, paid_out: i128 = 0, shortfall: i128 = 0, left: i128 = 0 }

pub fn Totals.add(edit self, other: Totals) {
  @paid_in += other.paid_in
  @paid_out += other.paid_out
  @shortfall += other.shortfall
  @left += other.left
}

pub fn Ledger.totals(self) -> Totals {
  Totals {
    paid_in: @funds.sum(fund => fund.paid_in),
    paid_out: @funds.sum(fund => fund.paid_out),
    shortfall: @funds.sum(fund => fund.shortfall),
    left: @funds.sum(fund => fund.left),
  }
}

pub fn Ledger.new(kind: Kind, deal: Deal, events: [Event]) -> Ledger {
  rate = kind.rate(deal)
  var ledger = Ledger { kind, funds: deal.engines.map(engine => Fund.new(kind.opening(engine))) }
  for event in events {
    var paid: i128 = 0
    match event {
      :visit(visit) => paid = ledger.settle(rate, visit)
      :no_visit(_, _) => {}
      :year_end(usages) => ledger.end_year(rate, usages)
    }

    ledger.payments.push(paid)
  }

  ledger
}

// Returns what the engine's fund pays toward the visit.
fn Ledger.settle(edit self, rate: Price, visit: Visit) -> i128 {
  edit fund = @funds[visit.place]
  fund.earn(@kind.earnings(rate, visit.usage))
  if is_claimed(visit) { return fund.pay(@kind.bill(visit)) }

  @not_claimed += @kind.bill(visit)
  0
}

fn Ledger.end_year(edit self, rate: Price, usages: [Usage]) {
  for place, edit fund in @funds { fund.earn(@kind.earnings(rate, usages[place])) }
  @closings.push(@totals())
  @steps = usages.sum(usage => @kind.steps(usage))
}
