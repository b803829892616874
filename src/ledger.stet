// Keeps the books of one kind of reserve fund. They're worked out from a trial that's already been
// flown, so they can't change it.
import ./deal { Deal, DeliveredEngine }
import ./fund { Fund }
import ./record { Event, Usage, Visit }
import ./units { Price }

// A rate is for one `unit`, and usage is counted in steps: minutes of an hour, or whole flights.
pub table Kind | title: Str    | unit: Str | steps_per_unit: Int {
  restoration  | "Restoration" | "hour"    | 60
  parts        | "Parts"       | "flight"  | 1
}

// One value for each kind of fund, at the position `Int(kind)`.
pub type ByKind<T> = [T; Kind.all.size]

// This runs in every trial, where `arrays.map` would cost allocations.
pub fn by_kind<T: Owned>(value: fn(Kind) -> T) -> ByKind<T> { [value(:restoration), value(:parts)] }

pub fn Kind.rate(self, deal: Deal) -> Price {
  reserves = deal.reserves else return 0
  match self {
    :restoration => reserves.per_hour
    :parts => reserves.per_flight
  }
}

pub fn Kind.opening(self, engine: DeliveredEngine) -> Price {
  match self {
    :restoration => engine.restoration_fund
    :parts => engine.parts_fund
  }
}

pub fn Kind.steps(self, usage: Usage) -> Int {
  match self {
    :restoration => usage.minutes
    :parts => usage.flights
  }
}

pub fn Kind.bill(self, visit: Visit) -> i128 {
  match self {
    :restoration => visit.work.package.price
    :parts => visit.work.new_parts_cost()
  }
}

// It's the total since delivery that's rounded down, so fractions carry over.
fn Kind.earnings(self, rate: Price, usage: Usage) -> i128 {
  claim result == earned(self, rate, usage)

  i128(rate) * @steps(usage) / @steps_per_unit
}

pub fn is_claimed(visit: Visit) -> Bool { visit.cause is not :damage }

pub data Ledger {
  kind: Kind,
  funds: List<Fund>,  // in the order of the deal's engines
  not_claimed: i128 = 0,
  payments: List<i128> = [],    // what was paid toward each of the trial's visits
  closings: List<Totals> = [],  // as each lease year ends
  steps: Int = 0,               // the usage of all the engines, by the end of the latest year
}

// Several funds added up. The amounts are those since delivery, apart from what's left.
pub data Totals { paid_in: i128 = 0, paid_out: i128 = 0, shortfall: i128 = 0, left: i128 = 0 }

pub fn Totals.add(edit self, other: Totals) {
  @paid_in += other.paid_in
  @paid_out += other.paid_out
  @shortfall += other.shortfall
  @left += other.left
}

pub fn Ledger.totals(self) -> Totals {
  claim (result.shortfall > 0) == not @has_no_shortfall()
  claim @funds.sum(fund => fund.opening) + result.paid_in == result.paid_out + result.left

  Totals {
    paid_in: @funds.sum(fund => fund.paid_in),
    paid_out: @funds.sum(fund => fund.paid_out),
    shortfall: @funds.sum(fund => fund.shortfall),
    left: @funds.sum(fund => fund.left),
  }
}

// What the event costs in packages, or in new parts, said without the code's helpers.
spec fn cost_of(event: Event, kind: Kind) -> Int {
  :visit(visit) = event else return 0
  if kind is :restoration { return visit.work.package.price }
  visit.work.exchanges.sum(exchange => exchange.cost())
}

spec fn is_for_damage(event: Event) -> Bool { event is :visit(visit) and visit.cause is :damage }

// All that the engine in this place claims.
pub spec fn claims_of(place: Int, kind: Kind, events: [Event]) -> Int {
  events.sum(event => {
    is_its_own = event is :visit(visit) and visit.place == place
    if is_its_own and not is_for_damage(event) { cost_of(event, kind) } else { 0 }
  })
}

pub spec fn earned(kind: Kind, rate: Int, usage: Usage) -> Int {
  if kind is :restoration { rate * usage.minutes / 60 } else { rate * usage.flights }
}

// At each visit, all that the engine's fund has had covers all that's been claimed from it.
pub spec fn pays_every_claim(
  rate: Int,
  kind: Kind,
  engines: [DeliveredEngine],
  events: [Event],
) -> Bool {
  every at, event in events {
    if event is :visit(visit) and visit.place < engines.size {
      claims_of(visit.place, kind, events[..at + 1])
        <= kind.opening(engines[visit.place]) + earned(kind, rate, visit.usage)
    }
  }
}

pub spec fn Ledger.has_no_shortfall(self) -> Bool {
  every fund in @funds { fund.shortfall == 0 }
}

// Each engine's fund opens with its own balance, and answers for its own claims and no others.
spec fn Ledger.keeps_funds_apart(self, engines: [DeliveredEngine], events: [Event]) -> Bool {
  @funds.size == engines.size and every place, fund in @funds {
    fund.opening == @kind.opening(engines[place])
      and fund.paid_out + fund.shortfall == claims_of(place, @kind, events)
  }
}

// Every bill is paid, short or not claimed, and just those for damage aren't claimed.
spec fn Ledger.has_every_bill(self, events: [Event]) -> Bool {
  @funds.sum(fund => fund.paid_out) + @funds.sum(fund => fund.shortfall) + @not_claimed
      == events.sum(event => cost_of(event, @kind))
    and @not_claimed
      == events.sum(event => if is_for_damage(event) { cost_of(event, @kind) } else { 0 })
}

pub fn Ledger.new(kind: Kind, deal: Deal, events: [Event]) -> Ledger {
  claim result.kind == kind
  claim result.keeps_funds_apart(deal.engines, events)
  claim result.has_every_bill(events)
  claim result.has_no_shortfall() == pays_every_claim(kind.rate(deal), kind, deal.engines, events)

  rate = kind.rate(deal)
  var ledger = Ledger { kind, funds: deal.engines.map(engine => Fund.new(kind.opening(engine))) }
  for at, event in events {
    invariant ledger.kind == kind and ledger.keeps_funds_apart(deal.engines, events[..at])
    invariant ledger.has_every_bill(events[..at])
    invariant ledger.has_no_shortfall() == pays_every_claim(rate, kind, deal.engines, events[..at])

    match event {
      :visit(visit) => ledger.settle(rate, visit)
      :no_visit(_, _) | :flies_on(_, _) => {}
      :year_end(usages) => ledger.end_year(rate, usages)
    }
  }

  ledger
}

fn Ledger.settle(edit self, rate: Price, visit: Visit) {
  edit fund = @funds[visit.place]
  fund.earn(@kind.earnings(rate, visit.usage))
  bill = @kind.bill(visit)
  claimed = if is_claimed(visit) { bill } else { 0 }
  @payments.push(fund.pay(claimed))
  @not_claimed += bill - claimed
}

fn Ledger.end_year(edit self, rate: Price, usages: [Usage]) {
  for place, edit fund in @funds { fund.earn(@kind.earnings(rate, usages[place])) }
  @closings.push(@totals())
  @steps = usages.sum(usage => @kind.steps(usage))
}
