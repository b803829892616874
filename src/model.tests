// Compares whole trials with a plain model that calls none of the program's functions. Its engines
// hold no parts. Instead it keeps an inventory, with one line for each part that says where it is.
import random
import ./deal { Deal, DeliveredEngine, Reserves }
import ./generated { Choices }
import ./outcome { Outcome }
import ./policy { Policy }
import ./samples { first_plan }
import ./shop { Package }
import ./summary { TrialCount }
import ./timetable { Route }
import ./trial
import ./units { Celsius }

pub data Line { serial: Int, kind: Int, left: Int, engine: Int?, was_removed: Bool = false }

// The model's own kinds of fund, so that it shares none of the program's rules for them.
pub type FundKind = restoration | parts

pub data State {
  margin: Celsius,
  pace: Int,
  rng: random.Rng,
  broken: List<Text> = [],
  shop_days_left: Int = 0,
  is_checked: Bool = false,
  was_excused: Bool = false,
  flights: Int = 0,
  minutes: Int = 0,
  funds: Map<FundKind, Int>,
}

// Money that moved, or didn't, for one of an engine's funds.
pub data Posting {
  day: Int,
  engine: Int,
  fund: FundKind,
  visit: Int? = none,  // its position in the log
  minutes: Int = 0,    // those of the flight that it's for
  paid_in: Int = 0,
  paid_out: Int = 0,
  shortfall: Int = 0,
  not_claimed: Int = 0,
}

// One shop visit. Its target is `margin` and `life`.
pub data Entry {
  day: Int,
  engine: Text,
  cause: Text,
  margin: Celsius,
  life: Int,
  package: Text,
  came_with: Celsius,
  left_with: Celsius,
}

// A part that gave way to another, in the visit at this position of the log.
pub data Swap { visit: Int, removed: Line, fitted: Line, is_bought: Bool }

// An engine that stayed out of the shop, when the log had this many visits. Either it flew on, or
// the return check gave up on it.
pub data Remark { visits: Int, day: Int, engine: Text, flies_on: Bool }

pub data Model {
  deal: Deal,
  policy: Policy,
  days: Int,
  wear_to_go: List<Celsius>,  // for each flight, the usual wear of it and all that follow it
  minutes: List<Int>,         // of each flight of a week
  inventory: List<Line> = [],
  engines: List<State> = [],
  wing: List<Int> = [],
  log: List<Entry> = [],
  swaps: List<Swap> = [],
  remarks: List<Remark> = [],
  postings: List<Posting> = [],
  package_cost: Int = 0,
  part_cost: Int = 0,
  flights: Int = 0,
  grounded_days: Int = 0,
}

pub data Stuck { day: Int }

// The routes of a week's flights, in order. Each flight leaves in the middle of its share of the
// week, and the first route listed wins a tie.
fn week_of(routes: [Route]) -> List<Route> {
  var week = List<Route>(), made = List.filled(routes.size, 0)
  for _ in 0..routes.sum(route => route.flights_per_week) {
    var next = 0
    for at, route in routes {
      is_sooner = (2 * made[at] + 1) * routes[next].flights_per_week
        < (2 * made[next] + 1) * route.flights_per_week
      if is_sooner { next = at }
    }

    made[next] += 1
    week.push(routes[next])
  }

  week
}

fn usual_wear(deal: Deal, route: Route) -> Celsius {
  per_1000 = deal.wear.c_per_1000_flights + deal.wear.c_per_1000_hours * route.hours
  Celsius.units((per_1000 * route.severity * 1e6).round().to_int() else panic("it's small"))
}

// The routes in these tests are given in thousandths of an hour at the finest.
fn minutes_of(route: Route) -> Int {
  thousandths = (route.hours * 1000.0).round().to_int() else panic("it's small")
  (thousandths * 60 + 500) / 1000
}

pub fn opening_funds(engine: DeliveredEngine) -> Map<FundKind, Int> {
  Map.of_pairs([(:restoration, engine.restoration_fund), (:parts, engine.parts_fund)])
}

fn Model.new(deal: Deal, policy: Policy, seed: Int, number: Int) -> Model {
  days = deal.lease_months * 36_525 / 1200
  week = week_of(deal.routes).map(route => usual_wear(deal, route))
  var wear_to_go: List<Celsius> = [0]
  for flight in reverse 0..days * week.size / 7 {
    wear_to_go.push(wear_to_go[wear_to_go.size - 1] + week[flight % week.size])
  }

  minutes = week_of(deal.routes).map(minutes_of)
  var model = Model { deal, policy, days, wear_to_go: wear_to_go.reversed(), minutes }
  for at, engine in deal.engines {
    var first = random.stream(seed, number), rng = random.stream(first.next(), at)
    reach = 100 * deal.wear.spread_percent
    pace = rng.between(10_000 - reach, 10_000 + reach)
    funds = opening_funds(engine)
    model.engines.push(State { margin: engine.margin_c, pace, rng, funds })
    for kind, part in deal.parts {
      flown = engine.flown_by_part.get(part.name) else engine.flown
      model.add_line(kind, part.flight_limit - flown, at)
    }
  }

  for spare in deal.spare_parts {
    for kind, part in deal.parts {
      if part.name != spare.part { continue }
      model.add_line(kind, part.flight_limit - spare.flown, none)
    }
  }

  model
}

fn Model.add_line(edit self, kind: Int, left: Int, engine: Int?) {
  @inventory.push(Line { serial: @inventory.size + 1, kind, left, engine })
}

fn Model.short_lines(self, engine: Int, life: Int) -> List<Line> {
  @inventory.filter(line => line.engine == engine and line.left < life)
}

fn Model.is_good(self, engine: Int, margin: Celsius, life: Int) -> Bool {
  state = @engines[engine]
  state.margin >= margin and state.broken.is_empty() and @short_lines(engine, life).is_empty()
}

fn Model.would_do(self, package: Package, engine: Int, margin: Celsius, life: Int) -> Bool {
  state = @engines[engine]
  for line in @short_lines(engine, life) {
    part = @deal.parts[line.kind]
    if part.flight_limit < life or not package.opens.has(part.module) { return false }
  }

  state.broken.all(module => package.opens.any(opened => opened == module))
    and max(state.margin, package.restores_margin_to_c else state.margin) >= margin
}

fn Model.by_price(self) -> List<Package> {
  @deal.packages.sorted_by(package => (package.price, package.days))
}

fn Model.rebuild(
  edit self,
  day: Int,
  engine: Int,
  cause: Str,
  package: Package,
  margin: Celsius,
  life: Int,
) {
  name = @deal.engines[engine].name
  came_with = @engines[engine].margin
  left_with = max(came_with, package.restores_margin_to_c else came_with)
  @log.push(Entry {
    day,
    engine: name,
    cause,
    margin,
    life,
    package: package.name,
    came_with,
    left_with,
  })

  @package_cost += package.price
  @wing.retain(other => other != engine)
  part_cost_before = @part_cost
  for short in @short_lines(engine, life).sorted_by(line => line.kind) {
    @renew(engine, short.kind, life)
  }

  @charge(day, engine, cause, :restoration, package.price)
  @charge(day, engine, cause, :parts, @part_cost - part_cost_before)

  edit state = @engines[engine]
  state.margin = left_with
  state.broken = []
  state.shop_days_left = package.days
}

fn Model.charge(edit self, day: Int, engine: Int, cause: Str, fund: FundKind, bill: Int) {
  var posting = Posting { day, engine, fund, visit: @log.size - 1 }
  if cause == "damage" {
    posting.not_claimed = bill
  } else {
    posting.paid_out = min(bill, @engines[engine].funds[fund])
    posting.shortfall = bill - posting.paid_out
  }

  @engines[engine].funds[fund] -= posting.paid_out
  @postings.push(posting)
}

// Pays an engine's funds for one flight.
fn Model.earn(edit self, day: Int, engine: Int, minutes: Int) {
  rates = @deal.reserves else Reserves {}
  edit state = @engines[engine]
  before = state.minutes * rates.per_hour / 60
  state.minutes += minutes
  for fund in FundKind.all {
    paid_in = match fund {
      :restoration => state.minutes * rates.per_hour / 60 - before
      :parts => rates.per_flight
    }

    state.funds[fund] += paid_in
    @postings.push(Posting { day, engine, fund, minutes, paid_in })
  }
}

fn Model.renew(edit self, engine: Int, kind: Int, life: Int) {
  // Of spares with equal life, the one that has waited longest is used, so lines go to the back.
  at = @inventory.find_where(line => line.engine == engine and line.kind == kind)
    else panic("it has one")
  removed = @inventory.remove(at)
  @inventory.push(Line { ..removed, engine: none, was_removed: true })

  part = @deal.parts[kind]
  for left in life..=part.flight_limit {
    for edit line in @inventory {
      if line.engine is none and line.kind == kind and line.left == left {
        line.engine = engine
        @swaps.push(Swap { visit: @log.size - 1, removed, fitted: line, is_bought: false })
        return
      }
    }
  }

  @add_line(kind, part.flight_limit, engine)
  @swaps.push(Swap {
    visit: @log.size - 1,
    removed,
    fitted: @inventory[@inventory.size - 1],
    is_bought: true,
  })

  @part_cost += part.price
}

fn Model.can_fly(edit self) -> Bool {
  for at, state in @engines {
    if @wing.size < @deal.engines_on_wing and state.shop_days_left <= 0 { @wing.push_unique(at) }
  }

  @wing.size == @deal.engines_on_wing
}

fn Model.fly(edit self, day: Int, flight: Int) {
  wear = @wear_to_go[flight] - @wear_to_go[flight + 1]
  @flights += 1
  for edit line in @inventory {
    if line.engine is some(at) and @wing.has(at) { line.left -= 1 }
  }

  for at in copy @wing {
    @earn(day, at, @minutes[flight % @minutes.size])
    edit state = @engines[at]
    state.flights += 1
    state.margin -= (wear * state.pace).div(10_000, :down)
    for damage in @deal.damage {
      if state.rng.float() >= damage.per_1000_flights / 1000.0 { continue }
      state.margin -= damage.margin_loss_c
      if damage.module is some(module) { state.broken.push(module) }
    }
  }
}

fn Model.complaint(self, engine: Int) -> Text {
  if not @engines[engine].broken.is_empty() { return "damage" }
  if @short_lines(engine, 1).is_empty() { "margin" } else { "part limit" }
}

fn Model.flights_by(self, day: Int) -> Int {
  day * @deal.routes.sum(route => route.flights_per_week) / 7
}

// The margin and the part life that an engine needs before this flight, to be returned. The day is
// that of its check, or of the start of its tapered visit.
fn Model.needs(self, day: Int, flight: Int) -> (Celsius, Int) {
  conditions = @deal.return_conditions
  to_go = @flights_by(@days) - flight
  var margin: Celsius = conditions.margin_c
  if to_go > 0 {
    if not @is_late(day) { margin = max(margin, @policy.remove_below_c) }
    margin += @policy.cushion_c
  }

  (margin + @wear_to_go[flight], conditions.part_flights + to_go)
}

// As the logbook numbers them, the last 10 days of 30 are 21 to 30.
fn Model.is_late(self, day: Int) -> Bool {
  first = @days - @policy.fly_on_days + 1
  first <= day + 1 <= @days
}

fn Model.is_excused(self, day: Int, engine: Int) -> Bool {
  @is_late(day) and @engines[engine].broken.is_empty() and @short_lines(engine, 1).is_empty()
}

fn Model.mend_before(edit self, day: Int, flight: Int) {
  var margin: Celsius = @policy.target_margin_c, life: Int = @policy.target_part_flights
  if @policy.taper {
    needs = @needs(day, flight)
    margin = min(margin, needs.0)
    life = min(life, needs.1)
  }

  for at in 0..@engines.size {
    if @engines[at].shop_days_left > 0 or @is_good(at, @policy.remove_below_c, 1) { continue }
    if @is_excused(day, at) {
      if not @engines[at].was_excused { @remark(day, at, flies_on: true) }
      @engines[at].was_excused = true
      continue
    }

    packages = @by_price()
    package = packages.first_where(package => @would_do(package, at, margin, life))
      else fail Stuck { day }
    @rebuild(day, at, @complaint(at), package, margin, life)
  }
}

fn Model.check(edit self, day: Int) {
  is_time = @policy.return_check_days is some(days) and @days - day <= days
  if not is_time { return }

  next = @flights_by(day)
  if next < @flights_by(@days) { @mend_before(day, next) }
  for at in 0..@engines.size {
    if @engines[at].is_checked or @engines[at].shop_days_left > 0 { continue }
    @engines[at].is_checked = true
    @check_engine(day, at)
  }
}

fn Model.check_engine(edit self, day: Int, engine: Int) {
  (margin, life) = @needs(day, @flights_by(day))
  if @is_good(engine, margin, life) { return }

  in_time = @by_price().filter(package => package.days <= @days - day)
  for package in in_time {
    if not @would_do(package, engine, margin, life) { continue }
    @rebuild(day, engine, "return check", package, margin, life)
    return
  }

  for package in in_time {
    (own_margin, own_life) = @needs(day, @flights_by(day + package.days))
    if not @would_do(package, engine, own_margin, own_life) { continue }

    // A visit is tried on a copy, to see whether it changes anything.
    var tried = copy self
    tried.rebuild(day, engine, "return check", package, own_margin, own_life)
    (before, after) = (@engines[engine], tried.engines[engine])
    if (after.margin, after.broken, tried.inventory) == (before.margin, before.broken, @inventory) {
      continue
    }

    @rebuild(day, engine, "return check", package, own_margin, own_life)
    return
  }

  @remark(day, engine, flies_on: false)
}

fn Model.remark(edit self, day: Int, engine: Int, flies_on: Bool) {
  @remarks.push(Remark { visits: @log.size, day, engine: @deal.engines[engine].name, flies_on })
}

fn Model.pass_day(edit self, day: Int) {
  @check(day)
  for flight in @flights_by(day)..@flights_by(day + 1) {
    @mend_before(day, flight)
    if @can_fly() { @fly(day, flight) }
  }

  if not @can_fly() { @grounded_days += 1 }
  for edit state in @engines { state.shop_days_left -= 1 }
}

pub fn fly_lease(deal: Deal, policy: Policy, seed: Int, number: Int) -> Model {
  var model = Model.new(deal, policy, seed, number)
  for day in 0..model.days { model.pass_day(day) }
  model.check(model.days)
  model
}

pub const shortfalls: List<Text> = ["low margin", "low part life", "damaged", "in the shop"]

// The ways in which one engine misses the return.
pub fn Model.findings_of(self, engine: Int) -> List<Text> {
  state = @engines[engine]
  is_found = [
    state.margin < @deal.return_conditions.margin_c,
    @short_lines(engine, @deal.return_conditions.part_flights).size > 0,
    state.broken.size > 0,
    state.shop_days_left > 0,
  ]
  List.filled_by(4, at => at).filter(at => is_found[at]).map(at => shortfalls[at])
}

pub fn Model.findings(self) -> List<Text> {
  List.filled_by(@engines.size, at => at).flat_map(at => @findings_of(at))
}

pub fn Model.missed_engines(self) -> Int {
  List.filled_by(@engines.size, at => at).count(at => @findings_of(at).size > 0)
}

pub fn Model.penalties(self) -> Int {
  @deal.return_conditions.penalty_per_engine * @missed_engines()
}

pub fn Model.grounding_cost(self) -> Int { @deal.grounded_day_cost * @grounded_days }

pub fn Model.cost(self) -> Int {
  @package_cost + @part_cost + @grounding_cost() + @penalties()
}

fn Model.wasted(self) -> List<Line> {
  @inventory.filter(line => line.was_removed and line.engine is none)
}

pub fn Model.wasted_flights(self) -> Int { @wasted().sum(line => line.left) }

pub fn Model.wasted_value(self) -> Int {
  @wasted().sum(line => {
    part = @deal.parts[line.kind]
    part.price * line.left / part.flight_limit
  })
}

test "a trial agrees with the plain model" (choices: Choices, seed: Int, number: TrialCount) {
  deal = choices.deal()
  plan = first_plan(deal, seed)
  model = fly_lease(deal, deal.policies[0], seed, number) catch stuck {
    _ = trial.run(plan, number) catch e {
      expect (e.trial, e.day) == (number, stuck.day)
      return
    }

    panic("only the model found no package")
  }

  flown = trial.run(plan, number)
  log = flown.visits().map(visit => {
    Entry {
      day: visit.day,
      engine: visit.engine,
      cause: visit.cause.label,
      margin: visit.target.margin,
      life: visit.target.part_flights,
      package: visit.work.package.name,
      came_with: Celsius.units(Int(visit.work.margin_before.units)),
      left_with: Celsius.units(Int(visit.work.margin_after.units)),
    }
  })

  expect log == model.log
  expect (flown.flights, flown.grounded_days) == (model.flights, model.grounded_days)

  for at, engine in flown.engines {
    lines = model.inventory.filter(line => line.engine == at).sorted_by(line => line.kind)
    expect engine.parts.map(part => (part.serial, part.kind.flight_limit - part.flown))
      == lines.map(line => (line.serial, line.left))
    expect engine.margin.units == model.engines[at].margin.units
  }

  outcome = Outcome.new(deal, flown)
  expect outcome.is_miss() == (model.missed_engines() > 0)
  expect outcome.shortfalls.map(shortfall => "{shortfall.label}") == model.findings()
  expect outcome.bill.total() == model.cost()
  expect outcome.wasted_flights == model.wasted_flights()
  expect outcome.wasted_value == model.wasted_value()
}
