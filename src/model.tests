// Compares whole trials with a plain model that calls none of the program's functions. Its engines
// hold no parts. Instead it keeps a ledger, with one line for each part that says where it is.
import random
import ./deal { Deal, DeliveredEngine, SparePart }
import ./engine { Damage }
import ./handback { ReturnConditions }
import ./outcome { Outcome }
import ./policy { Policy }
import ./samples
import ./shop { Package }
import ./trial { Plan }
import ./units { Celsius }

data Line { kind: Int, left: Int, engine: Int?, was_removed: Bool = false }

data State {
  margin: Celsius,
  pace: Int,
  rng: random.Rng,
  broken: List<Text> = [],
  shop_days_left: Int = 0,
  is_checked: Bool = false,
}

data Model {
  deal: Deal,
  ledger: List<Line> = [],
  engines: List<State> = [],
  wing: List<Int> = [],
  log: List<Text> = [],
  cost: Int = 0,
  grounded_days: Int = 0,
}

data Stuck { day: Int }

fn Model.new(deal: Deal, seed: Int) -> Model {
  var model = Model { deal }
  for at, engine in deal.engines {
    var first = random.stream(seed, 1), rng = random.stream(first.next(), at)
    reach = 100 * deal.wear.spread_percent
    pace = rng.between(10_000 - reach, 10_000 + reach)
    model.engines.push(State { margin: engine.margin_c, pace, rng })
    for kind, part in deal.parts {
      model.ledger.push(Line { kind, left: part.flight_limit - engine.flown, engine: at })
    }
  }

  for spare in deal.spare_parts {
    for kind, part in deal.parts {
      if part.name != spare.part { continue }
      model.ledger.push(Line { kind, left: part.flight_limit - spare.flown, engine: none })
    }
  }

  model
}

fn Model.short_lines(self, engine: Int, life: Int) -> List<Line> {
  @ledger.filter(line => line.engine == engine and line.left < life)
}

fn Model.is_good(self, engine: Int, margin: Celsius, life: Int) -> Bool {
  state = @engines[engine]
  state.margin >= margin and state.broken.is_empty() and @short_lines(engine, life).is_empty()
}

fn Model.would_do(self, package: Package, engine: Int, margin: Celsius, life: Int) -> Bool {
  state = @engines[engine]
  for line in @short_lines(engine, life) {
    part = @deal.parts[line.kind]
    if part.flight_limit < life or not package.opens.has(part.module) { return false }
  }

  state.broken.all(module => package.opens.any(opened => opened == module))
    and max(state.margin, package.restores_margin_to_c else state.margin) >= margin
}

fn Model.rebuild(edit self, day: Int, engine: Int, margin: Celsius, life: Int) -> Bool {
  by_price = @deal.packages.sorted_by(package => package.price)
  package =
    by_price.first_where(package => @would_do(package, engine, margin, life)) else return false
  @log.push("{day} {@deal.engines[engine].name} {package.name}")
  @cost += package.price
  @wing.retain(other => other != engine)
  for short in @short_lines(engine, life).sorted_by(line => line.kind) {
    @renew(engine, short.kind, life)
  }

  edit state = @engines[engine]
  state.margin = max(state.margin, package.restores_margin_to_c else state.margin)
  state.broken = []
  state.shop_days_left = package.days
  true
}

fn Model.renew(edit self, engine: Int, kind: Int, life: Int) {
  // Of spares with equal life, the one that has waited longest is used, so lines go to the back.
  at = @ledger.find_where(line => line.engine == engine and line.kind == kind)
    else panic("it has one")
  removed = @ledger.remove(at)
  @ledger.push(Line { ..removed, engine: none, was_removed: true })

  part = @deal.parts[kind]
  for left in life..=part.flight_limit {
    for edit line in @ledger {
      if line.engine is none and line.kind == kind and line.left == left {
        line.engine = engine
        return
      }
    }
  }

  @ledger.push(Line { kind, left: part.flight_limit, engine })
  @cost += part.price
}

fn Model.can_fly(edit self) -> Bool {
  for at, state in @engines {
    if @wing.size < @deal.engines_on_wing and state.shop_days_left <= 0 { @wing.push_unique(at) }
  }

  @wing.size == @deal.engines_on_wing
}

fn Model.fly(edit self) {
  for edit line in @ledger {
    if line.engine is some(at) and @wing.has(at) { line.left -= 1 }
  }

  for at in @wing {
    edit state = @engines[at]
    state.margin -= wear.div(10_000, :down) * state.pace
    for damage in @deal.damage {
      if state.rng.float() >= damage.per_1000_flights / 1000.0 { continue }
      state.margin -= damage.margin_loss_c
      if damage.module is some(module) { state.broken.push(module) }
    }
  }
}

fn Model.pass_day(edit self, day: Int) {
  policy = @deal.policies[0]
  conditions = @deal.return_conditions
  weekly = @deal.routes[0].flights_per_week
  all_flights = lease_days * weekly / 7
  end_margin = max(conditions.margin_c, policy.remove_below_c) + policy.cushion_c

  for at in 0..@engines.size {
    is_time = policy.return_check_days is some(days) and lease_days - day <= days
    if not is_time or @engines[at].is_checked or @engines[at].shop_days_left > 0 { continue }
    if not @is_good(at, policy.remove_below_c, 1) { continue }
    @engines[at].is_checked = true
    to_go = all_flights - day * weekly / 7
    (margin, life) = (end_margin + wear * to_go, conditions.part_flights + to_go)
    if not @is_good(at, margin, life) { _ = @rebuild(day, at, margin, life) }
  }

  for flight in day * weekly / 7..(day + 1) * weekly / 7 {
    to_go = all_flights - flight
    var margin: Celsius = policy.target_margin_c, life: Int = policy.target_part_flights
    if policy.taper {
      margin = min(margin, end_margin + wear * to_go)
      life = min(life, conditions.part_flights + to_go)
    }

    for at in 0..@engines.size {
      if @is_good(at, policy.remove_below_c, 1) { continue }
      if not @rebuild(day, at, margin, life) { fail Stuck { day } }
    }

    if @can_fly() { @fly() }
  }

  if not @can_fly() { @grounded_days += 1 }
  for edit state in @engines { state.shop_days_left -= 1 }
}

const lease_days = 121
const wear: Celsius = 0.1

type Small = Int where 0 <= it <= 100
type Positive = Int where 1 <= it <= 100

data Choices {
  engines: [(Small, Small); 3],
  on_wing: Small,
  weekly_flights: Positive,
  spare_disks: [Small; 2],
  damage_rate: Small,
  spread: Small,
  return_margin: Small,
  return_life: Small,
  remove_below: Small,
  target_margin: Small,
  target_life: Positive,
  taper: Bool,
  check_days: Small?,
}

fn degrees(whole: Int) -> Celsius { Celsius.units(whole * 1_000_000_000) }

fn Choices.deal(self) -> Deal {
  var deal = samples.small_deal()
  deal.engines = List.filled_by(3, at => {
    DeliveredEngine { name: "E{at}", margin_c: degrees(@engines[at].0), flown: @engines[at].1 }
  })

  deal.engines_on_wing = 1 + @on_wing % 3
  deal.routes[0].flights_per_week = @weekly_flights
  deal.wear.spread_percent = @spread
  deal.spare_parts = @spare_disks.map(flown => SparePart { part: "disk", flown })
  deal.damage = [
    Damage { name: "bird", per_1000_flights: F64(@damage_rate) / 4.0, module: "fan" },
    Damage { name: "dust", per_1000_flights: F64(@damage_rate), margin_loss_c: 4, module: none },
  ]
  deal.return_conditions = ReturnConditions {
    margin_c: degrees(@return_margin),
    part_flights: @return_life,
    penalty_per_engine: 7,
  }

  deal.policies = [
    Policy {
      name: "generated",
      remove_below_c: degrees(@remove_below / 10),
      target_margin_c: degrees(@remove_below / 10 + @target_margin * 3 / 4),
      target_part_flights: @target_life,
      taper: @taper,
      return_check_days: @check_days,
      cushion_c: 1,
    },
  ]
  deal
}

test "a trial agrees with the plain model" (choices: Choices, seed: Int) {
  deal = choices.deal()
  plan = Plan.new(deal, deal.policies[0], seed)
  var model = Model.new(deal, seed)
  for day in 0..lease_days {
    model.pass_day(day) catch stuck {
      _ = trial.run(plan, 1) catch e {
        expect e.day == stuck.day
        return
      }

      panic("only the model found no package")
    }
  }

  flown = trial.run(plan, 1)
  expect flown.visits.map(visit => "{visit.day} {visit.engine} {visit.work.package.name}")
    == model.log
  expect flown.grounded_days == model.grounded_days

  var missed = 0
  for at, engine in flown.engines {
    lines = model.ledger.filter(line => line.engine == at).sorted_by(line => line.kind)
    expect engine.parts.map(part => part.kind.flight_limit - part.flown)
      == lines.map(line => line.left)
    expect engine.margin == model.engines[at].margin
    is_good =
      model.is_good(at, deal.return_conditions.margin_c, deal.return_conditions.part_flights)
    if not is_good or model.engines[at].shop_days_left > 0 { missed += 1 }
  }

  outcome = Outcome.new(deal, flown)
  wasted = model.ledger.filter(line => line.was_removed and line.engine is none)
  expect outcome.is_miss() == (missed > 0)
  expect outcome.bill.total() == model.cost + 10 * model.grounded_days + 7 * missed
  expect outcome.wasted_flights == wasted.sum(line => line.left)
}
