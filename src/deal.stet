// The file that the team supplies, and the checks that its sections agree with each other.
import json { Json }
import ./engine { Damage }
import ./handback { ReturnConditions }
import ./parts { PartKind }
import ./policy { Policy }
import ./shop { Package }
import ./timetable { Routes, Wear }
import ./units { Degrees, Flights, Name, Price }

pub data Deal is Json {
  lease_months: Months,
  engines_on_wing: EngineCount = 2,
  grounded_day_cost: Price = 0,
  routes: Routes,
  wear: Wear,
  modules: List<Name>,
  parts: List<PartKind>,
  damage: List<Damage> = [],
  engines: List<DeliveredEngine>,  // the first start on the wing, and the rest are spares
  spare_parts: List<SparePart> = [],
  packages: List<Package>,
  return_conditions: ReturnConditions,
  reserves: Reserves? = none,
  policies: List<Policy>,
}

pub type Months = Int where 1 <= it <= 1200
pub type EngineCount = Int where it >= 1

pub data DeliveredEngine is Json {
  name: Name,
  margin_c: Degrees,
  flown: Flights,  // the count of every part that isn't in flown_by_part
  flown_by_part: Map<Text, Flights> = Map(),
  restoration_fund: Price = 0,  // the opening balances of its reserves
  parts_fund: Price = 0,
}

// What the lessee pays into an engine's restoration fund and its parts fund.
pub data Reserves is Json { per_hour: Price = 0, per_flight: Price = 0 }

pub data SparePart is Json { part: Name, flown: Flights }

pub data InvalidDeal { message: Text }

pub fn DeliveredEngine.flown_by(self, part: Str) -> Flights { @flown_by_part.get(part) else @flown }

// A year is 365.25 days, and the total is rounded down.
pub fn Deal.lease_days(self) -> Int { @lease_months * 1461 / 48 }

// The days from delivery to the end of this many whole lease years.
pub fn days_in_years(years: Int) -> Int { years * 1461 / 4 }

pub fn Deal.parse(source: [u8]) -> Deal {
  deal = json.decode_strict<Deal>(source) catch e { fail InvalidDeal { message: "{e}" } }
  deal.check_sizes()
  deal.check_names()
  deal.check_modules()
  deal.check_counts()
  deal
}

fn invalid(path: Str, reason: Str) -> InvalidDeal {
  InvalidDeal { message: "\"{path}\": {reason}" }
}

fn Deal.check_sizes(self) {
  if @packages.is_empty() { fail invalid("packages", "can't be empty") }
  if @policies.is_empty() { fail invalid("policies", "can't be empty") }
  if @engines.size < @engines_on_wing {
    fail invalid("engines", "lists {@engines.size}, but engines_on_wing is {@engines_on_wing}")
  }
}

fn Deal.check_names(self) {
  check_unique("parts", @parts.map(part => part.name))
  check_unique("engines", @engines.map(engine => engine.name))
  check_unique("packages", @packages.map(package => package.name))
  check_unique("policies", @policies.map(policy => policy.name))
}

fn check_unique(section: Str, names: [Name]) {
  for at, name in names {
    if names[..at].has(name) {
      fail invalid("{section}[{at}].name", "\"{name}\" is listed twice")
    }
  }
}

fn Deal.check_modules(self) {
  for at, part in @parts { @check_module("parts[{at}].module", part.module) }
  for at, damage in @damage {
    if damage.module is some(module) { @check_module("damage[{at}].module", module) }
  }

  for at, package in @packages {
    for module in package.opens { @check_module("packages[{at}].opens", module) }
  }
}

fn Deal.check_module(self, path: Str, module: Name) {
  if not @modules.has(module) { fail invalid(path, "\"{module}\" isn't listed in modules") }
}

fn Deal.check_counts(self) {
  for at, engine in @engines {
    for part, flown in engine.flown_by_part { @check_count("engines[{at}]", part, flown) }
    for part in @parts {
      @check_count("engines[{at}]", part.name, engine.flown_by(part.name))
    }
  }

  for at, spare in @spare_parts { @check_count("spare_parts[{at}]", spare.part, spare.flown) }
}

fn Deal.check_count(self, path: Str, part: Str, flown: Flights) {
  kind = @part_named(part) else fail invalid(path, "\"{part}\" isn't listed in parts")
  if flown > kind.flight_limit {
    fail invalid(path, "\"{part}\" has flown {flown}, beyond its limit of {kind.flight_limit}")
  }
}

pub fn Deal.part_named(self, name: Str) -> PartKind? {
  @parts.first_where(part => part.name == name)
}
