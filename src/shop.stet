// A shop visit: choosing the repair package, and carrying it out.
import json { Json }
import ./engine { Engine, Standard }
import ./parts { Exchange, Part, Shelf, copies, total_flown }
import ./units { Days, Degrees, Margin, Name, Price }

pub data Package is Json {
  name: Name,
  price: Price,  // not counting new parts
  days: Days,
  restores_margin_to_c: Degrees?,
  opens: List<Name> = [],  // the modules in which it can repair damage and replace parts
}

fn Package.margin_after(self, margin: Margin) -> Margin {
  restored = Margin(@restores_margin_to_c else return margin)
  if restored > margin { restored } else { margin }
}

pub fn Package.reaches(self, engine: Engine, target: Standard) -> Bool {
  @margin_after(engine.margin) >= Margin(target.margin)
    and engine.damaged_modules.all(module => @opens.has(module))
    and engine.parts.all(part => {
      part.flights_left() >= target.part_flights
        or (@opens.has(part.kind.module) and part.kind.flight_limit >= target.part_flights)
    })
}

// Whether a package that reaches the target would do more than keep the engine in the shop.
pub fn Package.changes(self, engine: Engine, target: Standard) -> Bool {
  not engine.meets(target) or @margin_after(engine.margin) > engine.margin
}

// What it means for a package to meet a target, said without the code's helpers.
pub spec fn meets_target(package: Package, engine: Engine, target: Standard) -> Bool {
  has_margin = engine.margin.units >= target.margin.units
    or (package.restores_margin_to_c is some(restored) and restored >= target.margin)
  mends_damage = every module in engine.damaged_modules { package.opens.has(module) }
  renews_parts = every part in engine.parts {
    if part.flown + target.part_flights > part.kind.flight_limit {
      package.opens.has(part.kind.module) and target.part_flights <= part.kind.flight_limit
    }
  }

  has_margin and mends_damage and renews_parts
}

// A visit to this target would raise the margin, mend damage or replace a part.
pub spec fn does_work(package: Package, engine: Engine, target: Standard) -> Bool {
  (package.restores_margin_to_c is some(restored) and restored.units > engine.margin.units)
    or engine.damaged_modules.size > 0
    or any part in engine.parts { part.flown + target.part_flights > part.kind.flight_limit }
}

spec fn restores_to(package: Package, margin: Margin) -> Bool {
  package.restores_margin_to_c is some(restored) and restored.units == margin.units
}

pub data Work {
  package: Package,
  margin_before: Margin,
  margin_after: Margin,
  exchanges: List<Exchange>,
}

pub fn Work.new_parts_cost(self) -> i128 { @exchanges.sum(exchange => i128(exchange.cost())) }

// Of packages with the same price, this is the quickest, and then the first listed.
pub fn cheapest(packages: [Package]) -> Package? {
  packages.min_by(package => (package.price, package.days))
}

// Rebuilds the engine to the target, or returns none if no package can.
pub fn visit(
  edit engine: Engine,
  edit shelf: Shelf,
  packages: [Package],
  target: Standard,
  day: Int,
) -> Work? {
  // The visit uses the cheapest listed package that meets the target.
  claim (result is not none)
    == any package in packages { meets_target(package, old engine, target) }
  claim if result is some(work) {
    packages.has(work.package) and meets_target(work.package, old engine, target)
  }

  claim if result is some(work) {
    every other in packages {
      if meets_target(other, old engine, target) { work.package.price <= other.price }
    }
  }

  claim if result is not none { engine.meets(target) and engine.margin >= old engine.margin }
  claim if result is none { engine == old engine and shelf.parts == old shelf.parts }

  // It does no more than carry out that package, starting on this day.
  claim if result is some(work) {
    (engine.margin == old engine.margin or restores_to(work.package, engine.margin))
      and engine.ready_day == day + work.package.days
  }

  claim are_kept(
    old engine.parts + old shelf.parts,
    engine.parts + shelf.parts,
    old shelf.last_serial,
  )

  // Every package that reaches the target replaces the same parts, so the lowest price is also the
  // lowest bill.
  package = try cheapest(packages.filter(package => package.reaches(engine, target)))
  carry_out(edit engine, edit shelf, package, target, day)
}

// Rebuilds the engine to the target, with a package that has been chosen for it.
pub fn carry_out(
  edit engine: Engine,
  edit shelf: Shelf,
  package: Package,
  target: Standard,
  day: Int,
) -> Work {
  proved require meets_target(package, engine, target)
  claim result.package == package

  // Nobody pays for a visit that leaves the engine short, or with less margin than it came with.
  claim engine.meets(target) and engine.margin >= old engine.margin

  // The return check relies on this, to rule out a visit that changes nothing.
  claim does_work(package, old engine, target)
    == (engine.margin != old engine.margin
      or engine.parts != old engine.parts
      or engine.damaged_modules != old engine.damaged_modules)

  // It gets no more margin than the package gives, and is back no sooner, or a miss could be
  // hidden.
  claim engine.margin == old engine.margin or restores_to(package, engine.margin)
  claim engine.ready_day == day + package.days

  // The engine leaves with a full set of parts.
  claim engine.parts.size == old engine.parts.size
  claim every at, before in old engine.parts { engine.parts[at].kind == before.kind }

  // A part's count follows it, between the engine and the shelf.
  claim are_kept(
    old engine.parts + old shelf.parts,
    engine.parts + shelf.parts,
    old shelf.last_serial,
  )

  claim total_flown(engine.parts) + total_flown(shelf.parts)
    == total_flown(old engine.parts) + total_flown(old shelf.parts)

  margin_before = engine.margin
  engine.margin = package.margin_after(margin_before)
  engine.damaged_modules.clear()
  engine.ready_day = day + package.days
  exchanges = replace_short_parts(edit engine.parts, edit shelf, target.part_flights)
  Work { package, margin_before, margin_after: engine.margin, exchanges }
}

fn replace_short_parts(edit fitted: List<Part>, edit shelf: Shelf, needed: Int) -> List<Exchange> {
  claim fitted.size == old fitted.size
  claim every at, before in old fitted { is_renewed(before, fitted[at], needed) }
  claim are_kept(old fitted + old shelf.parts, fitted + shelf.parts, old shelf.last_serial)
  claim total_flown(fitted) + total_flown(shelf.parts)
    == total_flown(old fitted) + total_flown(old shelf.parts)

  var exchanges = List<Exchange>()
  for slot in 0..fitted.size {
    invariant fitted.size == old fitted.size and shelf.last_serial >= old shelf.last_serial

    if fitted[slot].flights_left() < needed {
      exchanges.push(shelf.exchange(edit fitted[slot], needed))
    }
  }

  exchanges
}

// A part with enough life stays. Any other gives way to one of its kind that has enough, if one
// can.
spec fn is_renewed(before: Part, after: Part, needed: Int) -> Bool {
  if before.flights_left() >= needed { return after == before }
  after.kind == before.kind and (after.flights_left() >= needed or needed > after.kind.flight_limit)
}

// No part has been lost, copied or given another count. Only unflown parts with new serial numbers
// have been added.
spec fn are_kept(before: [Part], after: [Part], last_serial: Int) -> Bool {
  every part: Part {
    if part.serial <= last_serial or part.flown > 0 { copies(after, part) == copies(before, part) }
  }
}
