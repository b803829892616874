// Parts that must retire after a set number of flights, and the shelf where they wait between
// engines. A part carries its own count, which only this module can change.
import json { Json }
import ./units { Flights, Name, Price }

// Every engine holds one part of each kind.
pub data PartKind is Json {
  name: Name,
  module: Name,  // the section of the engine that has to be opened to reach it
  flight_limit: FlightLimit,
  price: Price,
}

pub type FlightLimit = Flights where it >= 1

pub type Part { pub readonly serial: Int, pub readonly kind: PartKind, pub readonly flown: Flights }
  // No part ever flies beyond its flight limit.
  claim @flown <= @kind.flight_limit

pub fn Part.flights_left(self) -> Int { @kind.flight_limit - @flown }

pub spec fn total_flown(parts: [Part]) -> Int { parts.sum(part => part.flown) }

// The share of a new part's price that the remaining flights stand for, rounded down.
pub fn Part.value_left(self) -> i128 { i128(@kind.price) * @flights_left() / @kind.flight_limit }

pub fn Part.fly(edit self) {
  proved require @flights_left() > 0
  claim @flown == old @flown + 1 and @serial == old @serial and @kind == old @kind

  @flown += 1
}

// The parts that aren't in an engine. The shelf also gives out the serial numbers.
pub type Shelf { pub readonly parts: List<Part>, pub readonly last_serial: Int }

pub fn Shelf.new() -> Shelf { Shelf { parts: [], last_serial: 0 } }

// Brings a part into the lease, under the next serial number.
pub fn Shelf.register(edit self, kind: PartKind, flown: Flights) -> Part {
  require flown <= kind.flight_limit
  claim result.kind == kind and result.flown == flown and result.serial == @last_serial
  claim @last_serial == old @last_serial + 1 and @parts == old @parts

  @last_serial += 1
  Part { serial: @last_serial, kind, flown }
}

pub fn Shelf.stock(edit self, kind: PartKind, flown: Flights) {
  claim total_flown(@parts) == total_flown(old @parts) + flown

  part = @register(kind, flown)
  @parts.push(part)
}

// A record of one part giving way to another.
pub data Exchange { removed: Part, fitted: Part, is_bought: Bool }

pub fn Exchange.cost(self) -> Price {
  if @is_bought { @fitted.kind.price } else { 0 }
}

// Shelves the part in `slot`, and fits one that has at least `needed` flights left. That's the used
// part with the least to spare, or a new one if no used part will do.
pub fn Shelf.exchange(edit self, edit slot: Part, needed: Int) -> Exchange {
  claim result.removed == old slot and result.fitted == slot and slot.kind == old slot.kind
  claim if needed <= slot.kind.flight_limit { slot.flights_left() >= needed }
  claim @last_serial >= old @last_serial
  claim if result.is_bought { slot.flown == 0 and slot.serial > old @last_serial }

  // Apart from a part that's bought, the same parts are there afterward, with the same counts.
  claim every part: Part {
    copies(@parts, part) + (if part == slot and not result.is_bought { 1 } else { 0 })
      == copies(old @parts, part) + (if part == old slot { 1 } else { 0 })
  }

  claim total_flown(@parts) + slot.flown == total_flown(old @parts) + old slot.flown

  used = @find_closest_fit(slot.kind, needed)
  fitted = if used is some(at) { @parts.remove(at) } else { @register(slot.kind, 0) }
  removed = replace(edit slot, fitted)
  @parts.push(removed)
  Exchange { removed, fitted, is_bought: used is none }
}

// How many of `parts` have this part's serial number, kind and count.
pub spec fn copies(parts: [Part], part: Part) -> Int { parts.count(other => other == part) }

fn Shelf.find_closest_fit(self, kind: PartKind, needed: Int) -> Size? {
  claim if result is some(at) {
    at < @parts.size and @parts[at].kind == kind and @parts[at].flights_left() >= needed
  }

  var closest: Size? = none
  for at, part in @parts {
    if part.flights_left() < needed or part.kind != kind { continue }
    if closest is some(best) and @parts[best].flights_left() <= part.flights_left() { continue }
    closest = at
  }

  closest
}
