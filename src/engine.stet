// One engine, and how a flight ages it.
import json { Json }
import ./parts { Part, total_flown }
import ./units { Celsius, Degrees, Margin, Name }

pub data Engine {
  name: Name,
  margin: Margin,
  parts: List<Part>,
  damaged_modules: List<Name> = [],
  ready_day: Int = 0,  // the first day after its latest shop visit, counting from 0
}

// The least that an engine has to have, whether to leave the shop or to be returned.
pub data Standard { margin: Celsius, part_flights: Int }

// A kind of surprise. If it names a module, the engine can't fly until that has been opened.
pub data Damage is Json {
  name: Name,
  per_1000_flights: DamageRate,
  margin_loss_c: Degrees = 0,
  module: Name?,
}

pub type DamageRate = F64 where 0.0 <= it <= 1000.0, "must be 0 to 1000"

pub fn Engine.is_in_shop(self, day: Int) -> Bool { day < @ready_day }

pub fn Engine.is_damaged(self) -> Bool { not @damaged_modules.is_empty() }

pub fn Engine.has_part_life(self, flights: Int) -> Bool {
  @parts.all(part => part.flights_left() >= flights)
}

pub fn Engine.meets(self, standard: Standard) -> Bool {
  // Other claims rest on this function, so its meaning is stated without helpers.
  claim result
    == (@damaged_modules.size == 0
      and @margin.units >= standard.margin.units
      and every part in @parts { part.flown + standard.part_flights <= part.kind.flight_limit })

  not @is_damaged() and @margin >= Margin(standard.margin) and @has_part_life(standard.part_flights)
}

pub fn Engine.fly(edit self, wear: Celsius) {
  proved require @has_part_life(1)

  // The flight is counted once on every part.
  claim flew_once(old @parts, @parts)
  claim total_flown(@parts) == total_flown(old @parts) + @parts.size

  @margin.lose(wear)
  for edit part in @parts { part.fly() }
}

pub spec fn flew_once(before: [Part], after: [Part]) -> Bool {
  after.size == before.size and every at, part in before {
    after[at].serial == part.serial
      and after[at].kind == part.kind
      and after[at].flown == part.flown + 1
  }
}

pub fn Engine.suffer(edit self, damage: Damage) {
  claim @parts == old @parts and @margin.units == old @margin.units - damage.margin_loss_c.units

  // New damage never hides old damage from the shop or the inspection.
  claim every module in old @damaged_modules { @damaged_modules.has(module) }
  claim if damage.module is some(module) { @damaged_modules.has(module) }

  @margin.lose(damage.margin_loss_c)
  if damage.module is some(module) { @damaged_modules.push(module) }
}
