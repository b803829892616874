// The inspection of the engines when the lease ends.
import json { Json }
import ./engine { Engine }
import ./units { Degrees, Flights, Margin, Price }

pub data ReturnConditions is Json {
  margin_c: Degrees,
  part_flights: Flights,  // the flights that every part must have left
  penalty_per_engine: Price = 0,
}

pub table Shortfall | label: Str {
  low_margin        | "low margin"
  low_part_life     | "low part life"
  damaged           | "damaged"
  in_shop           | "in the shop"
}

pub spec fn is_returnable(engine: Engine, conditions: ReturnConditions, lease_days: Int) -> Bool {
  engine.margin.units >= conditions.margin_c.units
    and engine.damaged_modules.size == 0
    and engine.ready_day <= lease_days
    and every part in engine.parts {
      part.flown + conditions.part_flights <= part.kind.flight_limit
    }
}

pub spec fn falls_short(
  engine: Engine,
  shortfall: Shortfall,
  conditions: ReturnConditions,
  lease_days: Int,
) -> Bool {
  match shortfall {
    :low_margin => engine.margin.units < conditions.margin_c.units
    :low_part_life => any part in engine.parts {
      part.kind.flight_limit - part.flown < conditions.part_flights
    }
    :damaged => engine.damaged_modules.size > 0
    :in_shop => engine.ready_day > lease_days
  }
}

pub fn inspect(engine: Engine, conditions: ReturnConditions, lease_days: Int) -> List<Shortfall> {
  claim result.is_empty() == is_returnable(engine, conditions, lease_days)

  // One shortfall never hides another.
  claim every shortfall: Shortfall {
    result.has(shortfall) == falls_short(engine, shortfall, conditions, lease_days)
  }

  var shortfalls = List<Shortfall>()
  if engine.margin < Margin(conditions.margin_c) { shortfalls.push(:low_margin) }
  if not engine.has_part_life(conditions.part_flights) { shortfalls.push(:low_part_life) }
  if engine.is_damaged() { shortfalls.push(:damaged) }
  if engine.is_in_shop(lease_days) { shortfalls.push(:in_shop) }
  shortfalls
}
