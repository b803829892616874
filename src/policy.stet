// A repair policy: when an engine comes off the wing, and how much of it is rebuilt.
import json { Json }
import ./engine { Engine, Standard }
import ./handback { ReturnConditions }
import ./timetable { Outlook }
import ./units { Days, Degrees, Flights, Margin, Name }

pub data Policy is Json {
  name: Name,
  remove_below_c: Degrees = 0,
  target_margin_c: Degrees,
  target_part_flights: Flights,
  taper: Bool = false,  // whether to lower the target to what the rest of the lease needs
  // how long before the return to rebuild an engine that would miss it
  return_check_days: Days? = none,
  cushion_c: Degrees = 0,  // extra margin, in case an engine wears faster than forecast
  fly_on_days: Days = 0,   // the lease's last days, in which low margin doesn't take an engine off
}
  where target_margin_c >= remove_below_c, "target_margin_c can't be under remove_below_c",
    target_part_flights >= 1, "target_part_flights must be at least 1"

pub table Cause | label: Str {
  margin        | "margin"
  part_limit    | "part limit"
  damage        | "damage"
  return_check  | "return check"
}

// Why the engine is due for its usual visit, or none if it isn't.
pub fn Policy.removal_cause(self, engine: Engine) -> Cause? {
  claim (result is none) == engine.meets(Standard { margin: @remove_below_c, part_flights: 1 })

  if engine.is_damaged() { return :damage }
  if not engine.has_part_life(1) { return :part_limit }
  if engine.margin < Margin(@remove_below_c) { return :margin }
  none
}

// In this file, `days_left` includes today.
pub fn Policy.is_in_last_days(self, days_left: Int) -> Bool { days_left <= @fly_on_days }

// What to aim for today, so that an engine stays on the wing for the rest of its flights and can
// then be returned.
pub fn Policy.return_standard(
  self,
  conditions: ReturnConditions,
  rest: Outlook,
  days_left: Int,
) -> Standard {
  // After the last flight, the engine can neither wear nor be taken off.
  if rest.flights == 0 {
    return Standard { margin: conditions.margin_c, part_flights: conditions.part_flights }
  }

  // In the last days, low margin can't take it off either.
  floor = if @is_in_last_days(days_left) {
    conditions.margin_c
  } else {
    max(conditions.margin_c, @remove_below_c)
  }

  Standard {
    margin: floor + rest.wear + @cushion_c,
    part_flights: conditions.part_flights + rest.flights,
  }
}

// What an engine that can't make another flight is rebuilt to.
pub fn Policy.target(
  self,
  conditions: ReturnConditions,
  rest: Outlook,
  days_left: Int,
) -> Standard {
  require rest.flights > 0
  claim if not @taper {
    result.margin == @target_margin_c and result.part_flights == @target_part_flights
  }

  // Tapering never asks for more, and never saves on what the engine needs to be returned.
  claim result.margin <= @target_margin_c and result.part_flights <= @target_part_flights
  claim if result.margin < @target_margin_c {
    result.margin - rest.wear - @cushion_c >= conditions.margin_c
  }

  // Nor does it leave an engine to come off again for its margin, unless it can fly on.
  claim if result.margin < @target_margin_c and days_left > @fly_on_days {
    result.margin - rest.wear - @cushion_c >= @remove_below_c
  }

  claim if result.part_flights < @target_part_flights {
    result.part_flights - rest.flights >= conditions.part_flights
  }

  full = Standard { margin: @target_margin_c, part_flights: @target_part_flights }
  if not @taper { return full }

  enough = @return_standard(conditions, rest, days_left)
  Standard {
    margin: min(full.margin, enough.margin),
    part_flights: min(full.part_flights, enough.part_flights),
  }
}
