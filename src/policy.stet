// A repair policy: when an engine comes off the wing, and how much of it is rebuilt.
import json { Json }
import ./engine { Engine, Standard }
import ./units { Days, Degrees, Flights, Margin, Name }

pub data Policy is Json {
  name: Name,
  remove_below_c: Degrees = 0,
  target_margin_c: Degrees,
  target_part_flights: Flights,
  taper: Bool = false,  // whether to lower the target to what the rest of the lease needs
  // how long before the return to rebuild an engine that would miss it
  return_check_days: Days? = none,
  cushion_c: Degrees = 0,  // extra margin, in case an engine wears faster than forecast
  fly_on_days: Days = 0,   // the lease's last days, in which low margin doesn't take an engine off
}
  where target_margin_c >= remove_below_c, "target_margin_c can't be under remove_below_c",
    target_part_flights >= 1, "target_part_flights must be at least 1"

pub table Cause | label: Str {
  margin        | "margin"
  part_limit    | "part limit"
  damage        | "damage"
  return_check  | "return check"
}

// Why the engine is due for its usual visit, or none if it isn't.
pub fn Policy.removal_cause(self, engine: Engine) -> Cause? {
  claim (result is none) == engine.meets(Standard { margin: @remove_below_c, part_flights: 1 })

  if engine.is_damaged() { return :damage }
  if not engine.has_part_life(1) { return :part_limit }
  if engine.margin < Margin(@remove_below_c) { return :margin }
  none
}
