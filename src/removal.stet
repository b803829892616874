// Decides whether an engine comes off for its usual visit, or flies on through the last days.
import ./engine { Engine }
import ./plan { Plan, is_in_last_days }
import ./policy { Cause }

pub type Decision =
  | no_action
  | flies_on  // it's due for its margin, and stays in service
  | comes_off(Cause)

// It could make another flight, if margin didn't matter.
pub spec fn is_sound(engine: Engine) -> Bool {
  engine.damaged_modules.size == 0
    and every part in engine.parts { part.flown < part.kind.flight_limit }
}

pub spec fn stays_in_service(engine: Engine, plan: Plan, day: Int) -> Bool {
  is_sound(engine)
    and (engine.margin.units >= plan.policy.remove_below_c.units or is_in_last_days(plan, day))
}

pub fn decide(plan: Plan, engine: Engine, day: Int) -> Decision {
  claim (result is :comes_off(_)) == not stays_in_service(engine, plan, day)

  cause = plan.policy.removal_cause(engine) else return :no_action

  // Only margin can wait. A spent part's next flight would be beyond its limit.
  can_wait = cause is :margin and plan.is_fly_on_day(day)
  if not can_wait { return :comes_off(cause) }

  // A tapered visit can leave an engine due, but it doesn't fly on until it's back.
  if engine.is_in_shop(day) { :no_action } else { :flies_on }
}
