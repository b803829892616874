// A deal under one policy, and what that policy aims for on each day of the lease.
// Days and flights are counted from 0, so the day of the return is `lease_days()`.
import ./deal { Deal }
import ./engine { Standard }
import ./policy { Policy }
import ./timetable { Outlook, Timetable }
import ./units { Celsius }

// What all of a policy's trials share.
pub data Plan { deal: Deal, policy: Policy, timetable: Timetable, seed: Int }

pub fn Plan.new(deal: Deal, policy: Policy, seed: Int) -> Plan {
  Plan { deal, policy, timetable: Timetable.new(deal.routes, deal.wear), seed }
}

pub fn Plan.rest_of_lease(self, next_flight: Int) -> Outlook {
  @timetable.outlook(next_flight, @deal.lease_days())
}

// Whether the day is one of the policy's `fly_on_days`, or the day of the return.
pub fn Plan.is_fly_on_day(self, day: Int) -> Bool {
  day >= @deal.lease_days() - @policy.fly_on_days
}

// The logbook numbers days from 1, and the last of them is the lease's length.
pub spec fn is_in_last_days(plan: Plan, day: Int) -> Bool {
  day + 1 > plan.deal.lease_days() - plan.policy.fly_on_days
}

// The margin to aim for on this day, if the engine then has the rest of these flights to make.
pub spec fn margin_needed(plan: Plan, day: Int, rest: Outlook) -> Celsius {
  at_return = plan.deal.return_conditions.margin_c
  if rest.flights == 0 { return at_return }
  if is_in_last_days(plan, day) { return at_return + rest.wear + plan.policy.cushion_c }
  max(at_return, plan.policy.remove_below_c) + rest.wear + plan.policy.cushion_c
}

// What an engine that's checked today needs, to make every flight that's left and then be returned.
pub fn Plan.need_today(self, day: Int) -> Standard {
  claim result.margin == margin_needed(self, day, @rest_of_lease(@timetable.flights_before(day)))

  @need(decided_on: day, next_flight: @timetable.flights_before(day))
}

// What it needs once it's back from the shop, since it makes no flights there.
pub fn Plan.need_when_back(self, checked_on: Int, back_on: Int) -> Standard {
  // The day of the check decides whether remove_below_c counts, whenever the engine is back.
  claim result.margin
    == margin_needed(self, checked_on, @rest_of_lease(@timetable.flights_before(back_on)))

  @need(decided_on: checked_on, next_flight: @timetable.flights_before(back_on))
}

// What keeps an engine on the wing from this flight to the last, and lets it then be returned.
fn Plan.need(self, decided_on: Int, next_flight: Int) -> Standard {
  conditions = @deal.return_conditions
  rest = @rest_of_lease(next_flight)

  // After the last flight, the engine can neither wear nor be taken off.
  if rest.flights == 0 {
    return Standard { margin: conditions.margin_c, part_flights: conditions.part_flights }
  }

  // In the last days, low margin can't take it off either.
  floor = if @is_fly_on_day(decided_on) {
    conditions.margin_c
  } else {
    max(conditions.margin_c, @policy.remove_below_c)
  }

  Standard {
    margin: floor + rest.wear + @policy.cushion_c,
    part_flights: conditions.part_flights + rest.flights,
  }
}

// What an engine is rebuilt to if it comes off on this day, because it isn't fit for this flight.
pub fn Plan.usual_target(self, day: Int, flight: Int) -> Standard {
  require flight < @timetable.flights_before(@deal.lease_days())
  spec rest = @rest_of_lease(flight)
  spec conditions = @deal.return_conditions

  claim if not @policy.taper {
    result.margin == @policy.target_margin_c and result.part_flights == @policy.target_part_flights
  }

  // Tapering never asks for more, and never saves on what the engine needs to be returned.
  claim result.margin <= @policy.target_margin_c
    and result.part_flights <= @policy.target_part_flights
  claim if result.margin < @policy.target_margin_c {
    result.margin - rest.wear - @policy.cushion_c >= conditions.margin_c
  }

  // Nor does it leave an engine to come off again for its margin, unless it can fly on.
  claim if result.margin < @policy.target_margin_c and not is_in_last_days(self, day) {
    result.margin - rest.wear - @policy.cushion_c >= @policy.remove_below_c
  }

  claim if result.part_flights < @policy.target_part_flights {
    result.part_flights - rest.flights >= conditions.part_flights
  }

  full = Standard { margin: @policy.target_margin_c, part_flights: @policy.target_part_flights }
  if not @policy.taper { return full }

  enough = @need(decided_on: day, next_flight: flight)
  Standard {
    margin: min(full.margin, enough.margin),
    part_flights: min(full.part_flights, enough.part_flights),
  }
}
