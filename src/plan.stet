// A deal under one policy, and what that policy aims for on each day of the lease.
import ./deal { Deal }
import ./engine { Standard }
import ./policy { Policy }
import ./timetable { Outlook, Timetable }
import ./units { Celsius }

// What all of a policy's trials share.
pub data Plan { deal: Deal, policy: Policy, timetable: Timetable, seed: Int }

pub fn Plan.new(deal: Deal, policy: Policy, seed: Int) -> Plan {
  Plan { deal, policy, timetable: Timetable.new(deal.routes, deal.wear), seed }
}

pub fn Plan.rest_of_lease(self, next_flight: Int) -> Outlook {
  @timetable.outlook(next_flight, @deal.lease_days())
}

pub fn Plan.days_left(self, day: Int) -> Int { @deal.lease_days() - day }

// The logbook numbers days from 1, and the last of them is the lease's length.
pub spec fn is_in_last_days(plan: Plan, day: Int) -> Bool {
  day + 1 > plan.deal.lease_days() - plan.policy.fly_on_days
}

// The margin to aim for on this day, if the engine then has the rest of these flights to make.
pub spec fn margin_needed(plan: Plan, day: Int, rest: Outlook) -> Celsius {
  at_return = plan.deal.return_conditions.margin_c
  if rest.flights == 0 { return at_return }
  if is_in_last_days(plan, day) { return at_return + rest.wear + plan.policy.cushion_c }
  max(at_return, plan.policy.remove_below_c) + rest.wear + plan.policy.cushion_c
}

// What an engine that's checked on this day needs, to make every flight that's left and then be
// returned. With `shop_days`, it's what the engine needs once it's back from a visit of that
// length.
pub fn Plan.need_on(self, day: Int, shop_days: Int = 0) -> Standard {
  // The day of the check decides whether remove_below_c counts, whenever the engine is back.
  claim result.margin
    == margin_needed(self, day, @rest_of_lease(@timetable.flights_before(day + shop_days)))

  rest = @rest_of_lease(@timetable.flights_before(day + shop_days))
  @policy.return_standard(@deal.return_conditions, rest, @days_left(day))
}
