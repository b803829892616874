import ./handback { ReturnConditions }
import ./samples { basic_deal }

const fixed = Policy {
  name: "fixed",
  remove_below_c: 5,
  target_margin_c: 60,
  target_part_flights: 80,
}

const tapered = Policy { ..fixed, taper: true, cushion_c: 2 }
const full = Standard { margin: 60, part_flights: 80 }
const strict = ReturnConditions { margin_c: 20, part_flights: 30 }

// A lease of 913 days, with one flight a day at 0.1 degrees a flight. So from day 903, or flight
// 903, there are 10 flights and 1 degree to go.
fn long_plan(policy: Policy, return_conditions: ReturnConditions) -> Plan {
  Plan.new(Deal { ..basic_deal(), lease_months: 30, return_conditions }, policy, 1)
}

test "only a tapered target falls as the return nears, and it never rises" {
  expect long_plan(fixed, strict).usual_target(day: 903, flight: 903) == full

  plan = long_plan(tapered, strict)
  expect plan.usual_target(day: 903, flight: 903) == Standard { margin: 23, part_flights: 40 }
  expect plan.usual_target(day: 13, flight: 13) == full
}

test "an engine that's built for the return mustn't come off before it" {
  lenient = ReturnConditions { margin_c: 0, part_flights: 0 }
  expect long_plan(fixed, lenient).need_today(903) == Standard { margin: 6, part_flights: 10 }
}

test "in the last days, a tapered target leaves out remove_below_c, and an untapered one is the same" {
  lenient = ReturnConditions { margin_c: 1, part_flights: 0 }
  late = Policy { ..tapered, fly_on_days: 10 }
  plan = long_plan(late, lenient)
  expect plan.usual_target(day: 902, flight: 903) == Standard { margin: 8, part_flights: 10 }
  expect plan.usual_target(day: 903, flight: 903) == Standard { margin: 4, part_flights: 10 }

  // With 580 flights and 58 degrees to go, it would need more than the policy's own target.
  whole_lease = long_plan(Policy { ..late, fly_on_days: 913 }, lenient)
  expect whole_lease.usual_target(day: 333, flight: 333) == full

  untapered = long_plan(Policy { ..late, taper: false }, lenient)
  expect untapered.usual_target(day: 903, flight: 903) == full
}

test "the day of the check decides whether remove_below_c counts, and the day back the flights" {
  lenient = ReturnConditions { margin_c: 1, part_flights: 0 }
  plan = long_plan(Policy { ..fixed, fly_on_days: 20 }, lenient)
  expect plan.need_when_back(checked_on: 892, back_on: 903)
    == Standard { margin: 6, part_flights: 10 }
  expect plan.need_when_back(checked_on: 893, back_on: 903)
    == Standard { margin: 2, part_flights: 10 }
  expect plan.need_when_back(checked_on: 892, back_on: 913)
    == Standard { margin: 1, part_flights: 0 }
}
