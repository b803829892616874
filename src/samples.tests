// The sample values and helpers that the tests of several modules share.
import ./deal { Deal, DeliveredEngine }
import ./engine { Engine }
import ./handback { ReturnConditions }
import ./logbook
import ./outcome { Outcome }
import ./parts { PartKind, Shelf }
import ./plan { Plan }
import ./policy { Policy }
import ./record { Trial }
import ./shop { Package }
import ./timetable { Route, Wear }
import ./trial
import ./units { Celsius, Days, Degrees, Flights, Margin, Name, Price }

pub const hub = PartKind { name: "hub", module: "fan", flight_limit: 200, price: 2000 }
pub const disk = PartKind { name: "disk", module: "core", flight_limit: 100, price: 5000 }

pub fn engine_with(
  edit shelf: Shelf,
  margin: Celsius,
  hub_flown: Flights,
  disk_flown: Flights,
) -> Engine {
  parts = [shelf.register(hub, hub_flown), shelf.register(disk, disk_flown)]
  Engine { name: "A", margin: Margin(margin), parts }
}

// These are out of order on purpose.
pub const packages: List<Package> = [
  Package { name: "full", price: 900, days: 9, restores_margin_to_c: 80, opens: ["fan", "core"] },
  Package { name: "fan", price: 100, days: 2, restores_margin_to_c: none, opens: ["fan"] },
  Package { name: "core", price: 500, days: 5, restores_margin_to_c: 60, opens: ["core"] },
]

pub const example: [u8] = embed "../examples/narrowbody.json"

// This deal leaves nothing to chance, so its reports can be checked by hand.
pub const small_json: Str = embed "../test/small.json"

// In this one the trials differ widely. It has a spare engine, mixed routes and frequent damage.
pub const eventful_json: Str = embed "../test/eventful.json"

// Of this one's three policies, only the second has a target that a package meets.
pub const stopped_json: Str = embed "../test/stopped.json"

// In this deal, a tapered visit lets the disk that comes out of A finish the lease in B.
pub const handover_json: Str = embed "../test/handover.json"

// This one has reserves, and leaves nothing to chance.
pub const plain_json: Str = embed "../test/reserves/plain.json"

// This one has reserves, a spare engine, and a policy that stops.
pub const spare_json: Str = embed "../test/reserves/spare.json"

// A lease that can be worked out by hand: 121 days of one flight a day, at 0.1 degrees a flight.
pub fn basic_deal() -> Deal {
  Deal {
    lease_months: 4,
    engines_on_wing: 1,
    grounded_day_cost: 10,
    routes: [Route { name: "shuttle", flights_per_week: 7, hours: 1.0 }],
    wear: Wear { c_per_1000_flights: 100.0 },
    modules: ["fan", "core"],
    parts: [hub, disk],
    engines: [DeliveredEngine { name: "A", margin_c: 70, flown: 50 }],
    packages,
    return_conditions: ReturnConditions { margin_c: 20, part_flights: 30, penalty_per_engine: 7 },
    policies: [Policy { name: "modest", target_margin_c: 60, target_part_flights: 80 }],
  }
}

// A package that opens the only module of `checked_deal`.
pub fn core_package(name: Name, price: Price, days: Days, restores: Degrees = 80) -> Package {
  Package { name, price, days, restores_margin_to_c: restores, opens: ["core"] }
}

// Sixty days of one flight a day, at 0.1 degrees a flight, with a return check.
pub fn checked_deal(margin: Degrees, return_margin: Degrees, check_days: Days) -> Deal {
  Deal {
    ..basic_deal(),
    lease_months: 2,
    modules: ["core"],
    parts: [PartKind { ..disk, price: 500 }],
    engines: [DeliveredEngine { name: "A", margin_c: margin, flown: 0 }],
    packages: [core_package("overhaul", 2000, days: 20)],
    return_conditions: ReturnConditions {
      margin_c: return_margin,
      part_flights: 0,
      penalty_per_engine: 9000,
    },
    policies: [
      Policy {
        name: "p",
        target_margin_c: 50,
        target_part_flights: 50,
        return_check_days: check_days,
      },
    ],
  }
}

// Thirty days of one flight a day, at a degree a flight. The engine falls due on the 21st day,
// which is the first of the policy's last days.
pub fn fly_on_deal() -> Deal {
  Deal {
    ..basic_deal(),
    lease_months: 1,
    routes: [Route { name: "hop", flights_per_week: 7, hours: 2.0 }],
    wear: Wear { c_per_1000_flights: 1000.0 },
    modules: ["core"],
    parts: [PartKind { ..disk, flight_limit: 1000, price: 600 }],
    engines: [DeliveredEngine { name: "A", margin_c: 24, flown: 100 }],
    packages: [core_package("restore", 1000, days: 15, restores: 40)],
    return_conditions: ReturnConditions { margin_c: 3, part_flights: 50, penalty_per_engine: 500 },
    policies: [
      Policy {
        name: "p",
        remove_below_c: 5,
        target_margin_c: 20,
        target_part_flights: 100,
        fly_on_days: 10,
      },
    ],
  }
}

// The plan of the deal's first policy.
pub fn first_plan(deal: Deal, seed: Int = 1) -> Plan { Plan.new(deal, deal.policies[0], seed) }

// Flies trial 1 of that plan.
pub fn first_trial(deal: Deal, seed: Int = 1) -> Trial { trial.run(first_plan(deal, seed), 1) }

pub fn first_outcome(deal: Deal) -> Outcome { Outcome.new(deal, first_trial(deal)) }

pub fn first_logbook(deal: Deal) -> Text { logbook.write(first_plan(deal), 1, first_trial(deal)) }

// Each visit's day, engine, cause and package. Unlike the logbook, this counts days from 0.
pub fn visit_log(flown: Trial) -> List<Text> {
  flown.visits()
    .map(visit => "{visit.day} {visit.engine} {visit.cause.name} {visit.work.package.name}")
}
