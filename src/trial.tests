import ./commands { CompareOptions, compare }
import ./deal { DeliveredEngine, SparePart }
import ./engine { Damage }
import ./generated { Choices }
import ./policy { Policy }
import ./record { NoPackage, Usage }
import ./samples { basic_deal, first_logbook, first_plan, first_trial, fly_on_deal, visit_log }
import ./shop { Package }
import ./summary { TrialCount }
import ./timetable { Route }
import ./units { Margin }

fn Trial.counts(self, engine: Int) -> List<Int> {
  @engines[engine].parts.map(part => Int(part.flown))
}

test "a part flies its last flight and no more, and the aircraft waits for the shop" {
  trial = first_trial(basic_deal())
  expect visit_log(trial) == ["50 A part_limit core"]
  expect (trial.grounded_days, trial.flights) == (5, 116)
  expect trial.counts(0) == [166, 66] and trial.engines[0].margin == Margin(58.4)
  expect trial.shelved.map(part => part.flown) == [100]
}

test "an engine comes off when its margin runs out" {
  var deal = basic_deal()
  deal.engines[0].margin_c = 3
  expect visit_log(first_trial(deal)) == ["31 A margin core"]
}

test "each flight wears the engine by its own route" {
  var deal = basic_deal()
  deal.lease_months = 1
  deal.routes = [
    Route { name: "mild", flights_per_week: 6, hours: 1.0 },
    Route { name: "desert", flights_per_week: 1, hours: 1.0, severity: 10.0 },
  ]

  // The desert flight is the fourth of each week, so 30 days have 4 of them and 26 mild ones.
  expect first_trial(deal).engines[0].margin == Margin(63.4)
}

test "hours, severity and dust all wear an engine, and the first of the quickest packages is used" {
  var deal = fly_on_deal()
  deal.routes[0].severity = 2.0
  deal.wear.c_per_1000_flights = 100.0
  deal.wear.c_per_1000_hours = 75.0
  deal.damage = [
    Damage { name: "dust", per_1000_flights: 1000.0, margin_loss_c: 0.5, module: none },
  ]
  deal.engines[0].margin_c = 14
  deal.packages = [("slow", 9), ("first", 3), ("second", 3)].map(((name, days)) => {
    Package { name, price: 1000, days, restores_margin_to_c: 40 }
  })

  deal.policies[0].fly_on_days = 0
  expect first_logbook(deal) == """
    Policy p, trial 1, seed 1

    Day 11: engine A goes to the shop (margin)
      target: 20.00 C, and 100 flights left on every part
      package: first, for 1,000, in 3 days
      margin: 4.00 C to 40.00 C

    Return after day 30: conditions met
      engine A, 23.00 C: passes
        disk #1 (127 flown, 873 left)

    Flights: 27
    Grounded days: 3
    Part life thrown away: 0 flights
    Total cost: 1,030

    """
}

test "a spare takes over at once, and stays on the wing" {
  var deal = basic_deal()
  deal.engines.push(DeliveredEngine { name: "B", margin_c: 70, flown: 0 })
  trial = first_trial(deal)
  expect (trial.grounded_days, trial.flights) == (0, 121)
  expect trial.counts(0) == [100, 0] and trial.counts(1) == [71, 71]
}

fn Trial.year_ends(self) -> List<List<Usage>> {
  @events.filter_map(event => if event is :year_end(usages) { usages } else { none })
}

test "an engine's usage counts only the flights that it makes, each by its own route" {
  var deal = basic_deal()
  deal.engines.push(DeliveredEngine { name: "B", margin_c: 70, flown: 0 })
  deal.routes = [
    Route { name: "short", flights_per_week: 6, hours: 1.0 },
    Route { name: "long", flights_per_week: 1, hours: 2.5 },
  ]

  // The long flight is the fourth of each week, so A makes 7 of them and B makes 10.
  trial = first_trial(deal)
  first = Usage { flights: 50, minutes: 3630 }
  expect trial.visits().map(visit => (visit.place, visit.usage)) == [(0, first)]
  expect trial.year_ends() == [[first, Usage { flights: 71, minutes: 5160 }]]
}

test "a year ends after day 365.25 times its number, and the last with the return" {
  var deal = basic_deal()
  for edit package in deal.packages { package.days = 0 }
  deal.lease_months = 12
  expect first_trial(deal).year_ends().map(usages => Int(usages[0].flights)) == [365]

  deal.lease_months = 49
  expect first_trial(deal).year_ends().map(usages => Int(usages[0].flights))
    == [365, 730, 1095, 1461, 1491]
}

test "an engine that's delivered with a spent part goes straight to the shop" {
  var deal = basic_deal()
  deal.engines[0].flown_by_part["disk"] = 100
  deal.spare_parts = [SparePart { part: "disk", flown: 20 }]
  expect visit_log(first_trial(deal)) == ["0 A part_limit core", "85 A part_limit full"]
}

test "damage takes an engine off before its next flight" {
  var deal = basic_deal()
  deal.engines[0].flown = 0
  deal.damage = [Damage { name: "bird", per_1000_flights: 1000.0, module: "fan" }]
  expect visit_log(first_trial(deal))[..2] == ["1 A damage fan", "4 A damage fan"]
}

test "two modules that are damaged on one flight both have to be opened" {
  var deal = basic_deal()
  deal.engines[0].flown = 0
  deal.damage = [
    Damage { name: "bird", per_1000_flights: 1000.0, module: "fan" },
    Damage { name: "fire", per_1000_flights: 1000.0, module: "core" },
  ]
  expect visit_log(first_trial(deal))[0] == "1 A damage full"
}

// How many flights the one engine had made at each of its visits for damage. It flies once
// on each day that it isn't in the shop.
fn Trial.flights_at_damage(self) -> List<Int> {
  var flights = List<Int>(), shop_days = 0
  for visit in @visits() {
    if visit.cause is :damage { flights.push(visit.day - shop_days) }
    shop_days += visit.work.package.days
  }

  flights
}

test "an engine is damaged on the same of its flights under every policy" (
  seed: Int,
  number: TrialCount,
) {
  var deal = basic_deal()
  deal.lease_months = 12
  deal.wear.spread_percent = 50
  deal.damage = [Damage { name: "bird", per_1000_flights: 50.0, module: "fan" }]
  eager = Policy {
    name: "eager",
    remove_below_c: 78,
    target_margin_c: 80,
    target_part_flights: 95,
    return_check_days: 300,
  }

  usual = run(first_plan(deal, seed), number)
  busy = run(Plan.new(deal, eager, seed), number)
  expect visit_log(usual) != visit_log(busy)

  // One policy may be grounded for longer, so compare the flights that both made.
  both = min(usual.flights, busy.flights)
  expect usual.flights_at_damage().filter(flight => flight < both)
    == busy.flights_at_damage().filter(flight => flight < both)
}

test "a part that's too short for one engine finishes the lease in another" {
  var deal = basic_deal()
  deal.engines = [
    DeliveredEngine { name: "A", margin_c: 0.95, flown: 20 },
    DeliveredEngine { name: "B", margin_c: 70, flown: 0 },
  ]
  deal.engines_on_wing = 2
  deal.policies[0].taper = true
  trial = first_trial(deal)
  expect visit_log(trial) == ["10 A margin core", "105 B part_limit core", "120 A part_limit core"]

  // A's disk had flown 20, and made 10 flights in A. It makes 10 more in B, on days 110 to 119.
  moved = trial.engines[1].parts[1]
  expect (moved.serial, moved.flown) == (2, 40)
}

test "a target that no package meets stops the trial" {
  var deal = basic_deal()
  deal.policies[0].target_margin_c = 81
  expect first_trial(deal) fails NoPackage { policy: "modest", trial: 1, day: 50, .. }
}

test "nothing is recorded of an engine while it's in the shop" (choices: Choices, seed: Int) {
  // Only the dearest package clears the strict policy's remove_below_c, so visits leave engines
  // due.
  deal = choices.deal()
  drawn = deal.policies[0]
  strict = Policy {
    ..drawn,
    remove_below_c: 80,
    target_margin_c: 80,
    taper: true,
    fly_on_days: 100,
  }

  trial = run(Plan.new(deal, each(drawn, strict), seed), 1) catch _ { return }
  var back_on = Map<Text, Int>()
  for event in trial.events {
    match event {
      :visit(visit) => {
        expect visit.day >= (back_on.get(visit.engine) else 0)
        back_on[visit.engine] = visit.day + visit.work.package.days
      }
      :no_visit(day, engine) | :flies_on(day, engine) => {
        expect day >= (back_on.get(engine) else 0)
      }
      :year_end(_) => {}
    }
  }
}

test "reserves never change how a lease is flown" (choices: Choices, seed: Int) {
  deal = choices.deal()
  var bare = Deal { ..deal, reserves: none }
  for edit engine in bare.engines {
    engine.restoration_fund = 0
    engine.parts_fund = 0
  }

  options = CompareOptions { trials: 2, seed }
  expect compare(deal, options) == compare(bare, options)

  flown = first_trial(deal, seed) catch _ { return }
  expect first_trial(bare, seed) == flown
}
