// Flying on through the last days. Its effect on the return check is in return_check.tests.
import ./deal { DeliveredEngine, Reserves }
import ./engine { Damage }
import ./generated { Choices, Small }
import ./policy { Policy }
import ./record { Event, NoPackage, Trial }
import ./samples { core_package, first_logbook, first_plan, first_trial, fly_on_deal, visit_log }
import ./shop { Package }
import ./trial
import ./units { Celsius, Margin }

fn Trial.flown_on(self) -> List<Text> {
  @events.filter_map(event => if event is :flies_on(day, name) { "{day} {name}" } else { none })
}

// Which engines fly on, and from which day

test "an engine that falls due in the last days flies on, and misses if it's short" {
  expect first_logbook(fly_on_deal()) == """
    Policy p, trial 1, seed 1

    Day 21: engine A is due for the shop, but flies on
    No shop visits

    Return after day 30: MISS
      engine A, -6.00 C: low margin
        disk #1 (130 flown, 870 left)

    Flights: 30
    Grounded days: 0
    Part life thrown away: 0 flights
    Total cost: 500

    """
}

test "an engine that falls due the day before the last days goes to the shop" {
  var deal = fly_on_deal()
  deal.policies[0].fly_on_days = 9
  expect first_logbook(deal) == """
    Policy p, trial 1, seed 1

    Day 21: engine A goes to the shop (margin)
      target: 20.00 C, and 100 flights left on every part
      package: restore, for 1,000, in 15 days
      margin: 4.00 C to 40.00 C

    Return after day 30: MISS
      engine A, 40.00 C: in the shop
        disk #1 (120 flown, 880 left)

    Flights: 20
    Grounded days: 10
    Part life thrown away: 0 flights
    Total cost: 1,600

    """
}

test "an engine that flies on keeps its place from a ready spare, earns reserves and can pass" {
  var deal = fly_on_deal()
  deal.engines = [
    DeliveredEngine { name: "A", margin_c: 9, flown: 100 },
    DeliveredEngine { name: "B", margin_c: 27, flown: 200 },
  ]
  deal.return_conditions.margin_c = 1
  deal.reserves = Reserves { per_hour: 40, per_flight: 7 }
  expect first_logbook(deal) == """
    Policy p, trial 1, seed 1

    Day 6: engine A goes to the shop (margin)
      target: 20.00 C, and 100 flights left on every part
      package: restore, for 1,000, in 15 days
      margin: 4.00 C to 40.00 C
      reserves: restoration fund pays 400 of 1,000, parts fund pays 0 of 0
    Day 29: engine B is due for the shop, but flies on

    Return after day 30: conditions met
      engine A, 40.00 C: passes
        disk #1 (105 flown, 895 left)
        reserves left: restoration fund 0, parts fund 35
      engine B, 2.00 C: passes
        disk #2 (225 flown, 775 left)
        reserves left: restoration fund 2,000, parts fund 175

    Flights: 30
    Grounded days: 0
    Part life thrown away: 0 flights
    Total cost: 1,000

    """
}

test "an engine that flies on needs no package, even when the return check gives up on it" {
  var deal = fly_on_deal()
  deal.packages[0].restores_margin_to_c = 10
  deal.policies[0].return_check_days = 5
  expect first_logbook(deal) == """
    Policy p, trial 1, seed 1

    Day 21: engine A is due for the shop, but flies on
    Day 26: engine A gets no visit (return check): no package would have it ready
    No shop visits

    Return after day 30: MISS
      engine A, -6.00 C: low margin
        disk #1 (130 flown, 870 left)

    Flights: 30
    Grounded days: 0
    Part life thrown away: 0 flights
    Total cost: 500

    """
}

// The engine is due after its flight on day 13, and the next is on day 20. The check is on day 16.
test "whether an engine flies on goes by the day that the return check would send it" {
  var deal = fly_on_deal()
  deal.routes[0].flights_per_week = 1
  deal.engines[0].margin_c = 6
  deal.policies[0].return_check_days = 14
  deal.policies[0].fly_on_days = 13
  expect first_trial(deal).flown_on() == []
    and visit_log(first_trial(deal)) == ["16 A margin restore"]

  deal.policies[0].fly_on_days = 14
  expect first_trial(deal).flown_on() == ["16 A"] and visit_log(first_trial(deal)) == []
}

test "a spare that flies on is fitted when it's needed, but not one with a spent part" {
  var deal = fly_on_deal()
  deal.policies[0].fly_on_days = 30
  deal.engines = [
    DeliveredEngine { name: "A", margin_c: 90, flown: 990 },
    DeliveredEngine { name: "B", margin_c: 1, flown: 1000 },
    DeliveredEngine { name: "C", margin_c: 1, flown: 0 },
  ]
  flown = first_trial(deal)
  expect flown.flown_on() == ["0 C"]
  expect visit_log(flown) == ["0 B part_limit restore", "10 A part_limit restore"]
  expect flown.grounded_days == 0 and flown.engines[2].margin == Margin(-19)
}

// The visits that an engine still has

test "an engine that flies on still goes to the shop for damage" {
  var deal = fly_on_deal()
  deal.routes[0].flights_per_week = 1
  deal.engines[0].margin_c = 2
  deal.packages[0].days = 12
  deal.damage = [Damage { name: "bird", per_1000_flights: 1000.0, module: "core" }]
  deal.policies[0].fly_on_days = 1000
  expect first_logbook(deal) == """
    Policy p, trial 1, seed 1

    Day 7: engine A is due for the shop, but flies on
    Day 14: engine A goes to the shop (damage)
      target: 20.00 C, and 100 flights left on every part
      package: restore, for 1,000, in 12 days
      margin: 1.00 C to 40.00 C

    Return after day 30: MISS
      engine A, 39.00 C: damaged
        disk #1 (102 flown, 898 left)

    Flights: 2
    Grounded days: 12
    Part life thrown away: 0 flights
    Total cost: 1,620

    """
}

test "a part that runs out in the last days still sends its engine to the shop" {
  var deal = fly_on_deal()
  (margin, flown_on) = each((24, "20 A"), (28, "24 A"), (29, ""), (90, ""))
  deal.engines[0].margin_c = Celsius(margin)
  deal.engines[0].flown = 975
  flown = first_trial(deal)
  expect flown.flown_on().join(", ") == flown_on and visit_log(flown) == ["25 A part_limit restore"]
  expect flown.shelved.map(part => part.flown) == [1000]

  deal.packages[0].opens = []
  expect first_trial(deal) fails NoPackage { day: 25, .. }
}

test "a spare with a spent part has its usual visit, even in the last days" {
  var deal = fly_on_deal()
  deal.engines = [
    DeliveredEngine { name: "A", margin_c: 60, flown: 100 },
    DeliveredEngine { name: "S", margin_c: 10, flown: 1000 },
  ]
  deal.return_conditions.part_flights = 0
  deal.policies[0].fly_on_days = 30
  expect first_logbook(deal) == """
    Policy p, trial 1, seed 1

    Day 1: engine S goes to the shop (part limit)
      target: 20.00 C, and 100 flights left on every part
      package: restore, for 1,000, in 15 days
      margin: 10.00 C to 40.00 C
      disk: out #2 (1,000 flown, 0 left), in #3 (0 flown, 1,000 left), bought for 600

    Return after day 30: conditions met
      engine A, 30.00 C: passes
        disk #1 (130 flown, 870 left)
      engine S, 40.00 C: passes
        disk #3 (0 flown, 1,000 left)

    Flights: 30
    Grounded days: 0
    Part life thrown away: 0 flights
    Total cost: 1,600

    """
}

test "in the last days, a tapered visit buys only the margin that the return needs" {
  var deal = fly_on_deal()
  deal.engines[0] = DeliveredEngine { name: "A", margin_c: 34, flown: 980 }
  deal.packages.push(Package {
    name: "swap",
    price: 100,
    days: 2,
    restores_margin_to_c: none,
    opens: ["core"],
  })

  deal.policies[0].taper = true
  expect first_logbook(deal) == """
    Policy p, trial 1, seed 1

    Day 21: engine A goes to the shop (part limit)
      target: 13.00 C, and 60 flights left on every part
      package: swap, for 100, in 2 days
      margin: 14.00 C to 14.00 C
      disk: out #1 (1,000 flown, 0 left), in #2 (0 flown, 1,000 left), bought for 600

    Return after day 30: conditions met
      engine A, 6.00 C: passes
        disk #2 (8 flown, 992 left)

    Flights: 28
    Grounded days: 2
    Part life thrown away: 0 flights
    Total cost: 720

    """
}

test "an engine that falls due again after a visit flies on without a second record" {
  var deal = fly_on_deal()
  deal.policies[0].fly_on_days = 30
  deal.engines[0] = DeliveredEngine { name: "A", margin_c: 4, flown: 998 }
  deal.packages = [core_package("quick", 1000, days: 0, restores: 20)]
  flown = first_trial(deal)
  expect flown.flown_on() == ["0 A"] and visit_log(flown) == ["2 A part_limit quick"]
  expect flown.engines[0].margin == Margin(-8)
}

test "an engine that a tapered visit leaves under remove_below_c flies on only once it's back" {
  var deal = fly_on_deal()
  (shop_days, flown_on) = each((2, "2 A"), (29, "29 A"), (30, ""))
  deal.wear.c_per_1000_flights = 0.0
  deal.engines[0] = DeliveredEngine { name: "A", margin_c: 4, flown: 1000 }
  deal.packages = [core_package("swap", 100, days: shop_days, restores: 0)]
  deal.policies[0].taper = true
  deal.policies[0].fly_on_days = 30
  flown = first_trial(deal)
  expect visit_log(flown) == ["0 A part_limit swap"] and flown.flown_on().join(", ") == flown_on
}

test "the logbook says that an engine flies on the day that it's back from a tapered visit" {
  var deal = fly_on_deal()
  deal.wear.c_per_1000_flights = 0.0
  deal.engines[0] = DeliveredEngine { name: "A", margin_c: 4, flown: 1000 }
  deal.packages.push(Package {
    name: "swap",
    price: 100,
    days: 2,
    restores_margin_to_c: none,
    opens: ["core"],
  })

  deal.policies[0].taper = true
  deal.policies[0].fly_on_days = 30
  expect first_logbook(deal) == """
    Policy p, trial 1, seed 1

    Day 1: engine A goes to the shop (part limit)
      target: 3.00 C, and 80 flights left on every part
      package: swap, for 100, in 2 days
      margin: 4.00 C to 4.00 C
      disk: out #1 (1,000 flown, 0 left), in #2 (0 flown, 1,000 left), bought for 600
    Day 3: engine A is due for the shop, but flies on

    Return after day 30: conditions met
      engine A, 4.00 C: passes
        disk #2 (28 flown, 972 left)

    Flights: 28
    Grounded days: 2
    Part life thrown away: 0 flights
    Total cost: 720

    """
}

// What flying on leaves alone

// What happened before this day. A year's end has no day, and these leases are under a year.
fn Trial.events_before(self, end: Int) -> List<Event> {
  @events.filter(event => match event {
    :visit(visit) => visit.day < end
    :no_visit(day, _) | :flies_on(day, _) => day < end
    :year_end(_) => false
  })
}

fn stop_before(plan: Plan, end: Int) -> NoPackage? {
  _ = trial.run(plan, 1) catch stop {
    if stop.day < end { return stop }
  }

  none
}

test "before the last days, a lease is flown as it would be without flying on" (
  choices: Choices,
  days: Small,
  seed: Int,
) {
  var deal = choices.deal()
  deal.policies[0].fly_on_days = 0
  usual = first_plan(deal, seed)
  late = Plan.new(deal, Policy { ..deal.policies[0], fly_on_days: days }, seed)
  first = deal.lease_days() - days
  expect stop_before(late, first) == stop_before(usual, first)

  expected = trial.run(usual, 1) catch _ { return }
  flown = trial.run(late, 1) catch _ { return }
  expect flown.events_before(first) == expected.events_before(first)

  // The last days are the same too, unless an engine flies on or a target can be lower in them.
  can_aim_lower = late.policy.remove_below_c > deal.return_conditions.margin_c
    and (late.policy.taper or late.policy.return_check_days is not none)
  if flown.flown_on().is_empty() and not can_aim_lower { expect flown == expected }
}

test "if the last days are the whole lease, remove_below_c changes no visit" (
  choices: Choices,
  seed: Int,
) {
  deal = choices.deal()
  lax = Policy { ..deal.policies[0], fly_on_days: deal.lease_days(), remove_below_c: 0 }
  strict = Policy { ..lax, remove_below_c: lax.target_margin_c }
  (lax_plan, strict_plan) = (Plan.new(deal, lax, seed), Plan.new(deal, strict, seed))
  expect stop_before(strict_plan, deal.lease_days()) == stop_before(lax_plan, deal.lease_days())

  expected = trial.run(lax_plan, 1) catch _ { return }
  flown = trial.run(strict_plan, 1)
  expect flown.visits() == expected.visits() and flown.engines == expected.engines
}
