import ./deal { DeliveredEngine, Reserves }
import ./engine { Damage }
import ./samples { checked_deal, core_package, first_logbook, fly_on_deal }
import ./shop { Package }

test "a target's margin is rounded up" {
  var deal = checked_deal(margin: 40, return_margin: 50, check_days: 40)
  deal.policies[0].cushion_c = 0.001
  deal.packages = [
    core_package("restoration", 1000, days: 20, restores: 53),
    core_package("overhaul", 2000, days: 20),
  ]
  expect first_logbook(deal) == """
    Policy p, trial 1, seed 1

    Day 21: engine A goes to the shop (return check)
      target: 54.01 C, and 40 flights left on every part
      package: overhaul, for 2,000, in 20 days
      margin: 38.00 C to 80.00 C

    Return after day 60: conditions met
      engine A, 78.00 C: passes
        disk #1 (40 flown, 60 left)

    Flights: 40
    Grounded days: 20
    Part life thrown away: 0 flights
    Total cost: 2,200

    """
}

type FineTarget = Int where 0 <= it <= 80_000_000_000

test "a target is printed as the least margin, in hundredths, that would meet it" (
  units: FineTarget,
) {
  var deal = checked_deal(margin: 40, return_margin: 0, check_days: 0)
  deal.engines[0].flown = 100
  deal.policies[0].target_margin_c = Celsius.units(units)
  words = first_logbook(deal).words().list()
  at = words.find("target:") else panic("the engine is delivered with a spent disk")
  hundredths = words[at + 1].replace(".", "").to_int() else panic("a margin is a number")
  expect (hundredths - 1) * 10_000_000 < units <= hundredths * 10_000_000
}

test "an engine that falls due in the last days flies on, and misses if it's short" {
  expect first_logbook(fly_on_deal()) == """
    Policy p, trial 1, seed 1

    Day 21: engine A is due for the shop, but flies on
    No shop visits

    Return after day 30: MISS
      engine A, -6.00 C: low margin
        disk #1 (130 flown, 870 left)

    Flights: 30
    Grounded days: 0
    Part life thrown away: 0 flights
    Total cost: 500

    """
}

test "an engine that falls due the day before the last days goes to the shop" {
  var deal = fly_on_deal()
  deal.policies[0].fly_on_days = 9
  expect first_logbook(deal) == """
    Policy p, trial 1, seed 1

    Day 21: engine A goes to the shop (margin)
      target: 20.00 C, and 100 flights left on every part
      package: restore, for 1,000, in 15 days
      margin: 4.00 C to 40.00 C

    Return after day 30: MISS
      engine A, 40.00 C: in the shop
        disk #1 (120 flown, 880 left)

    Flights: 20
    Grounded days: 10
    Part life thrown away: 0 flights
    Total cost: 1,600

    """
}

test "an engine that flies on keeps its place from a ready spare, earns reserves and can pass" {
  var deal = fly_on_deal()
  deal.engines = [
    DeliveredEngine { name: "A", margin_c: 9, flown: 100 },
    DeliveredEngine { name: "B", margin_c: 27, flown: 200 },
  ]
  deal.return_conditions.margin_c = 1
  deal.reserves = Reserves { per_hour: 40, per_flight: 7 }
  expect first_logbook(deal) == """
    Policy p, trial 1, seed 1

    Day 6: engine A goes to the shop (margin)
      target: 20.00 C, and 100 flights left on every part
      package: restore, for 1,000, in 15 days
      margin: 4.00 C to 40.00 C
      reserves: restoration fund pays 400 of 1,000, parts fund pays 0 of 0
    Day 29: engine B is due for the shop, but flies on

    Return after day 30: conditions met
      engine A, 40.00 C: passes
        disk #1 (105 flown, 895 left)
        reserves left: restoration fund 0, parts fund 35
      engine B, 2.00 C: passes
        disk #2 (225 flown, 775 left)
        reserves left: restoration fund 2,000, parts fund 175

    Flights: 30
    Grounded days: 0
    Part life thrown away: 0 flights
    Total cost: 1,000

    """
}

test "an engine that flies on still goes to the shop for damage" {
  var deal = fly_on_deal()
  deal.routes[0].flights_per_week = 1
  deal.engines[0].margin_c = 2
  deal.packages[0].days = 12
  deal.damage = [Damage { name: "bird", per_1000_flights: 1000.0, module: "core" }]
  deal.policies[0].fly_on_days = 1000
  expect first_logbook(deal) == """
    Policy p, trial 1, seed 1

    Day 7: engine A is due for the shop, but flies on
    Day 14: engine A goes to the shop (damage)
      target: 20.00 C, and 100 flights left on every part
      package: restore, for 1,000, in 12 days
      margin: 1.00 C to 40.00 C

    Return after day 30: MISS
      engine A, 39.00 C: damaged
        disk #1 (102 flown, 898 left)

    Flights: 2
    Grounded days: 12
    Part life thrown away: 0 flights
    Total cost: 1,620

    """
}

test "an engine that flies on needs no package, even when the return check gives up on it" {
  var deal = fly_on_deal()
  deal.packages[0].restores_margin_to_c = 10
  deal.policies[0].return_check_days = 5
  expect first_logbook(deal) == """
    Policy p, trial 1, seed 1

    Day 21: engine A is due for the shop, but flies on
    Day 26: engine A gets no visit (return check): no package would have it ready
    No shop visits

    Return after day 30: MISS
      engine A, -6.00 C: low margin
        disk #1 (130 flown, 870 left)

    Flights: 30
    Grounded days: 0
    Part life thrown away: 0 flights
    Total cost: 500

    """
}

test "in the last days, a tapered visit buys only the margin that the return needs" {
  var deal = fly_on_deal()
  deal.engines[0] = DeliveredEngine { name: "A", margin_c: 34, flown: 980 }
  deal.packages.push(Package {
    name: "swap",
    price: 100,
    days: 2,
    restores_margin_to_c: none,
    opens: ["core"],
  })

  deal.policies[0].taper = true
  expect first_logbook(deal) == """
    Policy p, trial 1, seed 1

    Day 21: engine A goes to the shop (part limit)
      target: 13.00 C, and 60 flights left on every part
      package: swap, for 100, in 2 days
      margin: 14.00 C to 14.00 C
      disk: out #1 (1,000 flown, 0 left), in #2 (0 flown, 1,000 left), bought for 600

    Return after day 30: conditions met
      engine A, 6.00 C: passes
        disk #2 (8 flown, 992 left)

    Flights: 28
    Grounded days: 2
    Part life thrown away: 0 flights
    Total cost: 720

    """
}

test "a spare with a spent part has its usual visit, even in the last days" {
  var deal = fly_on_deal()
  deal.engines = [
    DeliveredEngine { name: "A", margin_c: 60, flown: 100 },
    DeliveredEngine { name: "S", margin_c: 10, flown: 1000 },
  ]
  deal.return_conditions.part_flights = 0
  deal.policies[0].fly_on_days = 30
  expect first_logbook(deal) == """
    Policy p, trial 1, seed 1

    Day 1: engine S goes to the shop (part limit)
      target: 20.00 C, and 100 flights left on every part
      package: restore, for 1,000, in 15 days
      margin: 10.00 C to 40.00 C
      disk: out #2 (1,000 flown, 0 left), in #3 (0 flown, 1,000 left), bought for 600

    Return after day 30: conditions met
      engine A, 30.00 C: passes
        disk #1 (130 flown, 870 left)
      engine S, 40.00 C: passes
        disk #3 (0 flown, 1,000 left)

    Flights: 30
    Grounded days: 0
    Part life thrown away: 0 flights
    Total cost: 1,600

    """
}

test "hours, severity and dust all wear an engine, and the first of the quickest packages is used" {
  var deal = fly_on_deal()
  deal.routes[0].severity = 2.0
  deal.wear.c_per_1000_flights = 100.0
  deal.wear.c_per_1000_hours = 75.0
  deal.damage = [
    Damage { name: "dust", per_1000_flights: 1000.0, margin_loss_c: 0.5, module: none },
  ]
  deal.engines[0].margin_c = 14
  deal.packages = [("slow", 9), ("first", 3), ("second", 3)].map(((name, days)) => {
    Package { name, price: 1000, days, restores_margin_to_c: 40 }
  })

  deal.policies[0].fly_on_days = 0
  expect first_logbook(deal) == """
    Policy p, trial 1, seed 1

    Day 11: engine A goes to the shop (margin)
      target: 20.00 C, and 100 flights left on every part
      package: first, for 1,000, in 3 days
      margin: 4.00 C to 40.00 C

    Return after day 30: conditions met
      engine A, 23.00 C: passes
        disk #1 (127 flown, 873 left)

    Flights: 27
    Grounded days: 3
    Part life thrown away: 0 flights
    Total cost: 1,030

    """
}

test "the logbook says that an engine flies on the day that it's back from a tapered visit" {
  var deal = fly_on_deal()
  deal.wear.c_per_1000_flights = 0.0
  deal.engines[0] = DeliveredEngine { name: "A", margin_c: 4, flown: 1000 }
  deal.packages.push(Package {
    name: "swap",
    price: 100,
    days: 2,
    restores_margin_to_c: none,
    opens: ["core"],
  })

  deal.policies[0].taper = true
  deal.policies[0].fly_on_days = 30
  expect first_logbook(deal) == """
    Policy p, trial 1, seed 1

    Day 1: engine A goes to the shop (part limit)
      target: 3.00 C, and 80 flights left on every part
      package: swap, for 100, in 2 days
      margin: 4.00 C to 4.00 C
      disk: out #1 (1,000 flown, 0 left), in #2 (0 flown, 1,000 left), bought for 600
    Day 3: engine A is due for the shop, but flies on

    Return after day 30: conditions met
      engine A, 4.00 C: passes
        disk #2 (28 flown, 972 left)

    Flights: 28
    Grounded days: 2
    Part life thrown away: 0 flights
    Total cost: 720

    """
}
