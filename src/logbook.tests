import ./engine { Damage }
import ./samples { checked_deal, core_package, first_logbook, fly_on_deal }
import ./shop { Package }

test "a target's margin is rounded up" {
  var deal = checked_deal(margin: 40, return_margin: 50, check_days: 40)
  deal.policies[0].cushion_c = 0.001
  deal.packages = [
    core_package("restoration", 1000, days: 20, restores: 53),
    core_package("overhaul", 2000, days: 20),
  ]
  expect first_logbook(deal) == """
    Policy p, trial 1, seed 1

    Day 21: engine A goes to the shop (return check)
      target: 54.01 C, and 40 flights left on every part
      package: overhaul, for 2,000, in 20 days
      margin: 38.00 C to 80.00 C

    Return after day 60: conditions met
      engine A, 78.00 C: passes
        disk #1 (40 flown, 60 left)

    Flights: 40
    Grounded days: 20
    Part life thrown away: 0 flights
    Total cost: 2,200

    """
}

type FineTarget = Int where 0 <= it <= 80_000_000_000

test "a target is printed as the least margin, in hundredths, that would meet it" (
  units: FineTarget,
) {
  var deal = checked_deal(margin: 40, return_margin: 0, check_days: 0)
  deal.engines[0].flown = 100
  deal.policies[0].target_margin_c = Celsius.units(units)
  words = first_logbook(deal).words().list()
  at = words.find("target:") else panic("the engine is delivered with a spent disk")
  hundredths = words[at + 1].replace(".", "").to_int() else panic("a margin is a number")
  expect (hundredths - 1) * 10_000_000 < units <= hundredths * 10_000_000
}

test "hours, severity and dust all wear an engine, and the first of the quickest packages is used" {
  var deal = fly_on_deal()
  deal.routes[0].severity = 2.0
  deal.wear.c_per_1000_flights = 100.0
  deal.wear.c_per_1000_hours = 75.0
  deal.damage = [
    Damage { name: "dust", per_1000_flights: 1000.0, margin_loss_c: 0.5, module: none },
  ]
  deal.engines[0].margin_c = 14
  deal.packages = [("slow", 9), ("first", 3), ("second", 3)].map(((name, days)) => {
    Package { name, price: 1000, days, restores_margin_to_c: 40 }
  })

  deal.policies[0].fly_on_days = 0
  expect first_logbook(deal) == """
    Policy p, trial 1, seed 1

    Day 11: engine A goes to the shop (margin)
      target: 20.00 C, and 100 flights left on every part
      package: first, for 1,000, in 3 days
      margin: 4.00 C to 40.00 C

    Return after day 30: conditions met
      engine A, 23.00 C: passes
        disk #1 (127 flown, 873 left)

    Flights: 27
    Grounded days: 3
    Part life thrown away: 0 flights
    Total cost: 1,030

    """
}
