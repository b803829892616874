// These fly whole leases, since what the check does depends on the day that it's made.
import ./deal { Deal, DeliveredEngine, SparePart }
import ./handback
import ./policy { Policy }
import ./samples {
  basic_deal, checked_deal, core_package, first_logbook, first_outcome, first_trial, fly_on_deal,
  visit_log,
}
import ./units { Celsius, Days, Degrees, Flights }

// When an engine is checked, and whether it needs a visit

test "the return check rebuilds only an engine that would miss" {
  var deal = basic_deal()
  deal.policies[0].return_check_days = 20
  deal.return_conditions.part_flights = 34
  expect visit_log(first_trial(deal)) == ["50 A part_limit core"]

  deal.return_conditions.part_flights = 35
  expect visit_log(first_trial(deal)) == ["50 A part_limit core", "101 A return_check full"]
}

test "the return check waits for an engine that's in the shop" {
  var deal = basic_deal()
  deal.policies[0].return_check_days = 69
  deal.return_conditions.part_flights = 0
  deal.return_conditions.margin_c = 70
  expect visit_log(first_trial(deal)) == ["50 A part_limit core", "55 A return_check full"]
}

test "an engine that falls due on the day of the return check still gets the usual target" {
  var deal = basic_deal()
  deal.policies[0].return_check_days = 71
  deal.policies[0].target_margin_c = 80
  deal.return_conditions.part_flights = 0
  expect visit_log(first_trial(deal)) == ["50 A part_limit full"]
}

// Sixty days with one flight a week, on days 6, 13 and so on up to 55.
fn weekly_deal(disk_flown: Flights, shop_days: Days, check_days: Days) -> Deal {
  var deal = basic_deal()
  deal.lease_months = 2
  deal.routes[0].flights_per_week = 1
  deal.engines[0].flown = disk_flown
  for edit package in deal.packages { package.days = shop_days }
  deal.policies[0].return_check_days = check_days
  deal
}

test "the return check rebuilds an engine whose part ran out on the last flight" {
  deal = weekly_deal(disk_flown: 92, shop_days: 3, check_days: 4)
  expect visit_log(first_trial(deal)) == ["56 A return_check core"]
}

test "an engine that's due at the return check doesn't wait for its next flight" {
  deal = weekly_deal(disk_flown: 96, shop_days: 30, check_days: 32)
  expect visit_log(first_trial(deal)) == ["28 A part_limit core"]
}

test "after the last flight, the return check leaves alone an engine that will pass" {
  var deal = weekly_deal(disk_flown: 92, shop_days: 9, check_days: 4)
  deal.return_conditions.part_flights = 0
  deal.policies[0].cushion_c = 2
  deal.policies[0].remove_below_c = each(0, 20.25)
  deal.engines[0].margin_c = 21
  expect visit_log(first_trial(deal)) == []

  deal.engines[0].flown = 0
  expect visit_log(first_trial(deal)) == []
}

test "a return check on the day of the return rebuilds an engine that would miss" {
  deal = weekly_deal(disk_flown: 80, shop_days: 0, check_days: 0)
  expect visit_log(first_trial(deal)) == ["60 A return_check core"]
}

test "a check on the day of the return asks for the return conditions, with no cushion" {
  var deal = fly_on_deal()
  deal.engines[0].margin_c = 36
  deal.packages.push(Package { name: "wash", price: 100, days: 0, restores_margin_to_c: 10 })
  deal.return_conditions.margin_c = 10
  deal.policies[0].fly_on_days = 0
  deal.policies[0].return_check_days = 0
  deal.policies[0].cushion_c = 2
  expect first_logbook(deal) == """
    Policy p, trial 1, seed 1

    Day 31: engine A goes to the shop (return check)
      target: 10.00 C, and 50 flights left on every part
      package: wash, for 100, in 0 days
      margin: 6.00 C to 10.00 C

    Return after day 30: conditions met
      engine A, 10.00 C: passes
        disk #1 (130 flown, 870 left)

    Flights: 30
    Grounded days: 0
    Part life thrown away: 0 flights
    Total cost: 100

    """
}

// Which package it gets

test "the return check uses the cheapest package that has the engine back by the return" {
  var deal = checked_deal(margin: 12, return_margin: 10, check_days: 10)
  deal.packages = [
    core_package("cheap", 1000, days: 11),
    core_package("just in time", 2000, days: 10),
    core_package("rush", 3000, days: 2),
  ]
  expect first_logbook(deal) == """
    Policy p, trial 1, seed 1

    Day 51: engine A goes to the shop (return check)
      target: 11.00 C, and 10 flights left on every part
      package: just in time, for 2,000, in 10 days
      margin: 7.00 C to 80.00 C

    Return after day 60: conditions met
      engine A, 80.00 C: passes
        disk #1 (50 flown, 50 left)

    Flights: 50
    Grounded days: 10
    Part life thrown away: 0 flights
    Total cost: 2,100

    """
}

test "if nothing meets today's target, a package is judged by the need on the day that it's back" {
  var deal = checked_deal(margin: 40, return_margin: 77, check_days: 40)
  deal.packages = [
    core_package("quick", 1000, days: 5),
    core_package("overhaul", 2000, days: 20),
    core_package("slow", 3000, days: 35),
  ]
  expect first_logbook(deal) == """
    Policy p, trial 1, seed 1

    Day 21: engine A goes to the shop (return check)
      target: 79.00 C, and 20 flights left on every part
      package: overhaul, for 2,000, in 20 days
      margin: 38.00 C to 80.00 C

    Return after day 60: conditions met
      engine A, 78.00 C: passes
        disk #1 (40 flown, 60 left)

    Flights: 40
    Grounded days: 20
    Part life thrown away: 0 flights
    Total cost: 2,200

    """
}

test "the need on the day that an engine is back is the target for its parts too" {
  var deal = checked_deal(margin: 40, return_margin: 10, check_days: 40)
  deal.engines[0].flown = 20
  deal.return_conditions.part_flights = 70
  deal.spare_parts = [SparePart { part: "disk", flown: 11 }, SparePart { part: "disk", flown: 10 }]
  expect first_logbook(deal) == """
    Policy p, trial 1, seed 1

    Day 21: engine A goes to the shop (return check)
      target: 12.00 C, and 90 flights left on every part
      package: overhaul, for 2,000, in 20 days
      margin: 38.00 C to 80.00 C
      disk: out #1 (40 flown, 60 left), in #3 (10 flown, 90 left), from the shelf

    Return after day 60: conditions met
      engine A, 78.00 C: passes
        disk #3 (30 flown, 70 left)

    Flights: 40
    Grounded days: 20
    Part life thrown away: 60 flights
    Total cost: 2,200

    """
}

test "a package that would only park the engine doesn't count, and the logbook says so" {
  var deal = checked_deal(margin: 17, return_margin: 10, check_days: 10)
  deal.policies[0].cushion_c = 2
  deal.packages = [
    Package { name: "park", price: 100, days: 10, restores_margin_to_c: none },
    core_package("overhaul", 2000, days: 30),
  ]
  expect first_logbook(deal) == """
    Policy p, trial 1, seed 1

    Day 51: engine A gets no visit (return check): no package would have it ready
    No shop visits

    Return after day 60: conditions met
      engine A, 11.00 C: passes
        disk #1 (60 flown, 40 left)

    Flights: 60
    Grounded days: 0
    Part life thrown away: 0 flights
    Total cost: 0

    """
}

test "the logbook says when the return check gives up on an engine that then misses" {
  deal = checked_deal(margin: 40, return_margin: 79, check_days: 40)
  expect first_logbook(deal) == """
    Policy p, trial 1, seed 1

    Day 21: engine A gets no visit (return check): no package would have it ready
    No shop visits

    Return after day 60: MISS
      engine A, 34.00 C: low margin
        disk #1 (60 flown, 40 left)

    Flights: 60
    Grounded days: 0
    Part life thrown away: 0 flights
    Total cost: 9,000

    """
}

// The "fan" package is cheaper and would save enough flights too, but it would change nothing.
test "a package can get an engine through by the flights that it saves, if it does some work" {
  var deal = basic_deal()
  deal.policies[0].return_check_days = 8
  deal.return_conditions.part_flights = 35
  trial = first_trial(deal)
  expect visit_log(trial) == ["50 A part_limit core", "113 A return_check core"]
  expect handback.inspect(trial.engines[0], deal.return_conditions, deal.lease_days()) == []
}

test "of packages with the same price that meet their own need, the quickest and then the first is used" {
  var deal = checked_deal(margin: 40, return_margin: 77, check_days: 40)
  deal.packages = [("slow", 30), ("first", 20), ("second", 20), ("too quick", 5)].map(
    ((name, days)) => { core_package(name, 1000, days) }
  )

  expect visit_log(first_trial(deal)) == ["20 A return_check first"]
}

test "the return check pays for no visit that would fall short" {
  var deal = basic_deal()
  deal.policies[0].return_check_days = 20
  deal.return_conditions.margin_c = 90
  expect visit_log(first_trial(deal)) == ["50 A part_limit core"]
}

// In and just before the last days

test "the return check takes an engine that's flying on as it finds it" {
  var deal = fly_on_deal()
  deal.packages.push(Package { name: "wash", price: 100, days: 2, restores_margin_to_c: 12 })
  deal.policies[0].return_check_days = 5
  expect first_logbook(deal) == """
    Policy p, trial 1, seed 1

    Day 21: engine A is due for the shop, but flies on
    Day 26: engine A goes to the shop (return check)
      target: 8.00 C, and 55 flights left on every part
      package: wash, for 100, in 2 days
      margin: -1.00 C to 12.00 C

    Return after day 30: conditions met
      engine A, 9.00 C: passes
        disk #1 (128 flown, 872 left)

    Flights: 28
    Grounded days: 2
    Part life thrown away: 0 flights
    Total cost: 120

    """
}

test "in the last days, the return check leaves alone an engine that will pass under remove_below_c" {
  var deal = fly_on_deal()
  deal.engines[0].margin_c = 34
  deal.policies[0].fly_on_days = 20
  deal.policies[0].return_check_days = 20
  expect first_logbook(deal) == """
    Policy p, trial 1, seed 1

    No shop visits

    Return after day 30: conditions met
      engine A, 4.00 C: passes
        disk #1 (130 flown, 870 left)

    Flights: 30
    Grounded days: 0
    Part life thrown away: 0 flights
    Total cost: 0

    """
}

test "in the last days, a package only has to leave an engine enough for the return" {
  var deal = fly_on_deal()
  deal.packages.push(Package { name: "wash", price: 100, days: 2, restores_margin_to_c: 7 })
  deal.policies[0].return_check_days = 5
  expect first_logbook(deal) == """
    Policy p, trial 1, seed 1

    Day 21: engine A is due for the shop, but flies on
    Day 26: engine A goes to the shop (return check)
      target: 6.00 C, and 53 flights left on every part
      package: wash, for 100, in 2 days
      margin: -1.00 C to 7.00 C

    Return after day 30: conditions met
      engine A, 4.00 C: passes
        disk #1 (128 flown, 872 left)

    Flights: 28
    Grounded days: 2
    Part life thrown away: 0 flights
    Total cost: 120

    """
}

test "a return check on the day before the last days still aims for remove_below_c" {
  var deal = fly_on_deal()
  deal.engines[0].margin_c = 34
  deal.policies[0].fly_on_days = 19
  deal.policies[0].return_check_days = 20
  expect first_logbook(deal) == """
    Policy p, trial 1, seed 1

    Day 11: engine A goes to the shop (return check)
      target: 25.00 C, and 70 flights left on every part
      package: restore, for 1,000, in 15 days
      margin: 24.00 C to 40.00 C

    Return after day 30: conditions met
      engine A, 35.00 C: passes
        disk #1 (115 flown, 885 left)

    Flights: 15
    Grounded days: 15
    Part life thrown away: 0 flights
    Total cost: 1,150

    """
}

test "the return check keeps its cushion in the last days" {
  var deal = fly_on_deal()
  deal.engines[0].margin_c = 34
  deal.policies[0].fly_on_days = 20
  deal.policies[0].return_check_days = 20
  deal.policies[0].cushion_c = 1.5
  expect first_logbook(deal) == """
    Policy p, trial 1, seed 1

    Day 11: engine A goes to the shop (return check)
      target: 24.50 C, and 70 flights left on every part
      package: restore, for 1,000, in 15 days
      margin: 24.00 C to 40.00 C

    Return after day 30: conditions met
      engine A, 35.00 C: passes
        disk #1 (115 flown, 885 left)

    Flights: 15
    Grounded days: 15
    Part life thrown away: 0 flights
    Total cost: 1,150

    """
}

test "a return check that waits until the last days for an engine goes by the day that it's made" {
  var deal = fly_on_deal()
  deal.engines[0].margin_c = 10
  deal.packages = [
    core_package("restore", 1000, days: 15, restores: 12),
    Package { name: "quick", price: 2000, days: 2, restores_margin_to_c: 40 },
  ]
  deal.policies[0].target_margin_c = 12
  deal.policies[0].return_check_days = 20
  expect first_logbook(deal) == """
    Policy p, trial 1, seed 1

    Day 7: engine A goes to the shop (margin)
      target: 12.00 C, and 100 flights left on every part
      package: restore, for 1,000, in 15 days
      margin: 4.00 C to 12.00 C
    Day 30: engine A is due for the shop, but flies on

    Return after day 30: conditions met
      engine A, 3.00 C: passes
        disk #1 (115 flown, 885 left)

    Flights: 15
    Grounded days: 15
    Part life thrown away: 0 flights
    Total cost: 1,150

    """
}

test "an earlier return check aims for remove_below_c even if a package would end in the last days" {
  var deal = fly_on_deal()
  deal.packages.push(Package { name: "wash", price: 100, days: 4, restores_margin_to_c: 12 })
  deal.policies[0].return_check_days = 12
  expect first_logbook(deal) == """
    Policy p, trial 1, seed 1

    Day 19: engine A gets no visit (return check): no package would have it ready
    Day 21: engine A is due for the shop, but flies on
    No shop visits

    Return after day 30: MISS
      engine A, -6.00 C: low margin
        disk #1 (130 flown, 870 left)

    Flights: 30
    Grounded days: 0
    Part life thrown away: 0 flights
    Total cost: 500

    """
}

// Whether it prevents misses

test "a return check that's too late for the shop leaves the engine to miss, and pays for no visit" {
  var deal = basic_deal()
  deal.packages[2].days = 9
  deal.policies[0].return_check_days = 8
  deal.return_conditions.part_flights = 39
  deal.return_conditions.penalty_per_engine = 0
  outcome = first_outcome(deal)
  expect (outcome.shortfalls, outcome.visit_causes) == ([:low_part_life], [:part_limit])

  deal.policies[0].return_check_days = 9
  expect not first_outcome(deal).is_miss()
}

test "an engine that's only short of the cushion isn't sent to the shop past the return" {
  var deal = checked_deal(margin: 17, return_margin: 10, check_days: 10)
  deal.policies[0].cushion_c = 2
  outcome = first_outcome(deal)
  expect (outcome.shortfalls, outcome.bill.total()) == ([], 0)
}

type Few = Int where 0 <= it <= 10

// A lease with no surprises, whose return conditions the full package can always meet. Its engines
// are delivered close to their limits, so that they fall due around the return check.
data CloseCall {
  is_long: Bool,
  flights_per_week: Few,
  engines: [(Few, Few); 2],
  has_spare: Bool,
  shop_days: Few,
  days_to_spare: Few,
  return_life: Few,
  taper: Bool,
  is_target_low: Bool,
  fly_on_weeks: Few?,
  is_removal_high: Bool,  // whether remove_below_c is above the return's margin
}

fn CloseCall.deal(self) -> Deal {
  var deal = basic_deal()
  deal.lease_months = if @is_long { 2 } else { 1 }
  deal.routes[0].flights_per_week = 1 + @flights_per_week % 10
  deal.engines_on_wing = if @has_spare { 1 } else { 2 }
  deal.engines = List.filled_by(2, at => {
    (margin, life) = @engines[at]
    DeliveredEngine {
      name: "E{at}",
      margin_c: Celsius.units(margin * 300_000_000),
      flown: 100 - life,
    }
  })

  for edit package in deal.packages { package.days = @shop_days }
  deal.return_conditions.part_flights = @return_life

  // An engine that's rebuilt to a low target may need a second visit for the return.
  visits = if @is_target_low { 2 } else { 1 }
  remove_below_c: Degrees = if @is_removal_high { 25 } else { 0 }
  deal.policies[0] = Policy {
    name: "careful",
    remove_below_c,
    target_margin_c: if @is_target_low { remove_below_c } else { 80 },
    target_part_flights: if @is_target_low { 1 } else { 100 },
    taper: @taper,
    return_check_days: visits * @shop_days + @days_to_spare,
    fly_on_days: 7 * (@fly_on_weeks else 0),
  }

  deal
}

test "a return check that allows for the shop's days prevents every foreseeable miss" (
  call: CloseCall,
) {
  deal = call.deal()
  for engine in first_trial(deal).engines {
    expect handback.inspect(engine, deal.return_conditions, deal.lease_days()) == []
  }
}
