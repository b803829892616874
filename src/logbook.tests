import ./samples { checked_deal, core_package }

fn logbook_of(deal: Deal) -> Text {
  plan = Plan.new(deal, deal.policies[0], 1)
  write(plan, 1, trial.run(plan, 1))
}

test "the return check uses the cheapest package that has the engine back by the return" {
  var deal = checked_deal(margin: 12, return_margin: 10, check_days: 10)
  deal.packages = [
    core_package("cheap", 1000, days: 11),
    core_package("just in time", 2000, days: 10),
    core_package("rush", 3000, days: 2),
  ]
  expect logbook_of(deal) == """
    Policy p, trial 1, seed 1

    Day 51: engine A goes to the shop (return check)
      target: 11.00 C, and 10 flights left on every part
      package: just in time, for 2,000, in 10 days
      margin: 7.00 C to 80.00 C

    Return after day 60: conditions met
      engine A, 80.00 C: passes
        disk #1 (50 flown, 50 left)

    Flights: 50
    Grounded days: 10
    Part life thrown away: 0 flights
    Total cost: 2,100

    """
}
