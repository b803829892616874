import ./deal { DeliveredEngine, SparePart }
import ./samples { first_trial, small_deal }

fn outcome_of(deal: Deal) -> Outcome { Outcome.new(deal, first_trial(deal)) }

test "the bill has the package, the new part and the grounded days" {
  outcome = outcome_of(small_deal())
  expect outcome.bill == Bill { packages: 500, new_parts: 5000, grounding: 50, penalties: 0 }
  expect outcome.bill.total() == 5550 and outcome.package_uses == [0, 0, 1]
  expect outcome.wasted_flights == 0 and not outcome.is_miss()
}

test "a part that's removed early is thrown away, but an unused spare isn't" {
  var deal = small_deal()
  deal.engines[0].margin_c = 3
  deal.spare_parts = [SparePart { part: "hub", flown: 0 }]
  outcome = outcome_of(deal)
  expect (outcome.wasted_flights, outcome.wasted_value) == (19, 950)
}

test "a spare engine that never flew can miss the return, and is charged once" {
  var deal = small_deal()
  deal.lease_months = 1
  deal.engines[0].flown = 0
  deal.engines.push(DeliveredEngine { name: "B", margin_c: 19, flown: 71 })
  outcome = outcome_of(deal)
  expect outcome.shortfalls == [:low_margin, :low_part_life] and outcome.bill.total() == 7
}

test "an engine that's rebuilt too late is a miss, even with no penalty" {
  var deal = small_deal()
  deal.lease_months = 1
  deal.engines[0].flown = 74
  deal.return_conditions.penalty_per_engine = 0
  deal.policies[0].return_check_days = each(none, 4)
  expect outcome_of(deal).shortfalls == [:in_shop]

  deal.engines[0].flown = 75
  expect not outcome_of(deal).is_miss()
}

test "a return check that's too late for the shop leaves the engine to miss, and pays for no visit" {
  var deal = small_deal()
  deal.packages[2].days = 9
  deal.policies[0].return_check_days = 8
  deal.return_conditions.part_flights = 39
  deal.return_conditions.penalty_per_engine = 0
  outcome = outcome_of(deal)
  expect (outcome.shortfalls, outcome.visit_causes) == ([:low_part_life], [:part_limit])

  deal.policies[0].return_check_days = 9
  expect not outcome_of(deal).is_miss()
}

test "an engine that's only short of the cushion isn't sent to the shop past the return" {
  var deal = samples.checked_deal(margin: 17, return_margin: 10, check_days: 10)
  deal.policies[0].cushion_c = 2
  outcome = outcome_of(deal)
  expect (outcome.shortfalls, outcome.bill.total()) == ([], 0)
}
