import ./deal { DeliveredEngine, SparePart }
import ./samples { basic_deal, first_outcome }

test "the bill has the package, the new part and the grounded days" {
  outcome = first_outcome(basic_deal())
  expect outcome.bill == Bill { packages: 500, new_parts: 5000, grounding: 50, penalties: 0 }
  expect outcome.bill.total() == 5550 and outcome.package_uses == [0, 0, 1]
  expect outcome.wasted_flights == 0 and not outcome.is_miss()
}

test "a part that's removed early is thrown away, but an unused spare isn't" {
  var deal = basic_deal()
  deal.engines[0].margin_c = 3
  deal.spare_parts = [SparePart { part: "hub", flown: 0 }]
  outcome = first_outcome(deal)
  expect (outcome.wasted_flights, outcome.wasted_value) == (19, 950)
}

test "a spare engine that never flew can miss the return, and is charged once" {
  var deal = basic_deal()
  deal.lease_months = 1
  deal.engines[0].flown = 0
  deal.engines.push(DeliveredEngine { name: "B", margin_c: 19, flown: 71 })
  outcome = first_outcome(deal)
  expect outcome.shortfalls == [:low_margin, :low_part_life] and outcome.bill.total() == 7
}

test "an engine that's rebuilt too late is a miss, even with no penalty" {
  var deal = basic_deal()
  deal.lease_months = 1
  deal.engines[0].flown = 74
  deal.return_conditions.penalty_per_engine = 0
  deal.policies[0].return_check_days = each(none, 4)
  expect first_outcome(deal).shortfalls == [:in_shop]

  deal.engines[0].flown = 75
  expect not first_outcome(deal).is_miss()
}
