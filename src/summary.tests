import ./samples { basic_deal, first_plan }
import ./units { Margin }

expect Spread.new([7]) == Spread { total: 7, least: 7, p10: 7, median: 7, p90: 7, most: 7 }
expect Spread.new([9, 1, 5]) == Spread { total: 15, least: 1, p10: 1, median: 5, p90: 9, most: 9 }

expect Spread.new(List.filled_by(100, at => i128(100 - at)))
  == Spread { total: 5050, least: 1, p10: 10, median: 50, p90: 90, most: 100 }

test "trials with no chance in them add up exactly" {
  deal = basic_deal()
  summary = run_trials(first_plan(deal), 3)
  expect (summary.cost.total, summary.cost.p90, summary.grounded_days.total) == (16_650, 5550, 15)
  expect summary.visits_by_cause == [0, 3, 0, 0] and summary.package_uses == [0, 0, 3]
  expect summary.misses == 0 and summary.first_miss is none
}

test "the misses are the trials whose engine ends under the return margin" {
  var deal = basic_deal()
  deal.wear.spread_percent = 50
  deal.return_conditions.margin_c = 56
  plan = first_plan(deal)
  missed = List
    .filled_by(50, at => at + 1)
    .filter(number => trial.run(plan, number).engines[0].margin < Margin(56))
  expect 0 < missed.size < 50

  summary = run_trials(plan, 50)
  expect summary.misses == missed.size and summary.first_miss == missed[0]
  expect summary.misses_by_shortfall == [missed.size, 0, 0, 0]
}
