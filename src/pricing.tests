import ./deal { Reserves }
import ./generated { Choices, FewTrials }
import ./samples { basic_deal, first_plan }

test "a quoted rate, put in the deal, covers the share, and one less doesn't" (
  choices: Choices,
  seed: Int,
  trials: FewTrials,
  cover: Cover,
) {
  deal = choices.deal()
  pricing = run_trials(first_plan(deal, seed), trials, cover) catch _ { return }
  for kind in Kind.all {
    fund = pricing.funds[Int(kind)]
    quote = fund.quote else Int.max_value()
    for rate in [quote, max(quote - 1, 0)] {
      priced = Deal { ..deal, reserves: Reserves { per_hour: rate, per_flight: rate } }
      again = run_trials(first_plan(priced, seed), trials, cover).funds[Int(kind)]
      is_covered = 100 * (trials - again.trials_short) >= cover * trials
      expect is_covered == (fund.quote == rate)
      expect (again.quote, again.average) == (fund.quote, fund.average)
    }
  }
}

test "no money is made or lost, and the bills and misses are compare's" (
  choices: Choices,
  seed: Int,
  trials: FewTrials,
) {
  deal = choices.deal()
  pricing = run_trials(first_plan(deal, seed), trials, 90) catch _ { return }
  compared = summary.run_trials(first_plan(deal, seed), trials)
  expect pricing.misses == compared.misses
  for at, bill in [compared.bill.packages, compared.bill.new_parts] {
    kind = Kind.all[at]
    FundSummary { totals, not_claimed, .. } = pricing.funds[Int(kind)]
    opening = trials * deal.engines.sum(engine => kind.opening(engine))
    expect opening + totals.paid_in == totals.paid_out + totals.left
    expect bill == totals.paid_out + totals.shortfall + not_claimed
  }
}

test "trials beyond the first batch are each flown once, under their own numbers" {
  var deal = basic_deal()
  deal.lease_months = 1
  deal.wear.spread_percent = 50
  deal.engines[0].margin_c = 3
  deal.reserves = Reserves { per_hour: 20 }
  trials = 2 * batch_size + 1
  pricing = run_trials(first_plan(deal), trials, 90)
  compared = summary.run_trials(first_plan(deal), trials)
  expect (pricing.trials, pricing.misses) == (trials, compared.misses)
  expect pricing.funds[Int(Kind.restoration)].totals.paid_in == 20 * compared.flights
  expect pricing.closings.map(closing => closing.paid_in) == [20 * compared.flights]
}
