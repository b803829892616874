import ./deal { Deal, Reserves }
import ./generated { Choices }
import ./ledger { Ledger }
import ./samples { basic_deal, first_trial }

fn least(kind: Kind, deal: Deal) -> Price? {
  least_for_trial(kind, deal.engines, first_trial(deal).events)
}

// Its one visit comes after 50 flights of an hour, and claims 500 and 5,000.
test "the least rate earns what the opening balance lacks, by the start of the visit" {
  var deal = basic_deal()
  expect least(:restoration, deal) == 10 and least(:parts, deal) == 100

  deal.engines[0].restoration_fund = 49
  deal.engines[0].parts_fund = 5000
  expect least(:restoration, deal) == 10 and least(:parts, deal) == 0

  deal.engines[0].restoration_fund = 50
  expect least(:restoration, deal) == 9
}

test "no rate pays for a visit that comes before the first flight" {
  var deal = basic_deal()
  deal.engines[0].flown_by_part["disk"] = 100
  deal.engines[0].restoration_fund = 499
  expect least(:restoration, deal) is none
}

test "a rate that's more than a deal can hold is none" {
  expect least_to_earn(:restoration, Int.max_value(), 60) == Int.max_value()
  expect least_to_earn(:restoration, Int.max_value(), 59) is none
}

fn is_short_at(rate: Price, kind: Kind, deal: Deal, seed: Int) -> Bool {
  priced = Deal { ..deal, reserves: Reserves { per_hour: rate, per_flight: rate } }
  Ledger.new(kind, priced, first_trial(priced, seed).events).funds.any(fund => fund.shortfall > 0)
}

test "a trial's least rate leaves no fund short, and one less does" (choices: Choices, seed: Int) {
  deal = choices.deal()
  events = (first_trial(deal, seed) catch _ { return }).events
  for kind in Kind.all {
    if least_for_trial(kind, deal.engines, events) is some(rate) {
      expect not is_short_at(rate, kind, deal, seed)
      expect rate == 0 or is_short_at(rate - 1, kind, deal, seed)
    } else {
      expect is_short_at(Int.max_value(), kind, deal, seed)
    }
  }
}

test "a quote covers at least the share, and counts the trials that no rate covers" {
  rates: List<Price?> = [30, none, 10, 20]
  expect quote(rates, 1) == 10 and quote(rates, 25) == 10 and quote(rates, 26) == 20
  expect quote(rates, 75) == 30 and quote(rates, 76) is none
}
