import json
import server/scenarios { CommandResult }
import ./commands { CompareOptions, ReservesOptions, compare, price_reserves }
import ./deal { Reserves }
import ./generated { FewTrials, Rivals }
import ./main { run_reserves, with_tool }
import ./model_report { plain_lines }
import ./policy { Policy }
import ./rate { Cover }
import ./samples { checked_deal, eventful_json, fly_on_deal, plain_json }

const plain_report: Str = embed "../test/reserves/plain.reserves.txt"
const grounded_json: Str = embed "../test/reserves/grounded.json"
const grounded_report: Str = embed "../test/reserves/grounded.reserves.txt"
const varied_json: Str = embed "../test/reserves/varied.json"
const varied_report: Str = embed "../test/reserves/varied.reserves.txt"

test "reserves prints the whole report" with scenarios {
  with_tool(() => {
    expect run_reserves(plain_json, "--trials 2") == CommandResult { stdout: plain_report }
    expect run_reserves(varied_json, "--trials 10 --seed 3 --cover 75")
      == CommandResult { stdout: varied_report }
  })
}

test "if nothing flies, there's no average, and no rate makes up a shortfall" with scenarios {
  with_tool(() => {
    expect run_reserves(grounded_json, "") == CommandResult { stdout: grounded_report }
  })
}

test "reserves prices a policy that flies on beside one that doesn't" with scenarios {
  var deal = fly_on_deal()
  late = Policy { ..deal.policies[0], name: "late" }
  deal.policies = [Policy { ..late, name: "usual", fly_on_days: 0 }, late]
  deal.reserves = Reserves { per_hour: 20, per_flight: 7 }
  stdout = """
    1-month lease, 1 engine on the wing and 0 spares. 2 trials of each policy, seed 1.

    Rates that cover 90% of trials
    policy  per hour  per flight  average per hour  average per flight  return misses
    usual         25           0                25                   0              2
    late           0           0                 0                   0              2

    Restoration funds, at 20 per hour
    policy  paid in  paid out   left  not claimed  shortfall  P90 shortfall  trials short  first trial
    usual       800       800      0            0        200            200             2            1
    late      1,200         0  1,200            0          0              0             0            -

    Parts funds, at 7 per flight
    policy  paid in  paid out  left  not claimed  shortfall  P90 shortfall  trials short  first trial
    usual       140         0   140            0          0              0             0            -
    late        210         0   210            0          0              0             0            -

    All funds by lease year
    policy  year  paid in  paid out  shortfall  balance
    usual      1      940       800        200      140
    late       1    1,410         0          0    1,410

    """
  with_tool(() => {
    expect run_reserves(json.encode(deal), "--trials 2") == CommandResult { stdout }
  })
}

test "a visit is in the year that it starts in, and one on the day of the return is in the last" {
  var deal = checked_deal(margin: 90, return_margin: 80, check_days: 0)
  deal.lease_months = 24
  deal.packages[0].days = 0
  deal.parts[0].flight_limit = 1000
  deal.engines[0].parts_fund = 500
  (flown, first_year, second_year) =
    each((636, "500 2000 0", "0 2000 0"), (635, "0 0 500", "500 4000 0"))
  deal.engines[0].flown = flown
  expect plain_lines(price_reserves(deal, ReservesOptions { trials: 1 }).output).last_items(2)
    == ["p 1 0 {first_year}", "p 2 0 {second_year}"]
}

test "every figure that reserves prints is the plain model's" {
  (months, trials, cover) = each((4, 60, 90), (24, 7, 50), (49, 3, 100))
  deal = Deal { ..Deal.parse(eventful_json), lease_months: months }
  expect plain_lines(price_reserves(deal, ReservesOptions { trials, seed: 3, cover }).output)
    == model_report.reserves(deal, 3, trials, cover)
}

test "reserves agrees with the plain model on any deal, whichever policies stop" (
  rivals: Rivals,
  seed: Int,
  trials: FewTrials,
  cover: Cover,
) {
  deal = rivals.deal()
  printout = price_reserves(deal, ReservesOptions { trials, seed, cover })
  expect plain_lines(printout.output) == model_report.reserves(deal, seed, trials, cover)
  expect printout.failures == compare(deal, CompareOptions { trials, seed }).failures
}
