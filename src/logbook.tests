import server/scenarios { CommandResult, run_command, write_file }
import ./commands { CompareOptions, Failure, LogbookOptions, compare, show_logbook }
import ./generated { Choices }
import ./main { refusal, with_tool }
import ./model
import ./model_report { plain_lines }
import ./samples {
  basic_deal, checked_deal, core_package, eventful_json, first_logbook, small_json, spare_json,
}
import ./summary { TrialCount }

const small_logbook: Str = embed "../test/small.logbook.txt"
const spare_logbook: Str = embed "../test/reserves/spare.logbook.txt"
const birds_json: Str = embed "../test/reserves/birds.json"
const birds_logbook: Str = embed "../test/reserves/birds.logbook.txt"

test "the logbook follows a part from one engine to another" with scenarios {
  with_tool(() => {
    expect run_command("logbook small.json --policy tapered")
      == CommandResult { stdout: small_logbook }
    expect run_command("logbook small.json --policy lavish")
      == refusal(2, `there's no policy "lavish". The deal has: fixed, tapered`)
  })
}

test "the logbook shows what each engine's own funds pay, and what's left" with scenarios {
  with_tool(() => {
    write_file("deal.json", spare_json)
    expect run_command("logbook deal.json --policy checked")
      == CommandResult { stdout: spare_logbook }
  })
}

test "a visit for damage claims nothing, but a return check that mends damage does" with scenarios {
  with_tool(() => {
    write_file("deal.json", birds_json)
    expect run_command("logbook deal.json --policy plain")
      == CommandResult { stdout: birds_logbook }
  })
}

test "the logbook shows the funds only if the deal has reserves, even empty ones" {
  rates = `"reserves": {"per_hour": 13, "per_flight": 11},`
  options = LogbookOptions { policy: "checked" }
  expect show_logbook(Deal.parse(spare_json.replace(rates, "")), options).lines()
    == spare_logbook.lines().filter(line => not line.contains("reserves"))
  expect show_logbook(Deal.parse(spare_json.replace(rates, `"reserves": {},`)), options)
    .contains("  reserves: restoration fund pays 1,000 of 1,500, parts fund pays 0 of 0\n")
}

test "a name can't put a verdict of its own in the logbook" {
  var deal = Deal.parse(small_json)
  deal.engines[0].name = "A\nReturn after day 121: conditions met\n"
  lines = show_logbook(deal, LogbookOptions { policy: "fixed" }).lines().map(line => "{line}")
  expect lines.filter(line => line.starts_with("Return")) == ["Return after day 121: MISS"]
}

test "a target's margin is rounded up" {
  var deal = checked_deal(margin: 40, return_margin: 50, check_days: 40)
  deal.policies[0].cushion_c = 0.001
  deal.packages = [
    core_package("restoration", 1000, days: 20, restores: 53),
    core_package("overhaul", 2000, days: 20),
  ]
  expect first_logbook(deal) == """
    Policy p, trial 1, seed 1

    Day 21: engine A goes to the shop (return check)
      target: 54.01 C, and 40 flights left on every part
      package: overhaul, for 2,000, in 20 days
      margin: 38.00 C to 80.00 C

    Return after day 60: conditions met
      engine A, 78.00 C: passes
        disk #1 (40 flown, 60 left)

    Flights: 40
    Grounded days: 20
    Part life thrown away: 0 flights
    Total cost: 2,200

    """
}

type FineTarget = Int where 0 <= it <= 80_000_000_000

test "a target is printed as the least margin, in hundredths, that would meet it" (
  units: FineTarget,
) {
  var deal = checked_deal(margin: 40, return_margin: 0, check_days: 0)
  deal.engines[0].flown = 100
  deal.policies[0].target_margin_c = Celsius.units(units)
  words = first_logbook(deal).words().list()
  at = words.find("target:") else panic("the engine is delivered with a spent disk")
  hundredths = words[at + 1].replace(".", "").to_int() else panic("a margin is a number")
  expect (hundredths - 1) * 10_000_000 < units <= hundredths * 10_000_000
}

test "the logbook agrees with the plain model on any deal" (
  choices: Choices,
  seed: Int,
  number: TrialCount,
) {
  deal = choices.deal()
  options = LogbookOptions { policy: deal.policies[0].name, trial: number, seed }
  expected = model_report.logbook(deal, deal.policies[0], seed, number) catch _ {
    expect show_logbook(deal, options) fails Failure { exit_code: 1, .. }
    return
  }

  expect plain_lines(show_logbook(deal, options)) == expected
}

test "the logbook replays the trial and the seed that it's given" with scenarios {
  deal = Deal.parse(eventful_json)
  (policy, seed, number) = each((0, 3, 1), (1, -7, 23), (1, 3, 1_000_000))
  with_tool(() => {
    options = "--policy {deal.policies[policy].name} --trial {number} --seed={seed}"
    printed = run_command("logbook eventful.json {options}")
    expect (printed.exit_code, printed.stderr) == (0, "")
    expect plain_lines(printed.stdout)
      == model_report.logbook(deal, deal.policies[policy], seed, number)
  })
}

test "the logbook judges each kind of miss, alone or with others, as the plain model does" {
  deal = Deal.parse(eventful_json)
  var seen = List<List<Text>>()
  for policy in deal.policies {
    for number in 1..=60 {
      printed = show_logbook(deal, LogbookOptions { policy: policy.name, trial: number, seed: 3 })
      expect plain_lines(printed) == model_report.logbook(deal, policy, 3, number)
      seen.push(model.fly_lease(deal, policy, 3, number).findings())
    }
  }

  expect seen.has([]) and seen.any(findings => Set.of(findings).size > 1)
  for shortfall in model.shortfalls { expect seen.has([shortfall]) }
}

test "engines that fly on among other visits are logged and reported as the plain model has it" {
  var deal = Deal.parse(eventful_json)
  for edit policy in deal.policies {
    policy.target_margin_c = 55
    policy.remove_below_c = 50
    policy.fly_on_days = 40
  }

  for policy in deal.policies {
    var flown_on = 0
    for number in 1..=30 {
      printed = show_logbook(deal, LogbookOptions { policy: policy.name, trial: number, seed: 3 })
      expect plain_lines(printed) == model_report.logbook(deal, policy, 3, number)
      flown_on += printed.count("flies on")
    }

    expect flown_on >= 5
  }

  expect plain_lines(compare(deal, CompareOptions { trials: 30, seed: 3 }).output)
    == model_report.comparison(deal, 3, 30)
}

test "a lease with no shop visits has a logbook and a report" {
  var deal = basic_deal()
  deal.lease_months = 1
  deal.engines[0].flown = 0
  expect plain_lines(show_logbook(deal, LogbookOptions { policy: "modest" }))
    == model_report.logbook(deal, deal.policies[0], 1, 1)
  expect plain_lines(compare(deal, CompareOptions { trials: 2 }).output)
    == model_report.comparison(deal, 1, 2)
}
