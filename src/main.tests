// These run the real main on a simulated machine.
import json
import server/scenarios { CommandResult, run_command, start_command, write_file }
import ./deal { Reserves }
import ./engine { Damage }
import ./generated { Choices, FewTrials, Rivals }
import ./model_report { plain_lines }
import ./samples {
  eventful_json, example, fly_on_deal, handover_json, plain_json, small_json, spare_json,
  stopped_json,
}

const small_report: Str = embed "../test/small.compare.txt"

const stopped_report: Str = embed "../test/stopped.compare.txt"
const stopped_messages = """
  shopvisits: policy "much too high", trial 1, day 31, engine "A": no listed package restores 90 C of margin and opens "core"
  shopvisits: policy "too long", trial 1, day 31, engine "A": no listed package restores 50 C of margin and gives "disk" 101 flights (its limit is 100)

  """

// Runs a scene on a machine that has the program and three sample deals.
pub fn with_tool(scene: fn()) {
  scenarios.run(
    main,
    autostart: false,
    files: [
      ("small.json", small_json),
      ("eventful.json", eventful_json),
      ("stopped.json", stopped_json),
    ],
    scene,
  )
}

pub fn run_reserves(deal: Str, options: Str) -> CommandResult {
  write_file("deal.json", deal)
  run_command("reserves deal.json {options}")
}

pub fn refusal(exit_code: u8, message: Str) -> CommandResult {
  CommandResult { exit_code, stderr: "shopvisits: {message}\n" }
}

test "compare prints the whole report" with scenarios {
  with_tool(() => {
    expect run_command("compare small.json --trials 2") == CommandResult { stdout: small_report }
  })
}

test "every figure that compare prints is the plain model's" with scenarios {
  (seed, trials) = each((3, 60), (-7, 23))
  with_tool(() => {
    printed = run_command("compare eventful.json --trials {trials} --seed={seed}")
    expect (printed.exit_code, printed.stderr) == (0, "")
    expect plain_lines(printed.stdout)
      == model_report.comparison(Deal.parse(eventful_json), seed, trials)
  })
}

// Otherwise the test above couldn't tell one column from another.
test "no two figures of a spread are alike in the eventful deal" {
  lines = model_report.comparison(Deal.parse(eventful_json), 3, 60)
  title = each("Total cost", "Grounded days", "Part life thrown away")
  at = lines.find(title) else panic("the report has this table")
  cells = lines[at + 2].words().list()
  expect Set.of(cells).size == cells.size
}

test "compare agrees with the plain model on any deal" (
  choices: Choices,
  seed: Int,
  trials: FewTrials,
) {
  deal = choices.deal()
  expected = model_report.comparison(deal, seed, trials)
  printout = compare(deal, CompareOptions { trials, seed })
  expect plain_lines(printout.output) == expected
  expect printout.failures.size == if expected.is_empty() { 1 } else { 0 }
  expect printout.failures.all(failure => failure.exit_code == 1)
}

test "every policy that finishes gets its own figures, whichever others stop" (
  rivals: Rivals,
  seed: Int,
  trials: FewTrials,
) with scenarios {
  deal = rivals.deal()
  command = "compare deal.json --trials {trials} --seed={seed}"
  with_tool(() => {
    write_file("deal.json", json.encode(deal))
    together = run_command(command)
    lines = plain_lines(together.stdout)
    expect lines == model_report.comparison(deal, seed, trials)

    var messages = ""
    for policy in deal.policies {
      write_file("deal.json", json.encode(Deal { ..deal, policies: [policy] }))
      alone = run_command(command)
      messages += alone.stderr
      row = "{policy.name} "
      expect lines.filter(line => line.starts_with(row))
        == plain_lines(alone.stdout).filter(line => line.starts_with(row))
    }

    expect together.stderr == messages
    expect together.exit_code == if messages.is_empty() { 0 } else { 1 }
  })
}

const spare_report: Str = embed "../test/reserves/spare.reserves.txt"

test "reserves deals with stopped policies as compare does" with scenarios {
  with_tool(() => {
    printed = run_reserves(spare_json, "--trials 3 --seed 7 --cover 100")
    stderr = run_command("compare deal.json --trials 3 --seed 7").stderr
    expect printed == CommandResult { exit_code: 1, stdout: spare_report, stderr }
    expect stderr.contains("impossible")

    hopeless = stopped_json.lines().filter(line => not line.contains("fine")).join("\n")
    expect run_reserves(hopeless, "--trials 2")
      == CommandResult { exit_code: 1, stderr: stopped_messages }
  })
}

test "reserves ends with 2 for a bad cover or rate" with scenarios {
  with_tool(() => {
    for cover in ["0", "101", "90.5"] {
      printed = run_reserves(plain_json, "--cover {cover}")
      expect printed.exit_code == 2 and printed.stdout == "" and printed.stderr.contains("--cover")
    }

    expect run_reserves(plain_json.replace(`"per_hour": 40`, `"per_hour": -1`), "")
      == refusal(2, `the deal is invalid: "reserves.per_hour": must be at least 0`)
  })
}

test "a policy's figures depend on the seed, and not on the other policies" {
  var deal = Deal.parse(example)
  deal.lease_months = 72
  deal.policies.truncate(2)
  among_others = rows_of_medium(deal, 5)
  deal.policies.remove_range(0, 1)
  expect rows_of_medium(deal, 5) == among_others
  expect rows_of_medium(deal, 6) != among_others
}

test "two policies that differ only in name get the same figures" {
  var deal = Deal.parse(eventful_json)
  deal.policies[0] = deal.policies[1]
  deal.policies[0].name = "twin"
  lines = plain_lines(compare(deal, CompareOptions { trials: 20 }).output)
  twin = lines.filter_map(line => line.strip_prefix("twin "))
  expect twin.size == 7 and twin == lines.filter_map(line => line.strip_prefix("planned "))
}

fn rows_of_medium(deal: Deal, seed: Int) -> List<Text> {
  text = compare(deal, CompareOptions { trials: 3, seed }).output
  text.lines().filter(line => line.starts_with("medium")).map(line => line.words().list().join(" "))
}

test "a target that no package meets is explained" with scenarios {
  with_tool(() => {
    write_file(
      "deal.json",
      small_json.lines().filter(line => not line.contains("fixed")).join("\n"),
    )
    stdout = run_command("compare deal.json").stdout
      + "\nPolicies with no figures\nfixed: no package meets its target in trial 1\n"

    start = `policy "fixed", trial 1, day 11, engine "A": no listed package restores`
    write_file("deal.json", small_json.replace(": 61,", ": 81,"))
    expect run_command("compare deal.json")
      == CommandResult { ..refusal(1, start + ` 81 C of margin and opens "core"`), stdout }

    write_file("deal.json", small_json.replace(": 90}", ": 101}"))
    expect run_command("compare deal.json") == CommandResult {
      ..refusal(1, start + ` 61 C of margin and gives "disk" 101 flights (its limit is 100)`),
      stdout,
    }
  })
}

test "a policy that stops leaves the others their report" with scenarios {
  with_tool(() => {
    expect run_command("compare stopped.json --trials 2")
      == CommandResult { exit_code: 1, stdout: stopped_report, stderr: stopped_messages }
  })
}

test "if every policy stops, each is explained and there's no report" with scenarios {
  with_tool(() => {
    write_file(
      "deal.json",
      stopped_json.lines().filter(line => not line.contains("fine")).join("\n"),
    )
    expect run_command("compare deal.json --trials 2")
      == CommandResult { exit_code: 1, stderr: stopped_messages }
  })
}

test "a policy that stops in a later trial has no figures, and its first such trial is named" {
  var deal = Deal.parse(stopped_json)
  deal.engines[0].flown = 0
  deal.damage = [Damage { name: "bird", per_1000_flights: 1.0, module: "core" }]
  lines = plain_lines(compare(deal, CompareOptions { trials: 200 }).output)
  expect lines == model_report.comparison(deal, 1, 200)
  expect lines.count(line => line.starts_with("too long")) == 1
    and not lines.any(line => line.ends_with("in trial 1"))
}

test "a stopped policy's name can't add a line to the report" {
  var deal = Deal.parse(stopped_json)
  deal.policies[0].name = "high\nfine 0"
  output = compare(deal, CompareOptions { trials: 1 }).output
  expect output.lines().count(line => line.starts_with("fine")) == 7
}

test "a lost report ends with 3 even if a policy stopped, and both are explained" with scenarios {
  with_tool(() => {
    process = start_command("compare stopped.json --trials 2", has_piped_output: true)
    process.close_output()
    expect process.wait_for_exit(10s) == 3
    expect process.stderr().starts_with(stopped_messages + "shopvisits: output was lost: ")
  })
}

test "damage that no package mends stops the logbook too" with scenarios {
  with_tool(() => {
    leak = `"damage": [{"name": "leak", "per_1000_flights": 1000, "module": "sump"}]`
    write_file("deal.json", small_json.replace(`"modules": [`, "{leak}, \"modules\": [\"sump\", "))
    expect run_command("logbook deal.json --policy tapered --trial 9") == refusal(
      1,
      `policy "tapered", trial 9, day 2, engine "A": no listed package `
        + `restores 32 C of margin and opens "sump" and opens "core"`,
    )
  })
}

test "a report that can't be written ends with 3" with scenarios {
  with_tool(() => {
    process = start_command("compare small.json --trials 2", has_piped_output: true)
    process.close_output()
    expect process.wait_for_exit(10s) == 3
    expect process.stderr().starts_with("shopvisits: output was lost: ")
  })
}

test "bad input ends with 2" with scenarios {
  with_tool(() => {
    expect run_command("compare nowhere") == refusal(2, `"nowhere": no such file or folder`)
    expect run_command("compare small.json --trials 0").exit_code == 2

    write_file("deal.json", small_json.replace(`"flown": 20`, `"flown": 101`))
    expect run_command("compare deal.json") == refusal(
      2,
      `the deal is invalid: "engines[0]": "disk" has flown 101, beyond its limit of 100`,
    )
  })
}

const handover_report: Str = embed "../test/handover.compare.txt"
const handover_logbook: Str = embed "../test/handover.logbook.txt"
const handover_reserves: Str = embed "../test/handover.reserves.txt"

test "each command reports on a lease in which a disk is handed over" with scenarios {
  with_tool(() => {
    write_file("deal.json", handover_json)
    expect run_command("compare deal.json --trials 3") == CommandResult { stdout: handover_report }
    expect run_command("logbook deal.json --policy tapered")
      == CommandResult { stdout: handover_logbook }

    var deal = Deal.parse(handover_json)
    deal.engines[0].restoration_fund = 500
    deal.reserves = Reserves { per_hour: 15, per_flight: 10 }
    deal.policies.truncate(2)
    expect run_reserves(json.encode(deal), "--trials 2")
      == CommandResult { stdout: handover_reserves }
  })
}

test "a margin that no package restores stops the logbook" with scenarios {
  var deal = fly_on_deal()
  deal.engines[0].margin_c = 14
  deal.policies[0].fly_on_days = 0
  deal.policies[0].target_margin_c = 41
  with_tool(() => {
    write_file("deal.json", json.encode(deal))
    expect run_command("logbook deal.json --policy p --trial 4") == refusal(
      1,
      `policy "p", trial 4, day 11, engine "A": no listed package restores 41 C of margin`,
    )
  })
}
