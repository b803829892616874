// What the commands print when a policy stops.
import json
import server/scenarios { CommandResult, run_command, write_file }
import ./engine { Damage }
import ./generated { FewTrials, Rivals }
import ./main { refusal, run_reserves, stopped_messages, with_tool }
import ./model_report { plain_lines }
import ./samples { fly_on_deal, small_json, spare_json, stopped_json }

const stopped_report: Str = embed "../test/stopped.compare.txt"
const spare_report: Str = embed "../test/reserves/spare.reserves.txt"

test "a target that no package meets is explained" with scenarios {
  with_tool(() => {
    write_file(
      "deal.json",
      small_json.lines().filter(line => not line.contains("fixed")).join("\n"),
    )
    stdout = run_command("compare deal.json").stdout
      + "\nPolicies with no figures\nfixed: no package meets its target in trial 1\n"

    start = `policy "fixed", trial 1, day 11, engine "A": no listed package restores`
    write_file("deal.json", small_json.replace(": 61,", ": 81,"))
    expect run_command("compare deal.json")
      == CommandResult { ..refusal(1, start + ` 81 C of margin and opens "core"`), stdout }

    write_file("deal.json", small_json.replace(": 90}", ": 101}"))
    expect run_command("compare deal.json") == CommandResult {
      ..refusal(1, start + ` 61 C of margin and gives "disk" 101 flights (its limit is 100)`),
      stdout,
    }
  })
}

test "a policy that stops leaves the others their report" with scenarios {
  with_tool(() => {
    expect run_command("compare stopped.json --trials 2")
      == CommandResult { exit_code: 1, stdout: stopped_report, stderr: stopped_messages }
  })
}

test "if every policy stops, each is explained and there's no report" with scenarios {
  with_tool(() => {
    write_file(
      "deal.json",
      stopped_json.lines().filter(line => not line.contains("fine")).join("\n"),
    )
    expect run_command("compare deal.json --trials 2")
      == CommandResult { exit_code: 1, stderr: stopped_messages }
  })
}

test "a policy that stops in a later trial has no figures, and its first such trial is named" {
  var deal = Deal.parse(stopped_json)
  deal.engines[0].flown = 0
  deal.damage = [Damage { name: "bird", per_1000_flights: 1.0, module: "core" }]
  lines = plain_lines(compare(deal, CompareOptions { trials: 200 }).output)
  expect lines == model_report.comparison(deal, 1, 200)
  expect lines.count(line => line.starts_with("too long")) == 1
    and not lines.any(line => line.ends_with("in trial 1"))
}

test "a stopped policy's name can't add a line to the report" {
  var deal = Deal.parse(stopped_json)
  deal.policies[0].name = "high\nfine 0"
  output = compare(deal, CompareOptions { trials: 1 }).output
  expect output.lines().count(line => line.starts_with("fine")) == 7
}

test "every policy that finishes gets its own figures, whichever others stop" (
  rivals: Rivals,
  seed: Int,
  trials: FewTrials,
) with scenarios {
  deal = rivals.deal()
  command = "compare deal.json --trials {trials} --seed={seed}"
  with_tool(() => {
    write_file("deal.json", json.encode(deal))
    together = run_command(command)
    lines = plain_lines(together.stdout)
    expect lines == model_report.comparison(deal, seed, trials)

    var messages = ""
    for policy in deal.policies {
      write_file("deal.json", json.encode(Deal { ..deal, policies: [policy] }))
      alone = run_command(command)
      messages += alone.stderr
      row = "{policy.name} "
      expect lines.filter(line => line.starts_with(row))
        == plain_lines(alone.stdout).filter(line => line.starts_with(row))
    }

    expect together.stderr == messages
    expect together.exit_code == if messages.is_empty() { 0 } else { 1 }
  })
}

test "reserves deals with stopped policies as compare does" with scenarios {
  with_tool(() => {
    printed = run_reserves(spare_json, "--trials 3 --seed 7 --cover 100")
    stderr = run_command("compare deal.json --trials 3 --seed 7").stderr
    expect printed == CommandResult { exit_code: 1, stdout: spare_report, stderr }
    expect stderr.contains("impossible")

    hopeless = stopped_json.lines().filter(line => not line.contains("fine")).join("\n")
    expect run_reserves(hopeless, "--trials 2")
      == CommandResult { exit_code: 1, stderr: stopped_messages }
  })
}

test "a margin that no package restores stops the logbook" with scenarios {
  var deal = fly_on_deal()
  deal.engines[0].margin_c = 14
  deal.policies[0].fly_on_days = 0
  deal.policies[0].target_margin_c = 41
  with_tool(() => {
    write_file("deal.json", json.encode(deal))
    expect run_command("logbook deal.json --policy p --trial 4") == refusal(
      1,
      `policy "p", trial 4, day 11, engine "A": no listed package restores 41 C of margin`,
    )
  })
}

test "damage that no package mends stops the logbook too" with scenarios {
  with_tool(() => {
    leak = `"damage": [{"name": "leak", "per_1000_flights": 1000, "module": "sump"}]`
    write_file("deal.json", small_json.replace(`"modules": [`, "{leak}, \"modules\": [\"sump\", "))
    expect run_command("logbook deal.json --policy tapered --trial 9") == refusal(
      1,
      `policy "tapered", trial 9, day 2, engine "A": no listed package `
        + `restores 32 C of margin and opens "sump" and opens "core"`,
    )
  })
}
