import server/scenarios { CommandResult, run_command }
import ./commands { CompareOptions, compare }
import ./generated { Choices, FewTrials }
import ./main { with_tool }
import ./model_report { plain_lines }
import ./samples { eventful_json, example }

const small_report: Str = embed "../test/small.compare.txt"

test "compare prints the whole report" with scenarios {
  with_tool(() => {
    expect run_command("compare small.json --trials 2") == CommandResult { stdout: small_report }
  })
}

test "every figure that compare prints is the plain model's" with scenarios {
  (seed, trials) = each((3, 60), (-7, 23))
  with_tool(() => {
    printed = run_command("compare eventful.json --trials {trials} --seed={seed}")
    expect (printed.exit_code, printed.stderr) == (0, "")
    expect plain_lines(printed.stdout)
      == model_report.comparison(Deal.parse(eventful_json), seed, trials)
  })
}

// Otherwise the test above couldn't tell one column from another.
test "no two figures of a spread are alike in the eventful deal" {
  lines = model_report.comparison(Deal.parse(eventful_json), 3, 60)
  title = each("Total cost", "Grounded days", "Part life thrown away")
  at = lines.find(title) else panic("the report has this table")
  cells = lines[at + 2].words().list()
  expect Set.of(cells).size == cells.size
}

test "compare agrees with the plain model on any deal" (
  choices: Choices,
  seed: Int,
  trials: FewTrials,
) {
  deal = choices.deal()
  expected = model_report.comparison(deal, seed, trials)
  printout = compare(deal, CompareOptions { trials, seed })
  expect plain_lines(printout.output) == expected
  expect printout.failures.size == if expected.is_empty() { 1 } else { 0 }
  expect printout.failures.all(failure => failure.exit_code == 1)
}

fn rows_of_medium(deal: Deal, seed: Int) -> List<Text> {
  text = compare(deal, CompareOptions { trials: 3, seed }).output
  text.lines().filter(line => line.starts_with("medium")).map(line => line.words().list().join(" "))
}

test "a policy's figures depend on the seed, and not on the other policies" {
  var deal = Deal.parse(example)
  deal.lease_months = 72
  deal.policies.truncate(2)
  among_others = rows_of_medium(deal, 5)
  deal.policies.remove_range(0, 1)
  expect rows_of_medium(deal, 5) == among_others
  expect rows_of_medium(deal, 6) != among_others
}

test "two policies that differ only in name get the same figures" {
  var deal = Deal.parse(eventful_json)
  deal.policies[0] = deal.policies[1]
  deal.policies[0].name = "twin"
  lines = plain_lines(compare(deal, CompareOptions { trials: 20 }).output)
  twin = lines.filter_map(line => line.strip_prefix("twin "))
  expect twin.size == 7 and twin == lines.filter_map(line => line.strip_prefix("planned "))
}

expect miss_share(0, 1000) == "0.0%"
expect miss_share(1, 1_000_000) == "0.1%"
expect miss_share(7, 7) == "100.0%"

expect fine_mean(7, 3) == "2.33"
expect fine_mean(1, 1000) == "<0.01"
expect fine_mean(0, 1000) == "0.00"
