// The command line: its options, its exit codes and lost output. These run the real main on a
// simulated machine, which other modules' tests borrow.
import json
import server/scenarios { CommandResult, run_command, start_command, write_file }
import ./deal { Reserves }
import ./samples { eventful_json, handover_json, plain_json, small_json, stopped_json }

// What standard error says of the policies that stop in stopped.json.
pub const stopped_messages = """
  shopvisits: policy "much too high", trial 1, day 31, engine "A": no listed package restores 90 C of margin and opens "core"
  shopvisits: policy "too long", trial 1, day 31, engine "A": no listed package restores 50 C of margin and gives "disk" 101 flights (its limit is 100)

  """

// Runs a scene on a machine that has the program and three sample deals.
pub fn with_tool(scene: fn()) {
  scenarios.run(
    main,
    autostart: false,
    files: [
      ("small.json", small_json),
      ("eventful.json", eventful_json),
      ("stopped.json", stopped_json),
    ],
    scene,
  )
}

pub fn run_reserves(deal: Str, options: Str) -> CommandResult {
  write_file("deal.json", deal)
  run_command("reserves deal.json {options}")
}

pub fn refusal(exit_code: u8, message: Str) -> CommandResult {
  CommandResult { exit_code, stderr: "shopvisits: {message}\n" }
}

test "reserves ends with 2 for a bad cover or rate" with scenarios {
  with_tool(() => {
    for cover in ["0", "101", "90.5"] {
      printed = run_reserves(plain_json, "--cover {cover}")
      expect printed.exit_code == 2 and printed.stdout == "" and printed.stderr.contains("--cover")
    }

    expect run_reserves(plain_json.replace(`"per_hour": 40`, `"per_hour": -1`), "")
      == refusal(2, `the deal is invalid: "reserves.per_hour": must be at least 0`)
  })
}

test "a lost report ends with 3 even if a policy stopped, and both are explained" with scenarios {
  with_tool(() => {
    process = start_command("compare stopped.json --trials 2", has_piped_output: true)
    process.close_output()
    expect process.wait_for_exit(10s) == 3
    expect process.stderr().starts_with(stopped_messages + "shopvisits: output was lost: ")
  })
}

test "a report that can't be written ends with 3" with scenarios {
  with_tool(() => {
    process = start_command("compare small.json --trials 2", has_piped_output: true)
    process.close_output()
    expect process.wait_for_exit(10s) == 3
    expect process.stderr().starts_with("shopvisits: output was lost: ")
  })
}

test "bad input ends with 2" with scenarios {
  with_tool(() => {
    expect run_command("compare nowhere") == refusal(2, `"nowhere": no such file or folder`)
    expect run_command("compare small.json --trials 0").exit_code == 2

    write_file("deal.json", small_json.replace(`"flown": 20`, `"flown": 101`))
    expect run_command("compare deal.json") == refusal(
      2,
      `the deal is invalid: "engines[0]": "disk" has flown 101, beyond its limit of 100`,
    )
  })
}

const handover_report: Str = embed "../test/handover.compare.txt"
const handover_logbook: Str = embed "../test/handover.logbook.txt"
const handover_reserves: Str = embed "../test/handover.reserves.txt"

test "each command reports on a lease in which a disk is handed over" with scenarios {
  with_tool(() => {
    write_file("deal.json", handover_json)
    expect run_command("compare deal.json --trials 3") == CommandResult { stdout: handover_report }
    expect run_command("logbook deal.json --policy tapered")
      == CommandResult { stdout: handover_logbook }

    var deal = Deal.parse(handover_json)
    deal.engines[0].restoration_fund = 500
    deal.reserves = Reserves { per_hour: 15, per_flight: 10 }
    deal.policies.truncate(2)
    expect run_reserves(json.encode(deal), "--trials 2")
      == CommandResult { stdout: handover_reserves }
  })
}
