import server/scenarios { run_command, write_file }
import ./commands { CompareOptions, compare }
import ./main { refusal, with_tool }
import ./samples { example, fly_on_deal, handover_json, small_json, spare_json }

// What's said about the example once `from` is changed to `to`.
fn complaint(from: Str, to: Str) -> Text {
  _ = Deal.parse(example.replace(from, to)) catch e { return e.message }
  "accepted"
}

test "the example is read" {
  deal = Deal.parse(example)
  expect deal.lease_days() == 4383
  expect deal.engines[1].flown_by("fan disk") == 4000
  expect deal.engines[1].flown_by("high turbine disk") == 11500
}

test "a part may be delivered at its limit, but not beyond it" {
  expect complaint("11500", "20000") == "accepted"
  expect complaint("11500", "20001")
    == `"engines[1]": "high turbine disk" has flown 20001, beyond its limit of 20000`
  expect complaint(`"flown": 9000`, `"flown": 20001`)
    == `"engines[0]": "compressor spool" has flown 20001, beyond its limit of 20000`
  expect complaint("7000", "20001")
    == `"spare_parts[0]": "high turbine disk" has flown 20001, beyond its limit of 20000`
}

test "a misspelled or repeated name is refused" {
  expect complaint(`{"high turbine disk"`, `{"disk"`)
    == `"engines[1]": "disk" isn't listed in parts`
  expect complaint(`["core"]`, `["cor"]`) == `"packages[2].opens": "cor" isn't listed in modules`
  expect complaint(`"fan"}`, `"fin"}`) == `"damage[0].module": "fin" isn't listed in modules`
  expect complaint(`"fan", "flight`, `"fin", "flight`)
    == `"parts[0].module": "fin" isn't listed in modules`
  expect complaint("heavy", "light") == `"policies[2].name": "light" is listed twice`
  expect complaint(`"802"`, `"801"`) == `"engines[1].name": "801" is listed twice`
  expect complaint("booster spool", "fan disk") == `"parts[1].name": "fan disk" is listed twice`
  expect complaint(`"restoration"`, `"overhaul"`)
    == `"packages[4].name": "overhaul" is listed twice`
  expect complaint(`"part": "high turbine disk"`, `"part": "disk"`)
    == `"spare_parts[0]": "disk" isn't listed in parts`
  expect complaint("severity", "severty")
    == `"routes[2]": line 8: severty isn't allowed here. Did you mean severity?`
}

test "numbers that make no sense are refused" {
  expect complaint(`wing": 2`, `wing": 3`) == `"engines": lists 2, but engines_on_wing is 3`
  expect complaint("350000,", "-1,") == `"packages[0].price": must be at least 0`
  expect complaint("4.6", "23") == `"routes": can't add up to more than the 168 hours of a week`
  expect complaint("0.012", "1001") == `"damage[0].per_1000_flights": must be 0 to 1000`
  expect complaint(`margin_c": 25`, `margin_c": 4`)
    == `"policies[0]": target_margin_c can't be under remove_below_c`
  expect complaint(`flights": 4000`, `flights": 0`)
    == `"policies[0]": target_part_flights must be at least 1`
}

test "a deal needs a package and a policy" {
  deal = Deal.parse(example)
  expect Deal.parse(json.encode(Deal { ..deal, packages: [] })) fails InvalidDeal {
    message: `"packages": can't be empty`,
  }

  expect Deal.parse(json.encode(Deal { ..deal, policies: [] })) fails InvalidDeal {
    message: `"policies": can't be empty`,
  }
}

test "a part that's listed by name can't arrive beyond its limit" with scenarios {
  with_tool(() => {
    write_file("deal.json", handover_json.replace(`"disk": 70`, `"disk": 101`))
    expect run_command("compare deal.json") == refusal(
      2,
      `the deal is invalid: "engines[1]": "disk" has flown 101, beyond its limit of 100`,
    )
  })
}

test "fly_on_days is a whole number from 0 to a million" with scenarios {
  deal = json.encode(fly_on_deal())
  with_tool(() => {
    for days in ["0", "1000000", "-1", "1000001", "1.5", `"10"`, "true", "null", "[]"] {
      write_file("deal.json", deal.replace(`"fly_on_days":10`, "\"fly_on_days\":{days}"))
      printed = run_command("compare deal.json --trials 1")
      if days is "0" | "1000000" {
        expect (printed.exit_code, printed.stderr) == (0, "")
      } else {
        expect (printed.exit_code, printed.stdout) == (2, "")
        expect printed.stderr.contains("fly_on_days")
      }
    }
  })
}

test "a negative rate or opening balance is refused" {
  field = each("per_hour", "per_flight", "restoration_fund", "parts_fund")
  _ = Deal.parse(spare_json.replace("\"{field}\": ", "\"{field}\": -")) catch e {
    expect e.message.ends_with(".{field}\": must be at least 0")
    return
  }

  panic("the deal was accepted")
}

test "a damaged deal is refused or flown, and never panics" (
  position: u16,
  digit: u8,
  inserts: Bool,
) {
  var source = copy small_json.bytes
  digits = List.filled_by(source.size, at => at).filter(at => source[at].is_digit())
  at = digits[Int(position) % digits.size]
  byte = "0123456789-.e"[Int(digit) % 13]
  if inserts { source.insert(at, byte) } else { source[at] = byte }

  deal = Deal.parse(source) catch _ { return }
  expect compare(deal, CompareOptions { trials: 1 }).failures.all(failure => failure.exit_code == 1)
}
