import ./parts { Shelf }
import ./samples { engine_with }

const fixed = Policy {
  name: "fixed",
  remove_below_c: 5,
  target_margin_c: 60,
  target_part_flights: 80,
}

const tapered = Policy { ..fixed, taper: true, cushion_c: 2 }
const conditions = ReturnConditions { margin_c: 20, part_flights: 30 }
const short_rest = Outlook { flights: 10, wear: 1 }

test "an engine comes off for damage, then for a part, then for its margin" {
  var shelf = Shelf.new(), engine = engine_with(edit shelf, 5, 0, 98)
  expect fixed.removal_cause(engine) is none
  engine.fly(0.001)
  expect fixed.removal_cause(engine) == :margin
  engine.fly(0.001)
  expect fixed.removal_cause(engine) == :part_limit
  engine.damaged_modules = ["fan"]
  expect fixed.removal_cause(engine) == :damage
}

test "only a tapered target falls as the return nears, and it never rises" {
  full = Standard { margin: 60, part_flights: 80 }
  expect fixed.target(conditions, short_rest, days_left: 10) == full
  expect tapered.target(conditions, short_rest, days_left: 10)
    == Standard { margin: 23, part_flights: 40 }
  expect tapered.target(conditions, Outlook { flights: 900, wear: 90 }, days_left: 900) == full
}

test "an engine that's built for the return mustn't come off before it" {
  lenient = ReturnConditions { margin_c: 0, part_flights: 0 }
  expect fixed.return_standard(lenient, short_rest, days_left: 10)
    == Standard { margin: 6, part_flights: 10 }
}

test "in the last days, a tapered target leaves out remove_below_c, and an untapered one is the same" {
  lenient = ReturnConditions { margin_c: 1, part_flights: 0 }
  late = Policy { ..tapered, fly_on_days: 10 }
  expect late.target(lenient, short_rest, days_left: 11) == Standard { margin: 8, part_flights: 10 }
  expect late.target(lenient, short_rest, days_left: 10) == Standard { margin: 4, part_flights: 10 }

  full = Standard { margin: 60, part_flights: 80 }
  expect late.target(lenient, Outlook { flights: 90, wear: 58 }, days_left: 10) == full
  expect Policy { ..late, taper: false }.target(lenient, short_rest, days_left: 10) == full
}
