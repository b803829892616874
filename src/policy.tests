import ./parts { Shelf }
import ./samples { engine_with }

const fixed = Policy {
  name: "fixed",
  remove_below_c: 5,
  target_margin_c: 60,
  target_part_flights: 80,
}

test "an engine comes off for damage, then for a part, then for its margin" {
  var shelf = Shelf.new(), engine = engine_with(edit shelf, 5, 0, 98)
  expect fixed.removal_cause(engine) is none
  engine.fly(0.001)
  expect fixed.removal_cause(engine) == :margin
  engine.fly(0.001)
  expect fixed.removal_cause(engine) == :part_limit
  engine.damaged_modules = ["fan"]
  expect fixed.removal_cause(engine) == :damage
}
