import ./parts { Shelf }
import ./samples { engine_with }

test "a flight wears the margin, and counts on every part" {
  var shelf = Shelf.new(), engine = engine_with(edit shelf, 50, 0, 99)
  engine.fly(0.004)
  expect engine.margin == Margin(49.996)
  expect engine.parts.map(part => part.flown) == [1, 100]
  expect not engine.has_part_life(1)
}

test "a margin stays exact below the least that Celsius can hold" {
  var shelf = Shelf.new(), engine = engine_with(edit shelf, -9_223_372_036, 0, 0)
  engine.fly(1.000000001)
  engine.suffer(Damage { name: "dust", per_1000_flights: 1.0, margin_loss_c: 1000, module: none })
  expect engine.margin.units == -9_223_373_037_000_000_001
  expect not engine.meets(Standard { margin: 0, part_flights: 0 })
}

test "a standard can be met exactly" {
  var shelf = Shelf.new()
  engine = engine_with(edit shelf, 50, 0, 60)
  expect engine.meets(Standard { margin: 50, part_flights: 40 })
  expect not engine.meets(Standard { margin: 50.000000001, part_flights: 40 })
  expect not engine.meets(Standard { margin: 50, part_flights: 41 })
}

test "damage needs a repair only if it names a module" {
  var shelf = Shelf.new(), engine = engine_with(edit shelf, 50, 0, 0)
  engine.suffer(Damage { name: "dust", per_1000_flights: 1.0, margin_loss_c: 3, module: none })
  expect engine.margin == Margin(47) and not engine.is_damaged()

  engine.suffer(Damage { name: "bird", per_1000_flights: 1.0, module: "fan" })
  expect engine.damaged_modules == ["fan"]
  expect not engine.meets(Standard { margin: 0, part_flights: 0 })
}
