import ./parts { Shelf }
import ./samples { engine_with }

const conditions = ReturnConditions { margin_c: 20, part_flights: 30 }

test "an engine that only just meets the conditions passes" {
  var shelf = Shelf.new(), engine = engine_with(edit shelf, 20, 170, 70)
  engine.ready_day = 365
  expect inspect(engine, conditions, 365).is_empty()
}

test "every shortfall is listed, however slight" {
  var shelf = Shelf.new(), engine = engine_with(edit shelf, 19.999999999, 0, 71)
  engine.ready_day = 366
  engine.damaged_modules = ["fan"]
  expect inspect(engine, conditions, 365) == [:low_margin, :low_part_life, :damaged, :in_shop]
}
