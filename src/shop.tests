import ./samples { engine_with }
import ./units { Celsius, Flights }

fn package_for(
  margin: Celsius,
  hub_flown: Flights,
  disk_flown: Flights,
  target: Standard,
) -> Text? {
  var shelf = Shelf.new(), engine = engine_with(edit shelf, margin, hub_flown, disk_flown)
  work = try visit(edit engine, edit shelf, samples.packages, target, 0)
  work.package.name
}

const modest = Standard { margin: 60, part_flights: 50 }

test "the package is the cheapest that gives the margin and reaches the short parts" {
  expect package_for(70, 151, 50, modest) == "fan"
  expect package_for(70, 150, 51, modest) == "core"
  expect package_for(10, 0, 0, modest) == "core"
  expect package_for(10, 151, 0, modest) == "full"
  expect package_for(10, 0, 0, Standard { margin: 60.1, part_flights: 50 }) == "full"
}

test "there's no visit if the target is out of reach" {
  expect package_for(10, 0, 0, Standard { margin: 81, part_flights: 50 }) is none
  expect package_for(10, 0, 0, Standard { margin: 60, part_flights: 101 }) is none
}

test "a damaged module has to be opened, and a good margin is kept" {
  var shelf = Shelf.new(), engine = engine_with(edit shelf, 70, 0, 0)
  engine.damaged_modules = ["core"]
  work = visit(edit engine, edit shelf, samples.packages, modest, 10)
  expect work?.package.name == "core"
  expect (engine.margin, engine.ready_day, engine.is_damaged()) == (Margin(70), 15, false)
}

test "a tie on price goes to the quickest package, and then to the first" {
  tied = [("slow", 9), ("first", 3), ("second", 3)].map(((name, days)) => {
    Package { name, price: 1, days, restores_margin_to_c: 60 }
  })

  var shelf = Shelf.new(), engine = engine_with(edit shelf, 10, 0, 0)
  expect visit(edit engine, edit shelf, tied, modest, 0)?.package.name == "first"
}

test "a part keeps its count when it moves to another engine" {
  var shelf = Shelf.new()
  var giver = engine_with(edit shelf, 10, 0, 70), taker = engine_with(edit shelf, 10, 0, 100)
  moving = giver.parts[1]
  _ = visit(edit giver, edit shelf, samples.packages, modest, 0)
  _ = visit(edit taker, edit shelf, samples.packages, Standard { ..modest, part_flights: 30 }, 0)
  expect taker.parts[1] == moving and moving.flown == 70
  expect giver.parts[1].flown == 0
  expect shelf.parts.map(part => part.flown) == [100]
}
