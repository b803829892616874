import ./samples { disk }

const shaft = PartKind { name: "shaft", module: "core", flight_limit: 100, price: 700 }

// A shelf of used disks that have flown this many flights.
fn shelf_of_disks(counts: [Flights]) -> Shelf {
  var shelf = Shelf.new()
  for flown in counts { shelf.stock(disk, flown) }
  shelf
}

test "a flight uses up one flight of a part's life, and of its value" {
  var shelf = Shelf.new(), part = shelf.register(disk, 98)
  part.fly()
  expect (part.flown, part.flights_left(), part.value_left()) == (99, 1, 50)
}

test "the used part with the least to spare is fitted, with its count, for free" {
  var shelf = shelf_of_disks([10, 61, 60, 30]), slot = shelf.register(disk, 95)
  exchange = shelf.exchange(edit slot, 40)
  expect (slot.serial, slot.flown, exchange.cost()) == (3, 60, 0)
  expect shelf.parts.map(part => part.flown) == [10, 61, 30, 95]
}

test "a new part is bought when the used ones are too worn" {
  var shelf = shelf_of_disks([61]), slot = shelf.register(disk, 95)
  exchange = shelf.exchange(edit slot, 40)
  expect (slot.serial, slot.flown, exchange.cost()) == (3, 0, 5000)
}

test "a part of another kind is never fitted" {
  var shelf = shelf_of_disks([0]), slot = shelf.register(shaft, 95)
  expect shelf.exchange(edit slot, 40).cost() == 700
  expect slot.kind == shaft
}
