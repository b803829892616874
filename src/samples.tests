// Small values that the tests of several modules share.
import ./engine { Engine }
import ./parts { PartKind, Shelf }
import ./shop { Package }
import ./units { Celsius, Flights }

pub const hub = PartKind { name: "hub", module: "fan", flight_limit: 200, price: 2000 }
pub const disk = PartKind { name: "disk", module: "core", flight_limit: 100, price: 5000 }

pub fn engine_with(
  edit shelf: Shelf,
  margin: Celsius,
  hub_flown: Flights,
  disk_flown: Flights,
) -> Engine {
  parts = [shelf.register(hub, hub_flown), shelf.register(disk, disk_flown)]
  Engine { name: "A", margin, parts }
}

// These are out of order on purpose.
pub const packages: List<Package> = [
  Package { name: "full", price: 900, days: 9, restores_margin_to_c: 80, opens: ["fan", "core"] },
  Package { name: "fan", price: 100, days: 2, restores_margin_to_c: none, opens: ["fan"] },
  Package { name: "core", price: 500, days: 5, restores_margin_to_c: 60, opens: ["core"] },
]

pub const example: [u8] = embed "../examples/narrowbody.json"
