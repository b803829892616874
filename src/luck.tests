fn strikes(take luck: Luck, per_1000_flights: F64, flights: Size) -> List<Bool> {
  damage = Damage { name: "bird", per_1000_flights, module: none }
  List.filled_by(flights, _ => luck.brings(damage))
}

test "damage comes at the given rate" {
  luck = for_engine(1, 1, 0, 0)
  expect not strikes(luck, 0.0, 1000).has(true)
  expect not strikes(luck, 1000.0, 1000).has(false)

  // The mean is 2,000, and this allows three standard deviations.
  expect 1867 <= strikes(luck, 20.0, 100_000).count(is_hit => is_hit) <= 2133
}

test "wear covers its spread, and averages the usual rate" {
  wears = List.filled_by(2000, trial => for_engine(1, trial, 0, 25).wear(1)).sorted()
  expect 0.75 <= wears[0] <= 0.76 and 1.24 <= wears[1999] <= 1.25
  expect 1980 <= wears.sum() <= 2020
  expect for_engine(1, 1, 0, 0).wear(0.004) == 0.004
}

test "luck repeats, unless the seed, the trial or the engine differs" {
  first = strikes(for_engine(1, 1, 0, 0), 500.0, 64)
  expect strikes(for_engine(1, 1, 0, 0), 500.0, 64) == first
  (seed, trial, engine) = each((2, 1, 0), (1, 2, 0), (1, 1, 1))
  expect strikes(for_engine(seed, trial, engine, 0), 500.0, 64) != first
}
