fn mixed_week() -> Timetable {
  Timetable.new(
    [
      Route { name: "mild", flights_per_week: 2, hours: 1.0 },
      Route { name: "desert", flights_per_week: 1, hours: 3.0, severity: 2.0 },
    ],
    Wear { c_per_1000_flights: 3.0, c_per_1000_hours: 1.0 },
  )
}

test "routes take turns, and each wears by its length and severity" {
  timetable = mixed_week()
  expect List.filled_by(5, flight => timetable.flight(flight).wear)
    == [0.004, 0.012, 0.004, 0.004, 0.012]
}

fn minutes_in(hours: FlightHours) -> Int {
  Route { name: "r", flights_per_week: 1, hours }.minutes()
}

expect minutes_in(0.125) == 8 and minutes_in(2.51) == 151
expect minutes_in(1.025) == 62 and minutes_in(1.0249999999999) == 61

test "every flight time in thousandths of an hour goes to the nearest minute, halves up" {
  for thousandths in 100..=24_000 {
    expect minutes_in(F64(thousandths) / 1000.0) == (thousandths * 60 + 500) / 1000
  }
}

test "a week's flights are spread over its days" {
  timetable = mixed_week()
  expect List.filled_by(8, day => timetable.flights_before(day)) == [0, 0, 0, 1, 1, 2, 2, 3]
}

test "the outlook adds up the flights one by one" (start: u8, days: u8) {
  timetable = mixed_week()
  end = Int(start) + days
  var expected = Outlook { flights: 0, wear: 0 }
  for flight in timetable.flights_before(start)..timetable.flights_before(end) {
    expected.flights += 1
    expected.wear += timetable.flight(flight).wear
  }

  expect timetable.outlook(timetable.flights_before(start), end) == expected
}

expect fit_in_a_week([Route { name: "full", flights_per_week: 1680, hours: 0.1 }])
expect not fit_in_a_week([Route { name: "over", flights_per_week: 1681, hours: 0.1 }])
