// Turns the weekly routes into the flights of each day, and the wear that each one causes.
import json { Json }
import ./units { Celsius, Name }

pub data Route is Json {
  name: Name,
  flights_per_week: WeeklyFlights,
  hours: FlightHours,
  severity: Severity = 1.0,  // multiplies the wear, for heat, dust or short runways
}

pub type Routes = List<Route>
  where not it.is_empty(), "can't be empty",
    fit_in_a_week(it), "can't add up to more than the 168 hours of a week"

// Degrees of margin lost on a route of severity 1.
pub data Wear is Json {
  c_per_1000_flights: WearRate,
  c_per_1000_hours: WearRate = 0.0,
  spread_percent: Percent = 0,  // how much faster or slower than that an engine may wear
}

pub type WeeklyFlights = Int where it >= 1
pub type FlightHours = F64 where 0.1 <= it <= 24.0, "must be 0.1 to 24"
pub type Severity = F64 where 0.0 <= it <= 100.0, "must be 0 to 100"
pub type WearRate = F64 where 0.0 <= it <= 1000.0, "must be 0 to 1000"
pub type Percent = Int where 0 <= it <= 100

fn fit_in_a_week(routes: [Route]) -> Bool {
  hours = routes.sum(route => F64(route.flights_per_week) * route.hours)
  (hours * 60.0).round() <= 168.0 * 60.0
}

fn Wear.per_flight(self, route: Route) -> Celsius {
  degrees = (@c_per_1000_flights + @c_per_1000_hours * route.hours) * route.severity / 1000.0
  Celsius.from_float(degrees, :half_even) else panic("the rates' bounds keep this in range")
}

// This has room for every digit that `hours` prints as.
type WrittenHours = Decimal(17)

// To the nearest minute, with a half going up. In floats, 1.025 hours would fall just short of
// 61.5.
fn Route.minutes(self) -> Size {
  hours = WrittenHours.from_float(@hours, :half_up) else panic("a flight is at most 24 hours")
  hours.units.mul_div(60, Int(10).pow(17), :half_up) else panic("a flight is at most 24 hours")
}

pub data Flight { wear: Celsius, minutes: Size }

// The flights of a week, in order. Flights and days are counted from 0.
pub type Timetable { week: List<Flight> }

pub fn Timetable.new(routes: Routes, wear: Wear) -> Timetable {
  // Each route's flights are spaced evenly through the week.
  var departures = List<(F64, Flight)>()
  for route in routes {
    flight = Flight { wear: wear.per_flight(route), minutes: route.minutes() }
    for at in 0..route.flights_per_week {
      departures.push(((F64(at) + 0.5) / F64(route.flights_per_week), flight))
    }
  }

  departures.sort_by(((time, _)) => time)
  Timetable { week: departures.map(((_, flight)) => flight) }
}

pub fn Timetable.flights_before(self, day: Int) -> Int { day * @week.size / 7 }

pub fn Timetable.flight(self, number: Int) -> Flight { @week[number % @week.size] }

// What an engine can expect if it makes every flight of a period, at the usual rate of wear.
pub data Outlook { flights: Int, wear: Celsius }

pub fn Timetable.outlook(self, next_flight: Int, end_day: Int) -> Outlook {
  end = @flights_before(end_day)
  Outlook { flights: end - next_flight, wear: @wear_before(end) - @wear_before(next_flight) }
}

fn Timetable.wear_before(self, flight: Int) -> Celsius {
  total_wear(@week) * (flight / @week.size) + total_wear(@week[..flight % @week.size])
}

fn total_wear(flights: [Flight]) -> Celsius { flights.sum(flight => flight.wear) }
