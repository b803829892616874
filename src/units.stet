// The quantities that a deal is written in. Their upper bounds are far beyond any real lease, and
// are only there to keep the arithmetic exact.

// Degrees Celsius. One flight wears away a few thousandths of a degree.
pub type Celsius = Decimal(9)
pub type Degrees = Celsius where 0 <= it <= 1000

// The margin that an engine has, in the same units as Celsius. It's wider, because an engine that
// flies on can go on losing margin for a whole lease.
pub data Margin { units: i128 }

pub Margin is Ordered

pub fn Margin.new(degrees: Celsius) -> Margin { Margin { units: degrees.units } }

pub fn Margin.lose(edit self, degrees: Celsius) { @units -= degrees.units }

// Whole units of the deal's currency. Totals are kept in an i128.
pub type Price = Int where it >= 0

pub type Flights = Int where 0 <= it <= 1_000_000_000
pub type Days = Int where 0 <= it <= 1_000_000

pub type Name = Text where not it.is_blank(), "can't be blank"
