// Builds valid deals from the values that a test's parameters are given.
import ./deal { Deal, DeliveredEngine, Reserves, SparePart }
import ./engine { Damage }
import ./handback { ReturnConditions }
import ./policy { Policy }
import ./samples
import ./shop { Package }
import ./timetable { Route }
import ./units { Celsius, Name }

pub type Small = Int where 0 <= it <= 100
pub type Positive = Int where 1 <= it <= 100

// How many trials to run of each generated deal.
pub type FewTrials = Int where 1 <= it <= 8

// What varies in a deal with three engines and one policy.
pub data Choices {
  extra_months: Small,
  engines: [(Small, Small); 3],
  hub_flown: Small?,
  on_wing: Small,
  weekly_flights: Positive,
  other_routes: [(Small, Small, Small)?; 2],
  hourly_wear: Small,
  spare_disks: [Small; 2],
  damage_rate: Small,
  spread: Small,
  return_margin: Small,
  return_life: Small,
  remove_below: Small,
  target_margin: Small,
  target_life: Positive,
  taper: Bool,
  check_days: Small?,
  fly_on_days: Small?,
  is_core_instant: Bool,
  other_packages: [OtherPackage?; 3],
  rates: (Small, Small)?,
  openings: [(Small, Small); 3],
}

pub data OtherPackage {
  price: Small,
  days: Small,
  restores: Small?,
  opens_fan: Bool,
  opens_core: Bool,
}

fn degrees(whole: Int) -> Celsius { Celsius.units(whole * 1_000_000_000) }

pub fn Choices.deal(self) -> Deal {
  var deal = samples.basic_deal()
  deal.engines = List.filled_by(3, at => {
    DeliveredEngine {
      name: "E{at}",
      margin_c: degrees(@engines[at].0),
      flown: @engines[at].1,
      restoration_fund: 10 * @openings[at].0,
      parts_fund: 70 * @openings[at].1,
    }
  })

  deal.reserves = @rates.map(((per_hour, per_flight)) => Reserves { per_hour, per_flight })
  if @hub_flown is some(flown) { deal.engines[1].flown_by_part["hub"] = 2 * flown }
  deal.lease_months += @extra_months % 3
  deal.engines_on_wing = 1 + @on_wing % 3
  deal.routes[0].flights_per_week = @weekly_flights
  for other in @other_routes {
    (flights, hours, severity) = other else continue
    deal.routes.push(Route {
      name: "other",
      flights_per_week: 1 + flights % 8,
      hours: F64(1 + hours % 40) / 10.0,
      severity: F64(severity) / 20.0,
    })
  }

  deal.wear.c_per_1000_hours = F64(@hourly_wear) / 2.0
  deal.wear.spread_percent = @spread
  if @is_core_instant { deal.packages[2].days = 0 }
  for at, choice in @other_packages {
    other = choice else continue
    var opens = List<Name>()
    if other.opens_fan { opens.push("fan") }
    if other.opens_core { opens.push("core") }

    // These prices often tie.
    deal.packages.push(Package {
      name: "P{at}",
      price: 100 + other.price % 4 * 400,
      days: other.days,
      restores_margin_to_c: other.restores.map(whole => degrees(whole)),
      opens,
    })
  }

  deal.spare_parts = @spare_disks.map(flown => SparePart { part: "disk", flown })
  deal.damage = [
    Damage { name: "bird", per_1000_flights: F64(@damage_rate) / 4.0, module: "fan" },
    Damage { name: "dust", per_1000_flights: F64(@damage_rate), margin_loss_c: 4, module: none },
  ]
  deal.return_conditions = ReturnConditions {
    margin_c: degrees(@return_margin),
    part_flights: @return_life,
    penalty_per_engine: 7,
  }

  deal.policies = [
    Policy {
      name: "generated",
      remove_below_c: degrees(@remove_below / 10),
      target_margin_c: degrees(@remove_below / 10 + @target_margin * 3 / 4),
      target_part_flights: @target_life,
      taper: @taper,
      return_check_days: @check_days,
      cushion_c: 1,
      fly_on_days: 2 * (@fly_on_days else 0),
    },
  ]
  deal
}

// A deal with three policies. Some ask too much, and a rare leak can stop any of them.
pub data Rivals { choices: Choices, policies: [(Choices, Bool); 3], leak_rate: Small }

pub fn Rivals.deal(self) -> Deal {
  var deal = @choices.deal()
  deal.modules.push("sump")
  deal.damage.push(Damage {
    name: "leak",
    per_1000_flights: F64(@leak_rate) / 100.0,
    module: "sump",
  })

  deal.policies = List.filled_by(3, at => {
    (choices, asks_too_much) = @policies[at]
    var policy = Policy { ..choices.deal().policies[0], name: "p{at}" }
    if asks_too_much { policy.target_margin_c = 100 }
    policy
  })

  deal
}
