// What one trial came to: its bill, the part life that it wasted, and whether it missed the return.
import ./deal { Deal }
import ./handback { Shortfall, falls_short, is_returnable }
import ./parts { Part }
import ./policy { Cause }
import ./record { Trial, Visit }

pub data Outcome {
  bill: Bill,
  flights: Int,
  grounded_days: Int,
  wasted_flights: Int,
  wasted_value: i128,
  visit_causes: List<Cause>,
  package_uses: List<Int>,      // a count for each of the deal's packages
  shortfalls: List<Shortfall>,  // those of all the engines
}

pub data Bill { packages: i128, new_parts: i128, grounding: i128, penalties: i128 }

pub fn Bill.total(self) -> i128 { @packages + @new_parts + @grounding + @penalties }

pub fn Outcome.is_miss(self) -> Bool { not @shortfalls.is_empty() }

// A trial is a miss if any engine misses any return condition, and not otherwise.
pub spec fn misses_return(deal: Deal, trial: Trial) -> Bool {
  any engine in trial.engines {
    not is_returnable(engine, deal.return_conditions, deal.lease_days())
  }
}

pub fn Outcome.new(deal: Deal, trial: Trial) -> Outcome {
  claim result.is_miss() == misses_return(deal, trial)

  // It lists every way in which they miss, and pays one penalty for each engine that does.
  claim every shortfall: Shortfall {
    result.shortfalls.has(shortfall) == any engine in trial.engines {
      falls_short(engine, shortfall, deal.return_conditions, deal.lease_days())
    }
  }

  claim result.bill.penalties
    == deal.return_conditions.penalty_per_engine * trial.engines.count(
      engine => not is_returnable(engine, deal.return_conditions, deal.lease_days())
    )

  findings =
    trial.engines.map(engine => handback.inspect(engine, deal.return_conditions, deal.lease_days()))
  missed_engines = findings.count(shortfalls => not shortfalls.is_empty())
  visits = trial.visits()
  wasted = thrown_away(visits, trial.shelved)
  Outcome {
    bill: Bill {
      packages: visits.sum(visit => i128(visit.work.package.price)),
      new_parts: visits.sum(visit => visit.work.new_parts_cost()),
      grounding: i128(deal.grounded_day_cost) * trial.grounded_days,
      penalties: i128(deal.return_conditions.penalty_per_engine) * missed_engines,
    },
    flights: trial.flights,
    grounded_days: trial.grounded_days,
    wasted_flights: wasted.sum(part => part.flights_left()),
    wasted_value: wasted.sum(part => part.value_left()),
    visit_causes: visits.map(visit => visit.cause),
    package_uses: deal.packages.map(
      package => visits.count(visit => visit.work.package == package)
    ),
    shortfalls: findings.flat_map(shortfalls => shortfalls),
  }
}

// The parts that came out of an engine and stayed out. A spare that was never fitted isn't one.
fn thrown_away(visits: [Visit], shelved: [Part]) -> List<Part> {
  var removed = Set<Int>()
  for visit in visits {
    for exchange in visit.work.exchanges { removed.add(exchange.removed.serial) }
  }

  shelved.filter(part => removed.has(part.serial))
}
