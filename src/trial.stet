// Flies one lease from delivery to return, flight by flight, under one policy.
import ./deal { Deal, Reserves, days_in_years }
import ./fleet { Fleet, are_checks_in_time, flown_before, has_every_part }
import ./luck
import ./parts { total_flown }
import ./plan { Plan }
import ./record { Trial }
import ./shop

// Marking it `simd` gives it a copy for newer processors, which is about a tenth faster.
pub simd fn run(plan: Plan, number: Int) -> Trial {
  // Every engine comes back to be inspected, with a full set of parts.
  claim if succeeds {
    result.engines.size == plan.deal.engines.size
      and every engine in result.engines { has_every_part(engine, plan.deal) }
  }

  // No flight goes uncounted, and no count is wound back, anywhere in the lease.
  claim if succeeds {
    result.engines.sum(engine => total_flown(engine.parts)) + total_flown(result.shelved)
      == flown_before(plan.deal) + result.flights * plan.deal.engines_on_wing * plan.deal.parts.size
  }

  // A visit that the return check adds ends by the return.
  claim if succeeds { are_checks_in_time(result.events, plan.deal) }

  // Every usual visit chooses among all of the deal's packages.
  claim before shop.visit(_, _, packages, _, _) { packages == plan.deal.packages }

  // The policy has no say in the luck that's dealt.
  claim before luck.for_engine(seed, trial, _, spread) {
    seed == plan.seed and trial == number and spread == plan.deal.wear.spread_percent
  }

  var fleet = Fleet.deliver(plan, number), grounded_days = 0, flights = 0
  var year = 1, year_end = days_in_years(1)
  for day in 0..plan.deal.lease_days() {
    invariant fleet.is_complete(plan.deal) and are_checks_in_time(fleet.events, plan.deal)
    invariant fleet.total_flown()
      == flown_before(plan.deal) + flights * plan.deal.engines_on_wing * plan.deal.parts.size

    if day == year_end {
      fleet.end_year()
      year += 1
      year_end = days_in_years(year)
    }

    fleet.check_for_return(plan, day)
    for flight in plan.timetable.flights_before(day)..plan.timetable.flights_before(day + 1) {
      invariant fleet.is_complete(plan.deal) and are_checks_in_time(fleet.events, plan.deal)
      invariant fleet.total_flown()
        == flown_before(plan.deal) + flights * plan.deal.engines_on_wing * plan.deal.parts.size

      if fleet.has_unfit(plan) { fleet.look_over(plan, day, flight) }
      if not fleet.fill_wing(plan, day) { break }
      fleet.fly(plan, flight)
      flights += 1
    }

    if not fleet.fill_wing(plan, day) { grounded_days += 1 }
  }

  // The day of the return has no flights, but it can be the day of an engine's check.
  fleet.check_for_return(plan, plan.deal.lease_days())
  fleet.end_year()

  engines = fleet.engines()
  Trial { events: fleet.events, grounded_days, flights, engines, shelved: fleet.shelf.parts }
}

// A trial is flown the same at any reserve rates, or with none.
pub proof fn rates_change_no_flying(plan: Plan, reserves: Reserves?, number: Int) {
  spec priced = Plan { ..plan, deal: Deal { ..plan.deal, reserves } }
  claim if run(plan, number) returns flown { run(priced, number) returns same and same == flown }
}
