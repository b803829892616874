// Flies one lease from delivery to return, flight by flight, under one policy.
import ./deal { Deal }
import ./engine { Engine, Standard }
import ./luck { Luck }
import ./parts { Part, Shelf }
import ./policy { Cause, Policy }
import ./shop { Work }
import ./timetable { Outlook, Timetable }
import ./units { Name }

// What all of a policy's trials share.
pub data Plan { deal: Deal, policy: Policy, timetable: Timetable, seed: Int }

pub fn Plan.new(deal: Deal, policy: Policy, seed: Int) -> Plan {
  Plan { deal, policy, timetable: Timetable.new(deal.routes, deal.wear), seed }
}

fn Plan.rest_of_lease(self, next_flight: Int) -> Outlook {
  @timetable.outlook(next_flight, @deal.lease_days())
}

// What happened in a trial, and how it left the engines and the shelf.
pub data Trial {
  visits: List<Visit>,
  grounded_days: Int,
  flights: Int,
  engines: List<Engine>,
  shelved: List<Part>,
}

pub data Visit { day: Int, engine: Name, cause: Cause, target: Standard, work: Work }

// An engine couldn't fly on, and no listed package would have brought it to the policy's target.
pub data NoPackage { policy: Name, trial: Int, day: Int, engine: Engine, target: Standard }

pub fn run(plan: Plan, number: Int) -> Trial {
  var fleet = Fleet.deliver(plan, number), grounded_days = 0, flights = 0
  for day in 0..plan.deal.lease_days() {
    fleet.check_for_return(plan, day)
    for flight in plan.timetable.flights_before(day)..plan.timetable.flights_before(day + 1) {
      fleet.repair_unfit(plan, day, flight)
      if not fleet.fill_wing(plan, day) { break }
      fleet.fly(plan, flight)
      flights += 1
    }

    if not fleet.fill_wing(plan, day) { grounded_days += 1 }
  }

  engines = fleet.members.map(member => member.engine)
  Trial { visits: fleet.visits, grounded_days, flights, engines, shelved: fleet.shelf.parts }
}

type Fleet { trial: Int, members: List<Member>, shelf: Shelf, visits: List<Visit> = [] }
type Member { engine: Engine, luck: Luck, is_on_wing: Bool = false, had_return_check: Bool = false }

fn Fleet.deliver(plan: Plan, trial: Int) -> Fleet {
  var shelf = Shelf.new(), members = List<Member>()
  for at, delivered in plan.deal.engines {
    fitted = plan.deal.parts.map(kind => shelf.register(kind, delivered.flown_by(kind.name)))
    members.push(Member {
      engine: Engine { name: delivered.name, margin: delivered.margin_c, parts: fitted },
      luck: luck.for_engine(plan.seed, trial, at, plan.deal.wear.spread_percent),
    })
  }

  for spare in plan.deal.spare_parts {
    kind = plan.deal.part_named(spare.part) else panic("a deal's names are checked as it's read")
    shelf.stock(kind, spare.flown)
  }

  Fleet { trial, members, shelf }
}

// Sends each engine that isn't fit for this flight to the shop.
fn Fleet.repair_unfit(edit self, plan: Plan, day: Int, flight: Int) {
  require flight < plan.timetable.flights_before(plan.deal.lease_days())
  claim if succeeds {
    every member in @members { member.engine.has_part_life(1) }
  }

  for edit member in @members {
    cause = plan.policy.removal_cause(member.engine) else continue
    target = plan.policy.target(plan.deal.return_conditions, plan.rest_of_lease(flight))
    work = shop.visit(edit member.engine, edit @shelf, plan.deal.packages, target, day)
      else fail NoPackage {
        policy: plan.policy.name,
        trial: @trial,
        day,
        engine: member.engine,
        target,
      }

    member.is_on_wing = false
    @visits.push(Visit { day, engine: member.engine.name, cause, target, work })
  }
}

// Near the end of the lease, rebuilds each engine that's forecast to miss the return conditions. An
// engine is checked once, on the policy's day or as soon after as it's out of the shop.
fn Fleet.check_for_return(edit self, plan: Plan, day: Int) {
  lead_days = plan.policy.return_check_days else return
  if day < plan.deal.lease_days() - lead_days { return }

  for edit member in @members {
    if member.had_return_check or member.engine.is_in_shop(day) { continue }

    // One that's already due for a visit has that first, to the policy's usual target.
    if plan.policy.removal_cause(member.engine) is not none { continue }

    member.had_return_check = true
    rest = plan.rest_of_lease(plan.timetable.flights_before(day))
    target = plan.policy.return_standard(plan.deal.return_conditions, rest)
    if member.engine.meets(target) { continue }

    // If no package would get it there, it flies on, and the final inspection judges it.
    work =
      shop.visit(edit member.engine, edit @shelf, plan.deal.packages, target, day) else continue
    member.is_on_wing = false
    @visits.push(Visit { day, engine: member.engine.name, cause: :return_check, target, work })
  }
}

// Puts waiting engines in any empty places on the wing, and returns whether the aircraft can fly.
fn Fleet.fill_wing(edit self, plan: Plan, day: Int) -> Bool {
  var empty = plan.deal.engines_on_wing - @members.count(member => member.is_on_wing)
  for edit member in @members {
    if empty > 0 and not member.is_on_wing and not member.engine.is_in_shop(day) {
      member.is_on_wing = true
      empty -= 1
    }
  }

  empty == 0
}

fn Fleet.fly(edit self, plan: Plan, flight: Int) {
  proved require every member in @members { member.engine.has_part_life(1) }

  usual_wear = plan.timetable.wear_of(flight)
  for edit member in @members {
    if not member.is_on_wing { continue }
    member.engine.fly(member.luck.wear(usual_wear))
    for damage in plan.deal.damage {
      if member.luck.brings(damage) { member.engine.suffer(damage) }
    }
  }
}
