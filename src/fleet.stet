// The engines and the shelf during a trial, and every move that they make.
import ./deal { Deal, DeliveredEngine }
import ./engine { Damage, Engine, Standard, flew_once }
import ./luck { Luck }
import ./parts { Part, Shelf, total_flown }
import ./plan { Plan, margin_needed }
import ./policy { Cause }
import ./record { Event, NoPackage, Usage, Visit }
import ./removal { is_sound, stays_in_service }
import ./return_check
import ./shop { Work }
import ./timetable { Flight }
import ./units { Margin }

pub type Fleet {
  trial: Int,
  members: List<Member>,  // in the order of the deal's engines
  pub readonly shelf: Shelf,
  pub readonly events: List<Event> = [],
}

type Member {
  place: Size,
  engine: Engine,
  luck: Luck,
  usage: Usage = Usage {},
  is_on_wing: Bool = false,
  had_return_check: Bool = false,
  has_flown_on: Bool = false,
}

// The counts of all the parts that the deal delivers, added up.
pub spec fn flown_before(deal: Deal) -> Int {
  deal.engines.sum(engine => flown_on_delivery(deal, engine))
    + deal.spare_parts.sum(spare => spare.flown)
}

spec fn flown_on_delivery(deal: Deal, engine: DeliveredEngine) -> Int {
  deal.parts.sum(kind => engine.flown_by(kind.name))
}

// The engine holds one part of each of the deal's kinds, and so has the deal's limits.
pub spec fn has_every_part(engine: Engine, deal: Deal) -> Bool {
  engine.parts.size == deal.parts.size
    and every at, kind in deal.parts { engine.parts[at].kind == kind }
}

pub spec fn are_checks_in_time(events: [Event], deal: Deal) -> Bool {
  every event in events {
    if event is :visit(visit) and visit.cause is :return_check {
      visit.day + visit.work.package.days <= deal.lease_days()
    }
  }
}

pub spec fn Fleet.total_flown(self) -> Int {
  @members.sum(member => total_flown(member.engine.parts)) + total_flown(@shelf.parts)
}

pub spec fn Fleet.is_complete(self, deal: Deal) -> Bool {
  @members.size == deal.engines.size
    and every member in @members { has_every_part(member.engine, deal) }
}

// An engine uses up its luck only by flying, so a policy can't change what its next flight brings.
spec fn Fleet.has_luck_of(self, before: Fleet) -> Bool {
  @members.size == before.members.size
    and every at, member in before.members { identical(@members[at].luck, member.luck) }
}

pub fn Fleet.deliver(plan: Plan, trial: Int) -> Fleet {
  claim result.is_complete(plan.deal) and result.total_flown() == flown_before(plan.deal)
  claim every at, member in result.members {
    identical(member.luck, luck.for_engine(plan.seed, trial, at, plan.deal.wear.spread_percent))
  }

  var shelf = Shelf.new(), members = List<Member>()
  for at, delivered in plan.deal.engines {
    invariant members.sum(member => total_flown(member.engine.parts))
      == plan.deal.engines[..at].sum(engine => flown_on_delivery(plan.deal, engine))

    fitted = register_parts(edit shelf, plan.deal, delivered)
    members.push(Member {
      place: at,
      engine: Engine { name: delivered.name, margin: Margin(delivered.margin_c), parts: fitted },
      luck: luck.for_engine(plan.seed, trial, at, plan.deal.wear.spread_percent),
    })
  }

  for spare in plan.deal.spare_parts {
    kind = plan.deal.part_named(spare.part) else panic("a deal's names are checked as it's read")
    shelf.stock(kind, spare.flown)
  }

  Fleet { trial, members, shelf }
}

fn register_parts(edit shelf: Shelf, deal: Deal, delivered: DeliveredEngine) -> List<Part> {
  claim result.size == deal.parts.size and shelf.parts == old shelf.parts
  claim every at, kind in deal.parts {
    result[at].kind == kind and result[at].flown == delivered.flown_by(kind.name)
  }

  claim total_flown(result) == flown_on_delivery(deal, delivered)

  var fitted = List<Part>()
  for kind in deal.parts {
    fitted.push(shelf.register(kind, delivered.flown_by(kind.name)))
  }

  fitted
}

// This runs before every flight, and is seldom true. Asking it first keeps the shop's code out of
// that loop, which is about a tenth faster.
pub inline fn Fleet.has_unfit(self, plan: Plan) -> Bool {
  claim result == any member in @members {
    not is_sound(member.engine) or member.engine.margin.units < plan.policy.remove_below_c.units
  }

  @members.any(member => plan.policy.removal_cause(member.engine) is not none)
}

// Does what's decided for each engine before this flight. It's one pass, so that the day's events
// are in the order of the deal's engines.
pub fn Fleet.look_over(edit self, plan: Plan, day: Int, flight: Int) {
  require flight < plan.timetable.flights_before(plan.deal.lease_days())
  claim if succeeds {
    every member in @members { member.engine.has_part_life(1) }
  }

  claim if (old self).is_complete(plan.deal) { @is_complete(plan.deal) }
  claim @total_flown() == (old self).total_flown()
  claim @has_luck_of(old self)
  claim if are_checks_in_time(old @events, plan.deal) { are_checks_in_time(@events, plan.deal) }

  // An engine that's fit, or that flies on, keeps its place and can't stop the policy.
  claim every at, before in old @members {
    if stays_in_service(before.engine, plan, day) {
      @members[at].engine == before.engine and @members[at].is_on_wing == before.is_on_wing
    }
  }

  claim if fails NoPackage(stop) { not stays_in_service(stop.engine, plan, day) }

  // Every other one comes off and is rebuilt.
  spec usual = plan.usual_target(day, flight)
  claim if succeeds {
    every at, before in old @members {
      if not stays_in_service(before.engine, plan, day) {
        not @members[at].is_on_wing and @members[at].engine.meets(usual)
      }
    }
  }

  // Each is rebuilt to the policy's target.
  claim before shop.visit(_, _, _, asked, _) { asked == usual }

  // A tapered visit aims for just the margin that's needed, up to the policy's own target.
  claim before shop.visit(_, _, _, asked, _) {
    if plan.policy.taper {
      asked.margin
        == min(plan.policy.target_margin_c, margin_needed(plan, day, plan.rest_of_lease(flight)))
    }
  }

  for edit member in @members {
    match removal.decide(plan, member.engine, day) {
      :no_action => {}
      :flies_on => {
        if not member.has_flown_on { @events.push(:flies_on(day, member.engine.name)) }
        member.has_flown_on = true
      }
      :comes_off(cause) => {
        target = plan.usual_target(day, flight)
        work = shop.visit(edit member.engine, edit @shelf, plan.deal.packages, target, day)
          else fail NoPackage {
            policy: plan.policy.name,
            trial: @trial,
            day,
            engine: member.engine,
            target,
          }

        @events.push(:visit(member.take_off_wing(day, cause, target, work)))
      }
    }
  }
}

// Near the end of the lease, checks each engine against the return conditions. An engine is checked
// once, on the policy's day or as soon after as it's out of the shop.
pub fn Fleet.check_for_return(edit self, plan: Plan, day: Int) {
  claim if (old self).is_complete(plan.deal) { @is_complete(plan.deal) }
  claim @total_flown() == (old self).total_flown()
  claim @has_luck_of(old self)
  claim if are_checks_in_time(old @events, plan.deal) { are_checks_in_time(@events, plan.deal) }

  // Once the check's day has come, only being in the shop can put off an engine's check.
  claim if plan.policy.return_check_days is some(days) and day + days >= plan.deal.lease_days() {
    if succeeds {
      every member in @members { member.had_return_check or member.engine.is_in_shop(day) }
    }
  }

  lead_days = plan.policy.return_check_days else return
  if day < plan.deal.lease_days() - lead_days { return }

  // An engine that isn't fit for the next flight has its usual visit first, unless it flies on.
  // That starts today, even if the flight is days away, since the policy has only allowed time for
  // the shop.
  flight = plan.timetable.flights_before(day)
  if plan.rest_of_lease(flight).flights > 0 { @look_over(plan, day, flight) }
  @rebuild_for_return(plan, day)
}

// Rebuilds each engine that's still to be checked, if it's forecast to miss the return conditions.
fn Fleet.rebuild_for_return(edit self, plan: Plan, day: Int) {
  claim if (old self).is_complete(plan.deal) { @is_complete(plan.deal) }
  claim @total_flown() == (old self).total_flown()
  claim @has_luck_of(old self)
  claim if are_checks_in_time(old @events, plan.deal) { are_checks_in_time(@events, plan.deal) }
  claim every member in @members { member.had_return_check or member.engine.is_in_shop(day) }

  // Each is rebuilt as was decided for it.
  claim before shop.carry_out(engine, _, package, target, start) {
    start == day and return_check.decide(plan, engine, day) == :rebuild(package, target)
  }

  // No decision is ignored, and no other engine is touched.
  claim @members.size == old @members.size
  claim every at, before in old @members {
    if before.had_return_check or before.engine.is_in_shop(day) {
      @members[at].engine == before.engine
    } else {
      follows_decision(before.engine, @members[at].engine, plan, day)
    }
  }

  for edit member in @members {
    if member.had_return_check or member.engine.is_in_shop(day) { continue }

    member.had_return_check = true
    spec before = member.engine
    match return_check.decide(plan, member.engine, day) {
      :no_need => {}
      :rebuild(package, target) => {
        work = shop.carry_out(edit member.engine, edit @shelf, package, target, day)
        @events.push(:visit(member.take_off_wing(day, :return_check, target, work)))
      }
      // It stays in service under the usual rules, and the final inspection judges it.
      :no_package => @events.push(:no_visit(day, member.engine.name))
    }

    // This keeps the proof of the last claim quick.
    prove follows_decision(before, member.engine, plan, day)
  }
}

spec fn follows_decision(before: Engine, after: Engine, plan: Plan, day: Int) -> Bool {
  match return_check.decide(plan, before, day) {
    :rebuild(package, target) => after.meets(target) and after.ready_day == day + package.days
    :no_need | :no_package => after == before
  }
}

pub fn Fleet.engines(self) -> List<Engine> { @members.map(member => member.engine) }

pub fn Fleet.end_year(edit self) {
  @events.push(:year_end(@members.map(member => member.usage)))
}

// Puts waiting engines in any empty places on the wing, and returns whether the aircraft can fly.
pub fn Fleet.fill_wing(edit self, plan: Plan, day: Int) -> Bool {
  claim result == (@members.count(member => member.is_on_wing) == plan.deal.engines_on_wing)
  claim @members.size == old @members.size
  claim every at, before in old @members { @members[at].engine == before.engine }
  claim @total_flown() == (old self).total_flown()
  claim @has_luck_of(old self)

  var empty = plan.deal.engines_on_wing - @members.count(member => member.is_on_wing)
  for edit member in @members {
    if empty > 0 and not member.is_on_wing and not member.engine.is_in_shop(day) {
      member.is_on_wing = true
      empty -= 1
    }
  }

  empty == 0
}

pub fn Fleet.fly(edit self, plan: Plan, flight: Int) {
  proved require every member in @members { member.engine.has_part_life(1) }
  proved require @is_complete(plan.deal)

  // The flight is counted on every part that's on the wing, and on no other.
  claim @members.size == old @members.size and @shelf.parts == old @shelf.parts
  claim every at, before in old @members {
    if before.is_on_wing {
      flew_once(before.engine.parts, @members[at].engine.parts)
    } else {
      identical(@members[at], before)
    }
  }

  // An engine on the wing earns reserves for this flight's own minutes.
  claim every at, before in old @members {
    if before.is_on_wing {
      @members[at].usage.flights == before.usage.flights + 1
        and @members[at].usage.minutes
          == before.usage.minutes + plan.timetable.flight(flight).minutes
    }
  }

  claim @total_flown()
    == (old self).total_flown()
      + (old @members).count(member => member.is_on_wing) * plan.deal.parts.size

  scheduled = plan.timetable.flight(flight)
  for at, edit member in @members {
    invariant @members.sum(other => total_flown(other.engine.parts))
      == (old @members).sum(other => total_flown(other.engine.parts))
        + (old @members)[..at].count(other => other.is_on_wing) * plan.deal.parts.size

    if member.is_on_wing { member.fly(scheduled, plan.deal.damage) }
  }
}

// Gives up the engine's place on the wing for this work, and returns the record of the visit.
fn Member.take_off_wing(
  edit self,
  day: Int,
  cause: Cause,
  target: Standard,
  take work: Work,
) -> Visit {
  @is_on_wing = false
  Visit { day, engine: @engine.name, place: @place, usage: @usage, cause, target, work }
}

fn Member.fly(edit self, flight: Flight, hazards: [Damage]) {
  proved require @engine.has_part_life(1)
  claim flew_once(old @engine.parts, @engine.parts) and @is_on_wing == old @is_on_wing
  claim total_flown(@engine.parts) == total_flown(old @engine.parts) + @engine.parts.size
  claim @usage.flights == old @usage.flights + 1
    and @usage.minutes == old @usage.minutes + flight.minutes

  @engine.fly(@luck.wear(flight.wear))
  @usage.flights += 1
  @usage.minutes += flight.minutes
  for damage in hazards {
    if @luck.brings(damage) { @engine.suffer(damage) }
  }
}
