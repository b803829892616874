// Decides what the return check does with one engine.
import ./engine { Engine, Standard }
import ./plan { Plan }
import ./shop { Package, does_work, meets_target }

pub type Decision = no_need | rebuild(package: Package, target: Standard) | no_package

// Being back on the day of the return is in time.
spec fn is_timely(package: Package, plan: Plan, day: Int) -> Bool {
  day + package.days <= plan.deal.lease_days()
}

spec fn suits_today(package: Package, plan: Plan, engine: Engine, day: Int) -> Bool {
  is_timely(package, plan, day) and meets_target(package, engine, plan.need_today(day))
}

spec fn suits_its_own_need(package: Package, plan: Plan, engine: Engine, day: Int) -> Bool {
  need = plan.need_when_back(checked_on: day, back_on: day + package.days)
  is_timely(package, plan, day)
    and meets_target(package, engine, need)
    and does_work(package, engine, need)
}

pub fn decide(plan: Plan, engine: Engine, day: Int) -> Decision {
  spec packages = plan.deal.packages
  spec is_today_in_reach = any package in packages { suits_today(package, plan, engine, day) }

  claim (result is :no_need) == engine.meets(plan.need_today(day))

  // The check never gives up on an engine while a listed package qualifies.
  claim if result is :no_package {
    not is_today_in_reach
      and not any package in packages { suits_its_own_need(package, plan, engine, day) }
  }

  // If today's target can be met in time, the cheapest package that does so is used.
  claim if result is :rebuild(package, target) and is_today_in_reach {
    target == plan.need_today(day)
      and suits_today(package, plan, engine, day)
      and every other in packages {
        if suits_today(other, plan, engine, day) { package.price <= other.price }
      }
  }

  // Otherwise it's the cheapest that meets the engine's need on the day that it's back.
  claim if result is :rebuild(package, target) and not is_today_in_reach {
    target == plan.need_when_back(checked_on: day, back_on: day + package.days)
      and suits_its_own_need(package, plan, engine, day)
      and every other in packages {
        if suits_its_own_need(other, plan, engine, day) { package.price <= other.price }
      }
  }

  // Nobody pays for a visit that ends after the return, or that leaves the engine as it was.
  claim if result is :rebuild(package, target) {
    packages.has(package) and is_timely(package, plan, day) and does_work(package, engine, target)
  }

  today = plan.need_today(day)
  if engine.meets(today) { return :no_need }

  timely = plan.deal.packages.filter(package => day + package.days <= plan.deal.lease_days())
  if shop.cheapest(timely.filter(package => package.reaches(engine, today))) is some(package) {
    return :rebuild(package, today)
  }

  // An engine makes no flights in the shop, so it needs less by the time that it's back.
  qualified = timely.filter(package => {
    need = plan.need_when_back(checked_on: day, back_on: day + package.days)
    package.reaches(engine, need) and package.changes(engine, need)
  })

  package = shop.cheapest(qualified) else return :no_package
  :rebuild(package, plan.need_when_back(checked_on: day, back_on: day + package.days))
}
