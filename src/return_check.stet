// Decides what the return check does with one engine.
import ./engine { Engine, Standard }
import ./shop { Package, is_enough }
import ./trial { Plan }

pub type Decision = no_need | rebuild(package: Package, target: Standard) | no_package

// Being back on the day of the return is in time.
spec fn is_timely(package: Package, plan: Plan, day: Int) -> Bool {
  day + package.days <= plan.deal.lease_days()
}

spec fn suits_today(package: Package, plan: Plan, engine: Engine, day: Int) -> Bool {
  is_timely(package, plan, day) and is_enough(package, engine, plan.need_on(day))
}

pub fn decide(plan: Plan, engine: Engine, day: Int) -> Decision {
  claim (result is :no_need) == engine.meets(plan.need_on(day))

  // A visit uses the cheapest package that meets today's target and ends by the return.
  claim if result is :rebuild(package, target) {
    plan.deal.packages.has(package)
      and target == plan.need_on(day)
      and suits_today(package, plan, engine, day)
      and every other in plan.deal.packages {
        if suits_today(other, plan, engine, day) { package.price <= other.price }
      }
  }

  claim if result is :no_package {
    not any package in plan.deal.packages { suits_today(package, plan, engine, day) }
  }

  today = plan.need_on(day)
  if engine.meets(today) { return :no_need }

  timely = plan.deal.packages.filter(package => day + package.days <= plan.deal.lease_days())
  package =
    shop.cheapest(timely.filter(package => package.reaches(engine, today))) else return :no_package
  :rebuild(package, today)
}
