// Finds the least reserve rate that's enough, for one trial and for a share of many.
import ./deal { DeliveredEngine }
import ./ledger { Kind, claims_of, is_claimed, pays_every_claim }
import ./record { Event }
import ./units { Price }

pub type Cover = Int where 1 <= it <= 100

// The rate is at least `least`, which is none if no rate would do.
pub spec fn reaches(rate: Int, least: Price?) -> Bool { least is some(price) and rate >= price }

// The least rate at which no engine has a shortfall in this trial, or none if no price is enough.
pub fn least_for_trial(kind: Kind, engines: [DeliveredEngine], events: [Event]) -> Price? {
  claim every rate: Price {
    pays_every_claim(rate, kind, engines, events) == reaches(rate, result)
  }

  var least: Price = 0, claimed = List.filled(engines.size, i128(0))
  for at, event in events {
    invariant claimed.size == engines.size
    invariant every place, total in claimed { total == claims_of(place, kind, events[..at]) }
    invariant every rate: Price {
      pays_every_claim(rate, kind, engines, events[..at]) == (rate >= least)
    }

    :visit(visit) = event else continue
    if is_claimed(visit) { claimed[visit.place] += kind.bill(visit) }
    needed = claimed[visit.place] - kind.opening(engines[visit.place])
    least = max(least, try least_to_earn(kind, needed, kind.steps(visit.usage)))
  }

  least
}

fn least_to_earn(kind: Kind, amount: i128, steps: Int) -> Price? {
  require steps >= 0
  claim every rate: Price {
    (rate * steps / kind.steps_per_unit >= amount) == reaches(rate, result)
  }

  if amount <= 0 { return 0 }

  Price.of(try per_unit(kind, amount, steps))
}

// The amount for each hour or flight, rounded up, or none if nothing flew.
pub fn per_unit(kind: Kind, amount: i128, steps: i128) -> i128? {
  (amount * kind.steps_per_unit).div_round(steps, :ceiling)
}

// Given each trial's least rate, this is the least that's enough for `cover` percent of them.
pub fn quote(least_rates: [Price?], cover: Cover) -> Price? {
  require not least_rates.is_empty()
  claim every rate: Price {
    (100 * least_rates.count(least => reaches(rate, least)) >= cover * least_rates.size)
      == reaches(rate, result)
  }

  var possible = List<Price>()
  for at, trial in least_rates {
    invariant every rate: Price {
      possible.count(least => least <= rate)
        == least_rates[..at].count(least => reaches(rate, least))
    }

    if trial is some(least) { possible.push(least) }
  }

  possible.sort()
  nth_least(possible, (least_rates.size * cover).ceil_div(100))
}

// The least rate that n of these are no more than.
fn nth_least(sorted: [Price], n: Int) -> Price? {
  proved require sorted.is_sorted() and n >= 1
  claim every rate: Price {
    (sorted.count(least => least <= rate) >= n) == reaches(rate, result)
  }

  if n > sorted.size { return none }

  prove every rate: Price {
    if rate >= sorted[n - 1] { sorted[..n].count(least => least <= rate) == n }
  }

  prove every rate: Price {
    if rate < sorted[n - 1] { sorted[n - 1..].count(least => least <= rate) == 0 }
  }

  sorted[n - 1]
}
