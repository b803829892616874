// Finds the least reserve rate that's enough, for one trial and for a share of many.
import ./deal { DeliveredEngine }
import ./ledger { Kind, is_claimed }
import ./trial { Event }
import ./units { Price }

// The least rate at which no engine has a shortfall in this trial, or none if no price is enough.
// A fund is never short if, at each visit, what it has had covers all that's been claimed so far.
pub fn least_for_trial(kind: Kind, engines: [DeliveredEngine], events: [Event]) -> Price? {
  var least: Price = 0, claimed = List.filled(engines.size, i128(0))
  for event in events {
    :visit(visit) = event else continue
    if is_claimed(visit) { claimed[visit.place] += kind.bill(visit) }
    needed = claimed[visit.place] - kind.opening(engines[visit.place])
    least = max(least, try least_to_earn(kind, needed, kind.steps(visit.usage)))
  }

  least
}

fn least_to_earn(kind: Kind, amount: i128, steps: Int) -> Price? {
  if amount <= 0 { return 0 }

  Price.of(try per_unit(kind, amount, steps))
}

// The amount for each hour or flight, rounded up, or none if nothing flew.
pub fn per_unit(kind: Kind, amount: i128, steps: i128) -> i128? {
  (amount * kind.steps_per_unit).div_round(steps, :ceiling)
}

// Given each trial's least rate, this is the least that's enough for `cover` percent of them.
pub fn quote(least_rates: [Price?], cover: Cover) -> Price? {
  require not least_rates.is_empty()

  possible = least_rates.filter_map(rate => rate).sorted()
  possible.get((least_rates.size * cover).ceil_div(100) - 1)
}

pub type Cover = Int where 1 <= it <= 100
