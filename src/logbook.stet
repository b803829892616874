// Tells the story of one trial: each shop visit, each part that moved, and the return inspection.
import printf
import ./deal { Deal }
import ./engine { Engine }
import ./format { amount }
import ./handback
import ./ledger { Kind, Ledger, is_claimed }
import ./outcome { Outcome, misses_return }
import ./parts { Exchange, Part }
import ./plan { Plan }
import ./record { Trial, Visit }
import ./units { Celsius, Margin }

pub fn write(plan: Plan, number: Int, trial: Trial) -> Text {
  outcome = Outcome.new(plan.deal, trial)
  has_reserves = plan.deal.reserves is not none
  ledgers = Kind.all.map(kind => Ledger.new(kind, plan.deal, trial.events))
  var lines: List<Text> = ["Policy {plan.policy.name}, trial {number}, seed {plan.seed}", ""]
  var visits = 0
  for event in trial.events {
    match event {
      :visit(visit) => {
        lines += visit_lines(visit)
        if has_reserves { lines.push(claim_line(ledgers, visits, visit)) }
        visits += 1
      }
      :no_visit(day, engine) => lines.push(no_visit_line(day, engine))
      :flies_on(day, engine) => lines.push(flies_on_line(day, engine))
      :year_end(_) => {}
    }
  }

  if visits == 0 { lines.push("No shop visits") }

  lines += ["", "Return after day {plan.deal.lease_days()}: {verdict(plan.deal, trial)}"]
  for place, engine in trial.engines {
    lines += return_lines(plan.deal, engine)
    if has_reserves { lines.push(reserves_left_line(ledgers, place)) }
  }

  lines += [
    "",
    "Flights: {amount(outcome.flights)}",
    "Grounded days: {amount(outcome.grounded_days)}",
    "Part life thrown away: {amount(outcome.wasted_flights)} flights",
    "Total cost: {amount(outcome.bill.total())}",
  ]
  lines.map(line => "{printf.replace_control_chars(line)}\n").join("")
}

fn verdict(deal: Deal, trial: Trial) -> Text {
  // A miss is never called a pass, nor a pass a miss.
  claim result == if misses_return(deal, trial) { "MISS" } else { "conditions met" }

  if Outcome.new(deal, trial).is_miss() { "MISS" } else { "conditions met" }
}

fn visit_lines(visit: Visit) -> List<Text> {
  (work, target) = (visit.work, visit.target)
  flights = target.part_flights.with_noun("flight", "flights")
  days = work.package.days.with_noun("day", "days")
  lines: List<Text> = [
    "Day {visit.day + 1}: engine {visit.engine} goes to the shop ({visit.cause.label})",
    "  target: {target_degrees(target.margin)}, and {flights} left on every part",
    "  package: {work.package.name}, for {amount(work.package.price)}, in {days}",
    "  margin: {degrees(work.margin_before)} to {degrees(work.margin_after)}",
  ]
  lines + work.exchanges.map(exchange_line)
}

fn claim_line(ledgers: [Ledger], earlier_visits: Int, visit: Visit) -> Text {
  if not is_claimed(visit) { return "  reserves: not claimed" }

  payments = ledgers.map(ledger => {
    kind = ledger.kind
    paid = ledger.payments[earlier_visits]
    "{kind.name} fund pays {amount(paid)} of {amount(kind.bill(visit))}"
  })

  "  reserves: {payments.join(", ")}"
}

fn reserves_left_line(ledgers: [Ledger], place: Int) -> Text {
  balances = ledgers.map(ledger => "{ledger.kind.name} fund {amount(ledger.funds[place].left)}")
  "    reserves left: {balances.join(", ")}"
}

fn no_visit_line(day: Int, engine: Str) -> Text {
  "Day {day + 1}: engine {engine} gets no visit (return check): no package would have it ready"
}

fn flies_on_line(day: Int, engine: Str) -> Text {
  "Day {day + 1}: engine {engine} is due for the shop, but flies on"
}

fn exchange_line(exchange: Exchange) -> Text {
  source = if exchange.is_bought {
    "bought for {amount(exchange.cost())}"
  } else {
    "from the shelf"
  }

  (removed, fitted) = (exchange.removed, exchange.fitted)
  "  {removed.kind.name}: out {life(removed)}, in {life(fitted)}, {source}"
}

fn return_lines(deal: Deal, engine: Engine) -> List<Text> {
  shortfalls = handback.inspect(engine, deal.return_conditions, deal.lease_days())
  finding = if shortfalls.is_empty() {
    "passes"
  } else {
    shortfalls.map(shortfall => shortfall.label).join(", ")
  }

  ["  engine {engine.name}, {degrees(engine.margin)}: {finding}"]
    + engine.parts.map(part => "    {part.kind.name} {life(part)}")
}

fn life(part: Part) -> Text {
  "#{part.serial} ({amount(part.flown)} flown, {amount(part.flights_left())} left)"
}

// This rounds toward less margin, so that a narrow miss doesn't look like a pass.
fn degrees(margin: Margin) -> Text { from_hundredths(margin.units.floor_div(10_000_000)) }

// This rounds toward more, so that a package that was passed over doesn't look like enough.
fn target_degrees(margin: Celsius) -> Text { from_hundredths(margin.units.ceil_div(10_000_000)) }

fn from_hundredths(hundredths: i128) -> Text {
  sign = if hundredths < 0 { "-" } else { "" }
  "{sign}{hundredths.abs() / 100}.{Int(hundredths.abs() % 100).zero_pad(2)} C"
}

expect degrees(Margin(19.999)) == "19.99 C"
expect degrees(Margin(-0.001)) == "-0.01 C"
expect target_degrees(75) == "75.00 C"
expect target_degrees(75.000000001) == "75.01 C"
