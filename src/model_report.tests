// What the commands should print, worked out from the plain model's trials. The lines here have
// single spaces and no commas, so the layout is left to the reports that were checked by hand.
import ./deal { Deal, Reserves }
import ./model { FundKind, Line, Model, Posting, opening_funds }
import ./policy { Policy }
import ./units { Celsius }

pub fn plain_lines(text: Str) -> List<Text> {
  text.replace(",", "").lines().map(line => line.words().list().join(" "))
}

data Runs { policy: Text, trials: List<Model> }

// Flies the trials in order, as far as the first that gets stuck.
fn Runs.new(deal: Deal, policy: Policy, seed: Int, trials: Size) -> Runs {
  var flown = List<Model>()
  for number in 1..=trials {
    flown.push(model.fly_lease(deal, policy, seed, number) catch _ { break })
  }

  Runs { policy: policy.name, trials: flown }
}

pub fn comparison(deal: Deal, seed: Int, trials: Size) -> List<Text> {
  whole_report(deal, seed, trials, finished => tables(deal, finished))
}

fn whole_report(deal: Deal, seed: Int, trials: Size, body: fn([Runs]) -> List<Text>) -> List<Text> {
  all = deal.policies.map(policy => Runs.new(deal, policy, seed, trials))
  finished = all.filter(runs => runs.trials.size == trials)
  if finished.is_empty() { return [] }

  var lines = [heading(deal, seed, trials)] + body(finished)
  if finished.size < all.size { lines += ["", "Policies with no figures"] }
  for runs in all.filter(runs => runs.trials.size < trials) {
    lines.push("{runs.policy}: no package meets its target in trial {runs.trials.size + 1}")
  }

  lines
}

fn heading(deal: Deal, seed: Int, trials: Size) -> Text {
  engines = deal.engines_on_wing.with_noun("engine", "engines")
  spares = (deal.engines.size - deal.engines_on_wing).with_noun("spare", "spares")
  count = trials.with_noun("trial", "trials")
  "{deal.lease_months}-month lease {engines} on the wing and {spares}. "
    + "{count} of each policy seed {seed}."
}

fn tables(deal: Deal, all: [Runs]) -> List<Text> {
  spread = "mean least P10 median P90 most"
  section("Total cost", spread, all, runs => runs.spread(flown => flown.cost()))
    + section(
      "Trials that miss the return conditions",
      "misses share low margin low part life damaged in the shop first trial",
      all,
      runs => runs.misses(),
    )
    + section(
      "Mean cost by kind",
      "packages new parts grounding penalties",
      all,
      runs => runs.bill(),
    )
    + section(
      "Mean shop visits by cause",
      "all margin part limit damage return check engine flights per visit",
      all,
      runs => runs.visits_by_cause(),
    )
    + section(
      "Mean shop visits by package",
      deal.packages.map(package => package.name).join(" "),
      all,
      runs => runs.visits_by_package(deal),
    )
    + section("Grounded days", spread, all, runs => runs.spread(flown => flown.grounded_days))
    + section("Part life thrown away", "mean flights P10 P90 mean value", all, runs => runs.waste())
}

fn section(title: Str, columns: Str, all: [Runs], cells: fn(Runs) -> List<Text>) -> List<Text> {
  top: List<Text> = ["", title, "policy {columns}"]
  top + all.map(runs => "{runs.policy} {cells(runs).join(" ")}")
}

// The nearest whole number, with a half going up.
fn nearest(total: Int, count: Int) -> Text {
  "{total / count + if 2 * (total % count) >= count { 1 } else { 0 }}"
}

fn Runs.mean(self, figure: fn(Model) -> Int) -> Text { nearest(@trials.sum(figure), @trials.size) }

fn Runs.mean_visits(self, visits: fn(Model) -> Int) -> Text {
  (F64(@trials.sum(visits)) / F64(@trials.size)).to_fixed(2)
}

// The least of the trials' figures that this share of them didn't exceed.
fn Runs.percentile(self, percent: Int, figure: fn(Model) -> Int) -> Text {
  values = @trials.map(figure)
  high =
    values.filter(value => 100 * values.count(other => other <= value) >= percent * values.size)
  "{high.min() else panic("no trial exceeds the largest")}"
}

fn Runs.spread(self, figure: fn(Model) -> Int) -> List<Text> {
  [@mean(figure)] + [0, 10, 50, 90, 100].map(percent => @percentile(percent, figure))
}

fn Runs.misses(self) -> List<Text> {
  misses = @trials.count(flown => flown.missed_engines() > 0)
  var tenths = 0
  while tenths * @trials.size < 1000 * misses { tenths += 1 }

  by_kind = model.shortfalls.map(kind => "{@trials.count(flown => flown.findings().has(kind))}")
  first = @trials.find_where(flown => flown.missed_engines() > 0).map(at => "{at + 1}") else "-"
  ["{misses}", "{tenths / 10}.{tenths % 10}%"] + by_kind + [first]
}

fn Runs.bill(self) -> List<Text> {
  [
    @mean(flown => flown.package_cost),
    @mean(flown => flown.part_cost),
    @mean(flown => flown.grounding_cost()),
    @mean(flown => flown.penalties()),
  ]
}

fn Runs.visits_by_cause(self) -> List<Text> {
  by_cause = ["margin", "part limit", "damage", "return check"].map(cause => {
    @mean_visits(flown => flown.log.count(entry => entry.cause == cause))
  })

  // Each engine's flights are counted as it makes them, so a waiting spare adds none.
  flights = @trials.sum(flown => flown.engines.sum(state => state.flights))
  visits = @trials.sum(flown => flown.log.size)
  interval = if visits == 0 { "-" } else { nearest(flights, visits) }
  [@mean_visits(flown => flown.log.size)] + by_cause + [interval]
}

fn Runs.visits_by_package(self, deal: Deal) -> List<Text> {
  deal.packages.map(package => {
    @mean_visits(flown => flown.log.count(entry => entry.package == package.name))
  })
}

fn Runs.waste(self) -> List<Text> {
  [
    @mean(flown => flown.wasted_flights()),
    @percentile(10, flown => flown.wasted_flights()),
    @percentile(90, flown => flown.wasted_flights()),
    @mean(flown => flown.wasted_value()),
  ]
}

pub fn reserves(deal: Deal, seed: Int, trials: Size, cover: Int) -> List<Text> {
  rates = deal.reserves else Reserves {}
  money = "paid in paid out left not claimed shortfall P90 shortfall trials short first trial"
  whole_report(deal, seed, trials, all => {
    section(
      "Rates that cover {cover}% of trials",
      "per hour per flight average per hour average per flight return misses",
      all,
      runs => runs.rates(cover),
    )
      + section(
        "Restoration funds at {rates.per_hour} per hour",
        money,
        all,
        runs => runs.fund(:restoration),
      )
      + section(
        "Parts funds at {rates.per_flight} per flight",
        money,
        all,
        runs => runs.fund(:parts),
      )
      + ["", "All funds by lease year", "policy year paid in paid out shortfall balance"]
      + all.flat_map(runs => runs.years(deal))
  })
}

fn Runs.rates(self, cover: Int) -> List<Text> {
  misses = @trials.count(flown => flown.missed_engines() > 0)
  [
    @quote(:restoration, cover),
    @quote(:parts, cover),
    @average(:restoration),
    @average(:parts),
    "{misses}",
  ]
}

// Searches for the rate by trying it. None of the tests' deals needs as much as a billion.
fn Runs.quote(self, fund: FundKind, cover: Int) -> Text {
  var too_low = -1, enough = 1_000_000_000
  if not @is_covered(fund, enough, cover) { return "none" }
  while too_low + 1 < enough {
    middle = (too_low + enough) / 2
    if @is_covered(fund, middle, cover) { enough = middle } else { too_low = middle }
  }

  "{enough}"
}

fn Runs.is_covered(self, fund: FundKind, rate: Int, cover: Int) -> Bool {
  100 * @trials.count(flown => not runs_dry(flown, fund, rate)) >= cover * @trials.size
}

// The usage that the fund earns for, in sixtieths of an hour or of a flight.
fn sixtieths(fund: FundKind, minutes: Int, flights: Int) -> Int {
  match fund {
    :restoration => minutes
    :parts => 60 * flights
  }
}

// Replays the flights and the claims at another rate, in sixtieths of a unit of money.
fn runs_dry(flown: Model, fund: FundKind, rate: Int) -> Bool {
  var held = flown.deal.engines.map(engine => 60 * opening_funds(engine)[fund])
  for posting in flown.postings {
    if posting.fund != fund { continue }
    if posting.visit is none {
      held[posting.engine] += rate * sixtieths(fund, posting.minutes, flights: 1)
    }

    held[posting.engine] -= 60 * (posting.paid_out + posting.shortfall)
    if held[posting.engine] < 0 { return true }
  }

  false
}

fn Runs.average(self, fund: FundKind) -> Text {
  claims =
    @trials.sum(flown => posted(flown, fund, posting => posting.paid_out + posting.shortfall))
  usage =
    @trials.sum(flown => flown.engines.sum(state => sixtieths(fund, state.minutes, state.flights)))
  if usage == 0 { "-" } else { "{(60 * claims + usage - 1) / usage}" }
}

fn posted(flown: Model, fund: FundKind, figure: fn(Posting) -> Int) -> Int {
  flown.postings.filter(posting => posting.fund == fund).sum(figure)
}

fn Runs.fund(self, fund: FundKind) -> List<Text> {
  shortfalls = @trials.map(flown => posted(flown, fund, posting => posting.shortfall))
  [
    @mean(flown => posted(flown, fund, posting => posting.paid_in)),
    @mean(flown => posted(flown, fund, posting => posting.paid_out)),
    @mean(flown => flown.engines.sum(state => state.funds[fund])),
    @mean(flown => posted(flown, fund, posting => posting.not_claimed)),
    nearest(shortfalls.sum(), shortfalls.size),
    @percentile(90, flown => posted(flown, fund, posting => posting.shortfall)),
    "{shortfalls.count(shortfall => shortfall > 0)}",
    shortfalls.find_where(shortfall => shortfall > 0).map(at => "{at + 1}") else "-",
  ]
}

// The day of the return is in the same year as the day before it.
fn year_of(flown: Model, posting: Posting) -> Int {
  var year = 1
  while min(posting.day + 1, flown.days) > year * 36_525 / 100 { year += 1 }
  year
}

fn Runs.years(self, deal: Deal) -> List<Text> {
  var lines = List<Text>()
  var balance =
    @trials.size * deal.engines.sum(engine => engine.restoration_fund + engine.parts_fund)
  for year in 1..=deal.lease_months.ceil_div(12) {
    postings =
      @trials.flat_map(flown => flown.postings.filter(posting => year_of(flown, posting) == year))
    paid_in = postings.sum(posting => posting.paid_in)
    paid_out = postings.sum(posting => posting.paid_out)
    balance += paid_in - paid_out
    money = [paid_in, paid_out, postings.sum(posting => posting.shortfall), balance]
    lines.push("{@policy} {year} {money.map(total => nearest(total, @trials.size)).join(" ")}")
  }

  lines
}

pub fn logbook(deal: Deal, policy: Policy, seed: Int, number: Int) -> List<Text> {
  flown = model.fly_lease(deal, policy, seed, number)
  var lines: List<Text> = ["Policy {policy.name} trial {number} seed {seed}", ""]
  for visit, entry in flown.log {
    lines += remark_lines(flown, visit)
    package =
      deal.packages.first_where(package => package.name == entry.package) else panic("it's listed")
    flights = entry.life.with_noun("flight", "flights")
    lines += [
      "Day {entry.day + 1}: engine {entry.engine} goes to the shop ({entry.cause})",
      "target: {target_degrees(entry.margin)} and {flights} left on every part",
      "package: {package.name} for {package.price} in {package.days.with_noun("day", "days")}",
      "margin: {degrees(entry.came_with)} to {degrees(entry.left_with)}",
    ]
    for swap in flown.swaps.filter(swap => swap.visit == visit) {
      part = deal.parts[swap.fitted.kind]
      source = if swap.is_bought { "bought for {part.price}" } else { "from the shelf" }
      lines.push(
        "{part.name}: out {life(deal, swap.removed)} in {life(deal, swap.fitted)} {source}"
      )
    }

    if deal.reserves is not none { lines.push(claim_line(flown, visit)) }
  }

  lines += remark_lines(flown, flown.log.size)
  if flown.log.is_empty() { lines.push("No shop visits") }

  verdict = if flown.missed_engines() == 0 { "conditions met" } else { "MISS" }
  lines += ["", "Return after day {flown.days}: {verdict}"]
  for at, state in flown.engines {
    findings = flown.findings_of(at)
    finding = if findings.is_empty() { "passes" } else { findings.join(" ") }
    lines.push("engine {deal.engines[at].name} {degrees(state.margin)}: {finding}")
    for line in flown.inventory.filter(line => line.engine == at).sorted_by(line => line.kind) {
      lines.push("{deal.parts[line.kind].name} {life(deal, line)}")
    }

    if deal.reserves is not none {
      lines.push(
        "reserves left: restoration fund {state.funds[:restoration]} parts fund {state.funds[:parts]}"
      )
    }
  }

  lines + [
    "",
    "Flights: {flown.flights}",
    "Grounded days: {flown.grounded_days}",
    "Part life thrown away: {flown.wasted_flights()} flights",
    "Total cost: {flown.cost()}",
  ]
}

fn claim_line(flown: Model, visit: Int) -> Text {
  if flown.log[visit].cause == "damage" { return "reserves: not claimed" }

  claims = flown.postings.filter(posting => posting.visit == visit).map(posting => {
    "pays {posting.paid_out} of {posting.paid_out + posting.shortfall}"
  })

  "reserves: restoration fund {claims[0]} parts fund {claims[1]}"
}

fn remark_lines(flown: Model, visits: Int) -> List<Text> {
  flown.remarks.filter(remark => remark.visits == visits).map(remark => {
    words = if remark.flies_on {
      "is due for the shop but flies on"
    } else {
      "gets no visit (return check): no package would have it ready"
    }

    "Day {remark.day + 1}: engine {remark.engine} {words}"
  })
}

fn life(deal: Deal, line: Line) -> Text {
  "#{line.serial} ({deal.parts[line.kind].flight_limit - line.left} flown {line.left} left)"
}

// Rounded down to hundredths.
fn degrees(margin: Celsius) -> Text {
  hundredths = margin.units.floor_div(10_000_000)
  sign = if hundredths < 0 { "-" } else { "" }
  "{sign}{hundredths.abs() / 100}.{(hundredths.abs() % 100).zero_pad(2)} C"
}

// Rounded up to hundredths.
fn target_degrees(margin: Celsius) -> Text { degrees(margin + 0.009999999) }
