# Leased Engine Shop Visits

Ages an aircraft's engines flight by flight through a proposed lease, many times over, and compares repair policies by cost spread, missed returns, shop visits, grounded days and part life thrown away. It also prices the maintenance reserves that pay for those visits.

    stet build
    tmp/main compare examples/narrowbody.json --trials 1000 --seed 1
    tmp/main logbook examples/narrowbody.json --policy tapered --trial 204
    tmp/main reserves examples/narrowbody.json --trials 1000 --seed 1 --cover 90

`compare` prints seven tables, in about a second for this example, whose figures are invented. The first is:

    Total cost
    policy         mean       least         P10      median         P90        most
    light    20,807,844  17,320,000  19,160,000  19,950,000  23,480,000  30,170,000
    medium   20,425,576  15,890,000  15,940,000  20,210,000  24,050,000  30,574,000
    heavy    19,968,940  15,650,000  15,740,000  17,580,000  26,430,000  38,170,000
    tapered  17,441,458  13,740,000  15,740,000  17,510,000  20,060,000  28,560,000

P90 is the cost that 90% of the trials didn't exceed. `logbook` replays any one of those trials, with each visit, each part that moved, and the inspection at return.

If an engine can't fly on and no package meets its policy's target, even in one trial, that policy stops. `compare` and `reserves` then report the others, and end with the list "Policies with no figures", which gives each one's first such trial. Standard error says what was needed. If every policy stops, or the trial that `logbook` replays does, nothing else is printed.

The exit code is 0 for a report, even one with misses, 1 if a policy stopped, 2 for bad input, and 3 if output was lost.

## The deal
A deal is one JSON file. Start from [the example](examples/narrowbody.json). A field with a default in brackets may be left out. Fields that end in `_c` are degrees Celsius of temperature margin, and prices are whole units of any one currency.

| Field | What it gives |
|-|-|
| `lease_months` | The length of the lease |
| `engines_on_wing` (2) | How many engines the aircraft needs |
| `grounded_day_cost` (0) | The cost of a day without them |
| `routes` | Each has a `name`, `flights_per_week`, `hours` per flight and `severity` (1), which multiplies its wear |
| `wear` | The margin lost: `c_per_1000_flights` plus `c_per_1000_hours` (0). In each trial, each engine wears up to `spread_percent` (0) faster or slower |
| `modules` | The names of the sections of an engine that a shop can open |
| `parts` | The life-limited parts that every engine holds: `name`, `module`, `flight_limit` and `price` when new |
| `damage` (none) | Surprises: `name`, the rate `per_1000_flights` of one engine, `margin_loss_c` (0), and a `module` (none) that has to be opened before the engine flies again |
| `engines` | As delivered: `name`, `margin_c`, and the flights `flown` by its parts, with exceptions in `flown_by_part` (none). Its funds open with `restoration_fund` (0) and `parts_fund` (0). Those beyond `engines_on_wing` are spares |
| `spare_parts` (none) | Parts on the shelf at delivery: `part` and `flown` |
| `packages` | `name`, `price` without new parts, `days` in the shop, `restores_margin_to_c` (no change), and the modules that it `opens` (none) |
| `return_conditions` | The `margin_c` that every engine needs, the `part_flights` left on every part, and a `penalty_per_engine` (0) that misses |
| `reserves` (none) | What the lessee pays into an engine's funds: `per_hour` (0) and `per_flight` (0) |
| `policies` | Each has a `name`, and the fields below |

| Policy field | What it gives |
|-|-|
| `remove_below_c` (0) | An engine comes off under this margin. It also comes off for damage, or when a part has no flights left |
| `target_margin_c`, `target_part_flights` | The least margin, and flights left on every part, with which it leaves the shop |
| `taper` (false) | Lowers that target to what the engine needs to finish the lease and be returned |
| `return_check_days` (none) | This long before the return, an engine that's forecast to miss is rebuilt to what the return needs. Allow for the package's days, or twice that if the usual target is too low for the return. [Earlier isn't safer](#the-return-check) |
| `cushion_c` (0) | Extra margin in those two forecasts, which assume the usual wear and no damage |
| `fly_on_days` (0) | In this many of the lease's last days, an engine that's under `remove_below_c` stays in service. It's a whole number up to 1,000,000 |

A package meets a target if it leaves enough margin, and opens every module that's damaged or holds a part with too little life. Such a part goes on the shelf with its count. It gives way to the shelved part that has the least life to spare, or else to a new one.

### The return check
An engine needs a visit if it's damaged or short of today's target. That's the return conditions, plus the forecast for every flight that's left, plus `cushion_c`. If `remove_below_c` is above the return's margin, it takes that margin's place, except in the last `fly_on_days`. Once no flight is left, the target is just the return conditions.

Only packages that have the engine back by the day of the return count.

1. If any of them meets today's target, the cheapest that does is used.
2. Otherwise each is judged by what the engine would need on the day that it's back, and one that would change nothing is left out. Any change counts, however slight. The cheapest that meets its own need is used, and that need is the visit's target.
3. If there's still none, the engine gets no visit and isn't checked again. The logbook says so.

A forecast still counts the flights that an engine will lose as a spare or to grounding. So such an engine can be rebuilt for wear that it never gets, or be given up on though a package would have got it through.

**An earlier return check isn't safer.** It looks at each engine only once, so the more `return_check_days`, the longer that faster wear or damage has to spoil its forecast. In the example, "tapered" misses 10 trials with `return_check_days` 120, and 78 with 730.

### Flying on
With `fly_on_days` at 10 in a 30-day lease, the last days are 21 to 30, as the logbook numbers them. A number beyond the lease's length means the whole lease.

In those days, an engine that's due for its margin stays on the wing, or stays a spare, however low that margin falls. It wears, takes damage and earns reserves as usual, and needs no package. The logbook says so once for each engine, where it would first have gone to the shop.

An engine still has its usual visit if a module is damaged, or if a part has no flights left, since no part may fly beyond its limit. That goes for a spare too. The return check takes an engine that's flying on as it finds it, and can still add a visit. At the return, it's inspected like any other.

In the last days, `remove_below_c` plays no part in the return check's target or in a tapered one. The margin needed is the return's, plus the forecast wear, plus `cushion_c`. This goes by the day on which the engine is really checked, or its tapered visit starts, so it covers a check that waited until those days for an engine in the shop.

**A check or visit before the last days still allows for `remove_below_c`, even if its package would end within them.** So an engine can be rebuilt then, or given up on, for margin that it wouldn't have needed. A `fly_on_days` of at least `return_check_days` avoids that for the return check.

## Reserves
Every engine, spares included, has two funds of its own. The restoration fund earns `per_hour` for the time that the engine flies, and pays for its packages. The parts fund earns `per_flight`, and pays for its new parts. A visit claims from them as it starts, unless its cause is damage. A fund pays as much as it holds, and the rest is a shortfall, which later earnings don't repay. Grounding, penalties and shelved parts never touch a fund.

`reserves` flies the same trials as `compare`, and prints four tables. For the example, the first is:

    Rates that cover 90% of trials
    policy   per hour  per flight  average per hour  average per flight  return misses
    light          65          94                57                 103            997
    medium        105         184                81                 155              7
    heavy         125         314                61                 157             16
    tapered       125         314                61                 144             10

A trial is short in a kind of fund if any engine has a shortfall there. Each rate is the least at which `--cover` percent of the trials (1 to 100, default 90) aren't short, or `none` if no rate would do. An average is all the claims, paid or not, for each engine hour or engine flight, rounded up. Neither depends on the deal's own rates, but only the quoted rate allows for the opening balances. Here "light" is cheap because it nearly always misses the return.

**One engine can set the whole quote,** so give a worn engine or spare its opening balance. Otherwise the rate for every engine has to pay for that one's first visit from the little that it flies beforehand. Add `{"name": "S", "margin_c": 16, "flown": 0}` to the example's engines, and "heavy" goes from 125 per hour to 796. At 4 C it's `none`, since S is rebuilt before it has flown. At 16 C, a `restoration_fund` of 3,300,000 brings the quote back to 125. The report doesn't name the engine, but if the deal has `reserves`, the logbook shows whose fund falls short. In trial 1 with S at 16 C and no balance, its visit has "restoration fund pays 487,740 of 3,300,000".

The next two tables show each kind of fund at the deal's own rate, and the last shows both together by lease year. Their money is summed over the engines and averaged over the trials. If the deal has `reserves`, the logbook shows what the funds pay at each visit, and what's left at the return.

## What's proved, and what's tested
The rules below are proved for every deal and seed, except where they say "only tested". They all rest on these jobs, which are only tested:

- Reading the deal and the options, finishing without a panic, and printing each figure in its place.
- The lease's length in days, the timetable, each flight's wear and the forecasts.
- Which engines fly, on which day each comes off or has its return check, and that it stays off the wing while it's in the shop.
- Recording every visit, with the right engine, cause, bill, hours and flights.
- The costs, grounded days and wasted life.

The rules:

- **Flight limits.** No part ever flies beyond its flight limit. Every engine is delivered and returned with one part of each of the deal's kinds.
- **Counts.** A flight adds one to each part on the wing, and to no other. A shop visit never loses a part, copies one or changes a count. At the end of a lease, the counts add up to those delivered plus those flown. Looking up a part's delivered count, and choosing between a shelved part and a new one, are only tested.
- **Packages.** A usual visit takes the cheapest of the deal's packages that meets its target, and finds one whenever there is one. After any visit the engine meets its target, has gained no margin beyond the package's, and is due back after the package's days. Ties on price, here and at the return check, are only tested.
- **Targets.** A usual visit has the policy's own target, unless the policy tapers. A tapered target is never higher. Where it's lower, it still covers the return conditions and the forecast for the rest of the lease. In the last `fly_on_days`, `remove_below_c` plays no part in the margin of a tapered target or of the return check's. Before them, `fly_on_days` plays none, even in the margin that an engine needs when a package has it back.
- **The return check.** A visit that it adds ends by the return, and changes the engine's margin, parts or damage. It picks the package by the three numbered rules above, and gives up only if no listed package qualifies. The margin that an engine needs is worked out from the forecast as set out there. The part life that it needs, and checking each engine just once, are only tested.
- **Flying on.** An engine has no usual visit, and can't stop the policy, if it's undamaged, has a flight left on every part, and either has `remove_below_c` of margin or is in the last `fly_on_days`. When the engines are looked over, every other one is rebuilt to the usual target, or else the policy stops. The other rules here cover an engine that flies on too. That the earlier days are flown exactly as without the field is only tested.
- **Stopped policies.** A policy has figures only if every one of its trials finishes, and they count as many trials as were asked for. There are as many entries, with figures or stopped, as the deal has policies. It's only tested that each entry is the right policy's and doesn't depend on the others, that a policy stops only for want of a package, and that the right trial is named.
- **Misses.** A trial is a miss exactly when one of its engines ends the lease short of margin or part life, damaged or in the shop. The logbook's verdict is "MISS" for just those trials, and `reserves` counts them exactly. `compare` finds no misses only if there are none, and its "first trial" is the first that misses. Its counts, in all and by kind of miss, are proved to tally the results that they're given, but passing on every trial's result unchanged is only tested.
- **Luck.** All three commands use the seed that they're given, and no clock or other randomness. An engine's random numbers come from the seed, the trial's number, the engine's place in the list and the spread of wear, whatever the policy. Repairs and waiting as a spare use up none of them. That a flight draws the same under every policy, and that the draws have the right rates, are only tested.
- **Reserve rates.** At a quoted rate, at least the share of trials asked for have no shortfall in that kind of fund, and at any lower rate too few do. The quote is `none` only if no rate that a deal can hold would do. "Trials short" is the exact count at the deal's own rate. A trial is flown the same at any rates, or with none. That opening balances don't change the flying is only tested.
- **Funds.** No fund goes below zero, and its opening balance plus what's paid in equals what's paid out plus what's left. Each recorded bill for a package or new parts is paid or short in its own engine's fund, or else is for damage and isn't claimed. Which of the deal's rates and balances feeds which fund, here and in the quotes, is only tested. So are the amount paid in, the sums over trials, the averages and the years.
- **Spreads.** The least and the most are what their names say. P10, the median and P90 are the lowest figures that at least 10%, 50% and 90% of the trials didn't exceed. Which figures go in is only tested.

The tests have hand-worked cases, and a separate plain model (src/model.tests), which is compared with whole trials on generated deals with mixed routes. Every line of the two reports and of the logbook is compared with the model's too (src/model_report.tests), on a deal whose trials differ widely and miss in every way, and all are also compared on generated deals, including reports in which some policies stop. The model pays into the funds flight by flight, and finds a rate by trying it. It shares the program's library of random numbers, and its reading of the spec. Apart from the model, generated leases with no surprises have to end without a miss if the return check allows for the shop's days, whether or not they fly on. If the last days are the whole lease, `remove_below_c` has to change no visit. Scripts run the built program on the example and on the largest numbers.

Checked at run time: a deal is refused if a number is out of range, a name is unknown, two parts, engines, packages or policies share a name, or a part arrives beyond its limit.
