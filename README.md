# Leased Engine Shop Visits

This program is for the team at an aircraft lessor that prices a lease. Before they agree to a deal, they need to know how often the engines will come off the wing, what that will cost, and whether the engines will come back in the agreed condition. The program ages one aircraft's engines flight by flight through the proposed lease, many times over, and compares ways of repairing them. It also prices the maintenance reserves that pay for the repairs.

- An engine's **temperature margin** is its spare tolerance for heat, in degrees Celsius. Every flight wears a little of it away.
- A **life-limited part** has to retire after a set number of flights. Its count follows it from one engine to another.
- In a **shop visit**, an engine comes off the wing to be repaired. It gets one of the deal's **packages**, each of which has a price and takes some days. If no spare engine is ready, the aircraft is grounded meanwhile.
- A **policy** says when an engine comes off, and its **target** is the least margin and part life with which the engine leaves the shop.
- A **trial** is one run through the lease, with its own luck in wear and surprise damage. It's a **miss** if any engine fails the **return conditions** at the end.
- **Reserves** are what the lessee pays for each hour and each flight, toward future visits.

## From a deal to a price
[The example](examples/narrowbody.json) is a twelve-year lease with two engines and four policies. Its figures are invented. From the top of the project, build the program:

    stet build

### 1. Compare the policies

    tmp/main compare examples/narrowbody.json --trials 1000 --seed 1

This prints seven tables, in about a second. They compare the policies by cost, misses, shop visits, grounded days and part life thrown away. The first is:

    Total cost
    policy         mean       least         P10      median         P90        most
    light    20,807,844  17,320,000  19,160,000  19,950,000  23,480,000  30,170,000
    medium   20,425,576  15,890,000  15,940,000  20,210,000  24,050,000  30,574,000
    heavy    19,968,940  15,650,000  15,740,000  17,580,000  26,430,000  38,170,000
    tapered  17,441,458  13,740,000  15,740,000  17,510,000  20,060,000  28,560,000

P90 is the cost that 90% of the trials didn't exceed. Here "tapered" is the cheapest on average. The same seed always gives the same trials, and every policy faces the same luck.

### 2. Find a trial that misses
The second table counts the misses, and gives the number of each policy's first:

    Trials that miss the return conditions
    policy   misses  share  low margin  low part life  damaged  in the shop  first trial
    light       997  99.7%         148            997        0           50            1
    medium        7   0.7%           0              0        0            7           78
    heavy        16   1.6%           4              0        0           12           89
    tapered      10   1.0%           4              0        0            6          204

So "tapered" misses 10 times, first in trial 204.

### 3. Read its logbook

    tmp/main logbook examples/narrowbody.json --policy tapered --trial 204 --seed 1

This replays that trial, with each visit, each part that moved, and the inspection at the return:

    Policy tapered, trial 204, seed 1

    Day 1751: engine 802 goes to the shop (part limit)
      target: 84.11 C, and 15,788 flights left on every part
      package: overhaul, for 3,300,000, in 85 days
      margin: 26.13 C to 95.00 C
      compressor spool: out #8 (12,500 flown, 7,500 left), in #12 (0 flown, 20,000 left), bought for 1,100,000
      high turbine disk: out #9 (20,000 flown, 0 left), in #13 (0 flown, 20,000 left), bought for 950,000
      low turbine rotor: out #10 (12,500 flown, 12,500 left), in #14 (0 flown, 25,000 left), bought for 1,050,000
      reserves: restoration fund pays 2,760,000 of 3,300,000, parts fund pays 2,970,000 of 3,100,000
    Day 2125: engine 801 goes to the shop (margin)
      target: 74.57 C, and 13,971 flights left on every part
      package: overhaul, for 3,300,000, in 85 days
      margin: 4.99 C to 95.00 C
      fan disk: out #1 (18,905 flown, 11,095 left), in #15 (0 flown, 30,000 left), bought for 420,000
      booster spool: out #2 (18,905 flown, 11,095 left), in #16 (0 flown, 30,000 left), bought for 480,000
      compressor spool: out #3 (18,905 flown, 1,095 left), in #17 (0 flown, 20,000 left), bought for 1,100,000
      high turbine disk: out #4 (18,905 flown, 1,095 left), in #18 (0 flown, 20,000 left), bought for 950,000
      low turbine rotor: out #5 (18,905 flown, 6,095 left), in #19 (0 flown, 25,000 left), bought for 1,050,000
      reserves: restoration fund pays 3,300,000 of 3,300,000, parts fund pays 3,779,100 of 4,000,000
    Day 4340: engine 801 goes to the shop (damage)
      target: 18.12 C, and 3,211 flights left on every part
      package: core repair, for 1,300,000, in 45 days
      margin: 29.75 C to 50.00 C
      reserves: not claimed

    Return after day 4383: MISS
      engine 801, 50.00 C: in the shop
        fan disk #15 (10,348 flown, 19,652 left)
        booster spool #16 (10,348 flown, 19,652 left)
        compressor spool #17 (10,348 flown, 9,652 left)
        high turbine disk #18 (10,348 flown, 9,652 left)
        low turbine rotor #19 (10,348 flown, 14,652 left)
        reserves left: restoration fund 3,246,720, parts fund 2,276,560
      engine 802, 22.57 C: passes
        fan disk #6 (24,253 flown, 5,747 left)
        booster spool #7 (24,253 flown, 5,747 left)
        compressor spool #12 (11,753 flown, 8,247 left)
        high turbine disk #13 (11,753 flown, 8,247 left)
        low turbine rotor #14 (11,753 flown, 13,247 left)
        reserves left: restoration fund 2,986,720, parts fund 2,585,660

    Flights: 20,253
    Grounded days: 214
    Part life thrown away: 50,475 flights
    Total cost: 21,068,000

Engine 801 was damaged too late for a 45-day repair, so it was still in the shop when the lease ended.

### 4. Price the reserves

    tmp/main reserves examples/narrowbody.json --trials 1000 --seed 1 --cover 90

This prints four tables, which [Reserves](#reserves) explains. The first is:

    Rates that cover 90% of trials
    policy   per hour  per flight  average per hour  average per flight  return misses
    light          65          94                57                 103            997
    medium        105         184                81                 155              7
    heavy         125         314                61                 157             16
    tapered       125         314                61                 144             10

Under "tapered", 125 per hour is enough for the claims for packages in at least 90% of the trials, and 314 per flight is enough for those for new parts. Both allow for the funds' opening balances. Here "light" is cheap because it nearly always misses the return.

### If a policy stops
If an engine has to come off and no package meets its policy's target, even in one trial, that policy stops. `compare` and `reserves` then report the others, and end with the list "Policies with no figures", which gives each one's first such trial. Standard error says what was needed. If every policy stops, or the trial that `logbook` replays does, nothing else is printed.

The exit code is 0 for a report, even one with misses, 1 if a policy stopped, 2 for bad input, and 3 if output was lost. A deal is refused as bad input if a number is out of range, a name is unknown, two parts, engines, packages or policies share a name, or a part arrives beyond its limit.

## The deal
A deal is one JSON file. Start from [the example](examples/narrowbody.json). A field with a default in brackets may be left out. Fields that end in `_c` are degrees Celsius of temperature margin, and prices are whole units of any one currency.

| Field | What it gives |
|-|-|
| `lease_months` | The length of the lease |
| `engines_on_wing` (2) | How many engines the aircraft needs |
| `grounded_day_cost` (0) | The cost of a day without them |
| `routes` | Each has a `name`, `flights_per_week`, `hours` per flight and `severity` (1), which multiplies its wear |
| `wear` | The margin lost: `c_per_1000_flights` plus `c_per_1000_hours` (0). In each trial, each engine wears up to `spread_percent` (0) faster or slower |
| `modules` | The names of the sections of an engine that a shop can open |
| `parts` | The life-limited parts that every engine holds: `name`, `module`, `flight_limit` and `price` when new |
| `damage` (none) | Surprises: `name`, the rate `per_1000_flights` of one engine, `margin_loss_c` (0), and a `module` (none) that has to be opened before the engine flies again |
| `engines` | As delivered: `name`, `margin_c`, and the flights `flown` by its parts, with exceptions in `flown_by_part` (none). Its funds open with `restoration_fund` (0) and `parts_fund` (0). Those beyond `engines_on_wing` are spares |
| `spare_parts` (none) | Parts on the shelf at delivery: `part` and `flown` |
| `packages` | `name`, `price` without new parts, `days` in the shop, `restores_margin_to_c` (no change), and the modules that it `opens` (none) |
| `return_conditions` | The `margin_c` that every engine needs, the `part_flights` left on every part, and a `penalty_per_engine` (0) that misses |
| `reserves` (none) | What the lessee pays into an engine's funds: `per_hour` (0) and `per_flight` (0) |
| `policies` | Each has a `name`, and the fields below |

| Policy field | What it gives |
|-|-|
| `remove_below_c` (0) | An engine comes off under this margin. It also comes off for damage, or when a part has no flights left |
| `target_margin_c`, `target_part_flights` | The least margin, and flights left on every part, with which it leaves the shop |
| `taper` (false) | Lowers that target to what the engine needs to finish the lease and be returned |
| `return_check_days` (none) | This long before the return, an engine that's forecast to miss is rebuilt to what the return needs. Allow for the package's days, or twice that if the usual target is too low for the return. [Earlier isn't safer](#the-return-check) |
| `cushion_c` (0) | Extra margin in those two forecasts, which assume the usual wear and no damage |
| `fly_on_days` (0) | In this many of the lease's last days, an engine that's under `remove_below_c` stays in service. It's a whole number up to 1,000,000 |

A package meets a target if it leaves enough margin, and opens every module that's damaged or holds a part with too little life. Such a part goes on the shelf with its count. It gives way to the shelved part that has the least life to spare, or else to a new one.

### The return check
A policy with `return_check_days` checks each engine once, that long before the return, or as soon after as the engine is out of the shop. An engine needs a visit if it's damaged or short of today's target. That's the return conditions, plus the forecast for every flight that's left, plus `cushion_c`. If `remove_below_c` is above the return's margin, it takes that margin's place, except in the last `fly_on_days`. Once no flight is left, the target is just the return conditions.

Only packages that have the engine back by the day of the return count.

1. If any of them meets today's target, the cheapest that does is used.
2. Otherwise each is judged by what the engine would need on the day that it's back, and one that would change nothing is left out. Any change counts, however slight. The cheapest that meets its own need is used, and that need is the visit's target.
3. If there's still none, the engine gets no visit and isn't checked again. The logbook says so, and the policy's usual rules still apply to it.

A forecast still counts the flights that an engine will lose as a spare or to grounding. So such an engine can be rebuilt for wear that it never gets, or be given up on though a package would have got it through.

**An earlier return check isn't safer.** It looks at each engine only once, so the more `return_check_days`, the longer that faster wear or damage has to spoil its forecast. In the example, "tapered" misses 10 trials with `return_check_days` 120, and 78 with 730.

### Flying on
With `fly_on_days` at 10 in a 30-day lease, the last days are 21 to 30, as the logbook numbers them. A number beyond the lease's length means the whole lease. Before the last days, a lease is flown exactly as it would be without the field.

In those days, an engine that's due for its margin stays on the wing, or stays a spare, however low that margin falls. It wears, takes damage and earns reserves as usual, and needs no package. The logbook says so once for each engine, where it would first have gone to the shop.

An engine still has its usual visit if a module is damaged, or if a part has no flights left, since no part may fly beyond its limit. That goes for a spare too. The return check takes an engine that's flying on as it finds it, and can still add a visit. At the return, it's inspected like any other.

In the last days, `remove_below_c` plays no part in the return check's target or in a tapered one. The margin needed is the return's, plus the forecast wear, plus `cushion_c`. This goes by the day on which the engine is really checked, or its tapered visit starts, so it covers a check that waited until those days for an engine in the shop.

**A check or visit before the last days still allows for `remove_below_c`, even if its package would end within them.** So an engine can be rebuilt then, or given up on, for margin that it wouldn't have needed. A `fly_on_days` of at least `return_check_days` avoids that for the return check.

## Reserves
Every engine, spares included, has two funds of its own. The restoration fund earns `per_hour` for the time that the engine flies, and pays for its packages. The parts fund earns `per_flight`, and pays for its new parts. A visit claims from them as it starts, unless its cause is damage. A fund pays as much as it holds, and the rest is a shortfall, which later earnings don't repay. Grounding, penalties and shelved parts never touch a fund.

`reserves` flies the same trials as `compare`, and its first table quotes a rate for each kind of fund. A trial is short in a kind of fund if any engine has a shortfall there. Each rate is the least at which `--cover` percent of the trials (1 to 100, default 90) aren't short, or `none` if no rate would do. An average is all the claims, paid or not, for each engine hour or engine flight, rounded up. Neither depends on the deal's own rates, but only the quoted rate allows for the opening balances.

**One engine can set the whole quote,** so give a worn engine or spare its opening balance. Otherwise the rate for every engine has to pay for that one's first visit from the little that it flies beforehand. Add `{"name": "S", "margin_c": 16, "flown": 0}` to the example's engines, and "heavy" goes from 125 per hour to 796. At 4 C it's `none`, since S is rebuilt before it has flown. At 16 C, a `restoration_fund` of 3,300,000 brings the quote back to 125. The report doesn't name the engine, but if the deal has `reserves`, the logbook shows whose fund falls short. In trial 1 with S at 16 C and no balance, its visit has "restoration fund pays 487,740 of 3,300,000".

The next two tables show each kind of fund at the deal's own rate, and the last shows both together by lease year. Their money is summed over the engines and averaged over the trials. If the deal has `reserves`, the logbook shows what the funds pay at each visit, and what's left at the return.

## What's proved
These rules are proved for every deal and seed. They take for granted the jobs in the next section, which are only tested.

- **Flight limits.** No part ever flies beyond its flight limit. Every engine is delivered and returned with one part of each of the deal's kinds.
- **Counts.** A flight adds one to each part on the wing, and to no other. A shop visit never loses a part, copies one or changes a count. At the end of a lease, the counts add up to those delivered plus those flown.
- **Packages.** A usual visit takes the cheapest of the deal's packages that meets its target, and finds one whenever there is one. After any visit the engine meets its target, has gained no margin beyond the package's, and is due back after the package's days.
- **Targets.** A usual visit has the policy's own target, unless the policy tapers. A tapered target is never higher. Where it's lower, it still covers the return conditions and the forecast for the rest of the lease. In the last `fly_on_days`, `remove_below_c` plays no part in the margin of a tapered target or of the return check's. Before them, `fly_on_days` plays none, even in the margin that an engine needs when a package has it back.
- **The return check.** A visit that it adds ends by the return, and changes the engine's margin, parts or damage. It picks the package by [the three numbered rules](#the-return-check), and gives up only if no listed package qualifies. The margin that an engine needs is worked out from the forecast as set out there.
- **Flying on.** An engine has no usual visit, and can't stop the policy, if it's undamaged, has a flight left on every part, and either has `remove_below_c` of margin or is in the last `fly_on_days`. When the engines are looked over, every other one is rebuilt to the usual target, or else the policy stops. The other rules here cover an engine that flies on too.
- **Stopped policies.** A policy has figures only if every one of its trials finishes, and they count as many trials as were asked for. There are as many entries, with figures or stopped, as the deal has policies.
- **Misses.** A trial is a miss exactly when one of its engines ends the lease short of margin or part life, damaged or in the shop. The logbook's verdict is "MISS" for just those trials, and `reserves` counts them exactly. `compare` finds no misses only if there are none, and its "first trial" is the first that misses. Its counts, in all and by kind of miss, tally the results that they're given.
- **Luck.** All three commands use the seed that they're given, and no clock or other randomness. An engine's random numbers come from the seed, the trial's number, the engine's place in the list and the spread of wear, whatever the policy. Repairs and waiting as a spare use up none of them.
- **Reserve rates.** At a quoted rate, at least the share of trials asked for have no shortfall in that kind of fund, and at any lower rate too few do. The quote is `none` only if no rate that a deal can hold would do. "Trials short" is the exact count at the deal's own rate. A trial is flown the same at any rates, or with none.
- **Funds.** No fund goes below zero, and its opening balance plus what's paid in equals what's paid out plus what's left. Each recorded bill for a package or new parts is paid or short in its own engine's fund, or else is for damage and isn't claimed.
- **Spreads.** Of the figures that go into a spread, the least and the most are what their names say. P10, the median and P90 are the lowest figures that at least 10%, 50% and 90% of the trials didn't exceed.

## What's only tested
Everything else is only tested. That includes these jobs:

- **Input and output.** The program reads the deal and the options, finishes without a panic, and prints each figure in its place.
- **Time and wear.** It works out the lease's length in days, the timetable, each flight's wear and the forecasts.
- **The fleet.** It decides which engines fly, and on which day each comes off or has its return check. An engine stays off the wing while it's in the shop.
- **Records and costs.** Every visit is recorded with the right engine, cause, bill, hours and flights. The costs, grounded days and wasted life add up, and the right figures go into each spread.
- **Counts.** A part is delivered with the count that the deal gives, and a visit chooses rightly between a shelved part and a new one.
- **Packages.** A tie on price goes to the quickest package and then to the first listed, at the return check too.
- **The return check.** It asks for the right part life, and checks each engine just once.
- **Flying on.** The days before the last are flown exactly as they would be without `fly_on_days`.
- **Stopped policies.** Each entry is the right policy's, and doesn't depend on the others. A policy stops only for want of a package, and the right trial is named.
- **Misses.** Every trial's result reaches `compare`'s counts unchanged.
- **Luck.** A flight draws the same under every policy, and the draws have the right rates.
- **Reserves.** Each of the deal's rates and balances feeds the right fund, in the books and in the quotes. Opening balances don't change the flying. The amount paid in, the sums over trials, the averages and the years are right.

The tests have hand-worked cases, and a separate plain model (src/model.tests), which is compared with whole trials on generated deals with mixed routes. Every line of the two reports and of the logbook is compared with the model's too (src/model_report.tests). That's done on a deal whose trials differ widely and miss in every way, and on generated deals, including ones in which some policies stop. The model pays into the funds flight by flight, and finds a rate by trying it. It shares the program's library of random numbers, and its reading of the spec.

Apart from the model, generated leases with no surprises have to end without a miss if the return check allows for the shop's days, whether or not they fly on. If the last days are the whole lease, `remove_below_c` has to change no visit. Scripts in test/ run the built program on the largest numbers, and check the commands and figures that this page quotes.

## Working on the code
`stet prove --thorough` checks the proofs, and `stet test --thorough --scripts` runs the tests. [NOTES.md](NOTES.md) has the rules that must always hold, and the finer ones that this page leaves out.

| To change | Look in src/ at |
|-|-|
| The command line, or what a command does | main, commands, results |
| The deal's fields | deal, which names the module of each section |
| A target, flying on or the return check | plan, removal, return_check |
| How a lease is flown and recorded | trial, fleet, shop, record |
| The figures of `compare` | outcome, summary |
| The reserves | fund, ledger, rate, pricing |
| What's printed | compare_report, reserves_report, logbook, report, format |

A module's tests are in the .tests file of the same name. They share the deals and helpers in samples.tests, and the deal generators in generated.tests.
