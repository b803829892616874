# Leased Engine Shop Visits

Ages an aircraft's engines flight by flight through a proposed lease, many times over, and compares repair policies by cost spread, missed returns, shop visits, grounded days and part life thrown away.

    stet build
    tmp/main compare examples/narrowbody.json --trials 1000 --seed 1
    tmp/main logbook examples/narrowbody.json --policy tapered --trial 204

`compare` prints seven tables, in about a second for this example, whose figures are invented. The first is:

    Total cost
    policy         mean       least         P10      median         P90        most
    light    20,807,844  17,320,000  19,160,000  19,950,000  23,480,000  30,170,000
    medium   20,425,576  15,890,000  15,940,000  20,210,000  24,050,000  30,574,000
    heavy    19,968,940  15,650,000  15,740,000  17,580,000  26,430,000  38,170,000
    tapered  17,441,458  13,740,000  15,740,000  17,510,000  20,060,000  28,560,000

P90 is the cost that 90% of the trials didn't exceed. `logbook` replays any one of those trials, with each visit, each part that moved, and the inspection at return.

The exit code is 0 for a report, even one with misses, 1 if no package meets a policy's target, 2 for bad input, and 3 if output was lost.

## The deal
A deal is one JSON file. Start from [the example](examples/narrowbody.json). A field with a default in brackets may be left out. Fields that end in `_c` are degrees Celsius of temperature margin, and prices are whole units of any one currency.

| Field | What it gives |
|-|-|
| `lease_months` | The length of the lease |
| `engines_on_wing` (2) | How many engines the aircraft needs |
| `grounded_day_cost` (0) | The cost of a day without them |
| `routes` | Each has a `name`, `flights_per_week`, `hours` per flight and `severity` (1), which multiplies its wear |
| `wear` | The margin lost: `c_per_1000_flights` plus `c_per_1000_hours` (0). In each trial, each engine wears up to `spread_percent` (0) faster or slower |
| `modules` | The names of the sections of an engine that a shop can open |
| `parts` | The life-limited parts that every engine holds: `name`, `module`, `flight_limit` and `price` when new |
| `damage` (none) | Surprises: `name`, the rate `per_1000_flights` of one engine, `margin_loss_c` (0), and a `module` (none) that has to be opened before the engine flies again |
| `engines` | As delivered: `name`, `margin_c`, and the flights `flown` by its parts, with exceptions in `flown_by_part` (none). Those beyond `engines_on_wing` are spares |
| `spare_parts` (none) | Parts on the shelf at delivery: `part` and `flown` |
| `packages` | `name`, `price` without new parts, `days` in the shop, `restores_margin_to_c` (no change), and the modules that it `opens` (none) |
| `return_conditions` | The `margin_c` that every engine needs, the `part_flights` left on every part, and a `penalty_per_engine` (0) that misses |
| `policies` | Each has a `name`, and the fields below |

| Policy field | What it gives |
|-|-|
| `remove_below_c` (0) | An engine comes off under this margin. It also comes off for damage, or when a part has no flights left |
| `target_margin_c`, `target_part_flights` | The least margin, and flights left on every part, with which it leaves the shop |
| `taper` (false) | Lowers that target to what the engine needs to finish the lease and be returned |
| `return_check_days` (none) | This long before the return, an engine that's forecast to miss is rebuilt to what the return needs. Allow for the package's days |
| `cushion_c` (0) | Extra margin in those two forecasts, which assume the usual wear and no damage |

A package meets a target if it leaves enough margin, and opens every module that's damaged or holds a part with too little life. Such a part goes on the shelf with its count. It gives way to the shelved part that has the least life to spare, or else to a new one.

## What's proved, and what's tested
Proved, for every input:
- No part ever flies beyond its flight limit.
- When an engine flies, each of its parts' counts goes up by one. A shop visit moves parts between the engine and the shelf without losing one, copying one or changing a count.
- A visit uses the cheapest listed package that meets the target that it's given, and the engine leaves meeting that target. It's refused only if no package meets it.
- A trial is a miss exactly when one of its engines ends the lease short of margin or part life, damaged or in the shop, and the count of misses leaves none out.

Only tested: which engines fly and when they come off, which target a policy sets, and the costs, grounded days and wasted life, all by hand-worked cases and against a separate plain model. Also only tested are the lease's length in days, the timetable, the random draws, that a seed repeats and gives every policy the same luck, the percentiles and the printed text.

Checked at run time: a deal is refused if a number is out of range, a name is unknown or repeated, or a part arrives beyond its limit.
