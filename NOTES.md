# Notes

## Open questions
None.

## Rules that must always hold
1. No part ever flies beyond its flight limit.
2. A part's count follows it between engines: each flight adds one, and nothing else changes it.
3. Each visit uses the cheapest listed package that meets the policy's target. At the return check, only the packages that qualify count, as README.md sets out. So a cheaper one can be passed over there for being too slow, for changing nothing, or for being back so soon that it has a higher need to meet.
4. A trial that misses the return conditions is always reported as a miss.
5. The same deal and seed give the same report, and every policy faces the same luck.
6. A visit that the return check adds always ends by the return, and always changes the engine.
7. The check never gives up on an engine while a listed package qualifies, and never uses a dearer one than its rules allow.
8. A policy's figures always cover all of its trials, and don't depend on which other policies are listed.
9. A quoted reserve rate, put in the deal with the same trials and seed, covers the share asked for, and any lower rate doesn't.
10. No fund goes below zero, and no money is made or lost: opening plus paid in equals paid out plus left, and every bill for packages and new parts is paid, short or not claimed.
11. Reserves never change how a lease is flown.
12. Before a policy's `fly_on_days`, a lease is flown exactly as it would be without that field.
13. An engine that flies on is inspected like any other at the return, and if it's short, the trial is a miss.
14. In the last `fly_on_days`, neither the return check's target nor a tapered one depends on `remove_below_c`.

## Other rules
- A lease covers one aircraft, with any number of engines and spares. The spares have to meet the return conditions too.
- A policy's target varies only if it asks, by `taper` or `return_check_days`. A return check's target is what the return needs, whether that's above or below the usual one.
- Part life is thrown away when a part is taken out with flights left and isn't in an engine at the end of the lease. It earns no resale credit.
- A year is 365.25 days. A week's flights are spread evenly over its days, and flights lost to grounding aren't made up.
- Unless it flies on, an engine goes to the shop just before the first flight that it isn't fit for. So one that's damaged on the lease's last flight misses, unless its return check is still to come. From the day of the return check on, it goes without waiting for the day of that flight.
- Margin can go under `remove_below_c`, and under zero, on the last flight before a visit. An engine that flies on has no floor to its margin.
- Whether an engine flies on goes by the day on which its visit would start. So one that the return check sends early, just before the last days, still goes.
- The logbook says only once that an engine flies on, even if it has a visit and then falls due again. A tapered visit in the last days can leave an engine under `remove_below_c`, and the logbook doesn't say that it flies on until it's back from the shop.
- A spare is fitted at once and for free, first listed first, and stays on until it needs a visit itself. The shop takes any number of engines at a time.
- A day is grounded if it ends with the aircraft short of an engine, whether or not it had flights.
- Of packages with the same price, the quickest is used, and then the first listed. No package lowers a margin.
- A part from the shelf is free. A spare part that was never fitted isn't thrown away. Wasted life is valued at its share of a new part's price.
- An engine's pace of wear is drawn evenly from the spread, once for each trial, and a visit doesn't change it.
- A tapered target counts every remaining flight, even those during the visit. Once no flight is left, an engine needs just the return conditions, with no cushion.
- The return check looks at each engine once, and waits for one that's in the shop. One that isn't fit for its next flight has its usual visit first, unless it flies on. The check can be as late as the return itself, which the logbook numbers as the day after the lease's last. One that gets no visit from the check is still under the policy's usual rules.
- At the return check, any change, however slight, lets a package count. So one that adds under a degree can get an engine through by keeping it from flying, and it's chosen by its listed price, whatever the grounded days cost.
- Costs aren't discounted or escalated. An unfit engine's visit that runs past the end of the lease is paid in full, but only days within the lease count as grounded.
- If output is lost, the stopped policies' messages still go to standard error, before the one that says so.
- A trial that misses in several ways counts under each, so those columns can add up to more than the misses.
- "Engine flights per visit" counts an engine's flights only while it's on the wing.
- The share of misses is rounded up, and an engine's margin in the logbook down, so that neither hides a miss. A target's margin is rounded up.
- For reserves, a flight takes its route's `hours` to the nearest minute, halves up. A restoration fund's earnings since delivery are rounded down to a whole unit, so fractions carry over.
- A visit's claim can draw on every flight before it, including those earlier on the same day.
- Only the cause that the logbook gives decides whether a visit is claimed. So one for damage claims nothing even if a part was due too, and one by the return check is claimed even if it mends damage.
- Lease year N ends after day 365.25 × N, rounded down, as the logbook numbers days. The last year may be short, and includes the day of the return. A visit belongs to the year in which it starts.
- If the least reserve rate is more than a deal can hold, which is 9,223,372,036,854,775,807, the quote is `none`.
- Each mean in the reserves report is rounded by itself, so the printed figures may not add up exactly.
- To keep the arithmetic exact and the memory bounded, a lease is at most 100 years, a flight 0.1 to 24 hours, a severity at most 100, a margin or a wear rate at most 1,000, a count at most a billion flights, a wait at most a million days, and a run at most a million trials. Margins have at most nine decimal places, and the routes have to fit in a week's 168 hours.
