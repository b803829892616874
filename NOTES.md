# Notes

## Open questions
None.

## Rules that must always hold
1. No part ever flies beyond its flight limit.
2. A part's count follows it between engines: each flight adds one, and nothing else changes it.
3. Each visit uses the cheapest listed package that meets its target. At the return check, only the packages that qualify count, as README.md sets out. The check never gives up on an engine while one does, and its visit always ends by the return and changes the engine.
4. A trial that misses the return conditions is always reported as a miss, whether or not an engine flew on.
5. The same deal and seed give the same report. Every policy faces the same luck, and its figures cover all of its trials, whichever other policies are listed.
6. `fly_on_days` changes nothing before the last days. In them, neither the return check's target nor a tapered one depends on `remove_below_c`.
7. Reserves never change how a lease is flown, so a quoted rate can be put in the deal. With the same trials and seed, it covers the share asked for, and any lower rate doesn't.
8. No fund goes below zero, and no money is made or lost: opening plus paid in equals paid out plus left, and every bill for packages and new parts is paid, short or not claimed.

## Other rules

### Flying
- A year is 365.25 days. A week's flights are spread evenly over its days, and flights lost to grounding aren't made up.
- An engine's pace of wear is drawn evenly from the spread, once for each trial, and a visit doesn't change it.
- A spare is fitted at once and for free, first listed first, and stays on until it needs a visit itself. It has to meet the return conditions too.
- A day is grounded if it ends with the aircraft short of an engine, whether or not it had flights.

### Shop visits
- Unless it flies on, an engine goes to the shop just before the first flight that it isn't fit for, so its margin can go under `remove_below_c`, and under zero, on the flight before. One that's damaged on the lease's last flight misses, unless its return check is still to come.
- The shop takes any number of engines at a time.
- Of packages with the same price, the quickest is used, and then the first listed. No package lowers a margin.
- A tapered target counts every remaining flight, even those during the visit.

### The return check and flying on
- From the day of the return check on, an engine that isn't fit for its next flight has its usual visit at once, and before any check that it's still to have. Whether it flies on instead goes by that day, and not by the day of the flight.
- The check can be as late as the return itself, which the logbook numbers as the day after the lease's last.
- The check's target can be above or below the usual one. It chooses a package by its listed price, whatever the grounded days cost, even one that only gets the engine through by keeping it from flying.
- A tapered visit in the last days can leave an engine under `remove_below_c`. The logbook doesn't say that it flies on until it's back from the shop.

### Costs and figures
- Costs aren't discounted or escalated. A usual visit that runs past the end of the lease is paid in full, but only days within the lease count as grounded.
- A part from the shelf is free. Part life is thrown away when a part is taken out with flights left and isn't in an engine at the end of the lease, so a spare part that was never fitted doesn't count. It's valued at its share of a new part's price, and earns no resale credit.
- A trial that misses in several ways counts under each, so those columns can add up to more than the misses.
- "Engine flights per visit" counts an engine's flights only while it's on the wing.
- The share of misses is rounded up, and an engine's margin in the logbook down, so that neither hides a miss. A target's margin is rounded up. Each mean is rounded by itself, so the printed figures may not add up exactly.
- If output is lost, the stopped policies' messages still go to standard error, before the one that says so.

### Reserves
- A flight takes its route's `hours` to the nearest minute, halves up. A restoration fund's earnings since delivery are rounded down to a whole unit, so fractions carry over.
- A visit's claim can draw on every flight before it, including those earlier on the same day.
- Only the cause that the logbook gives decides whether a visit is claimed. So one for damage claims nothing even if a part was due too, and one by the return check is claimed even if it mends damage.
- Lease year N ends after day 365.25 × N, rounded down, as the logbook numbers days. The last year may be short, and includes the day of the return. A visit belongs to the year in which it starts.
- If the least rate is more than a deal can hold, which is 9,223,372,036,854,775,807, the quote is `none`.

### Limits
- To keep the arithmetic exact and the memory bounded, a lease is at most 100 years, a flight 0.1 to 24 hours, a severity at most 100, a margin or a wear rate at most 1,000, a count at most a billion flights, a wait at most a million days, and a run at most a million trials. Margins have at most nine decimal places, and the routes have to fit in a week's 168 hours.
