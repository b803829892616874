# Reviews

## 2027-01-08, at 10a0bec
**No bug found in the program.** README.md misstated the return check's target, which is the first case below.

### What I tried
- 20,000 small deals with no chance in them, against a new model in exact fractions, written for this review after reading the code. They mixed spares, shelved parts, spent parts, thin schedules, zero-day packages, tapering, return checks, flying on and reserves. Every logbook and every stop matched.
- 1,200 deals with chance. The spreads, misses, funds and yearly payouts in `compare` and `reserves` matched their own logbooks. Each quote, put back in the deal, covered its share, and one less didn't. Visits before the `fly_on_days` were unchanged.
- Luck: damage came at its rate, and no run of draws repeated across 540 engines, trials and seeds. One core and four printed the same report.
- Input: each edge and wrong type of `fly_on_days`, misspelt and repeated fields, files cut short, doubled or in other encodings, odd names, a link, a pipe, and a full disk for output.
- Size: a 100-year lease takes 6 s, and 25 years with 8 engines of 35 parts takes 25 s to 30 s. Time climbs steeply only with thousands of part changes in a trial: ten parts that each last 20 flights take 39 s.

### For the owner to decide
Each of these is deliberate, but could misprice a deal. The small deal is the first case of the ticket "Fly on through the last days": 30 days, a flight a day that takes 1 C, one engine at 24 C, `remove_below_c` 5, a return margin of 3, and a 15-day package to 40 C for 1,000.

1. **The return check aims for `remove_below_c`, even for an engine that would fly on.** It uses the higher of that and the return's margin. The ticket keeps the check's rules, and its cases agree, but the reason for the higher figure is gone once an engine can't come off for margin. Should the check aim for just the return's margin then?
   - It pays for a needless visit. With the engine at 34 C and `fly_on_days` 20, it passes at 4 C and costs 0. Add `return_check_days` 20, and it's rebuilt on day 11, for 1,150 with the grounding.
   - It gives up on an engine that it could save. With a 2-day wash to 7 C for 100, `fly_on_days` 10 and `return_check_days` 5, the logbook says "no package would have it ready", and the trial misses. With `remove_below_c` at 3, the same engine is washed on the same day, and passes at 4 C.
2. **A spent part still starts a long visit in the last days** (the open question in NOTES.md). In the example, "light" with `fly_on_days` 90 does so in 31 of 1,000 trials. Trial 25 starts an 85-day overhaul on day 4,346 of 4,383, pays 5,150,000 with its parts, and misses. Such a visit can also stop the policy. A spare goes too, though it may never be needed: in the small deal, with the engine at 60 C, `fly_on_days` 30 and no part life asked at the return, a spare at 10 C with a spent disk costs 1,600 and never flies. Should a spare wait, or such a visit have a lower target?
3. **The return check rebuilds a spare for flights that it won't make** (README.md gives this limit). In the small deal, with the engine at 60 C and a spare at 10 C, both pass at no cost. With `return_check_days` 20, the spare is rebuilt for 1,000 and never flies.
4. **The return check ignores the cost of grounding** (NOTES.md gives this rule). In the small deal, take an engine at 30 C, `return_check_days` 20, grounded days at 1,000, and one 20-day package to 20.01 C for 1. The check grounds the aircraft to the end, for 20,001, to avoid a penalty of 500.

## 2027-01-08, at 2b2d6e8
**No bug found.** This review looked where the one above didn't.

### What I tried
- Chance, exactly. I wrote a model after reading the code, with its own copy of the random numbers, so that it flies the same wear and damage. Every figure in all the tables of `compare` and `reserves` matched, including wasted life, bills by kind, visits by cause and package, and the averages. So did each stop's trial, day and engine. That covered:
  - the example, with all 1,000 trials of each policy
  - 3,000 generated deals with three policies each, huge prices, and the least and greatest seeds. 1,272 policies stopped, 62 of them after their first trial
  - 100 deals with 4,095 to 8,193 trials, around the size of the batches in `reserves`
- Options: their edges, odd spellings of numbers, repeats, and those of another command.
- Deals: exponents, quoted numbers, NaN, -0, null, a part named twice, deep nesting, and policy names with escapes, accents or a leading dash. Also a stopped policy with output full or closed.
- Size: a million trials of a one-month deal take 1 s and 400 MB. On the example, 100,000 trials of one policy take 36 s. 2,000 policies (10 trials), 200 engines (100 trials), 5,000 shelved parts, 1,000 packages and 1,400 routes each take under 15 s.

### For the owner to decide
These follow README.md and NOTES.md, but could misprice a deal. Each uses the example with the default options, except the last. The four cases above are still open.

5. **One worn spare with an empty fund sets the quote for every engine, and the report doesn't say which engine did.** Add `{"name": "S", "margin_c": 16, "flown": 0}`. The quote for "heavy" goes from 125 per hour to 796, though the average is 88. With that spare at 4 C, it's rebuilt before it has flown, and every policy's quote per hour is `none`. Should the report name the engine, or the opening balance that it lacks?
6. **An earlier return check can cause far more misses.** It looks only once, so later wear or damage goes unchecked, and so does an engine that it gave up on. "tapered" misses 10 trials with `return_check_days` 120, 21 with 365, and 78 with 730. "medium" misses 7 with 120, and 806 with 5,000. README.md says only how many days are too few. Should the check look again, or README.md warn of this?
7. **A visit for damage claims nothing, even for the wear that it makes good.** It rebuilds to the full target, so in trial 5 of "heavy", damage on day 1,233 brings an overhaul and three new parts, for 6,400,000. The damage alone needs a package of at most 1,300,000. On average, 4,596,650 of that policy's 17,141,600 for packages and parts isn't claimed. Its average per flight is 157, against 174 with no damage at all. Should the rest of such a bill be claimed?
8. **A free part on the shelf can make a lease dearer.** The part with the least life to spare is always fitted, even if that brings on another visit. With the example's shelved disk at 15,900 flown, "light" has a mean cost of 22,327,524, against 21,449,402 with an empty shelf. Should a policy be able to pass over such a part?
9. **A usual visit ignores the date of the return, even on the day of the return check.** In the small deal above, with no `fly_on_days` and `return_check_days` 10, add a 2-day package to 40 C for 1,001. On day 21 the engine takes the 15-day package to save 1, and misses in the shop, for 1,600 in all. With the check a day earlier, it takes the quick one and passes, for 1,021. SPEC.md asks for the cheapest package, so changing this would change the spec.
