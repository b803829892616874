# Reviews

## 2027-01-08, at 10a0bec
**No bug found in the program.** README.md misstated the return check's target, which is the first case below.

### What I tried
- 20,000 small deals with no chance in them, against a new model in exact fractions, written for this review after reading the code. They mixed spares, shelved parts, spent parts, thin schedules, zero-day packages, tapering, return checks, flying on and reserves. Every logbook and every stop matched.
- 1,200 deals with chance. The spreads, misses, funds and yearly payouts in `compare` and `reserves` matched their own logbooks. Each quote, put back in the deal, covered its share, and one less didn't. Visits before the `fly_on_days` were unchanged.
- Luck: damage came at its rate, and no run of draws repeated across 540 engines, trials and seeds. One core and four printed the same report.
- Input: each edge and wrong type of `fly_on_days`, misspelt and repeated fields, files cut short, doubled or in other encodings, odd names, a link, a pipe, and a full disk for output.
- Size: a 100-year lease takes 6 s, and 25 years with 8 engines of 35 parts takes 25 s to 30 s. Time climbs steeply only with thousands of part changes in a trial: ten parts that each last 20 flights take 39 s.

### For the owner to decide
Each of these is deliberate, but could misprice a deal. The small deal is the first case of the ticket "Fly on through the last days": 30 days, a flight a day that takes 1 C, one engine at 24 C, `remove_below_c` 5, a return margin of 3, and a 15-day package to 40 C for 1,000.

1. **The return check aims for `remove_below_c`, even for an engine that would fly on.** It uses the higher of that and the return's margin. The ticket keeps the check's rules, and its cases agree, but the reason for the higher figure is gone once an engine can't come off for margin. Should the check aim for just the return's margin then?
   - It pays for a needless visit. With the engine at 34 C and `fly_on_days` 20, it passes at 4 C and costs 0. Add `return_check_days` 20, and it's rebuilt on day 11, for 1,150 with the grounding.
   - It gives up on an engine that it could save. With a 2-day wash to 7 C for 100, `fly_on_days` 10 and `return_check_days` 5, the logbook says "no package would have it ready", and the trial misses. With `remove_below_c` at 3, the same engine is washed on the same day, and passes at 4 C.
2. **A spent part still starts a long visit in the last days** (the open question in NOTES.md). In the example, "light" with `fly_on_days` 90 does so in 31 of 1,000 trials. Trial 25 starts an 85-day overhaul on day 4,346 of 4,383, pays 5,150,000 with its parts, and misses. Such a visit can also stop the policy. A spare goes too, though it may never be needed: in the small deal, with the engine at 60 C, `fly_on_days` 30 and no part life asked at the return, a spare at 10 C with a spent disk costs 1,600 and never flies. Should a spare wait, or such a visit have a lower target?
3. **The return check rebuilds a spare for flights that it won't make** (README.md gives this limit). In the small deal, with the engine at 60 C and a spare at 10 C, both pass at no cost. With `return_check_days` 20, the spare is rebuilt for 1,000 and never flies.
4. **The return check ignores the cost of grounding** (NOTES.md gives this rule). In the small deal, take an engine at 30 C, `return_check_days` 20, grounded days at 1,000, and one 20-day package to 20.01 C for 1. The check grounds the aircraft to the end, for 20,001, to avoid a penalty of 500.
