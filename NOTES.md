# Notes

## Open questions
- **What if no listed package meets a policy's target?** The run stops and says what was needed. A lesser package would break rule 3, and leaving the trial out would skew the figures.
- **Is an engine that's still in the shop when the lease ends a miss?** It is taken to be one, as is an engine with unrepaired damage.
- **Does a lease cover one aircraft?** It is taken to, with any number of engines and spares. The spares have to meet the return conditions too.
- **When is part life "thrown away"?** When a part is taken out with flights left and isn't in an engine at the end of the lease. It earns no resale credit.

## Rules that must always hold
1. No part ever flies beyond its flight limit.
2. A part's count follows it between engines: each flight adds one, and nothing else changes it.
3. Each visit uses the cheapest listed package that meets the policy's target.
4. A trial that misses the return conditions is always reported as a miss.
5. The same deal and seed give the same report, and every policy faces the same luck.
