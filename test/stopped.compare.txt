2-month lease, 1 engine on the wing and 0 spares. 2 trials of each policy, seed 1.

Total cost
policy   mean  least    P10  median    P90   most
fine    2,550  2,550  2,550   2,550  2,550  2,550

Trials that miss the return conditions
policy  misses  share  low margin  low part life  damaged  in the shop  first trial
fine         0   0.0%           0              0        0            0            -

Mean cost by kind
policy  packages  new parts  grounding  penalties
fine       2,000        500         50          0

Mean shop visits by cause
policy   all  margin  part limit  damage  return check  engine flights per visit
fine    1.00    0.00        1.00    0.00          0.00                        55

Mean shop visits by package
policy  overhaul
fine        1.00

Grounded days
policy  mean  least  P10  median  P90  most
fine       5      5    5       5    5     5

Part life thrown away
policy  mean flights  P10  P90  mean value
fine               0    0    0           0

Policies with no figures
much too high: no package meets its target in trial 1
too long: no package meets its target in trial 1
