1-month lease, 1 engine on the wing and 0 spares. 1,000 trials of each policy, seed 1.

Rates that cover 90% of trials
policy  per hour  per flight  average per hour  average per flight  return misses
plain       none           0                 -                   -          1,000

Restoration funds, at 0 per hour
policy  paid in  paid out  left  not claimed  shortfall  P90 shortfall  trials short  first trial
plain         0       150     0            0         50             50         1,000            1

Parts funds, at 0 per flight
policy  paid in  paid out  left  not claimed  shortfall  P90 shortfall  trials short  first trial
plain         0       300     0            0          0              0             0            -

All funds by lease year
policy  year  paid in  paid out  shortfall  balance
plain      1        0       450         50        0
