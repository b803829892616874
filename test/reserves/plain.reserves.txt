1-month lease, 1 engine on the wing and 0 spares. 2 trials of each policy, seed 1.

Rates that cover 90% of trials
policy  per hour  per flight  average per hour  average per flight  return misses
plain         45          55                39                  24              0

Restoration funds, at 40 per hour
policy  paid in  paid out  left  not claimed  shortfall  P90 shortfall  trials short  first trial
plain     2,080     1,900   280            0        100            100             2            1

Parts funds, at 70 per flight
policy  paid in  paid out   left  not claimed  shortfall  P90 shortfall  trials short  first trial
plain     1,820       600  1,270            0          0              0             0            -

All funds by lease year
policy  year  paid in  paid out  shortfall  balance
plain      1    3,900     2,500        100    1,550
