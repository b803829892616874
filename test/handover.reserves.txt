2-month lease, 2 engines on the wing and 0 spares. 2 trials of each policy, seed 1.

Rates that cover 90% of trials
policy   per hour  per flight  average per hour  average per flight  return misses
fixed          25          60                10                  12              0
tapered        25          60                 6                   6              0

Restoration funds, at 15 per hour
policy   paid in  paid out   left  not claimed  shortfall  P90 shortfall  trials short  first trial
fixed      3,000     1,700  1,800            0        300            300             2            1
tapered    3,180     1,000  2,680            0        200            200             2            1

Parts funds, at 10 per flight
policy   paid in  paid out  left  not claimed  shortfall  P90 shortfall  trials short  first trial
fixed      1,000       400   600            0        800            800             2            1
tapered    1,060       100   960            0        500            500             2            1

All funds by lease year
policy   year  paid in  paid out  shortfall  balance
fixed       1    4,000     2,100      1,100    2,400
tapered     1    4,240     1,100        700    3,640
