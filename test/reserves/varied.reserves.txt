18-month lease, 1 engine on the wing and 0 spares. 10 trials of each policy, seed 3.

Rates that cover 75% of trials
policy  per hour  per flight  average per hour  average per flight  return misses
plain         97          65                48                  17              0

Restoration funds, at 80 per hour
policy  paid in  paid out    left  not claimed  shortfall  P90 shortfall  trials short  first trial
plain    60,480    34,656  27,824        5,800      1,344          3,480             4            1

Parts funds, at 50 per flight
policy  paid in  paid out    left  not claimed  shortfall  P90 shortfall  trials short  first trial
plain    25,200     7,340  18,860          900        760          1,950             4            1

All funds by lease year
policy  year  paid in  paid out  shortfall  balance
plain      1   57,494    29,996      2,104   30,498
plain      2   28,186    12,000          0   46,684
