26-month lease, 1 engine on the wing and 1 spare. 3 trials of each policy, seed 7.

Rates that cover 100% of trials
policy   per hour  per flight  average per hour  average per flight  return misses
light          17          40                15                  12              3
checked        17          40                20                  12              0

Restoration funds, at 13 per hour
policy   paid in  paid out   left  not claimed  shortfall  P90 shortfall  trials short  first trial
light      4,087     4,195  2,392            0        305            305             3            1
checked    4,087     5,695    892            0        305            305             3            1

Parts funds, at 11 per flight
policy   paid in  paid out   left  not claimed  shortfall  P90 shortfall  trials short  first trial
light      3,729     2,550  1,479            0      1,450          1,450             3            1
checked    3,729     2,550  1,479            0      1,450          1,450             3            1

All funds by lease year
policy   year  paid in  paid out  shortfall  balance
light       1    3,597     3,245      1,755    3,152
light       2    3,597     3,500          0    3,249
light       3      622         0          0    3,871
checked     1    3,597     3,245      1,755    3,152
checked     2    3,597     3,500          0    3,249
checked     3      622     1,500          0    2,371

Policies with no figures
impossible: no package meets its target in trial 1
