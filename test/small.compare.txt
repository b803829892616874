4-month lease, 2 engines on the wing and 0 spares. 2 trials of each policy, seed 1.

Total cost
policy     mean   least     P10  median     P90    most
fixed    11,987  11,987  11,987  11,987  11,987  11,987
tapered  11,617  11,617  11,617  11,617  11,617  11,617

Trials that miss the return conditions
policy   misses   share  low margin  low part life  damaged  in the shop  first trial
fixed         2  100.0%           0              2        0            0            1
tapered       2  100.0%           0              0        0            2            1

Mean cost by kind
policy   packages  new parts  grounding  penalties
fixed       1,800     10,000        180          7
tapered     1,500     10,000        110          7

Mean shop visits by cause
policy    all  margin  part limit  damage  return check  engine flights per visit
fixed    2.00    1.00        1.00    0.00          0.00                       103
tapered  3.00    1.00        2.00    0.00          0.00                        73

Mean shop visits by package
policy   full  core
fixed    2.00  0.00
tapered  0.00  3.00

Grounded days
policy   mean  least  P10  median  P90  most
fixed      18     18   18      18   18    18
tapered    11     11   11      11   11    11

Part life thrown away
policy   mean flights  P10  P90  mean value
fixed              70   70   70       3,500
tapered             0    0    0           0
