2-month lease, 2 engines on the wing and 0 spares. 3 trials of each policy, seed 1.

Total cost
policy    mean  least    P10  median    P90   most
fixed    3,300  3,300  3,300   3,300  3,300  3,300
tapered  1,870  1,870  1,870   1,870  1,870  1,870
light    6,870  6,870  6,870   6,870  6,870  6,870

Trials that miss the return conditions
policy   misses   share  low margin  low part life  damaged  in the shop  first trial
fixed         0    0.0%           0              0        0            0            -
tapered       0    0.0%           0              0        0            0            -
light         3  100.0%           0              3        0            0            1

Mean cost by kind
policy   packages  new parts  grounding  penalties
fixed       2,000      1,200        100          0
tapered     1,200        600         70          0
light       1,200        600         70      5,000

Mean shop visits by cause
policy    all  margin  part limit  damage  return check  engine flights per visit
fixed    2.00    1.00        1.00    0.00          0.00                        50
tapered  2.00    1.00        1.00    0.00          0.00                        53
light    2.00    1.00        1.00    0.00          0.00                        53

Mean shop visits by package
policy   swap  restore
fixed    0.00     2.00
tapered  1.00     1.00
light    1.00     1.00

Grounded days
policy   mean  least  P10  median  P90  most
fixed      10     10   10      10   10    10
tapered     7      7    7       7    7     7
light       7      7    7       7    7     7

Part life thrown away
policy   mean flights  P10  P90  mean value
fixed              50   50   50         300
tapered             0    0    0           0
light               0    0    0           0
