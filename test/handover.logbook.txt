Policy tapered, trial 1, seed 1

Day 11: engine A goes to the shop (margin)
  target: 55.00 C, and 60 flights left on every part
  package: restore, for 1,000, in 5 days
  margin: 4.00 C to 70.00 C
  disk: out #2 (50 flown, 50 left), in #5 (0 flown, 100 left), bought for 600
Day 36: engine B goes to the shop (part limit)
  target: 30.00 C, and 35 flights left on every part
  package: swap, for 200, in 2 days
  margin: 60.00 C to 60.00 C
  disk: out #4 (100 flown, 0 left), in #2 (50 flown, 50 left), from the shelf

Return after day 60: conditions met
  engine A, 27.00 C: passes
    hub #1 (93 flown, 407 left)
    disk #5 (43 flown, 57 left)
  engine B, 37.00 C: passes
    hub #3 (53 flown, 447 left)
    disk #2 (73 flown, 27 left)

Flights: 53
Grounded days: 7
Part life thrown away: 0 flights
Total cost: 1,870
