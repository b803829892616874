Policy tapered, trial 1, seed 1

Day 11: engine A goes to the shop (margin)
  target: 31.10 C, and 80 flights left on every part
  package: core, for 500, in 5 days
  margin: -0.05 C to 60.00 C
  disk: out #2 (30 flown, 70 left), in #5 (0 flown, 100 left), bought for 5,000
Day 106: engine B goes to the shop (part limit)
  target: 21.60 C, and 46 flights left on every part
  package: core, for 500, in 5 days
  margin: 60.00 C to 60.00 C
  disk: out #4 (100 flown, 0 left), in #2 (30 flown, 70 left), from the shelf
Day 121: engine A goes to the shop (part limit)
  target: 20.10 C, and 31 flights left on every part
  package: core, for 500, in 5 days
  margin: 50.00 C to 60.00 C
  disk: out #5 (100 flown, 0 left), in #6 (0 flown, 100 left), bought for 5,000

Return after day 121: MISS
  engine A, 60.00 C: in the shop
    hub #1 (130 flown, 70 left)
    disk #6 (0 flown, 100 left)
  engine B, 59.00 C: passes
    hub #3 (110 flown, 90 left)
    disk #2 (40 flown, 60 left)

Flights: 110
Grounded days: 11
Part life thrown away: 0 flights
Total cost: 11,617
