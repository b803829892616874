Policy checked, trial 1, seed 1

Day 236: engine A goes to the shop (part limit)
  target: 20.00 C, and 100 flights left on every part
  package: core, for 1,500, in 20 days
  margin: 20.05 C to 30.00 C
  disk: out #1 (250 flown, 0 left), in #5 (100 flown, 150 left), from the shelf
  reserves: restoration fund pays 1,195 of 1,500, parts fund pays 0 of 0
Day 353: engine B goes to the shop (part limit)
  target: 20.00 C, and 100 flights left on every part
  package: core, for 1,500, in 20 days
  margin: 14.95 C to 30.00 C
  disk: out #3 (250 flown, 0 left), in #6 (0 flown, 250 left), bought for 2,000
  reserves: restoration fund pays 1,500 of 1,500, parts fund pays 550 of 2,000
Day 703: engine A goes to the shop (part limit)
  target: 20.00 C, and 100 flights left on every part
  package: core, for 1,500, in 20 days
  margin: 0.00 C to 30.00 C
  disk: out #5 (250 flown, 0 left), in #7 (0 flown, 250 left), bought for 2,000
  reserves: restoration fund pays 1,500 of 1,500, parts fund pays 2,000 of 2,000
Day 742: engine B goes to the shop (return check)
  target: 29.35 C, and 62 flights left on every part
  package: core, for 1,500, in 20 days
  margin: 26.55 C to 30.00 C
  reserves: restoration fund pays 1,500 of 1,500, parts fund pays 0 of 0

Return after day 791: conditions met
  engine A, 25.65 C: passes
    disk #7 (22 flown, 228 left)
    blade #2 (422 flown, 578 left)
    reserves left: restoration fund 564, parts fund 1,292
  engine B, 30.00 C: passes
    disk #6 (17 flown, 233 left)
    blade #4 (267 flown, 733 left)
    reserves left: restoration fund 328, parts fund 187

Flights: 339
Grounded days: 0
Part life thrown away: 0 flights
Total cost: 10,000
