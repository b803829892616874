Policy plain, trial 1, seed 1

Day 14: engine A goes to the shop (damage)
  target: 0.00 C, and 10 flights left on every part
  package: fan repair, for 200, in 0 days
  margin: 30.00 C to 30.00 C
  blade: out #1 (46 flown, 4 left), in #2 (0 flown, 50 left), bought for 300
  reserves: not claimed
Day 21: engine A goes to the shop (damage)
  target: 0.00 C, and 10 flights left on every part
  package: fan repair, for 200, in 0 days
  margin: 30.00 C to 30.00 C
  reserves: not claimed
Day 28: engine A goes to the shop (damage)
  target: 0.00 C, and 10 flights left on every part
  package: fan repair, for 200, in 0 days
  margin: 30.00 C to 30.00 C
  reserves: not claimed
Day 31: engine A goes to the shop (return check)
  target: 0.00 C, and 0 flights left on every part
  package: fan repair, for 200, in 0 days
  margin: 30.00 C to 30.00 C
  reserves: restoration fund pays 150 of 200, parts fund pays 0 of 0

Return after day 30: conditions met
  engine A, 30.00 C: passes
    blade #2 (3 flown, 47 left)
    reserves left: restoration fund 0, parts fund 0

Flights: 4
Grounded days: 0
Part life thrown away: 4 flights
Total cost: 1,100
