expect miss_share(0, 1000) == "0.0%"
expect miss_share(1, 1_000_000) == "0.1%"
expect miss_share(7, 7) == "100.0%"

expect mean(2_469_135, 2) == "1,234,568"
expect fine_mean(7, 3) == "2.33"
expect fine_mean(1, 1000) == "<0.01"
expect fine_mean(0, 1000) == "0.00"
