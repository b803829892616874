{
  "lease_months": 1,
  "engines_on_wing": 1,
  "routes": [{"name": "hop", "flights_per_week": 7, "hours": 1}],
  "wear": {"c_per_1000_flights": 0},
  "modules": ["core"],
  "parts": [{"name": "disk", "module": "core", "flight_limit": 50, "price": 300}],
  "engines": [
    {"name": "A", "margin_c": 30, "flown": 50, "restoration_fund": 150, "parts_fund": 300}
  ],
  "packages": [{"name": "slow", "price": 200, "days": 45, "opens": ["core"]}],
  "return_conditions": {"margin_c": 0, "part_flights": 0, "penalty_per_engine": 5000},
  "policies": [{"name": "plain", "target_margin_c": 0, "target_part_flights": 10}]
}
