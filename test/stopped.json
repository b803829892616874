{
  "lease_months": 2,
  "engines_on_wing": 1,
  "grounded_day_cost": 10,
  "routes": [{"name": "daily", "flights_per_week": 7, "hours": 1}],
  "wear": {"c_per_1000_flights": 100},
  "modules": ["core"],
  "parts": [{"name": "disk", "module": "core", "flight_limit": 100, "price": 500}],
  "engines": [{"name": "A", "margin_c": 40, "flown": 70}],
  "packages": [
    {"name": "overhaul", "price": 2000, "days": 5, "restores_margin_to_c": 80, "opens": ["core"]}
  ],
  "return_conditions": {"margin_c": 10, "part_flights": 0, "penalty_per_engine": 9000},
  "policies": [
    {"name": "much too high", "target_margin_c": 90, "target_part_flights": 50},
    {"name": "fine", "target_margin_c": 50, "target_part_flights": 50},
    {"name": "too long", "target_margin_c": 50, "target_part_flights": 101}
  ]
}
