{
  "lease_months": 1,
  "engines_on_wing": 1,
  "grounded_day_cost": 10,
  "routes": [{"name": "hop", "flights_per_week": 7, "hours": 2}],
  "wear": {"c_per_1000_flights": 1000},
  "modules": ["core"],
  "parts": [{"name": "disk", "module": "core", "flight_limit": 100, "price": 600}],
  "engines": [{"name": "A", "margin_c": 9, "flown": 85, "restoration_fund": 100, "parts_fund": 50}],
  "packages": [
    {"name": "restore", "price": 1000, "days": 2, "restores_margin_to_c": 14, "opens": ["core"]}
  ],
  "return_conditions": {"margin_c": 0, "part_flights": 0},
  "reserves": {"per_hour": 40, "per_flight": 70},
  "policies": [{"name": "plain", "target_margin_c": 10, "target_part_flights": 20}]
}
