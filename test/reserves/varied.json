{
  "lease_months": 18,
  "engines_on_wing": 1,
  "routes": [{"name": "hop", "flights_per_week": 7, "hours": 1.5}],
  "wear": {"c_per_1000_flights": 200, "spread_percent": 40},
  "modules": ["core", "fan"],
  "parts": [{"name": "disk", "module": "core", "flight_limit": 600, "price": 9000}],
  "damage": [{"name": "bird", "per_1000_flights": 1.5, "module": "fan"}],
  "engines": [
    {"name": "A", "margin_c": 30, "flown": 300, "restoration_fund": 2000, "parts_fund": 1000}
  ],
  "packages": [
    {"name": "fan repair", "price": 3000, "days": 5, "opens": ["fan"]},
    {"name": "overhaul", "price": 20000, "days": 20, "restores_margin_to_c": 50, "opens": ["core", "fan"]}
  ],
  "return_conditions": {"margin_c": 5, "part_flights": 20, "penalty_per_engine": 30000},
  "reserves": {"per_hour": 80, "per_flight": 50},
  "policies": [{"name": "plain", "target_margin_c": 15, "target_part_flights": 200}]
}
