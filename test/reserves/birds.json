{
  "lease_months": 1,
  "engines_on_wing": 1,
  "routes": [{"name": "hop", "flights_per_week": 1, "hours": 1.5}],
  "wear": {"c_per_1000_flights": 0},
  "modules": ["fan"],
  "parts": [{"name": "blade", "module": "fan", "flight_limit": 50, "price": 300}],
  "damage": [{"name": "bird", "per_1000_flights": 1000, "module": "fan"}],
  "engines": [{"name": "A", "margin_c": 30, "flown": 45}],
  "packages": [{"name": "fan repair", "price": 200, "days": 0, "opens": ["fan"]}],
  "return_conditions": {"margin_c": 0, "part_flights": 0},
  "reserves": {"per_hour": 25},
  "policies": [
    {"name": "plain", "target_margin_c": 0, "target_part_flights": 10, "return_check_days": 0}
  ]
}
