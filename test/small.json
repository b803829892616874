{
  "lease_months": 4,
  "grounded_day_cost": 10,
  "routes": [{"name": "shuttle", "flights_per_week": 7, "hours": 1}],
  "wear": {"c_per_1000_flights": 100},
  "modules": ["fan", "core"],
  "parts": [
    {"name": "hub", "module": "fan", "flight_limit": 200, "price": 2000},
    {"name": "disk", "module": "core", "flight_limit": 100, "price": 5000}
  ],
  "engines": [
    {"name": "A", "margin_c": 0.95, "flown": 20},
    {"name": "B", "margin_c": 70, "flown": 0}
  ],
  "packages": [
    {"name": "full", "price": 900, "days": 9, "restores_margin_to_c": 80, "opens": ["fan", "core"]},
    {"name": "core", "price": 500, "days": 5, "restores_margin_to_c": 60, "opens": ["core"]}
  ],
  "return_conditions": {"margin_c": 20, "part_flights": 30, "penalty_per_engine": 7},
  "policies": [
    {"name": "fixed", "target_margin_c": 61, "target_part_flights": 90},
    {"name": "tapered", "target_margin_c": 60, "target_part_flights": 80, "taper": true}
  ]
}
