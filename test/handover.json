{
  "lease_months": 2,
  "grounded_day_cost": 10,
  "routes": [{"name": "hop", "flights_per_week": 7, "hours": 2}],
  "wear": {"c_per_1000_flights": 1000},
  "modules": ["fan", "core"],
  "parts": [
    {"name": "hub", "module": "fan", "flight_limit": 500, "price": 300},
    {"name": "disk", "module": "core", "flight_limit": 100, "price": 600}
  ],
  "engines": [
    {"name": "A", "margin_c": 14, "flown": 40},
    {"name": "B", "margin_c": 90, "flown": 0, "flown_by_part": {"disk": 70}}
  ],
  "packages": [
    {"name": "swap", "price": 200, "days": 2, "opens": ["core"]},
    {"name": "restore", "price": 1000, "days": 5, "restores_margin_to_c": 70, "opens": ["core"]}
  ],
  "return_conditions": {"margin_c": 5, "part_flights": 10, "penalty_per_engine": 5000},
  "policies": [
    {"name": "fixed", "remove_below_c": 5, "target_margin_c": 65, "target_part_flights": 90},
    {"name": "tapered", "remove_below_c": 5, "target_margin_c": 65, "target_part_flights": 90,
     "taper": true},
    {"name": "light", "remove_below_c": 5, "target_margin_c": 10, "target_part_flights": 5}
  ]
}
