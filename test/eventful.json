{
  "lease_months": 4,
  "grounded_day_cost": 37,
  "routes": [
    {"name": "shuttle", "flights_per_week": 9, "hours": 1},
    {"name": "desert", "flights_per_week": 4, "hours": 2.5, "severity": 2}
  ],
  "wear": {"c_per_1000_flights": 150, "c_per_1000_hours": 20, "spread_percent": 60},
  "modules": ["fan", "core"],
  "parts": [
    {"name": "hub", "module": "fan", "flight_limit": 200, "price": 2003},
    {"name": "disk", "module": "core", "flight_limit": 100, "price": 5011}
  ],
  "damage": [
    {"name": "bird", "per_1000_flights": 30, "module": "fan"},
    {"name": "dust", "per_1000_flights": 40, "margin_loss_c": 4}
  ],
  "engines": [
    {"name": "A", "margin_c": 25, "flown": 20, "restoration_fund": 410, "parts_fund": 3100},
    {"name": "B", "margin_c": 70, "flown": 5, "flown_by_part": {"hub": 120}},
    {"name": "C", "margin_c": 40, "flown": 45, "restoration_fund": 95, "parts_fund": 4200}
  ],
  "spare_parts": [{"part": "disk", "flown": 35}],
  "packages": [
    {"name": "full", "price": 901, "days": 9, "restores_margin_to_c": 80, "opens": ["fan", "core"]},
    {"name": "fan", "price": 103, "days": 3, "opens": ["fan"]},
    {"name": "core", "price": 509, "days": 5, "restores_margin_to_c": 60, "opens": ["core"]}
  ],
  "return_conditions": {"margin_c": 32, "part_flights": 12, "penalty_per_engine": 700},
  "reserves": {"per_hour": 7, "per_flight": 83},
  "policies": [
    {"name": "lean", "target_margin_c": 10, "target_part_flights": 25},
    {"name": "planned", "remove_below_c": 3, "target_margin_c": 50, "target_part_flights": 60,
     "taper": true, "return_check_days": 12, "cushion_c": 1}
  ]
}
