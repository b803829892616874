{
  "lease_months": 26,
  "engines_on_wing": 1,
  "grounded_day_cost": 5,
  "routes": [
    {"name": "short", "flights_per_week": 2, "hours": 0.125},
    {"name": "long", "flights_per_week": 1, "hours": 2.51, "severity": 2}
  ],
  "wear": {"c_per_1000_flights": 150},
  "modules": ["core", "fan"],
  "parts": [
    {"name": "disk", "module": "core", "flight_limit": 250, "price": 2000},
    {"name": "blade", "module": "fan", "flight_limit": 1000, "price": 700}
  ],
  "engines": [
    {"name": "A", "margin_c": 40, "flown": 150, "parts_fund": 300},
    {"name": "B", "margin_c": 25, "flown": 200, "restoration_fund": 2500}
  ],
  "spare_parts": [{"part": "disk", "flown": 100}],
  "packages": [
    {"name": "core", "price": 1500, "days": 20, "restores_margin_to_c": 30, "opens": ["core"]},
    {"name": "full", "price": 4000, "days": 40, "restores_margin_to_c": 60, "opens": ["core", "fan"]}
  ],
  "return_conditions": {"margin_c": 25, "part_flights": 40, "penalty_per_engine": 9000},
  "reserves": {"per_hour": 13, "per_flight": 11},
  "policies": [
    {"name": "light", "target_margin_c": 20, "target_part_flights": 100},
    {"name": "impossible", "target_margin_c": 70, "target_part_flights": 100},
    {"name": "checked", "target_margin_c": 20, "target_part_flights": 100, "return_check_days": 50}
  ]
}
