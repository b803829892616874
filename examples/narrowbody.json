{
  "lease_months": 144,
  "engines_on_wing": 2,
  "grounded_day_cost": 12000,
  "routes": [
    {"name": "Madrid-Lisbon", "flights_per_week": 14, "hours": 1.2},
    {"name": "Madrid-Berlin", "flights_per_week": 14, "hours": 3.0},
    {"name": "Madrid-Cairo", "flights_per_week": 6, "hours": 4.6, "severity": 1.8}
  ],
  "wear": {"c_per_1000_flights": 3.2, "c_per_1000_hours": 0.5, "spread_percent": 25},
  "modules": ["fan", "core", "low turbine"],
  "parts": [
    {"name": "fan disk", "module": "fan", "flight_limit": 30000, "price": 420000},
    {"name": "booster spool", "module": "fan", "flight_limit": 30000, "price": 480000},
    {"name": "compressor spool", "module": "core", "flight_limit": 20000, "price": 1100000},
    {"name": "high turbine disk", "module": "core", "flight_limit": 20000, "price": 950000},
    {"name": "low turbine rotor", "module": "low turbine", "flight_limit": 25000, "price": 1050000}
  ],
  "damage": [
    {"name": "bird strike", "per_1000_flights": 0.012, "margin_loss_c": 2, "module": "fan"},
    {"name": "burnt blade", "per_1000_flights": 0.008, "margin_loss_c": 10, "module": "core"},
    {"name": "dust storm", "per_1000_flights": 0.1, "margin_loss_c": 3}
  ],
  "engines": [
    {"name": "801", "margin_c": 55, "flown": 9000,
     "restoration_fund": 1400000, "parts_fund": 1600000},
    {"name": "802", "margin_c": 75, "flown": 4000, "flown_by_part": {"high turbine disk": 11500},
     "restoration_fund": 600000, "parts_fund": 1100000}
  ],
  "spare_parts": [
    {"part": "high turbine disk", "flown": 7000}
  ],
  "packages": [
    {"name": "fan repair", "price": 350000, "days": 20, "opens": ["fan"]},
    {"name": "turbine repair", "price": 600000, "days": 30, "opens": ["low turbine"]},
    {"name": "core repair", "price": 1300000, "days": 45, "restores_margin_to_c": 50, "opens": ["core"]},
    {"name": "restoration", "price": 2400000, "days": 65, "restores_margin_to_c": 75, "opens": ["core", "low turbine"]},
    {"name": "overhaul", "price": 3300000, "days": 85, "restores_margin_to_c": 95, "opens": ["fan", "core", "low turbine"]}
  ],
  "return_conditions": {"margin_c": 15, "part_flights": 3000, "penalty_per_engine": 3500000},
  "reserves": {"per_hour": 100, "per_flight": 220},
  "policies": [
    {"name": "light", "remove_below_c": 5, "target_margin_c": 25, "target_part_flights": 4000},
    {"name": "medium", "remove_below_c": 5, "target_margin_c": 60, "target_part_flights": 9000,
     "return_check_days": 120, "cushion_c": 2},
    {"name": "heavy", "remove_below_c": 5, "target_margin_c": 90, "target_part_flights": 16000,
     "return_check_days": 120, "cushion_c": 2},
    {"name": "tapered", "remove_below_c": 5, "target_margin_c": 90, "target_part_flights": 16000,
     "return_check_days": 120, "cushion_c": 2, "taper": true}
  ]
}
