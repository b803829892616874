#!/bin/sh
# Flies on through the longest and busiest lease, so that the margin falls further than 64 bits of
# billionths can hold. Each of the 8,766,000 flights takes 110 C in wear and 2,000 C in dust.
set -eu

cat > deal.json <<END
{
  "lease_months": 1200,
  "engines_on_wing": 1,
  "routes": [{"name": "harsh", "flights_per_week": 1680, "hours": 0.1, "severity": 100}],
  "wear": {"c_per_1000_flights": 1000, "c_per_1000_hours": 1000},
  "modules": ["core"],
  "parts": [{"name": "disk", "module": "core", "flight_limit": 1000000000, "price": 1}],
  "damage": [
    {"name": "dust", "per_1000_flights": 1000, "margin_loss_c": 1000},
    {"name": "sand", "per_1000_flights": 1000, "margin_loss_c": 1000}
  ],
  "engines": [{"name": "A", "margin_c": 0.25, "flown": 0}],
  "packages": [{"name": "wash", "price": 30, "days": 0, "restores_margin_to_c": 10}],
  "return_conditions": {"margin_c": 5, "part_flights": 0, "penalty_per_engine": 700},
  "policies": [
    {"name": "left", "target_margin_c": 99, "target_part_flights": 1, "fly_on_days": 1000000},
    {"name": "washed", "target_margin_c": 99, "target_part_flights": 1, "fly_on_days": 1000000,
     "return_check_days": 0}
  ]
}
END

"$PROGRAM" logbook deal.json --policy left > logbook
[ "$(grep '^Day ' logbook)" = 'Day 1: engine A is due for the shop, but flies on' ]
grep -qx '  engine A, -18496259999.75 C: low margin' logbook

"$PROGRAM" logbook deal.json --policy washed > logbook
grep -qx '  margin: -18496259999.75 C to 10.00 C' logbook

"$PROGRAM" compare deal.json --trials 2 > report
grep -Eq '^left +2 +100.0% +2 ' report
grep -Eq '^washed +0 +0.0% ' report

"$PROGRAM" reserves deal.json --trials 2 > report
grep -Eq '^left +0 +0 +0 +0 +2$' report
grep -Eq '^washed +1 +0 +1 +0 +0$' report
