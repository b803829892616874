#!/bin/sh
# Runs the built program with its numbers at their upper bounds, where a total could overflow.
set -eu
price=9223372036854775807

# Every flight wrecks the engine, and each visit costs three times the price: for the package, the
# disk and the grounded day. The arguments are the route, and the visits and cost to expect.
check() {
  cat > deal.json <<END
{
  "lease_months": 1200,
  "engines_on_wing": 1,
  "grounded_day_cost": $price,
  "routes": [{"name": "harsh", $1, "severity": 100}],
  "wear": {"c_per_1000_flights": 1000, "c_per_1000_hours": 1000, "spread_percent": 100},
  "modules": ["core"],
  "parts": [{"name": "disk", "module": "core", "flight_limit": 1000000000, "price": $price}],
  "damage": [{"name": "fire", "per_1000_flights": 1000, "margin_loss_c": 1000, "module": "core"}],
  "engines": [{"name": "A", "margin_c": 1000, "flown": 1000000000}],
  "packages": [
    {"name": "all", "price": $price, "days": 1, "restores_margin_to_c": 1000, "opens": ["core"]}
  ],
  "return_conditions": {"margin_c": 1000, "part_flights": 1000000000, "penalty_per_engine": $price},
  "policies": [
    {"name": "most", "target_margin_c": 1000, "target_part_flights": 1000000000, "taper": true,
     "return_check_days": 1000000, "cushion_c": 1000}
  ]
}
END
  "$PROGRAM" compare deal.json --trials 2 --seed "$price" > report
  grep -Eq "^most +$3 " report
  "$PROGRAM" logbook deal.json --policy most --trial 1000000 > logbook
  [ "$(grep -c '^Day .* goes to the shop ' logbook)" = "$2" ]
  [ "$(grep -c '^Day .* gets no visit ' logbook)" = 1 ]
}

check '"flights_per_week": 1680, "hours": 0.1' 36525 1,010,650,990,938,362,059,052,025
check '"flights_per_week": 7, "hours": 24' 18263 505,339,330,527,236,311,689,723

"$PROGRAM" compare "$(dirname "$0")/small.json" --trials 1000000 > report
grep -Eq '^fixed +1,000,000 +100.0%' report
