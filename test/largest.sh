#!/bin/sh
# Runs the built program with its numbers at their upper bounds, where a total could overflow.
set -eu
price=9223372036854775807

# Every flight wrecks the engine, and each visit costs three times the price: for the package, the
# disk and the grounded day. The arguments are the route, and the visits and cost to expect.
check() {
  cat > deal.json <<END
{
  "lease_months": 1200,
  "engines_on_wing": 1,
  "grounded_day_cost": $price,
  "routes": [{"name": "harsh", $1, "severity": 100}],
  "wear": {"c_per_1000_flights": 1000, "c_per_1000_hours": 1000, "spread_percent": 100},
  "modules": ["core"],
  "parts": [{"name": "disk", "module": "core", "flight_limit": 1000000000, "price": $price}],
  "damage": [{"name": "fire", "per_1000_flights": 1000, "margin_loss_c": 1000, "module": "core"}],
  "engines": [{"name": "A", "margin_c": 1000, "flown": 1000000000}],
  "packages": [
    {"name": "all", "price": $price, "days": 1, "restores_margin_to_c": 1000, "opens": ["core"]}
  ],
  "return_conditions": {"margin_c": 1000, "part_flights": 1000000000, "penalty_per_engine": $price},
  "policies": [
    {"name": "most", "target_margin_c": 1000, "target_part_flights": 1000000000, "taper": true,
     "return_check_days": 1000000, "cushion_c": 1000}
  ]
}
END
  "$PROGRAM" compare deal.json --trials 2 --seed "$price" > report
  grep -Eq "^most +$3 " report
  "$PROGRAM" logbook deal.json --policy most --trial 1000000 > logbook
  [ "$(grep -c '^Day .* goes to the shop ' logbook)" = "$2" ]
  [ "$(grep -c '^Day .* gets no visit ' logbook)" = 1 ]
}

check '"flights_per_week": 1680, "hours": 0.1' 36525 1,010,650,990,938,362,059,052,025
check '"flights_per_week": 7, "hours": 24' 18263 505,339,330,527,236,311,689,723

"$PROGRAM" compare "$(dirname "$0")/small.json" --trials 1000000 > report
grep -Eq '^fixed +1,000,000 +100.0%' report
"$PROGRAM" reserves "$(dirname "$0")/small.json" --trials 1000000 > report
grep -Eq '^fixed .* 1,000,000 +1$' report

# The disk lasts one flight, so each of the 36,525 flights but the last is followed by a claim of
# the price from each fund. The arguments are a flight's hours, and the rate per hour and the
# restoration fund's earnings to expect.
check_reserves() {
  cat > deal.json <<END
{
  "lease_months": 1200,
  "engines_on_wing": 1,
  "routes": [{"name": "daily", "flights_per_week": 7, "hours": $1}],
  "wear": {"c_per_1000_flights": 0},
  "modules": ["core"],
  "parts": [{"name": "disk", "module": "core", "flight_limit": 1, "price": $price}],
  "engines": [{"name": "A", "margin_c": 0, "flown": 0, "restoration_fund": $price}],
  "packages": [{"name": "all", "price": $price, "days": 0, "opens": ["core"]}],
  "return_conditions": {"margin_c": 0, "part_flights": 0},
  "reserves": {"per_hour": $price, "per_flight": $price},
  "policies": [{"name": "most", "target_margin_c": 0, "target_part_flights": 1}]
}
END
  "$PROGRAM" reserves deal.json --trials 2 --cover 100 > report
  grep -Eq "^most +$2 +9,223,372,036,854,775,807 " report
  grep -Eq "^most +$3 " report
  tail -n 1 report | grep -Eq '^most +100 '
  "$PROGRAM" logbook deal.json --policy most > logbook
  grep -q '^    reserves left: .*, parts fund 9,223,372,036,854,775,807$' logbook
}

check_reserves 24 384,296,646,157,374,805 8,085,207,927,506,896,472,416,200
check_reserves 0.1 none 33,688,366,364,612,068,635,067
