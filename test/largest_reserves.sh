#!/bin/sh
# Prices reserves with the numbers at their upper bounds, where a total could overflow.
set -eu
price=9223372036854775807

"$PROGRAM" reserves "$(dirname "$0")/small.json" --trials 1000000 > report
grep -Eq '^fixed .* 1,000,000 +1$' report

# The disk lasts one flight, so each of the 36,525 flights but the last is followed by a claim of
# the price from each fund. The arguments are a flight's hours, and the rate per hour and the
# restoration fund's earnings to expect.
check_reserves() {
  cat > deal.json <<END
{
  "lease_months": 1200,
  "engines_on_wing": 1,
  "routes": [{"name": "daily", "flights_per_week": 7, "hours": $1}],
  "wear": {"c_per_1000_flights": 0},
  "modules": ["core"],
  "parts": [{"name": "disk", "module": "core", "flight_limit": 1, "price": $price}],
  "engines": [{"name": "A", "margin_c": 0, "flown": 0, "restoration_fund": $price}],
  "packages": [{"name": "all", "price": $price, "days": 0, "opens": ["core"]}],
  "return_conditions": {"margin_c": 0, "part_flights": 0},
  "reserves": {"per_hour": $price, "per_flight": $price},
  "policies": [{"name": "most", "target_margin_c": 0, "target_part_flights": 1}]
}
END
  "$PROGRAM" reserves deal.json --trials 2 --cover 100 > report
  grep -Eq "^most +$2 +9,223,372,036,854,775,807 " report
  grep -Eq "^most +$3 " report
  tail -n 1 report | grep -Eq '^most +100 '
  "$PROGRAM" logbook deal.json --policy most > logbook
  grep -q '^    reserves left: .*, parts fund 9,223,372,036,854,775,807$' logbook
}

check_reserves 24 384,296,646,157,374,805 8,085,207,927,506,896,472,416,200
check_reserves 0.1 none 33,688,366,364,612,068,635,067
