#!/bin/sh
# Checks the figures in README.md's warnings about an early return check and a worn spare.
set -eu
example="$(dirname "$0")/../examples/narrowbody.json"

# Prints the example with only this policy, which is quicker and doesn't change its figures.
with_only() {
  sed '/"policies"/q' "$example"
  sed -n "/\"name\": \"$1\"/,/}/p" "$example" | sed 's/},$/}/'
  echo ']}'
}

# Prints how many trials of "tapered" miss, with this many return_check_days.
misses() {
  with_only tapered | sed "s/\"return_check_days\": 120/\"return_check_days\": $1/" > deal.json
  "$PROGRAM" compare deal.json | sed -n '/^Trials that miss/,/^$/p' | awk '$1 == "tapered" { print $2 }'
}

[ "$(misses 120)" = 10 ]
[ "$(misses 730)" = 78 ]

# Prints the quote per hour for "heavy", with a spare that has these fields.
quote() {
  spare="{\"name\": \"S\", \"flown\": 0, $1}"
  with_only heavy | sed "s/\"parts_fund\": 1100000}/&, $spare/" > deal.json
  "$PROGRAM" reserves deal.json | awk '$1 == "heavy" && !seen++ { print $2 }'
}

[ "$(quote '"margin_c": 4')" = none ]
[ "$(quote '"margin_c": 16, "restoration_fund": 3300000')" = 125 ]
[ "$(quote '"margin_c": 16')" = 796 ]

"$PROGRAM" logbook deal.json --policy heavy > logbook
grep -A4 'engine S goes to the shop' logbook | grep -q 'restoration fund pays 487,740 of 3,300,000'
