#!/bin/sh
# Runs the built program on the example, at its real size and on real threads.
set -eu
deal="$(dirname "$0")/../examples/narrowbody.json"

"$PROGRAM" compare "$deal" > first
"$PROGRAM" compare "$deal" > second
diff first second

# The trial that the report names as the first miss is one, and the trial before it isn't.
miss=$(sed -n '/^Trials that miss/,/^$/p' first | awk '$1 == "tapered" { print $NF }')
"$PROGRAM" logbook "$deal" --policy tapered --trial "$miss" > missed
"$PROGRAM" logbook "$deal" --policy tapered --trial "$((miss - 1))" > met
grep -q '^Return.*: MISS$' missed
grep -q '^Return.*: conditions met$' met

# README.md quotes the first table, at 1,000 trials and seed 1, which are the defaults.
sed -n '/^    Total cost$/,/^$/s/^    //p' "$(dirname "$0")/../README.md" > quoted
sed -n '3,8p' first | diff quoted -

# At a return margin of 90, only an overhaul's days in the shop bring the need within its reach.
sed 's/"margin_c": 15,/"margin_c": 90,/' "$deal" > strict.json
"$PROGRAM" compare strict.json > strict
grep -Eq '^heavy +4 +0.4% ' strict

# README.md quotes the rates too. Each covers 90% of the trials, and one less doesn't.
"$PROGRAM" reserves "$deal" > priced
sed -n '/^    Rates that cover/,/^$/s/^    //p' "$(dirname "$0")/../README.md" > quoted
sed -n '3,8p' priced | diff quoted -

# Prints how many trials of "medium" are short in each kind of fund, at the rates given.
trials_short() {
  sed "s/\"reserves\": {.*}/\"reserves\": {\"per_hour\": $1, \"per_flight\": $2}/" "$deal" > rated.json
  "$PROGRAM" reserves rated.json | awk '$1 == "medium" && NF == 9 { printf "%s ", $8 }'
}

set -- $(awk '$1 == "medium" { print $2, $3; exit }' priced)
set -- $(trials_short "$1" "$2") $(trials_short "$(($1 - 1))" "$(($2 - 1))")
[ "$1" -le 100 ]
[ "$2" -le 100 ]
[ "$3" -gt 100 ]
[ "$4" -gt 100 ]
