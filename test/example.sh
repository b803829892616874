#!/bin/sh
# Runs the built program on the example, at its real size and on real threads.
set -eu
deal="$(dirname "$0")/../examples/narrowbody.json"

"$PROGRAM" compare "$deal" > first
"$PROGRAM" compare "$deal" > second
diff first second

# The trial that the report names as the first miss is one, and the trial before it isn't.
miss=$(sed -n '/^Trials that miss/,/^$/p' first | awk '$1 == "tapered" { print $NF }')
"$PROGRAM" logbook "$deal" --policy tapered --trial "$miss" > missed
"$PROGRAM" logbook "$deal" --policy tapered --trial "$((miss - 1))" > met
grep -q '^Return.*: MISS$' missed
grep -q '^Return.*: conditions met$' met

# README.md quotes the first table, at 1,000 trials and seed 1, which are the defaults.
sed -n '/^    Total cost$/,/^$/s/^    //p' "$(dirname "$0")/../README.md" > quoted
sed -n '3,8p' first | diff quoted -

# At a return margin of 90, only an overhaul's days in the shop bring the need within its reach.
sed 's/"margin_c": 15,/"margin_c": 90,/' "$deal" > strict.json
"$PROGRAM" compare strict.json > strict
grep -Eq '^heavy +4 +0.4% ' strict
