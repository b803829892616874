#!/bin/sh
# Runs the built program on the example, at its real size and on real threads.
set -eu
top="$(dirname "$0")/.."
deal="$top/examples/narrowbody.json"

# Runs this command as README.md shows it.
as_shown() {
  (cd "$top" && "$PROGRAM" "$1" $(sed -n "s|^    tmp/main $1 ||p" README.md))
}

# Prints what README.md quotes, from the line that starts so up to the next paragraph.
quoted() {
  sed -n "/^    $1/,/^[^ ]/p" "$top/README.md" | sed '$d' | sed '$d; s/^    //'
}

# README.md's options are the defaults, and the same options give the same report.
as_shown compare > first
"$PROGRAM" compare "$deal" > second
diff first second

# The trial that the report names as the first miss is one, and the trial before it isn't.
miss=$(sed -n '/^Trials that miss/,/^$/p' first | awk '$1 == "tapered" { print $NF }')
"$PROGRAM" logbook "$deal" --policy tapered --trial "$miss" > missed
"$PROGRAM" logbook "$deal" --policy tapered --trial "$((miss - 1))" > met
grep -q '^Return.*: MISS$' missed
grep -q '^Return.*: conditions met$' met

# README.md quotes the first two tables, and the whole logbook of that miss.
sed -n '3,8p' first > costs
sed -n '10,15p' first > misses
quoted 'Total cost$' | diff - costs
quoted 'Trials that miss' | diff - misses
quoted 'Policy tapered' | diff - missed
as_shown logbook | diff - missed

# At a return margin of 90, only an overhaul's days in the shop bring the need within its reach.
sed 's/"margin_c": 15,/"margin_c": 90,/' "$deal" > strict.json
"$PROGRAM" compare strict.json > strict
grep -Eq '^heavy +4 +0.4% ' strict

# README.md quotes the rates too. Each covers 90% of the trials, and one less doesn't.
"$PROGRAM" reserves "$deal" > priced
as_shown reserves | diff - priced
sed -n '3,8p' priced > rates
quoted 'Rates that cover' | diff - rates

# Prints how many trials of "medium" are short in each kind of fund, at the rates given.
trials_short() {
  sed "s/\"reserves\": {.*}/\"reserves\": {\"per_hour\": $1, \"per_flight\": $2}/" "$deal" > rated.json
  "$PROGRAM" reserves rated.json | awk '$1 == "medium" && NF == 9 { printf "%s ", $8 }'
}

set -- $(awk '$1 == "medium" { print $2, $3; exit }' priced)
set -- $(trials_short "$1" "$2") $(trials_short "$(($1 - 1))" "$(($2 - 1))")
[ "$1" -le 100 ]
[ "$2" -le 100 ]
[ "$3" -gt 100 ]
[ "$4" -gt 100 ]
