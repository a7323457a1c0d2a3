#!/bin/sh
# Searches a city of 648 stations, where 15 lines cross 15 others, within the times that README.md
# gives. The station "x-y" is x km east and y km north of one corner. A spur leads off the middle,
# and a ferry meets no other line.
set -eu

awk 'BEGIN {
  printf "{\"operators\": {"
  for (o = 0; o < 3; o++) {
    printf "%s\"o%d\": {\"fares\": [", o ? "," : "", o
    printf "{\"up_to_km\": 28, \"price\": 200}, {\"up_to_km\": 200, \"price\": 300}]}"
  }
  printf "}, \"lines\": {\"spur\": {\"operator\": \"o0\", \"stations\": {\"14-14\": 0, \"far\": 999}}"
  printf ",\"ferry\": {\"operator\": \"o0\", \"stations\": {\"isle\": 0, \"rock\": 1}}"
  for (l = 0; l < 30; l++) {
    printf ",\"l%d\": {\"operator\": \"o%d\", \"stations\": {", l, (l < 15 ? l : l + 1) % 3
    for (s = 0; s <= 28; s++) {
      printf "%s\"%d-%d\": %d", s ? "," : "", l < 15 ? s : 2 * (l - 15), l < 15 ? 2 * l : s, s
    }
    printf "}}"
  }
  print "}, \"transfer_discounts\": [{\"shares\": {\"o0\": 10, \"o1\": 20}}]}"
}' > grid.json

# Takes the journey's end, its pass's legs, and a line that has to be in the answer.
check() {
  cat > journey.json <<JOURNEY
{"date": "2027-01-07", "from": "0-0", "to": "$1", "max_changes": $changes,
  "passes": [{"first_day": "2027-01-07", "last_day": "2027-01-07", "route": [$2]}]}
JOURNEY
  timeout "$seconds" "$PROGRAM" --cheapest grid.json journey.json 2>&1 | grep -x "$3"
}

for changes in 3 5; do
  seconds=$((changes == 3 ? 1 : 10))
  check 28-28 '' 'Take l29 from 28-0 to 28-28'
  check 28-28 '{"line": "l15", "from": "0-0", "to": "0-28"}' 'Fare  *200'
  check 28-28 '{"line": "spur", "from": "14-14", "to": "gone"}' 'Fare  *300'
  check 28-28 '{"line": "l7", "from": "14-14", "to": "gone"}' "fares: gone isn't on the line l7"
  check far '' 'fares: no route from 0-0 to far can be priced: o0 has no price for 999 km'
  check isle '' "fares: no route from 0-0 to isle with at most $changes changes"
done
