#!/bin/sh
# Searches two cities that allow tens of millions of routes, within the times that README.md gives.
set -eu

flat='{"price": 200}'
banded='{"up_to_km": 4, "price": 160}, {"up_to_km": 9, "price": 200},
  {"up_to_km": 15, "price": 240}, {"up_to_km": 25, "price": 280}, {"price": 360}'

# Prints a network's JSON as far as its lines. Takes the bands of its three operators, and the two
# shares of a discount for each pair of them.
tariff() {
  printf '{"operators": {"o0": {"fares": [%s]}, "o1": {"fares": [%s]}, ' "$1" "$1"
  printf '"o2": {"fares": [%s]}}, "transfer_discounts": [' "$1"
  printf '{"shares": {"o0": %d, "o1": %d}}, {"shares": {"o1": %d, "o2": %d}}, ' "$2" "$3" "$2" "$3"
  printf '{"shares": {"o0": %d, "o2": %d}}], "lines": ' "$2" "$3"
}

# Eight lines share a trunk of 11 stations, and six cross it. Takes how many operators run them.
trunk() {
  awk -v operators="$1" 'BEGIN {
    for (l = 1; l <= 8; l++) {
      printf "%s\"S%d\": {\"operator\": \"o%d\", ", (l > 1 ? "," : "{"), l, l % operators
      printf "\"stations\": {\"W%d\": 0, \"E%d\": 12", l, l
      for (s = 1; s <= 11; s++) printf ",\"T%d\": %d", s, s
      printf "}}"
    }
    for (l = 1; l <= 6; l++) {
      printf ",\"U%d\": {\"operator\": \"o%d\", ", l, l % operators
      printf "\"stations\": {\"T%d\": 0, \"Hub\": 1, \"T%d\": 2}}", l, l + 5
    }
    print "}}"
  }'
}

# Fifteen lines cross 15 others, and nine interchanges each join four crossings. The station "x-y"
# is x km east and y km north of one corner.
grid() {
  awk 'BEGIN {
    for (l = 0; l < 30; l++) {
      n = l % 15
      printf "%s\"%s%d\": ", l ? "," : "{", (l < 15 ? "H" : "V"), n
      printf "{\"operator\": \"o%d\", \"stations\": {", n % 3
      for (s = 0; s <= 28; s++) {
        printf "%s\"%d-%d\": %d", s ? "," : "", (l < 15 ? s : 2 * n), (l < 15 ? 2 * n : s), s
      }
      printf "}}"
    }
    printf "}, \"interchanges\": ["
    split("4 12 22", corners)
    for (i = 0; i < 9; i++) {
      x = corners[int(i / 3) + 1]; y = corners[i % 3 + 1]
      printf "%s[\"%d-%d\", \"%d-%d\", ", i ? "," : "", x, y, x, y + 2
      printf "\"%d-%d\", \"%d-%d\"]", x + 2, y, x + 2, y + 2
    }
    print "]}"
  }'
}

# Takes the journey's two stations, its limit on changes and its pass's legs, and writes `answer`.
search() {
  cat > journey.json <<JOURNEY
{"date": "2027-01-08", "from": "$1", "to": "$2", "max_changes": $3,
  "passes": [{"first_day": "2027-01-01", "last_day": "2027-01-31", "route": [$4]}]}
JOURNEY
  timeout $(($3 == 3 ? 1 : 10)) "$PROGRAM" --cheapest city.json journey.json > answer || {
    echo "no route in time for $(cat journey.json)" >&2
    exit 1
  }
}

# Takes the legs and the fare that have to be in `answer`.
expect() {
  test "$(awk '/^Take/ { printf "%s %s %s, ", $2, $4, $6 } /^Fare/ { print $2 }' answer)" = "$1"
}

{ tariff "$flat" 0 0; trunk 1; } > city.json
search T1 T11 5 ''
expect 'S1 T1 T11, 200'

{ tariff "$banded" 0 0; trunk 1; } > city.json
search W1 E2 5 '{"line": "S3", "from": "T3", "to": "T8"}'
expect 'S1 W1 T1, U1 T1 Hub, U6 Hub T11, S2 T11 E2, 160'

{ tariff "$flat" 0 0; grid; } > city.json
search 4-4 22-22 5 ''
expect 'H2 6-4 22-4, V11 22-6 22-22, 200'

{ tariff "$banded" 30 40; grid; } > city.json
search 4-4 22-22 5 '{"line": "V2", "from": "4-4", "to": "4-22"}'
expect 'V2 4-6 4-22, H12 6-24 12-24, H12 14-24 22-24, 210'
