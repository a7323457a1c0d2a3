#!/bin/sh
# Searches two cities that allow tens of millions of routes, within the times that README.md gives.
set -eu

flat='{"price": 200}'
banded='{"up_to_km": 4, "price": 160}, {"up_to_km": 9, "price": 200},
  {"up_to_km": 15, "price": 240}, {"up_to_km": 25, "price": 280}, {"price": 360}'

# Prints a network's JSON as far as its lines. Takes the bands of its three operators, and the two
# shares of a discount for each pair of them.
tariff() {
  printf '{"operators": {"o0": {"fares": [%s]}, "o1": {"fares": [%s]}, ' "$1" "$1"
  printf '"o2": {"fares": [%s]}}, "transfer_discounts": [' "$1"
  printf '{"shares": {"o0": %d, "o1": %d}}, {"shares": {"o1": %d, "o2": %d}}, ' "$2" "$3" "$2" "$3"
  printf '{"shares": {"o0": %d, "o2": %d}}], "lines": ' "$2" "$3"
}

# Eight lines share a trunk of 11 stations, and six cross it. Takes how many operators run them.
trunk() {
  awk -v operators="$1" 'BEGIN {
    for (l = 1; l <= 8; l++) {
      printf "%s\"S%d\": {\"operator\": \"o%d\", ", (l > 1 ? "," : "{"), l, l % operators
      printf "\"stations\": {\"W%d\": 0, \"E%d\": 12", l, l
      for (s = 1; s <= 11; s++) printf ",\"T%d\": %d", s, s
      printf "}}"
    }
    for (l = 1; l <= 6; l++) {
      printf ",\"U%d\": {\"operator\": \"o%d\", ", l, l % operators
      printf "\"stations\": {\"T%d\": 0, \"Hub\": 1, \"T%d\": 2}}", l, l + 5
    }
    print "}}"
  }'
}

# Fifteen lines cross 15 others, and nine interchanges each join four crossings. The station "x-y"
# is x km east and y km north of one corner.
grid() {
  awk 'BEGIN {
    for (l = 0; l < 30; l++) {
      n = l % 15
      printf "%s\"%s%d\": ", l ? "," : "{", (l < 15 ? "H" : "V"), n
      printf "{\"operator\": \"o%d\", \"stations\": {", n % 3
      for (s = 0; s <= 28; s++) {
        printf "%s\"%d-%d\": %d", s ? "," : "", (l < 15 ? s : 2 * n), (l < 15 ? 2 * n : s), s
      }
      printf "}}"
    }
    printf "}, \"interchanges\": ["
    split("4 12 22", corners)
    for (i = 0; i < 9; i++) {
      x = corners[int(i / 3) + 1]; y = corners[i % 3 + 1]
      printf "%s[\"%d-%d\", \"%d-%d\", ", i ? "," : "", x, y, x, y + 2
      printf "\"%d-%d\", \"%d-%d\"]", x + 2, y, x + 2, y + 2
    }
    print "]}"
  }'
}

# Takes the journey's two stations, its limit on changes and its pass's legs, and writes `answer`.
search() {
  cat > journey.json <<JOURNEY
{"date": "2027-01-08", "from": "$1", "to": "$2", "max_changes": $3,
  "passes": [{"first_day": "2027-01-01", "last_day": "2027-01-31", "route": [$4]}]}
JOURNEY
  timeout $(($3 == 3 ? 1 : 10)) "$PROGRAM" --cheapest city.json journey.json > answer || {
    echo "no route in time for $(cat journey.json)" >&2
    exit 1
  }
}

# Takes the legs and the fare that have to be in `answer`.
expect() {
  test "$(awk '/^Take/ { printf "%s %s %s, ", $2, $4, $6 } /^Fare/ { print $2 }' answer)" = "$1"
}

{ tariff "$flat" 0 0; trunk 1; } > city.json
search T1 T11 5 ''
expect 'S1 T1 T11, 200'

{ tariff "$banded" 0 0; trunk 1; } > city.json
search W1 E2 5 '{"line": "S3", "from": "T3", "to": "T8"}'
expect 'S1 W1 T1, U1 T1 Hub, U6 Hub T11, S2 T11 E2, 160'

{ tariff "$flat" 0 0; grid; } > city.json
search 4-4 22-22 5 ''
expect 'H2 6-4 22-4, V11 22-6 22-22, 200'

{ tariff "$banded" 30 40; grid; } > city.json
search 4-4 22-22 5 '{"line": "V2", "from": "4-4", "to": "4-22"}'
expect 'V2 4-6 4-22, H12 6-24 12-24, H12 14-24 22-24, 210'

# Prints made-up journeys in the trunk or the grid: two stations that aren't a walk apart, and the
# legs of a pass for none, a few or most of the lines. The same seed gives the same ones.
draw() {
  awk -v city="$1" -v seed="$2" '
  function below(n) { seed = (seed * 1103 + 12345) % 1000003; return seed % n }
  function leg(line, from, to) {
    if (below(10) >= share) return
    legs = legs sprintf("%s{\"line\": \"%s\", ", (legs ? "," : ""), line)
    legs = legs sprintf("\"from\": \"%s\", \"to\": \"%s\"}", from, to)
  }
  function station(kind) {
    if (city == "grid") return 2 * below(15) "-" below(29)
    kind = below(3)
    return kind == 0 ? "T" (below(11) + 1) : (kind == 1 ? "W" : "E") (below(8) + 1)
  }
  function is_walk(one, other) {
    if (city == "trunk") return one == other
    split(one "-" other, at, "-")
    return (at[1] - at[3]) ^ 2 + (at[2] - at[4]) ^ 2 <= 8
  }
  BEGIN {
    for (share = 0; share <= 8; share += 2) {
      do { from = station(); to = station() } while (is_walk(from, to))
      legs = ""
      for (n = 1; city == "trunk" && n <= 8; n++) leg("S" n, "T" (below(3) + 1), "T11")
      for (n = 0; city == "grid" && n <= 28; n += 2) {
        leg("H" n / 2, below(9) "-" n, "28-" n)
        leg("V" n / 2, n "-0", n "-" (below(9) + 20))
      }
      print from, to, legs
    }
  }'
}

# Any journey there has to be as quick, whatever the fares. The last discount makes a ride free.
seed=0
for city in 'trunk 1' 'trunk 3' grid; do
  for fares in "$flat" "$banded"; do
    for shares in '0 0' '30 40' '360 360'; do
      { tariff "$fares" $shares; $city; } > city.json
      seed=$((seed + 1))
      draw "${city% *}" "$seed" > journeys
      while read -r from to legs; do
        search "$from" "$to" 3 "$legs"
        search "$from" "$to" 5 "$legs"
      done < journeys
    done
  done
done
