#!/bin/sh
# Runs the built program on far more than any city has: 200 operators, 2,000 lines of 51 stations,
# and a trip along all of them with a pass for every second line.
set -eu

awk 'BEGIN {
  printf "{\"operators\": {"
  for (o = 0; o < 200; o++) {
    printf "%s\"o%d\": {\"fares\": [", o ? "," : "", o
    printf "{\"up_to_km\": 250, \"price\": 1000}, {\"price\": 1800}]}"
  }
  printf "}, \"lines\": {"
  for (l = 0; l < 2000; l++) {
    printf "%s\"l%d\": {\"operator\": \"o%d\", \"stations\": {", l ? "," : "", l, int(l / 10)
    for (s = 0; s <= 50; s++) printf "%s\"s%d\": %d", s ? "," : "", l * 50 + s, s
    printf "}}"
  }
  printf "}, \"transfer_discounts\": ["
  for (o = 1; o < 200; o++) {
    printf "%s{\"shares\": {\"o%d\": 10, \"o%d\": 20}, ", (o > 1 ? "," : ""), o - 1, o
    printf "\"at\": [\"s%d\"]}", o * 500
  }
  print "]}"
}' > network.json

awk 'function legs(step) {
  for (l = 0; l < 2000; l += step) {
    printf "%s{\"line\": \"l%d\", ", l ? "," : "", l
    printf "\"from\": \"s%d\", \"to\": \"s%d\"}", l * 50, l * 50 + 50
  }
}
BEGIN {
  printf "{\"date\": \"2027-01-07\", \"route\": ["
  legs(1)
  printf "], \"passes\": [{\"first_day\": \"2027-01-07\", \"last_day\": \"9999-12-31\", \"route\": ["
  legs(2)
  print "]}]}"
}' > trip.json

"$PROGRAM" network.json trip.json > receipt

# Each operator charges for 250 km, and each of the 199 transfers takes off 30.
fare=$((200 * 1000 - 199 * 30))
test "$(awk '$1 == "Fare" { print $2 }' receipt)" = "$fare"
test "$(awk '$1 == "to" { count++; sum += $3 } END { print count, sum }' receipt)" = "200 $fare"
