#!/bin/sh
# Runs the built program on 4,000 lines, with a discount at 2,000 stations of one interchange. It
# takes well under a second, and over a minute if the interchange is searched for each station.
set -eu

awk 'function stations() { for (l = 0; l < 2000; l++) printf "%s\"s%d\"", l ? "," : "", l }
BEGIN {
  printf "{\"operators\": {\"A\": {\"fares\": [{\"price\": 100}]}, "
  printf "\"B\": {\"fares\": [{\"price\": 200}]}}, \"lines\": {"
  for (l = 0; l < 4000; l++) {
    printf "%s\"l%d\": {\"operator\": \"%s\", ", l ? "," : "", l, (l < 2000 ? "A" : "B")
    printf "\"stations\": {\"s%d\": 0, \"end%d\": 1}}", l, l
  }
  printf "}, \"interchanges\": [["
  stations()
  printf ", \"s2000\"]], \"transfer_discounts\": [{\"shares\": {\"A\": 10, \"B\": 20}, \"at\": ["
  stations()
  print "]}]}"
}' > interchange.json

fare=$(timeout 30 "$PROGRAM" interchange.json - <<'TRIP' | awk '$1 == "Fare" { print $2 }'
{"date": "2027-01-07", "route": [
  {"line": "l0", "from": "end0", "to": "s0"},
  {"line": "l2000", "from": "s2000", "to": "end2000"}
]}
TRIP
)
test "$fare" = 270
