# Reviews

## 2027-01-08, at 5c80842
One bug, of speed. I found no wrong fare, wrong route or panic.

### Bug: `--cheapest` takes minutes in a small city whose lines share track
**Input.** Eight suburban lines share a trunk of 11 stations, and six subway lines cross it. That's
14 lines and 28 stations. This Python prints the network:

```python
import json
trunk = [f"T{n}" for n in range(1, 12)]
lines = {f"S{n}": [f"W{n}", *trunk, f"E{n}"] for n in range(1, 9)}
lines |= {f"U{n}": [f"T{n}", "Hub", f"T{n + 5}"] for n in range(1, 7)}
print(json.dumps({"operators": {"O": {"fares": [{"price": 200}]}}, "lines": {
  name: {"operator": "O", "stations": {stop: km for km, stop in enumerate(stops)}}
  for name, stops in lines.items()}}))
```

    echo '{"date": "2027-01-08", "from": "T1", "to": "T11", "max_changes": 5}' |
      tmp/main --cheapest network.json -

**Right answer.** "Take S1 from T1 to T11", for 200, within seconds. Real cities have such trunks,
five changes are allowed, and the owner asked for ten seconds in a grid of 600 stations. README.md
says that shared track "takes longer", but nobody would wait minutes to be told of a direct train.

**What it did.** It gave that answer after **157 s**. It took 20 s at four changes, and 1.6 s at
three. Eight lines that share 16 stations, end to end, took 8 s at three changes and 167 s at four,
and I stopped it after 500 s at five. A sketch of central Tokyo, with 24 lines and 111 stations,
took 0.1 s at three and 17 s at five.

### For the owner to decide
README.md or NOTES.md allows each of these, but each could hurt a user. I ran them all.

1. **A child doesn't always pay the flat fare,** though the ticket says that no special, discount or
   partial pass lowers it. Give the sample's Metro a flat fare of 150. Central to Museum costs 110,
   the adult's price, and 0 with a pass for all of it. Westgate to Eastgate, with a pass as far as
   Museum, costs 130. This is the open question in NOTES.md.
2. **A closed station on a pass stops journeys far from it.** In the sample city, hold a pass on
   Ridge from Eastgate to Old Quarry. Central to Museum, one stop on Red, costs 110 as a trip. As a
   journey it's refused, since a route the long way round could ride Ridge.
3. **A rider who is a walk from the end can be sent on for a discount.** One operator runs A to B for
   200, and another B to C, 30 km, on the rider's pass. B and C share an interchange, and each
   operator gives 10 for a transfer. From A to C, the search adds the 30 km to save 10.
4. **The join of a loop uses up a change.** README.md says to write a loop as two lines, and that
   changing between them costs nothing. With A-B-C and C-D-A, the journey from B to D at
   `max_changes` 0 gets "no route", though one train goes there.
5. **Two lines between the same stations count as different track.** A pass for one leaves the full
   fare on the other. An express out on one and back on the other pays one supplement (800 in all),
   where back on the same line pays two (1,300). An earlier ticket accepted both.

### What I tried
- 10,000 random trips and 5,000 journeys through the built program, against a model of my own that
  lists every route. They had flat fares, specials, expresses, passes on their first and last days,
  overlapping interchanges, many ties and names outside ASCII. All agreed.
- About 90 odd inputs: numbers at and past their limits, repeated and misspelled keys, bad dates,
  control characters in names, and JSON that's cut short, doubled or deeply nested. Also a full
  disk, closed output, and the program's output as its input.
- The library from another project, with the sample city and with a flat fare set in code.
- Journeys in a grid of 15 lines by 15, with shared stations or with an interchange at every
  crossing. The slowest took 2.2 s at five changes.
