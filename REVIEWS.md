# Reviews

## 2027-01-08, at 5c80842
One bug, of speed. I found no wrong fare, wrong route or panic.

### Bug: `--cheapest` takes minutes in a small city whose lines share track
**Input.** Eight suburban lines share a trunk of 11 stations, and six subway lines cross it. That's
14 lines and 28 stations. This Python prints the network:

```python
import json
trunk = [f"T{n}" for n in range(1, 12)]
lines = {f"S{n}": [f"W{n}", *trunk, f"E{n}"] for n in range(1, 9)}
lines |= {f"U{n}": [f"T{n}", "Hub", f"T{n + 5}"] for n in range(1, 7)}
print(json.dumps({"operators": {"O": {"fares": [{"price": 200}]}}, "lines": {
  name: {"operator": "O", "stations": {stop: km for km, stop in enumerate(stops)}}
  for name, stops in lines.items()}}))
```

    echo '{"date": "2027-01-08", "from": "T1", "to": "T11", "max_changes": 5}' |
      tmp/main --cheapest network.json -

**Right answer.** "Take S1 from T1 to T11", for 200, within seconds. Real cities have such trunks,
five changes are allowed, and the owner asked for ten seconds in a grid of 600 stations. README.md
says that shared track "takes longer", but nobody would wait minutes to be told of a direct train.

**What it did.** It gave that answer after **157 s**. It took 20 s at four changes, and 1.6 s at
three. Eight lines that share 16 stations, end to end, took 8 s at three changes and 167 s at four,
and I stopped it after 500 s at five. A sketch of central Tokyo, with 24 lines and 111 stations,
took 0.1 s at three and 17 s at five.

### For the owner to decide
README.md or NOTES.md allows each of these, but each could hurt a user. I ran them all.

1. **A child doesn't always pay the flat fare,** though the ticket says that no special, discount or
   partial pass lowers it. Give the sample's Metro a flat fare of 150. Central to Museum costs 110,
   the adult's price, and 0 with a pass for all of it. Westgate to Eastgate, with a pass as far as
   Museum, costs 130. This is the open question in NOTES.md.
2. **A closed station on a pass stops journeys far from it.** In the sample city, hold a pass on
   Ridge from Eastgate to Old Quarry. Central to Museum, one stop on Red, costs 110 as a trip. As a
   journey it's refused, since a route the long way round could ride Ridge.
3. **A rider who is a walk from the end can be sent on for a discount.** One operator runs A to B for
   200, and another B to C, 30 km, on the rider's pass. B and C share an interchange, and each
   operator gives 10 for a transfer. From A to C, the search adds the 30 km to save 10.
4. **The join of a loop uses up a change.** README.md says to write a loop as two lines, and that
   changing between them costs nothing. With A-B-C and C-D-A, the journey from B to D at
   `max_changes` 0 gets "no route", though one train goes there.
5. **Two lines between the same stations count as different track.** A pass for one leaves the full
   fare on the other. An express out on one and back on the other pays one supplement (800 in all),
   where back on the same line pays two (1,300). An earlier ticket accepted both.

### What I tried
- 10,000 random trips and 5,000 journeys through the built program, against a model of my own that
  lists every route. They had flat fares, specials, expresses, passes on their first and last days,
  overlapping interchanges, many ties and names outside ASCII. All agreed.
- About 90 odd inputs: numbers at and past their limits, repeated and misspelled keys, bad dates,
  control characters in names, and JSON that's cut short, doubled or deeply nested. Also a full
  disk, closed output, and the program's output as its input.
- The library from another project, with the sample city and with a flat fare set in code.
- Journeys in a grid of 15 lines by 15, with shared stations or with an interchange at every
  crossing. The slowest took 2.2 s at five changes.

## 2027-01-08, a second review, at fb43297
The code hasn't changed since the review above, so its findings stand. I looked where it didn't, and
found one more bug, also of speed. I found no wrong fare, wrong route or panic in the command.

### Bug: a few interchanges take the owner's grid from one second to a minute and a half
**Input.** Three operators and 645 stations, where 15 lines cross 15 others and none share track.
There are nine interchanges, each of four neighboring crossings. This Python prints the network:

```python
import json
lines = {}
for n in range(15):
  lines[f"H{n}"] = {"operator": f"o{n % 3}", "stations": {f"{s}-{2 * n}": s for s in range(29)}}
  lines[f"V{n}"] = {"operator": f"o{n % 3}", "stations": {f"{2 * n}-{s}": s for s in range(29)}}
hubs = [[f"{x + a}-{y + b}" for a in (0, 2) for b in (0, 2)]
        for x in (4, 12, 22) for y in (4, 12, 22)]
operators = {f"o{n}": {"fares": [{"price": 200}]} for n in range(3)}
print(json.dumps({"operators": operators, "lines": lines, "interchanges": hubs}))
```

    echo '{"date": "2027-01-08", "from": "4-4", "to": "22-22", "max_changes": 5}' |
      tmp/main --cheapest network.json -

**Right answer.** H2 from 6-4 to 22-4, then V11 from 22-6 to 22-22, for 200, within ten seconds. The
search's ticket (8bdb205) sets that limit for any journey in a city of this size and shape, and
README.md says "one or two seconds". It warns that a denser network takes longer, but this one only
adds walks between 36 of its stations.

**What it did.** It gave that answer after **91 s**, on an idle machine. It took 5.6 s at four
changes, and 0.3 s at three. At five, it took 25 s with only the four corner interchanges, 10.4 s
with only the two at the journey's ends, and 0.9 s with none.

### For the owner to decide
README.md or NOTES.md allows each of these, but each could hurt a user. I ran them in the sample
city.

1. **Two expresses with a walk between them pay one supplement.** Add an interchange of Saltworks
   and Canal. Take the Seagull from Harbor to Saltworks, walk, and take it from Canal to Westgate.
   That's one supplement, and 560 in all. With a local train in place of the walk, it's two, and 810.
2. **Adding a discount can raise a fare.** With a pass for all of Shore, Harbor to Central costs 170.
   Add a discount of Coast 40 and Metro 0, and it costs 180. The new one wins for its larger sum,
   though this rider can use none of it.
3. **The search doesn't say when a fare table is too short.** Leave out Hill's last band. Eastgate
   to College, a direct train for 330, becomes three trains for 460, with no warning. Orchard to
   Summit, on one line, gets "no route … with at most 3 changes", which suggests allowing more. As a
   trip it gets the real reason, "Hill has no price for 12.2 km".
4. **A special doesn't price a ride that's beyond the table.** Move Summit to 40 km, and give Hill a
   special of 100 for one stop. College to Summit is one stop, and is refused.
5. **A slip in a shared station's name silently parts two lines.** Write "Eastgate " with a space on
   Ridge, and drop the discount there. The network is accepted, and Eastgate to Orchard, a direct
   train for 250, is sent round by Northgate for 400.

### What I tried
- About 100 timed searches, mostly in the owner's grid. It stayed under 4 s with a discount at each
  change of operator, hundreds of specials, long names, a pass for every line, 36 expired passes or
  six fast lines beside the others. Walks are what broke the limit: 105 interchanges of two stations
  took 42 s. Twenty lines that all cross took 2.4 s. A line of 5,000 stations, and a country of
  40,000 with as many specials (at three changes), each took under a second.
- Files through links, a loop of links, pipes, a named pipe, a folder, odd file names, swapped
  arguments, and standard input that's closed or pauses for 12 s.
- Other spellings in JSON: exponents, quoted numbers, nulls, wrong types, a byte-order mark, and a
  key repeated with an escape. Each was read exactly or refused. Wide, combining, right-to-left and
  empty names, and ones that look like JSON, came through in the receipt and in `--json`.
- The library from another project: a definition and a journey written as JSON and read back, 200
  searches as tasks on one network, and editing a definition after its network was made, which left
  that network alone. Setting a bad value in code, such as a falling band or a negative fare, stops
  the caller at that line, so none reached a quote.
