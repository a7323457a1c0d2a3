# Through fares

A library that builds a rail fare across several operators, and a small command that drives it. Give
it a network and a trip, and it shows the fare, how it came about, and each operator's portion. Or
give it two stations, and it finds the cheapest route between them.

    stet build
    tmp/main examples/city.json examples/commute.json

```text
Coast: Harbor to Westgate
  base fare for 22 km            310
  transfer discount              -20
  Seagull supplement for 22 km   400
  child reduction               -350

Metro: Westgate to Eastgate
  pass covers 5.7 km               0
  One Stop special for 3.3 km    130
  transfer discount              -40
  child reduction                -40

Hill: Eastgate to College
  base fare for 9.9 km           330
  transfer discount              -40
  child reduction               -145

Fare                             535
  to Coast                       340
  to Metro                        50
  to Hill                        145
```

Add `--json` for the same as JSON, or give `-` as the trip to read it from standard input. The
command exits with 1 if the trip can't be priced, 2 for bad input and 3 if its output was lost.

## Finding the cheapest route
With `--cheapest`, the second input is a *journey*, such as examples/journey.json:

```json
{"date": "2027-01-08", "from": "Harbor", "to": "College"}
```

    tmp/main --cheapest examples/city.json examples/journey.json

```text
Take Shore from Harbor to Westgate
Take Red from Westgate to Central
Take Blue from Central to Northgate
Take Ridge from North Square to College

Coast: Harbor to Westgate
  base fare for 22 km          310
  transfer discount            -20

Metro: Westgate to Northgate
  base fare for 8.7 km         210
  transfer discount            -10

Hill: North Square to College
  base fare for 7.3 km         250

Fare                           740
  to Coast                     290
  to Metro                     200
  to Hill                      250
```

With `--json`, the quote has a first field, `route`, which can be pasted into a trip.

**The search knows nothing of timetables.** The cheapest route may be slow, or have no train when
you want one.

A route is *allowed* if:
- It starts at `from`, or a station that shares an interchange with it, and ends likewise at `to`.
  Its legs connect as a trip's do.
- It has at most `max_changes` + 1 legs. Walking through an interchange isn't a leg.
- It comes to no station twice, counting `from`, `to` and those passed through. Changing trains at a
  station is one visit.
- It takes no express, and never leaves the gates.

Each is priced as a trip, for this rider, date and passes. One that's beyond a fare table or too
large to add up is passed over. The lowest fare wins, then the fewest legs, and then the shortest
distance, covered or not. After that, the first leg that differs decides: the earlier line name,
then `from`, then `to`, by Unicode code points.

A journey is refused, with exit code 1, for the first of these that applies:
1. `from`, or else `to`, is on no line.
2. They're the same station or share an interchange, so no train is needed.
3. A valid pass has a leg on an unknown line, or a faulty one on a line that any allowed route
   rides, even one that wouldn't win. A misspelling there could hide the cheapest route.
4. No route is allowed: "no route from Harbor to College with at most 1 change".
5. All are passed over: "no route from Orchard to Summit can be priced: Hill has no price for
   12.2 km". The reason is what the first allowed route gets as a trip, in the order for ties.

### How long it takes
The search works out the best that each way to start could lead to, and skips those that can't win.
It usually takes under 0.05 s at three changes and 0.2 s at five, both in a city of about 600
stations where 15 lines cross 15 others, with or without interchanges, and in one where eight lines
share a trunk. Scripts hold those to one second and ten, with bands, discounts and passes.

These can still be slow:
- **A valid pass with a faulty leg.** To learn whether its line counts, the search goes through
  every allowed route. At five changes, that can take about a minute in those cities, whether or not
  the journey is then refused. Mend the leg or leave it out.
- **Fares that would reward coming to a station twice,** as when a discount is worth more than a
  short ride. Such routes aren't allowed, but they look promising until they're tried. The slowest
  of 30,000 made-up journeys with such fares took 1.5 s, and a denser city could take much longer.
- **A much larger network.** A grid of 40,000 stations takes about 3 s at three changes.

## The library
In your own project, run `stet add DIR rail/fares`, where DIR is this folder. With a copy of
examples/city.json beside your code:

```stet
import rail/fares { Leg, Network, Trip }
import time

const city: Str = embed "city.json"

fn main() {
  route: List<Leg> = [
    Leg { line: "Shore", from: "Harbor", to: "Westgate" },
    Leg { line: "Red", from: "Westgate", to: "Central" },
  ]
  date = time.Date { year: 2027, month: 1, day: 7 }
  quote = fares.price(Network.from_json(city), Trip { date, route })
  for operator, amount in quote.portions { Console.print("{operator} {amount}") }
  Console.print("{quote.total}")  // Coast 290 and Metro 170 make 460.
}
```

`Network.new` takes a `Definition` that's built in code. `fares.price` fails with a `Refusal`,
and `quote.charges` has the steps for each ride.

`fares.cheapest(network, Journey { date, from: "Harbor", to: "College" })` returns a `PricedRoute`,
which has the `route` and its `quote`, or fails with a `JourneyRefusal`.

## How a fare is built
The route is joined into *rides*. A ride is consecutive travel with one operator, without leaving
the gates. Then, for each ride:

1. Sections that a valid pass covers are removed. If none is left, there's no base fare.
2. The remaining distances are added up and priced once, from the operator's bands.
3. The cheapest short-hop special that fits those sections replaces that price, if it's lower.
4. The operator's share of the discount for a transfer at either end comes off, down to zero,
   whether or not a pass covers the ride on either side. A share that isn't used goes to nobody.
5. A supplement is added for each run of legs on one express. A pass doesn't cover it. A leg starts
   a new run if it starts at another station than the one where the leg before it ended, on whatever
   line. So does one that's on the same line as that leg, and goes the other way. A change of line
   is never taken as turning back, even if the new line leads back to where the rider was.
6. A child pays half of the result, rounded as the operator says, unless it has a flat fare.

### A flat fare for children
If an operator has a `child_flat_fare`, a child pays that for each ride in place of what steps 2 to
4 come to, even where half fare would be less. It isn't rounded, and no special, discount or pass
for part of the ride comes off it. The other operator at a transfer still gives its own share. Half
of the sum of the ride's supplements is added, rounded as the operator says, but never above that
sum. So a flat fare of 100 and a supplement of 250, rounded down to 10, make 220.

There are two exceptions:
- A ride that passes cover in full has no flat fare, only the half of its supplements.
- A child never pays more for a ride than an adult would. With a flat fare of 150, a ride that costs
  an adult 110 costs a child 110.

The quote still shows the adult's steps, and the child reduction is the adult's price less the
child's. A ride that's beyond the operator's table is still refused.

## The input
Prices are whole numbers of the currency's smallest unit, and distances are kilometers with up to
three decimals. Fields marked ? may be left out, and an unknown field is refused.

| A network (examples/city.json) | Has |
|-|-|
| `operators` | By name: `fares`, `short_hops`?, `expresses`?, `child_rounding`? and `child_flat_fare`? |
| … `fares` | Bands of `up_to_km` and `price`, in order. Prices can't fall, and the last band needs no end |
| … `short_hops` | `name`, `up_to_stops`, `price` and `among`?, the stations that it's limited to |
| … `expresses` | By name: its `lines`, and its `supplements` as bands |
| … `child_rounding` | A `step`, and a `direction` of `up` or `down`. The default is down to a whole unit |
| … `child_flat_fare` | What a child pays for a ride, however far. It may be 0. Without it, a child pays half |
| `lines` | By name: the `operator`, and its `stations` in any order, each with its distance along the line |
| `interchanges`? | Groups of stations with different names, between which a rider can change |
| `transfer_discounts`? | `shares`, what each of two operators gives, and `at`?, the stations where |

| A trip (examples/commute.json) | Has |
|-|-|
| `date` | The day of travel |
| `rider`? | `adult`, the default, or `child` |
| `route` | Legs of `line`, `from`, `to`, `express`? and `left_gates_before`? |
| `passes`? | `first_day`, `last_day`, and a `route` of `line`, `from` and `to` |

| A journey (examples/journey.json) | Has |
|-|-|
| `date`, `rider`? and `passes`? | As in a trip |
| `from` and `to` | Two stations |
| `max_changes`? | A whole number from 0 to 5. The default is 3 |

A special's `among` must list the stations that are passed through too, and not only those where a
rider gets on and off. A special or an express that can never apply is accepted.

Lines meet where their stations have exactly the same name. A network is refused if a station's name
begins or ends with white space, including Unicode's, such as a no-break space. Any other
misspelling, even a capital letter or a zero-width space, still makes a different station.

A station appears once on a line, so write a loop or a branch as two lines. Changing between them
costs nothing.

Each station in a discount's `at` must be on a line of one of its two operators, and either be on a
line of the other or share an interchange with a station that is. Otherwise the network is refused,
with the discount and its first wrong station. So is one with an empty `at`.

A pass covers only the lines that it names, even where another runs between the same stations. So
write a fast and a stopping service as one line if a pass should cover both.

A pass's leg on one of the network's lines that the trip doesn't ride is ignored, whatever its
stations. A valid pass's leg on an unknown line, or a faulty one on a line that's ridden, gets the
trip refused, since it may be a misspelling.

## What's proved, and what's tested
These are proved of `fares.price`, for every network and every trip:
- It always ends, with a quote or a refusal, and never panics. Running out of memory isn't covered.
- A trip gets a quote exactly when all of these hold, unless its distances or prices are too large
  to add up in 64 bits:
  - It has legs. Each is between two stations of its line, and connects with the one before.
  - Its expresses run on their legs' lines.
  - No charged or express distance is beyond its table.
  - Each leg of its valid passes is for track that exists, or is on a known line that isn't ridden.
- A longer pass, or one more, for track that exists, never makes a trip dearer or gets it refused.
- A pass's leg on a known line that the trip doesn't ride changes nothing in its quote or refusal.
- A trip that's priced for an adult is priced for a child, and costs no more.
- Where an operator has a flat fare, a child who keeps to its trains, inside the gates, pays no more
  than one flat fare and the supplements.
- Adding, changing or removing a flat fare never gets an adult's trip refused. Nor does it change
  what an adult pays for any ride, or what a child pays for another operator's ride or for one that
  passes cover in full.

And of every quote:
- The rides hold the route's legs, each once and in order. A new ride starts exactly where the rider
  changes operator or leaves the gates, and each ride has one charge.
- A leg's sections are all the track between its two stations, cut at each station on the way, in
  whatever order the line lists them. A ride's covered and charged distances add up to its legs'.
- The distance that's charged is exactly that of the ride's sections that no valid pass covers, and
  a ride that's covered in full has no base fare.
- That distance is priced once, by the band that it falls in, or at the lower price of one of the
  operator's own specials. That a rider gets the special that's due, and no other, is only tested.
- A ride's discount is exactly its operator's share of the best discount that fits the transfer at
  each end, up to its base fare, whatever passes the rider holds. Which ones fit is only tested.
- A ride's supplements add up to the band's price for each run of legs on one express, and no run
  has legs on both sides of a walk. That a run ends where the service changes or the rider turns
  back, and nowhere else, is only tested.
- A charge's steps add up to its amount. A child pays half, rounded as the operator says, or else
  one flat fare and half of the supplements, as described above, and never more than the adult's
  price.
- The portions add up to the fare, and each is the sum of that operator's own rides.

And of every network that's accepted: if a discount has an `at`, it names at least one station, and
the two operators meet at each. That a sound network is accepted is only tested.

And of `fares.cheapest`, for every network and every journey:
- It always ends, though it may take minutes or more, and never panics. Running out of memory or
  stack isn't covered.
- The route that it gives is allowed, and no allowed route costs less. It never says "no route", in
  either wording, when an allowed one can be priced.
- It says "no route … with at most" so many changes only when no route is allowed. Otherwise its
  reason is one that an allowed route gets as a trip. That it's the first route's is only tested.
- The quote is exactly what `fares.price` gives for that route.
- It gives a route or says "no route" exactly when both stations exist, a train is needed and no
  pass is faulty (refusals 1 to 3, above).
- A journey that gets a route for an adult gets one for a child, and costs no more. So does one
  with passes that cover at least as much, as long as none of them is faulty in that way.

The rest is only tested:
- By examples, and against a plain model on 8,000 made-up trips: which special applies, which
  discounts fit a transfer, where a run on an express ends, the name and distance shown for each
  supplement, and the reason given when a table or an express refuses a trip. The model compares
  every field of the quote. Its cities have unordered stations, interchanges, flat fares and tables
  that end.
- On made-up trips: that a flat fare leaves every other field of an adult's quote, or of another
  operator's charge, as it was, and changes no reason for a refusal.
- By examples, and on 4,300 made-up journeys against a plain model that lists every allowed route:
  which of two equally cheap routes wins, which of the first three refusals is given, with what
  station or reason, and whose reason is given when no route can be priced.
- By scripts, on examples and on 90 made-up journeys: how long a search takes.
- With each of Unicode's white space characters: that a station's name can't begin or end with one.
- By an example, and on 2,000 made-up trips: that taking a special away never lowers a trip's fare.
- By examples alone: which stations connect (the proofs take that on trust), the other reasons for
  refusing a trip, which other networks are refused and the reason given for any, reading JSON,
  printing a quote or a route, and the command's exit codes.

The rules on single values, such as that bands rise and that no price is negative, are checked at
run time as those values are read or built.
