# Through fares

A commuter may cross three railways on one trip, each with its own fare table. This library works
out what they pay, after passes, specials, discounts and supplements, and how much of it goes to
each operator. It can also find the cheapest route between two stations. A small command drives it.

## Pricing a trip
The command reads two JSON files. The *network* has a city's lines and fare tables, and the *trip*
has a date, a route and any passes. From this folder, build it and price a child's commute:

    stet build
    tmp/main examples/city.json examples/commute.json

```text
Coast: Harbor to Westgate
  base fare for 22 km            310
  transfer discount              -20
  Seagull supplement for 22 km   400
  child reduction               -350

Metro: Westgate to Eastgate
  pass covers 5.7 km               0
  One Stop special for 3.3 km    130
  transfer discount              -40
  child reduction                -40

Hill: Eastgate to College
  base fare for 9.9 km           330
  transfer discount              -40
  child reduction               -145

Fare                             535
  to Coast                       340
  to Metro                        50
  to Hill                        145
```

Add `--json` for the same as JSON, or give `-` as the trip to read it from standard input. The
command exits with 1 if the trip can't be priced, 2 for bad input and 3 if its output was lost.

## Finding the cheapest route
With `--cheapest`, the second input is a *journey*, which gives two stations in place of a route.
This one is examples/journey.json:

```json
{"date": "2027-01-08", "from": "Harbor", "to": "College"}
```

    tmp/main --cheapest examples/city.json examples/journey.json

```text
Take Shore from Harbor to Westgate
Take Red from Westgate to Central
Take Blue from Central to Northgate
Take Ridge from North Square to College

Coast: Harbor to Westgate
  base fare for 22 km          310
  transfer discount            -20

Metro: Westgate to Northgate
  base fare for 8.7 km         210
  transfer discount            -10

Hill: North Square to College
  base fare for 7.3 km         250

Fare                           740
  to Coast                     290
  to Metro                     200
  to Hill                      250
```

With `--json`, the quote has a first field, `route`, which can be pasted into a trip.

**The search knows nothing of timetables.** The cheapest route may be slow, or have no train when
you want one.

A route is *allowed* if:
- It starts at `from`, or a station that shares an interchange with it, and ends likewise at `to`.
  Its legs connect as a trip's do.
- It has at most `max_changes` + 1 legs. Walking through an interchange isn't a leg.
- It comes to no station twice, counting `from`, `to` and those passed through. Changing trains at a
  station is one visit.
- It takes no express, and never leaves the gates.

Each is priced as a trip, for this rider, date and passes. One that's beyond a fare table or too
large to add up is passed over. The lowest fare wins, then the fewest legs, and then the shortest
distance, covered or not. After that, the first leg that differs decides: the earlier line name,
then `from`, then `to`, by Unicode code points.

A journey is refused, with exit code 1, for the first of these that applies:
1. `from`, or else `to`, is on no line.
2. They're the same station or share an interchange, so no train is needed.
3. A valid pass has a leg on an unknown line, or a faulty one on a line that any allowed route
   rides, even one that wouldn't win or can't be priced. A leg is *faulty* unless it's between two
   different stations of its line. A misspelling there could hide the cheapest route.
4. No route is allowed: "no route from Harbor to College with at most 1 change".
5. All are passed over: "no route from Orchard to Summit can be priced: Hill has no price for
   12.2 km". The reason is what the first allowed route gets as a trip, in the order for ties.

### How long it takes
The search works out the best that each way to start could lead to, and skips those that can't win.
It usually takes under 0.05 s at three changes and 0.2 s at five, both in a city of about 600
stations where 15 lines cross 15 others, with or without interchanges, and in one where eight lines
share a trunk. Scripts hold those to one second and ten, with bands, discounts and passes.

These can still be slow:
- **A valid pass with a faulty leg.** To learn whether its line counts, the search goes through
  every allowed route. At five changes, that can take about a minute in those cities, whether or not
  the journey is then refused. Mend the leg or leave it out.
- **Fares that would reward coming to a station twice,** as when a discount is worth more than a
  short ride. Such routes aren't allowed, but they look promising until they're tried. The slowest
  of 30,000 made-up journeys with such fares took 1.5 s, and a denser city could take much longer.
- **A much larger network.** A grid of 40,000 stations takes about 3 s at three changes.

## The library
In your own project, run `stet add DIR rail/fares`, where DIR is this folder. This program then
prices a trip, if there's a copy of examples/city.json beside it:

```stet
import rail/fares { Leg, Network, Trip }
import time

const city: Str = embed "city.json"

fn main() {
  route: List<Leg> = [
    Leg { line: "Shore", from: "Harbor", to: "Westgate" },
    Leg { line: "Red", from: "Westgate", to: "Central" },
  ]
  date = time.Date { year: 2027, month: 1, day: 7 }
  quote = fares.price(Network.from_json(city), Trip { date, route })
  for operator, amount in quote.portions { Console.print("{operator} {amount}") }
  Console.print("{quote.total}")  // Coast 290 and Metro 170 make 460.
}
```

`Network.new` takes a `Definition` that's built in code. `fares.price` fails with a `Refusal`,
and `quote.charges` has the steps for each ride.

`fares.cheapest(network, Journey { date, from: "Harbor", to: "College" })` returns a `PricedRoute`,
which has the `route` and its `quote`, or fails with a `JourneyRefusal`.

## How a fare is built
The route is joined into *rides*. A ride is consecutive travel with one operator, without leaving
the gates. Then, for each ride:

1. Sections that a valid pass covers are removed. If none is left, there's no base fare.
2. The remaining distances are added up and priced once, from the operator's bands.
3. The cheapest short-hop special that fits those sections replaces that price, if it's lower.
4. The operator's share of the discount for a transfer at either end comes off, down to zero,
   whether or not a pass covers the ride on either side. A share that isn't used goes to nobody.
5. A supplement is added for each run of legs on one express. A pass doesn't cover it. A leg starts
   a new run if it starts at another station than the one where the leg before it ended, on whatever
   line. So does one that's on the same line as that leg, and goes the other way. A change of line
   is never taken as turning back, even if the new line leads back to where the rider was.
6. A child pays half of the result, rounded as the operator says, unless it has a flat fare.
   Rounding up never takes that above the adult's price.

### A flat fare for children
If an operator has a `child_flat_fare`, a child pays that for each ride in place of what steps 2 to
4 come to, even where half fare would be less. It isn't rounded, and no special, discount or pass
for part of the ride comes off it. The other operator at a transfer still gives its own share. Half
of the sum of the ride's supplements is added, rounded as the operator says, but never above that
sum. So a flat fare of 100 and a supplement of 250, rounded down to 10, make 220.

There are two exceptions:
- A ride that passes cover in full has no flat fare, only the half of its supplements.
- A child never pays more for a ride than an adult would. With a flat fare of 150, a ride that costs
  an adult 110 costs a child 110.

The quote still shows the adult's steps, and the child reduction is the adult's price less the
child's. A ride that's beyond the operator's table is still refused.

## The input
Prices are whole numbers of the currency's smallest unit, and distances are kilometers with up to
three decimals. Fields marked ? may be left out, and an unknown field is refused.

| A network (examples/city.json) | Has |
|-|-|
| `operators` | By name: `fares`, `short_hops`?, `expresses`?, `child_rounding`? and `child_flat_fare`? |
| … `fares` | Bands of `up_to_km` and `price`, in order. Prices can't fall, and the last band needs no end |
| … `short_hops` | `name`, `up_to_stops`, `price` and `among`?, the stations that it's limited to |
| … `expresses` | By name: its `lines`, and its `supplements` as bands |
| … `child_rounding` | A `step`, and a `direction` of `up` or `down`. The default is down to a whole unit |
| … `child_flat_fare` | What a child pays for a ride, however far. It may be 0. Without it, a child pays half |
| `lines` | By name: the `operator`, and its `stations` in any order, each with its distance along the line |
| `interchanges`? | Groups of stations with different names, between which a rider can change |
| `transfer_discounts`? | `shares`, what each of two operators gives, and `at`?, the stations where |

| A trip (examples/commute.json) | Has |
|-|-|
| `date` | The day of travel |
| `rider`? | `adult`, the default, or `child` |
| `route` | Legs of `line`, `from`, `to`, `express`? and `left_gates_before`? |
| `passes`? | `first_day`, `last_day`, and a `route` of `line`, `from` and `to` |

| A journey (examples/journey.json) | Has |
|-|-|
| `date`, `rider`? and `passes`? | As in a trip |
| `from` and `to` | Two stations |
| `max_changes`? | A whole number from 0 to 5. The default is 3 |

A special's `among` must list the stations that are passed through too, and not only those where a
rider gets on and off. A special or an express that can never apply is accepted.

Lines meet where their stations have exactly the same name. A network is refused if a station's name
begins or ends with white space, including Unicode's, such as a no-break space. Any other
misspelling, even a capital letter or a zero-width space, still makes a different station.

A station appears once on a line, so write a loop or a branch as two lines. Changing between them
starts no new fare, but it does use one of a journey's `max_changes`.

Each station in a discount's `at` must be on a line of one of its two operators, and either be on a
line of the other or share an interchange with a station that is. Otherwise the network is refused,
with the discount and its first wrong station. So is one with an empty `at`.

A pass covers only the lines that it names, even where another runs between the same stations. So
write a fast and a stopping service as one line if a pass should cover both.

A pass's leg on one of the network's lines that the trip doesn't ride is ignored, whatever its
stations. A valid pass's leg on an unknown line, or a faulty one on a line that's ridden, gets the
trip refused, since it may be a misspelling.

## What's proved
These hold for every input, unless the program runs out of memory or stack.

- **Answers.** `fares.price` and `fares.cheapest` always end, and never panic. A trip gets a quote
  exactly when its route can be ridden, its passes are acceptable and it's within its tables, unless
  its distances or undiscounted prices are too large to add up in 64 bits.
- **Rides.** A new ride starts exactly where the rider changes operator or leaves the gates. Its
  charged distance is exactly the track that it goes over and no valid pass covers. That's priced
  once, by its band or a cheaper special of its operator's. A ride covered in full has no base fare.
- **Discounts, supplements and children.** A ride gets its operator's share of the best discount
  that fits each of its transfers, up to its base fare. Each run on an express pays its band's
  supplement, and no run spans a walk. A child pays half or a flat fare, as described above.
- **Portions.** They add up to the fare, and each is the sum of its operator's own rides.
- **Better terms never cost more.** Being a child never makes a trip or a journey dearer, or gets it
  refused. Nor does a longer pass, or one more, for track that exists.
- **What makes no difference.** A pass's leg on a known line that a trip doesn't ride changes
  nothing. A flat fare never gets an adult's trip refused, or changes what's paid for an adult's
  ride, another operator's ride or one that's covered in full.
- **The cheapest route** is allowed, no allowed route costs less, and its quote is what it gets as a
  trip. Unless one of refusals 1 to 3 applies, a route is found whenever an allowed one can be
  priced. Refusal 4 comes only when none is allowed, and 5 gives an allowed route's reason.
- **Networks.** In one that's accepted, a discount's `at` is never empty, and its operators meet at
  each of those stations.

## What's only tested
Examples test these, and most of the first three are also compared with plain models, on thousands
of made-up trips and journeys.

- The proofs take on trust which stations connect, which discounts fit a transfer, and where else
  than at a walk a run on an express ends.
- They don't show that a rider gets the special that's due and no other, or that each supplement
  has the right name and distance.
- They don't show which of two equally cheap routes wins, or which reason a refusal gives.
- They don't show that taking a special away never lowers a fare, or that a flat fare leaves the
  steps of other rides as they were.
- They don't cover which other networks are refused or accepted, reading JSON, printing, the
  command's exit codes or how long a search takes.

The rules on single values, such as that bands rise and that no price is negative, are checked at
run time, as those values are read or built.
