# Notes

## Rules that must always hold
A *ride* is consecutive travel with one operator, without leaving the gates. A *trip* gives its
route, and a *journey* gives two stations and asks for the cheapest route between them.

1. I pay no base fare for a section that my valid pass covers.
2. Changing trains within one operator, without leaving the gates, never starts a new minimum fare.
3. The operators' portions add up exactly to what I pay, and each gets what its own rides cost.
4. No discount takes a fare or a portion below zero.
5. A longer pass, or one more, for track that exists, never makes my trip dearer or gets it refused.
6. A child never pays more than an adult for the same trip, and a special never raises a fare.
7. My rides are my route's legs, each once and in order, and I'm charged only for the track between
   their stations.
8. A trip that can be ridden gets a quote, unless it's too large to add up. Being a child never gets
   it refused.
9. On each ride I get the operator's share of the best discount that fits each of its transfers, up
   to the base fare, and no other discount, whatever passes I hold. It comes off the adult's price,
   and not off a child's flat fare.
10. A pass's leg on one of the network's lines that I don't ride changes nothing about my trip.
11. The route that I'm given for a journey is allowed, and no allowed route costs me less. I'm never
    told "no route", in either wording, when an allowed one can be priced.
12. A journey's quote is exactly what I get by giving its route as a trip.
13. A longer pass or one more, for track that exists, or being a child, never makes my journey
    dearer or gets it refused.
14. A flat fare for children changes nothing for an adult, and nothing on another operator's rides.
15. Changing an operator's trains without leaving the gates never costs my child a second flat fare.
16. One supplement never covers trains on both sides of a walk.
17. I'm told "no route … with at most" so many changes only when no route is allowed.

## Other rules
- Stations on different lines that share a name are one station. Names are compared exactly, and
  one that begins or ends with white space gets the network refused.
- A band includes its end. A ride or an express that goes beyond its last band is refused.
- The route is priced as it's given, so track that's ridden twice counts twice.
- A pass is valid on its first and last days, and in both directions. One that isn't valid on the
  day is ignored.
- If a pass covers the middle of a ride, the two ends are one distance, with one minimum fare.
- Two rides with one operator aren't joined across another operator's ride, even a covered one.
- A short-hop special is a flat fare for up to so many stops, either anywhere on an operator's lines
  or among some of its stations. It counts every uncovered section as a stop, even on an express.
- A transfer gets one discount: the one that fits with the largest sum of shares, or the first of
  equal ones. Leaving the gates between two operators doesn't lose it.
- Consecutive legs of a ride on the same express pay one supplement, for their whole distance, until
  one starts at another station than the leg just before it ended at, or turns back along its line.
- A child pays half of each ride's adult price, after discounts and supplements, rounded as that
  operator says, unless it has a flat fare. Rounding up never takes it above the adult's.
- A flat fare isn't rounded, and is paid even where half fare would be less, or a pass covers part
  of the ride. Half of the sum of the ride's supplements is added, rounded as the operator says.
  Rounding up never takes that half above the sum.
- A ride that passes cover in full has no flat fare (rule 1), only the half of its supplements.
- A child's price for each ride stops at the adult's (rule 6). So a special, a discount or a pass
  can lower a flat fare, but only that far.
- A special or an express that can never apply is accepted.
- A route is allowed for a journey if it starts and ends at its stations or one walk from them, has
  at most `max_changes` + 1 legs, comes to no station twice, takes no express and never leaves the
  gates. The lowest fare wins, then the fewest legs, the shortest distance and the earliest names.
- The stations of an interchange are different stations, so a route may come to each of them once.
  It may pass one that's a walk from `to` and ride on, but it may not pass `to` and walk back.
- Two walks in a row aren't a connection, at either end of a journey or between its legs.
- A journey is refused for a valid pass's faulty leg on a line that any allowed route rides, even
  one that would lose or can't be priced. Rule 10 is only about trips.
