# Notes

## Rules that must always hold
These are in a rider's words. README.md says what a *trip*, a *journey* and a *ride* are.

1. I pay no base fare for a section that my valid pass covers.
2. Changing trains within one operator, without leaving the gates, never starts a new minimum fare,
   or costs my child a second flat fare.
3. The operators' portions add up exactly to what I pay, and each gets what its own rides cost.
4. My rides are my route's legs, each once and in order, and I'm charged only for the track between
   their stations.
5. A trip that can be ridden gets a quote, unless it's too large to add up.
6. Being a child never makes my trip or journey dearer, or gets it refused. Nor does a longer pass,
   or one more, for track that exists.
7. A pass's leg on one of the network's lines that I don't ride changes nothing about my trip. This
   isn't promised of a journey.
8. A special never raises a fare.
9. On each ride I get the operator's share of the best discount that fits each of its transfers, and
   no other discount, whatever passes I hold. It stops at the base fare, so it takes no fare or
   portion below zero. It comes off the adult's price, and not off a child's flat fare.
10. One supplement never covers trains on both sides of a walk.
11. A flat fare for children changes nothing for an adult, and nothing on another operator's rides.
12. The route that I'm given for a journey is allowed, and no allowed route costs me less. Its quote
    is exactly what I get by giving that route as a trip.
13. I'm never told "no route" when an allowed one can be priced, and I'm told "no route … with at
    most" so many changes only when none is allowed.

## Other rules
- A band includes its end. A ride or an express that goes beyond its last band is refused, even if a
  special fits the ride.
- The route is priced as it's given, so track that's ridden twice counts twice.
- A pass is valid on its first and last days, and in both directions. One that isn't valid on the
  day is ignored.
- Two rides with one operator aren't joined across another operator's ride, even a covered one.
- A special counts every uncovered section as a stop, even on an express.
- A transfer gets one discount: the one that fits with the largest sum of shares, or the first of
  equal ones, even if another would save this rider more. Leaving the gates between two operators
  doesn't lose it.
- The stations of an interchange are different stations, so a journey's route may come to each of
  them once. It may pass one that's a walk from `to` and ride on, but may not pass `to` and walk
  back.
- Two walks in a row aren't a connection, at either end of a journey or between legs.
