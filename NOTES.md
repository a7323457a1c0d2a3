# Notes

## Open questions
1. **Should a special or an express that can never apply get its network refused,** as a discount at
   the wrong station does? Today they're accepted. So a special whose `among` has no two neighboring
   stations is silently never given, and an express with no `lines` can't be ridden.

## Rules that must always hold
A *ride* is consecutive travel with one operator, without leaving the gates.

1. I pay no base fare for a section that my valid pass covers.
2. Changing trains within one operator, without leaving the gates, never starts a new minimum fare.
3. The operators' portions add up exactly to what I pay, and each gets what its own rides cost.
4. No discount takes a fare or a portion below zero.
5. A longer pass, or one more, for track that exists, never makes my trip dearer or gets it refused.
6. A child never pays more than an adult for the same trip, and a special never raises a fare.
7. My rides are my route's legs, each once and in order, and I'm charged only for the track between
   their stations.
8. A trip that can be ridden gets a quote, unless it's too large to add up. Being a child never gets
   it refused.
9. On each ride I get the operator's share of the best discount that fits each of its transfers, up
   to the base fare, and no other discount, whatever passes I hold.
10. A pass's leg on one of the network's lines that I don't ride changes nothing about my trip.

## Other rules
- Stations on different lines that share a name are one station. Names are compared exactly.
- A band includes its end. A ride or an express that goes beyond its last band is refused.
- The route is priced as it's given, so track that's ridden twice counts twice.
- A pass is valid on its first and last days, and in both directions. One that isn't valid on the
  day is ignored.
- If a pass covers the middle of a ride, the two ends are one distance, with one minimum fare.
- Two rides with one operator aren't joined across another operator's ride, even a covered one.
- A short-hop special is a flat fare for up to so many stops, either anywhere on an operator's lines
  or among some of its stations. It counts every uncovered section as a stop, even on an express.
- A transfer gets one discount: the one that fits with the largest sum of shares, or the first of
  equal ones. Leaving the gates between two operators doesn't lose it.
- Consecutive legs of a ride on the same express pay one supplement, for their whole distance, until
  one turns back along the line of the leg just before it.
- A child pays half of each ride's adult price, after discounts and supplements, rounded as that
  operator says. Rounding up never takes it above the adult's.
