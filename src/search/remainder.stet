// Sums up the end of a route in a few numbers, which are all that its start needs to bound the
// fare. They're worked out backward, from the journey's end, and never overstate the truth.
import ../base_fare { BaseFare }
import ../charge
import ../definition { Operator, ShortHop }
import ../track { Section }
import ../transfers { Offer }
import ../trip { Rider }
import ../units { Km, Money }
import ./proofs/tail { Tail }
import ./rank { Score }
import ./stint { Meters, Stint }

pub data Remainder {
  charged: Stint = Stint {},  // What's left to pay for on the ride that the rider is on.
  leaving: Money = 0,         // Its operator's share for the transfer at that ride's end.
  later: Money? = 0,          // The fare for the rides after it, if they have one.
  legs: Size,                 // How many the whole route has.
  meters: Meters = 0,         // How far is left to go, covered or not.
}

// The remainder overstates nothing about what's left to pay. `hops` are the current operator's.
pub spec fn Remainder.bounds(self, hops: [ShortHop], rest: Tail) -> Bool {
  @charged.bounds(hops, rest.charged)
    and @leaving >= rest.leaving
    and @later is some(later)
    and later <= rest.later
}

// There's a remainder, and one that bounds the tail if that has a price.
pub spec fn has_bound(remainders: [Remainder], hops: [ShortHop], rest: Tail?) -> Bool {
  remainders.size > 0
    and if rest is some(priced) {
      any each in remainders { each.bounds(hops, priced) }
    }
}

// What remains at the journey's end. The second stands for a route that turns out to have no price,
// which only its legs and distance can rank.
pub fn at_the_end(legs: Size) -> List<Remainder> {
  [Remainder { legs }, Remainder { legs, later: none }]
}

// What remains on boarding a leg, for each of those that may remain at its end.
pub fn with_leg(
  after: [Remainder],
  operator: Operator,
  charged: [Section],
  km: Km,
) -> List<Remainder> {
  claim result.size == after.size
  claim every rest: Tail {
    if has_bound(after, operator.short_hops, rest) {
      has_bound(result, operator.short_hops, Tail { ..rest, charged: charged + rest.charged })
    }
  }

  first = Stint.of(operator, charged)
  aboard = after.map(each => Remainder {
    ..each,
    charged: first.joined(each.charged),
    meters: each.meters.saturating_add(km.units),
  })

  prove every rest: Tail, at: Size {
    if at < after.size and after[at].bounds(operator.short_hops, rest) {
      aboard[at].bounds(operator.short_hops, Tail { ..rest, charged: charged + rest.charged })
    }
  } by {
    stint.joining_keeps_the_bound(
      first,
      after[at].charged,
      operator.short_hops,
      charged,
      rest.charged,
    )
  }

  aboard
}

// What remains before a ride, for each of those that may remain at its start. For the transfer onto
// it, `boarding` is this operator's share, and `leaving` is the other's.
pub fn before_ride(
  aboard: [Remainder],
  operator: Operator,
  rider: Rider,
  boarding: Money,
  leaving: Money,
) -> List<Remainder> {
  claim result.size == aboard.size
  claim every ride: Tail, hops: List<ShortHop> {
    if ride.leaving >= 0 and has_bound(aboard, operator.short_hops, ride) {
      has_bound(result, hops, tail.before_ride(operator, rider, ride, boarding, leaving))
    }
  }

  before = aboard.map(each => {
    Remainder { ..each, charged: Stint {}, leaving, later: each.fare(operator, rider, boarding) }
  })

  prove every ride: Tail, at: Size {
    if at < aboard.size
        and ride.leaving >= 0
        and aboard[at].bounds(operator.short_hops, ride)
        and tail.before_ride(operator, rider, ride, boarding, leaving) is some(rest) {
      before[at].later is some(fare) and fare <= rest.later
    }
  } by {
    bounds_the_fare(aboard[at], operator, rider, boarding, leaving, ride)
  }

  before
}

// This is only for what remains before a route's first leg, where all of its rides are later ones.
pub fn Remainder.score(self) -> Score { Score { fare: @later, legs: @legs, meters: @meters } }

// The fare for a ride that starts here and takes no express, and for those after it.
fn Remainder.fare(self, operator: Operator, rider: Rider, boarding: Money) -> Money? {
  base = BaseFare {
    covered_km: 0,
    charged_km: @charged.km(),
    price: try @charged.base_price(operator),
  }

  adult = base.price - Offer { boarding, leaving: @leaving }.discount_on(base.price)
  (try @later).checked_add(charge.price_for(rider, operator, base, 0, adult))
}

// However a route starts, this remainder can stand for the other. Less to pay for on this ride may
// not lower the fare, so it doesn't make up for more legs or distance. A lower `later` does.
fn Remainder.is_as_good_as(self, other: Remainder) -> Bool {
  theirs = other.later else return @later is none and (@legs, @meters) <= (other.legs, other.meters)
  @later is some(mine)
    and (mine, @legs, @meters) <= (theirs, other.legs, other.meters)
    and @leaving >= other.leaving
    and @charged.is_as_good_as(other.charged)
}

// Adds remainders, and keeps only those that could be the best for some start of a route.
pub fn keep_best(edit kept: List<Remainder>, found: [Remainder]) {
  claim every hops: List<ShortHop>, rest: Tail? {
    if has_bound(found, hops, rest) or has_bound(old kept, hops, rest) {
      has_bound(kept, hops, rest)
    }
  }

  for each in found { keep_if_best(edit kept, each) }
}

fn keep_if_best(edit kept: List<Remainder>, found: Remainder) {
  claim kept.size > 0
  claim every hops: List<ShortHop>, rest: Tail {
    if found.bounds(hops, rest) or has_bound(old kept, hops, rest) { has_bound(kept, hops, rest) }
  }

  if kept.any(other => other.is_as_good_as(found)) { return }
  kept.retain(other => not found.is_as_good_as(other))
  kept.push(found)
}

proof fn bounds_the_fare(
  remainder: Remainder,
  operator: Operator,
  rider: Rider,
  boarding: Money,
  leaving: Money,
  ride: Tail,
) {
  require remainder.bounds(operator.short_hops, ride), ride.leaving >= 0

  claim if tail.before_ride(operator, rider, ride, boarding, leaving) is some(rest) {
    remainder.fare(operator, rider, boarding) is some(fare) and fare <= rest.later
  }

  stint.bounds_the_base_price(remainder.charged, operator, ride.charged)
}
