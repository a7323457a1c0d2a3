// Sums up some of a ride's charged sections, so that its base fare can be bounded a leg at a time.
import ../bands
import ../base_fare { fits, qualifies }
import ../definition { Operator, ShortHop, Stops }
import ../track { Section }
import ../units { Km, Money }
import ./proofs/tail

// A sum that's too large to hold stops at the largest number, which is still a lower bound.
pub type Meters = Int where it >= 0

// One with no distance has no sections, and so rules out no special.
pub data Stint {
  meters: Meters = 0,
  stops: Int = 0,
  specials: Set<Special> = Set(),  // Those that fit all of its sections.
}

// One of an operator's short hops, with its position among them.
pub data Special { at: Size, up_to_stops: Stops, price: Money }

// The stint overstates nothing about these sections, and has each special that fits them.
pub spec fn Stint.bounds(self, hops: [ShortHop], sections: [Section]) -> Bool {
  @meters == 0
    or (@meters <= sections.sum(section => section.km()).units and every at, hop in hops {
      if fits(hop, sections) { @stops <= sections.size and @has_special(at, hop) }
    })
}

spec fn Stint.has_special(self, at: Int, hop: ShortHop) -> Bool {
  any special in @specials {
    special.at == at and special.up_to_stops == hop.up_to_stops and special.price == hop.price
  }
}

pub fn Stint.of(operator: Operator, sections: [Section]) -> Stint {
  claim result.bounds(operator.short_hops, sections)

  if sections.is_empty() { return Stint {} }

  var meters: Meters = 0
  for at, section in sections {
    invariant meters <= sections[..at].sum(each => each.km()).units

    meters = meters.saturating_add(section.km().units)
  }

  var specials = Set<Special>()
  for at, hop in operator.short_hops {
    if qualifies(sections, hop) {
      specials.add(Special { at, up_to_stops: hop.up_to_stops, price: hop.price })
    }
  }

  Stint { meters, stops: sections.size, specials }
}

pub fn Stint.km(self) -> Km { Km.units(@meters) }

pub fn Stint.joined(self, other: Stint) -> Stint {
  if @meters == 0 { return other }
  if other.meters == 0 { return self }

  stops = @stops.saturating_add(other.stops)
  var specials = @specials.intersection(other.specials)
  specials.retain(special => stops <= special.up_to_stops)
  Stint { meters: @meters.saturating_add(other.meters), stops, specials }
}

// The base fare for a ride that's charged for just this stint. It's none beyond the table.
pub fn Stint.base_price(self, operator: Operator) -> Money? {
  claim if @meters == 0 {
    result == 0
  } else if bands.price(operator.fares, @km()) is some(listed) {
    result is some(price)
      and price <= listed
      and every special in @specials { price <= special.price }
  }

  if @meters == 0 { return 0 }

  var lowest = try bands.price(operator.fares, @km())
  spec listed = lowest
  for special in @specials {
    invariant lowest <= listed
      and every done in @specials { _rest.has(done) or lowest <= done.price }

    lowest = min(lowest, special.price)
  }

  lowest
}

// Whatever else a ride is charged for, it costs no more with this stint than with the other.
pub fn Stint.is_as_good_as(self, other: Stint) -> Bool {
  claim every hops: List<ShortHop>, rest: tail.Tail {
    if result and other.bounds(hops, rest.charged) { @bounds(hops, rest.charged) }
  }

  if @meters == 0 { return true }
  @meters <= other.meters
    and (other.specials.is_empty() or (@stops <= other.stops and @specials.has_all(other.specials)))
}

pub proof fn joining_keeps_the_bound(
  one: Stint,
  other: Stint,
  hops: [ShortHop],
  these: [Section],
  those: [Section],
) {
  require one.bounds(hops, these), other.bounds(hops, those)

  claim if one.joined(other) returns both { both.bounds(hops, these + those) }
}

pub proof fn bounds_the_base_price(stint: Stint, operator: Operator, sections: [Section]) {
  require stint.bounds(operator.short_hops, sections)

  claim if tail.base_price(operator, sections) is some(most) {
    stint.base_price(operator) is some(price) and price <= most
  }

  if stint.meters > 0 and track.checked_length(sections) is some(km) {
    bands.shorter_is_never_dearer(operator.fares, stint.km(), km)
  }
}
