// Sums up some of a ride's charged sections, so that its base fare can be bounded a leg at a time.
import ./bands
import ./base_fare { qualifies }
import ./network { Operator, Stops }
import ./track { Section }
import ./units { Km, Money }

// A sum that's too large to hold stops at the largest number, which is still a lower bound.
pub type Meters = Int where it >= 0

// One with no distance has no sections, and so rules out no special.
pub data Stint {
  meters: Meters = 0,
  stops: Int = 0,
  specials: Set<Special> = Set(),  // Those that fit all of its sections.
}

// One of an operator's short hops, with its position among them.
pub data Special { at: Size, up_to_stops: Stops, price: Money }

pub fn Stint.of(operator: Operator, sections: [Section]) -> Stint {
  if sections.is_empty() { return Stint {} }

  var meters: Meters = 0
  for section in sections { meters = meters.saturating_add(section.km().units) }

  var specials = Set<Special>()
  for at, hop in operator.short_hops {
    if qualifies(sections, hop) {
      specials.add(Special { at, up_to_stops: hop.up_to_stops, price: hop.price })
    }
  }

  Stint { meters, stops: sections.size, specials }
}

pub fn Stint.km(self) -> Km { Km.units(@meters) }

pub fn Stint.joined(self, other: Stint) -> Stint {
  if @meters == 0 { return other }
  if other.meters == 0 { return self }

  stops = @stops.saturating_add(other.stops)
  var specials = @specials.intersection(other.specials)
  specials.retain(special => stops <= special.up_to_stops)
  Stint { meters: @meters.saturating_add(other.meters), stops, specials }
}

// The base fare for a ride that's charged for just this stint. It's none beyond the table.
pub fn Stint.base_price(self, operator: Operator) -> Money? {
  if @meters == 0 { return 0 }

  var lowest = try bands.price(operator.fares, @km())
  for special in @specials { lowest = min(lowest, special.price) }
  lowest
}

// Whatever else a ride is charged for, it costs no more with this stint than with the other.
pub fn Stint.is_as_good_as(self, other: Stint) -> Bool {
  if @meters == 0 { return true }
  @meters <= other.meters
    and (other.specials.is_empty() or (@stops <= other.stops and @specials.has_all(other.specials)))
}
