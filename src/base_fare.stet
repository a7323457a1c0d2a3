// Prices the part of a ride that no pass covers.
import ./bands
import ./definition { ShortHop }
import ./network { Network }
import ./passes { Cover }
import ./route { Ride }
import ./track { Section }
import ./trip { Refusal }
import ./units { Km, Money }

pub data BaseFare {
  covered_km: Km,
  charged_km: Km,
  short_hop: Text? = none,  // The special that set the price, if one beat the operator's table.
  price: Money,
}

pub fn new(network: Network, ride: Ride, cover: Cover) -> BaseFare {
  spec ridden = ride.sections()
  spec listed = table_price(network, ride, ridden.filter(section => not cover.has(section)))

  claim succeeds == (listed is not none)
  claim if succeeds { listed is some(most) and result.price <= most }
  claim if succeeds {
    result.charged_km == ridden.sum(section => if cover.has(section) { 0 } else { section.km() })
  }

  claim if succeeds {
    result.covered_km + result.charged_km == ridden.sum(section => section.km())
  }

  claim if succeeds and ridden.all(section => cover.has(section)) { result.price == 0 }
  claim if succeeds and result.charged_km > 0 {
    bands.price(network.operator(ride.operator()).fares, result.charged_km) is some(usual)
      and if result.short_hop is none { result.price == usual } else { result.price < usual }
  }

  claim if succeeds and result.short_hop is some(name) {
    any hop in network.operator(ride.operator()).short_hops {
      hop.name == name and hop.price == result.price
    }
  }

  claim if succeeds and network.find_operator(ride.operator()) is some(operator) {
    is_lowest(operator.short_hops, ridden.filter(section => not cover.has(section)), result)
  }

  sections = ride.sections()
  charged = sections.filter(section => not cover.has(section))
  charged_km = track.length(charged)
  prove charged_km <= sections.sum(section => section.km())
  covered_km = track.length(sections) - charged_km
  if charged.is_empty() { return BaseFare { covered_km, charged_km, price: 0 } }

  operator = network.operator(ride.operator())
  price = bands.price(operator.fares, charged_km)
    else fail Refusal.beyond_bands(ride.operator(), charged_km)

  specials = operator.short_hops.filter(hop => qualifies(charged, hop))
  if specials.min_by(hop => hop.price) is some(hop) and hop.price < price {
    return BaseFare { covered_km, charged_km, short_hop: hop.name, price: hop.price }
  }

  BaseFare { covered_km, charged_km, price }
}

// What the operator's table asks for the `charged` sections of a ride. It's none if they go beyond
// its last band, or the ride is too long to measure.
pub spec fn table_price(network: Network, ride: Ride, charged: [Section]) -> Money? {
  if track.checked_length(ride.sections()) is none { return none }
  if charged.size == 0 { return 0 }
  bands.price((try network.find_operator(ride.operator())).fares, try track.checked_length(charged))
}

// No special that fits is cheaper than the base fare, and any that set it does fit.
spec fn is_lowest(hops: [ShortHop], charged: [Section], base: BaseFare) -> Bool {
  (every hop in hops {
    if qualifies(charged, hop) { base.price <= hop.price }
  })
    and (base.short_hop is none
      or any hop in hops { qualifies(charged, hop) and hop.price == base.price })
}

pub fn BaseFare.is_charged(self) -> Bool { @charged_km > 0 }

pub fn qualifies(charged: [Section], hop: ShortHop) -> Bool {
  claim result == fits(hop, charged)

  if charged.size > hop.up_to_stops { return false }
  area = hop.among else return true
  charged.all(section => area.has(section.stations.0) and area.has(section.stations.1))
}

// The same, for a proof's list of any size.
pub spec fn fits(hop: ShortHop, charged: [Section]) -> Bool {
  charged.size <= hop.up_to_stops
    and if hop.among is some(area) {
      every section in charged {
        area.has(section.stations.0) and area.has(section.stations.1)
      }
    }
}

// More cover can only lower a base fare.
pub proof fn keeps_order(network: Network, ride: Ride, wider: Cover, narrower: Cover) {
  require wider.includes(narrower)

  claim if new(network, ride, wider) returns less and new(network, ride, narrower) returns more {
    less.price <= more.price and less.charged_km <= more.charged_km
  }

  few = ride.sections().filter(section => not wider.has(section))
  many = ride.sections().filter(section => not narrower.has(section))
  prove few.size <= many.size
  prove every hop: ShortHop {
    if qualifies(many, hop) { qualifies(few, hop) }
  }

  if new(network, ride, wider) returns less and new(network, ride, narrower) returns more {
    prove less.charged_km <= more.charged_km
    if not few.is_empty() {
      listed = network.operator(ride.operator()).fares
      bands.shorter_is_never_dearer(listed, less.charged_km, more.charged_km)
    }
  }
}

pub proof fn more_cover_fits_the_table(
  network: Network,
  ride: Ride,
  wider: Cover,
  narrower: Cover,
) {
  require wider.includes(narrower)

  spec few = ride.sections().filter(section => not wider.has(section))
  spec many = ride.sections().filter(section => not narrower.has(section))

  claim if table_price(network, ride, many) is not none {
    table_price(network, ride, few) is not none
  }

  prove few.size <= many.size
}

// A base fare doesn't depend on the order of the ride's sections.
pub proof fn ignores_order(network: Network, one: Ride, other: Ride, cover: Cover) {
  require one.operator() == other.operator(), is_permutation(one.sections(), other.sections())

  spec these = one.sections().filter(section => not cover.has(section))
  spec those = other.sections().filter(section => not cover.has(section))

  claim table_price(network, one, these) == table_price(network, other, those)
  claim if new(network, one, cover) returns first and new(network, other, cover) returns second {
    first.price == second.price and first.charged_km == second.charged_km
  }

  permutation_filter(one.sections(), other.sections(), section => not cover.has(section))
  prove these.size == those.size
  prove one.sections().sum(section => section.km()) == other.sections().sum(section => section.km())
  prove these.sum(section => section.km()) == those.sum(section => section.km())
  prove every hop: ShortHop { qualifies(these, hop) == qualifies(those, hop) }
  if new(network, one, cover) returns first and new(network, other, cover) returns second {
    prove first.charged_km == these.sum(section => section.km())
    prove second.charged_km == those.sum(section => section.km())
    hops = network.operator(one.operator()).short_hops
    prove if these.size > 0 {
      is_lowest(hops, these, first) and is_lowest(hops, those, second)
    }

    prove if these.size == 0 { first.price == 0 and second.price == 0 }
    prove if first.short_hop is none { first.price == table_price(network, one, these) }
    prove if second.short_hop is none { second.price == table_price(network, other, those) }
  }
}
