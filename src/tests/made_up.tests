// Makes up small cities and trips. Lines share a few stations, so that they often cross, and the
// discounts and flat fares are large beside the fares, so that they often run into their limits.
// Some tables end, and some expresses keep to one line, so some trips have to be refused.
import random { Rng }
import ../bands { Band, Bands }
import ../child { Rounding }
import ../definition { Definition, Express, Line, Operator, ShortHop, TransferDiscount }
import ../journey { Changes, Journey }
import ../trip { Leg, Pass, PassLeg, Trip }
import ../units { Km, Money }
import ./helpers { january }

const operator_names: List<Text> = ["X", "Y", "Z"]
const station_names: List<Text> = ["a", "b", "c", "d", "e", "f"]

fn pick<T: Copy>(edit rng: Rng, items: [T]) -> T { items[rng.below(items.size)] }

fn some_stations(edit rng: Rng) -> List<Text>? {
  if rng.chance(0.5) { rng.sample(station_names, 3) } else { none }
}

fn price_table(edit rng: Rng) -> Bands {
  var made = List<Band>(), meters = 0, price = rng.below(60)
  for _ in 0..rng.below(5) {
    meters += 1000 * rng.between(1, 3)
    made.push(Band { up_to_km: Km.units(meters), price })
    price += rng.below(40)
  }

  end: Km? = if rng.chance(0.3) { Km.units(meters + 1000 * rng.between(1, 6)) } else { none }
  made + [Band { up_to_km: end, price }]
}

// The stations are listed in no order, either of distance or of name.
fn line_of(edit rng: Rng, operator: Str, stops: Size) -> Line {
  var stations = List<(Text, Km)>(), meters = 0
  for name in rng.sample(station_names, stops) {
    meters += 500 * rng.between(1, 4)
    stations.push((name, Km.units(meters)))
  }

  rng.shuffle(edit stations)
  Line { operator, stations: Map.of_pairs(stations) }
}

pub fn city(edit rng: Rng) -> Definition {
  var made = Definition { operators: Map(), lines: Map() }
  for name in operator_names {
    lines: List<Text> = ["{name} main", "{name} branch"]
    made.lines[lines[0]] = line_of(edit rng, name, station_names.size)
    made.lines[lines[1]] = line_of(edit rng, name, 3)

    child_rounding = Rounding {
      step: pick(edit rng, [1, 5, 10]),
      direction: if rng.chance(0.5) { :up } else { :down },
    }

    var operator = Operator { fares: price_table(edit rng), child_rounding }
    if rng.chance(0.4) { operator.child_flat_fare = rng.below(60) }
    for kind in ["first", "second"] {
      served = if rng.chance(0.2) { rng.sample(lines, 1) } else { lines }
      operator.expresses[kind] = Express { lines: served, supplements: price_table(edit rng) }
      operator.short_hops.push(ShortHop {
        name: kind,
        up_to_stops: rng.between(1, 3),
        among: some_stations(edit rng),
        price: rng.below(90),
      })
    }

    made.operators[name] = operator
  }

  for _ in 0..rng.below(3) {
    made.interchanges.push(rng.sample(station_names, rng.between(2, 3)))
  }

  for _ in 0..4 {
    shares = Map.of(rng.sample(operator_names, 2), name => (name, Money(rng.below(40))))
    made.transfer_discounts.push(TransferDiscount { shares, at: some_stations(edit rng) })
  }

  made
}

pub fn trip_in(edit rng: Rng, definition: Definition) -> Trip {
  var route = List<Leg>(), from = pick(edit rng, station_names)
  for _ in 0..rng.between(1, 6) {
    line =
      pick(edit rng, definition.lines.keys().filter(name => stops_of(definition, name).has(from)))
    to = pick(edit rng, stops_of(definition, line).filter(name => name != from))
    express: Text? = if rng.chance(0.3) { pick(edit rng, ["first", "second"]) } else { none }
    route.push(Leg { line, from, to, express, left_gates_before: rng.chance(0.2) })
    walks = definition.interchanges.filter(group => group.has(to))
    from = pick(edit rng, [to] + walks.flat_map(group => group))
  }

  var passes = List<Pass>()
  for _ in 0..rng.below(4) {
    covered = List.filled_by(rng.between(1, 3), _ => {
      line = pick(edit rng, route).line
      ends = rng.sample(stops_of(definition, line), 2)
      PassLeg { line, from: ends[0], to: ends[1] }
    })

    first = rng.between(5, 8)
    passes.push(Pass {
      first_day: january(first),
      last_day: january(first + rng.below(6)),
      route: covered,
    })
  }

  Trip { date: january(7), rider: if rng.chance(0.4) { :child } else { :adult }, route, passes }
}

// Runs a check on several trips in one city.
pub fn for_each_trip<E>(seed: u64, check_trip: fn(Definition, Trip) fails E) {
  var rng = random.new(seed)
  made = city(edit rng)
  for _ in 0..20 { check_trip(made, trip_in(edit rng, made)) }
}

fn stops_of(definition: Definition, line: Str) -> List<Text> {
  (definition.lines.get(line) else panic("the city has this line")).stations.keys()
}

// A city of nine stations and short lines, so that a journey may need many changes, or have no
// route.
pub fn sparse_city(edit rng: Rng) -> Definition {
  var made = city(edit rng)
  names = station_names + ["g", "h", "i"]
  for _, edit line in made.lines {
    var stops = List<(Text, Km)>()
    for at, name in rng.sample(names, rng.between(2, 4)) { stops.push((name, Km.units(1500 * at))) }
    rng.shuffle(edit stops)
    line.stations = Map.of_pairs(stops)
  }

  lines = made.lines.values()
  served = Set.of(lines.flat_map(line => line.stations.keys())).keys()
  made.interchanges = List.filled_by(rng.below(3), _ => rng.sample(served, rng.between(2, 3)))

  // A special or a discount can only name stations that its operators still serve.
  for name, edit operator in made.operators {
    for edit hop in operator.short_hops {
      if edit hop.among is some(area) { area.retain(station => serves(lines, name, station)) }
    }
  }

  for edit discount in made.transfer_discounts {
    both = discount.shares.keys()
    if edit discount.at is some(places) {
      places = served.filter(station => both.all(name => serves(lines, name, station)))
      places.truncate(1)
    }
  }

  made.transfer_discounts.retain(discount => discount.at?.size != 0)
  made
}

// A city whose main lines share their track, and whose prices are few and round, so that many
// routes tie.
pub fn tied_city(edit rng: Rng) -> Definition {
  var made = city(edit rng)
  for _, edit line in made.lines {
    is_main = line.stations.size == station_names.size
    stops: List<Text> = if is_main { station_names } else { line.stations.keys() }
    for at, name in stops { line.stations[name] = Km.units(1000 * at) }
  }

  for _, edit operator in made.operators {
    operator.fares = operator.fares.map(band => Band { ..band, price: band.price / 40 * 40 })
    for edit hop in operator.short_hops { hop.price = hop.price / 40 * 40 }
  }

  for edit discount in made.transfer_discounts {
    for _, edit share in discount.shares { share = share / 20 * 20 }
  }

  made
}

fn serves(lines: [Line], operator: Str, station: Str) -> Bool {
  lines.any(line => line.operator == operator and line.stations.has(station))
}

// Its passes are for track that exists. In a sparse city, its own stations may be on no line.
pub fn journey_in(edit rng: Rng, definition: Definition, most_changes: Changes = 5) -> Journey {
  passes = List.filled_by(rng.below(5), _ => {
    line = pick(edit rng, definition.lines.keys())
    ends = rng.sample(stops_of(definition, line), 2)
    route: List<PassLeg> = [PassLeg { line, from: ends[0], to: ends[1] }]
    Pass { first_day: january(5), last_day: january(rng.between(6, 10)), route }
  })

  Journey {
    date: january(7),
    rider: if rng.chance(0.4) { :child } else { :adult },
    from: pick(edit rng, station_names),
    to: pick(edit rng, station_names),
    max_changes: rng.between(0, most_changes),
    passes,
  }
}
