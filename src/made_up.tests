// Makes up small cities and trips. Lines share a few stations, so that they often cross, and the
// discounts are large beside the fares, so that they often run into their limits. Some tables end,
// and some expresses keep to one line, so some trips have to be refused.
import random { Rng }
import ./bands { Band, Bands }
import ./child { Rounding }
import ./helpers { january }
import ./network { Definition, Express, Line, Operator, ShortHop, TransferDiscount }
import ./trip { Leg, Pass, PassLeg, Trip }
import ./units { Km, Money }

const operator_names: List<Text> = ["X", "Y", "Z"]
const station_names: List<Text> = ["a", "b", "c", "d", "e", "f"]

fn pick<T: Copy>(edit rng: Rng, items: [T]) -> T { items[rng.below(items.size)] }

fn some_stations(edit rng: Rng) -> List<Text>? {
  if rng.chance(0.5) { rng.sample(station_names, 3) } else { none }
}

fn price_table(edit rng: Rng) -> Bands {
  var made = List<Band>(), meters = 0, price = rng.below(60)
  for _ in 0..rng.below(5) {
    meters += 1000 * rng.between(1, 3)
    made.push(Band { up_to_km: Km.units(meters), price })
    price += rng.below(40)
  }

  end: Km? = if rng.chance(0.3) { Km.units(meters + 1000 * rng.between(1, 6)) } else { none }
  made + [Band { up_to_km: end, price }]
}

// The stations are listed in no order, either of distance or of name.
fn line_of(edit rng: Rng, operator: Str, stops: Size) -> Line {
  var stations = List<(Text, Km)>(), meters = 0
  for name in rng.sample(station_names, stops) {
    meters += 500 * rng.between(1, 4)
    stations.push((name, Km.units(meters)))
  }

  rng.shuffle(edit stations)
  Line { operator, stations: Map.of_pairs(stations) }
}

pub fn city(edit rng: Rng) -> Definition {
  var made = Definition { operators: Map(), lines: Map() }
  for name in operator_names {
    lines: List<Text> = ["{name} main", "{name} branch"]
    made.lines[lines[0]] = line_of(edit rng, name, station_names.size)
    made.lines[lines[1]] = line_of(edit rng, name, 3)

    child_rounding = Rounding {
      step: pick(edit rng, [1, 5, 10]),
      direction: if rng.chance(0.5) { :up } else { :down },
    }

    var operator = Operator { fares: price_table(edit rng), child_rounding }
    for kind in ["first", "second"] {
      served = if rng.chance(0.2) { rng.sample(lines, 1) } else { lines }
      operator.expresses[kind] = Express { lines: served, supplements: price_table(edit rng) }
      operator.short_hops.push(ShortHop {
        name: kind,
        up_to_stops: rng.between(1, 3),
        among: some_stations(edit rng),
        price: rng.below(90),
      })
    }

    made.operators[name] = operator
  }

  for _ in 0..rng.below(3) {
    made.interchanges.push(rng.sample(station_names, rng.between(2, 3)))
  }

  for _ in 0..4 {
    shares = Map.of(rng.sample(operator_names, 2), name => (name, Money(rng.below(40))))
    made.transfer_discounts.push(TransferDiscount { shares, at: some_stations(edit rng) })
  }

  made
}

pub fn trip_in(edit rng: Rng, definition: Definition) -> Trip {
  var route = List<Leg>(), from = pick(edit rng, station_names)
  for _ in 0..rng.between(1, 6) {
    line =
      pick(edit rng, definition.lines.keys().filter(name => stops_of(definition, name).has(from)))
    to = pick(edit rng, stops_of(definition, line).filter(name => name != from))
    express: Text? = if rng.chance(0.3) { pick(edit rng, ["first", "second"]) } else { none }
    route.push(Leg { line, from, to, express, left_gates_before: rng.chance(0.2) })
    walks = definition.interchanges.filter(group => group.has(to))
    from = pick(edit rng, [to] + walks.flat_map(group => group))
  }

  var passes = List<Pass>()
  for _ in 0..rng.below(4) {
    covered = List.filled_by(rng.between(1, 3), _ => {
      line = pick(edit rng, route).line
      ends = rng.sample(stops_of(definition, line), 2)
      PassLeg { line, from: ends[0], to: ends[1] }
    })

    first = rng.between(5, 8)
    passes.push(Pass {
      first_day: january(first),
      last_day: january(first + rng.below(6)),
      route: covered,
    })
  }

  Trip { date: january(7), rider: if rng.chance(0.4) { :child } else { :adult }, route, passes }
}

fn stops_of(definition: Definition, line: Str) -> List<Text> {
  (definition.lines.get(line) else panic("the city has this line")).stations.keys()
}
