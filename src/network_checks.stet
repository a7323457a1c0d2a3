// Checks a definition before it becomes a network.
import unicode
import ./definition { Definition, Line, Operator, TransferDiscount }
import ./walks { Walks, has_walks, is_walk }

// Why a definition was refused. `place` is the part of it that's wrong, such as "line Red".
pub data NetworkError { place: Text, flaw: Flaw }

pub type Flaw =
  | unknown_operator(Text)
  | unknown_station(Text)
  | not_served(station: Text, operator: Text)
  | not_operated(line: Text, operator: Text)
  | same_position(Text, Text)
  | stray_space(station: Text)
  | no_stations
  | no_transfer(station: Text, one: Text, other: Text)

pub NetworkError is Shown {
  fn text(self) -> Text {
    match @flaw {
      :unknown_operator(name) => "{@place}: there's no operator named {name}"
      :unknown_station(name) => "{@place}: there's no station named {name}"
      :not_served(station, operator) => "{@place}: {operator} has no station named {station}"
      :not_operated(line, operator) => "{@place}: {operator} has no line named {line}"
      :same_position(one, other) => "{@place}: {one} and {other} are at the same distance"
      :stray_space(station) => "{@place}: \"{station}\" begins or ends with white space"
      :no_stations => "{@place}: `at` names no station"
      :no_transfer(station, one, other) => "{@place}: {one} and {other} don't meet at {station}"
    }
  }
}

// A line has an operator, and its stations have an order.
pub spec fn is_sound(definition: Definition, line: Line) -> Bool {
  definition.operators.has(line.operator) and line.has_stations_apart()
}

// A discount that's limited to stations has some, and a rider can earn it at each of them.
pub spec fn is_well_placed(definition: Definition, discount: TransferDiscount) -> Bool {
  opaque
  stations = discount.at else return true
  stations.size > 0 and every station in stations {
    any one, _ in discount.shares {
      any other, _ in discount.shares {
        one != other and has_way_across(definition, station, one, other)
      }
    }
  }
}

// A rider can get off one of `from`'s lines at this station, and board one of `to`'s.
spec fn has_way_across(definition: Definition, station: Str, from: Str, to: Str) -> Bool {
  (any _, line in definition.lines { line.operator == from and line.stations.has(station) })
    and any _, line in definition.lines {
      line.operator == to and any next, _ in line.stations { definition.connects(station, next) }
    }
}

// Fails with the first flaw that it finds.
pub fn check_all(definition: Definition) fails NetworkError {
  claim if succeeds {
    (every _, line in definition.lines { is_sound(definition, line) })
      and every discount in definition.transfer_discounts { is_well_placed(definition, discount) }
  }

  for name, line in definition.lines {
    check_line(definition, line) catch flaw { fail NetworkError { place: "line {name}", flaw } }
  }

  for name, operator in definition.operators {
    check_operator(definition, name, operator) catch flaw {
      fail NetworkError { place: "operator {name}", flaw }
    }
  }

  for at, group in definition.interchanges {
    check_stations(definition, group) catch flaw {
      fail NetworkError { place: "interchange {at + 1}", flaw }
    }
  }

  index = walks.new(definition)
  for at, discount in definition.transfer_discounts {
    check_discount(definition, discount, index) catch flaw {
      fail NetworkError { place: "transfer discount {at + 1}", flaw }
    }
  }
}

fn check_line(definition: Definition, line: Line) {
  claim succeeds
    == (is_sound(definition, line) and every station, _ in line.stations { is_trimmed(station) })

  if not definition.operators.has(line.operator) { fail Flaw.unknown_operator(line.operator) }
  check_positions(line)
  check_names(line)
}

// Two stations in one place would have no order, and a ride between them no distance.
fn check_positions(line: Line) {
  claim succeeds == line.has_stations_apart()

  stops = line.stations.entry_list().sorted_by(stop => stop.value)
  for at in 1..stops.size {
    if stops[at - 1].value == stops[at].value {
      fail Flaw.same_position(stops[at - 1].key, stops[at].key)
    }
  }
}

// A space that can't be seen would make a second station, and part the lines that meet at the
// first.
fn check_names(line: Line) {
  for station, _ in line.stations {
    if not is_trimmed(station) { fail Flaw.stray_space(station) }
  }
}

fn is_trimmed(name: Str) -> Bool { unicode.trim(name) == name }

fn check_operator(definition: Definition, name: Str, operator: Operator) {
  for hop in operator.short_hops {
    if hop.among is some(stations) { check_served(definition, name, stations) }
  }

  for _, express in operator.expresses {
    for line in express.lines {
      if definition.lines.get(line)?.operator != name { fail Flaw.not_operated(line, name) }
    }
  }
}

fn check_discount(definition: Definition, discount: TransferDiscount, walks: Walks) {
  proved require has_walks(definition, walks)

  claim succeeds
    == ((every name, _ in discount.shares { definition.operators.has(name) })
      and is_well_placed(definition, discount))

  for name, _ in discount.shares {
    if not definition.operators.has(name) { fail Flaw.unknown_operator(name) }
  }

  stations = discount.at else return
  if stations.is_empty() { fail Flaw.no_stations }

  [one, other] = discount.shares.keys() else panic("a discount names two operators")
  for station in stations {
    check_station(definition, station)
    if not (can_change(definition, walks, station, one, other)
        or can_change(definition, walks, station, other, one)) {
      fail Flaw.no_transfer(station, one, other)
    }
  }
}

fn can_change(definition: Definition, walks: Walks, station: Str, from: Str, to: Str) -> Bool {
  proved require has_walks(definition, walks)

  claim result == has_way_across(definition, station, from, to)

  prove every group in definition.interchanges {
    if is_walk(definition, group, station, to) { walks.has((station, to)) }
  }

  prove every _, line in definition.lines {
    every next, _ in line.stations { definition.serves(line.operator, next) }
  }

  definition.serves(from, station) and (walks.has((station, to)) or definition.serves(to, station))
}

fn check_stations(definition: Definition, stations: [Text]) {
  for station in stations { check_station(definition, station) }
}

fn check_station(definition: Definition, station: Str) {
  if not definition.lines.any((_, line) => line.stations.has(station)) {
    fail Flaw.unknown_station(station)
  }
}

fn check_served(definition: Definition, operator: Str, stations: [Text]) {
  for station in stations {
    if not definition.serves(operator, station) { fail Flaw.not_served(station, operator) }
  }
}
