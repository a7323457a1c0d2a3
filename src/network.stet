// The railways of a city: their lines, stations and fare tables.
import json { Json }
import unicode
import ./bands { Bands }
import ./child { Rounding }
import ./units { Km, Money }

// A network as its author writes it. Stations on different lines that share a name are one station.
pub data Definition is Json {
  operators: Map<Text, Operator>,
  lines: Map<Text, Line>,
  // Each is a group of stations with different names, between which a rider can change trains.
  interchanges: List<List<Text>> = [],
  transfer_discounts: List<TransferDiscount> = [],
}

pub data Operator {
  fares: Bands,
  short_hops: List<ShortHop> = [],
  expresses: Map<Text, Express> = Map(),
  child_rounding: Rounding = Rounding { step: 1, direction: :down },
  child_flat_fare: Money? = none,  // What a child pays for a ride, in place of half its base fare.
}

// A flat fare for a ride of a few stops. With `among`, it's only for travel among those stations.
pub data ShortHop { name: Text, up_to_stops: Stops, among: List<Text>? = none, price: Money }

pub type Stops = Int where it >= 1

// A service that costs extra, by the distance that's ridden on it.
pub data Express { lines: List<Text>, supplements: Bands }

// What each of two operators takes off its own base fare when a rider changes between them, either
// way. With `at`, the rider has to get off or on at one of those stations.
pub data TransferDiscount { shares: Shares, at: List<Text>? = none }

pub type Shares = Map<Text, Money> where it.size == 2, "must name two operators"

// Each station has its distance from the start of the line, which also gives their order.
pub data Line { operator: Text, stations: Map<Text, Km> }

// Why a definition was refused. `place` is the part of it that's wrong, such as "line Red".
pub data NetworkError { place: Text, flaw: Flaw }

pub type Flaw =
  | unknown_operator(Text)
  | unknown_station(Text)
  | not_served(station: Text, operator: Text)
  | not_operated(line: Text, operator: Text)
  | same_position(Text, Text)
  | stray_space(station: Text)
  | no_stations
  | no_transfer(station: Text, one: Text, other: Text)

pub NetworkError is Shown {
  fn text(self) -> Text {
    match @flaw {
      :unknown_operator(name) => "{@place}: there's no operator named {name}"
      :unknown_station(name) => "{@place}: there's no station named {name}"
      :not_served(station, operator) => "{@place}: {operator} has no station named {station}"
      :not_operated(line, operator) => "{@place}: {operator} has no line named {line}"
      :same_position(one, other) => "{@place}: {one} and {other} are at the same distance"
      :stray_space(station) => "{@place}: \"{station}\" begins or ends with white space"
      :no_stations => "{@place}: `at` names no station"
      :no_transfer(station, one, other) => "{@place}: {one} and {other} don't meet at {station}"
    }
  }
}

// A definition that has been checked, so that every name in it refers to something.
pub type Network { definition: Definition }
  claim every _, line in @definition.lines { @definition.is_sound(line) }
  claim every discount in @definition.transfer_discounts { @definition.is_well_placed(discount) }

// A line has an operator, and its stations have an order.
spec fn Definition.is_sound(self, line: Line) -> Bool {
  @operators.has(line.operator) and line.has_stations_apart()
}

pub spec fn Line.has_stations_apart(self) -> Bool {
  every one, here in @stations {
    every other, there in @stations { one == other or here != there }
  }
}

// A discount that's limited to stations has some, and a rider can earn it at each of them.
spec fn Definition.is_well_placed(self, discount: TransferDiscount) -> Bool {
  opaque
  stations = discount.at else return true
  stations.size > 0 and every station in stations {
    any one, _ in discount.shares {
      any other, _ in discount.shares { one != other and @has_way_across(station, one, other) }
    }
  }
}

// A rider can get off one of `from`'s lines at this station, and board one of `to`'s.
spec fn Definition.has_way_across(self, station: Str, from: Str, to: Str) -> Bool {
  (any _, line in @lines { line.operator == from and line.stations.has(station) })
    and any _, line in @lines {
      line.operator == to and any next, _ in line.stations { @connects(station, next) }
    }
}

pub fn Network.new(take definition: Definition) -> Network fails NetworkError {
  for name, line in definition.lines {
    {
      definition.check_line(line)
      line.check_names()
    } catch flaw {
      fail NetworkError { place: "line {name}", flaw }
    }
  }

  for name, operator in definition.operators {
    definition.check_operator(name, operator) catch flaw {
      fail NetworkError { place: "operator {name}", flaw }
    }
  }

  for at, group in definition.interchanges {
    definition.check_stations(group) catch flaw {
      fail NetworkError { place: "interchange {at + 1}", flaw }
    }
  }

  walks = definition.walks()
  for at, discount in definition.transfer_discounts {
    definition.check_discount(discount, walks) catch flaw {
      fail NetworkError { place: "transfer discount {at + 1}", flaw }
    }
  }

  Network { definition }
}

// A misspelled field is refused, since skipping it would silently change fares.
pub fn Network.from_json(source: [u8]) -> Network fails NetworkError | json.Error {
  Network.new(json.decode_strict<Definition>(source))
}

pub fn Network.line(self, name: Str) -> read Line? {
  claim if result is some(line) {
    @find_operator(line.operator) is not none and line.has_stations_apart()
  }

  @definition.lines.get(name)
}

pub spec fn Network.stops_at(self, line: Str, station: Str) -> Bool {
  @line(line) is some(found) and found.stations.has(station)
}

pub spec fn Network.find_operator(self, name: Str) -> Operator? { @definition.operators.get(name) }

// The two networks are the same, except that one operator's flat fare for children may differ.
pub spec fn Network.differs_only_in_flat_fare(self, other: Network, name: Text) -> Bool {
  identical(other.definition, Definition { ..@definition, operators: other.definition.operators })
    and every each: Text {
      if @find_operator(each) is some(mine) and other.find_operator(each) is some(theirs) {
        identical(theirs, Operator { ..mine, child_flat_fare: theirs.child_flat_fare })
          and (each == name or theirs.child_flat_fare == mine.child_flat_fare)
      } else {
        @find_operator(each) is none and other.find_operator(each) is none
      }
    }
}

// `name` has to be the operator of one of this network's lines.
internal fn Network.operator(self, name: Str) -> read Operator {
  @definition.operators.get(name) else panic("Network.new has checked each line's operator")
}

internal fn Network.lines(self) -> read Map<Text, Line> { @definition.lines }

internal fn Network.interchanges(self) -> [List<Text>] { @definition.interchanges }

internal fn Network.transfer_discounts(self) -> [TransferDiscount] {
  @definition.transfer_discounts
}

// Whether a rider who gets off at `arrival` can board the next train at `departure`.
pub fn Network.connects(self, arrival: Str, departure: Str) -> Bool {
  @definition.connects(arrival, departure)
}

fn Definition.connects(self, arrival: Str, departure: Str) -> Bool {
  arrival == departure or @interchanges.any(group => group.has(arrival) and group.has(departure))
}

fn Definition.check_line(self, line: Line) {
  claim succeeds == @is_sound(line)

  if not @operators.has(line.operator) { fail Flaw.unknown_operator(line.operator) }

  // Two stations in one place would have no order, and a ride between them no distance.
  stops = line.stations.entry_list().sorted_by(stop => stop.value)
  for at in 1..stops.size {
    if stops[at - 1].value == stops[at].value {
      fail Flaw.same_position(stops[at - 1].key, stops[at].key)
    }
  }
}

// A space that can't be seen would make a second station, and part the lines that meet at the
// first.
fn Line.check_names(self) {
  for station, _ in @stations {
    if unicode.trim(station) != station { fail Flaw.stray_space(station) }
  }
}

fn Definition.check_operator(self, name: Str, operator: Operator) {
  for hop in operator.short_hops {
    if hop.among is some(stations) { @check_served(name, stations) }
  }

  for _, express in operator.expresses {
    for line in express.lines {
      if @lines.get(line)?.operator != name { fail Flaw.not_operated(line, name) }
    }
  }
}

fn Definition.check_discount(self, discount: TransferDiscount, walks: Walks) {
  proved require @has_walks(walks)

  claim succeeds
    == ((every name, _ in discount.shares { @operators.has(name) }) and @is_well_placed(discount))

  for name, _ in discount.shares {
    if not @operators.has(name) { fail Flaw.unknown_operator(name) }
  }

  stations = discount.at else return
  if stations.is_empty() { fail Flaw.no_stations }

  [one, other] = discount.shares.keys() else panic("a discount names two operators")
  for station in stations {
    @check_station(station)
    if not (@can_change(walks, station, one, other) or @can_change(walks, station, other, one)) {
      fail Flaw.no_transfer(station, one, other)
    }
  }
}

fn Definition.can_change(self, walks: Walks, station: Str, from: Str, to: Str) -> Bool {
  proved require @has_walks(walks)

  claim result == @has_way_across(station, from, to)

  prove every group in @interchanges {
    if @is_walk(group, station, to) { walks.has((station, to)) }
  }

  prove every _, line in @lines {
    every next, _ in line.stations { @serves(line.operator, next) }
  }

  @serves(from, station) and (walks.has((station, to)) or @serves(to, station))
}

// Pairs each station of an interchange with each operator that a rider can walk to from there.
type Walks = Set<(Text, Text)>

// These are found once, since searching the interchanges for each station of each discount is slow.
fn Definition.walks(self) -> Walks {
  claim @has_walks(result)

  Set.of(@interchanges.flat_map(group => @walks_within(group)))
}

fn Definition.walks_within(self, group: [Text]) -> List<(Text, Text)> {
  claim every station: Text, operator: Text {
    result.has((station, operator)) == @is_walk(group, station, operator)
  }

  operators = @operators_at(group).keys()
  prove every operator: Text {
    operators.has(operator) == any next in group { @serves(operator, next) }
  }

  found = operators.flat_map(operator => group.map(station => (station, operator)))
  prove every operator in operators {
    every at in 0..group.size { found.has(group.map(station => (station, operator))[at]) }
  }

  prove every operator in operators {
    every station in group { found.has((station, operator)) }
  }

  found
}

fn Definition.operators_at(self, group: [Text]) -> Set<Text> {
  claim every operator: Text {
    result.has(operator) == any next in group { @serves(operator, next) }
  }

  Set.of(@lines.filter_map((_, line) => {
    if group.any(station => line.stations.has(station)) { line.operator } else { none }
  }))
}

spec fn Definition.has_walks(self, walks: Walks) -> Bool {
  every station: Text, operator: Text {
    walks.has((station, operator))
      == any group in @interchanges { @is_walk(group, station, operator) }
  }
}

spec fn Definition.is_walk(self, group: [Text], station: Str, operator: Str) -> Bool {
  group.has(station) and any next in group { @serves(operator, next) }
}

fn Definition.check_stations(self, stations: [Text]) {
  for station in stations { @check_station(station) }
}

fn Definition.check_station(self, station: Str) {
  if not @lines.any((_, line) => line.stations.has(station)) { fail Flaw.unknown_station(station) }
}

fn Definition.check_served(self, operator: Str, stations: [Text]) {
  for station in stations {
    if not @serves(operator, station) { fail Flaw.not_served(station, operator) }
  }
}

fn Definition.serves(self, operator: Str, station: Str) -> Bool {
  @lines.any((_, line) => line.operator == operator and line.stations.has(station))
}
