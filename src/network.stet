// Looks up the lines, operators and connections of a city's railways.
import json
import ./definition { Definition, Line, Operator, TransferDiscount }
import ./network_checks { NetworkError, is_sound, is_well_placed }

// A definition that has been checked, so that every name in it refers to something.
pub type Network { definition: Definition }
  claim every _, line in @definition.lines { is_sound(@definition, line) }
  claim every discount in @definition.transfer_discounts { is_well_placed(@definition, discount) }

pub fn Network.new(take definition: Definition) -> Network fails NetworkError {
  network_checks.check_all(definition)
  Network { definition }
}

// A misspelled field is refused, since skipping it would silently change fares.
pub fn Network.from_json(source: [u8]) -> Network fails NetworkError | json.Error {
  Network.new(json.decode_strict<Definition>(source))
}

pub fn Network.line(self, name: Str) -> read Line? {
  claim if result is some(line) {
    @find_operator(line.operator) is not none and line.has_stations_apart()
  }

  @definition.lines.get(name)
}

pub spec fn Network.stops_at(self, line: Str, station: Str) -> Bool {
  @line(line) is some(found) and found.stations.has(station)
}

pub spec fn Network.find_operator(self, name: Str) -> Operator? { @definition.operators.get(name) }

// The two networks are the same, except that one operator's flat fare for children may differ.
pub spec fn Network.differs_only_in_flat_fare(self, other: Network, name: Text) -> Bool {
  identical(other.definition, Definition { ..@definition, operators: other.definition.operators })
    and every each: Text {
      if @find_operator(each) is some(mine) and other.find_operator(each) is some(theirs) {
        identical(theirs, Operator { ..mine, child_flat_fare: theirs.child_flat_fare })
          and (each == name or theirs.child_flat_fare == mine.child_flat_fare)
      } else {
        @find_operator(each) is none and other.find_operator(each) is none
      }
    }
}

// `name` has to be the operator of one of this network's lines.
internal fn Network.operator(self, name: Str) -> read Operator {
  @definition.operators.get(name) else panic("Network.new has checked each line's operator")
}

internal fn Network.lines(self) -> read Map<Text, Line> { @definition.lines }

internal fn Network.interchanges(self) -> [List<Text>] { @definition.interchanges }

internal fn Network.transfer_discounts(self) -> [TransferDiscount] {
  @definition.transfer_discounts
}

// Whether a rider who gets off at `arrival` can board the next train at `departure`.
pub fn Network.connects(self, arrival: Str, departure: Str) -> Bool {
  @definition.connects(arrival, departure)
}
