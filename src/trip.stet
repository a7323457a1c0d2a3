// What a rider asks to have priced, and the ways in which that can be refused.
import json { Json }
import time { Date }
import ./units { Km }

pub data Trip is Json {
  date: Date,
  rider: Rider = :adult,
  route: List<Leg>,
  passes: List<Pass> = [],
}

pub type Rider = adult | child

// A misspelled field is refused, since skipping it would silently change the fare.
pub fn Trip.from_json(source: [u8]) -> Trip fails json.Error { json.decode_strict<Trip>(source) }

// Travel along one line. Any other journey is several legs, even if it's on one train.
pub data Leg {
  line: Text,
  from: Text,
  to: Text,
  express: Text? = none,
  left_gates_before: Bool = false,  // The rider went out and came back in since the previous leg.
}

// A commuter pass. It's valid on its first and last days too, and in both directions.
pub data Pass { first_day: Date, last_day: Date, route: List<PassLeg> }
  where first_day <= last_day, "can't end before it starts"

pub data PassLeg { line: Text, from: Text, to: Text }

pub type Refusal =
  | empty_route
  | unknown_line(Text)
  | not_on_line(station: Text, line: Text)
  | goes_nowhere(station: Text, line: Text)
  | no_connection(arrival: Text, departure: Text)
  | no_express(name: Text, line: Text)
  | beyond_bands(table_name: Text, km: Km)
  | too_large

pub Refusal is Shown {
  fn text(self) -> Text {
    match self {
      :empty_route => "the route has no legs"
      :unknown_line(line) => "there's no line named {line}"
      :not_on_line(station, line) => "{station} isn't on the line {line}"
      :goes_nowhere(station, line) => "a stretch of the line {line} starts and ends at {station}"
      :no_connection(arrival, departure) => "there's no way to change from {arrival} to {departure}"
      :no_express(name, line) => "no express named {name} runs on the line {line}"
      :beyond_bands(table_name, km) => "{table_name} has no price for {units.km_text(km)}"
      :too_large => "the distances or the prices are too large to add up"
    }
  }
}
