// What the tests of several modules share.
import time { Date }
import ../../fares
import ../journey { Journey }
import ../network { Network }
import ../quote { Quote }
import ../trip { Leg, Pass, PassLeg, Refusal, Trip }

pub const city_json: Str = embed "../../examples/city.json"
pub const across_town_json: Str = embed "../../examples/across-town.json"
pub const commute_json: Str = embed "../../examples/commute.json"
pub const to_college_json: Str = embed "../../examples/journey.json"

pub fn city() -> Network { Network.from_json(city_json) }

// Replaces text that has to be there. Otherwise an edit to a sample could leave a test running on
// the sample as it stands.
pub fn altered(source: Str, original: Str, replacement: Str) -> Text {
  expect source.contains(original)
  source.replace(original, replacement)
}

// The sample city, with a piece of its JSON replaced.
pub fn city_with(original: Str, replacement: Str) -> Network {
  Network.from_json(altered(city_json, original, replacement))
}

// The sample city's JSON, with a flat fare for children on each of these operators.
pub fn flat_fares_json(flat_fares: [(Str, Int)]) -> Text {
  var source: Text = city_json
  for (operator, amount) in flat_fares {
    opening = "\"{operator}\": \{"
    source = altered(source, opening, "{opening}\"child_flat_fare\": {amount},")
  }

  source
}

pub fn flat_fare_city(operator: Str, amount: Int) -> Network {
  Network.from_json(flat_fares_json([(operator, amount)]))
}

pub fn leg(line: Str, from: Str, to: Str) -> Leg { Leg { line, from, to } }

pub fn seagull(from: Str, to: Str) -> Leg { Leg { line: "Shore", from, to, express: "Seagull" } }

// Crosses all three operators.
pub fn across_town() -> List<Leg> {
  [
    leg("Shore", "Harbor", "Westgate"),
    leg("Red", "Westgate", "Eastgate"),
    leg("Ridge", "Eastgate", "College"),
  ]
}

pub fn january(day: time.Day) -> Date { Date { year: 2027, month: 1, day } }

pub fn trip_on(route: [Leg], passes: [Pass] = []) -> Trip {
  Trip { date: january(7), route, passes }
}

pub fn for_child(trip: Trip) -> Trip { Trip { ..trip, rider: :child } }

pub fn journey_between(from: Str, to: Str, passes: [Pass] = []) -> Journey {
  Journey { date: january(7), from, to, passes }
}

// A pass that's valid from the 5th to the 20th of January.
pub fn pass_for(line: Str, from: Str, to: Str) -> Pass {
  Pass { first_day: january(5), last_day: january(20), route: [PassLeg { line, from, to }] }
}

pub type Outcome = quoted(Quote) | refused(Refusal)

pub fn outcome(network: Network, trip: Trip) -> Outcome {
  :quoted(fares.price(network, trip)) catch refusal { :refused(refusal) }
}

pub fn must_get<T: Copy + Owned>(map: Map<Text, T>, key: Str) -> T {
  map.get(key) else panic("no such name")
}
