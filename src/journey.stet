// What a rider asks to have a route found for, and the ways in which that can be refused.
import json { Json }
import time { Date }
import ./trip { Leg, Pass, Refusal, Rider, Trip }

pub data Journey is Json {
  date: Date,
  rider: Rider = :adult,
  from: Text,
  to: Text,
  max_changes: Changes = 3,
  passes: List<Pass> = [],
}

pub type Changes = Int where 0 <= it <= 5

// A misspelled field is refused, since skipping it would silently change the route.
pub fn Journey.from_json(source: [u8]) -> Journey fails json.Error {
  json.decode_strict<Journey>(source)
}

// The trip that this rider makes by taking `route`.
pub fn Journey.by_way_of(self, route: [Leg]) -> Trip {
  Trip { date: @date, rider: @rider, route, passes: @passes }
}

pub type JourneyRefusal =
  | unknown_station(Text)
  | no_train_needed(from: Text, to: Text)
  | faulty_pass(Refusal)
  | no_route(from: Text, to: Text, max_changes: Changes)
  // Routes are allowed, but all are passed over. This is the reason for the first of them.
  | no_price(from: Text, to: Text, reason: Refusal)

pub JourneyRefusal is Shown {
  fn text(self) -> Text {
    match self {
      :unknown_station(name) => "there's no station named {name}"
      :no_train_needed(from, to) => "no train is needed from {from} to {to}"
      :faulty_pass(reason) => reason.text()
      :no_route(from, to, max_changes) => {
        "no route from {from} to {to} with at most {max_changes.with_noun("change", "changes")}"
      }
      :no_price(from, to, reason) => "no route from {from} to {to} can be priced: {reason.text()}"
    }
  }
}
