// The railways of a city: their lines, stations and fare tables.
import json { Json }
import ./bands { Bands }
import ./child { Rounding }
import ./units { Km, Money }

// A network as its author writes it. Stations on different lines that share a name are one station.
pub data Definition is Json {
  operators: Map<Text, Operator>,
  lines: Map<Text, Line>,
  // Each is a group of stations with different names, between which a rider can change trains.
  interchanges: List<List<Text>> = [],
  transfer_discounts: List<TransferDiscount> = [],
}

pub data Operator {
  fares: Bands,
  short_hops: List<ShortHop> = [],
  expresses: Map<Text, Express> = Map(),
  child_rounding: Rounding = Rounding { step: 1, direction: :down },
  child_flat_fare: Money? = none,  // What a child pays for a ride, in place of half its base fare.
}

// A flat fare for a ride of a few stops. With `among`, it's only for travel among those stations.
pub data ShortHop { name: Text, up_to_stops: Stops, among: List<Text>? = none, price: Money }

pub type Stops = Int where it >= 1

// A service that costs extra, by the distance that's ridden on it.
pub data Express { lines: List<Text>, supplements: Bands }

// What each of two operators takes off its own base fare when a rider changes between them, either
// way. With `at`, the rider has to get off or on at one of those stations.
pub data TransferDiscount { shares: Shares, at: List<Text>? = none }

pub type Shares = Map<Text, Money> where it.size == 2, "must name two operators"

// Each station has its distance from the start of the line, which also gives their order.
pub data Line { operator: Text, stations: Map<Text, Km> }

pub spec fn Line.has_stations_apart(self) -> Bool {
  every one, here in @stations {
    every other, there in @stations { one == other or here != there }
  }
}

internal fn Definition.connects(self, arrival: Str, departure: Str) -> Bool {
  arrival == departure or @interchanges.any(group => group.has(arrival) and group.has(departure))
}

internal fn Definition.serves(self, operator: Str, station: Str) -> Bool {
  @lines.any((_, line) => line.operator == operator and line.stations.has(station))
}
