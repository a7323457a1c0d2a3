import ./helpers { across_town, city, city_with, leg }
import ./trip { Leg }

fn trip_on(route: [Leg]) -> Trip { Trip { route } }

// A quote in short, such as "Coast 310 + Metro 210 = 520".
fn split(trip: Trip, network: Network = city()) -> Text {
  quote = price(network, trip)
  portions = quote.portions.map((operator, amount) => "{operator} {amount}")
  "{portions.join(" + ")} = {quote.total}"
}

test "each operator prices its own distance" {
  expect split(trip_on([
    leg("Blue", "Stadium", "Northgate"),
    leg("Ridge", "North Square", "Summit"),
  ])) == "Metro 210 + Hill 330 = 540"
}

test "distances are joined across a change of trains, unless the rider leaves the gates" {
  first = leg("Red", "Westgate", "Central")
  second = leg("Blue", "Central", "Northgate")
  expect split(trip_on([first, second])) == "Metro 210 = 210"
  expect split(trip_on([first, Leg { ..second, left_gates_before: true }])) == "Metro 360 = 360"
}

test "track that's ridden twice counts twice" {
  expect split(trip_on([leg("Red", "Westgate", "Eastgate"), leg("Red", "Eastgate", "Museum")]))
    == "Metro 260 = 260"
}

test "a ride that's longer than its table is refused" {
  route = [leg("Shore", "Harbor", "Westgate"), leg("Shore", "Westgate", "Harbor")]
  expect price(city(), trip_on(route)) fails Refusal.beyond_bands("Coast", 44)
}

test "sums that don't fit are refused" {
  dear = city_with(`{"up_to_km": 20, "price": 330}`, `{"price": 9223372036854775807}`)
  expect price(dear, trip_on(across_town())) fails Refusal.too_large

  far = city_with(`"Eastgate": 9.0`, `"Eastgate": 9000000000000000`)
  route = [leg("Red", "Westgate", "Eastgate"), leg("Red", "Eastgate", "Westgate")]
  expect price(far, trip_on(route)) fails Refusal.too_large
}
