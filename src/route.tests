import ./tests/helpers { across_town, city, city_with, leg }

fn outline(route: [Leg]) -> List<Text> {
  rides(city(), route).map(ride => "{ride.operator()} {ride.from()}-{ride.to()}")
}

test "each change of operator starts a ride" {
  expect outline(across_town())
    == ["Coast Harbor-Westgate", "Metro Westgate-Eastgate", "Hill Eastgate-College"]
}

test "a change within one operator starts a ride only if the rider leaves the gates" {
  first = leg("Red", "Market", "Central")
  second = leg("Blue", "Central", "Stadium")
  expect outline([first, second]) == ["Metro Market-Stadium"]
  expect outline([first, Leg { ..second, left_gates_before: true }])
    == ["Metro Market-Central", "Metro Central-Stadium"]
}

test "coming back to an operator starts a new ride" {
  route = [
    leg("Red", "Museum", "Eastgate"),
    leg("Ridge", "Eastgate", "North Square"),
    leg("Blue", "Northgate", "Library"),
  ]
  expect outline(route)
    == ["Metro Museum-Eastgate", "Hill Eastgate-North Square", "Metro Northgate-Library"]
}

test "a leg has the same sections in both directions" {
  route = [each(leg("Red", "Market", "Museum"), leg("Red", "Museum", "Market"))]
  expect rides(city(), route)[0].sections().map(section => (section.stations, section.km()))
    == [(("Market", "Central"), 2.4), (("Central", "Museum"), 1.2)]
}

test "a line's stations may be listed in any order" {
  network = city_with(
    `"Westgate": 0, "Market": 2.1, "Central": 4.5, "Museum": 5.7, "Eastgate": 9.0`,
    each(
      `"Eastgate": 9.0, "Museum": 5.7, "Central": 4.5, "Market": 2.1, "Westgate": 0`,
      `"Central": 4.5, "Eastgate": 9.0, "Westgate": 0, "Museum": 5.7, "Market": 2.1`,
    ),
  )
  ride = rides(network, [leg("Red", "Market", "Eastgate")])[0]
  expect ride.sections().map(section => (section.stations, section.km()))
    == [(("Market", "Central"), 2.4), (("Central", "Museum"), 1.2), (("Museum", "Eastgate"), 3.3)]
}

test "a route that can't be ridden is refused" {
  expect outline([]) fails Refusal.empty_route
  expect outline([leg("Green", "A", "B")]) fails Refusal.unknown_line("Green")
  expect outline([leg("Red", "Harbor", "Market")]) fails Refusal.not_on_line("Harbor", "Red")
  expect outline([leg("Red", "Market", "Library")]) fails Refusal.not_on_line("Library", "Red")
  expect outline([leg("Red", "Market", "Market")]) fails Refusal.goes_nowhere("Market", "Red")
  expect outline([
    leg("Red", "Market", "Museum"),
    leg("Blue", "Central", "Library"),
  ]) fails Refusal.no_connection("Museum", "Central")
}
