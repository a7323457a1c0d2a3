import ./tests/helpers { city, city_with }

test "a network is read from JSON" {
  network = city()
  expect network.line("Red") is some(red) and red.stations.get("Central") == 4.5
  expect network.line("Green") is none
  expect network.operator("Metro").fares[0].price == 180
}

test "stations connect if they have one name or share an interchange" {
  network = city()
  expect network.connects("Central", "Central")
  expect network.connects("Northgate", "North Square")
  expect network.connects("North Square", "Northgate")
  expect not network.connects("Northgate", "Central")
}

test "stations in different interchanges don't connect, even through a third" {
  network = city_with(
    `[["Northgate", "North Square"]]`,
    `[["Northgate", "North Square"], ["North Square", "Museum", "Library"]]`,
  )
  expect network.connects("Library", "North Square")
  expect not network.connects("Northgate", "Museum")
}
