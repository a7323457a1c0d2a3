import ../tests/helpers { city, city_with }

fn names(stations: Set<Text>) -> Text { stations.keys().sorted().join(", ") }

test "a station has the lines that stop at it" {
  network = city()
  atlas = Atlas.new(network)
  expect atlas.lines_at("Central") == ["Red", "Blue"]
  expect atlas.lines_at("Northgate") == ["Blue"]
  expect atlas.lines_at("Atlantis").is_empty()
}

test "a station connects with those of its own interchanges, and no further" {
  network = city_with(`"North Square"]]`, `"North Square"], ["North Square", "Museum"]]`)
  atlas = Atlas.new(network)
  expect names(atlas.connections("Harbor")) == "Harbor"
  expect names(atlas.connections("Northgate")) == "North Square, Northgate"
  expect names(atlas.connections("North Square")) == "Museum, North Square, Northgate"
}

test "a station is one leg from those on its lines, and those that are a walk from them" {
  network = city()
  atlas = Atlas.new(network)
  expect names(atlas.one_leg_from(atlas.connections("Stadium")))
    == "Central, Library, North Square, Northgate, Stadium"
}
