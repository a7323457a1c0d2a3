// Examples of the search, as a caller of the library sees it.
import fares { Journey, JourneyRefusal, Network, Pass }
import ./helpers { city, city_with, flat_fare_city, january, journey_between, pass_for, trip_on }

// An answer in short, such as "Red Central-Eastgate = 180".
fn found(journey: Journey, network: Network = city()) -> Text {
  best = fares.cheapest(network, journey)
  legs = best.route.map(leg => "{leg.line} {leg.from}-{leg.to}")
  "{legs.join(", ")} = {best.quote.total}"
}

// Each line has its name, operator and stations. A change between Rail and Ferry takes off 50.
fn town(lines: [(Str, Str, Str)], interchanges: Str = "[]") -> Network {
  listed = lines.map(((name, operator, stations)) => {
    "\"{name}\": \{\"operator\": \"{operator}\", \"stations\": {stations}}"
  })

  Network.from_json("""
    \{
      "operators": \{
        "Tram": \{"fares": [\{"up_to_km": 3, "price": 50}]},
        "Rail": \{"fares": [\{"price": 200}]},
        "Ferry": \{"fares": [\{"price": 10}]}
      },
      "lines": \{{listed.join(", ")}},
      "interchanges": {interchanges},
      "transfer_discounts": [\{"shares": \{"Rail": 50, "Ferry": 0}}]
    }
    """)
}

test "the cheapest route within the limit on changes wins, with its own trip's quote" {
  journey = journey_between("Harbor", "College")
  expect found(journey)
    == "Shore Harbor-Westgate, Red Westgate-Central, Blue Central-Northgate, "
      + "Ridge North Square-College = 740"

  direct = fares.cheapest(city(), Journey { ..journey, max_changes: 2 })
  expect direct.route == helpers.across_town()
  expect direct.quote == fares.price(city(), trip_on(direct.route))
}

test "a child may get another route than an adult" {
  journey = journey_between("Central", "Orchard")
  expect found(journey) == "Red Central-Eastgate, Ridge Eastgate-Orchard = 360"
  expect found(Journey { ..journey, rider: :child })
    == "Blue Central-Northgate, Ridge North Square-Orchard = 185"
}

test "a child's routes are compared by their flat fares" {
  journey = Journey { ..journey_between("Central", "Orchard"), rider: :child }
  expect found(journey, flat_fare_city("Hill", 100))
    == "Red Central-Eastgate, Ridge Eastgate-Orchard = 180"
}

test "a pass can make a longer way cheaper" {
  expect found(journey_between("Market", "Orchard", [pass_for("Blue", "Central", "Northgate")]))
    == "Red Market-Central, Blue Central-Northgate, Ridge North Square-Orchard = 300"
}

test "of the routes within their tables, equal fares go by legs, then distance, then line" {
  network = town(
    [
      ("Tramway", "Tram", `{"Quay": 0, "Park": 4}`),
      ("Around", "Rail", `{"Pier": 0, "Park": 7}`),
      ("South", "Rail", `{"Pier": 0, "Park": 5}`),
      ("North", "Rail", `{"Park": 0, "Pier": 5}`),
      ("Alley", "Rail", `{"Pier": 0, "Mill": 1}`),
      ("Brook", "Rail", `{"Mill": 0, "Park": 1}`),
    ],
    `[["Quay", "Pier"]]`,
  )
  expect found(journey_between("Quay", "Park"), network) == "North Pier-Park = 200"

  // Covered distance counts too.
  passes = [pass_for("Around", "Pier", "Park"), pass_for("South", "Pier", "Park")]
  expect found(journey_between("Quay", "Park", passes), network) == "South Pier-Park = 0"
}

test "a tie on one line goes by `from` and then `to`, in the order of code points" {
  walks = `[["start", "a", "Z"], ["end", "😀", "ｚ"]]`
  ends = ("Ends", "Tram", `{"start": 0, "end": 9}`)
  journey = journey_between("start", "end")
  expect found(journey, town([ends, ("L", "Rail", `{"a": 0, "ｚ": 1, "😀": 5, "Z": 6}`)], walks))
    == "L Z-😀 = 200"
  expect found(journey, town([ends, ("L", "Rail", `{"😀": 0, "a": 1, "ｚ": 2, "Z": 6}`)], walks))
    == "L a-ｚ = 200"
}

test "a rider who could walk the rest rides on if that's cheaper, but never out and back" {
  main = ("Main", "Rail", `{"Mill": 0, "Quay": 5}`)
  network = town([main, ("Boat", "Ferry", `{"Quay": 0, "Pier": 1}`)], `[["Quay", "Pier"]]`)
  expect found(journey_between("Mill", "Pier"), network) == "Main Mill-Quay, Boat Quay-Pier = 160"
  expect found(journey_between("Mill", "Quay"), network) == "Main Mill-Quay = 200"
  expect found(journey_between("Quay", "Mill"), network) == "Main Quay-Mill = 200"
}

test "a route whose fare is too large to add up is passed over" {
  dear = city_with(`{"up_to_km": 20, "price": 330}`, `{"price": 9223372036854775807}`)
  expect fares.cheapest(dear, journey_between("Harbor", "College")).quote.total == 740
  expect fares.cheapest(dear, journey_between("Harbor", "Summit")) fails JourneyRefusal.no_price(
    "Harbor",
    "Summit",
    :too_large,
  )
}

test "distances are compared exactly, even if they only fit a ride at a time" {
  network = town([
    ("Long", "Rail", `{"a": 0, "b": 9000000000000000.001}`),
    ("Short", "Rail", `{"a": 0, "b": 9000000000000000}`),
    ("Boat", "Ferry", `{"b": 0, "c": 9000000000000000}`),
  ])
  expect found(journey_between("a", "c"), network) == "Short a-b, Boat b-c = 160"
}

fn refusal(journey: Journey, network: Network = city()) -> Text {
  found(journey, network) catch reason { reason.text() }
}

test "the first refusal that applies is given" {
  (from, to, reason) = each(
    ("Atlantis", "Avalon", "there's no station named Atlantis"),
    ("Harbor", "Avalon", "there's no station named Avalon"),
    ("Avalon", "Avalon", "there's no station named Avalon"),
    ("Harbor", "Harbor", "no train is needed from Harbor to Harbor"),
    ("Northgate", "North Square", "no train is needed from Northgate to North Square"),
    ("Harbor", "College", "there's no line named Green"),
  )
  journey = journey_between(from, to, [pass_for("Green", "Central", "Museum")])
  expect refusal(Journey { ..journey, max_changes: 0 }) == reason
}

test "if no route has a price, the reason is the first's by legs, then distance, then names" {
  network = town([
    ("Around", "Tram", `{"Quay": 0, "Park": 7}`),
    ("South", "Tram", `{"Quay": 0, "Park": 6}`),
    ("North", "Tram", `{"Quay": 0, "Gate": 1, "Park": 6}`),
    ("Alley", "Tram", `{"Quay": 0, "Mill": 2}`),
    ("Brook", "Tram", `{"Mill": 0, "Park": 2}`),
  ])
  expect refusal(journey_between("Quay", "Park", [pass_for("North", "Quay", "Gate")]), network)
    == "no route from Quay to Park can be priced: Tram has no price for 5 km"
}

test "a faulty pass leg counts only on a line that an allowed route rides, even a dearer one" {
  closed = pass_for("Ridge", "Eastgate", "Old Quarry")
  expect found(journey_between("Harbor", "Westgate", [
    pass_for("Red", "Westgate", "Eastgate"),
    closed,
  ])) == "Shore Harbor-Westgate = 310"

  misspelled = pass_for("Blue", "Central", "Nortgate")
  journey = journey_between("Central", "Summit", [misspelled])
  expect refusal(journey) == "Nortgate isn't on the line Blue"

  by_eastgate = "Red Central-Eastgate, Ridge Eastgate-Summit = 440"
  expect found(Journey { ..journey, passes: [Pass { ..misspelled, last_day: january(6) }] })
    == by_eastgate

  // From Museum, the way by Blue takes two changes.
  from_museum = Journey { ..journey, from: "Museum", max_changes: 2 }
  expect refusal(from_museum) == "Nortgate isn't on the line Blue"
  expect fares.cheapest(city(), Journey { ..from_museum, max_changes: 1 }) succeeds
}

test "the first faulty pass leg that counts gives the reason" {
  passes = [
    pass_for("Shore", "Harbor", "Lido"),
    pass_for("Red", "Market", "Market"),
    pass_for("Green", "Central", "Museum"),
  ]
  expect refusal(journey_between("Central", "Summit", passes))
    == "a stretch of the line Red starts and ends at Market"
}

test "a faulty pass leg counts on a route that's beyond its table" {
  network = town([("Tramway", "Tram", `{"Quay": 0, "Park": 4}`)])
  expect refusal(journey_between("Quay", "Park"), network)
    == "no route from Quay to Park can be priced: Tram has no price for 4 km"
  expect refusal(journey_between("Quay", "Park", [pass_for("Tramway", "Quay", "Prak")]), network)
    == "Prak isn't on the line Tramway"
}
