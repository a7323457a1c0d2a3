import json
import ./src/tests/helpers {
  across_town, altered, city, city_json, city_with, flat_fare_city, flat_fares_json, for_child,
  january, leg, pass_for, seagull, trip_on,
}

// A quote in short, such as "Coast 310 + Metro 210 = 520".
fn split(trip: Trip, network: Network = city()) -> Text {
  quote = price(network, trip)
  portions = quote.portions.map((operator, amount) => "{operator} {amount}")
  "{portions.join(" + ")} = {quote.total}"
}

test "each operator prices its own distance" {
  expect split(trip_on([
    leg("Blue", "Stadium", "Northgate"),
    leg("Ridge", "North Square", "Summit"),
  ])) == "Metro 210 + Hill 330 = 540"
}

test "distances are joined across a change of trains, unless the rider leaves the gates" {
  first = leg("Red", "Westgate", "Central")
  second = leg("Blue", "Central", "Northgate")
  expect split(trip_on([first, second])) == "Metro 210 = 210"
  expect split(trip_on([first, Leg { ..second, left_gates_before: true }])) == "Metro 360 = 360"
}

test "track that's ridden twice counts twice" {
  expect split(trip_on([leg("Red", "Westgate", "Eastgate"), leg("Red", "Eastgate", "Museum")]))
    == "Metro 260 = 260"
}

test "a ride that's longer than its table is refused" {
  route = [leg("Shore", "Harbor", "Westgate"), leg("Shore", "Westgate", "Harbor")]
  expect price(city(), trip_on(route)) fails Refusal.beyond_bands("Coast", 44)
}

test "sums that don't fit are refused" {
  dear = city_with(`{"up_to_km": 20, "price": 330}`, `{"price": 9223372036854775807}`)
  expect price(dear, trip_on(across_town())) fails Refusal.too_large

  dear_express = city_with(`"price": 400`, `"price": 9223372036854775807`)
  expect price(dear_express, trip_on([seagull("Harbor", "Westgate")])) fails Refusal.too_large

  far = city_with(`"Eastgate": 9.0`, `"Eastgate": 9000000000000000`)
  route = [leg("Red", "Westgate", "Eastgate"), leg("Red", "Eastgate", "Westgate")]
  expect price(far, trip_on(route)) fails Refusal.too_large
}

test "a ride that a pass covers is free, in either direction" {
  pass = each(pass_for("Red", "Westgate", "Museum"), pass_for("Red", "Museum", "Westgate"))
  ride = each(leg("Red", "Market", "Museum"), leg("Red", "Central", "Westgate"))
  expect split(trip_on([ride], [pass])) == "Metro 0 = 0"
}

test "riding beyond a pass costs only the rest of the distance" {
  pass = pass_for("Shore", "Harbor", "Saltworks")
  expect split(trip_on([leg("Shore", "Harbor", "Westgate")], [pass])) == "Coast 170 = 170"
}

test "the distances on both sides of a pass share one fare" {
  trip = trip_on([leg("Shore", "Harbor", "Westgate")], [pass_for("Shore", "Dunes", "Canal")])
  expect split(trip) == "Coast 230 = 230"
  base = price(city(), trip).charges[0].base
  expect base.covered_km == 11.2 and base.charged_km == 10.8
}

test "passes may meet or overlap" {
  passes = [
    pass_for("Shore", "Harbor", "Saltworks"),
    pass_for("Shore", each("Saltworks", "Dunes"), "Westgate"),
  ]
  expect split(trip_on([leg("Shore", "Harbor", "Westgate")], passes)) == "Coast 0 = 0"
}

test "a pass may cover a ride that's too long for its table" {
  route = [leg("Shore", "Harbor", "Westgate"), leg("Shore", "Westgate", "Harbor")]
  expect split(trip_on(route, [pass_for("Shore", "Harbor", "Westgate")])) == "Coast 0 = 0"
}

test "covering the rest of a ride lowers the fare" {
  network = city_with(`"Coast": 20`, `"Coast": 120`)
  short = pass_for("Red", "Westgate", "Museum")
  rest = pass_for("Red", each("Museum", "Westgate"), "Eastgate")
  expect price(network, trip_on(across_town())).total == 650
  expect price(network, trip_on(across_town(), [short])).total == 570
  expect price(network, trip_on(across_town(), [short, rest])).total == 480
}

test "another operator's ride parts two of one operator's, even if a pass covers it" {
  route = [
    leg("Red", "Museum", "Eastgate"),
    leg("Ridge", "Eastgate", "North Square"),
    leg("Blue", "Northgate", "Library"),
  ]

  // Two One Stop specials, less Metro's 30 for the transfer at Eastgate.
  expect split(trip_on(route, [pass_for("Ridge", "Eastgate", "North Square")]))
    == "Metro 230 + Hill 0 = 230"
}

test "a pass covers only its own lines" {
  pass = pass_for("Red", "Westgate", "Eastgate")
  expect split(trip_on([leg("Blue", "Stadium", "Northgate")], [pass])) == "Metro 210 = 210"
}

test "a pass is valid from its first day to its last" {
  trip = trip_on([leg("Shore", "Harbor", "Canal")], [pass_for("Shore", "Harbor", "Canal")])
  (day, total) = each((4, 310), (5, 0), (20, 0), (21, 310))
  expect price(city(), Trip { ..trip, date: january(day) }).total == total
}

test "a pass for track that doesn't exist is refused, but only while it's valid" {
  trip = trip_on([leg("Shore", "Harbor", "Canal")], [pass_for("Shore", "Harbor", "Old Pier")])
  expect price(city(), trip) fails Refusal.not_on_line("Old Pier", "Shore")
  expect split(Trip { ..trip, date: january(21) }) == "Coast 310 = 310"
}

test "a pass's leg on a line that isn't ridden is ignored, whatever its stations" {
  pass = pass_for("Ridge", "Eastgate", each("Old Quarry", "Eastgate", "Harbor"))
  expect split(trip_on([leg("Shore", "Harbor", "Westgate")], [pass])) == "Coast 310 = 310"
}

test "a valid pass's leg on an unknown line is refused, since it may be a misspelling" {
  trip = trip_on([leg("Shore", "Harbor", "Canal")], [pass_for("Shor", "Harbor", "Canal")])
  expect price(city(), trip) fails Refusal.unknown_line("Shor")
}

test "the cheapest special that fits a ride sets its fare" {
  expect split(trip_on([leg("Red", "Market", "Central")])) == "Metro 110 = 110"
  expect split(trip_on([leg("Red", "Westgate", "Market")])) == "Metro 130 = 130"
  expect split(trip_on([leg("Red", "Museum", "Eastgate")])) == "Metro 130 = 130"
  expect split(trip_on([leg("Red", "Westgate", "Central")])) == "Metro 180 = 180"
}

test "a special counts stops across a change of trains" {
  onward = leg("Blue", "Central", "Library")
  expect split(trip_on([leg("Red", "Market", "Central"), onward])) == "Metro 110 = 110"
  expect split(trip_on([leg("Red", "Central", "Market"), leg("Red", "Market", "Central"), onward]))
    == "Metro 210 = 210"
}

test "a special looks only at what a pass leaves" {
  trip = trip_on([leg("Red", "Westgate", "Eastgate")], [pass_for("Red", "Westgate", "Museum")])
  expect split(trip) == "Metro 130 = 130"
}

test "a special that saves nothing isn't used" {
  network = city_with(`"price": 130`, each(`"price": 180`, `"price": 500`))
  base = price(network, trip_on([leg("Red", "Westgate", "Market")])).charges[0].base
  expect base.price == 180 and base.short_hop is none
}

test "a supplement is for the distance on the express" {
  expect split(trip_on([seagull("Harbor", "Westgate")])) == "Coast 710 = 710"
  expect split(trip_on([seagull("Harbor", "Canal"), leg("Shore", "Canal", "Westgate")]))
    == "Coast 560 = 560"
}

test "consecutive legs on an express share a supplement, and a local train parts them" {
  first = seagull("Harbor", "Dunes")
  expect split(trip_on([first, seagull("Dunes", "Westgate")])) == "Coast 710 = 710"
  expect split(trip_on([first, leg("Shore", "Dunes", "Canal"), seagull("Canal", "Westgate")]))
    == "Coast 810 = 810"
}

test "a pass doesn't cover a supplement" {
  trip = trip_on([seagull("Harbor", "Westgate")], [pass_for("Shore", "Harbor", "Westgate")])
  expect split(trip) == "Coast 400 = 400"
}

test "an express is refused off its lines, or beyond its table" {
  stray = Leg { line: "Red", from: "Westgate", to: "Market", express: "Seagull" }
  expect price(city(), trip_on([stray])) fails Refusal.no_express("Seagull", "Red")

  with_spur = city_with(
    `"Shore": {`,
    `"Spur": {"operator": "Coast", "stations": {"Dunes": 0, "Pier": 1}}, "Shore": {`,
  )
  to_pier = Leg { line: "Spur", from: "Dunes", to: "Pier", express: "Seagull" }
  expect price(with_spur, trip_on([seagull("Harbor", "Dunes"), to_pier])) fails Refusal.no_express(
    "Seagull",
    "Spur",
  )

  longer = city_with(`"Westgate": 22.0`, `"Westgate": 35.6`)
  route = [seagull("Harbor", "Canal"), seagull("Canal", "Westgate")]
  expect price(longer, trip_on(route)) fails Refusal.beyond_bands("Seagull", 35.6)
}

fn supplements_on(route: [Leg], network: Network = city()) -> List<(Km, Money)> {
  price(network, trip_on(route)).charges[0].supplements.map(extra => (extra.km, extra.price))
}

test "each turn on an express starts a supplement, and they're shown in order" {
  route = [
    seagull("Harbor", "Westgate"),
    seagull("Westgate", "Saltworks"),
    seagull("Saltworks", "Canal"),
  ]
  expect supplements_on(route) == [(22, 400), (6.9, 250), (4.5, 250)]
}

test "a change of line is never taken as turning back" {
  stations = each(`{"Dunes": 0, "Harbor": 8.4}`, `{"Harbor": 0, "Dunes": 8.4}`)
  relief = `"Relief": {"operator": "Coast", "stations": ` + stations + `}, `
  source = altered(city_json, `"Shore": {`, relief + `"Shore": {`)
  network = Network.from_json(altered(source, `["Shore"]`, `["Shore", "Relief"]`))
  back = Leg { ..seagull("Dunes", "Harbor"), line: "Relief" }
  expect supplements_on([seagull("Harbor", "Dunes"), back], network) == [(16.8, 250)]
}

test "each operator rounds a child's fare its own way" {
  expect split(for_child(trip_on([leg("Shore", "Harbor", "Westgate")]))) == "Coast 150 = 150"
  route = [leg("Blue", "Stadium", "Northgate"), leg("Ridge", "North Square", "Summit")]
  expect split(for_child(trip_on(route))) == "Metro 110 + Hill 165 = 275"
}

test "a child's fare is rounded down to a whole unit, unless the operator says otherwise" {
  network = city_with(`"price": 330`, `"price": 331`)
  expect split(for_child(trip_on([leg("Ridge", "Eastgate", "College")])), network)
    == "Hill 165 = 165"
}

test "a child's fare and supplement are rounded together" {
  expect split(for_child(trip_on([seagull("Harbor", "Canal")]))) == "Coast 280 = 280"
}

test "each operator takes its share of a discount off its own fare, in either direction" {
  expect split(trip_on(across_town())) == "Coast 290 + Metro 170 + Hill 290 = 750"
  back = across_town().reversed().map(out => leg(out.line, out.to, out.from))
  expect split(trip_on(back)) == "Hill 290 + Metro 170 + Coast 290 = 750"
}

test "a discount that names stations is only for those, and either end of a walk counts" {
  trip = trip_on([leg("Blue", "Stadium", "Northgate"), leg("Ridge", "North Square", "Summit")])
  expect split(trip) == "Metro 210 + Hill 330 = 540"
  network = city_with(`"at": ["Eastgate"]`, each(`"at": ["Northgate"]`, `"at": ["North Square"]`))
  expect split(trip, network) == "Metro 180 + Hill 290 = 470"
}

test "a transfer gets the largest discount that fits, and the first of equal ones" {
  trip = trip_on(across_town()[..2])
  listed = `{"shares": {"Coast": 20, "Metro": 10}},`
  expect split(trip, city_with(listed, listed + `{"shares": {"Coast": 0, "Metro": 31}},`))
    == "Coast 310 + Metro 179 = 489"
  expect split(trip, city_with(listed, listed + `{"shares": {"Coast": 0, "Metro": 30}},`))
    == "Coast 290 + Metro 200 = 490"
}

test "a discount stops at the base fare, and leaves a supplement alone" {
  network = city_with(
    `{"Coast": 20, "Metro": 10}`,
    `{"Coast": 9223372036854775807, "Metro": 9223372036854775807}`,
  )
  route = [seagull("Harbor", "Westgate")] + across_town()[1..]
  expect split(trip_on(route), network) == "Coast 400 + Metro 0 + Hill 290 = 690"
}

test "a transfer earns its discount whether a pass covers all of a ride or part of it" {
  expect split(trip_on(across_town(), [pass_for("Red", "Westgate", "Eastgate")]))
    == "Coast 290 + Metro 0 + Hill 290 = 580"
  expect split(trip_on(across_town(), [pass_for("Red", "Westgate", "Museum")]))
    == "Coast 290 + Metro 90 + Hill 290 = 670"
}

test "a child's half is taken after the discount" {
  expect split(for_child(trip_on(across_town()))) == "Coast 140 + Metro 90 + Hill 145 = 375"
}

test "a pass lowers the fare even if its ride costs less than the discounts beside it" {
  network = city_with(`{"Coast": 20, "Metro": 10}`, `{"Coast": 150, "Metro": 10}`)
  expect split(trip_on(across_town()), network) == "Coast 160 + Metro 170 + Hill 290 = 620"
  expect split(trip_on(across_town(), [pass_for("Red", "Westgate", "Eastgate")]), network)
    == "Coast 160 + Metro 0 + Hill 290 = 450"
}

test "a child gets the discount beside a covered ride, as an adult does" {
  var definition = json.decode<Definition>(city_json)
  definition.transfer_discounts[0].shares = Map.of_pairs([("Coast", 300), ("Metro", 0)])
  edit metro = definition.operators.get("Metro") else panic("the sample has a Metro")
  metro.child_rounding.step = 150

  trip = trip_on(across_town()[..2], [pass_for("Red", "Westgate", "Eastgate")])
  expect split(trip, Network.new(definition)) == "Coast 10 + Metro 0 = 10"
  expect split(for_child(trip), Network.new(definition)) == "Coast 0 + Metro 0 = 0"
}

// Without the discounts, the fare with the pass would be 20 more than an Int can hold.
test "a pass doesn't get the largest fare refused" {
  most = Int.max_value()
  generous = altered(city_json, `{"Coast": 20, "Metro": 10}`, `{"Coast": 150, "Metro": 10}`)
  network = Network.from_json(altered(generous, `"price": 330`, "\"price\": {most - 290}"))
  expect price(network, trip_on(across_town())).total == most

  trip = trip_on(across_town(), [pass_for("Red", "Westgate", "Eastgate")])
  expect price(network, trip).total == most - 170
  expect split(for_child(trip), network).starts_with("Coast 80 + Metro 0")
}

test "a special doesn't cost the rider the discounts" {
  generous = altered(city_json, `{"Coast": 20, "Metro": 10}`, `{"Coast": 60, "Metro": 120}`)
  route = [leg("Shore", "Canal", "Westgate"), leg("Red", "Westgate", "Eastgate")]
  trip =
    trip_on(route, [pass_for("Shore", "Canal", "Westgate"), pass_for("Red", "Westgate", "Museum")])
  without_special = Network.from_json(altered(generous, `"price": 130`, `"price": 180`))
  expect split(trip_on(route), without_special) == "Coast 80 + Metro 90 = 170"
  expect split(trip, without_special) == "Coast 0 + Metro 60 = 60"
  expect split(trip, Network.from_json(generous)) == "Coast 0 + Metro 10 = 10"
}

test "a child pays a flat fare as it stands, even where half fare would be less" {
  trip = for_child(trip_on(across_town()))
  expect split(trip, flat_fare_city("Metro", 155)) == "Coast 140 + Metro 155 + Hill 145 = 440"
  expect split(trip, flat_fare_city("Metro", 0)) == "Coast 140 + Metro 0 + Hill 145 = 285"
}

test "a ride's supplements are added up, halved and rounded apart from the flat fare" {
  network = flat_fare_city("Coast", 105)
  out = seagull("Harbor", "Dunes")
  expect split(for_child(trip_on([out])), network) == "Coast 225 = 225"
  expect split(for_child(trip_on([out, seagull("Dunes", "Harbor")])), network) == "Coast 355 = 355"
}

test "a pass for part of a ride leaves the flat fare, and one for all of it leaves none" {
  network = flat_fare_city("Coast", 100)
  (covered_to, ride, total) = each(
    ("Saltworks", leg("Shore", "Harbor", "Canal"), 100),
    ("Saltworks", seagull("Harbor", "Canal"), 220),
    ("Canal", leg("Shore", "Harbor", "Canal"), 0),
    ("Canal", seagull("Harbor", "Canal"), 120),
  )
  trip = for_child(trip_on([ride], [pass_for("Shore", "Harbor", covered_to)]))
  expect price(network, trip).total == total
}

test "a flat fare stops at the adult's price for the ride, after its special and its discount" {
  network = flat_fare_city("Metro", each(171, Int.max_value()))
  expect split(for_child(trip_on([leg("Red", "Market", "Central")])), network) == "Metro 110 = 110"
  expect split(for_child(trip_on(across_town())), network)
    == "Coast 140 + Metro 170 + Hill 145 = 455"
}

// The adult pays 310 and a supplement of 250.
test "a flat fare may pass the adult's base fare, until the whole ride would cost more" {
  (flat_fare, total) = each((400, 520), (440, 560), (441, 560), (Int.max_value(), 560))
  trip = for_child(trip_on([seagull("Harbor", "Canal")]))
  expect price(flat_fare_city("Coast", flat_fare), trip).total == total
}

test "a discount that uses up the base fare doesn't come off a flat fare" {
  source = altered(flat_fares_json([("Coast", 100)]), `"Coast": 20`, `"Coast": 310`)
  trip = for_child(trip_on([seagull("Harbor", "Westgate"), leg("Red", "Westgate", "Eastgate")]))
  expect split(trip, Network.from_json(source)) == "Coast 300 + Metro 100 = 400"
}
