import random
import ../../fares
import ../journey { Journey }
import ../tests/helpers { city, city_with, journey_between, leg, pass_for }
import ../tests/made_up
import ./atlas { Atlas }
import ./rank { Rank, Score }

// The journey's passes have to be for track that exists.
fn cover_of(network: Network, asked: Journey) -> Cover {
  Cover.new(network, Wallet.of_journey(asked), network.lines().keys())
}

// Each leg after `start`, with the fare and the number of legs that it can hope for.
fn hopes(network: Network, asked: Journey, start: [Leg] = []) -> List<Text> {
  indexed = Atlas.new(network)
  hopes_after(Planner.new(indexed, asked), cover_of(network, asked), start).map(hope => {
    fare = if hope.score.fare is some(amount) { "{amount}" } else { "no price" }
    "{hope.start[start.size].line} to {hope.start[start.size].to}: {fare} in {hope.score.legs}"
  })
}

test "a leg's hope is the best way on from it, and a leg that leads nowhere has none" {
  start = [leg("Shore", "Harbor", "Westgate")]
  expect hopes(city(), journey_between("Harbor", "College"), start)
    == ["Red to Central: 740 in 4", "Red to Eastgate: 750 in 3"]
}

test "a hope counts the rider's passes, specials and discounts" {
  asked = journey_between("Market", "Orchard", [pass_for("Blue", "Central", "Northgate")])
  expect hopes(city(), asked) == ["Red to Central: 300 in 3", "Red to Eastgate: 390 in 2"]
}

test "a leg that only leads beyond a table hopes for no price" {
  network = city_with(`{"up_to_km": 20, "price": 330}`, `{"up_to_km": 9.5, "price": 330}`)
  expect hopes(network, journey_between("Central", "College"))
    == ["Red to Eastgate: no price in 2", "Blue to Northgate: 430 in 2"]
}

// Returns the ranks of all the routes that add legs to `start`, and holds each to its hopes.
fn checked_ranks(routes: Planner, cover: Cover, start: [Leg]) -> List<Rank> {
  hoped = hopes_after(routes, cover, start)
  var found = List<Rank>()
  for next in routes.next_legs(start) {
    legs = start + [next]
    var ranks = checked_ranks(routes, cover, legs)
    if routes.arrives(next) {
      fare = fares.price(routes.atlas.network, routes.journey.by_way_of(legs)).total catch _ {
        none
      }

      score = Score { fare, legs: legs.size, meters: routes.meters_of(legs) }
      ranks.push(Rank { route: legs, score })
    }

    for rank in ranks {
      expect hoped.first_where(hope => hope.start == legs) is some(hope)
        and not rank.beats(Rank { route: hope.start, score: hope.score })
    }

    found.append(ranks)
  }

  found
}

test "no route beats the hope of any of its starts, even on a tie" {
  var checked = 0
  for seed in 0..150 {
    var rng = random.new(u64(seed))
    is_dense = seed % 5 == 0
    made = if is_dense { made_up.city(edit rng) } else { made_up.sparse_city(edit rng) }
    network = Network.new(made)
    indexed = Atlas.new(network)
    for _ in 0..4 {
      asked = made_up.journey_in(edit rng, made, if is_dense { 2 } else { 5 })
      if network.connects(asked.from, asked.to) { continue }
      checked += checked_ranks(Planner.new(indexed, asked), cover_of(network, asked), []).size
    }
  }

  expect checked >= 10_000
}
