const metro: Bands = [Band { up_to_km: 6, price: 180 }, Band { up_to_km: 11, price: 210 }]

test "a band includes its end, and not a meter more" {
  expect price(metro, 0.001) == 180
  expect price(metro, 6) == 180
  expect price(metro, 6.001) == 210
  expect price(metro, 11) == 210
  expect price(metro, 11.001) is none
}

test "the last band may have no end" {
  expect price([Band { up_to_km: 6, price: 180 }, Band { price: 300 }], 40_000) == 300
}

test "a table that's empty, out of order or falling is refused" {
  text = each(
    `[]`,
    `[{"up_to_km": 6, "price": 180}, {"up_to_km": 6, "price": 210}]`,
    `[{"up_to_km": 6, "price": 180}, {"up_to_km": 3, "price": 210}]`,
    `[{"up_to_km": 6, "price": 180}, {"up_to_km": 9, "price": 170}]`,
    `[{"price": 180}, {"up_to_km": 9, "price": 210}]`,
    `[{"up_to_km": -1, "price": 180}]`,
    `[{"price": -1}]`,
  )
  expect json.decode<Bands>(text) fails json.Error { .. }
}
