const up_to_ten = Rounding { step: 10, direction: :up }
const down_to_ten = Rounding { step: 10, direction: :down }

test "half of the price is rounded as the operator says" {
  (adult, up, down) =
    each((0, 0, 0), (180, 90, 90), (181, 100, 90), (199, 100, 90), (210, 110, 100))
  expect price(adult, up_to_ten) == up
  expect price(adult, down_to_ten) == down
}

test "rounding up stops at the adult's price" { expect price(4, up_to_ten) == 4 }

test "the largest prices and steps don't overflow" {
  most = Int.max_value()
  step = each(1, (1 << 62) - 1, 1 << 62, most)
  expect price(most, Rounding { step, direction: :up }) >= 1 << 62
}

test "beside a flat fare, rounding up stops at the supplements" {
  expect flat_price(100, 250, 560, up_to_ten) == 230
  expect flat_price(100, 4, 314, up_to_ten) == 104
}
