import ./tests/helpers { city_with }

test "a special for no stops, and rounding to no step, are refused" {
  expect city_with(`"up_to_stops": 1`, `"up_to_stops": 0`) fails json.Error { .. }
  expect city_with(`"step": 10`, `"step": 0`) fails json.Error { .. }
}

test "a flat fare is a whole number, and isn't negative" {
  amount = each("-1", "99.5", `"100"`)
  expect city_with(`"Hill": {`, `"Hill": {"child_flat_fare": ` + amount + ",") fails json.Error {
    ..,
  }
}

test "a misspelled field, a repeated station and a bad distance are refused" {
  expect city_with(`"interchanges"`, `"interchange"`) fails json.Error { .. }
  expect city_with(
    `"Museum": 5.7`,
    each(`"Market": 5.7`, `"Museum": -1`, `"Museum": 5.7001`),
  ) fails json.Error { .. }
}
