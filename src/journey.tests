import ./tests/helpers { january }

fn read_with(more: Str) -> Journey {
  Journey.from_json(`{"date": "2027-01-07", "from": "a", "to": "b"` + more + "}")
}

test "a journey is an adult's, with no passes and up to three changes, unless it says otherwise" {
  expect read_with("")
    == Journey { date: january(7), rider: :adult, from: "a", to: "b", max_changes: 3, passes: [] }
}

test "the limit on changes can be from 0 to 5" {
  limit = each(0..=5)
  expect read_with(`, "max_changes": ` + "{limit}").max_changes == limit
}

test "any other limit on changes is refused" {
  expect read_with(
    `, "max_changes": ` + each("-1", "6", "1.5", `"2"`, "true", "null", "[]")
  ) fails _
}

test "a journey with a route, or any other field, is refused" {
  expect read_with(each(`, "route": []`, `, "max_change": 1`)) fails _
}
