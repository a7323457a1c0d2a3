test "each refusal says what's wrong" {
  expect "{Refusal.empty_route}" == "the route has no legs"
  expect "{Refusal.unknown_line("Green")}" == "there's no line named Green"
  expect "{Refusal.not_on_line("Harbor", "Red")}" == "Harbor isn't on the line Red"
  expect "{Refusal.goes_nowhere("Market", "Red")}"
    == "a stretch of the line Red starts and ends at Market"
  expect "{Refusal.no_connection("Museum", "Central")}"
    == "there's no way to change from Museum to Central"
  expect "{Refusal.no_express("Seagull", "Red")}" == "no express named Seagull runs on the line Red"
  expect "{Refusal.beyond_bands("Coast", 44.5)}" == "Coast has no price for 44.5 km"
  expect "{Refusal.too_large}" == "the distances or the prices are too large to add up"
}
