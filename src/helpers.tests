// What the tests of several modules share.
import ./network { Network }

pub const city_json: Str = embed "../examples/city.json"

pub fn city() -> Network { Network.from_json(city_json) }

// The sample city, with a piece of its JSON replaced.
pub fn city_with(original: Str, replacement: Str) -> Network {
  expect city_json.contains(original)
  Network.from_json(city_json.replace(original, replacement))
}
