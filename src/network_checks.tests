import json
import ./network { Network }
import ./tests/helpers { altered, city_json, city_with }

fn refusal(original: Str, replacement: Str) -> Text {
  _ = city_with(original, replacement) catch e { return "{e}" }
  "accepted"
}

test "a name that refers to nothing is refused" {
  expect refusal(`"operator": "Hill"`, `"operator": "Dale"`)
    == "line Ridge: there's no operator named Dale"
  expect refusal(`[["Northgate"`, `[["Nowhere"`)
    == "interchange 1: there's no station named Nowhere"
}

test "two stations can't be in one place" {
  expect refusal(`"Museum": 5.7`, `"Museum": 2.1`)
    == "line Red: Market and Museum are at the same distance"
  expect refusal(`"Eastgate": 9.0`, `"Eastgate": 0`)
    == "line Red: Westgate and Eastgate are at the same distance"
}

// All that Unicode lists as White_Space.
const spaces: Text = "\t\n\u{b}\u{c}\r \u{85}\u{a0}\u{1680}\u{2000}\u{2001}\u{2002}\u{2003}\u{2004}"
  + "\u{2005}\u{2006}\u{2007}\u{2008}\u{2009}\u{200a}\u{2028}\u{2029}\u{202f}\u{205f}\u{3000}"

// What's said of the sample city, with one more station at the end of a line.
fn answer_with(line: Str, name: Str) -> Text {
  var definition = json.decode<Definition>(city_json)
  edit extended = definition.lines.get(line) else panic("the city has this line")
  extended.stations[name] = 99
  _ = Network.new(definition) catch e { return "{e}" }
  "accepted"
}

test "white space is refused at either end of any line's station, and accepted inside one" {
  line = each("Shore", "Red", "Blue", "Ridge")
  for space in spaces.char_list() {
    for name in ["{space}Central", "Central{space}", "{space}東京{space}", "{space}"] {
      expect answer_with(line, name) == "line {line}: \"{name}\" begins or ends with white space"
    }

    expect answer_with(line, "Old{space}Quarry") == "accepted"
  }
}

test "any other misspelling is accepted" {
  // The last bytes of à and Å are those of a no-break space and a line break in Latin-1.
  name = each("central", "Centrà", "CentrÅ", "Central\u{200b}", "")
  expect answer_with("Ridge", name) == "accepted"
}

test "a special is only for its own operator's stations" {
  expect refusal(`"among": ["Market"`, `"among": ["Harbor"`)
    == "operator Metro: Metro has no station named Harbor"
}

test "an express runs only on its own operator's lines" {
  line = each("Red", "Green")
  expect refusal(`"lines": ["Shore"]`, "\"lines\": [\"{line}\"]")
    == "operator Coast: Coast has no line named {line}"
}

test "a discount names two operators and stations that exist" {
  expect refusal(`{"Coast": 20,`, `{"Dale": 20,`)
    == "transfer discount 1: there's no operator named Dale"
  expect refusal(`"at": ["Eastgate"]`, `"at": ["Nowhere"]`)
    == "transfer discount 2: there's no station named Nowhere"
  expect refusal(`{"Coast": 20,`, `{`).ends_with("must name two operators")
}

test "a discount is refused for the first of its stations that's wrong" {
  (stations, reason) = each(
    (`["Museum"]`, "Metro and Hill don't meet at Museum"),
    (`["North Square", "College", "Museum"]`, "Metro and Hill don't meet at College"),
    (`["Westgate"]`, "Metro and Hill don't meet at Westgate"),
    (`["Harbor", "Nowhere"]`, "Metro and Hill don't meet at Harbor"),
    (`["Nowhere", "Harbor"]`, "there's no station named Nowhere"),
    (`[]`, "`at` names no station"),
  )
  expect refusal(`["Eastgate"]`, stations) == "transfer discount 2: {reason}"
}

test "a discount with no `at` is accepted, even if its operators never meet" {
  expect refusal(`"Metro": 10`, `"Hill": 10`) == "accepted"
}

test "a discount's station has to be one walk from the other operator, and on a line of either" {
  listed = `["Northgate", "North Square"]`
  (station, group) =
    each(("Museum", `["Museum", "Northgate"]`), ("Harbor", `["Harbor", "Museum", "College"]`))
  with_group = altered(city_json, listed, "{listed}, {group}")
  source = altered(with_group, `["Eastgate"]`, "[\"{station}\"]")
  expect Network.from_json(source) fails NetworkError {
    place: "transfer discount 2",
    flaw: :no_transfer(station, "Metro", "Hill"),
  }
}
