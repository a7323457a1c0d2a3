// Runs the real main on a simulated machine, and tests how it fails. What it prints for a trip or a
// journey is tested in tests/command_*.tests, with the helpers here.
import json
import server/scenarios { CommandResult, run_command, start_command }
import ./tests/helpers {
  across_town_json, altered, city_json, commute_json, journey_between, leg, pass_for,
  to_college_json, trip_on,
}

// Runs the command beside two files: `city` has the network, and `trip` the trip across town.
pub fn run_fares(arguments: Str, input: Str = "", network: Str = city_json) -> CommandResult {
  var answer = CommandResult {}
  scenarios.run(main, autostart: false, files: [("trip", across_town_json)], () => {
    scenarios.write_file("city", network)
    answer = run_command(arguments, input)
  })

  answer
}

pub fn run_trip(trip: Trip, network: Str = city_json) -> CommandResult {
  run_fares("city -", json.encode(trip), network)
}

pub fn run_journey(journey: Journey, network: Str = city_json) -> CommandResult {
  run_fares("--cheapest city -", json.encode(journey), network)
}

pub fn success(stdout: Str) -> CommandResult { CommandResult { stdout } }

pub fn failure(exit_code: u8, message: Str) -> CommandResult {
  CommandResult { exit_code, stderr: "fares: {message}\n" }
}

test "a trip that can't be priced exits with 1" with scenarios {
  expect run_fares("city -", altered(across_town_json, "College", "Colege"))
    == failure(1, "Colege isn't on the line Ridge")
}

test "a journey that's refused exits with 1" with scenarios {
  (journey, reason) = each(
    (
      journey_between("Central", "Summit", [pass_for("Blue", "Central", "Nortgate")]),
      "Nortgate isn't on the line Blue",
    ),
    (
      Journey { ..journey_between("Harbor", "College"), max_changes: 1 },
      "no route from Harbor to College with at most 1 change",
    ),
  )
  expect run_journey(journey) == failure(1, reason)
}

test "input that can't be read exits with 2" with scenarios {
  expect run_fares("town trip")
    == failure(2, `can't read the network: "town": no such file or folder`)
  expect run_fares("city errand")
    == failure(2, `can't read the trip: "errand": no such file or folder`)
  expect run_fares("city -", `{"route": 1}`)
    == failure(2, `can't read the trip: "route": must be a list`)

  falling = altered(city_json, `"price": 450`, `"price": 45`)
  expect run_fares("city trip", network: falling) == failure(
    2,
    `can't read the network: "operators.Coast.fares": `
      + "each band must reach further than the one before, and cost no less",
  )
  expect run_fares("city -", altered(commute_json, "2027-03-31", "2026-03-31"))
    == failure(2, `can't read the trip: "passes[0]": can't end before it starts`)
  expect run_fares("city").exit_code == 2
}

test "a misspelled field of a trip is refused, and not skipped" with scenarios {
  (field, typo, place, line) = each(
    ("passes", "pases", "pases", 9),
    ("rider", "ryder", "ryder", 3),
    ("express", "expres", "route[0].expres", 5),
  )
  reason = "line {line}: {typo} isn't allowed here. Did you mean {field}?"
  expect run_fares("city -", altered(commute_json, field, typo))
    == failure(2, "can't read the trip: \"{place}\": {reason}")
}

test "a misspelled field is refused even if it's empty" with scenarios {
  trip = `{"date": "2027-01-08", "route": [{"line": "Red", "from": "Market", "to": "Central"}], `
    + `"pases": []}`
  expect run_fares("city -", trip) == failure(
    2,
    `can't read the trip: "pases": line 1: pases isn't allowed here. Did you mean passes?`,
  )
}

test "a station with a space after its name gets the network refused" with scenarios {
  spaced = altered(city_json, `{"Eastgate": 0`, `{"Eastgate ": 0`)
  network =
    altered(spaced, `{"Metro": 30, "Hill": 40}, "at": ["Eastgate"]`, `{"Metro": 0, "Hill": 0}`)
  expect run_journey(journey_between("Eastgate", "Orchard"), network)
    == failure(2, `can't read the network: line Ridge: "Eastgate " begins or ends with white space`)
}

test "a line's distances are checked before its names" with scenarios {
  spaced = altered(city_json, `"Stadium"`, `"Stadium "`)
  network = altered(spaced, `"Library": 5.0`, `"Library": 3.2`)
  reason = "line Blue: Central and Library are at the same distance"
  expect run_trip(trip_on([leg("Red", "Market", "Central")]), network)
    == failure(2, "can't read the network: {reason}")
}

test "a journey that allows too many changes is bad input" with scenarios {
  journey = `{"date": "2027-01-08", "from": "Harbor", "to": "College", "max_changes": 6}`
  expect run_fares("--cheapest city -", journey)
    == failure(2, `can't read the journey: "max_changes": must be 0 to 5`)
}

test "a trip isn't read as a journey, nor a journey as a trip" with scenarios {
  expect run_fares("--cheapest city trip") == failure(
    2,
    `can't read the journey: "route": line 3: the name at column 3 isn't allowed here`,
  )
  expect run_fares("city -", to_college_json).exit_code == 2
}

test "output that's lost exits with 3" with scenarios {
  arguments = each("city -", "--json city -")
  scenarios.run(main, autostart: false, files: [("city", city_json)], () => {
    command = start_command(arguments, has_piped_output: true)
    command.close_output()
    command.type_text(across_town_json)
    command.close_input()
    expect command.wait_for_exit(1s) == 3
    expect command.stderr() == "fares: the output was lost: \"standard output\": it's closed\n"
  })
}
