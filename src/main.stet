// The command that drives the library: fares [--json] [--cheapest] NETWORK TRIP
import cli
import fares { Journey, Network, NetworkError, Trip }
import io
import json
import system
import ./receipt

// Prices a rail trip, and shows each operator's portion of the fare.
data Options {
  network: cli.File,     // the operators, lines and fare tables, as JSON
  trip: cli.FileOrDash,  // the trip, as JSON, or - for standard input
  json: Bool,            // print the quote as JSON
  cheapest: Bool,        // read TRIP as a journey between two stations, and find its cheapest route
}

Options is cli.Cli { network as "NETWORK", trip as "TRIP" }

const trip_refused: u8 = 1
const bad_input: u8 = 2
const output_lost: u8 = 3

fn report(exit_code: u8, message: Str) -> u8 {
  io.report(exit_code, "fares: {system.unquoted_line(message)}")
}

// Says which input couldn't be read, and why.
data BadInput { message: Text }

fn main() -> u8 {
  options = cli.read<Options>("fares") catch e { return cli.report(e) }
  run(options) catch BadInput { message } { report(bad_input, message) }
}

fn run(options: Options) -> u8 {
  railways = read_input("network", () => Network.from_json(io.read(options.network.path())))
  if options.cheapest { find_route(railways, options) } else { price_trip(railways, options) }
}

fn price_trip(railways: Network, options: Options) -> u8 {
  trip = read_input("trip", () => Trip.from_json(contents_of(options.trip)))
  quote = fares.price(railways, trip) catch e { return report(trip_refused, "{e}") }
  print(if options.json { receipt.json_text(quote) } else { receipt.text(quote) })
}

fn find_route(railways: Network, options: Options) -> u8 {
  journey = read_input("journey", () => Journey.from_json(contents_of(options.trip)))
  found = fares.cheapest(railways, journey) catch e { return report(trip_refused, "{e}") }
  print(if options.json { receipt.route_json_text(found) } else { receipt.route_text(found) })
}

fn read_input<T: Owned>(
  name: Str,
  load: fn() -> T fails io.Error | json.Error | NetworkError,
) -> T {
  load() catch e {
    reason = if e is json.Error(error) { error.public_message() } else { "{e}" }
    fail BadInput { message: "can't read the {name}: {reason}" }
  }
}

fn contents_of(file: cli.FileOrDash) -> List<u8> { io.reader_or_stdin(file.path()).read_all() }

fn print(output: Str) -> u8 {
  io.write_stdout(output) catch e { return report(output_lost, "the output was lost: {e}") }

  0
}
