// The command that drives the library: fares [--json] [--cheapest] NETWORK TRIP
import cli
import fares { Journey, Network, Trip }
import io
import json
import system
import ./receipt

// Prices a rail trip, and shows each operator's portion of the fare.
data Options {
  network: cli.File,     // the operators, lines and fare tables, as JSON
  trip: cli.FileOrDash,  // the trip, as JSON, or - for standard input
  json: Bool,            // print the quote as JSON
  cheapest: Bool,        // read TRIP as a journey between two stations, and find its cheapest route
}

Options is cli.Cli { network as "NETWORK", trip as "TRIP" }

const trip_refused: u8 = 1
const bad_input: u8 = 2
const output_lost: u8 = 3

fn report(exit_code: u8, message: Str) -> u8 {
  io.report(exit_code, "fares: {system.unquoted_line(message)}")
}

fn main() -> u8 {
  options = cli.read<Options>("fares") catch e { return cli.report(e) }
  railways = Network.from_json(io.read(options.network.path())) catch e {
    reason = if e is json.Error(error) { error.public_message() } else { "{e}" }
    return report(bad_input, "can't read the network: {reason}")
  }

  if options.cheapest { find_route(railways, options) } else { price_trip(railways, options) }
}

fn price_trip(railways: Network, options: Options) -> u8 {
  trip = Trip.from_json(io.reader_or_stdin(options.trip.path()).read_all()) catch e {
    reason = if e is json.Error(error) { error.public_message() } else { "{e}" }
    return report(bad_input, "can't read the trip: {reason}")
  }

  quote = fares.price(railways, trip) catch e { return report(trip_refused, "{e}") }
  print(if options.json { receipt.json_text(quote) } else { receipt.text(quote) })
}

fn find_route(railways: Network, options: Options) -> u8 {
  journey = Journey.from_json(io.reader_or_stdin(options.trip.path()).read_all()) catch e {
    reason = if e is json.Error(error) { error.public_message() } else { "{e}" }
    return report(bad_input, "can't read the journey: {reason}")
  }

  found = fares.cheapest(railways, journey) catch e { return report(trip_refused, "{e}") }
  print(if options.json { receipt.route_json_text(found) } else { receipt.route_text(found) })
}

fn print(output: Str) -> u8 {
  io.write_stdout(output) catch e { return report(output_lost, "the output was lost: {e}") }

  0
}
