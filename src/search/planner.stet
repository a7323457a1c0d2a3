// Builds a journey's allowed routes, a leg at a time. It knows nothing of fares.
part proofs/planned_routes

import ../definition { Line }
import ../journey { Journey }
import ../network { Network }
import ../trip { Leg }
import ../units { Km }
import ./atlas { Atlas, has_one_leg_from }
import ./promises/allowed {
  comes_to, has_visited, is_allowed, is_plain, may_follow, never_reboards, place_after, reboards,
}

pub type Planner {
  pub readonly atlas: read Atlas,
  pub readonly journey: read Journey,
  // `near[n]` has each station where a rider can get off, and still finish in n more legs or fewer.
  near: List<Set<Text>>,
}
  claim @near.size == @journey.max_changes + 1
  claim every station: Text {
    @near[0].has(station) == @atlas.network.connects(station, @journey.to)
  }
  claim every legs in 1..@near.size {
    has_one_leg_from(@atlas.network, @near[legs], @near[legs - 1])
  }

pub fn Planner.new(atlas: Atlas, journey: Journey) -> Planner {
  var near: List<Set<Text>> = [atlas.connections(journey.to)]
  for legs in 0..journey.max_changes { near.push(atlas.one_leg_from(near[legs])) }
  Planner { atlas, journey, near }
}

// Where the start of a route leaves the rider. Before the first leg, there's no line.
pub data Stop { station: Text, line: Text?, legs: Size }

pub fn Stop.after(self, leg: Leg) -> Stop {
  Stop { station: leg.to, line: leg.line, legs: @legs + 1 }
}

pub fn Planner.stop_after(self, route: [Leg]) -> Stop {
  last = route.last() else return Stop { station: @journey.from, line: none, legs: 0 }
  Stop { station: last.to, line: last.line, legs: route.size }
}

// Whether a route can end with this leg.
pub fn Planner.arrives(self, leg: Leg) -> Bool { @can_end_at(leg.to) }

pub fn Planner.can_end_at(self, station: Str) -> Bool { @near[0].has(station) }

// The legs that can follow the start of a route. One that only gets back on the same line is left
// out, since staying aboard costs the same and saves a leg.
pub fn Planner.next_legs(self, route: [Leg]) -> List<Leg> {
  proved require every leg in route { is_plain(@atlas.network, leg) }

  claim every leg: Leg { result.has(leg) == @offers(route, leg) }

  if route.size > @journey.max_changes { return [] }
  @legs_at(@stop_after(route), @visited(route))
}

pub fn Planner.visited(self, route: [Leg]) -> List<Str> {
  proved require every leg in route { is_plain(@atlas.network, leg) }

  claim every station: Text {
    result.has(station) == has_visited(@atlas.network, @journey, route, station)
  }

  var visited: List<Str> = [@journey.from]
  for leg in route { visited.append(stations_along(@atlas.network, leg)) }

  visited
}

// The legs that a rider can take from a stop, without coming to any of `visited` again.
pub fn Planner.legs_at(self, stop: Stop, visited: [Str]) -> List<Leg> {
  claim every leg: Leg { result.has(leg) == @offers_at(stop, visited, leg) }

  here = stop.station
  if stop.legs > @journey.max_changes or here == @journey.to { return [] }

  var found = List<Leg>()
  boardings = @atlas.connections(here)
  for from in boardings {
    invariant every leg: Leg {
      found.has(leg) == (@offers_at(stop, visited, leg) and not _rest.has(leg.from))
    }

    spec earlier = found

    // Boarding where the rider already is isn't a second visit.
    barred = visited.filter(station => station != here or from != here)
    prove every station: Text {
      barred.has(station) == (visited.has(station) and (station != here or from != here))
    }

    lines = @atlas.lines_at(from)
    for at, line in lines {
      invariant every leg: Leg {
        found.has(leg)
          == (earlier.has(leg)
            or (@offers_at(stop, visited, leg) and leg.from == from and lines[..at].has(leg.line)))
      }

      if from == here and stop.line == line { continue }
      found.append(@legs_from(from, line, barred, @near[@journey.max_changes - stop.legs]))
    }
  }

  found
}

// The legs along one line that end at one of `wanted`, come to none of `barred`, and don't go
// through the journey's end.
fn Planner.legs_from(self, from: Str, line: Str, barred: [Str], wanted: Set<Text>) -> List<Leg> {
  proved require @atlas.network.stops_at(line, from)

  claim every leg: Leg {
    result.has(leg)
      == (leg.line == line
        and leg.from == from
        and wanted.has(leg.to)
        and is_plain(@atlas.network, leg)
        and (every station in barred { not comes_to(@atlas.network, leg, station) })
        and (leg.to == @journey.to or not comes_to(@atlas.network, leg, @journey.to)))
  }

  track = line_named(@atlas.network, line)
  start = position(track, from)
  obstacles = barred.filter_map(station => track.stations.get(station))
  goal = track.stations.get(@journey.to)
  track.stations.filter_map((to, end) => {
    if obstacles.any(km => is_between(km, start, end)) { return none }
    if goal is some(km) and km != end and is_between(km, start, end) { return none }
    if end != start and wanted.has(to) { Leg { line, from, to } } else { none }
  })
}

pub fn Planner.meters_of(self, route: [Leg]) -> i128 {
  proved require every leg in route { is_plain(@atlas.network, leg) }

  route.sum(leg => i128(@km_of(leg).units))
}

pub fn Planner.km_of(self, leg: Leg) -> Km {
  proved require is_plain(@atlas.network, leg)

  track = line_named(@atlas.network, leg.line)
  (position(track, leg.to) - position(track, leg.from)).abs()
}

// A leg's two stations and those that it passes through, in no order.
fn stations_along(network: Network, leg: Leg) -> List<Str> {
  proved require is_plain(network, leg)

  claim every station: Text { result.has(station) == comes_to(network, leg, station) }

  track = line_named(network, leg.line)
  start = position(track, leg.from)
  end = position(track, leg.to)
  var found = List<Str>()
  for station, km in track.stations {
    if is_between(km, start, end) { found.push(station) }
  }

  found
}

fn is_between(km: Km, one: Km, other: Km) -> Bool { min(one, other) <= km <= max(one, other) }

fn line_named(network: Network, name: Str) -> read Line {
  network.line(name) else panic("a planned leg is on one of the network's lines")
}

fn position(line: Line, station: Str) -> Km {
  line.stations.get(station) else panic("a planned leg is between stations of its line")
}
