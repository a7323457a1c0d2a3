// Builds a journey's allowed routes, a leg at a time. It knows nothing of fares.
import ./atlas { Atlas }
import ./journey { Journey }
import ./network { Line, Network }
import ./trip { Leg }
import ./units { Km }

pub type Planner {
  pub readonly atlas: read Atlas,
  pub readonly journey: read Journey,
  // `near[n]` has each station where a rider can get off, and still finish in n more legs or fewer.
  near: List<Set<Text>>,
}

pub fn Planner.new(atlas: Atlas, journey: Journey) -> Planner {
  var near: List<Set<Text>> = [atlas.connections(journey.to)]
  for legs in 0..journey.max_changes { near.push(atlas.one_leg_from(near[legs])) }
  Planner { atlas, journey, near }
}

// Whether a route can end with this leg.
pub fn Planner.arrives(self, leg: Leg) -> Bool { @near[0].has(leg.to) }

// The legs that can follow the start of a route. One that only gets back on the same line is left
// out, since staying aboard costs the same and saves a leg.
pub fn Planner.next_legs(self, route: [Leg]) -> List<Leg> {
  here = route.last()?.to else @journey.from
  if route.size > @journey.max_changes or here == @journey.to { return [] }

  var visited: List<Str> = [@journey.from]
  for leg in route { visited.append(stations_along(@atlas.network, leg)) }

  var found = List<Leg>()
  for from in @atlas.connections(here) {
    // Boarding where the rider already is isn't a second visit.
    barred = visited.filter(station => station != here or from != here)
    for line in @atlas.lines_at(from) {
      if from == here and route.last()?.line == line { continue }
      found.append(@legs_from(from, line, barred, @near[@journey.max_changes - route.size]))
    }
  }

  found
}

// The legs along one line that end at one of `wanted`, come to none of `barred`, and don't go
// through the journey's end.
fn Planner.legs_from(self, from: Str, line: Str, barred: [Str], wanted: Set<Text>) -> List<Leg> {
  track = line_named(@atlas.network, line)
  start = position(track, from)
  obstacles = barred.filter_map(station => track.stations.get(station))
  goal = track.stations.get(@journey.to)
  track.stations.filter_map((to, end) => {
    if obstacles.any(km => is_between(km, start, end)) { return none }
    if goal is some(km) and km != end and is_between(km, start, end) { return none }
    if end != start and wanted.has(to) { Leg { line, from, to } } else { none }
  })
}

// A leg's two stations and those that it passes through, in no order.
fn stations_along(network: Network, leg: Leg) -> List<Str> {
  track = line_named(network, leg.line)
  start = position(track, leg.from)
  end = position(track, leg.to)
  var found = List<Str>()
  for station, km in track.stations {
    if is_between(km, start, end) { found.push(station) }
  }

  found
}

fn is_between(km: Km, one: Km, other: Km) -> Bool { min(one, other) <= km <= max(one, other) }

fn line_named(network: Network, name: Str) -> read Line {
  network.line(name) else panic("a planned leg is on one of the network's lines")
}

fn position(line: Line, station: Str) -> Km {
  line.stations.get(station) else panic("a planned leg is between stations of its line")
}
