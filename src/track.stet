// Finds where a pair of stations is on a line, and the sections between them.
import ./network { Line, Network }
import ./trip { Refusal }
import ./units { Km }

// A part of a line, by distance from the line's start. It's the same in both directions of travel.
pub data Stretch { line: Text, start: Km, end: Km } where start <= end

pub fn Stretch.includes(self, other: Stretch) -> Bool {
  @line == other.line and @start <= other.start and other.end <= @end
}

// The track between two neighboring stations.
pub data Section { stretch: Stretch, stations: (Text, Text) }

pub fn Section.km(self) -> Km { @stretch.end - @stretch.start }

pub fn find_line(network: Network, name: Str) -> read Line {
  network.line(name) else fail Refusal.unknown_line(name)
}

pub fn find_stretch(network: Network, line: Str, from: Str, to: Str) -> Stretch {
  stations = find_line(network, line).stations
  one = stations.get(from) else fail Refusal.not_on_line(from, line)
  other = stations.get(to) else fail Refusal.not_on_line(to, line)
  if one == other { fail Refusal.goes_nowhere(from, line) }
  Stretch { line, start: min(one, other), end: max(one, other) }
}

// `stretch` has to run between two stations, as one from `find_stretch` does.
pub fn sections(network: Network, stretch: Stretch) -> List<Section> {
  stops = find_line(network, stretch.line).stations
    .filter_map((name, km) => if stretch.start <= km <= stretch.end { (km, name) } else { none })
    .sorted()
  List.filled_by(stops.size - 1, at => {
    (start, first) = stops[at]
    (end, second) = stops[at + 1]
    Section { stretch: Stretch { line: stretch.line, start, end }, stations: (first, second) }
  })
}

pub fn length(sections: [Section]) -> Km {
  claim if succeeds { result == sections.sum(section => section.km()) }

  var total: Km = 0
  for section in sections {
    total = total.checked_add(section.km()) else fail Refusal.too_large
  }

  total
}
