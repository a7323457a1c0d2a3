// Finds where a pair of stations is on a line, and the sections between them.
import ./definition { Line }
import ./network { Network }
import ./trip { Refusal }
import ./units { Km }

// A part of a line, by distance from the line's start. It's the same in both directions of travel.
pub data Stretch { line: Text, start: Km, end: Km } where start <= end

pub fn Stretch.includes(self, other: Stretch) -> Bool {
  @line == other.line and @start <= other.start and other.end <= @end
}

// The track between two neighboring stations.
pub data Section { stretch: Stretch, stations: (Text, Text) }

pub fn Section.km(self) -> Km { @stretch.end - @stretch.start }

pub fn find_line(network: Network, name: Str) -> read Line {
  network.line(name) else fail Refusal.unknown_line(name)
}

pub fn find_stretch(network: Network, line: Str, from: Str, to: Str) -> Stretch {
  claim succeeds == (between(network, line, from, to) is not none)
  claim if succeeds { result == between(network, line, from, to) }

  stations = find_line(network, line).stations
  one = stations.get(from) else fail Refusal.not_on_line(from, line)
  other = stations.get(to) else fail Refusal.not_on_line(to, line)
  if one == other { fail Refusal.goes_nowhere(from, line) }
  Stretch { line, start: min(one, other), end: max(one, other) }
}

// The track from one station of a line to another, or none if the network has no such track.
pub spec fn between(network: Network, line: Str, from: Str, to: Str) -> Stretch? {
  stations = (try network.line(line)).stations
  one = try stations.get(from)
  other = try stations.get(to)
  if one < other { return Stretch { line, start: one, end: other } }
  if other < one { Stretch { line, start: other, end: one } } else { none }
}

pub spec fn ends_at_stations(network: Network, stretch: Stretch) -> Bool {
  network.line(stretch.line) is some(line)
    and stretch.start < stretch.end
    and (any _, km in line.stations { km == stretch.start })
    and (any _, km in line.stations { km == stretch.end })
}

// Whether `pieces` are all of a stretch, from its start to its end, cut at each station.
pub spec fn are_sections_of(network: Network, pieces: [Section], stretch: Stretch) -> Bool {
  pieces.size > 0
    and pieces[0].stretch.start == stretch.start
    and pieces[pieces.size - 1].stretch.end == stretch.end
    and (every at in 1..pieces.size { pieces[at - 1].stretch.end == pieces[at].stretch.start })
    and every piece in pieces {
      stretch.includes(piece.stretch) and joins_neighbors(network, piece)
    }
}

spec fn joins_neighbors(network: Network, section: Section) -> Bool {
  stretch = section.stretch
  network.line(stretch.line) is some(line)
    and stretch.start < stretch.end
    and line.stations.get(section.stations.0) == stretch.start
    and line.stations.get(section.stations.1) == stretch.end
    and every _, km in line.stations { km <= stretch.start or stretch.end <= km }
}

pub fn sections(network: Network, stretch: Stretch) -> List<Section> {
  proved require ends_at_stations(network, stretch)

  claim succeeds and are_sections_of(network, result, stretch)

  stations = find_line(network, stretch.line).stations
  passed = stations.filter_map((name, km) => if stretch.start <= km <= stretch.end {
    (km, name)
  } else {
    none
  })

  prove every stop in passed {
    stretch.start <= stop.0 <= stretch.end and stations.get(stop.1) == stop.0
  }

  prove every i in 0..passed.size {
    every j in 0..i { passed[i].0 != passed[j].0 }
  }

  // A line's stations may be listed in any order.
  stops = passed.sorted()
  prove every stop in stops {
    stretch.start <= stop.0 <= stretch.end and stations.get(stop.1) == stop.0
  }

  prove every _, km in stations {
    if stretch.start <= km <= stretch.end {
      any stop in stops { stop.0 == km }
    }
  }

  prove every i in 0..stops.size {
    every j in 0..i { stops[j].0 < stops[i].0 }
  }

  // So the stops run from one end of the stretch to the other.
  prove stops.size >= 2 and stops[0].0 == stretch.start and stops[stops.size - 1].0 == stretch.end
  List.filled_by(stops.size - 1, at => {
    (start, first) = stops[at]
    (end, second) = stops[at + 1]
    Section { stretch: Stretch { line: stretch.line, start, end }, stations: (first, second) }
  })
}

// It's none if the sum is too large to hold.
pub spec fn checked_length(sections: [Section]) -> Km? {
  total = sections.sum(section => section.km())
  if total <= Km.units(Int.max_value()) { total } else { none }
}

pub fn length(sections: [Section]) -> Km {
  claim succeeds == (checked_length(sections) is not none)
  claim if succeeds { result == sections.sum(section => section.km()) }

  var total: Km = 0
  for section in sections {
    total = total.checked_add(section.km()) else fail Refusal.too_large
  }

  total
}

pub proof fn sections_add_up(network: Network, pieces: [Section], stretch: Stretch) {
  require are_sections_of(network, pieces, stretch)

  claim pieces.sum(piece => piece.km()) == stretch.end - stretch.start

  prove every count in 1..=pieces.size {
    pieces[..count].sum(piece => piece.km()) == pieces[count - 1].stretch.end - stretch.start
  }
}

pub spec fn is_section_of(network: Network, section: Section, stretch: Stretch) -> Bool {
  stretch.includes(section.stretch) and joins_neighbors(network, section)
}

pub proof fn sections_come_once(
  network: Network,
  pieces: [Section],
  stretch: Stretch,
  section: Section,
) {
  require are_sections_of(network, pieces, stretch)
  decreases pieces.size

  claim pieces.count_of(section) == if is_section_of(network, section, stretch) { 1 } else { 0 }

  last = pieces[pieces.size - 1]
  if pieces.size > 1 {
    sections_come_once(
      network,
      pieces[..pieces.size - 1],
      Stretch { ..stretch, end: last.stretch.start },
      section,
    )
  }
}
