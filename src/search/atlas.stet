// Looks a network up by station. A search does that too often to go through the network each time.
import ../network { Network }

pub type Atlas {
  pub readonly network: read Network,
  lines: Map<Text, List<Text>>,         // The names of the lines at each station.
  interchanges: Map<Text, List<Size>>,  // The positions of each station's, in the network's list.
}
  claim every station: Text, line: Text {
    is_filed(@lines, station, line) == @network.stops_at(line, station)
  }

  claim every station: Text, at: Size {
    is_filed(@interchanges, station, at)
      == (at < @network.interchanges().size and @network.interchanges()[at].has(station))
  }

spec fn is_filed<T: Copy + Owned + Equal>(
  index: Map<Text, List<T>>,
  station: Str,
  item: T,
) -> Bool {
  index.get(station) is some(items) and items.has(item)
}

pub fn Atlas.new(network: Network) -> Atlas {
  listed = network.lines()
  var lines = Map<Text, List<Text>>()
  for name, line in listed {
    invariant every station: Text, done: Text {
      is_filed(lines, station, done) == (not _rest.has(done) and network.stops_at(done, station))
    }

    file_under(edit lines, line.stations.keys(), name)
  }

  var interchanges = Map<Text, List<Size>>()
  for at, group in network.interchanges() {
    invariant every station: Text, done: Size {
      is_filed(interchanges, station, done)
        == (done < at and network.interchanges()[done].has(station))
    }

    file_under(edit interchanges, group, at)
  }

  Atlas { network, lines, interchanges }
}

fn file_under<T: Copy + Owned + Equal>(edit index: Map<Text, List<T>>, stations: [Text], item: T) {
  claim every station: Text, other: T {
    is_filed(index, station, other)
      == (is_filed(old index, station, other) or (other == item and stations.has(station)))
  }

  for station in stations { index.get_or_insert(station, []).push(item) }
}

pub fn Atlas.lines_at(self, station: Str) -> [Text] {
  claim every line: Text { result.has(line) == @network.stops_at(line, station) }

  @lines.get(station) else []
}

// Where a rider who is at `station` can board: there, or at another of one of its interchanges.
pub fn Atlas.connections(self, station: Str) -> Set<Text> {
  claim every other: Text { result.has(other) == @network.connects(station, other) }

  var found = Set<Text>()
  found.add(station)
  for at in @interchanges.get(station) else [] { found.extend(@network.interchanges()[at]) }
  found
}

// The stations that connect with a line to any of `targets`.
pub fn Atlas.one_leg_from(self, targets: Set<Text>) -> Set<Text> {
  claim has_one_leg_from(@network, result, targets)

  lines = @network.lines()
  var on_a_line = Set<Text>()
  for _, line in lines {
    invariant every name, done in lines {
      if not _rest.has(name) and (any to, _ in done.stations { targets.has(to) }) {
        every from, _ in done.stations { on_a_line.has(from) }
      }
    }

    if line.stations.any((station, _) => targets.has(station)) {
      on_a_line.extend(line.stations.keys())
    }
  }

  var found = copy on_a_line
  for at, group in @network.interchanges() {
    invariant every station in on_a_line { found.has(station) }
    invariant every done in @network.interchanges()[..at] {
      if any from in done { on_a_line.has(from) } {
        every station in done { found.has(station) }
      }
    }

    if group.any(station => on_a_line.has(station)) { found.extend(group) }
  }

  found
}

pub spec fn has_one_leg_from(network: Network, found: Set<Text>, targets: Set<Text>) -> Bool {
  every station: Text, line: Text, from: Text, to: Text {
    if network.connects(station, from)
        and network.stops_at(line, from)
        and network.stops_at(line, to)
        and targets.has(to) {
      found.has(station)
    }
  }
}
