// Looks a network up by station. A search does that too often to go through the network each time.
import ./network { Network }

pub type Atlas {
  pub readonly network: read Network,
  lines: Map<Text, List<Text>>,         // The names of the lines at each station.
  interchanges: Map<Text, List<Size>>,  // The positions of each station's, in the network's list.
}

pub fn Atlas.new(network: Network) -> Atlas {
  var lines = Map<Text, List<Text>>()
  for name, line in network.lines() { file_under(edit lines, line.stations.keys(), name) }

  var interchanges = Map<Text, List<Size>>()
  for at, group in network.interchanges() { file_under(edit interchanges, group, at) }

  Atlas { network, lines, interchanges }
}

fn file_under<T: Copy + Owned + Equal>(edit index: Map<Text, List<T>>, stations: [Text], item: T) {
  for station in stations { index.get_or_insert(station, []).push(item) }
}

pub fn Atlas.lines_at(self, station: Str) -> [Text] { @lines.get(station) else [] }

// Where a rider who is at `station` can board: there, or at another of one of its interchanges.
pub fn Atlas.connections(self, station: Str) -> Set<Text> {
  var found = Set<Text>()
  found.add(station)
  for at in @interchanges.get(station) else [] { found.extend(@network.interchanges()[at]) }
  found
}

// The stations that connect with a line to any of `targets`.
pub fn Atlas.one_leg_from(self, targets: Set<Text>) -> Set<Text> {
  var on_a_line = Set<Text>()
  for _, line in @network.lines() {
    if line.stations.any((station, _) => targets.has(station)) {
      on_a_line.extend(line.stations.keys())
    }
  }

  var found = copy on_a_line
  for group in @network.interchanges() {
    if group.any(station => on_a_line.has(station)) { found.extend(group) }
  }

  found
}
