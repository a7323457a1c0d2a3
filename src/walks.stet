// Indexes a definition's interchanges, for checking its discounts. Searching them for each station
// of each discount would be slow.
import ./definition { Definition }

// Pairs each station of an interchange with each operator that a rider can walk to from there.
pub type Walks = Set<(Text, Text)>

pub fn new(definition: Definition) -> Walks {
  claim has_walks(definition, result)

  Set.of(definition.interchanges.flat_map(group => walks_within(definition, group)))
}

fn walks_within(definition: Definition, group: [Text]) -> List<(Text, Text)> {
  claim every station: Text, operator: Text {
    result.has((station, operator)) == is_walk(definition, group, station, operator)
  }

  operators = operators_at(definition, group).keys()
  prove every operator: Text {
    operators.has(operator) == any next in group { definition.serves(operator, next) }
  }

  found = operators.flat_map(operator => group.map(station => (station, operator)))
  prove every operator in operators {
    every at in 0..group.size { found.has(group.map(station => (station, operator))[at]) }
  }

  prove every operator in operators {
    every station in group { found.has((station, operator)) }
  }

  found
}

fn operators_at(definition: Definition, group: [Text]) -> Set<Text> {
  claim every operator: Text {
    result.has(operator) == any next in group { definition.serves(operator, next) }
  }

  Set.of(definition.lines.filter_map((_, line) => {
    if group.any(station => line.stations.has(station)) { line.operator } else { none }
  }))
}

pub spec fn has_walks(definition: Definition, walks: Walks) -> Bool {
  every station: Text, operator: Text {
    walks.has((station, operator))
      == any group in definition.interchanges { is_walk(definition, group, station, operator) }
  }
}

pub spec fn is_walk(definition: Definition, group: [Text], station: Str, operator: Str) -> Bool {
  group.has(station) and any next in group { definition.serves(operator, next) }
}
