// Where a measurement may start and end.

import ./graph { Graph, Route, RouteError }

pub type Endpoints =
  | any_two(List<Text>)  // From any of these nodes to any other.
  // From the first of a pair to its second, which may be the same node.
  | pairs(List<(Text, Text)>)

// Whether these endpoints let a route start and end where this one does.
pub spec fn Endpoints.permit(self, route: Route) -> Bool {
  (from, to) = (route.nodes[0], route.nodes[route.edges.size])
  match self {
    :any_two(names) => from != to and names.has(from) and names.has(to)
    :pairs(pairs) => pairs.has((from, to))
  }
}

// Checks a search's routes by their names, so that `groups` and the search needn't be trusted.
internal fn Endpoints.permit_all(self, routes: [Route]) -> Bool {
  claim result == every route in routes { @permit(route) }

  match self {
    :any_two(names) => {
      listed = Set.of(names)
      routes.all(route => {
        (from, to) = (route.nodes[0], route.nodes[route.edges.size])
        from != to and listed.has(from) and listed.has(to)
      })
    }
    :pairs(pairs) => {
      listed = Set.of(pairs)
      routes.all(route => listed.has((route.nodes[0], route.nodes[route.edges.size])))
    }
  }
}

// A route may go from any of `starts` to any of `ends`. Both hold the numbers of nodes.
pub data Group { starts: List<Size>, ends: List<Size> }

// Returns a few groups that together permit exactly what these endpoints do, since a search can
// cover a whole group at once.
internal fn Endpoints.groups(self, graph: Graph) -> List<Group> fails RouteError {
  by_start = @groups_by_start(graph)
  :pairs(pairs) = self else return by_start
  by_end = Endpoints.pairs(pairs.map(((from, to)) => (to, from))).groups_by_start(graph)
  forward = join_starts(by_start)
  backward = join_starts(by_end).map(group => Group { starts: group.ends, ends: group.starts })
  if forward.size <= backward.size { forward } else { backward }
}

// Like `groups`, but for a search that takes one start at a time. There may be many groups, but
// each start is in only a few.
internal fn Endpoints.groups_by_start(self, graph: Graph) -> List<Group> fails RouteError {
  match self {
    :any_two(names) => split_by_bits(Set.of(names.map(name => number_of(graph, name))).keys())
    :pairs(pairs) => {
      var ends_by_start = Map<Size, Set<Size>>()
      for (from, to) in pairs {
        ends_by_start.get_or_insert(number_of(graph, from), Set()).add(number_of(graph, to))
      }

      ends_by_start.map((start, ends) => Group { starts: [start], ends: ends.keys() })
    }
  }
}

// Makes one group of all those that have the same ends.
fn join_starts(groups: [Group]) -> List<Group> {
  var starts_by_ends = Map<List<Size>, List<Size>>()
  for group in groups {
    starts_by_ends.get_or_insert(group.ends.sorted(), []).extend(group.starts)
  }

  starts_by_ends.map((ends, starts) => Group { starts, ends })
}

// Any two positions in `nodes` differ in some bit. So splitting the list by each bit in turn puts
// every pair on opposite sides, and never pairs a node with itself.
fn split_by_bits(nodes: [Size]) -> List<Group> {
  var groups = List<Group>(), bit = 1
  while bit < nodes.size {
    var zeros = List<Size>(), ones = List<Size>()
    for position, node in nodes {
      if position & bit == 0 { zeros.push(node) } else { ones.push(node) }
    }

    groups.push(Group { starts: zeros, ends: ones })
    groups.push(Group { starts: ones, ends: zeros })
    bit *= 2
  }

  groups
}

fn number_of(graph: Graph, node: Str) -> Size fails RouteError {
  graph.nodes.position(node) else fail :unknown_node(node)
}
