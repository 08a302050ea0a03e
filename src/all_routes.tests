// The routes that a user has permitted, found by trying them all. This uses none of the package's
// searches.

import ./endpoints { Endpoints }
import ./graph { Graph, Route }
import ./model { Span }
import ./samples { exits }

pub fn joins(endpoints: Endpoints, route: Route) -> Bool {
  (from, to) = (route.nodes[0], route.nodes[route.edges.size])
  match endpoints {
    :any_two(nodes) => from != to and nodes.has(from) and nodes.has(to)
    :pairs(pairs) => pairs.any(pair => pair.0 == from and pair.1 == to)
  }
}

// A U-turn goes from a node to a different node, and its very next edge returns to the first.
pub fn has_no_u_turn(route: Route) -> Bool {
  for at in 2..route.nodes.size {
    if route.nodes[at - 2..=at] is [first, second, third] and first != second and third == first {
      return false
    }
  }

  true
}

// Every route that passes `is_allowed` at each step, a length at a time, until there are `enough`.
pub fn enumerate(graph: Graph, enough: Size, is_allowed: fn(Route) -> Bool) -> List<Route> {
  var level = graph.nodes.keys()
    .flat_map(node => exits(graph, node).map(exit => graph.route_along(node, [exit.0])))
  var routes = List<Route>()
  while routes.size < enough and not level.is_empty() {
    level.retain(is_allowed)
    routes.extend(level)
    level = level.flat_map(route => exits(graph, route.nodes[route.edges.size])
      .map(exit => { graph.route_along(route.nodes[0], route.edges + [exit.0]) }))
  }

  routes
}

// Whether a route visits no node twice, except that it may end where it began. It never uses an
// edge twice, so it can go out and straight back only by two different edges.
pub fn is_simple(route: Route) -> Bool {
  size = route.edges.size
  Set.of(route.edges).size == size
    and Set.of(route.nodes[..size]).size == size
    and Set.of(route.nodes[1..]).size == size
}

// There may be endlessly many routes with no U-turn, so this returns a few that settle all the
// others, however long. It gives up on a route that's an average of earlier ones with the same
// start and the same last step, since any way of going on from it is then an average too.
pub fn without_u_turns(graph: Graph, endpoints: Endpoints) -> List<Route> {
  edge_count = graph.edges.size
  var spans = Map<(Text, Size, Text), Span>(), settled = Span {}
  routes = enumerate(graph, 1_000_000, route => {
    last = route.edges.size - 1
    key = (route.nodes[0], route.edges[last], route.nodes[last + 1])
    has_no_u_turn(route)
      and spans.get_or_insert(key, Span {}).add(model.counts(route.edges, edge_count) + [1])
  })

  routes.filter(
    route => joins(endpoints, route) and settled.add(model.counts(route.edges, edge_count))
  )
}

pub fn simple_paths(graph: Graph, endpoints: Endpoints) -> List<Route> {
  enumerate(graph, 1_000_000, is_simple).filter(route => joins(endpoints, route))
}
