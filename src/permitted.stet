// The routes that a user is able to measure.

import ./arcs { Arcs }
import ./basis { Basis }
import ./endpoints { Endpoints }
import ./graph { Edge, Graph, Route, RouteError }
import ./simple_paths { TooManyPaths }
import ./walks

// There may be endlessly many permitted routes, so this keeps only a few, shortest first. Every
// other one is a combination of those that are no longer than it. So if a permitted route would add
// information, one of `routes` that's at least as short would too.
pub type Permitted { pub readonly routes: List<Route>, edges: List<Edge> }

// Permits every route between these endpoints that never turns straight back along an edge. A route
// may pass through other endpoints, and may go round a cycle and pass a node again.
pub fn Permitted.between(graph: Graph, endpoints: Endpoints) -> Permitted fails RouteError {
  var basis = Basis.new(graph.edges.size), kept = List<Route>()
  walks.visit_candidates(Arcs.of(graph), endpoints.groups(graph), (start, edges) => {
    if basis.add(edges) { kept.push(found_route(graph, start, edges)) }
  })

  Permitted { routes: kept, edges: graph.edges }
}

// Permits every route between these endpoints that never revisits a node, except to end where it
// began if that pair is listed. It has to list them all, so it suits graphs with few cycles, and
// fails if that takes more than `max_steps`.
pub fn Permitted.simple_paths_between(
  graph: Graph,
  endpoints: Endpoints,
  max_steps: Size = 10_000_000,
) -> Permitted fails RouteError | TooManyPaths {
  var basis = Basis.new(graph.edges.size), kept = List<Route>()
  for found in simple_paths.find_all(Arcs.of(graph), endpoints.groups(graph), max_steps) {
    if basis.add(found.edges) { kept.push(found_route(graph, found.start, found.edges)) }
  }

  Permitted { routes: kept, edges: graph.edges }
}

// Permits just these routes, as when the network chooses the way and the user can't.
// allow(slow-guard): checking a route takes less time than reducing it.
pub fn Permitted.only(graph: Graph, routes: [Route]) -> Permitted {
  require routes.all(route => graph.has_route(route))

  var basis = Basis.new(graph.edges.size), kept = List<Route>()
  for route in routes.sorted_by(route => route.edges.size) {
    if basis.add(route.edges) { kept.push(route) }
  }

  Permitted { routes: kept, edges: graph.edges }
}

// Whether this was made for a graph with the same edges.
pub fn Permitted.is_for(self, graph: Graph) -> Bool { @edges == graph.edges }

fn found_route(graph: Graph, start: Size, edges: [Size]) -> Route {
  graph.route_along(graph.nodes.key_at(start), edges) catch _ {
    panic("a search follows the edges")
  }
}
