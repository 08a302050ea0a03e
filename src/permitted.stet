// The routes that a user is able to measure.

import ./basis { Basis }
import ./graph { Edge, Graph, Route }

// There may be endlessly many permitted routes, so this keeps only a few, shortest first. Every
// other one is a combination of those that are no longer than it. So if a permitted route would add
// information, one of `routes` that's at least as short would too.
pub type Permitted { pub readonly routes: List<Route>, edges: List<Edge> }

// Permits just these routes, as when the network chooses the way and the user can't.
pub fn Permitted.only(graph: Graph, routes: [Route]) -> Permitted {
  require routes.all(route => graph.has_route(route))

  var basis = Basis.new(graph.edges.size), kept = List<Route>()
  for route in routes.sorted_by(route => route.edges.size) {
    if basis.add(route.edges) { kept.push(route) }
  }

  Permitted { routes: kept, edges: graph.edges }
}

// Whether this was made for a graph with the same edges.
pub fn Permitted.is_for(self, graph: Graph) -> Bool { @edges == graph.edges }
