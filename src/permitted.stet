// The routes that a user is able to measure.

import ./arcs { Arcs }
import ./basis { Basis }
import ./endpoints { Endpoints, Group }
import ./evidence { changes_none }
import ./graph { Edge, Graph, Route, RouteError }
import ./simple_paths { TooManyPaths }
import ./values { Values }
import ./walks

// There may be endlessly many permitted routes, so this keeps only a few, shortest first. Every
// other one is a combination of those that are no longer than it. So if a permitted route would add
// information, one of `routes` that's at least as short would too.
pub type Permitted { pub readonly routes: List<Route>, edges: List<Edge> }
  claim every route in @routes { route.is_marked_for(@edges) }

// Permits every route between these endpoints that never turns straight back, by the same edge or
// by another. A route may pass through other endpoints, and may go round a loop or a cycle of three
// or more nodes, and pass a node again.
pub fn Permitted.between(graph: Graph, endpoints: Endpoints) -> Permitted fails RouteError {
  claim if succeeds {
    every route in result.routes {
      graph.has_route(route) and endpoints.permit(route) and never_turns_back(route)
    }
  }

  kept = search_in_passes(graph, endpoints.groups(graph))
  if not (endpoints.permit_all(kept) and kept.all(never_turns_back)) {
    panic("a search finds only permitted routes")
  }

  Permitted { routes: kept, edges: graph.edges }
}

// Permits every route between these endpoints that never revisits a node, except to end where it
// began if that pair is listed. It has to list them all, so it suits graphs with few cycles, and
// fails if that takes more than `max_steps`.
pub fn Permitted.simple_paths_between(
  graph: Graph,
  endpoints: Endpoints,
  max_steps: Size = 10_000_000,
) -> Permitted fails RouteError | TooManyPaths {
  claim if succeeds {
    every route in result.routes {
      graph.has_route(route)
        and endpoints.permit(route)
        and never_retraces_an_edge(route)
        and never_revisits(route)
    }
  }

  var basis = Basis.new(graph.edges.size), kept = List<Route>()
  for found in simple_paths.find_all(Arcs.of(graph), endpoints.groups_by_start(graph), max_steps) {
    if basis.add(found.edges) { kept.push(found_route(graph, found.start, found.edges)) }
  }

  if not (endpoints.permit_all(kept)
      and kept.all(route => never_retraces_an_edge(route) and never_revisits(route))) {
    panic("a search finds only permitted routes")
  }

  Permitted { routes: kept, edges: graph.edges }
}

// Permits just these routes, as when the network chooses the way and the user can't.
// allow(slow-guard): checking a route takes less time than reducing it.
pub fn Permitted.only(graph: Graph, routes: [Route]) -> Permitted {
  require routes.all(route => graph.has_route(route))
  claim every route in result.routes {
    any given in routes { given.nodes == route.nodes and given.edges == route.edges }
  }

  // The routes that are left out would tell nothing more.
  claim every shift: Values {
    if changes_none(shift, result.routes) { changes_none(shift, routes) }
  }

  var basis = Basis.new(graph.edges.size), kept = List<Route>()
  shortest_first = routes.sorted_by(route => route.edges.size)
  for done, route in shortest_first {
    invariant every shift: Values { basis.allows(shift) == changes_none(shift, kept) }
    invariant every shift: Values {
      if basis.allows(shift) { changes_none(shift, shortest_first[..done]) }
    }

    if basis.add(route.edges) { kept.push(graph.adopt(route)) }
  }

  Permitted { routes: kept, edges: graph.edges }
}

// Whether this was made for a graph with the same edges.
pub fn Permitted.is_for(self, graph: Graph) -> Bool { @edges == graph.edges }

// Returns routes with no U-turn that stand for all those of these groups, shortest first.
//
// Each group that's being searched takes memory for the whole graph, so a pass searches only some.
// By default, `:any_two` takes one pass for up to 65,536 nodes.
fn search_in_passes(graph: Graph, groups: [Group], groups_per_pass: Size = 32) -> List<Route> {
  require groups_per_pass > 0
  claim every route in result { graph.has_route(route) and route.is_marked_for(graph.edges) }

  arcs = Arcs.of(graph)
  var kept = List<Route>()
  for searched in groups.chunks(groups_per_pass) {
    invariant every route in kept { graph.has_route(route) and route.is_marked_for(graph.edges) }

    // What the last pass kept is merged in by length, since a shorter route may now replace it.
    var earlier = replace(edit kept, []).reversed(), basis = Basis.new(graph.edges.size)
    walks.visit_candidates(arcs, searched, (start, edges) => {
      invariant every route in earlier {
        graph.has_route(route) and route.is_marked_for(graph.edges)
      }

      keep_up_to(edges.size, edit earlier, edit basis, edit kept)
      if basis.add(basis.without_pinned(edges)) { kept.push(found_route(graph, start, edges)) }
    })

    keep_up_to(Size.max_items(), edit earlier, edit basis, edit kept)
  }

  kept
}

// Takes the routes of up to this length off the end of `longest_first`, and keeps those that add to
// the basis.
fn keep_up_to(
  length: Size,
  edit longest_first: List<Route>,
  edit basis: Basis,
  edit kept: List<Route>,
) {
  claim every route in longest_first { (old longest_first).has(route) }
  claim every route in kept { (old kept).has(route) or (old longest_first).has(route) }

  while longest_first.last() is some(next) and next.edges.size <= length {
    route = longest_first.remove(longest_first.size - 1)
    if basis.add(route.edges) { kept.push(route) }
  }
}

// Whether a route never goes from one node to another and then straight back to the first.
fn never_turns_back(route: Route) -> Bool {
  every i in 1..route.edges.size {
    route.nodes[i - 1] == route.nodes[i] or route.nodes[i + 1] != route.nodes[i - 1]
  }
}

// Whether a route never crosses an edge and then comes straight back along that same edge. Going
// round a loop twice isn't coming back.
fn never_retraces_an_edge(route: Route) -> Bool {
  every i in 1..route.edges.size {
    route.edges[i - 1] != route.edges[i] or route.nodes[i - 1] == route.nodes[i]
  }
}

// Whether a route visits no node twice, except that it may end where it began.
fn never_revisits(route: Route) -> Bool {
  claim result == every j in 1..route.nodes.size {
    every i in 0..j {
      route.nodes[i] != route.nodes[j] or (i == 0 and j == route.edges.size)
    }
  }

  var seen = Set<Str>()
  for at in 1..route.nodes.size {
    if not seen.add(route.nodes[at]) { return false }
    if at < route.edges.size and route.nodes[at] == route.nodes[0] { return false }
  }

  true
}

fn found_route(graph: Graph, start: Size, edges: [Size]) -> Route {
  claim graph.has_route(result) and result.is_marked_for(graph.edges)

  graph.route_along(graph.nodes.key_at(start), edges) catch _ {
    panic("a search follows the edges")
  }
}
