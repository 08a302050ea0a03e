// What a set of routes can't reveal, whatever their totals are.

import ./basis { Basis }
import ./graph { Route }

// Edges are listed by number, in order.
pub data BlindSpots {
  // Groups of edges that every route crosses together or not at all, and always in the same
  // proportion. A change in one looks exactly like a change in another.
  inseparable: List<List<Size>>,

  // The edges that no route crosses.
  never_crossed: List<Size>,

  // All the edges that can't get a value. Besides those above, these may include edges that can be
  // told apart, such as two ways into a junction, whose difference is known.
  never_pinned: List<Size>,
}

// How many times a route, by its position, crosses some edge.
data Crossing { route: Size, times: Int }

// `basis` has to hold the same routes.
pub fn find(routes: [read Route], basis: Basis, edge_count: Size) -> BlindSpots {
  var crossings = List.filled(edge_count, List<Crossing>())
  for position, route in routes {
    for edge in route.edges {
      if edit crossings[edge].last() is some(last) and last.route == position {
        last.times += 1
      } else {
        crossings[edge].push(Crossing { route: position, times: 1 })
      }
    }
  }

  edges = List.filled_by(edge_count, edge => Size(edge))
  var groups = Map<List<Crossing>, List<Size>>()
  for edge in edges.filter(edge => not crossings[edge].is_empty()) {
    groups.get_or_insert(in_lowest_terms(crossings[edge]), []).push(edge)
  }

  BlindSpots {
    inseparable: groups.values().filter(group => group.size > 1),
    never_crossed: edges.filter(edge => crossings[edge].is_empty()),
    never_pinned: edges.filter(edge => not basis.spans([edge])),
  }
}

fn in_lowest_terms(crossings: [Crossing]) -> List<Crossing> {
  var common = 0
  for crossing in crossings { common = common.gcd(crossing.times) }
  crossings.map(crossing => Crossing { ..crossing, times: crossing.times / common })
}
