// What a set of routes can't reveal, whatever their totals are.

part proofs/blind_spots

import ./basis { Basis }
import ./graph { Route }
import ./values { Values, along_mix, crossings, mix, unit }

// Edges are listed by number, in order.
pub data BlindSpots {
  // Groups of edges that every route crosses together or not at all, and always in the same
  // proportion. A change in one looks exactly like a change in another.
  inseparable: List<List<Size>>,

  // The edges that no route crosses.
  never_crossed: List<Size>,

  // All the edges that can't get a value. Besides those above, these may include edges that can be
  // told apart, such as two ways into a junction, whose difference is known.
  never_pinned: List<Size>,
}

// The shift adds to edge `a`, takes from edge `b`, and leaves all the others alone.
pub spec fn trades(shift: Values, a: Size, b: Size) -> Bool {
  shift.at(a) > 0
    and shift.at(b) < 0
    and every other: Size { other == a or other == b or shift.at(other) == 0 }
}

// How many times a route, by its position, crosses some edge.
data Crossing { route: Size, times: Int }

spec fn times_on(column: [Crossing], route: Int) -> Int {
  column.sum(crossing => if crossing.route == route { crossing.times } else { 0 })
}

pub fn find(routes: [read Route], basis: Basis, edge_count: Size) -> BlindSpots {
  // `basis` has to hold the same routes.
  proved require every shift: Values {
    basis.allows(shift) == every route in routes { shift.along(route.edges) == 0 }
  }

  claim every group in result.inseparable {
    every a in group {
      every b in group {
        a == b or any shift: Values { trades(shift, a, b) and basis.allows(shift) }
      }
    }
  }

  claim every edge: Size {
    result.never_crossed.has(edge) == (edge < edge_count and basis.allows(unit(edge)))
  }

  claim every edge: Size {
    result.never_pinned.has(edge) == (edge < edge_count and basis.leaves_open([edge]))
  }

  columns = columns_of(routes, edge_count)
  prove every edge, column in columns { column.is_empty() == basis.allows(unit(edge)) } by {
    if column.first() is some(first) {
      times_are_positive(column, first.route)
      prove unit(edge).along(routes[first.route].edges) != 0
    }
  }

  edges = List.filled_by(edge_count, edge => Size(edge))
  var groups = Map<List<Crossing>, List<Size>>()
  for edge in edges.filter(edge => not columns[edge].is_empty()) {
    invariant every lowest, group in groups {
      every member in group { is_multiple_of(lowest, routes, member) }
    }

    groups.get_or_insert(in_lowest_terms(columns[edge]), []).push(edge)
  }

  prove every lowest, group in groups {
    every a in group {
      every b in group {
        a == b or any shift: Values { trades(shift, a, b) and basis.allows(shift) }
      }
    }
  } by {
    multiples_trade(lowest, routes, a, b)
  }

  BlindSpots {
    inseparable: groups.values().filter(group => group.size > 1),
    never_crossed: edges.filter(edge => columns[edge].is_empty()),
    never_pinned: edges.filter(edge => not basis.spans([edge])),
  }
}

// For each edge, the routes that cross it.
fn columns_of(routes: [read Route], edge_count: Size) -> List<List<Crossing>> {
  claim result.size == edge_count
  claim every edge, column in result {
    every position, route in routes { times_on(column, position) == crossings(route.edges, edge) }
  }

  claim every column in result {
    every crossing in column { crossing.times > 0 and crossing.route < routes.size }
  }

  var columns = List.filled(edge_count, List<Crossing>())
  for position, route in routes {
    invariant every column in columns {
      every crossing in column { crossing.times > 0 and crossing.route < routes.size }
    }

    for at, crossed in route.edges {
      invariant every column in columns {
        every crossing in column { crossing.times > 0 and crossing.route < routes.size }
      }

      invariant every edge, column in columns {
        every other in 0..routes.size {
          times_on(column, other)
            == if other < position {
              crossings(routes[other].edges, edge)
            } else if other == position {
              crossings(route.edges[..at], edge)
            } else {
              0
            }
        }
      }

      add_crossing(edit columns[crossed], position)
    }
  }

  columns
}

fn add_crossing(edit column: List<Crossing>, route: Size) {
  claim every other: Size {
    times_on(column, other) == times_on(old column, other) + if other == route { 1 } else { 0 }
  }

  if edit column.last() is some(last) and last.route == route {
    last.times += 1
  } else {
    column.push(Crossing { route, times: 1 })
  }
}

fn in_lowest_terms(column: [Crossing]) -> List<Crossing> {
  proved require not column.is_empty(), every crossing in column { crossing.times > 0 }
  claim any factor: Int {
    factor > 0 and every route: Size { times_on(column, route) == factor * times_on(result, route) }
  }

  var common = 0
  for at, crossing in column {
    invariant common >= 0 and (at == 0 or common > 0)
    invariant every earlier in column[..at] { earlier.times % common == 0 }

    common = common.gcd(crossing.times)
  }

  lowest = column.map(crossing => Crossing { ..crossing, times: crossing.times / common })
  prove every route: Size { times_on(column, route) == common * times_on(lowest, route) } by {
    times_scale(column, common, lowest, route)
  }

  lowest
}
