import ./model

type SmallEdge = Int where 0 <= it < 5

fn weights_of(expansion: Expansion) -> List<(Size, Int?)> {
  expansion.weights.entries.map((source, weight) => (source, weight.to_int())).sorted_by(it => it.0)
}

test "three pairs give each edge, by halves" {
  var basis = Basis.new(4)
  expect basis.add([0, 1], 0) and basis.add([1, 2], 1)
  expect not basis.spans([0]) and basis.expand([0]) is none
  expect basis.add([2, 0], 2) and not basis.add([0, 1, 2], 3)

  expansion = basis.expand([0]) else panic("edge 0 is settled")
  expect weights_of(expansion) == [(0, 1), (1, -1), (2, 1)]
  expect expansion.divisor.to_int() == 2
  expect not basis.spans([0, 3])
}

test "rows are kept in lowest terms, so that their numbers stay short" {
  var basis = Basis.new(2)
  basis.add([0, 0, 1, 1, 1, 1])
  expect basis.rows[0].edges.entries.values().map(it => it.to_int()) == [1, 2]
  basis.add([1, 1, 1])
  expect basis.rows.all(row => row.edges.entries.size == 1 and row.pivot_entry().to_int() == 1)
}

test "a basis agrees with dense elimination" (drawn: List<List<SmallEdge>>) {
  var basis = Basis.new(5), routes = List<List<Size>>()
  for edges in drawn {
    route = edges.map(edge => Size(edge))
    is_settled = model.settles(routes, route, 5)
    expect basis.spans(route) == is_settled
    expect basis.without_pinned(route) == route.filter(edge => not model.settles(routes, [edge], 5))
    expect basis.add(route, routes.size) == not is_settled
    routes.push(route)
  }

  for route in routes {
    expansion = basis.expand(route) else panic("an added route is settled")
    var difference = Vector.counting(route)
    difference.multiply(expansion.divisor.neg())
    for source, weight in expansion.weights.entries {
      difference.add_multiple(Vector.counting(routes[source]), weight)
    }

    expect difference.is_zero()
  }
}
