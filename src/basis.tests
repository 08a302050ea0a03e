import ./model

type SmallEdge = Int where 0 <= it < 5

test "three pairs settle each of their edges" {
  var basis = Basis.new(4)
  expect basis.add([0, 1]) and basis.add([1, 2]) and not basis.spans([0])
  expect basis.add([2, 0]) and not basis.add([0, 1, 2])
  expect basis.spans([0]) and not basis.spans([0, 3])
}

test "rows are kept in lowest terms, so that their numbers stay short" {
  var basis = Basis.new(2)
  basis.add([0, 0, 1, 1, 1, 1])
  expect basis.rows[0].edges.entries.values().map(it => it.to_int()) == [1, 2]
  basis.add([1, 1, 1])
  expect basis.rows.all(row => row.edges.entries.size == 1 and row.pivot_entry().to_int() == 1)
}

test "a basis agrees with dense elimination" (drawn: List<List<SmallEdge>>) {
  var basis = Basis.new(5), routes = List<List<Size>>()
  for edges in drawn {
    route = edges.map(edge => Size(edge))
    is_settled = model.settles(routes, route, 5)
    expect basis.spans(route) == is_settled
    expect basis.without_pinned(route) == route.filter(edge => not model.settles(routes, [edge], 5))
    expect basis.add(route) == not is_settled
    routes.push(route)
  }
}
