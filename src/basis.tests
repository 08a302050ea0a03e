import random
import ./model

type SmallEdge = Int where 0 <= it < 5

test "three pairs settle each of their edges" {
  var basis = Basis.new(4)
  expect basis.add([0, 1]) and basis.add([1, 2]) and not basis.spans([0])
  expect basis.add([2, 0]) and not basis.add([0, 1, 2])
  expect basis.spans([0]) and not basis.spans([0, 3])
}

fn Basis.entries(self) -> List<List<Int?>> {
  @rows.filter_map(row => row.map(it => it.edges.entries.map((_, entry) => entry.to_int())))
}

test "rows are kept in lowest terms, so that their numbers stay short" {
  var basis = Basis.new(2)
  basis.add([0, 0, 1, 1, 1, 1])
  expect basis.entries() == [[1, 2]]
  basis.add([1, 1, 1])
  expect basis.entries() == [[1], [1]]
}

test "a basis agrees with dense elimination" (drawn: List<List<SmallEdge>>) {
  var basis = Basis.new(5), routes = List<List<Size>>()
  for edges in drawn {
    route = edges.map(edge => Size(edge))
    is_settled = model.settles(routes, route, 5)
    expect basis.spans(route) == is_settled
    expect basis.without_pinned(route) == route.filter(edge => not model.settles(routes, [edge], 5))
    expect basis.add(route) == not is_settled
    routes.push(route)
  }
}

test "starting again and tidying change no verdict on a route or its total" (seed: Int) {
  var rng = random.new(seed)
  edge_count = 1 + rng.below(12)
  var basis = Basis.new(edge_count), added = List<(List<Size>, Int)>()
  for _ in 0..18 {
    route = List.filled_by(1 + rng.below(6), _ => Size(rng.below(edge_count)))
    total = route.sum() + rng.below(2)
    is_settled = model.settles(added.map(it => it.0), route, edge_count)
    found = basis.reduce(route, total)
    expect found.is_open() == not is_settled
    expect found.agrees()
      == (is_settled and model.is_solvable(added + [(route, total)], edge_count))

    if basis.shift_that_changes(route) is some(shift) {
      expect not adds_up_to_zero(shift, route) and added.all(it => adds_up_to_zero(shift, it.0))
    }

    if basis.add_reduced(route, total, found) { added.push((route, total)) }
    if rng.chance(0.2) { basis.start_again() }
    if rng.chance(0.2) { basis = basis.tidied() }
  }
}

fn adds_up_to_zero(shift: [Integer], route: [Size]) -> Bool {
  var sum = Integer.from_int(0)
  for edge in route { sum = sum.add(shift[edge]) }
  sum.is_zero()
}
