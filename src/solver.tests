import random
import ./model

fn solver_of(routes: [List<Size>], edge_count: Size) -> Solver {
  var solver = Solver.new(edge_count)
  for number, route in routes { solver.add(route, number) }
  solver
}

// The weighted routes make the divisor times the route, in order and in lowest terms.
fn expect_adds_up(expansion: Expansion?, route: [Size], routes: [List<Size>]) {
  Expansion { terms, divisor } = expansion else panic("the route is a combination")
  var difference = Vector.counting(route), weights = Vector.zero()
  difference.multiply(divisor.neg())
  for term in terms {
    difference.add_multiple(Vector.counting(routes[term.measurement]), term.weight)
    weights.add(term.measurement, term.weight)
  }

  expect difference.is_zero() and divisor.sign() > 0 and weights.gcd_with(divisor).to_int() == 1
  expect weights.entries.size == terms.size and weights.entries.keys().is_sorted()
}

test "three pairs give each edge, by halves" {
  var solver = solver_of([[0, 1], [1, 2]], 4)
  expect solver.expand([0]) is none
  solver.add([2, 0], 5)

  expansion = solver.expand([0]) else panic("edge 0 is settled")
  expect expansion.terms.map(it => (it.measurement, it.weight.to_int()))
    == [(0, 1), (1, -1), (5, 1)]
  expect expansion.divisor.to_int() == 2 and solver.expand([0, 3]) is none
}

test "just the settled routes are expanded, however often the solver starts again" (seed: Int) {
  var rng = random.new(seed)
  edge_count = 1 + rng.below(10)
  var solver = Solver.new(edge_count), routes = List<List<Size>>()
  for _ in 0..14 {
    // A route that crosses its edges many times needs weights of more than a word.
    var route = List<Size>()
    for _ in 0..=rng.below(5) {
      route.grow_by(1 + rng.below(1 << rng.below(9)), rng.below(edge_count))
    }

    if model.settles(routes, route, edge_count) {
      expect_adds_up(solver.expand(route), route, routes)
    } else {
      expect solver.expand(route) is none
      solver.add(route, routes.size)
      routes.push(route)
    }

    if rng.chance(0.2) { solver.start_again() }
  }
}

test "a route that only cancels out modulo the prime isn't taken for a combination" {
  // If these all total 0, edge 62 is 2^62 times edge 0, and edge 63 is -1 times it.
  var routes = List<List<Size>>.filled_by(62, i => [Size(i), Size(i), Size(i + 1)]) + [[0, 63]]
  var solver = solver_of(routes, 64)
  last = List<Size>.filled(57, 63) + [62]
  expect solver.expand(last) is none

  solver.add(last, routes.size)
  routes.push(last)
  expect solver.modulus != Modulus.first()
  for edge in 0..64 { expect_adds_up(solver.expand([edge]), [edge], routes) }
}
