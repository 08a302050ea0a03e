import ./graph { Edge, Graph }

// Each pair of a star's three edges, and then the first pair again with another total.
fn star() -> List<Measurement> {
  graph = Graph.new([Edge.two_way("A", "X"), Edge.two_way("B", "X"), Edge.two_way("C", "X")])
  [
    Measurement { route: graph.route(["A", "X", "B"]), total: 4 },
    Measurement { route: graph.route(["B", "X", "C"]), total: 6 },
    Measurement { route: graph.route(["C", "X", "A"]), total: 5 },
    Measurement { route: graph.route(["B", "X", "A"]), total: 7 },
  ]
}

fn weighted(weights: [(Size, Int)]) -> List<Term> {
  weights.map(((measurement, weight)) => Term { measurement, weight: Integer.from_int(weight) })
}

test "a combination that adds up to an edge gives its value" {
  inference = infer([0], weighted([(0, 1), (1, -1), (2, 1)]), Integer.from_int(2), star())
  expect inference.map(it => "{it}") == "3/2 = (m0 - m1 + m2) / 2"
}

test "a combination that adds up to something else is refused" {
  halves = weighted([(0, 1), (1, -1), (2, 1)])
  expect infer([0], halves, Integer.from_int(1), star()) is none
  expect infer([1], halves, Integer.from_int(2), star()) is none
  expect infer([0], [], Integer.from_int(1), star()) is none
}

test "a contradiction needs routes that cancel, and totals that don't" {
  contradiction = refute(weighted([(0, -2), (3, 2)]), star())
  expect contradiction.map(it => "{it}") == "-2*m0 + 2*m3 should be 0, but is 6"
  expect refute(weighted([(0, -1), (1, 1)]), star()) is none
  expect refute(weighted([(0, -1), (0, 1)]), star()) is none
}

test "a shift shows new information only if it changes that route alone" {
  shift = [1, -1, 1].map(n => Integer.from_int(n))
  expect shows_new_information(shift, [2, 0], star()[..2])
  expect not shows_new_information(shift, [0, 1], star()[..2])
  expect not shows_new_information(shift, [0], star()[..3])
}
