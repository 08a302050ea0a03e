import ./graph { Edge, Graph }

// Each pair of a star's three edges, and then the first pair again with another total.
fn star() -> List<Measurement> {
  graph = Graph.new([Edge.two_way("A", "X"), Edge.two_way("B", "X"), Edge.two_way("C", "X")])
  [
    Measurement { route: graph.route(["A", "X", "B"]), total: 4 },
    Measurement { route: graph.route(["B", "X", "C"]), total: 6 },
    Measurement { route: graph.route(["C", "X", "A"]), total: 5 },
    Measurement { route: graph.route(["B", "X", "A"]), total: 7 },
  ]
}

fn weighted(weights: [(Size, Int)]) -> List<Term> {
  weights.map(((measurement, weight)) => Term { measurement, weight: Integer.from_int(weight) })
}

test "a combination that adds up to an edge gives its value" {
  inference = infer([0], weighted([(0, 1), (1, -1), (2, 1)]), Integer.from_int(2), star())
  expect inference.map(it => "{it}") == "3/2 = (m0 - m1 + m2) / 2"
}

test "a combination that adds up to something else is refused" {
  halves = weighted([(0, 1), (1, -1), (2, 1)])
  expect infer([0], halves, Integer.from_int(1), star()) is none
  expect infer([1], halves, Integer.from_int(2), star()) is none
  expect infer([0], [], Integer.from_int(1), star()) is none
}

test "a contradiction needs routes that cancel, and totals that don't" {
  contradiction = refute(weighted([(0, -2), (3, 2)]), star())
  expect contradiction.map(it => "{it}") == "-2*m0 + 2*m3 should be 0, but is 6"
  expect refute(weighted([(0, -1), (1, 1)]), star()) is none
  expect refute(weighted([(0, -1), (0, 1)]), star()) is none
}

fn loose_star(tolerance: Tolerance) -> List<Measurement> {
  star().map(measurement => Measurement { ..measurement, tolerance })
}

test "a contradiction needs a mismatch that exceeds its allowance" {
  var measurements = loose_star(1)
  terms = weighted([(0, 2), (3, -2)])
  expect refute(terms, measurements).map(it => "{it}")
    == "2*m0 - 2*m3 should be within 4 of 0, but is -6"

  measurements[3].tolerance = 2
  expect refute(terms, measurements) is none
}

test "measurements with a tolerance give no value" {
  expect infer([0], weighted([(0, 1), (1, -1), (2, 1)]), Integer.from_int(2), loose_star(1)) is none
}

test "a combination bounds an edge on each side, unless it adds up to something else" {
  (halves, two) = (weighted([(0, 1), (1, -1), (2, 1)]), Integer.from_int(2))
  expect bound([0], :low, halves, two, loose_star(2)).map(it => "{it}")
    == "-3/2, by (m0 - m1 + m2) / 2"
  expect bound([0], :high, halves, two, loose_star(2))?.value == Fraction.of(9, 2)
  expect bound([1], each(Side.all), halves, two, loose_star(2)) is none
}

test "a measurement admits both ends of its tolerance, and nothing past them" {
  measurement = loose_star(1)[0]
  sides = [29, 30, 50, 51].map(tenths => measurement.side_passed_by(Fraction.of(tenths, 10)))
  expect sides == [:low, none, none, :high]
}

test "a measurement prints its tolerance only if it has one" {
  expect "{star()[0]}" == "Measurement \{ route: A > X > B, total: 4 }"
  expect "{loose_star(2)[0]}" == "Measurement \{ route: A > X > B, total: 4, tolerance: 2 }"
}

test "a shift shows new information only if it changes that route alone" {
  shift = [1, -1, 1].map(n => Integer.from_int(n))
  expect shows_new_information(shift, [2, 0], star()[..2])
  expect not shows_new_information(shift, [0, 1], star()[..2])
  expect not shows_new_information(shift, [0], star()[..3])
}

test "words add up as big numbers do, or give up" (drawn: List<(u8, Int)>, total: Int, wide: Size) {
  measurements = star().map(it => Measurement { ..it, total, tolerance: wide })
  terms = weighted(drawn.map(((number, weight)) => (Size(number % 4), weight)))
  (sum, expected) = (add_up(terms, measurements), add_up_any(terms, measurements))
  expect sum.total == expected.total and sum.allowance == expected.allowance
  expect sum.counts.filter((_, it) => not it.is_zero())
    == expected.counts.filter((_, it) => not it.is_zero())
}

test "counts that would wrap round to 0 in a word don't cancel out" {
  lowest = Int.min_value()
  expect refute(weighted([(0, lowest), (3, lowest)]), star()) is none
}
