import random

test "the README's example gives what it says" {
  star = Graph.new([Edge.two_way("A", "X"), Edge.two_way("B", "X"), Edge.two_way("C", "X")])
  var measured = Survey.new(star)
  measured.record(star.route(["A", "X", "B"]), 4)
  measured.record(star.route(["B", "X", "C"]), 6)

  route =
    measured.suggest(Permitted.between(star, :any_two(["A", "B", "C"]))) else panic("one is left")
  expect "{route}" == "A > X > C"
  measured.record(route, 5)
  expect measured.value(star.edge("A", "X")).map(it => "{it}") == "3/2 = (m0 - m1 + m2) / 2"
  expect measured.record(star.route(["C", "X", "B"]), 7) fails Contradiction(found)
    and "{found}" == "m1 - m3 should be 0, but is -1"

  probes = [
    Probe { route: star.route(["A", "X", "B"]), passed: true },
    Probe { route, passed: false },
  ]
  expect Diagnosis.of(star, probes).culprits == [2]
}

test "the README's example with noise gives what it says" {
  line = Graph.new([Edge.two_way("A", "B"), Edge.two_way("B", "C")])
  var measured = Survey.new(line)
  measured.record(line.route(["A", "B"]), 10, tolerance: 1)
  measured.record(line.route(["B", "C"]), 20, tolerance: 1)
  expect measured.record(line.route(["A", "B", "C"]), 34, tolerance: 1) fails Contradiction(found)
    and "{found}" == "m0 + m1 - m2 should be within 3 of 0, but is -4"

  measured.record(line.route(["A", "B", "C"]), 32, tolerance: 1)
  range = measured.range(line.edge("A", "B")) else panic("the edge was measured")
  expect "{range}" == "10 to 11" and "{range.low}" == "10, by -m1 + m2"
  expect "{range.high.combination}" == "m0" and range.low.combination.allowance.to_int() == 2
}

test "the README's example of a correction gives what it says" {
  line = Graph.new([Edge.two_way("A", "B"), Edge.two_way("B", "C")])
  whole = line.route(["A", "B", "C"])
  var measured = Survey.new(line)
  measured.record(line.route(["A", "B"]), 100, tolerance: 1)
  measured.record(line.route(["B", "C"]), 20, tolerance: 1)
  expect measured.record(whole, 30, tolerance: 1) fails Contradiction(found)
    and "{found}" == "m0 + m1 - m2 should be within 3 of 0, but is 90"

  measured.correct(0, 10)
  measured.record(whole, 30, tolerance: 1)
  expect measured.predict_range(whole).map(it => "{it}") == "29 to 31"
  expect measured.correct(1, 50, tolerance: 2) fails Contradiction(other)
    and "{other}" == "m0 + m1 - m2 should be within 4 of 0, but is 30"
}

test "a graph with no edges has nothing to report" {
  empty = Survey.new(Graph.new([]))
  nothing = Permitted.between(empty.graph, :any_two([]))
  expect empty.runs().is_empty() and empty.stretches().is_empty() and empty.suggest(nothing) is none
  expect empty.blind_spots(nothing)
    == BlindSpots { inseparable: [], never_crossed: [], never_pinned: [] }
}

// README.md's steps for two wrong totals that bear each other out, to the letter.
fn correct_both(edit measured: Survey, first: (Size, Int), second: (Size, Int)) {
  before = copy measured.measurements[first.0]
  measured.correct(first.0, before.total, tolerance: 1_000)
  measured.correct(second.0, second.1)
  measured.correct(first.0, first.1, tolerance: before.tolerance)
}

test "the README's steps for two wrong totals end with the tolerances that they began with" {
  link = Graph.new([Edge.two_way("A", "B")])
  var measured = Survey.new(link)
  measured.record(link.route(["A", "B"]), 100, tolerance: 1)
  measured.record(link.route(["A", "B"]), 100, tolerance: 5)
  expect measured.correct(0, 10) fails Contradiction(found)
    and "{found}" == "m0 - m1 should be within 6 of 0, but is -90"

  correct_both(edit measured, (0, 10), (1, 10))
  expect measured.range(0).map(it => "{it}") == "9 to 11"
  expect measured.measurements.map(it => (it.total, it.tolerance)) == [(10, 1), (10, 5)]
}

test "after those steps, a survey is the one that the right totals would have given" (seed: Int) {
  var rng = random.new(seed)
  link = Graph.new([Edge.two_way("A", "B")])
  right = List.filled_by(2, _ => Measurement {
    route: link.route(["A", "B"]),
    total: 10,
    tolerance: rng.below(10),
  })

  (slip, first) = (rng.below(1_001) - 500, rng.below(2))
  var measured = Survey.of(link, right.map(it => Measurement { ..it, total: it.total + slip }))
  correct_both(edit measured, (first, 10), (1 - first, 10))
  expect measured.measurements == right
  expect measured.range(0) == Survey.of(link, right).range(0)
}
