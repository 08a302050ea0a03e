// Surveys whose measurements have tolerances, or are corrected.

import big { Integer }
import random
import sim
import tasks
import ./evidence { Contradiction, Inference, Term }
import ./fraction { Fraction }
import ./graph { Edge, Graph }
import ./model { Reading }
import ./permitted { Permitted }
import ./samples {
  graph_of, random_bundles, random_endpoints, random_graph, random_route, route_of,
}
import ./survey { Survey }

fn Survey.time(edit self, route: Str, total: Int, tolerance: Int = 0) {
  @record(route_of(@graph, route), total, tolerance)
}

// Returns the contradiction's text, or "accepted".
fn Survey.offer(edit self, route: Str, total: Int, tolerance: Int = 0) -> Text {
  @time(route, total, tolerance) catch found { return "{found}" }
  "accepted"
}

fn Survey.range_along(self, route: Str) -> Range? { @predict_range(route_of(@graph, route)) }

fn shown(range: Range?) -> Text { range.map(it => "{it}") else "unbounded" }

fn proofs(range: Range?) -> List<Text> {
  Range { low, high } = range else return []
  ["{low.combination}", "{high.combination}"]
}

fn reading(measurement: Measurement) -> Reading {
  Reading {
    edges: measurement.route.edges,
    total: measurement.total,
    tolerance: measurement.tolerance,
  }
}

test "a repeat is accepted if its tolerance meets all the others" {
  var survey = Survey.new(graph_of("A-B"))
  survey.time("A B", 10, 2)
  survey.time("A B", 12, 1)
  range = survey.range(0)
  expect shown(range) == "11 to 12" and proofs(range) == ["m1", "m0"]
  expect survey.offer("A B", 8, 1) == "m1 - m2 should be within 2 of 0, but is 4"
  expect survey.range(0) == range
  expect survey.measurements.map(it => it.tolerance) == [2, 1]
}

test "three measurements are refused together, though any two could be true" {
  var survey = Survey.new(graph_of("A-B B-C"))
  survey.time("A B", 10, 1)
  survey.time("B C", 20, 1)
  expect survey.offer("A B C", 34, 1) == "m0 + m1 - m2 should be within 3 of 0, but is -4"
  expect survey.offer("A B C", each(27, 32, 33), 1) == "accepted"
}

test "an allowance counts each tolerance by its weight" {
  var survey = Survey.new(graph_of("A-B"))
  survey.time("A B A", 21, 2)
  survey.time("A B A B", 30, 1)
  expect shown(survey.range(0)) == "29/3 to 31/3"
  expect survey.offer("A B", 12, 1) == "m1 - 3*m2 should be within 4 of 0, but is -6"
}

test "exact totals contradict each other as before, and can contradict inexact ones" {
  var survey = Survey.new(graph_of("A-B B-C"))
  survey.time("A B", 10, 0)
  expect survey.offer("A B", 11, 0) == "m0 - m1 should be 0, but is -1"
  expect survey.offer("A B", 13, 2) == "m0 - m1 should be within 2 of 0, but is -3"
  survey.time("B C", 5, 1)
  expect survey.offer("A B C", 17) == "m0 + m1 - m2 should be within 1 of 0, but is -2"
}

test "a list keeps each measurement's tolerance, and is refused at its first contradiction" {
  graph = graph_of("A-B")
  measurements = [(10, 2), (12, 1), (8, 1)].map(((total, tolerance)) => {
    Measurement { route: route_of(graph, "A B"), total, tolerance }
  })

  expect Survey.of(graph, measurements[..2]).measurements == measurements[..2]
  expect Survey.of(graph, measurements) fails Contradiction(found)
    and found.measurements() == [1, 2]
    and found.allowance.to_int() == 2
}

test "a negative tolerance is the caller's mistake" {
  sim.allow_panics(1)
  tolerance = each(-1, Int.min_value())
  expect tasks.isolated(() => {
    var survey = Survey.new(graph_of("A-B"))
    _ = survey.offer("A B", 1, tolerance)
  }) fails _
}

test "an edge gets a range once the measured routes add up to it" {
  var survey = Survey.new(graph_of("A-X B-X C-X"))
  survey.time("A X B", 40, 1)
  survey.time("B X C", 60, 1)
  permitted = Permitted.between(survey.graph, :any_two(["A", "B", "C"]))
  expect survey.range(0) is none
  expect survey.suggest(permitted).map(route => "{route}") == "A > X > C"

  survey.time("A X C", 50, 1)
  expect shown(survey.range(0)) == "27/2 to 33/2"
  expect proofs(survey.range(0)) == ["(m0 - m1 + m2) / 2", "(m0 - m1 + m2) / 2"]
  expect survey.value(each(0..3)) is none and survey.suggest(permitted) is none
}

test "tolerances that leave one total give a range with equal ends, and no value" {
  var survey = Survey.new(graph_of("A-B"))
  survey.time("A B", 10, 1)
  survey.time("A B", 12, 1)
  expect shown(survey.range(0)) == "11 to 11" and survey.value(0) is none

  survey.time("A B", 11)
  expect survey.value(0).map(it => "{it}") == "11 = m2"
  expect shown(survey.range(0)) == "11 to 11"
}

test "an overlapping route narrows its edges' ranges, and they narrow its own" {
  var survey = Survey.new(graph_of("A-B B-C"))
  survey.time("A B", 10, 1)
  survey.time("B C", 20, 1)
  expect survey.time("A B C", 34, 1) fails _
  survey.time("A B C", 32, 1)
  expect shown(survey.range(0)) == "10 to 11" and proofs(survey.range(0)) == ["-m1 + m2", "m0"]
  expect shown(survey.range(1)) == "20 to 21"
  expect shown(survey.range_along("A B C")) == "31 to 32"
}

test "repeats narrow a route to its tightest limits, until another route ties it to others" {
  var survey = Survey.new(graph_of("A-B B-C"))
  for (route, total) in [("A B", 10), ("A B C", 30), ("B A", 12), ("C B A", 29), ("A B", 11)] {
    survey.time(route, total, 3)
  }

  expect shown(survey.range(1)) == "14 to 23"
  expect proofs(survey.range(1)) == ["-m0 + m1", "-m2 + m3"]

  survey.time("B C", 24, 2)
  expect shown(survey.range(0)) == "9 to 10" and proofs(survey.range(0)) == ["m2", "m3 - m5"]
}

test "routes have ranges though none of their edges does" {
  var survey = Survey.new(graph_of("A>X B>X X>C X>D"))
  for route in ["A X C", "B X D", "A X D"] { survey.time(route, 30, 1) }
  expect shown(survey.range_along("B X C")) == "27 to 33"

  survey.time("B X C", 33, 1)
  expect ["B X C", "A X C", "A X D"].map(route => shown(survey.range_along(route)))
    == ["32 to 33", "30 to 31", "29 to 30"]
  expect survey.range(each(0..4)) is none
}

test "an inexact route gives no run, but counts for stretches, suggestions and blind spots" {
  var survey = Survey.new(graph_of("A-B B-C C-D"))
  survey.time("A B C D", 30, 2)
  survey.time("C D", 10)
  expect survey.runs().map(run => "{run.route}: {run.inference.value}") == ["C > D: 10"]
  expect survey.stretches().map(it => "{it.route}: {it.range}")
    == ["A > B > C: 18 to 22", "C > D: 10 to 10"]

  permitted = Permitted.between(survey.graph, :pairs([("A", "D")]))
  expect survey.suggest(permitted) is none
  expect survey.blind_spots(permitted).inseparable == [[0, 1]]
}

test "an end may be negative, or too large for an Int" {
  (total, tolerance, expected) = each(
    (1, 3, "-2 to 4"),
    (7, 0, "7 to 7"),
    (Int.max_value(), 1, "9223372036854775806 to 9223372036854775808"),
    (Int.min_value(), Int.max_value(), "-18446744073709551615 to -1"),
  )

  var survey = Survey.new(graph_of("A-B"))
  survey.time("A B", total, tolerance)
  expect shown(survey.range(0)) == expected
}

// Totals near some true delays, which are often off by a little more than their tolerances.
fn random_measurements(graph: Graph, count: Size, edit rng: random.Rng) -> List<Measurement> {
  delays = graph.edges.map(_ => rng.below(20) - 5)
  widest = 1 + rng.below(6)
  List.filled_by(count, _ => {
    route = random_route(graph, edit rng)
    tolerance = rng.below(widest + 1)
    error = rng.below(2 * tolerance + 5) - tolerance - 2
    Measurement { route, total: route.edges.sum(edge => delays[edge]) + error, tolerance }
  })
}

// Returns the terms' weighted crossings of each edge, weighted totals and weighted tolerances.
fn sums(terms: [Term], readings: [Reading], edge_count: Size) -> (List<Int>, Int, Int) {
  var counts = List.filled(edge_count, 0), total = 0, allowance = 0
  for term in terms {
    (weight, named) = (small(term.weight), readings[term.measurement])
    for edge in named.edges { counts[edge] += weight }
    total += weight * named.total
    allowance += weight.abs() * named.tolerance
  }

  (counts, total, allowance)
}

fn small(number: Integer) -> Int {
  number.to_int() else panic("a small survey has small numbers")
}

// The set can't all be true, has none to spare, and adds up as it says.
fn expect_minimal(found: Contradiction, offered: [Reading], edge_count: Size) {
  named = found.measurements().map(number => offered[number])
  expect model.corners(named, edge_count).is_empty()
  for i in 0..named.size {
    expect not model.corners(named[..i] + named[i + 1..], edge_count).is_empty()
  }

  expect sums(found.terms, offered, edge_count)
    == (List.filled(edge_count, 0), small(found.mismatch), small(found.allowance))
}

test "just what has a solution is accepted, and a refused set has none to spare" (seed: Int) {
  var rng = random.new(seed)
  var survey = Survey.new(random_graph(edit rng))
  edge_count = survey.graph.edges.size
  for next in random_measurements(survey.graph, 7, edit rng) {
    offered = survey.measurements.map(reading) + [reading(next)]
    before = copy survey
    survey.record(next.route, next.total, next.tolerance) catch found {
      expect_minimal(found, offered, edge_count)
      expect survey == before
      continue
    }

    expect not model.corners(offered, edge_count).is_empty()
  }
}

fn is_in_order_and_lowest_terms(combination: Combination) -> Bool {
  var common = small(combination.divisor)
  for term in combination.terms { common = common.gcd(small(term.weight)) }
  common == 1 and combination.terms.map(term => term.measurement).is_sorted()
}

// A survey of those measurements that are accepted.
fn survey_of(graph: Graph, measurements: [Measurement]) -> Survey {
  var survey = Survey.new(graph)
  for next in measurements {
    survey.record(next.route, next.total, next.tolerance) catch _ {}
  }

  survey
}

test "a range runs between the extreme corners, and its combinations add up" (seed: Int) {
  var rng = random.new(seed)
  graph = random_graph(edit rng)
  edge_count = graph.edges.size
  survey = survey_of(graph, random_measurements(graph, rng.below(9), edit rng))
  readings = survey.measurements.map(reading)
  corners = model.corners(readings, edge_count)
  routes = survey.measurements.map(it => it.route) + [random_route(graph, edit rng)]
  asked = routes.map(route => (route.edges, survey.predict_range(route)))
    + List.filled_by(edge_count, edge => (List.filled(1, Size(edge)), survey.range(edge)))
  for (edges, found) in asked {
    expect (found is not none) == model.settles(readings.map(it => it.edges), edges, edge_count)
    range = found else continue
    var totals = corners.map(point => Fraction.of(point.along(edges), point.denominator))
    totals.sort_with((a, b) => a.compare(b) < 0)
    expect range.low.value == totals[0] and range.high.value == totals[totals.size - 1]

    for (end, sign) in [(range.low, -1), (range.high, 1)] {
      (counts, total, allowance) = sums(end.combination.terms, readings, edge_count)
      divisor = small(end.combination.divisor)
      expect counts == model.counts(edges, edge_count).map(count => count * divisor)
      expect small(end.combination.allowance) == allowance
      expect is_in_order_and_lowest_terms(end.combination)
      expect Fraction.of(total + sign * allowance, divisor) == end.value
    }
  }
}

// This has too many measurements for the model. A total is often at the very end of its tolerance,
// so that many limits meet.
test "honest totals are accepted, in any order, and each range holds the truth" (seed: Int) {
  var rng = random.new(seed)
  graph = random_bundles(edit rng)
  delays = graph.edges.map(_ => rng.below(100) - 20)
  var measurements = List.filled_by(rng.below(40), _ => {
    (route, tolerance) = (random_route(graph, edit rng), rng.below(4) * rng.below(10))
    error = if rng.chance(0.3) {
      tolerance * (2 * rng.below(2) - 1)
    } else {
      rng.below(2 * tolerance + 1) - tolerance
    }

    Measurement { route, total: route.edges.sum(edge => delays[edge]) + error, tolerance }
  })

  survey = Survey.of(graph, measurements)
  rng.shuffle(edit measurements)
  shuffled = Survey.of(graph, measurements)
  for edge, delay in delays {
    expect shown(survey.range(edge)) == shown(shuffled.range(edge))
    range = survey.range(edge) else continue
    expect range.low.value.compare(Fraction.of(delay))
      <= 0
      <= range.high.value.compare(Fraction.of(delay))
  }
}

test "Bland's rule gets as far as the steepest moves do, and so do partners" (seed: Int) {
  var rng = random.new(seed)
  graph = random_graph(edit rng)
  measurements = survey_of(graph, random_measurements(graph, 20, edit rng)).measurements
  var region = Region.new(graph.edges.size)
  for count in 1..=measurements.size { expect region.admit_last(measurements[..count]) is none }
  edges = random_route(graph, edit rng).edges
  expansion = region.solver.expand(edges) else return
  range = region.range(edges, measurements) else panic("the route has a range")
  for (end, side) in [(range.low, Side.low), (range.high, Side.high)] {
    for (patience, crowd) in [(0, 16), (1_000, 0), (2, 0)] {
      var draft = Draft.of(region.tableau, measurements)
      _ = simplex.push(edit draft, expansion, side, patience: patience, crowd: crowd)
      expect draft.total_of(end.combination.terms, end.combination.divisor) == end.value
      expect checked(edges, side, simplex.held_expansion(draft, expansion), measurements).value
        == end.value
    }
  }
}

// A stretch is held in by its own edges' limits, or by the whole line's less the other edges'.
test "a stretch of a crowded line has the range that's worked out by hand" (seed: Int) {
  var rng = random.new(seed)
  graph = Graph.new(List.filled_by(60, i => Edge.two_way("n{i}", "n{i + 1}")))
  (from, length) = (rng.below(30), 1 + rng.below(30))
  var measurements = List<Measurement>(), inside = (0, 0), outside = (0, 0)
  for edge in 0..60 {
    (total, tolerance) = (rng.below(20), rng.below(6))
    measurements.push(Measurement { route: graph.route_along("n{edge}", [edge]), total, tolerance })
    edit sums = if from <= edge < from + length { inside } else { outside }
    sums = (sums.0 + total - tolerance, sums.1 + total + tolerance)
  }

  (lowest, highest) = (inside.0 + outside.0, inside.1 + outside.1)
  (whole, slack) = (lowest + rng.below(highest - lowest + 1), rng.below(6))
  route = graph.route_along("n0", List.filled_by(60, it => Size(it)))
  measurements.insert(rng.below(61), Measurement { route, total: whole, tolerance: slack })
  (low, high) = (max(inside.0, whole - slack - outside.1), min(inside.1, whole + slack - outside.0))
  expect shown(Survey.of(graph, measurements).predict_range(route.between(from, from + length)))
    == "{low} to {high}"
}

test "values, predictions and runs are those of the exact measurements alone" (seed: Int) {
  var rng = random.new(seed)
  graph = random_graph(edit rng)
  survey = survey_of(graph, random_measurements(graph, 12, edit rng))
  numbers = List
    .filled_by(survey.measurements.size, it => it)
    .filter(it => survey.measurements[it].tolerance == 0)
  exact = Survey.of(graph, numbers.map(it => survey.measurements[it]))

  for edge in 0..graph.edges.size {
    expect survey.value(edge) == exact.value(edge).map(it => renumbered(it, numbers))
  }

  route = random_route(graph, edit rng)
  expect survey.predict(route) == exact.predict(route).map(it => renumbered(it, numbers))
  expect survey.runs().map(run => (run.route, run.inference))
    == exact.runs().map(run => (run.route, renumbered(run.inference, numbers)))
}

fn renumbered(inference: Inference, numbers: [Int]) -> Inference {
  terms = inference.terms.map(term => Term { ..term, measurement: numbers[term.measurement] })
  Inference { ..inference, terms }
}

// The same routes, as if each had been measured exactly.
fn Survey.without_tolerances(self) -> Survey {
  Survey.of(@graph, @measurements.map(it => Measurement { route: it.route, total: 0 }))
}

test "suggestions, plans and blind spots go by the routes, whatever their tolerances" (seed: Int) {
  var rng = random.new(seed)
  graph = random_graph(edit rng)
  survey = survey_of(graph, random_measurements(graph, rng.below(6), edit rng))
  exact = survey.without_tolerances()
  permitted = Permitted.between(graph, random_endpoints(graph, edit rng))
  expect survey.suggest(permitted) == exact.suggest(permitted)
  expect survey.suggest(permitted)
    == permitted.routes.filter(route => survey.predict_range(route) is none).get(0)
  expect survey.plan(permitted) == exact.plan(permitted)
  expect survey.blind_spots(permitted) == exact.blind_spots(permitted)
}

test "stretches are the runs that exact totals would give, each with its range" (seed: Int) {
  var rng = random.new(seed)
  graph = random_graph(edit rng)
  survey = survey_of(graph, random_measurements(graph, rng.below(8), edit rng))
  stretches = survey.stretches()
  expect stretches.map(it => it.route) == survey.without_tolerances().runs().map(it => it.route)
  expect stretches.all(it => survey.predict_range(it.route) == it.range)
}

// Returns the contradiction's text, or "accepted".
fn Survey.offer_correction(edit self, number: Int, total: Int, tolerance: Int? = none) -> Text {
  @correct(number, total, tolerance) catch found { return "{found}" }
  "accepted"
}

fn Survey.figures(self) -> List<Text> { @measurements.map(it => "{it.total}±{it.tolerance}") }

fn Survey.shown_value(self, edge: Size) -> Text { @value(edge).map(it => "{it}") else "open" }

test "a corrected total replaces the wrong one, under the same number" {
  var survey = Survey.new(graph_of("A-X B-X C-X"))
  survey.time("A X B", 4)
  survey.time("B X C", 6)
  survey.time("A X C", 50)
  expect survey.shown_value(0) == "24 = (m0 - m1 + m2) / 2"

  survey.correct(2, 5)
  expect survey.shown_value(0) == "3/2 = (m0 - m1 + m2) / 2"
  expect survey.figures() == ["4±0", "6±0", "5±0"]
  expect survey.measurements.map(it => "{it.route}") == ["A > X > B", "B > X > C", "A > X > C"]
}

test "a correction keeps the tolerance, and what was refused can be recorded again" {
  var survey = Survey.new(graph_of("A-B B-C"))
  survey.time("A B", 100, 1)
  survey.time("B C", 20, 1)
  expect survey.offer("A B C", 30, 1) == "m0 + m1 - m2 should be within 3 of 0, but is 90"

  survey.correct(0, 10)
  expect survey.figures() == ["10±1", "20±1"]
  expect shown(survey.range_along("A B C")) == "28 to 32"

  survey.time("A B C", 30, 1)
  expect survey.figures() == ["10±1", "20±1", "30±1"]
  expect shown(survey.range_along("A B C")) == "29 to 31"
}

test "a measurement can be corrected twice, and its range follows" {
  var survey = Survey.new(graph_of("A-B"))
  survey.time("A B", 10, 1)
  survey.time("A B", 12, 2)
  expect shown(survey.range(0)) == "10 to 11"

  survey.correct(0, 14, tolerance: 1)
  expect shown(survey.range(0)) == "13 to 14" and proofs(survey.range(0)) == ["m0", "m1"]

  survey.correct(0, 12, tolerance: 5)
  expect shown(survey.range(0)) == "10 to 14" and proofs(survey.range(0)) == ["m1", "m1"]
}

test "a measurement that's given a tolerance no longer proves a value" {
  var survey = Survey.new(graph_of("A-B"))
  survey.time("A B", 10)
  survey.time("A B", 10)
  expect survey.shown_value(0) == "10 = m0"

  survey.correct(0, 11, tolerance: 2)
  expect survey.shown_value(0) == "10 = m1"

  survey.correct(1, 10, tolerance: 2)
  expect survey.value(0) is none and survey.runs().is_empty()
  expect shown(survey.range(0)) == "9 to 12"
}

test "a measurement that exact ones settle keeps its number, and counts once they no longer do" {
  var survey = Survey.new(graph_of("A-B B-C"))
  for (route, total, tolerance) in [
    ("A B", 10, 0),
    ("B A", 10, 0),
    ("A B", 11, 2),
    ("A B C", 30, 1),
  ] {
    survey.time(route, total, tolerance)
  }

  expect shown(survey.range(1)) == "19 to 21"
    and proofs(survey.range(1)) == ["-m0 + m3", "-m0 + m3"]
  expect survey.offer("B C", 23, 1) == "-m0 + m3 - m4 should be within 2 of 0, but is -3"

  survey.correct(0, 10, tolerance: 5)
  expect proofs(survey.range(1)) == ["-m1 + m3", "-m1 + m3"]
  survey.correct(1, 10, tolerance: 5)
  expect shown(survey.range(1)) == "16 to 22"
}

test "a measurement that's made exact gives values and runs" {
  var survey = Survey.new(graph_of("A-B B-C"))
  survey.time("A B C", 30, 2)
  survey.time("B C", 10)
  expect survey.value(0) is none and shown(survey.range(0)) == "18 to 22"

  survey.correct(0, 31, tolerance: 0)
  expect survey.shown_value(0) == "21 = m0 - m1"
  expect survey.runs().map(run => "{run.route}") == ["A > B", "B > C"]
}

test "a correction to the same figures changes nothing" {
  var survey = Survey.new(graph_of("A-B"))
  survey.time("A B", 10, 1)
  survey.correct(0, 10, tolerance: 1)
  expect shown(survey.range(0)) == "9 to 11" and survey.figures() == ["10±1"]
}

test "correcting a number that no measurement has, or to a negative tolerance, is a mistake" {
  sim.allow_panics(1)
  (number, tolerance) = each((1, 1), (-1, 1), (Int.max_value(), 1), (0, -1), (0, Int.min_value()))
  expect tasks.isolated(() => {
    var survey = Survey.new(graph_of("A-B"))
    _ = survey.offer("A B", 10, 1)
    _ = survey.offer_correction(number, 10, tolerance)
  }) fails _
}

test "a correction that contradicts the others is refused, and changes nothing" {
  var survey = Survey.new(graph_of("A-B B-C C-D"))
  survey.time("A B", 10, 1)
  survey.time("C D", 7)
  survey.time("B C", 20, 1)
  survey.time("A B C", 33, 1)
  before = copy survey
  (number, total, tolerance, expected) = each(
    (0, 50, 1, "m0 + m2 - m3 should be within 3 of 0, but is 37"),
    (3, 26, 1, "m0 + m2 - m3 should be within 3 of 0, but is 4"),
    (2, 20, 0, "m0 + m2 - m3 should be within 2 of 0, but is -3"),
  )

  expect survey.offer_correction(number, total, tolerance) == expected
  expect survey == before
}

test "two wrong totals that agree are corrected by widening one of them first" {
  var survey = Survey.new(graph_of("A-B"))
  survey.time("A B", 100)
  survey.time("A B", 100)
  expect survey.offer_correction(0, 10) == "m0 - m1 should be 0, but is -90"

  survey.correct(1, 100, tolerance: Int.max_value())
  survey.correct(0, 10)
  survey.correct(1, 10, tolerance: 0)
  expect survey.shown_value(0) == "10 = m0" and survey.figures() == ["10±0", "10±0"]
}

test "just the corrections that have a solution are accepted, and the rest stays" (seed: Int) {
  var rng = random.new(seed)
  graph = random_graph(edit rng)
  var survey = survey_of(graph, random_measurements(graph, 1 + rng.below(7), edit rng))
  for _ in 0..4 {
    before = copy survey
    number = rng.below(survey.measurements.size)
    total = survey.measurements[number].total + rng.below(13) - 6
    tolerance = if rng.chance(0.4) { none } else { rng.below(4) }
    offered = model.corrected(survey.measurements.map(reading), number, total, tolerance)
    survey.correct(number, total, tolerance) catch found {
      expect_minimal(found, offered, graph.edges.size)
      expect found.measurements().has(number) and survey == before
      continue
    }

    expect not model.corners(offered, graph.edges.size).is_empty()
    expect survey.measurements.map(reading) == offered
    expect survey.measurements.map(it => it.route) == before.measurements.map(it => it.route)
  }
}

test "a corrected survey answers, and goes on, as if it never had the old figures" (seed: Int) {
  var rng = random.new(seed)
  graph = random_graph(edit rng)
  offers = random_measurements(graph, 20, edit rng)
  var survey = survey_of(graph, offers[..1 + rng.below(12)])
  for _ in 0..4 {
    number = rng.below(survey.measurements.size)
    total = survey.measurements[number].total + rng.below(7) - 3
    _ = survey.offer_correction(number, total, rng.below(4))
  }

  var fresh = Survey.of(graph, survey.measurements)
  for next in offers[12..] {
    for edge in 0..graph.edges.size {
      expect survey.value(edge) == fresh.value(edge) and survey.range(edge) == fresh.range(edge)
    }

    expect survey.predict(next.route) == fresh.predict(next.route)
    expect survey.predict_range(next.route) == fresh.predict_range(next.route)
    expect survey.runs() == fresh.runs() and survey.stretches() == fresh.stretches()
    expect survey.verdict_on(next) == fresh.verdict_on(next)
  }
}

fn Survey.verdict_on(edit self, next: Measurement) -> Contradiction? {
  @record(next.route, next.total, next.tolerance) catch found { return found }
  none
}
