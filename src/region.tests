// Surveys whose measurements have tolerances.

import big { Integer }
import random
import sim
import tasks
import ./evidence { Contradiction, Term }
import ./graph { Graph }
import ./model { Reading }
import ./samples { graph_of, random_graph, random_route, route_of }
import ./survey { Survey }

fn Survey.time(edit self, route: Str, total: Int, tolerance: Int = 0) {
  @record(route_of(@graph, route), total, tolerance)
}

// Returns the contradiction's text, or "accepted".
fn Survey.offer(edit self, route: Str, total: Int, tolerance: Int = 0) -> Text {
  @time(route, total, tolerance) catch found { return "{found}" }
  "accepted"
}

fn reading(measurement: Measurement) -> Reading {
  Reading {
    edges: measurement.route.edges,
    total: measurement.total,
    tolerance: measurement.tolerance,
  }
}

test "a repeat is accepted if its tolerance meets all the others" {
  var survey = Survey.new(graph_of("A-B"))
  survey.time("A B", 10, 2)
  survey.time("A B", 12, 1)
  expect survey.offer("A B", 8, 1) == "m1 - m2 should be within 2 of 0, but is 4"
  expect survey.measurements.map(it => it.tolerance) == [2, 1]
}

test "three measurements are refused together, though any two could be true" {
  var survey = Survey.new(graph_of("A-B B-C"))
  survey.time("A B", 10, 1)
  survey.time("B C", 20, 1)
  expect survey.offer("A B C", 34, 1) == "m0 + m1 - m2 should be within 3 of 0, but is -4"
  expect survey.offer("A B C", each(27, 32, 33), 1) == "accepted"
}

test "an allowance counts each tolerance by its weight" {
  var survey = Survey.new(graph_of("A-B"))
  survey.time("A B A", 21, 2)
  survey.time("A B A B", 30, 1)
  expect survey.offer("A B", 12, 1) == "m1 - 3*m2 should be within 4 of 0, but is -6"
}

test "exact totals contradict each other as before, and can contradict inexact ones" {
  var survey = Survey.new(graph_of("A-B B-C"))
  survey.time("A B", 10, 0)
  expect survey.offer("A B", 11, 0) == "m0 - m1 should be 0, but is -1"
  expect survey.offer("A B", 13, 2) == "m0 - m1 should be within 2 of 0, but is -3"
  survey.time("B C", 5, 1)
  expect survey.offer("A B C", 17) == "m0 + m1 - m2 should be within 1 of 0, but is -2"
}

test "a list keeps each measurement's tolerance, and is refused at its first contradiction" {
  graph = graph_of("A-B")
  measurements = [(10, 2), (12, 1), (8, 1)].map(((total, tolerance)) => {
    Measurement { route: route_of(graph, "A B"), total, tolerance }
  })

  expect Survey.of(graph, measurements[..2]).measurements == measurements[..2]
  expect Survey.of(graph, measurements) fails Contradiction(found)
    and found.measurements() == [1, 2]
    and found.allowance.to_int() == 2
}

test "a negative tolerance is the caller's mistake" {
  sim.allow_panics(1)
  tolerance = each(-1, Int.min_value())
  expect tasks.isolated(() => {
    var survey = Survey.new(graph_of("A-B"))
    _ = survey.offer("A B", 1, tolerance)
  }) fails _
}

// Totals near some true delays, which are often off by a little more than their tolerances.
fn random_measurements(graph: Graph, count: Size, edit rng: random.Rng) -> List<Measurement> {
  delays = graph.edges.map(_ => rng.below(20) - 5)
  widest = 1 + rng.below(6)
  List.filled_by(count, _ => {
    route = random_route(graph, edit rng)
    tolerance = rng.below(widest + 1)
    error = rng.below(2 * tolerance + 5) - tolerance - 2
    Measurement { route, total: route.edges.sum(edge => delays[edge]) + error, tolerance }
  })
}

// Returns the terms' weighted crossings of each edge, weighted totals and weighted tolerances.
fn sums(terms: [Term], readings: [Reading], edge_count: Size) -> (List<Int>, Int, Int) {
  var counts = List.filled(edge_count, 0), total = 0, allowance = 0
  for term in terms {
    (weight, named) = (small(term.weight), readings[term.measurement])
    for edge in named.edges { counts[edge] += weight }
    total += weight * named.total
    allowance += weight.abs() * named.tolerance
  }

  (counts, total, allowance)
}

fn small(number: Integer) -> Int {
  number.to_int() else panic("a small survey has small numbers")
}

test "just what has a solution is accepted, and a refused set has none to spare" (seed: Int) {
  var rng = random.new(seed)
  var survey = Survey.new(random_graph(edit rng))
  edge_count = survey.graph.edges.size
  for next in random_measurements(survey.graph, 7, edit rng) {
    offered = survey.measurements.map(reading) + [reading(next)]
    before = copy survey
    survey.record(next.route, next.total, next.tolerance) catch found {
      named = found.measurements().map(number => offered[number])
      expect model.corners(named, edge_count).is_empty()
      for i in 0..named.size {
        expect not model.corners(named[..i] + named[i + 1..], edge_count).is_empty()
      }

      expect sums(found.terms, offered, edge_count)
        == (List.filled(edge_count, 0), small(found.mismatch), small(found.allowance))
      expect survey == before
      continue
    }

    expect not model.corners(offered, edge_count).is_empty()
  }
}
