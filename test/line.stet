// Times ranges along a line of 10,000 edges, where each edge and the whole line have been measured.
// The argument is a seed.

import pathtotals { Graph, Route, Survey }
import random
import ./support/networks {
  Sequence, arranged, check_holds, check_time, line, measured, stretch, true_total,
}

fn time_even_line() {
  graph = line(10_000)
  var survey = Survey.new(graph)
  for edge in 0..10_000 { survey.record(stretch(graph, edge, edge + 1), 100, 10) }
  survey.record(stretch(graph, 0, 10_000), 1_000_000, 10)
  for (length, expected) in [
    (5_000, "450000 to 550000"),
    (6_000, "559990 to 640010"),
    (9_999, "999880 to 999920"),
  ] {
    start = Clock.monotonic()
    range = survey.predict_range(stretch(graph, 0, length))
    check_time(start, "line: the range of its first {length} edges")
    if range.map(it => "{it}") != expected { panic("a range is wrong") }
  }
}

// Measures each edge and the whole line once or more, and some long stretches, in any sequence.
fn time_drawn_line(sequence: Sequence, edit rng: random.Rng) {
  graph = line(10_000)
  round =
    List.filled_by(10_000, edge => stretch(graph, edge, edge + 1)) + [stretch(graph, 0, 10_000)]
  var routes = List.filled_by(1 + rng.below(3), _ => round).flat_map(it => it)
  for _ in 0..rng.below(6) { routes.push(random_stretch(graph, edit rng)) }
  measurements = arranged(routes, sequence, edit rng)
    .flat_map(route => { measured([route], 1 + rng.below(50), edit rng) })

  name = "line with {routes.size} routes, {sequence.name}"
  var start = Clock.monotonic(), survey = Survey.of(graph, measurements)
  check_time(start, "{name}: recording")
  for _ in 0..3 {
    route = random_stretch(graph, edit rng)
    start = Clock.monotonic()
    range = survey.predict_range(route) else panic("every edge was measured")
    check_time(start, "{name}: the range of {route.edges.size} edges")
    check_holds(range, true_total(route))

    // Recording a total at the very end of the range takes the same search.
    var extended = copy survey
    start = Clock.monotonic()
    end = range.high.value.to_int() else panic("a line's ranges have whole ends")
    extended.record(route, end + 1, 1)
    check_time(start, "{name}: a total at its end")
  }
}

fn random_stretch(graph: Graph, edit rng: random.Rng) -> Route {
  (a, b) = (rng.below(graph.edges.size), rng.below(graph.edges.size))
  stretch(graph, min(a, b), max(a, b) + 1)
}

fn main() {
  var rng = random.new(Env.args().first()?.to_int() else 1)
  for sequence in Sequence.all { time_drawn_line(sequence, edit rng) }
  time_even_line()
}
