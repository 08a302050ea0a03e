import random
import sim
import tasks
import ./diagnosis { Diagnosis, Probe }
import ./endpoints { Endpoints }
import ./model
import ./samples { graph_of, random_graph, random_route, route_of }

fn Survey.time(edit self, route: Str, total: Int) { @record(route_of(@graph, route), total) }

fn Survey.routes(self) -> List<List<Size>> { @measurements.map(it => it.route.edges) }

fn shown(inference: Inference?) -> Text { inference.map(it => "{it}") else "open" }

test "an edge gets its value once the measurements pin it down" {
  var survey = Survey.new(graph_of("A-X B-X C-X"))
  survey.time("A X B", 4)
  survey.time("B X C", 6)
  expect survey.value(each(0..3)) is none

  survey.time("C X A", 5)
  expect shown(survey.value(0)) == "3/2 = (m0 - m1 + m2) / 2"
  expect shown(survey.value(2)) == "7/2 = (-m0 + m1 + m2) / 2"
}

test "a route can be predicted though none of its edges is known" {
  var survey = Survey.new(graph_of("A>X B>X X>C X>D"))
  survey.time("A X C", 10)
  survey.time("A X D", 14)
  expect survey.predict(route_of(survey.graph, "B X D")) is none

  survey.time("B X C", 7)
  expect shown(survey.predict(route_of(survey.graph, "B X D"))) == "11 = -m0 + m1 + m2"
  expect survey.value(each(0..4)) is none
}

test "a round trip counts a two-way edge twice, and one-way edges apart" {
  var survey = Survey.new(graph_of("A-B C>D D>C"))
  survey.time("A B A", 9)
  survey.time("C D C", 9)
  expect shown(survey.value(0)) == "9/2 = (m0) / 2"
  expect survey.value(1) is none
}

test "a value may be negative, and a total of 0 pins nothing more" {
  var survey = Survey.new(graph_of("A-B B-C C-D D-E"))
  survey.time("A B", 5)
  survey.time("A B C", 3)
  survey.time("C D E", 0)
  expect shown(survey.value(1)) == "-2 = -m0 + m1"
  expect survey.value(2) is none
}

test "the largest totals don't overflow" {
  var survey = Survey.new(graph_of("A-B B-C"))
  survey.time("A B", Int.min_value())
  survey.time("A B C", Int.max_value())
  expect shown(survey.value(1)) == "18446744073709551615 = -m0 + m1"
}

test "a contradiction names only the measurements at odds, and changes nothing" {
  var survey = Survey.new(graph_of("A-B B-C C-D"))
  survey.time("A B", 2)
  survey.time("C D", 9)
  survey.time("B A", 2)
  survey.time("B C", 3)
  expect survey.time("A B C", 6) fails Contradiction(found)
    and "{found}" == "m0 + m3 - m4 should be 0, but is -1"
  expect survey.measurements.size == 4

  wrong = Measurement { route: route_of(survey.graph, "D C"), total: 8 }
  expect Survey.of(survey.graph, survey.measurements + [wrong]) fails Contradiction(other)
    and other.measurements() == [1, 4]
  expect Survey.of(survey.graph, survey.measurements).measurements == survey.measurements
}

test "a route is predicted exactly when it's settled, and gets its true total" (seed: Int) {
  var rng = random.new(seed)
  var survey = Survey.new(random_graph(edit rng))
  edge_count = survey.graph.edges.size
  delays = List.filled_by(edge_count, _ => rng.below(100))
  for _ in 0..8 {
    route = random_route(survey.graph, edit rng)
    total = route.edges.sum(edge => delays[edge])
    is_settled = model.settles(survey.routes(), route.edges, edge_count)
    expect survey.predict(route)?.value == if is_settled { Fraction.of(total) } else { none }
    survey.record(route, total)

    for edge, delay in delays {
      is_pinned = model.settles(survey.routes(), [edge], edge_count)
      expect survey.value(edge)?.value == if is_pinned { Fraction.of(delay) } else { none }
    }
  }
}

test "what's accepted has a solution, and what's reported has none and none to spare" (seed: Int) {
  var rng = random.new(seed)
  var survey = Survey.new(random_graph(edit rng))
  edge_count = survey.graph.edges.size
  for _ in 0..10 {
    route = random_route(survey.graph, edit rng)
    total = rng.below(3)
    offered = survey.measurements.map(it => (it.route.edges, it.total)) + [(route.edges, total)]
    survey.record(route, total) catch found {
      named = found.measurements().map(number => offered[number])
      expect not model.is_solvable(named, edge_count)
      for i in 0..named.size {
        expect model.is_solvable(named[..i] + named[i + 1..], edge_count)
      }

      expect survey.measurements.size == offered.size - 1
      continue
    }

    expect model.is_solvable(offered, edge_count)
  }
}

test "runs are the finest pieces that are pinned down" {
  var survey = Survey.new(graph_of("A-B B-C C-D D-E E-F"))
  expect survey.runs().is_empty()
  survey.time("A B C D E F", 20)
  survey.time("C B A", 5)
  survey.time("D E", 4)
  expect survey.runs().map(run => "{run.route}: {run.inference}")
    == ["A > B > C: 5 = m1", "D > E: 4 = m2", "C > D > E > F: 15 = m0 - m1"]
}

test "a plan and its runs say which of two parallel edges they take" {
  var survey = Survey.new(graph_of("A-B A-B B-C"))
  endpoints = Endpoints.pairs([("A", "C")])
  permitted = each(
    Permitted.between(survey.graph, endpoints),
    Permitted.simple_paths_between(survey.graph, endpoints),
  )

  plan = survey.plan(permitted).map(route => "{route}")
  expect plan.sorted() == ["A > B (edge 0) > C", "A > B (edge 1) > C"]
  expect survey.suggest(permitted).map(route => "{route}") == plan[0]
  expect survey.blind_spots(permitted).never_pinned == [0, 1, 2]

  survey.record(survey.graph.route_along("A", [1, 2]), 9)
  survey.time("B C", 4)
  expect survey.runs().map(run => "{run.route}: {run.inference.value}")
    == ["A > B (edge 1): 5", "B > C: 4"]
}

test "plans and runs print for the survey's graph, whichever graph built the routes" {
  (single, double) = (graph_of("A-B B-C"), graph_of("A-B B-C A-B"))
  (builder, surveyed, expected) =
    each((single, double, "A > B (edge 0) > C"), (double, single, "A > B > C"))
  route = builder.route_along("A", [0, 1])
  var survey = Survey.new(surveyed)
  expect survey.plan(Permitted.only(surveyed, [route])).map(it => "{it}") == [expected]

  survey.record(route, 9)
  expect survey.runs().map(run => "{run.route}") == [expected]
}

// A scrambled shift almost never gives two positions the same running sum by chance, so this passes
// one that gives them all the same.
test "a stretch isn't taken as pinned just because a shift adds up to 0 along it" {
  var survey = Survey.new(graph_of("A-B B-C C-D D-E"))
  survey.time("A B C D E", 20)
  survey.time("B C D", 5)
  zeros = List.filled(4, Integer.from_int(0))
  expect pinned_stretches(survey.basis, [0, 1, 2, 3], zeros) == [(1, 3), (0, 4)]
}

fn either_way(edges: [Size]) -> List<Size> { min(copy edges, edges.reversed()) }

test "runs agree with trying every stretch" (seed: Int) {
  var rng = random.new(seed)
  var survey = Survey.new(random_graph(edit rng))
  edge_count = survey.graph.edges.size
  delays = List.filled_by(edge_count, _ => rng.below(100))
  for _ in 0..rng.below(6) {
    route = random_route(survey.graph, edit rng)
    survey.record(route, route.edges.sum(edge => delays[edge]))
  }

  var expected = Set<List<Size>>()
  for route in survey.routes() {
    for from in 0..route.size {
      for to in from + 1..=route.size {
        if not model.settles(survey.routes(), route[from..to], edge_count) { continue }
        expected.add(either_way(route[from..to]))
        break
      }
    }
  }

  runs = survey.runs()
  expect Set.of(runs.map(run => either_way(run.route.edges))) == expected
  expect runs.size == expected.size
  for run in runs {
    expect survey.graph.has_route(run.route)
    expect run.inference.value == Fraction.of(run.route.edges.sum(edge => delays[edge]))
  }
}

test "the shortest route that adds information is suggested, until none is left" {
  var survey = Survey.new(graph_of("A-B B-C C-D"))
  routes = ["A B C D", "A B C", "C D", "B A"].map(text => route_of(survey.graph, text))
  permitted = Permitted.only(survey.graph, routes)
  survey.time("A B", 1)
  expect survey.plan(permitted).map(route => "{route}") == ["C > D", "A > B > C"]
  expect survey.suggest(permitted) == routes[2]

  survey.time("B C D", 5)
  survey.time("C D", 2)
  expect survey.suggest(permitted) is none and survey.plan(permitted).is_empty()
  expect survey.suggest(Permitted.only(survey.graph, [])) is none
  expect not permitted.is_for(graph_of("A-B B-C C-D D-A"))
}

test "suggestions follow the plan, and each settles something new" (seed: Int) {
  var rng = random.new(seed)
  var survey = Survey.new(random_graph(edit rng))
  edge_count = survey.graph.edges.size
  for _ in 0..rng.below(4) { survey.record(random_route(survey.graph, edit rng), 0) }
  routes = List.filled_by(rng.below(10), _ => random_route(survey.graph, edit rng))
  permitted = Permitted.only(survey.graph, routes)

  for planned in survey.plan(permitted) {
    useful = routes.filter(route => not model.settles(survey.routes(), route.edges, edge_count))
    expect survey.suggest(permitted) == planned
    expect useful.has(planned) and useful.all(route => route.edges.size >= planned.edges.size)
    survey.record(planned, rng.below(100))
  }

  expect survey.suggest(permitted) is none
  expect routes.all(route => model.settles(survey.routes(), route.edges, edge_count))
}

test "a combination adds up to its route, edge by edge" (seed: Int) {
  var rng = random.new(seed)
  var survey = Survey.new(random_graph(edit rng))
  for _ in 0..8 { survey.record(random_route(survey.graph, edit rng), 0) }
  route = random_route(survey.graph, edit rng)
  inference = survey.predict(route) else return

  for edge in 0..survey.graph.edges.size {
    var sum = Integer.from_int(0)
    for term in inference.terms {
      times = survey.measurements[term.measurement].route.edges.count(it => it == edge)
      sum = sum.add(term.weight.mul_int(times))
    }

    expect sum == inference.divisor.mul_int(route.edges.count(it => it == edge))
  }
}

type Call =
  | record
  | predict
  | value
  | predict_range
  | range
  | suggest
  | plan
  | blind_spots
  | only
  | diagnose

// Makes a call on the graph A-B B-C, with arguments that were made for `other`.
fn panics(call: Call, other: Graph) -> Bool {
  graph = graph_of("A-B B-C")
  last = other.edges.size - 1
  route = other.route_along(other.edges[last].from, [last])
  permitted = Permitted.only(other, [route])
  sim.allow_panics(1)
  tasks.isolated(() => {
    var survey = Survey.new(graph)
    match call {
      :record => survey.record(route, 1) catch _ {}
      :predict => _ = survey.predict(route)
      :value => _ = survey.value(last)
      :predict_range => _ = survey.predict_range(route)
      :range => _ = survey.range(last)
      :suggest => _ = survey.suggest(permitted)
      :plan => _ = survey.plan(permitted)
      :blind_spots => _ = survey.blind_spots(permitted)
      :only => _ = Permitted.only(graph, [route])
      :diagnose => _ = Diagnosis.of(graph, [Probe { route, passed: true }]) catch _ { return }
    }
  }) catch _ {
    return true
  }

  false
}

test "what was made for another graph is refused" {
  call = each(Call.all)
  expect not panics(call, graph_of("A-B B-C"))
  expect panics(call, graph_of("A-B B-C C-D"))

  // Here the edges' numbers all fit, so nothing else would notice.
  expect panics(call, graph_of("A-B B-D")) == (call != :value and call != :range)
}

test "a value uses the first measurements that settle it, whichever way they're recorded" {
  graph = graph_of("A-B B-C")
  var forward = Survey.new(graph), backward = Survey.new(graph)
  figures = [("A B", 1), ("A B C", 3), ("B C", 2)]
  for (route, total) in figures { forward.time(route, total) }
  for (route, total) in reverse figures { backward.time(route, total) }
  expect shown(forward.value(0)) == "1 = m0" and shown(forward.value(1)) == "2 = -m0 + m1"
  expect shown(backward.value(0)) == "1 = -m0 + m1" and shown(backward.value(1)) == "2 = m0"
  expect backward.time("A B", 2) fails Contradiction(found)
    and "{found}" == "-m0 + m1 - m3 should be 0, but is -1"
}
