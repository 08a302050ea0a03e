// Large networks and routes for the scripts, and a limit on how long a step may take.

import pathtotals { Edge, Fraction, Graph, Measurement, Permitted, Range, Route, Survey }
import random

// NOTES.md promises this for each of the steps that the scripts time.
const time_limit = 10s

pub type TooSlow { step: Text }

TooSlow is Shown {
  fn text(self) -> Text { "{@step} took over {time_limit}" }
}

// Prints how long a step took, and fails if that's too long.
pub fn check_time(start: MonotonicTime, step: Str) {
  taken = Clock.monotonic() - start
  Console.print("{taken.ms().with_commas().pad_start(8)} ms  {step}")
  if taken > time_limit { fail TooSlow { step } }
}

// A random tree, and more links at random.
pub fn backbone(node_count: Size, link_count: Size, edit rng: random.Rng) -> Graph {
  var links = Set<(Int, Int)>()
  for node in 1..node_count { links.add((rng.below(node), node)) }
  while links.size < link_count {
    (a, b) = (rng.below(node_count), rng.below(node_count))
    if a < b { links.add((a, b)) }
  }

  Graph.new(links.keys().map(((a, b)) => Edge.two_way("n{a}", "n{b}")))
}

pub fn random_node(graph: Graph, edit rng: random.Rng) -> Text { "n{rng.below(graph.nodes.size)}" }

pub fn random_pairs(graph: Graph, count: Size, edit rng: random.Rng) -> Permitted {
  pairs = List.filled_by(count, _ => (random_node(graph, edit rng), random_node(graph, edit rng)))
  Permitted.between(graph, :pairs(pairs))
}

pub fn round_trips(graph: Graph, count: Size, edit rng: random.Rng) -> Permitted {
  nodes = List.filled_by(count, _ => random_node(graph, edit rng))
  Permitted.between(graph, :pairs(nodes.map(node => (node, node))))
}

// A fat tree with `width` racks in each pod, and one shortest route for each pair of racks.
pub fn fat_tree(rack_count: Size, width: Size, edit rng: random.Rng) -> (Graph, List<Route>) {
  var edges = List<Edge>(), routes = List<Route>()
  for rack in 0..rack_count {
    for i in 0..width {
      edges.push(Edge.two_way("r{rack}", "s{rack / width}_{i}"))
      edges.push(Edge.two_way("s{rack / width}_{rack % width}", "c{rack % width}_{i}"))
    }
  }

  graph = Graph.new(edges)
  for b in 0..rack_count {
    for a in 0..b {
      (i, j) = (rng.below(width), rng.below(width))
      across: List<Text> = if a / width == b / width {
        []
      } else {
        ["c{i}_{j}", "s{b / width}_{i}"]
      }

      routes.push(graph.route(["r{a}", "s{a / width}_{i}"] + across + ["r{b}"]))
    }
  }

  (graph, routes)
}

pub fn line(edge_count: Size) -> Graph {
  Graph.new(List.filled_by(edge_count, i => Edge.two_way("n{i}", "n{i + 1}")))
}

// The route along a line from one node to a later one.
pub fn stretch(graph: Graph, from: Size, to: Size) -> Route {
  graph.route_along("n{from}", List.filled_by(to - from, i => Size(from + i)))
}

pub type Sequence = in_order | backwards | shuffled

pub fn arranged(routes: [Route], sequence: Sequence, edit rng: random.Rng) -> List<Route> {
  var result = copy routes
  match sequence {
    :in_order => {}
    :backwards => result.reverse()
    :shuffled => rng.shuffle(edit result)
  }

  result
}

// An edge's true value is its number.
pub fn true_total(route: Route) -> Int { route.edges.sum() }

// Each total is off by up to the tolerance.
pub fn measured(routes: [Route], tolerance: Size, edit rng: random.Rng) -> List<Measurement> {
  routes.map(route => {
    error = rng.below(2 * tolerance + 1) - tolerance
    Measurement { route, total: true_total(route) + error, tolerance }
  })
}

// Returns the edges that have a value, each of which must be the true one.
pub fn edges_with_values(survey: Survey) -> List<Int> {
  List.filled_by(survey.graph.edges.size, edge => edge).filter(edge => {
    inference = survey.value(edge) else return false
    if inference.value != Fraction.of(edge) { panic("an edge has the wrong value") }
    true
  })
}

// Returns the edges that have no range. Each of the others must have one that holds the truth.
pub fn edges_without_ranges(survey: Survey) -> List<Size> {
  List.filled_by(survey.graph.edges.size, edge => Size(edge)).filter(edge => {
    check_holds(survey.range(edge) else return true, edge)
    false
  })
}

pub fn check_holds(range: Range, truth: Int) {
  if range.low.value.compare(Fraction.of(truth)) > 0
      or range.high.value.compare(Fraction.of(truth)) < 0 {
    panic("a range leaves out the truth")
  }
}

// Records these routes exactly, and then corrects the last to the total that it has.
pub fn record_and_correct(graph: Graph, routes: [Route], name: Str) -> Survey {
  var start = Clock.monotonic(), survey = Survey.new(graph)
  for route in routes { survey.record(route, true_total(route)) }
  check_time(start, "{name}: recording {routes.size} routes")

  start = Clock.monotonic()
  survey.correct(routes.size - 1, true_total(routes[routes.size - 1]))
  check_time(start, "{name}: a correction")
  survey
}
