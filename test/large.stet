// Times each call on large networks, and checks the answers against the delays that were planted.
// The argument is roughly the number of edges. The backbone always has the same size.

import pathtotals { Diagnosis, Edge, Fraction, Graph, Measurement, Permitted, Probe, Route, Survey }
import random
import ./support/networks { backbone, check_holds }

data Network { name: Text, edges: List<Edge>, endpoints: List<Text> }

// Streets in a square, with an endpoint at about one crossing in fifty.
fn grid(edge_count: Size, edit rng: random.Rng) -> Network {
  side = (edge_count / 2).isqrt() + 1
  var edges = List<Edge>()
  for node in 0..side * side {
    if node % side > 0 { edges.push(Edge.two_way("n{node - 1}", "n{node}")) }
    if node >= side { edges.push(Edge.two_way("n{node - side}", "n{node}")) }
  }

  Network { name: "grid", edges, endpoints: some_nodes(side * side, edit rng) }
}

// Each new node joins two earlier ones, and favors those that are busy already, as routers do.
fn mesh(edge_count: Size, is_two_way: Bool, edit rng: random.Rng) -> Network {
  var edges: List<Edge> = [Edge.two_way("n0", "n1")]
  node_count = edge_count / 2 + 2
  for node in 2..node_count {
    for is_outward in [true, false] {
      near = edges[rng.below(edges.size)]
      other = if rng.chance(0.5) { near.from } else { near.to }
      (from, to) = if is_outward { ("n{node}", Text(other)) } else { (Text(other), "n{node}") }
      edges.push(Edge { from, to, is_two_way })
    }
  }

  name = if is_two_way { "mesh" } else { "one-way mesh" }
  Network { name, edges, endpoints: some_nodes(node_count, edit rng) }
}

// Enters each link as two one-way edges, and has an endpoint for every 25 of those.
fn paired(network: Network, edit rng: random.Rng) -> Network {
  var edges = List<Edge>()
  for link in network.edges {
    edges.push(Edge.one_way(link.from, link.to))
    edges.push(Edge.one_way(link.to, link.from))
  }

  var endpoints = Graph.new(network.edges).nodes.keys()
  rng.shuffle(edit endpoints)
  endpoints.truncate(max(edges.size / 25, 2))
  Network { name: "paired {network.name}", edges, endpoints }
}

fn line(edge_count: Size) -> Network {
  edges = List.filled_by(edge_count, i => Edge.two_way("n{i}", "n{i + 1}"))
  Network { name: "line", edges, endpoints: ["n0", "n{edge_count / 3}", "n{edge_count}"] }
}

fn star(edge_count: Size) -> Network {
  leaves = List.filled_by(edge_count, i => "n{i}")
  Network { name: "star", edges: leaves.map(leaf => Edge.two_way("hub", leaf)), endpoints: leaves }
}

fn some_nodes(node_count: Size, edit rng: random.Rng) -> List<Text> {
  List.filled_by(node_count / 50 + 3, _ => "n{rng.below(node_count)}")
}

fn lap(edit start: MonotonicTime, what: Str) {
  now = Clock.monotonic()
  Console.print("{(now - start).ms().with_commas().pad_start(8)} ms  {what}")
  start = now
}

fn run(network: Network, edit rng: random.Rng) {
  Console.print("{network.name}: {network.edges.size} edges, {network.endpoints.size} endpoints")
  graph = Graph.new(network.edges)
  delays = graph.edges.map(_ => rng.below(1_000_000))
  var start = Clock.monotonic()

  ends = network.endpoints
  _ = Permitted.between(graph, :pairs(ends.map(end => (end, ends[0]))))
  lap(edit start, "Permitted.between, from every endpoint to one")
  pair_count = min(ends.size - 1, 50)
  _ = Permitted.between(graph, :pairs(List.filled_by(pair_count, i => (ends[i], ends[i + 1]))))
  lap(edit start, "Permitted.between, for {pair_count} unrelated pairs")

  permitted = Permitted.between(graph, :any_two(ends))
  lap(edit start, "Permitted.between")
  plan = Survey.new(graph).plan(permitted)
  lap(edit start, "plan: {plan.size} routes")

  measurements = plan.map(route => Measurement { route, total: total_of(route, delays) })
  var survey = Survey.of(graph, measurements)
  lap(edit start, "Survey.of")
  spoil_and_correct(edit survey, 0, edit start)
  if survey.suggest(permitted) is not none { panic("the plan left something to learn") }
  lap(edit start, "suggest")

  var pinned = 0
  for edge, delay in delays {
    inference = survey.value(edge) else continue
    if inference.value != Fraction.of(delay) { panic("an edge has the wrong value") }
    pinned += 1
  }

  lap(edit start, "value: {pinned} edges pinned")
  runs = survey.runs()
  lap(edit start, "runs: {runs.size}")
  spots = survey.blind_spots(permitted)
  if spots.never_pinned.size + pinned != delays.size { panic("an edge is unaccounted for") }
  lap(edit start, "blind_spots: {spots.inseparable.size} groups")

  diagnosis =
    Diagnosis.of(graph, plan.map(route => Probe { route, passed: not route.edges.has(0) }))
  if diagnosis.cleared.has(0) { panic("the faulty edge was cleared") }
  lap(edit start, "Diagnosis.of")

  var errors = random.new(2)
  var noisy = Survey.of(graph, with_noise(plan + plan + plan, delays, :even, edit errors))
  lap(edit start, "Survey.of, three times over with noise")
  spoil_and_correct(edit noisy, 0, edit start)
  for edge, delay in delays {
    range = noisy.range(edge)
    if (range is none) != (survey.value(edge) is none) {
      panic("the plan gives the same edges ranges")
    }

    if range is some(found) { check_holds(found, delay) }
  }

  lap(edit start, "range, of every edge")
  stretches = noisy.stretches()
  for stretch in stretches { check_holds(stretch.range, total_of(stretch.route, delays)) }
  lap(edit start, "stretches: {stretches.size}")
}

// Makes a measurement wrong, with a tolerance that lets it be, and then puts it right again.
fn spoil_and_correct(edit survey: Survey, number: Size, edit start: MonotonicTime) {
  right = copy survey.measurements[number]
  survey.correct(number, right.total + 5_000, right.tolerance + 5_000)
  lap(edit start, "correct m{number}, to a wide tolerance")
  survey.correct(number, right.total, right.tolerance)
  lap(edit start, "correct m{number}, back again")
}

const tolerance = 100

// Errors are spread evenly within the tolerance, or are all at its ends, so that many limits meet.
type Noise = even | extreme

fn total_of(route: Route, delays: [Int]) -> Int { route.edges.sum(edge => delays[edge]) }

fn with_noise(
  routes: [Route],
  delays: [Int],
  noise: Noise,
  edit rng: random.Rng,
) -> List<Measurement> {
  routes.map(route => {
    error = match noise {
      :even => rng.below(2 * tolerance + 1) - tolerance
      :extreme => if rng.chance(0.5) { tolerance } else { -tolerance }
    }

    Measurement { route, total: total_of(route, delays) + error, tolerance }
  })
}

// A shortest route between each two of these nodes.
fn shortest_routes(graph: Graph, ends: [Text]) -> List<Route> {
  var routes = List<Route>()
  for i, start in ends {
    var ways = Map<Text, List<Size>>.of_pairs([(start, [])]), done = 0
    while done < ways.size {
      (node, way) = (copy ways.key_at(done), copy ways.value_at(done))
      for number, edge in graph.edges {
        next = if edge.from == node {
          edge.to
        } else if edge.to == node {
          edge.from
        } else {
          continue
        }

        if not ways.has(next) { ways[next] = way + [number] }
      }

      done += 1
    }

    for end in ends[i + 1..] { routes.push(graph.route_along(start, ways[end])) }
  }

  routes
}

// The first total is far off, so good ones are refused until it's corrected.
fn run_wrong_start(graph: Graph, measurements: [Measurement], delays: [Int]) {
  var start = Clock.monotonic(), survey = Survey.new(graph), refused = List<Measurement>()
  for number, next in measurements {
    error = if number == 0 { 5_000 } else { 0 }
    survey.record(next.route, next.total + error, next.tolerance) catch _ { refused.push(next) }
  }

  lap(edit start, "record, after a wrong total: {refused.size} refused")
  survey.correct(0, measurements[0].total)
  lap(edit start, "correct that total")
  for next in refused { survey.record(next.route, next.total, next.tolerance) }
  lap(edit start, "record those again")
  route = measurements[0].route
  check_holds(survey.predict_range(route) else panic("it was measured"), total_of(route, delays))
}

// Measures far more routes than it takes to settle them, so that each range depends on many.
fn run_backbone(node_count: Size, noise: Noise, is_shuffled: Bool, edit rng: random.Rng) {
  graph = backbone(node_count, node_count - 1 + node_count / 2, edit rng)
  delays = graph.edges.map(_ => rng.below(1_000_000))
  var nodes = graph.nodes.keys()
  rng.shuffle(edit nodes)
  var routes = shortest_routes(graph, nodes[..node_count / 4])
  if is_shuffled { rng.shuffle(edit routes) }
  order = if is_shuffled { "shuffled" } else { "in order" }
  Console.print("backbone: {graph.edges.size} edges, {routes.size} routes {order}, {noise} noise")
  measurements = with_noise(routes, delays, noise, edit rng)
  run_wrong_start(graph, measurements, delays)
  var start = Clock.monotonic()

  var survey = Survey.of(graph, measurements)
  lap(edit start, "Survey.of")
  spoil_and_correct(edit survey, 0, edit start)
  spoil_and_correct(edit survey, routes.size - 1, edit start)
  var slowest = 0ms
  for route in routes[..20] {
    began = Clock.monotonic()
    check_holds(survey.predict_range(route) else panic("it was measured"), total_of(route, delays))
    slowest = max(slowest, Clock.monotonic() - began)
  }

  lap(edit start, "predict_range, of 20 routes, the slowest in {slowest.ms()} ms")
  wrong = total_of(routes[0], delays) + 4 * tolerance + 1
  survey.record(routes[0], wrong, tolerance) catch found {
    lap(edit start, "record, refused with {found.terms.size} measurements")
    return
  }

  panic("a wrong total was accepted")
}

fn main() -> u8 {
  edge_count = Env.args().first()?.to_int() else 1_000
  if edge_count < 3 {
    Log.line("usage: large [EDGES], with at least 3 edges")
    return 2
  }

  var rng = random.new(1)
  run(line(edge_count), edit rng)
  run(star(edge_count), edit rng)
  run(mesh(edge_count, true, edit rng), edit rng)
  run(mesh(edge_count, false, edit rng), edit rng)
  run(grid(edge_count, edit rng), edit rng)
  link_count = edge_count.ceil_div(2)
  for links in [mesh(link_count, true, edit rng), grid(link_count, edit rng)] {
    run(paired(links, edit rng), edit rng)
  }

  for noise in Noise.all {
    for is_shuffled in [false, true] { run_backbone(200, noise, is_shuffled, edit rng) }
  }

  0
}
