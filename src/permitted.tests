import random
import tasks
import ./all_routes { enumerate, has_no_u_turn, joins, without_u_turns }
import ./model
import ./samples {
  graph_of, random_bundles, random_endpoints, random_graph, random_pairs, route_of,
}

fn listed(permitted: Permitted) -> List<Text> { permitted.routes.map(route => "{route}") }

// The kept routes are independent, and those up to each length settle all the others up to it.
fn expect_stands_for(permitted: Permitted, routes: [Route]) {
  edge_count = permitted.edges.size
  expect model.rank_of(permitted.routes.map(it => it.edges), edge_count) == permitted.routes.size
  expect permitted.routes.map(it => it.edges.size).is_sorted()
  for length in Set.of(routes.map(route => route.edges.size)) {
    kept = permitted.routes.filter(it => it.edges.size <= length).map(it => it.edges)
    others = routes.filter(it => it.edges.size == length).map(it => it.edges)
    rows = Set.of((kept + others).map(edges => model.counts(edges, edge_count)))
    expect model.rank(rows.keys()) == kept.size
  }
}

test "routes join different endpoints, and follow one-way edges" {
  graph = graph_of("A-X B>X X>C X-D")
  expect listed(Permitted.between(graph, :any_two(["A", "B", "C"]))).sorted()
    == ["A > X > C", "B > X > A", "B > X > C"]
  expect listed(Permitted.between(graph, :pairs([("B", "D"), ("C", "A")]))) == ["B > X > D"]
  expect listed(Permitted.between(graph, :any_two(["A", "A"]))).is_empty()
  expect Permitted.between(graph, :any_two(["A", "Z"])) fails :unknown_node("Z")
  expect Permitted.between(graph, :pairs([("A", "Z")])) fails :unknown_node("Z")
}

test "a route may go round a cycle, and back to its start if that pair is listed" {
  graph = graph_of("A-X X-B X>Y Y>Z Z>X")
  expect listed(Permitted.between(graph, :pairs([("A", "B")])))
    == ["A > X > B", "A > X > Y > Z > X > B"]
  expect listed(Permitted.between(graph, :pairs([("A", "A")])))
    == ["A > X > Y > Z > X > A", "A > X > Y > Z > X > Y > Z > X > A"]
}

test "a route may go round a loop, once or more" {
  graph = graph_of("A-X X-B X-X")
  expect listed(Permitted.between(graph, :pairs([("A", "B")]))) == ["A > X > B", "A > X > X > B"]
  expect listed(Permitted.between(graph, :pairs([("A", "A")])))
    == ["A > X > X > A", "A > X > X > X > A"]
}

test "a route never turns straight back, however the link was entered" {
  graph = graph_of("A-X X-B " + each("X-Y", "X>Y Y>X", "X-Y X-Y", "X-Y Y>X", "X-Y X>Y"))
  expect listed(Permitted.between(graph, :pairs([("A", "B")]))) == ["A > X > B"]
  expect listed(Permitted.between(graph, :pairs([("A", "A"), ("X", "X")]))).is_empty()
}

test "a busy node's turns are all accounted for" {
  spokes = List.filled_by(12, i => "n{i}")
  graph = graph_of(spokes.map(spoke => "hub-{spoke}").join(" "))
  permitted = Permitted.between(graph, :any_two(spokes))
  expect permitted.routes.size == 12 and permitted.routes.all(route => route.edges.size == 2)
}

test "the kept routes are permitted, and stand for all that make no U-turn" (seed: Int) {
  var rng = random.new(seed)
  graph = random_graph(edit rng)
  endpoints = random_endpoints(graph, edit rng)
  permitted = Permitted.between(graph, endpoints)
  for route in permitted.routes {
    expect graph.has_route(route) and joins(endpoints, route) and has_no_u_turn(route)
  }

  routes = enumerate(graph, 150, has_no_u_turn).filter(route => joins(endpoints, route))
  expect_stands_for(permitted, routes)
  expect_stands_for(permitted, without_u_turns(graph, endpoints))
}

test "pairs that are searched together keep the routes of each, and no others" (seed: Int) {
  var rng = random.new(seed)
  graph = random_graph(edit rng)
  endpoints = Endpoints.pairs(random_pairs(graph, rng.below(20), edit rng))
  permitted = Permitted.between(graph, endpoints)
  expect permitted.routes.all(route => joins(endpoints, route) and has_no_u_turn(route))
  expect_stands_for(permitted, without_u_turns(graph, endpoints))
}

test "a search that takes several passes loses no route, and keeps the shortest" (seed: Int) {
  var rng = random.new(seed)
  graph = random_graph(edit rng)
  endpoints = Endpoints.pairs(random_pairs(graph, rng.below(8), edit rng))
  routes = search_in_passes(graph, endpoints.groups(graph), 1 + rng.below(2))
  expect routes.all(route => joins(endpoints, route) and has_no_u_turn(route))
  expect_stands_for(Permitted { routes, edges: graph.edges }, without_u_turns(graph, endpoints))
}

// The search skips most turns at a node with over three ways in or out, which few small graphs
// have.
test "the kept routes stand for all the turns at a busy node" (seed: Int) {
  var rng = random.new(seed)
  spokes = List.filled_by(4 + rng.below(3), i => "n{i}")
  var edges = List<Edge>()
  for spoke in spokes {
    (from, to) = if rng.chance(0.5) { ("hub", spoke[..]) } else { (spoke[..], "hub") }
    edges.push(Edge { from, to, is_two_way: rng.chance(0.7) })
  }

  // Each spoke has a tail of its own length, and some tails lead from the start or to the end.
  for spoke in spokes {
    for end in ["start", "end"] {
      if rng.chance(0.4) { continue }
      middle = List.filled_by(rng.below(3), i => "{spoke}{end}{i}")
      var nodes = [copy spoke] + middle + [Text(end)]
      if end == "start" { nodes.reverse() }
      for i in 1..nodes.size { edges.push(Edge.one_way(nodes[i - 1], nodes[i])) }
    }
  }

  graph = Graph.new(edges)
  if not graph.nodes.has("start") or not graph.nodes.has("end") { return }
  endpoints = Endpoints.pairs([("start", "end")])
  expect_stands_for(Permitted.between(graph, endpoints), without_u_turns(graph, endpoints))
}

test "parallel edges into a node don't hide a later way in that can turn back along them" {
  // Only B's third way in, which is its loop, may go on to A.
  graph = graph_of("A>A A>B A>B B>A B>B")
  endpoints = Endpoints.pairs([("A", "B")])
  permitted = Permitted.between(graph, endpoints)
  expect permitted.routes.last()?.nodes == ["A", "B", "B", "A", "A", "B"]
  expect_stands_for(permitted, without_u_turns(graph, endpoints))
}

test "parallel edges at a busy node don't crowd out its other turns" {
  // X's four shortest ways in are from P, and so are its four shortest ways out.
  graph = graph_of("A>P P>B P>X P>X P>X P>X X>P X>P X>P X>P A>Q Q>R R>X X>S S>T T>B")
  endpoints = Endpoints.pairs([("A", "B")])
  permitted = Permitted.between(graph, endpoints)
  expect permitted.routes.map(route => route.edges.size) == [2, 5, 5, 5, 5, 5, 5, 5, 5, 6]
  expect_stands_for(permitted, without_u_turns(graph, endpoints))
}

test "the kept routes stand for all the turns among many parallel edges" (seed: Int) {
  var rng = random.new(seed)
  graph = random_bundles(edit rng)
  endpoints = random_endpoints(graph, edit rng)
  permitted = Permitted.between(graph, endpoints)
  expect permitted.routes.all(route => joins(endpoints, route) and has_no_u_turn(route))
  expect_stands_for(permitted, without_u_turns(graph, endpoints))
}

// Trying every turn at X would take 100 million candidates.
test "thousands of parallel edges at one node fit in little memory" {
  graph =
    Graph.new(List.filled_by(20_000, i => Edge.two_way("X", if i % 2 == 0 { "A" } else { "B" })))
  expect between_within(50_000_000, graph, [("A", "B")]).routes.size == 19_999
}

// Fails if finding the routes takes more than this many bytes.
fn between_within(memory: Size, graph: Graph, pairs: List<(Text, Text)>) -> Permitted {
  tasks.isolated(limits: tasks.Limits { memory }, () => Permitted.between(graph, :pairs(pairs)))
}

test "a thousand senders to one collector fit in little memory" {
  graph = Graph.new(List.filled_by(1_001, i => Edge.two_way("hub", "n{i}")))
  pairs = List.filled_by(1_000, i => ("n{i + 1}", Text("n0")))
  expect between_within(20_000_000, graph, pairs).routes.size == 1_000
}

test "short routes take memory in proportion to the graph, whatever pairs are listed" (seed: Int) {
  var rng = random.new(seed)
  graph = Graph.new(List.filled_by(200, i => Edge.two_way("n{rng.below(i + 1)}", "n{i + 1}")))
  pairs = random_pairs(graph, rng.below(400), edit rng)
  permitted = between_within(12_000 * graph.edges.size, graph, pairs)
  expect permitted.routes.is_empty() == pairs.all(((from, to)) => from == to)
}

// A search of the whole graph for each sender would run past the test's limit.
test "many senders to one collector cost no more than the other way round" {
  graph = Graph.new(List.filled_by(30_001, i => Edge.two_way("hub", "n{i}")))
  inward = List.filled_by(30_000, i => ("n{i + 1}", Text("n0")))
  outward = inward.map(((from, to)) => (to, from))
  pairs = each(outward, inward, inward + outward)
  expect Permitted.between(graph, :pairs(pairs)).routes.size == 30_000
}

test "a simple path leaves a cycle alone, unless it starts and ends on it" {
  graph = graph_of("A-X X-B X>Y Y>X")
  expect listed(Permitted.simple_paths_between(graph, :any_two(["A", "B"]))) == ["A > X > B"]
  expect listed(Permitted.simple_paths_between(graph, :pairs([("X", "X")]))) == ["X > Y > X"]
  expect Permitted.simple_paths_between(graph, :any_two(["Z"])) fails RouteError.unknown_node("Z")
}

test "a search for simple paths that's cut short fails, and gives no partial answer" {
  graph = graph_of("A-B A-C A-D B-C B-D C-D")
  expect Permitted.simple_paths_between(graph, :any_two(["A", "B"]), 20) fails TooManyPaths {
    max_steps: 20,
  }

  expect Permitted.simple_paths_between(graph, :any_two(["A", "B"]), 200).routes.size == 5
}

test "arcs that complete no route count as steps too" {
  // Z can't be reached, so the search finds nothing. It tries 3 arcs at the end of each of 16
  // paths.
  graph = graph_of("A-B A-C A-D B-C B-D C-D Z>A")
  endpoints = Endpoints.pairs([("A", "Z")])
  expect Permitted.simple_paths_between(graph, endpoints, 47) fails TooManyPaths { max_steps: 47 }
  expect Permitted.simple_paths_between(graph, endpoints, 48).routes.is_empty()
}

test "each edge of a path that's found counts as a step" {
  graph = graph_of("A>B B>C C>D")
  endpoints = Endpoints.pairs([("A", "D")])
  expect Permitted.simple_paths_between(graph, endpoints, 5) fails TooManyPaths { max_steps: 5 }
  expect Permitted.simple_paths_between(graph, endpoints, 6).routes.size == 1
}

// Work that grew with the square of the number of endpoints would run past the test's limit.
test "many endpoints cost little more than their steps" {
  graph = Graph.new(List.filled_by(10_000, i => Edge.two_way("a{i}", "b{i}")))
  endpoints = Endpoints.any_two(graph.nodes.keys())
  expect Permitted.simple_paths_between(graph, endpoints, 60_000).routes.size == 10_000
  expect Permitted.simple_paths_between(graph, endpoints).routes.size == 10_000
}

test "the kept simple paths are permitted, and stand for all the others" (seed: Int) {
  var rng = random.new(seed)
  graph = random_graph(edit rng)
  endpoints = random_endpoints(graph, edit rng)
  permitted = Permitted.simple_paths_between(graph, endpoints)
  routes = all_routes.simple_paths(graph, endpoints)
  expect permitted.routes.all(route => routes.has(route))
  expect_stands_for(permitted, routes)
}

test "permitted routes are only for a graph with the same edges, in the same order" {
  permitted = Permitted.between(graph_of("A-B B-C"), :any_two(["A", "C"]))
  expect permitted.is_for(graph_of("A-B B-C"))
  expect not permitted.is_for(graph_of(each("A-B B-D", "A-B B>C", "B-C A-B", "A-B")))
}

test "the checks of a search's routes refuse those that aren't permitted" {
  graph = graph_of("A-B B-C C-A A-D D-D")
  (out, round) = (route_of(graph, "A B C"), route_of(graph, "A B C A"))
  expect Endpoints.any_two(["C", "A"]).permit_all([out])
  expect not Endpoints.any_two(["C", "A"]).permit_all([out, round])
  expect not Endpoints.any_two(["B", each("A", "C")]).permit_all([out])
  expect Endpoints.pairs([("A", "C"), ("A", "A")]).permit_all([out, round])
  expect not Endpoints.pairs([("C", "A")]).permit_all([out])

  (looped, retraced) =
    (route_of(graph, "A D D D A"), route_of(graph, each("A B A", "C A B A", "A B A D")))
  expect never_turns_back(looped) and never_retraces_an_edge(looped)
  expect not never_turns_back(retraced) and not never_retraces_an_edge(retraced)

  bounced = graph_of(each("A>B B>A", "A-B A-B")).route_along("A", [0, 1])
  expect not never_turns_back(bounced) and never_retraces_an_edge(bounced)
  expect never_revisits(out) and never_revisits(round)
  expect not never_revisits(route_of(graph, each("A B C A D", "D A B C A", "A D D")))
}
