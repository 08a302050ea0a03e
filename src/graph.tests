import random
import ./all_routes { enumerate }
import ./samples { exits, graph_of, random_graph, random_route }

fn sample() -> Graph {
  Graph.new([
    Edge.two_way("A", "B"),
    Edge.one_way("B", "C"),
    Edge.two_way("C", "D"),
    Edge.one_way("C", "D"),
    Edge.two_way("D", "D"),
  ])
}

test "a route follows its nodes, and may cross an edge again" {
  route = sample().route(["B", "A", "B", "C"])
  expect route.edges == [0, 0, 1]
  expect "{route}" == "B > A > B > C"
  expect sample().route(["D", "D", "C"]).edges == [4, 2]
}

test "nodes that don't make exactly one route are refused" {
  expect sample().route([]) fails :no_edges
  expect sample().route(["A"]) fails :no_edges
  expect sample().route(["A", "Z"]) fails :unknown_node("Z")
  expect sample().route(["C", "B"]) fails :not_joined("C", "B")
  expect sample().route(["C", "D"]) fails :several_edges("C", "D")
}

test "edge numbers choose among parallel edges" {
  expect sample().route_along("B", [1, 3, 2]).nodes == ["B", "C", "D", "C"]
  expect sample().route_along("B", []) fails :no_edges
  expect sample().route_along("Z", [0]) fails :unknown_node("Z")
  expect sample().route_along("A", [5]) fails :unknown_edge(5)
  expect sample().route_along("D", [3]) fails :edge_not_from(3, "D")
}

test "a route's text has an edge's number only where several lead that way" {
  graph = graph_of("A-B A>B")
  expect "{graph.route_along("A", [0])}" == "A > B (edge 0)"
  expect "{graph.route_along("B", [0])}" == "B > A"
  expect "{graph.route_along("A", [1, 0])}" == "A > B (edge 1) > A"
  expect "{graph.route_along("A", [1, 0, 0]).between(1, 3)}" == "B > A > B (edge 0)"
  expect graph.route_along("B", [0]) == graph.route(["B", "A"])
  expect "{graph.edges[0]}, {graph.edges[1]}" == "A <-> B, A -> B"

  loops = graph_of("A-A A-B B-B B>B")
  expect "{loops.route_along("A", [0, 1, 3, 2])}" == "A > A > B > B (edge 3) > B (edge 2)"
}

test "the steps that show a number are those that can't be given by their nodes" (seed: Int) {
  var rng = random.new(seed)
  graph = random_graph(edit rng)
  route = random_route(graph, edit rng)
  var expected = copy route.nodes[0]
  for i, edge in route.edges {
    (from, to) = (route.nodes[i], route.nodes[i + 1])
    if exits(graph, from).count(exit => exit.1 == to) > 1 {
      expect graph.route([from, to]) fails :several_edges(_, _)
      expected.add(" > {to} (edge {edge})")
    } else {
      expect graph.route([from, to]) == route.between(i, i + 1)
      expected.add(" > {to}")
    }
  }

  expect "{route}" == expected
}

test "different routes never print alike" (seed: Int) {
  var rng = random.new(seed)
  routes = enumerate(random_graph(edit rng), 150, _ => true)
  expect Set.of(routes.map(route => "{route}")).size == routes.size
}

test "a graph knows its own routes from another graph's" {
  other = Graph.new([Edge.two_way("B", "C")])
  expect sample().has_route(sample().route(["A", "B", "C"]))
  expect not sample().has_route(other.route(["B", "C"]))
  expect not other.has_route(sample().route(["B", "C"]))
}

expect "{Edge.one_way("A", "B")}, {Edge.two_way("A", "B")}" == "A -> B, A <-> B"
