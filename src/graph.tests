fn sample() -> Graph {
  Graph.new([
    Edge.two_way("A", "B"),
    Edge.one_way("B", "C"),
    Edge.two_way("C", "D"),
    Edge.one_way("C", "D"),
    Edge.two_way("D", "D"),
  ])
}

test "a route follows its nodes, and may cross an edge again" {
  route = sample().route(["B", "A", "B", "C"])
  expect route.edges == [0, 0, 1]
  expect "{route}" == "B > A > B > C"
  expect sample().route(["D", "D", "C"]).edges == [4, 2]
}

test "nodes that don't make exactly one route are refused" {
  expect sample().route([]) fails :no_edges
  expect sample().route(["A"]) fails :no_edges
  expect sample().route(["A", "Z"]) fails :unknown_node("Z")
  expect sample().route(["C", "B"]) fails :not_joined("C", "B")
  expect sample().route(["C", "D"]) fails :several_edges("C", "D")
}

test "edge numbers choose among parallel edges" {
  expect sample().route_along("B", [1, 3, 2]).nodes == ["B", "C", "D", "C"]
  expect sample().route_along("B", []) fails :no_edges
  expect sample().route_along("Z", [0]) fails :unknown_node("Z")
  expect sample().route_along("A", [5]) fails :unknown_edge(5)
  expect sample().route_along("D", [3]) fails :edge_not_from(3, "D")
}

test "a graph knows its own routes from another graph's" {
  other = Graph.new([Edge.two_way("B", "C")])
  expect sample().has_route(sample().route(["A", "B", "C"]))
  expect not sample().has_route(other.route(["B", "C"]))
  expect not other.has_route(sample().route(["B", "C"]))
}

expect "{Edge.one_way("A", "B")}, {Edge.two_way("A", "B")}" == "A -> B, A <-> B"
