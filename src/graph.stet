// The graph that's being measured, and routes through it.

// A link between two named nodes. It has one value, whichever way it's crossed. If the two
// directions may differ, use two one-way edges.
pub data Edge { from: Text, to: Text, is_two_way: Bool }

pub fn Edge.one_way(from: Str, to: Str) -> Edge { Edge { from, to, is_two_way: false } }
pub fn Edge.two_way(from: Str, to: Str) -> Edge { Edge { from, to, is_two_way: true } }

pub Edge is Shown {
  fn text(self) -> Text { "{@from} {if @is_two_way { "<->" } else { "->" }} {@to}" }
}

// Returns the node that this edge leads to from `node`, or none if it can't be taken from there.
fn Edge.leads_to(self, node: Str) -> Str? {
  if node == @from { @to } else if @is_two_way and node == @to { @from } else { none }
}

// A path through a graph, which may use an edge more than once, as a round trip does. It crosses
// `edges[i]` between `nodes[i]` and `nodes[i + 1]`.
pub type Route {
  pub readonly nodes: List<Text>,
  pub readonly edges: List<Size>,
  has_parallel: List<Bool>,  // For each step, whether another edge leads the same way.
} where edges.size > 0, nodes.size == edges.size + 1, has_parallel.size == edges.size

pub Route is Equal

// Shows an edge's number where the nodes don't say which to take, as in "A > B (edge 1) > C".
pub Route is Shown {
  fn text(self) -> Text {
    var text = copy @nodes[0]
    for i, edge in @edges {
      text.add(" > {@nodes[i + 1]}")
      if @has_parallel[i] { text.add(" (edge {edge})") }
    }

    text
  }
}

// Whether this route has the same nodes and edges as `whole` does from this position on.
pub spec fn Route.starts_at(self, from: Int, whole: Route) -> Bool {
  to = from + @edges.size
  0 <= from
    and to <= whole.edges.size
    and @edges == whole.edges[from..to]
    and @nodes == whole.nodes[from..to + 1]
}

// Returns the stretch from `nodes[from]` to `nodes[to]`.
pub fn Route.between(self, from: Size, to: Size) -> Route {
  require from < to <= @edges.size
  claim result.starts_at(from, self) and result.edges.size == to - from
  claim every edges: List<Edge> {
    if @is_marked_for(edges) { result.is_marked_for(edges) }
  }

  Route {
    nodes: copy @nodes[from..to + 1],
    edges: copy @edges[from..to],
    has_parallel: copy @has_parallel[from..to],
  }
}

pub type RouteError =
  | no_edges
  | unknown_node(Text)
  | unknown_edge(Int)
  | not_joined(Text, Text)
  | several_edges(Text, Text)
  | edge_not_from(Size, Text)

pub RouteError is Shown {
  fn text(self) -> Text {
    match self {
      :no_edges => "a route needs at least one edge"
      :unknown_node(node) => "the graph has no node {node}"
      :unknown_edge(edge) => "the graph has no edge {edge}"
      :not_joined(from, to) => "no edge leads from {from} to {to}"
      :several_edges(from, to) => "several edges lead from {from} to {to}, so use route_along"
      :edge_not_from(edge, node) => "edge {edge} can't be taken from {node}"
    }
  }
}

// An edge's number is its position in `edges`.
pub type Graph {
  pub readonly edges: List<Edge>,
  pub readonly nodes: Set<Text>,
  edges_between: Map<(Text, Text), List<Size>>,
}
  claim every (from, to), numbers in @edges_between {
    every number in numbers { joins(@edges, number, from, to) }
  }

  // Every edge is listed for each way that it leads, and only once.
  claim every number, edge in @edges {
    is_listed(@edges_between, number, edge.from, edge.to)
      and (not edge.is_two_way or is_listed(@edges_between, number, edge.to, edge.from))
  }

  claim every _, numbers in @edges_between { numbers.size > 0 and is_ascending(numbers) }

spec fn is_ascending(numbers: [Size]) -> Bool {
  every i in 1..numbers.size { numbers[i - 1] < numbers[i] }
}

spec fn is_listed(
  edges_between: Map<(Text, Text), List<Size>>,
  number: Size,
  from: Text,
  to: Text,
) -> Bool {
  edges_between.get((from, to)) is some(numbers) and numbers.has(number)
}

// Whether more than one edge can be taken from one node to the other.
pub spec fn several_join(edges: [Edge], from: Str, to: Str) -> Bool {
  any a in 0..edges.size {
    any b in 0..a { joins(edges, a, from, to) and joins(edges, b, from, to) }
  }
}

// Whether a route is marked to show an edge's number at just the steps where several lead that way.
pub spec fn Route.is_marked_for(self, edges: [Edge]) -> Bool {
  every i, is_marked in @has_parallel { is_marked == several_join(edges, @nodes[i], @nodes[i + 1]) }
}

// Whether the edge with this number can be taken from one node to the other.
pub spec fn joins(edges: [Edge], number: Int, from: Str, to: Str) -> Bool {
  edge = edges.get(number) else return false
  (edge.from == from and edge.to == to) or (edge.is_two_way and edge.from == to and edge.to == from)
}

// What a route shows is enough to say which edges it takes.
pub proof fn shown_steps_name_the_edges(graph: Graph, a: Route, b: Route) {
  require graph.has_route(a), a.is_marked_for(graph.edges), graph.has_route(b)
  require a.nodes == b.nodes
  require every i, is_marked in a.has_parallel {
    if is_marked { a.edges[i] == b.edges[i] }
  }

  claim a.edges == b.edges
}

// Makes a graph whose nodes are the ones that these edges name.
pub fn Graph.new(take edges: List<Edge>) -> Graph {
  claim result.edges == old edges

  var nodes = Set<Text>(), edges_between = Map<(Text, Text), List<Size>>()
  for number, edge in edges {
    invariant every earlier, it in edges[..number] {
      is_listed(edges_between, earlier, it.from, it.to)
        and (not it.is_two_way or is_listed(edges_between, earlier, it.to, it.from))
    }

    invariant every _, numbers in edges_between {
      is_ascending(numbers) and every listed in numbers { listed < number }
    }

    nodes.add(edge.from)
    nodes.add(edge.to)
    edges_between.get_or_insert((edge.from, edge.to), []).push(number)
    if edge.is_two_way and edge.from != edge.to {
      edges_between.get_or_insert((edge.to, edge.from), []).push(number)
    }
  }

  Graph { edges, nodes, edges_between }
}

// Returns the number of the one edge that leads from `from` to `to`.
pub fn Graph.edge(self, from: Str, to: Str) -> Size fails RouteError {
  claim if succeeds {
    joins(@edges, result, from, to) and not several_join(@edges, from, to)
  }

  claim if fails :several_edges(_, _) { several_join(@edges, from, to) }

  for node in [from, to] {
    if not @nodes.has(node) { fail :unknown_node(node) }
  }

  joining = @edges_between.get((Text(from), Text(to))) else fail :not_joined(from, to)
  [only] = joining else fail :several_edges(from, to)
  only
}

// Returns the route that visits these nodes in order.
pub fn Graph.route(self, nodes: [Text]) -> Route fails RouteError {
  claim if succeeds { @has_route(result) and result.nodes == nodes }
  claim if succeeds { result.is_marked_for(@edges) }

  if nodes.size < 2 { fail :no_edges }
  var edges = List<Size>()
  for i in 1..nodes.size { edges.push(@edge(nodes[i - 1], nodes[i])) }
  has_parallel = List.filled(edges.size, false)
  Route { nodes: copy nodes, edges, has_parallel }
}

// Returns the route that leaves `start` and crosses these edges in order. Unlike `route`, it can
// choose among parallel edges.
pub fn Graph.route_along(self, start: Str, edges: [Size]) -> Route fails RouteError {
  claim if succeeds {
    @has_route(result) and result.nodes[0] == start and result.edges == edges
  }

  claim if succeeds { result.is_marked_for(@edges) }

  if edges.is_empty() { fail :no_edges }
  if not @nodes.has(start) { fail :unknown_node(start) }

  var nodes: List<Text> = [start]
  for i, number in edges {
    edge = @edges.get(number) else fail :unknown_edge(number)
    next = edge.leads_to(nodes[i]) else fail :edge_not_from(number, nodes[i])
    nodes.push(next)
  }

  has_parallel = @parallel_steps(nodes)
  Route { nodes, edges: copy edges, has_parallel }
}

// Returns a route that fits this graph as this graph would have built it. The graph that did build
// it may have had other parallel edges.
internal fn Graph.adopt(self, take route: Route) -> Route {
  claim result.nodes == old route.nodes and result.edges == old route.edges
  claim result.is_marked_for(@edges)

  route.has_parallel = @parallel_steps(route.nodes)
  route
}

// For each step along these nodes, whether several edges lead that way.
fn Graph.parallel_steps(self, nodes: [Text]) -> List<Bool> {
  claim result.size == nodes.size - 1
  claim every i, is_marked in result { is_marked == several_join(@edges, nodes[i], nodes[i + 1]) }

  List.filled_by(nodes.size - 1, i => @edges_between[(nodes[i], nodes[i + 1])].size > 1)
}

// Whether this is a route through this graph, which one that another graph made may not be.
pub fn Graph.has_route(self, route: Route) -> Bool {
  claim result
    == every i, number in route.edges { joins(@edges, number, route.nodes[i], route.nodes[i + 1]) }

  for i, number in route.edges {
    edge = @edges.get(number) else return false
    if edge.leads_to(route.nodes[i]) != route.nodes[i + 1] { return false }
  }

  true
}
