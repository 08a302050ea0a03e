// Graphs and routes for tests.

import random
import ./endpoints { Endpoints }
import ./graph { Edge, Graph, Route }

// Reads a graph such as "A-B B>C", where - is a two-way edge and > is a one-way edge.
pub fn graph_of(text: Str) -> Graph {
  Graph.new(text.words().map(word => match word.cut('>') {
    (from, some(to)) => Edge.one_way(from, to)
    else => Edge.two_way(word.cut('-').0, word.cut('-').1 else panic("an edge has - or >"))
  }))
}

// Reads a route such as "A B C".
pub fn route_of(graph: Graph, text: Str) -> Route { graph.route(text.words().map(it => Text(it))) }

// A small graph, which may have loops, parallel edges, one-way edges and separate parts.
pub fn random_graph(edit rng: random.Rng) -> Graph {
  node_count = 2 + rng.below(5)
  one_way_chance = F64(rng.below(3)) / 2.0
  Graph.new(List.filled_by(1 + rng.below(8), _ => Edge {
    from: "n{rng.below(node_count)}",
    to: "n{rng.below(node_count)}",
    is_two_way: not rng.chance(one_way_chance),
  }))
}

// A small graph in which a hub has a bundle of parallel edges to each of a few other nodes.
pub fn random_bundles(edit rng: random.Rng) -> Graph {
  spoke_count = 2 + rng.below(3)
  one_way_chance = F64(rng.below(3)) / 2.0
  var links = List<(Text, Text)>()
  for spoke in 1..=spoke_count {
    links.grow_by(if rng.chance(0.5) { 1 } else { 2 + rng.below(4) }, ("n0", "n{spoke}"))
  }

  for _ in 0..rng.below(5) {
    links.push(("n{rng.below(spoke_count + 2)}", "n{rng.below(spoke_count + 2)}"))
  }

  rng.shuffle(edit links)
  Graph.new(links.map(((a, b)) => {
    (from, to) = if rng.chance(0.5) { (a, b) } else { (b, a) }
    Edge { from, to, is_two_way: not rng.chance(one_way_chance) }
  }))
}

// The edges that can be taken from a node, and where each leads.
pub fn exits(graph: Graph, node: Str) -> List<(Size, Text)> {
  var found = List<(Size, Text)>()
  for number, edge in graph.edges {
    if edge.from == node {
      found.push((number, edge.to))
    } else if edge.is_two_way and edge.to == node {
      found.push((number, edge.from))
    }
  }

  found
}

// A route of up to six edges, which may turn back or go round in circles.
pub fn random_route(graph: Graph, edit rng: random.Rng) -> Route {
  start = graph.edges[rng.below(graph.edges.size)].from
  var node = copy start, edges = List<Size>()
  for _ in 0..=rng.below(6) {
    (edge, next) = rng.choice(exits(graph, node)) else break
    edges.push(edge)
    node = next
  }

  graph.route_along(start, edges)
}

pub fn random_endpoints(graph: Graph, edit rng: random.Rng) -> Endpoints {
  nodes = graph.nodes.keys()
  if rng.chance(0.5) {
    return :any_two(List.filled_by(rng.below(7), _ => nodes[rng.below(nodes.size)]))
  }

  :pairs(
    List.filled_by(rng.below(4), _ => (nodes[rng.below(nodes.size)], nodes[rng.below(nodes.size)]))
  )
}

// The starts are drawn from a few of the nodes or from all of them, and so are the ends.
pub fn random_pairs(graph: Graph, count: Size, edit rng: random.Rng) -> List<(Text, Text)> {
  (starts, ends) = (few_or_all_nodes(graph, edit rng), few_or_all_nodes(graph, edit rng))
  List.filled_by(count, _ => (starts[rng.below(starts.size)], ends[rng.below(ends.size)]))
}

fn few_or_all_nodes(graph: Graph, edit rng: random.Rng) -> List<Text> {
  var nodes = graph.nodes.keys()
  rng.shuffle(edit nodes)
  if rng.chance(0.5) { nodes.truncate(1 + rng.below(4)) }
  nodes
}
