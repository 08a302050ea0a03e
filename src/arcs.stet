// A graph laid out for searching, with its nodes numbered.

import ./graph { Graph }

// An edge in one direction. A two-way edge has two arcs, unless it's a loop.
pub data Arc { edge: Size, from: Size, to: Size }

// `leaving` has the numbers of each node's arcs.
pub type Arcs { pub readonly all: List<Arc>, pub readonly leaving: List<List<Size>> }

pub fn Arcs.of(graph: Graph) -> Arcs {
  var all = List<Arc>()
  for number, edge in graph.edges {
    from = graph.nodes.position(edge.from) else panic("an edge's ends are nodes")
    to = graph.nodes.position(edge.to) else panic("an edge's ends are nodes")
    all.push(Arc { edge: number, from, to })
    if edge.is_two_way and from != to { all.push(Arc { edge: number, from: to, to: from }) }
  }

  indexed(all, graph.nodes.size)
}

// The same arcs under the same numbers, each pointing the other way.
pub fn Arcs.reversed(self) -> Arcs {
  indexed(@all.map(arc => Arc { edge: arc.edge, from: arc.to, to: arc.from }), @leaving.size)
}

// Whether `next` leads straight back to the node that `last` left, by any edge. A loop never
// leaves.
pub fn Arcs.is_u_turn(self, last: Size, next: Size) -> Bool {
  @all[last].from != @all[last].to and @all[next].to == @all[last].from
}

fn indexed(take all: List<Arc>, node_count: Size) -> Arcs {
  var leaving = List.filled(node_count, List<Size>())
  for number, arc in all { leaving[arc.from].push(number) }
  Arcs { all, leaving }
}
