# pathtotals

Often the only thing that can be timed is a whole journey. Give this Stet package a graph and the
totals along some routes. It works out exactly which edges, or runs of edges, are pinned down,
predicts other routes, says which edges can never be told apart, and suggests what to measure next.
It also locates faults from pass-or-fail measurements.

Add it with `stet add DIR local/pathtotals`, where DIR is this folder.

```stet
import local/pathtotals { Diagnosis, Edge, Graph, Permitted, Probe, Survey }

fn main() {
  graph = Graph.new([Edge.two_way("A", "X"), Edge.two_way("B", "X"), Edge.two_way("C", "X")])
  var survey = Survey.new(graph)
  survey.record(graph.route(["A", "X", "B"]), 4)  // This is m0.
  survey.record(graph.route(["B", "X", "C"]), 6)  // This is m1.

  permitted = Permitted.between(graph, :any_two(["A", "B", "C"]))
  if survey.suggest(permitted) is some(route) {
    Console.print("{route}")  // A > X > C
    survey.record(route, 5)
  }

  if survey.value(graph.edge("A", "X")) is some(inference) {
    Console.print("{inference}")  // 3/2 = (m0 - m1 + m2) / 2
  }

  survey.record(graph.route(["C", "X", "B"]), 7) catch contradiction {
    Console.print("{contradiction}")  // m1 - m3 should be 0, but is -1
  }

  diagnosis = Diagnosis.of(graph, [
    Probe { route: graph.route(["A", "X", "B"]), passed: true },
    Probe { route: graph.route(["A", "X", "C"]), passed: false },
  ])

  for edge in diagnosis.culprits { Console.print("{graph.edges[edge]}") }  // C <-> X
}
```

[demo/main.stet](demo/main.stet) is a longer example. To try it, run
`stet build demo/main.stet -o tmp/demo && tmp/demo`.

## The calls

Edges, measurements and probes are numbered from 0, in the order that you gave them. A measurement
that's refused doesn't use up a number: its `Contradiction` calls it by the next one, which then goes
to the next measurement that's accepted. So look numbers up in `survey.measurements`.

Totals are whole numbers in a unit of your choice, and values are exact fractions. There's no allowance
for noise, and a value may be negative. A route prints its nodes, and adds an edge's number wherever
several edges lead from one node to the next, as in `A > B (edge 1) > C`.

| Call | What it gives |
|-|-|
| `Graph.new(edges)` | A graph of `Edge.one_way` and `Edge.two_way` edges. A two-way edge has the same value both ways. |
| `graph.route(nodes)`, `graph.route_along(start, edges)` | A route, which may repeat edges. The second chooses among parallel edges. |
| `survey.record(route, total)`, `Survey.of(graph, measurements)` | Adds measurements, or fails with a `Contradiction`: a set that can't all be true, with none to spare. |
| `survey.value(edge)`, `survey.predict(route)` | The value and the combination of measurements that proves it, or none if solutions differ. |
| `survey.runs()` | The finest pieces of the measured routes that are pinned down, single edges included. |
| `survey.suggest(permitted)` | A shortest permitted route that adds information, or none if no permitted route would. |
| `survey.plan(permitted)` | The fewest routes that reveal all that the permitted ones can. |
| `survey.blind_spots(permitted)` | The groups of edges that can never be told apart, and the edges that can never get a value. |
| `Diagnosis.of(graph, probes)` | Cleared edges, certain culprits, suspects and untested edges, or fails with a `ProbeConflict`. |

There are three ways to say what may be measured. Endpoints are `:any_two(nodes)`, or
`:pairs([(from, to)])`.

| Call | The routes that it permits |
|-|-|
| `Permitted.between(graph, endpoints)` | All that never turn straight back, as A > X > A does, whichever edges it uses. One may go round a loop or a cycle of three or more nodes, and pass a node again. |
| `Permitted.simple_paths_between(graph, endpoints)` | All that never revisit a node. It has to list them, so with many cycles or hundreds of endpoints it can fail with `TooManyPaths`, unless you raise `max_steps`. |
| `Permitted.only(graph, routes)` | Just these, as when the network chooses the way. |

## How far you can trust it

A *solution* is any rational values for the edges that give the measured totals. The proofs cover
every call that ends with an answer or a failure. They don't rule out a panic, say nothing about time,
and rely on the claims of Stet's `big` and standard library.

A `Permitted` keeps a few of the routes that you permit, in `permitted.routes`, to stand for the rest.
Below, those are its *kept routes*.

**Proved**
- A survey's measurements always have a solution. `record` and `Survey.of` accept measurements exactly
  when that stays true. For a route whose total is already known, this uses the first check below.
- `record` adds just the measurement that it's given, and one that it refuses leaves the list of
  measurements as it was.
- `value` and `predict` give none only if two solutions differ on that edge or route.
- Each of `runs` is a stretch of a measured route, with the same nodes and edges.
- `suggest` gives a kept route that adds information: the edges can be changed so that its total
  differs and no measured total does. It gives none only if no kept route would.
- Each route from `plan` is a kept route, and adds information even after all the plan's others are
  measured. Once they all are, no kept route has more to tell.
- If two edges are called inseparable, one can gain and the other lose with no change in the total of
  any measured or kept route. `never_crossed` and `never_pinned` are exact for those routes.
- `Permitted.only` keeps only routes that you gave it, and their totals settle all the others that you
  gave it. So with it, the last three points hold for all that you permitted. With endpoints, that
  step is only tested.
- A route from `graph.route` or `graph.route_along` has the nodes or edges that you asked for, and
  follows the graph's edges in directions that they allow.
- A route that you build, a kept route and a run are marked to show an edge's number at exactly the
  steps where several edges lead that way. So its nodes and those numbers fit no other route through
  the graph. Turning the marks into text is only tested.
- A cleared edge is sound, and a culprit is faulty, in every choice of faulty edges that explains the
  probes.
- Every edge on a route that passed is cleared, and every edge that's the only one left on a route
  that failed is a culprit. The suspects and the untested edges are exact too. Probes are never
  accepted if one failed on edges that are all cleared.

**Checked on every call,** by checks that are proved to accept only true answers. A bug in the search
could cause a panic, but couldn't break these.
- A value from `value`, `predict` or `runs` is the same in every solution, and the measurements that
  its combination names are enough to force it. Their routes, times their weights, add up edge by edge
  to the divisor times the route. Their totals add up to the divisor times the value.
- The measurements in a `Contradiction` can't all be true. Their routes, times their weights, cancel
  edge by edge, and their totals add up to `mismatch`, which isn't 0.
- The probes in a `ProbeConflict` can't all be true.
- The routes that `Permitted.between` keeps follow the graph, join your endpoints and never turn
  straight back. Those of `simple_paths_between` follow the graph, join your endpoints, never come
  straight back along the same edge, and never revisit a node, except to end at the start. The two
  checks for coming back are also the claims' definitions of it, so those checks are only tested.

A route, an edge number or a `Permitted` that doesn't fit the graph is refused at run time, by a panic.

**Only tested,** by examples, and against dense elimination and exhaustive search on small random graphs
- The kept routes of `between` and `simple_paths_between` stand for all the routes between your
  endpoints, also at a busy node with many parallel edges. If one were missed, `suggest` and `plan`
  could stop early, and `blind_spots` list too much.
- A suggested route is as short as it can be, and no plan has fewer routes.
- `runs` finds every finest run, and `blind_spots` finds every pair of inseparable edges.
- A contradiction or a conflict has no member to spare.
- A valid route or list of endpoints is accepted, `max_steps` limits the search, and a `Permitted` for
  another graph is noticed.
- `Permitted.between` fits in memory with many pairs, and is quick if they share a start or an end.
- Fractions are in lowest terms, the text that each type prints is right, and different routes never
  print alike if the nodes' names are plain words.

## Speed

These times are for networks of 10,000 edges. With a hundred endpoints spread over a mesh or a grid,
`Permitted.between` takes under 2 seconds, for `:any_two` or for pairs that share a start or an end.
Recording its whole plan, or finding every value, takes about a quarter of a second.
With links that are pairs of one-way edges, and any two of 400 endpoints spread over the network, the
plan and the blind spots take under a second, `Permitted.between` included.
[test/large.stet](test/large.stet) measures these.

Four things cost far more:
- **Pairs that have little in common** each need a search of their own. On a mesh or a grid of two-way
  edges, 1,000 took 20 seconds. On a grid of one-way edges, 100 took 100 seconds. If you mean every
  pair of some nodes, use `:any_two`.
- **Many long routes** take time and memory for their total length. Joining opposite corners of a grid
  took 3 seconds, and recording the plan took 7. Surveying a ladder from its two ends took 1 GB for
  3,000 edges, and over 5 GB for 10,000.
- **Long routes that overlap irregularly** need most of the measurements in each proof, with weights
  that are hundreds of bits long. Recording random zigzags across a grid took 5 seconds for 480 edges,
  and 94 seconds for 1,012.
- **Calling `suggest` for every route** takes minutes, since each call starts afresh. `plan` gives the
  same routes in under a tenth of a second.
