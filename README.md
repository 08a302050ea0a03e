# pathtotals

Often the only thing that can be timed is a whole journey. Give this Stet package a graph and the
totals along some routes. It works out exactly which edges, or runs of edges, are pinned down,
predicts other routes, says which edges can never be told apart, and suggests what to measure next.
It also locates faults from pass-or-fail measurements.

Add it with `stet add DIR local/pathtotals`, where DIR is this folder.

```stet
import local/pathtotals { Diagnosis, Edge, Graph, Permitted, Probe, Survey }

fn main() {
  graph = Graph.new([Edge.two_way("A", "X"), Edge.two_way("B", "X"), Edge.two_way("C", "X")])
  var survey = Survey.new(graph)
  survey.record(graph.route(["A", "X", "B"]), 4)  // This is m0.
  survey.record(graph.route(["B", "X", "C"]), 6)  // This is m1.

  permitted = Permitted.between(graph, :any_two(["A", "B", "C"]))
  if survey.suggest(permitted) is some(route) {
    Console.print("{route}")  // A > X > C
    survey.record(route, 5)
  }

  if survey.value(graph.edge("A", "X")) is some(inference) {
    Console.print("{inference}")  // 3/2 = (m0 - m1 + m2) / 2
  }

  survey.record(graph.route(["C", "X", "B"]), 7) catch contradiction {
    Console.print("{contradiction}")  // m1 - m3 should be 0, but is -1
  }

  diagnosis = Diagnosis.of(graph, [
    Probe { route: graph.route(["A", "X", "B"]), passed: true },
    Probe { route: graph.route(["A", "X", "C"]), passed: false },
  ])

  for edge in diagnosis.culprits { Console.print("{graph.edges[edge]}") }  // C <-> X
}
```

[demo/main.stet](demo/main.stet) is a longer example. To try it, run
`stet build demo/main.stet -o tmp/demo && tmp/demo`.

## The calls

Edges, measurements and probes are numbered from 0, in the order that you gave them. Totals are whole
numbers in a unit of your choice, and values are exact fractions. There's no allowance for noise, and
a value may be negative.

| Call | What it gives |
|-|-|
| `Graph.new(edges)` | A graph of `Edge.one_way` and `Edge.two_way` edges. A two-way edge has the same value both ways. |
| `graph.route(nodes)`, `graph.route_along(start, edges)` | A route, which may repeat edges. The second chooses among parallel edges. |
| `survey.record(route, total)`, `Survey.of(graph, measurements)` | Adds measurements, or fails with a `Contradiction`: a set that can't all be true, with none to spare. |
| `survey.value(edge)`, `survey.predict(route)` | The value and the combination of measurements that proves it, or none if solutions differ. |
| `survey.runs()` | The finest pieces of the measured routes that are pinned down, single edges included. |
| `survey.suggest(permitted)` | A shortest permitted route that adds information, or none if no permitted route would. |
| `survey.plan(permitted)` | The fewest routes that reveal all that the permitted ones can. |
| `survey.blind_spots(permitted)` | The groups of edges that can never be told apart, and the edges that can never get a value. |
| `Diagnosis.of(graph, probes)` | Cleared edges, certain culprits, suspects and untested edges, or fails with a `ProbeConflict`. |

There are three ways to say what may be measured. Endpoints are `:any_two(nodes)`, or
`:pairs([(from, to)])`.

| Call | The routes that it permits |
|-|-|
| `Permitted.between(graph, endpoints)` | All that never turn straight back along an edge. One may go round a cycle and pass a node again. |
| `Permitted.simple_paths_between(graph, endpoints)` | All that never revisit a node. It has to list them, so on a graph with many cycles it fails with `TooManyPaths`, unless you raise `max_steps`. |
| `Permitted.only(graph, routes)` | Just these, as when the network chooses the way. |

## How far you can trust it

**Proved**
- A cleared edge is sound, and a culprit is faulty, in every choice of faulty edges that explains the
  probes.
- `record` adds just the measurement that it's given, and one that it refuses leaves the list of
  measurements as it was.

**Checked on every call,** by checks that are proved to accept only true answers. A bug in the search
could cause a panic or a missed answer, but couldn't break these.
- A value from `value`, `predict` or `runs` is the same in every solution of the measurements, and the
  measurements that its combination names are enough to force it.
- A route from `suggest` adds information: the edges can be changed so that its total differs and no
  measured total does.
- The measurements in a `Contradiction`, or the probes in a `ProbeConflict`, can't all be true.

**Only tested,** against dense elimination and exhaustive search on small random graphs
- Nothing is missed: every value and run that's pinned down, every contradiction, every cleared edge
  and culprit, and a suggestion whenever there is one.
- A combination's weights and divisor add up to its route, edge by edge.
- A contradiction or a conflict has no member to spare.
- Suggested routes are permitted, and are as short as they can be.
- All of `plan` and `blind_spots`, and the lists of suspects and untested edges.

## Speed

On networks of 10,000 edges, `Permitted.between` takes up to 3 seconds. Recording its whole plan, or
finding every value, takes about a quarter of a second. [test/large.stet](test/large.stet) measures
these. Long routes that overlap irregularly cost far more, since each proof then needs most of the
measurements, with weights that are hundreds of bits long. Recording random zigzags across a grid took
5 seconds for 480 edges, and 94 seconds for 1,012.
