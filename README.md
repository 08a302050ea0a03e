# pathtotals

Often the only thing that can be timed is a whole journey. Give this Stet package a graph and the
totals along some routes. It works out exactly which edges, or runs of edges, are pinned down,
predicts other routes, says which edges can never be told apart, and suggests what to measure next.
Where totals are only good to within a tolerance, it gives exact ranges. It also locates faults from
pass-or-fail measurements.

Add it with `stet add DIR local/pathtotals`, where DIR is this folder.

```stet
import local/pathtotals { Diagnosis, Edge, Graph, Permitted, Probe, Survey }

fn main() {
  graph = Graph.new([Edge.two_way("A", "X"), Edge.two_way("B", "X"), Edge.two_way("C", "X")])
  var survey = Survey.new(graph)
  survey.record(graph.route(["A", "X", "B"]), 4)  // This is m0.
  survey.record(graph.route(["B", "X", "C"]), 6)  // This is m1.

  permitted = Permitted.between(graph, :any_two(["A", "B", "C"]))
  if survey.suggest(permitted) is some(route) {
    Console.print("{route}")  // A > X > C
    survey.record(route, 5)
  }

  if survey.value(graph.edge("A", "X")) is some(inference) {
    Console.print("{inference}")  // 3/2 = (m0 - m1 + m2) / 2
  }

  survey.record(graph.route(["C", "X", "B"]), 7) catch contradiction {
    Console.print("{contradiction}")  // m1 - m3 should be 0, but is -1
  }

  diagnosis = Diagnosis.of(graph, [
    Probe { route: graph.route(["A", "X", "B"]), passed: true },
    Probe { route: graph.route(["A", "X", "C"]), passed: false },
  ])

  for edge in diagnosis.culprits { Console.print("{graph.edges[edge]}") }  // C <-> X
}
```

[demo/main.stet](demo/main.stet) is a longer example. To try it, run
`stet build demo/main.stet -o tmp/demo && tmp/demo`.

## Totals with noise

Give a measurement a tolerance, and ask for ranges instead of values.

```stet
import local/pathtotals { Edge, Graph, Survey }

fn main() {
  graph = Graph.new([Edge.two_way("A", "B"), Edge.two_way("B", "C")])
  var survey = Survey.new(graph)
  survey.record(graph.route(["A", "B"]), 10, tolerance: 1)
  survey.record(graph.route(["B", "C"]), 20, tolerance: 1)
  survey.record(graph.route(["A", "B", "C"]), 34, tolerance: 1) catch contradiction {
    Console.print("{contradiction}")  // m0 + m1 - m2 should be within 3 of 0, but is -4
  }

  survey.record(graph.route(["A", "B", "C"]), 32, tolerance: 1)
  if survey.range(graph.edge("A", "B")) is some(range) {
    Console.print("{range}")                   // 10 to 11
    Console.print("{range.low}")               // 10, by -m1 + m2
    Console.print("{range.high.combination}")  // m0
  }
}
```

Each end has a `value` and a `combination`, with its `terms`, `divisor` and `allowance`. The allowance
is the sum of each tolerance times the size of its weight. Here the low end is -20 + 32, less 2.

## Correcting a measurement

A wrong total is accepted if nothing contradicts it yet. Give its number and the right total, and the
survey goes on as if you'd recorded that in the first place.

```stet
import local/pathtotals { Edge, Graph, Survey }

fn main() {
  graph = Graph.new([Edge.two_way("A", "B"), Edge.two_way("B", "C")])
  whole = graph.route(["A", "B", "C"])
  var survey = Survey.new(graph)
  survey.record(graph.route(["A", "B"]), 100, tolerance: 1)  // This is m0, and should be 10.
  survey.record(graph.route(["B", "C"]), 20, tolerance: 1)
  survey.record(whole, 30, tolerance: 1) catch contradiction {
    Console.print("{contradiction}")  // m0 + m1 - m2 should be within 3 of 0, but is 90
  }

  survey.correct(0, 10)                   // It keeps its tolerance, unless you give another.
  survey.record(whole, 30, tolerance: 1)  // What was refused has to be recorded again.
  if survey.predict_range(whole) is some(range) {
    Console.print("{range}")  // 29 to 31
  }

  survey.correct(1, 50, tolerance: 2) catch contradiction {
    Console.print("{contradiction}")  // m0 + m1 - m2 should be within 4 of 0, but is 30
  }
}
```

A correction that contradicts the other measurements is refused, and changes nothing. In its
`Contradiction`, the number that you gave stands for the figures that you offered. If the fault is in
another measurement of that set, correct that one first. If two wrong totals bear each other out, it
takes three steps. Here 100±1 and 100±5 should both be 10.

1. Note the first one's tolerance, and give it one that's wide enough to cover the right total:
   `survey.correct(0, 100, tolerance: 1_000)`.
2. Correct the second, which keeps its tolerance: `survey.correct(1, 10)`.
3. Correct the first, **and give it the tolerance that you noted**, or it keeps the wide one:
   `survey.correct(0, 10, tolerance: 1)`.

## The calls

Edges, measurements and probes are numbered from 0, in the order that you gave them. A measurement
that's refused doesn't use up a number: its `Contradiction` calls it by the next one, which then goes
to the next measurement that's accepted. So look numbers up in `survey.measurements`.

Totals and tolerances are whole numbers in a unit of your choice, and a tolerance is 0 unless you record
one. Values and the ends of ranges are exact fractions, and may be negative. `value`, `predict` and
`runs` use only the measurements with tolerance 0, and the other calls use them all. A route prints its
nodes, and adds an edge's number wherever several edges lead from one node to the next, as in
`A > B (edge 1) > C`.

| Call | What it gives |
|-|-|
| `Graph.new(edges)` | A graph of `Edge.one_way` and `Edge.two_way` edges. A two-way edge has the same value both ways. |
| `graph.route(nodes)`, `graph.route_along(start, edges)` | A route, which may repeat edges. The second chooses among parallel edges. |
| `survey.record(route, total, tolerance)`, `Survey.of(graph, measurements)` | Adds measurements, each with its own `tolerance`, or fails with a `Contradiction`: a set that can't all be true, with none to spare. Its `mismatch` exceeds its `allowance` in size. |
| `survey.correct(number, total, tolerance)` | Replaces a measurement's total, and its tolerance if you give one, or fails with a `Contradiction` in the same way. It keeps its number and its route. |
| `survey.value(edge)`, `survey.predict(route)` | The value and the combination of measurements that proves it, or none if the exact measurements leave it open. |
| `survey.runs()` | The finest pieces of the exactly measured routes that are pinned down, single edges included. |
| `survey.range(edge)`, `survey.predict_range(route)` | The lowest and the highest total, each with a combination that proves it, or none if it's unbounded. |
| `survey.stretches()` | The finest pieces of all the measured routes that have a range, each with its range. |
| `survey.suggest(permitted)` | A shortest permitted route that adds information, which is one with no range yet, or none if no permitted route would. |
| `survey.plan(permitted)` | The fewest routes to measure so that every permitted route has a range. |
| `survey.blind_spots(permitted)` | The groups of edges that can never be told apart, and the edges that can never get a value. |
| `Diagnosis.of(graph, probes)` | Cleared edges, certain culprits, suspects and untested edges, or fails with a `ProbeConflict`. |

There are three ways to say what may be measured. Endpoints are `:any_two(nodes)`, or
`:pairs([(from, to)])`.

| Call | The routes that it permits |
|-|-|
| `Permitted.between(graph, endpoints)` | All that never turn straight back, as A > X > A does, whichever edges it uses. One may go round a loop or a cycle of three or more nodes, and pass a node again. |
| `Permitted.simple_paths_between(graph, endpoints)` | All that never revisit a node. It has to list them, so with many cycles or hundreds of endpoints it can fail with `TooManyPaths`, unless you raise `max_steps`. |
| `Permitted.only(graph, routes)` | Just these, as when the network chooses the way. |

## How far you can trust it

A *solution* is any rational values for the edges that put each measured route within its tolerance of
its total. The proofs cover every call that ends with an answer or a failure. They don't rule out a
panic, say nothing about time, and rely on the claims of Stet's `big` and standard library.

A `Permitted` keeps a few of the routes that you permit, in `permitted.routes`, to stand for the rest.
Below, those are its *kept routes*. A route *adds information* if it has no range yet: the edges can be
changed so that its total differs and no measured total does. With tolerances, measuring a route that
adds none can still narrow a range, but `suggest` and `plan` never offer it.

**Proved**
- A survey's measurements always have a solution. `record`, `Survey.of` and `correct` accept figures
  exactly when that stays true. So totals that are all within their tolerances of the truth are never
  refused. Where the route already has a range, that verdict is checked on every call, as below,
  unless the total is just the one that the exact measurements give.
- `record` adds just the measurement that it's given, and one that it refuses leaves the list of
  measurements as it was.
- `correct` puts just the figures that you give in the list of measurements, and never changes, drops
  or renumbers another. Each promise here about a survey's answers is about the list as it then stands,
  so no value, range or verdict rests on the old figures.
- A correction that's refused changes nothing, and its `Contradiction` names that measurement. One that
  allows every total that the old figures did is never refused.
- `value` and `predict` give none only if two solutions of the exact measurements differ on that edge
  or route.
- `range` and `predict_range` give none only if solutions can give that edge or route any total at all.
  For all four, the search for a combination is only tested. So if it finds none, that's checked on
  every call, by a row reduction that's proved.
- Each of `runs` is a stretch of an exactly measured route, and each of `stretches` is one of a measured
  route, with the same nodes and edges.
- `suggest` gives a kept route that adds information. It gives none only if no kept route would.
- Each route from `plan` is a kept route, and adds information even after all the plan's others are
  measured. Once they all are, every kept route has a range.
- If two edges are called inseparable, one can gain and the other lose with no change in the total of
  any measured or kept route. `never_crossed` lists exactly the edges that are on none of those routes.
  `never_pinned` lists exactly the edges that would have no range if all those routes were measured.
- `Permitted.only` keeps only routes that you gave it, and once those are measured, the others that you
  gave it add no information. So what's said here of kept routes holds for all that you permitted. For
  `between` and `simple_paths_between`, that's only tested.
- A route from `graph.route` or `graph.route_along` has the nodes or edges that you asked for, and
  follows the graph's edges in directions that they allow.
- A route that you build, a kept route, a run and a stretch each know exactly which of their steps need
  an edge's number, because several edges lead that way. The nodes and those numbers fit no other route
  through the graph. Printing them is only tested.
- A cleared edge is sound, and a culprit is faulty, in every choice of faulty edges that explains the
  probes.
- Every edge on a route that passed is cleared, and every edge that's the only one left on a route
  that failed is a culprit. The suspects and the untested edges are exact too. Probes are never
  accepted if one failed on edges that are all cleared.

**Checked on every call,** by checks that are proved to accept only true answers. A bug in the search
could cause a panic, but couldn't break these.
- A value from `value`, `predict` or `runs` is the same in every solution, and the measurements that
  its combination names are enough to force it. Their routes, times their weights, add up edge by edge
  to the divisor times the route. Their totals add up to the divisor times the value, and their
  allowance is 0.
- A range from `range`, `predict_range` or `stretches` holds the total of every solution, so it holds
  the truth if each total is within its tolerance of that. Some solution reaches each end. An end's
  weighted routes add up edge by edge to the divisor times the route. Their totals, less or plus the
  allowance, add up to the divisor times the end.
- The measurements in a `Contradiction` can't all be true. Their routes, times their weights, cancel
  edge by edge, and their totals add up to `mismatch`, which exceeds `allowance` in size.
- The probes in a `ProbeConflict` can't all be true.
- The routes that `Permitted.between` keeps follow the graph, join your endpoints and never turn
  straight back. Those of `simple_paths_between` follow the graph, join your endpoints, never come
  straight back along the same edge, and never revisit a node, except to end at the start. That the
  checks recognize every turn straight back is only tested.

A route, an edge number or a `Permitted` that doesn't fit the graph is refused at run time, by a panic.
So is a negative tolerance, or a number that no measurement has.

**Only tested,** by examples, and against dense elimination and exhaustive search on small random graphs
- The kept routes of `between` and `simple_paths_between` stand for all the routes between your
  endpoints, also at a busy node with many parallel edges. If one were missed, `suggest` and `plan`
  could stop early, and `blind_spots` list too much.
- A suggested route is as short as it can be, and no plan has fewer routes.
- `runs` and `stretches` find every finest piece, in order, and `blind_spots` finds every pair of
  inseparable edges.
- The search for a combination, a solution or a range's end finishes, and passes the checks above. A
  refused measurement doesn't change which combinations you're given.
- A combination is in lowest terms, and a value's uses the earliest exact measurements that it can.
- A corrected survey gives the same combinations, runs and stretches as one recorded afresh.
- A contradiction or a conflict has no member to spare.
- A valid route or list of endpoints is accepted, `max_steps` limits the search, and a `Permitted` for
  another graph is noticed.
- `Permitted.between` fits in memory with many pairs, and is quick if they share a start or an end.
- Fractions are in lowest terms, the text that each type prints is right, and different routes never
  print alike if the nodes' names are plain words.

## Speed

These times are for networks of 10,000 edges. With a hundred endpoints spread over a mesh or a grid,
`Permitted.between` takes under 2 seconds, for `:any_two` or for pairs that share a start or an end.
Recording its whole plan, or finding every value, takes about a quarter of a second.
With links that are pairs of one-way edges, and any two of 400 endpoints spread over the network, the
plan and the blind spots take under a second, `Permitted.between` included.
Recording a plan three times over with noise, and then finding every edge's range, takes about a second
on the grid and less on the others. A survey that has no tolerance pays nothing for them.

Less regular surveys take a little longer, in whatever order they're recorded. A backbone here is a
random tree, and more links at random.

| Survey | Time |
|-|-|
| The plan for 200 random pairs on a backbone of 5,000 nodes, or for round trips from 20 nodes | Up to 2 seconds to record exactly |
| The same three times over with noise, and every edge's range | Up to 4 seconds in the plan's order, and 7 in any other |
| One shortest route for each pair of a fat tree's 350 racks, exactly | Under 2 seconds to record |
| Each edge of a line and the whole line, with tolerances | A tenth of a second for any stretch's range |

An answer takes time for its combination. For those pairs, or that fat tree if its routes are shuffled,
each has 500 to 1,500 terms and takes up to a millisecond. Every edge's value then takes 2 seconds for
the pairs, and about 10 for the fat tree.

Overlapping routes with tolerances cost more. Take a backbone of 200 nodes joined by a random tree and
100 more links, and the 1,225 shortest routes among 50 of them, each off by up to 100. Recording them
takes under a second, and so does any one range.

Each correction records the whole survey again, with the new figures, so it takes about as long as that
would, and holds both surveys in memory until it's done. In all these cases that's about 2 seconds at most,
or twice that if it gives an exact survey its first tolerance. The scripts in [test/](test/) measure these.

Five things cost far more:
- **Many more overlapping routes with tolerances.** On that backbone, `stretches` finds some 180 ranges,
  and took 15 to 60 seconds. With 300 nodes and 2,775 routes, recording took 6 seconds and a range up to
  4. With 400 nodes and 4,950 routes, each took 25 seconds. On 10,000 edges, adding a second plan for
  other endpoints took 5 seconds on a grid, and then a range took up to 2. On a mesh, just 4,000 of its
  routes took 36 seconds, and each thousand took several times as long as the one before. On the line,
  with 20 long stretches measured too, a range took up to 2 seconds, and with 60 it took 27. After a
  noisy plan for pairs, one other route made a range take half a second, and three made it 6 seconds.
- **Pairs that have little in common** each need a search of their own. On a mesh or a grid of two-way
  edges, 1,000 took 20 seconds. On a grid of one-way edges, 100 took 100 seconds. If you mean every
  pair of some nodes, use `:any_two`.
- **Many long routes** take time and memory for their total length. Joining opposite corners of a grid
  took a second, and recording the plan took 4. Surveying a ladder from its two ends took 600 MB for
  3,000 edges, and that grows with the square of its length.
- **Long routes that overlap irregularly** need most of the measurements in each proof, with weights
  that are hundreds of bits long. Recording random zigzags across a grid took 2 seconds for 480 edges,
  and 85 seconds for 1,012. Long shortest routes on a grid are like that if ties are broken at random.
  Those among 300 nodes took 12 seconds to record shuffled, and adding 1,000 to a noisy plan took a minute.
- **Calling `suggest` for every route** takes minutes, since each call starts afresh. `plan` gives the
  same routes in under a tenth of a second.
