# Reviews

## 2027-01-09, after corrections were added

I found one bug, which is about time. I found no wrong answer, and no panic on valid input.

**What I tried**
- 12,000 random graphs of up to 11 edges, with loops, parallel and one-way edges, ties, mixed
  tolerances, corrections, and totals and tolerances at the limits of an Int. A separate model in
  Python added up every combination and contradiction, and agreed on which values and ranges exist, and
  on runs, stretches, blind spots and the lengths of kept, suggested and planned routes. I only read
  `Diagnosis`.
- About 10,000 edges and up to 400 endpoints, on grids, meshes, trees, cubes and data-center networks,
  with plans and with all the shortest routes, in order and shuffled. Also the 200-node backbone with
  six kinds of noise, and 20,000 repeats of one route.
- A correction with a negative tolerance, or a number that no measurement has. Each panics, as it should.

### Bug 1: short, exact routes take minutes to record and correct if they come in no special order

**Input.** A data center's fat tree, with 9,800 edges and 350 racks. Each pair of racks is measured once,
exactly, along one of its shortest routes. That's 61,075 routes, and none has more than four edges.

```stet
var edges = List<Edge>(), routes = List<Route>(), rng = random.new(1)
for n in 0..350 {  // Rack n is in pod n / 14.
  for i in 0..14 {
    edges.push(Edge.two_way("r{n}", "s{n / 14}_{i}"))
    edges.push(Edge.two_way("s{n / 14}_{n % 14}", "c{n % 14}_{i}"))
  }
}
graph = Graph.new(edges)
for b in 0..350 {
  for a in 0..b {
    (i, j) = (rng.below(14), rng.below(14))
    across: List<Text> = if a / 14 == b / 14 { [] } else { ["c{i}_{j}", "s{b / 14}_{i}"] }
    routes.push(graph.route(["r{a}", "s{a / 14}_{i}"] + across + ["r{b}"]))
  }
}
rng.shuffle(edit routes)  // Without this line, it's quick.
var survey = Survey.new(graph)
for route in routes { survey.record(route, route.edges.sum(edge => edge)) }
survey.correct(routes.size - 1, survey.measurements[routes.size - 1].total)
```

**Right answer.** It should take seconds. NOTES.md says that the size that matters is "10,000 edges,
with a few hundred endpoints and short routes". This is none of README.md's five slow cases, since it
has no tolerance, no search and no long route. Probes often do come back in no special order. The same
measurements take seconds in order, and `Permitted.only` reduces the shuffled routes in a second.

**What it did,** as built by `stet build`. The values were right both times.

| | In order | Shuffled |
|-|-|-|
| Recording the first 12,000 | 0.4 s | 67 s |
| Recording them all | 2.6 s | 89 s |
| One correction | 2.6 s | 99 s |
| Peak memory | 0.3 GB | 1.5 GB |

With 392 racks and 10,976 edges, recording took 3 seconds in order and over 2 minutes shuffled.

### For the owner to decide
These look deliberate, but could hurt a user.
- **A true correction can be refused** (NOTES.md's open question). Record 100 twice for A > B, when it's
  really 10, and neither can be corrected to 10. README.md's three steps work. But a user who follows
  them to the letter, and gives no tolerance in the last, leaves that measurement with the wide one, and
  isn't told. Should one call correct several?
- **No suggestion doesn't mean nothing to gain.** On A-B, B-C, with any two of the nodes permitted, record
  30±5 for A > B > C and 10±5 for A > B. `suggest` gives none, and `plan` is empty. Yet recording 20±5
  for B > C narrows its range from "10 to 30" to "15 to 25". That follows rule 2, but README.md's proved
  list said that no route had "more to tell". Should there be suggestions that narrow a range?
- **An impossible delay is given without warning.** Record 10 for A > B > C and, by a slip, 5000 for
  A > B. Both are accepted, and B-C's value is "-4990 = m0 - m1". Should a caller be able to say that
  values can't be negative?
- **Ordinary shortest routes fall under "long routes that overlap irregularly".** Take the 44,850 among
  300 nodes of a 10,000-edge grid, with ties broken at random for each start. In order, they're recorded
  in 7 seconds. Shuffled, the first 4,000 took 55 seconds, and I stopped it at 90. A 15 by 15 by 15 cube,
  whose routes have about 15 edges, took 15 seconds in order and didn't reach 6,000 in 90 shuffled.
  README.md doesn't say that the order matters. Is this within the accepted limit?

## 2027-01-09, a second look, where the first didn't

I found one more bug, which is also about time. I found no wrong answer, and no panic on valid input.
Bug 1 above is still open, since no code has changed.

**What I tried,** from a program outside the project that imports it by `stet add`
- `Diagnosis`, on 20,000 random sets of probes, against every choice of faulty edges. The four lists
  agreed, and each of the 3,703 conflicts was real and had no probe to spare. 200,000 probes were quick.
- `Permitted.between` with 33 to 50 unrelated pairs, on 150 graphs of up to 50 nodes with loops, parallel
  and one-way edges. A separate model in Python agreed on the plan's size, on how many of its routes fit
  within a given length, and on the blind spots.
- Plans on about 10,000 edges, exact and with noise, on twelve kinds of network. On some of those and a
  few others, I also tried two or five endpoints, one collector, round trips, unrelated pairs, 50 rounds
  of repeats, and a plan that completes a user's own routes.
- One tolerance given by a correction among 19,900 exact routes, on eight kinds of network, and some 1,225
  noisy routes on ten. All were quick.
- README.md's three examples, which print what they say, and `to_int` and `to_float` at an Int's limits.

### Bug 2: the plan for a list of pairs takes minutes to record with noise and get ranges from

**Input.** A backbone of 5,000 nodes and 10,000 links, which is a random tree and more links at random.
There are 200 pairs of a sender and a receiver. The package's own plan is recorded in its own order,
three times over with noise. It has 8,878 routes, which average under 9 edges and have at most 13.

```stet
var rng = random.new(1), links = Set<(Int, Int)>()
for node in 1..5_000 { links.add((rng.below(node), node)) }
while links.size < 10_000 {
  (a, b) = (rng.below(5_000), rng.below(5_000))
  if a < b { links.add((a, b)) }
}
graph = Graph.new(links.keys().map(((a, b)) => Edge.two_way("n{a}", "n{b}")))
pairs = List.filled_by(200, _ => ("n{rng.below(5_000)}", "n{rng.below(5_000)}"))
var survey = Survey.new(graph)
plan = survey.plan(Permitted.between(graph, :pairs(pairs)))
for route in plan + plan + plan {
  survey.record(route, route.edges.sum(edge => edge) + rng.below(201) - 100, 100)
}
for edge in 0..10_000 { _ = survey.range(edge) }
```

**Right answer.** Under ten seconds for the last two loops. NOTES.md says that at 10,000 edges, with a few
hundred endpoints and short routes, "recording a plan three times over with noise and finding every
edge's range takes under ten seconds". README.md accepts that unrelated pairs "each need a search of
their own", but that's the time in `Permitted.between`, which I haven't counted. Nothing here is
shuffled, no route is long, and nothing is recorded but the one plan.

**What it did,** as built by `stet build`. It took over two minutes. Every range held the truth.

| | 200 pairs | 50 pairs | `:any_two` of the 200 pairs' nodes |
|-|-|-|-|
| Routes in the plan | 8,878 | 8,793 | 8,880 |
| Recording it three times with noise | 57 s | 24 s | 0.2 s |
| Every edge's range | 69 s | 38 s | 0.3 s |
| Peak memory | 1.8 GB | 1.1 GB | 0.1 GB |

It isn't just noise. Recording the 200 pairs' plan once, exactly, took 39 seconds, and one correction took
39 more and peaked at over 3 GB. With `:any_two`, each took 0.06 seconds. With 6,700 nodes, which is the
proportion of README.md's backbone, the two loops took 23 seconds. With 3,300 nodes, just 10 pairs took 30.
With 100 pairs, a grid, a fat tree and a mesh like that of test/large.stet all stayed under ten.

### More for the owner to decide
These may fall under README.md's slow cases, but its figures wouldn't lead a user to expect them.
- **A few spot checks after a noisy plan.** On a 10,000-edge grid, the plan for any two of 200 nodes is
  recorded three times over in half a second. Adding 1,000 shortest routes among the same nodes, with the
  same tolerance, took 73 seconds, and the last 200 took 54 of those. README.md gives 5 seconds for a
  whole second plan on a grid. Is this within the accepted limit?
- **One range along a line.** Measure each of a line's 10,000 edges to within 10, and the whole line once
  to within 10. That's recorded in 0.1 seconds, but `predict_range` of its first half took 84 seconds.
  With 3,000 edges it took 5. README.md's cases are about many long routes, and this survey has one.
- **A plan that's recorded backwards.** On the backbone of 6,700 nodes, the plan for round trips from 20
  nodes is recorded exactly in 0.7 seconds. In reverse, it hadn't finished after about 50. This may be
  bug 1 again, so it's worth trying once that's fixed.
