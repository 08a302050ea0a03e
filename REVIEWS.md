# Reviews

## 2027-01-09, after corrections were added

I found one bug, which is about time. I found no wrong answer, and no panic on valid input.

**What I tried**
- 12,000 random graphs of up to 11 edges, with loops, parallel and one-way edges, ties, mixed
  tolerances, corrections, and totals and tolerances at the limits of an Int. A separate model in
  Python added up every combination and contradiction, and agreed on which values and ranges exist, and
  on runs, stretches, blind spots and the lengths of kept, suggested and planned routes. I only read
  `Diagnosis`.
- About 10,000 edges and up to 400 endpoints, on grids, meshes, trees, cubes and data-center networks,
  with plans and with all the shortest routes, in order and shuffled. Also the 200-node backbone with
  six kinds of noise, and 20,000 repeats of one route.
- A correction with a negative tolerance, or a number that no measurement has. Each panics, as it should.

### Bug 1: short, exact routes take minutes to record and correct if they come in no special order

**Input.** A data center's fat tree, with 9,800 edges and 350 racks. Each pair of racks is measured once,
exactly, along one of its shortest routes. That's 61,075 routes, and none has more than four edges.

```stet
var edges = List<Edge>(), routes = List<Route>(), rng = random.new(1)
for n in 0..350 {  // Rack n is in pod n / 14.
  for i in 0..14 {
    edges.push(Edge.two_way("r{n}", "s{n / 14}_{i}"))
    edges.push(Edge.two_way("s{n / 14}_{n % 14}", "c{n % 14}_{i}"))
  }
}
graph = Graph.new(edges)
for b in 0..350 {
  for a in 0..b {
    (i, j) = (rng.below(14), rng.below(14))
    across: List<Text> = if a / 14 == b / 14 { [] } else { ["c{i}_{j}", "s{b / 14}_{i}"] }
    routes.push(graph.route(["r{a}", "s{a / 14}_{i}"] + across + ["r{b}"]))
  }
}
rng.shuffle(edit routes)  // Without this line, it's quick.
var survey = Survey.new(graph)
for route in routes { survey.record(route, route.edges.sum(edge => edge)) }
survey.correct(routes.size - 1, survey.measurements[routes.size - 1].total)
```

**Right answer.** It should take seconds. NOTES.md says that the size that matters is "10,000 edges,
with a few hundred endpoints and short routes". This is none of README.md's five slow cases, since it
has no tolerance, no search and no long route. Probes often do come back in no special order. The same
measurements take seconds in order, and `Permitted.only` reduces the shuffled routes in a second.

**What it did,** as built by `stet build`. The values were right both times.

| | In order | Shuffled |
|-|-|-|
| Recording the first 12,000 | 0.4 s | 67 s |
| Recording them all | 2.6 s | 89 s |
| One correction | 2.6 s | 99 s |
| Peak memory | 0.3 GB | 1.5 GB |

With 392 racks and 10,976 edges, recording took 3 seconds in order and over 2 minutes shuffled.

### For the owner to decide
These look deliberate, but could hurt a user.
- **A true correction can be refused** (NOTES.md's open question). Record 100 twice for A > B, when it's
  really 10, and neither can be corrected to 10. README.md's three steps work. But a user who follows
  them to the letter, and gives no tolerance in the last, leaves that measurement with the wide one, and
  isn't told. Should one call correct several?
- **No suggestion doesn't mean nothing to gain.** On A-B, B-C, with any two of the nodes permitted, record
  30±5 for A > B > C and 10±5 for A > B. `suggest` gives none, and `plan` is empty. Yet recording 20±5
  for B > C narrows its range from "10 to 30" to "15 to 25". That follows rule 2, but README.md's proved
  list said that no route had "more to tell". Should there be suggestions that narrow a range?
- **An impossible delay is given without warning.** Record 10 for A > B > C and, by a slip, 5000 for
  A > B. Both are accepted, and B-C's value is "-4990 = m0 - m1". Should a caller be able to say that
  values can't be negative?
- **Ordinary shortest routes fall under "long routes that overlap irregularly".** Take the 44,850 among
  300 nodes of a 10,000-edge grid, with ties broken at random for each start. In order, they're recorded
  in 7 seconds. Shuffled, the first 4,000 took 55 seconds, and I stopped it at 90. A 15 by 15 by 15 cube,
  whose routes have about 15 edges, took 15 seconds in order and didn't reach 6,000 in 90 shuffled.
  README.md doesn't say that the order matters. Is this within the accepted limit?
