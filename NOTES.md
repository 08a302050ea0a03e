# Notes

## Open questions about the spec
None.

## Rules that must always hold
A solution is any values for the edges, negative or not, that put every measured route within its
tolerance of its total, ends included.

1. An edge, a run or a path gets a value only if every solution of my measurements agrees on it, and
   I'm given the combination that proves it. If the measurements with tolerance 0 settle it, I get the
   value. Where it takes tolerances to leave just one total, I get a range with equal ends.
2. A suggested path is one that I permitted, and measuring it always tells me something new: it has no
   range yet. I'm only told that there's none when every permitted path has a range, even at a busy
   node with many parallel edges.
3. Measurements that can't all be true within their tolerances are never accepted, even if every two of
   them could be, and the set that I'm shown really can't all be true. That goes for corrections too.
4. Edges that I'm told can never be told apart can't be, by any measurement that I've made or permitted.
5. A faulty edge is never cleared, and a sound edge is never called a culprit.
6. No route that I'm offered from `Permitted.between` turns straight back, however I entered the links.
7. Two routes from the same node of one graph that take different edges never print alike, so long as
   the nodes' names are plain words.
8. If every total is within its tolerance of the truth, none is refused, and the truth lies in every
   range that I'm given.
9. A range is never wider than my measurements allow: some solution reaches each end.
10. Once a measurement is corrected, no answer that I ask for rests on its old total or its old tolerance.
11. A correction never changes, drops or renumbers any other measurement.
12. No answer is loosened to save time. Each value and each end of a range comes with the combination
    that proves it.
13. The order in which I record measurements that can all be true never changes a value or a range's ends.

## Other rules
- A total with no tolerance is exact, so two that disagree by 1 contradict each other. A value or an end
  of a range may be negative, which isn't a contradiction, and a total of 0 doesn't pin its edges to 0.
- A measurement that repeats what's known is accepted and gets a number. A value's combination uses
  only the measurements with tolerance 0 that the earlier such ones didn't settle. A range's may use any.
- The order of recording may change which combination proves a value or a range's end. Where several
  combinations prove an end, or several sets would refuse a measurement, any of them may be given.
- One contradiction is reported at a time: the first, in the order of recording. A corrected
  measurement keeps its place in that order, so the set for a refused correction may end with a later one.
- Edges can't be told apart if every measured or permitted route crosses them together, in the same
  proportion. They needn't be neighbors. Edges that no route crosses are listed separately.
- A run is a stretch of a route measured with tolerance 0 that can't be cut into two pinned stretches.
  Runs may overlap. `runs` lists nothing else, even where `predict` knows a route that was never
  travelled in one go, or only with a tolerance. `stretches` chooses in the same way among all the
  measured routes, by whether a stretch has a range.
- A recorded route may start and end anywhere, and may turn back. `Permitted` limits only suggestions.
- A route turns straight back when it goes from a node to a different node and its very next edge
  returns to the first, whichever edges it uses. `Permitted.between` permits exactly the routes between
  the endpoints that never do, also where a pair lists a node with itself. They may go round a cycle of
  three or more nodes, and round a loop, once or more.
- Whether a suggested route may pass a node twice is the caller's choice. A ping out and back that
  `between` leaves out can be listed in `Permitted.only`. For a node that's paired with itself,
  `simple_paths_between` permits going out by one edge and straight back by another.
- A permitted route may pass through other endpoints. It ends where it began only if `:pairs` lists
  that node with itself.
- Where more than one edge can be taken from a step's first node to its second, a route's text follows
  the second with the edge's number, as in "A > B (edge 1) > C". Those are exactly the steps that
  `graph.route` refuses because several edges lead that way.
- A route that another graph built is accepted if its steps fit. Suggestions, plans and runs print it
  for the survey's graph. The route itself, also in `survey.measurements`, prints for the graph that
  built it, and two routes that print differently aren't equal.
- A probe fails exactly when its route has a faulty edge, and any number of edges may be faulty. So an
  edge stays a suspect even if a culprit already explains its route's failure.
- It's the caller's mistake, and a panic, to pass a route, an edge number or a `Permitted` that doesn't
  fit the survey's graph, a number that no measurement has, or a negative tolerance.
- A correction that contradicts the other measurements is refused, and one call corrects one
  measurement. One that gives no tolerance keeps the one in force, even if an earlier correction set it.
- A correction takes no longer than about the time to record the whole survey afresh.
- The size that matters is 10,000 edges, with a few hundred endpoints and short routes. The slow cases
  in README.md are accepted as limits. At that size, each of these takes under ten seconds, in any order
  of recording, and not counting the time to find the permitted routes or the plan:
  - recording a plan three times over with noise, together with finding every edge's range
  - recording a plan exactly, or one shortest route for each pair of a fat tree's racks
  - a correction to either of those
  - the range of any stretch of a line, where each edge and the whole line have been measured
- With the 1,225 shortest routes among 50 of 200 nodes, recording takes under a minute, and a range
  under ten seconds.
