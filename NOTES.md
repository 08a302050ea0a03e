# Notes

## Open questions about the spec
- **May a value be negative?** The spec speaks of delays, but asks only for exact reduction. So a
  solution is any rational values that give the totals. If A-B takes 5 and A-B-C takes 3, then B-C
  gets -2, with the combination that shows it, and that isn't a contradiction. Nor does a total of
  0 pin its edges to 0. Every value that's given also holds if delays can't be negative. But if they
  can't, such measurements should be refused, and a path inside one that took 0 shouldn't be suggested.
- **May a suggested path pass a node twice?** The spec doesn't say, so the caller chooses. The usual
  choice allows it, but not turning straight back along an edge. That can be answered exactly on a
  large graph, which paths that never revisit a node can't. So a ping out and back along the same
  two-way edges is never suggested, unless it's listed in `Permitted.only`. Yet where a link is two
  one-way edges, A > X > A > X > B may be, and the blind spots assume that it can be measured.
- **Should `runs` list pinned runs that were never travelled in one go?** It lists only stretches of
  measured routes. After A > X > C, A > X > D and B > X > C, it leaves out B > X > D, which `predict`
  does give.
- **Should a route's text say which parallel edge it takes?** It shows only nodes, so a plan for two
  links between A and B prints as A > B twice. The alternative is to print the edges' numbers too.
- **Is there any tolerance for noise?** None: "exactly" is taken at its word, so totals that disagree
  by 1 contradict each other.
- **How large must it go?** The spec gives no sizes. README.md lists four cases that take minutes or
  gigabytes, and each would need a different algorithm.

## Rules that must always hold
1. An edge, a run or a path gets a value only if every solution of my measurements agrees on it, and
   I'm given the combination that proves it. If they do all agree, I get the value.
2. A suggested path is one that I permitted, and measuring it always tells me something new. I'm only
   told that there's none when no permitted path would.
3. Measurements that contradict each other are never accepted, and the set that I'm shown really can't
   all be true.
4. Edges that I'm told can never be told apart can't be, by any measurement that I've made or permitted.
5. A faulty edge is never cleared, and a sound edge is never called a culprit.

## Other rules
- A measurement that repeats what's known is accepted and gets a number. Combinations use only the
  measurements that added information when they were recorded.
- One contradiction is reported at a time: the first, in the order of recording.
- Edges can't be told apart if every measured or permitted route crosses them together, in the same
  proportion. They needn't be neighbors. Edges that no route crosses are listed separately.
- A run is a stretch of a measured route that can't be cut into two pinned stretches. Runs may overlap.
- A recorded route may start and end anywhere, and may turn back. `Permitted` limits only suggestions.
- A permitted route may pass through other endpoints. It ends where it began only if `:pairs` lists
  that node with itself.
- A probe fails exactly when its route has a faulty edge, and any number of edges may be faulty. So an
  edge stays a suspect even if a culprit already explains its route's failure.
- It's the caller's mistake, and a panic, to pass a route, an edge number or a `Permitted` that doesn't
  fit the survey's graph.
