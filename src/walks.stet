// Finds a short list of routes that stands for all those that never make a U-turn, which is to go
// to another node and straight back.
//
// A turn is a way into a node and a way out of it. Its candidate is the shortest route that makes
// that turn. Any route is the sum of its own turns' candidates, less the shortest route through
// each of its arcs, which is a candidate too. None of those is longer than the route itself.

import ./arcs { Arcs }
import ./endpoints { Group }

// The shortest way from a search's roots that ends with `arc`. With no arc, it's a root itself.
data Way { arc: Size?, length: Size }

// A breadth-first search over arcs. `ways` has all those into each node, shortest first.
type Search { previous: List<Size?>, ways: List<List<Way>> }

// `way_in` and `way_out` are the arcs of the turn. One is none if the route starts or ends there.
type Candidate { group: Size, way_in: Size?, way_out: Size?, length: Int }

// At a busy node, not every turn is needed. Its leaders are its shortest ways from three different
// nodes, since parallel arcs all make the same U-turns. If neither of a turn's ways is a leader,
// then some leaders a and b, which are no longer than those ways, make no U-turn in
// (in, out) = (in, b) + (a, out) - (a, b).
const max_leaders = 3

// Calls `visit` with each candidate's first node and edges, shortest first.
pub fn visit_candidates(arcs: Arcs, groups: [Group], visit: fn(Size, [Size])) {
  backward_arcs = arcs.reversed()
  forward = groups.map(group => search(arcs, group.starts))
  backward = groups.map(group => search(backward_arcs, group.ends))

  var candidates = List<Candidate>()
  for group in 0..groups.size {
    add_turns(edit candidates, arcs, backward_arcs, group, forward[group], backward[group])
  }

  candidates.sort_by_int(candidate => candidate.length)
  for candidate in candidates {
    route = forward[candidate.group].trace(candidate.way_in).reversed()
      + backward[candidate.group].trace(candidate.way_out)
    visit(arcs.all[route[0]].from, route.map(arc => arcs.all[arc].edge))
  }
}

fn search(arcs: Arcs, roots: [Size]) -> Search {
  var previous = List<Size?>.filled(arcs.all.size, none)
  var ways = List.filled(arcs.leaving.size, List<Way>())
  var is_finished = List.filled(arcs.leaving.size, false)
  var is_reached = List.filled(arcs.all.size, false), queue = Deque<(Size, Way)>()
  for root in roots { queue.push_back((root, Way { arc: none, length: 0 })) }
  while queue.pop_front() is some((node, way)) {
    ways[node].push(way)

    // The first way in can take any arc but those back to where it came from. The next that comes
    // from somewhere else can take those.
    if ways[node].size > 1 {
      if is_finished[node] or way.comes_from(arcs) == ways[node][0].comes_from(arcs) { continue }
      is_finished[node] = true
    }

    for next in arcs.leaving[node] {
      if is_reached[next] or (way.arc is some(last) and arcs.is_u_turn(last, next)) { continue }
      is_reached[next] = true
      previous[next] = way.arc
      queue.push_back((arcs.all[next].to, Way { arc: next, length: way.length + 1 }))
    }
  }

  Search { previous, ways }
}

fn Way.comes_from(self, arcs: Arcs) -> Size? { arcs.all[try @arc].from }

// The arcs from `last` back to a root.
fn Search.trace(self, last: Size?) -> List<Size> {
  var route = List<Size>(), at = last
  while at is some(arc) {
    route.push(arc)
    at = @previous[arc]
  }

  route
}

fn add_turns(
  edit candidates: List<Candidate>,
  arcs: Arcs,
  backward_arcs: Arcs,
  group: Size,
  forward: Search,
  backward: Search,
) {
  for node, ways_in in forward.ways {
    ways_out = backward.ways[node]
    leaders_in = leaders(arcs, ways_in)
    leaders_out = leaders(backward_arcs, ways_out)
    for way_in in ways_in {
      partners = if leaders_in.has(way_in) { ways_out } else { leaders_out }
      for way_out in partners {
        if not gives_new_route(arcs, forward, way_in, way_out) { continue }
        length = way_in.length + way_out.length
        candidates.push(Candidate { group, way_in: way_in.arc, way_out: way_out.arc, length })
      }
    }
  }
}

// The first few of a node's ways that come from different nodes.
fn leaders(arcs: Arcs, ways: [Way]) -> List<Way> {
  var found = List<Way>()
  for way in ways {
    if found.size == max_leaders { break }
    if found.all(leader => leader.comes_from(arcs) != way.comes_from(arcs)) { found.push(way) }
  }

  found
}

fn gives_new_route(arcs: Arcs, forward: Search, way_in: Way, way_out: Way) -> Bool {
  next = way_out.arc else return way_in.arc is not none

  // If this is the search's own way to `next`, then the turn after it gives the same route. Keeping
  // both would reduce a long route once for each of its edges.
  if forward.previous[next] == way_in.arc { return false }
  not (way_in.arc is some(last) and arcs.is_u_turn(last, next))
}
