// Lists the routes that never revisit a node. With one-way edges, it's NP-hard even to say whether
// an edge is on such a route, so this tries them all.

import ./arcs { Arcs }
import ./endpoints { Group }

// The search gave up, since it needed more than this many steps.
pub data TooManyPaths { max_steps: Size }

pub TooManyPaths is Shown {
  fn text(self) -> Text {
    "listing the simple paths takes over {@max_steps} steps: raise max_steps, or use Permitted.between"
  }
}

pub data Found { start: Size, edges: List<Size> }

// A node on the current route, and how many of its arcs have been tried.
type Stop { node: Size, tried: Size = 0 }

// Returns the routes, shortest first. Trying an arc takes a step, and so does each edge of a route
// that's found, so `max_steps` limits both time and memory.
pub fn find_all(arcs: Arcs, groups: [Group], max_steps: Size) -> List<Found> fails TooManyPaths {
  // Many starts can share many ends, so listing each start's own would take quadratic time.
  ends = groups.map(group => Set.of(group.ends))
  var groups_from = Map<Size, List<Size>>()
  for number, group in groups {
    for start in group.starts { groups_from.get_or_insert(start, []).push(number) }
  }

  var found = List<Found>(), steps = 0
  for start, own_groups in groups_from {
    var stops: List<Stop> = [Stop { node: start }], edges = List<Size>()
    var visited = Set.of([start])
    while edit stops.last() is some(stop) {
      number = arcs.leaving[stop.node].get(stop.tried) else {
        visited.swap_remove(stop.node)
        _ = stops.pop()
        _ = edges.pop()
        continue
      }

      stop.tried += 1
      arc = arcs.all[number]
      is_new = visited.add(arc.to)
      closes_cycle = arc.to == start and edges.last() != arc.edge
      is_route = (is_new or closes_cycle) and own_groups.any(group => ends[group].has(arc.to))
      steps += if is_route { edges.size + 2 } else { 1 }
      if steps > max_steps { fail TooManyPaths { max_steps } }

      if is_route { found.push(Found { start, edges: edges + [arc.edge] }) }
      if is_new {
        stops.push(Stop { node: arc.to })
        edges.push(arc.edge)
      }
    }
  }

  found.sort_by_int(route => route.edges.size)
  found
}
