// All the solutions of some measurements, of which any may have a tolerance.

import ./basis { Basis, Expansion }
import ./evidence { Bound, Combination, Measurement, Range, Side }
import ./simplex
import ./tableau { Draft, Tableau }

// The measurements themselves are the survey's, which passes them in.
pub type Region { pub readonly basis: Basis, tableau: Tableau }

// The measurements must have a solution.
pub fn Region.of(measurements: [Measurement], edge_count: Size) -> Region {
  var region = Region { basis: Basis.new(edge_count), tableau: Tableau.new() }
  for number in 0..measurements.size {
    if region.admit_last(measurements[..number + 1]) is not none {
      panic("the measurements have a solution")
    }
  }

  region
}

// Adds the last of these measurements, unless no solution of the earlier ones fits it. Then this
// changes nothing, and returns a combination of independent ones that keeps its total out of reach.
pub fn Region.admit_last(edit self, measurements: [Measurement]) -> Combination? {
  earlier = measurements[..measurements.size - 1]
  next = measurements[earlier.size]
  edges = next.route.edges
  expansion = @basis.expand(edges) else {
    @basis.add(edges, earlier.size)
    @tableau.add_independent(next.total)
    return none
  }

  combination = checked(edges, :low, expansion, earlier).combination
  var draft = Draft.of(@tableau, earlier), last_move: Size? = none
  if next.side_passed_by(draft.total_of(combination.terms, combination.divisor)) is some(side) {
    last_move = simplex.push(edit draft, expansion, side.opposite(), next.limit(side))
    if last_move is none {
      return checked(
        edges,
        side.opposite(),
        simplex.held_expansion(draft, expansion),
        earlier,
      ).combination
    }
  }

  total = draft.total_of(combination.terms, combination.divisor)
  if next.side_passed_by(total) is not none { panic("the push reached its goal") }
  @tableau.apply(draft.into_edits())
  @tableau.add_combination(combination.terms, combination.divisor, total)

  // Held totals stay whole numbers this way, so fractions don't grow with every measurement.
  if last_move is some(slot) {
    var holding = Draft.of(@tableau, measurements)
    _ = holding.hold(slot, earlier.size)
    @tableau.apply(holding.into_edits())
  }

  none
}

// Returns the lowest and the highest total of these edges, or none if it can be anything.
pub fn Region.range(self, edges: [Size], measurements: [Measurement]) -> Range? {
  start = try @basis.expand(edges)
  Range {
    low: @furthest(edges, :low, start, measurements),
    high: @furthest(edges, :high, start, measurements),
  }
}

fn Region.furthest(
  self,
  edges: [Size],
  side: Side,
  start: Expansion,
  measurements: [Measurement],
) -> Bound {
  var draft = Draft.of(@tableau, measurements)
  _ = simplex.push(edit draft, start, side)
  found = checked(edges, side, simplex.held_expansion(draft, start), measurements)
  if draft.total_of(found.combination.terms, found.combination.divisor) != found.value {
    panic("a push reaches its bound")
  }

  found
}

fn checked(edges: [Size], side: Side, expansion: Expansion, measurements: [Measurement]) -> Bound {
  evidence.bound(edges, side, evidence.terms_of(expansion.weights), expansion.divisor, measurements)
    else panic("an expansion adds up to its route")
}
