// All the solutions of some measurements, of which any may have a tolerance.

part proofs/region

import big { Integer }
import ./basis { Basis }
import ./evidence {
  Bound, Combination, Measurement, Range, Side, Term, changes_no_total, has_solution,
  is_new_information, is_reached, proves_end, solves, stays_within,
}
import ./fraction { divide_exactly, gcd, is_one }
import ./repeats { Repeats }
import ./simplex
import ./solver { Expansion, Solver }
import ./tableau { Draft, Tableau }
import ./values { Values }

// The measurements themselves are the caller's, which passes them in.
pub type Region { pub readonly basis: Basis, solver: Solver, tableau: Tableau, repeats: Repeats }

pub spec fn Region.stands_for(self, measurements: [Measurement]) -> Bool {
  @tableau.stands_for(measurements)
    and @repeats.stand_for(measurements)
    and has_solution(measurements)
    and every shift: Values {
      @basis.allows(shift) == changes_no_total(shift, measurements)
    }
}

pub fn Region.new(edge_count: Size) -> Region {
  claim result.stands_for([])

  Region {
    basis: Basis.new(edge_count),
    solver: Solver.new(edge_count),
    tableau: Tableau.new(),
    repeats: Repeats.new(),
  }
}

// Adds the last of these measurements, unless no solution of the earlier ones fits it. Then this
// changes nothing, and returns a combination of independent ones that keeps its total out of reach.
pub fn Region.admit_last(edit self, measurements: [Measurement]) -> Combination? {
  proved require measurements.size > 0, @stands_for(measurements[..measurements.size - 1])
  claim @stands_for(
    if result is none { measurements } else { measurements[..measurements.size - 1] }
  )

  earlier = measurements[..measurements.size - 1]
  next = measurements[earlier.size]
  edges = next.route.edges
  expansion = @solver.expand(edges) else {
    if not @basis.add(edges) { panic("a settled route has an expansion") }
    @solver.add(edges, earlier.size)
    @tableau.add_independent(measurements)
    @repeats.add_independent(measurements)
    return none
  }

  combination = checked(edges, :low, expansion, earlier).combination  // Either side would do.
  proof combination_adds_nothing(combination, edges, earlier)
  var draft = Draft.of(@tableau, earlier), last_move: Size? = none
  if next.side_passed_by(draft.total_of(combination.terms, combination.divisor)) is some(side) {
    last_move = simplex.push(edit draft, expansion, side.opposite(), next.limit(side))
    if last_move is none {
      return checked(
        edges,
        side.opposite(),
        simplex.held_expansion(draft, expansion),
        earlier,
      ).combination
    }
  }

  @tableau.apply(draft.into_edits(), earlier)
  @tableau.add_combination(combination, measurements)
  @repeats.add_combination(combination, measurements)

  // Held totals stay whole numbers this way, so fractions don't grow with every measurement.
  if last_move is some(slot) {
    var holding = Draft.of(@tableau, measurements)
    _ = holding.hold(slot, earlier.size)
    @tableau.apply(holding.into_edits(), measurements)
  }

  none
}

// Returns the lowest and the highest total of these edges, or none if it can be anything.
pub fn Region.range(self, edges: [Size], measurements: [Measurement]) -> Range? {
  proved require @stands_for(measurements)
  claim (result is none) == is_new_information(edges, measurements)
  claim if result is some(found) { found.is_tight(edges, measurements) }
  claim if result is some(found) { found.adds_up(edges, measurements) }

  start = @solver.expand(edges) else {
    if @basis.spans(edges) { panic("a settled route has an expansion") }
    return none
  }

  low = @furthest(edges, :low, start, measurements)
  proof combination_adds_nothing(low.combination, edges, measurements)
  Range { low, high: @furthest(edges, :high, start, measurements) }
}

fn Region.furthest(
  self,
  edges: [Size],
  side: Side,
  start: Expansion,
  measurements: [Measurement],
) -> Bound {
  proved require @stands_for(measurements)
  claim result.combination.stands_for(edges, measurements)
  claim proves_end(result, side, edges, measurements)
    and is_reached(measurements, edges, result.value)
  claim every values: Values {
    if solves(values, measurements) { stays_within(values, edges, side, result.value) }
  }

  var stops = List<Term>(), tied = Expansion { terms: [], divisor: Integer.from_int(1) }
  for term in start.terms {
    if @repeats.stop_for(term, side) is some(measurement) {
      stops.push(Term { measurement, weight: term.weight })
    } else {
      tied.terms.push(term)
    }
  }

  var draft = Draft.of(@tableau, measurements)
  _ = simplex.push(edit draft, tied, side)
  expansion = joined(stops, simplex.held_expansion(draft, tied), start.divisor)
  found = checked(edges, side, expansion, measurements)
  terms = found.combination.terms
  if not (@repeats.are_stops(terms, side) and terms.all(term => {
    @repeats.is_loose(term.measurement) or draft.is_at_limit(term.measurement, term.side_for(side))
  })) {
    panic("a push reaches its bound")
  }

  proof end_is_reached(found, side, edges, draft, @repeats)
  found
}

// The sum of these terms and an expansion, over `divisor`, in lowest terms.
fn joined(take terms: List<Term>, take rest: Expansion, divisor: Integer) -> Expansion {
  if not is_one(rest.divisor) {
    for edit term in terms { term.weight = term.weight.mul(rest.divisor) }
  }

  terms.append(take rest.terms)
  terms.sort_by_int(term => term.measurement)
  whole = divisor.mul(rest.divisor)
  var common = copy whole
  for term in terms {
    if is_one(common) { return Expansion { terms, divisor: whole } }
    common = gcd(common, term.weight)
  }

  for edit term in terms { term.weight = divide_exactly(term.weight, common) }
  Expansion { terms, divisor: divide_exactly(whole, common) }
}

fn checked(
  edges: [Size],
  side: Side,
  take expansion: Expansion,
  measurements: [Measurement],
) -> Bound {
  evidence.bound(edges, side, expansion.terms, expansion.divisor, measurements)
    else panic("an expansion adds up to its route")
}
