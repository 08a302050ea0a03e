// A graph, the totals that have been measured on it, and what follows from them.

import big { Integer }
import splitmix
import ./basis { Basis }
import ./blind_spots { BlindSpots, trades }
import ./essentials { Essentials }
import ./evidence {
  Bound, Combination, Contradiction, Inference, Measurement, Range, Term, Tolerance,
  all_solutions_agree, changes_no_total, changes_none, exact, fit, is_reached, is_new_after_others,
  has_solution, is_new_information, solutions_differ, solves,
}
import ./fraction { Fraction }
import ./graph { Graph, Route }
import ./permitted { Permitted }
import ./solver { Solver }
import ./values { Values, unit }

// A measurement's number is its position in `measurements`.
pub type Survey {
  pub readonly graph: Graph,
  pub readonly measurements: List<Measurement>,
  basis: Basis,             // The routes that were measured with tolerance 0.
  solver: Solver,           // Those of them that the earlier ones didn't settle.
  essentials: Essentials?,  // This is only kept, and paid for, once a measurement has a tolerance.
}
  // The measurements never contradict each other.
  claim has_solution(@measurements)

  // The basis stands for just the routes that were measured exactly.
  claim every shift: Values {
    @basis.allows(shift) == changes_no_total(shift, exact(@measurements))
  }

  claim every values: Values {
    if solves(values, @measurements) { @basis.is_solved_by(values) }
  }

  claim if @essentials is some(essentials) {
    essentials.stand_for(@measurements)
  } else {
    every measurement in @measurements { measurement.tolerance == 0 }
  }

// One edge, or several in a row, whose total is pinned down.
pub data Run { route: Route, inference: Inference }

// One edge, or several in a row, whose total has a range.
pub data Stretch { route: Route, range: Range }

pub fn Survey.new(take graph: Graph) -> Survey {
  claim result.measurements.is_empty()

  (basis, solver) = (Basis.new(graph.edges.size), Solver.new(graph.edges.size))
  prove solves(Values { numerators: [] }, [])
  Survey { graph, measurements: [], basis, solver, essentials: none }
}

// Records all these measurements, or fails with the first contradiction among them.
pub fn Survey.of(take graph: Graph, measurements: [Measurement]) -> Survey fails Contradiction {
  claim succeeds == has_solution(measurements)
  claim if succeeds { result.measurements == measurements }
  claim if fails Contradiction(found) { found.is_real(measurements) }
  claim if fails Contradiction(found) { found.adds_up(measurements) }

  var survey = Survey.new(graph)
  for at, measurement in measurements {
    invariant survey.measurements == measurements[..at]

    survey.record(measurement.route, measurement.total, measurement.tolerance)
  }

  survey
}

// Adds a measurement, whose total may be off by up to `tolerance`. If it contradicts the earlier
// ones, this changes nothing, and fails with a set that can't all be true and has none to spare.
// The set ends with this measurement, under the number that it would have had.
// allow(slow-guard): checking a route takes less time than reducing it.
pub fn Survey.record(edit self, route: Route, total: Int, tolerance: Tolerance = 0)
    fails Contradiction {
  require @graph.has_route(route)
  spec offered = old @measurements + [Measurement { route, total, tolerance }]
  claim succeeds == has_solution(offered)
  claim @measurements == if succeeds { offered } else { old @measurements }
  claim if fails Contradiction(found) { found.is_real(offered) }
  claim if fails Contradiction(found) { found.adds_up(offered) }

  next = Measurement { route, total, tolerance }
  reduced = @basis.reduce(route.edges, total)

  // A combination may have thousands of terms, so it's only looked for if it may be needed.
  if not reduced.is_open() and not reduced.agrees() {
    expected = @infer(route.edges) else panic("the route is settled")
    if next.side_passed_by(expected.value) is not none {
      @measurements.push(next)
      fail refuse_last(edit @measurements, expected.terms, expected.divisor)
    }

    proof evidence.agreed_total_is_implied(@measurements, next, expected.value)
  }

  prove every values: Values {
    if not reduced.is_open() and solves(values, @measurements) { fit(values, next) }
  } by {
    if reduced.agrees() { evidence.own_total_fits(values, next) }
  }

  if tolerance > 0 and @essentials is none {
    @essentials = Essentials.of(@measurements, @graph.edges.size)
  }

  @measurements.push(next)
  if edit @essentials is some(essentials)
      and essentials.admit_last(@measurements, is_implied: not reduced.is_open()) is some(against) {
    fail refuse_last(edit @measurements, against.terms, against.divisor)
  }

  prove if @essentials is none { has_solution(offered) } by {
    if reduced.is_open() {
      evidence.any_total_fits(old @measurements, Measurement { route, total, tolerance })
    }
  }

  if tolerance == 0 and @basis.add_reduced(route.edges, total, reduced) {
    @solver.add(route.edges, @measurements.size - 1)
  }
}

// Removes the last measurement, which is at odds with this combination for its route.
fn refuse_last(
  edit measurements: List<Measurement>,
  terms: [Term],
  divisor: Integer,
) -> Contradiction {
  claim measurements == (old measurements)[..old measurements.size - 1]
  claim result.is_real(old measurements) and result.adds_up(old measurements)

  last = Term { measurement: measurements.size - 1, weight: divisor.neg() }
  found =
    evidence.refute(terms + [last], measurements) else panic("the two totals are too far apart")
  _ = measurements.pop()
  found
}

// Gives a measurement a new total, and a new tolerance unless that's left out. The survey is then
// just as if these had been recorded in the first place, and getting there takes about as long.
// If they contradict the other measurements, this changes nothing, and fails with a set that can't
// all be true and has none to spare. In that set, `number` stands for the new figures.
pub fn Survey.correct(edit self, number: Size, total: Int, tolerance: Tolerance? = none)
    fails Contradiction {
  require number < @measurements.size
  spec wrong = (old @measurements)[number]
  spec right = Measurement { route: wrong.route, total, tolerance: tolerance else wrong.tolerance }
  spec offered = (old @measurements)[..number] + [right] + (old @measurements)[number + 1..]
  claim succeeds == has_solution(offered)
  claim if succeeds { @measurements == offered } else { identical(self, old self) }
  claim identical(@graph, old @graph)
  claim if fails Contradiction(found) { found.is_real(offered) }
  claim if fails Contradiction(found) { found.adds_up(offered) }
  claim if fails Contradiction(found) {
    any term in found.terms { term.measurement == number }
  }

  // No other measurement is changed, dropped or renumbered.
  claim @measurements.size == old @measurements.size
  claim every other, measurement in old @measurements {
    other == number or @measurements[other] == measurement
  }

  // Nobody is stuck with a total, since its tolerance can always be widened.
  claim if (total - wrong.total).abs() <= right.tolerance - wrong.tolerance { succeeds }

  prove if (total - wrong.total).abs() <= right.tolerance - wrong.tolerance {
    has_solution(offered)
  } by {
    evidence.wider_one_fits(@measurements, number, right)
  }

  // All that's been worked out depends on the old figures, so none of it is kept.
  var fresh = Survey.new(copy @graph)
  for at, measurement in @measurements {
    invariant fresh.measurements == offered[..at] and identical(fresh.graph, @graph)

    prove every found: Contradiction {
      if found.adds_up(offered[..at + 1]) { found.adds_up(offered) }
    } by {
      evidence.later_ones_add_nothing(found.terms, offered, at + 1)
    }

    if at == number {
      fresh.record(measurement.route, total, tolerance else measurement.tolerance)
    } else {
      fresh.record(measurement.route, measurement.total, measurement.tolerance)
    }
  }

  self = fresh
}

// Returns an edge's value and the combination that proves it, or none if solutions differ on it.
// Like `predict` and `runs`, this uses only the measurements with tolerance 0.
pub fn Survey.value(self, edge: Size) -> Inference? {
  require edge < @graph.edges.size
  claim if result is none { solutions_differ(exact(@measurements), [edge]) }
  claim if result is some(found) { all_solutions_agree(@measurements, [edge], found.value) }
  claim if result is some(found) { found.is_forced([edge], @measurements) }
  claim if result is some(found) { found.adds_up([edge], @measurements) }

  @infer([edge])
}

// Returns a route's total and the combination that proves it, or none if solutions differ on it.
// The total may be known even if none of the route's edges is.
// allow(slow-guard): checking a route takes less time than reducing it.
pub fn Survey.predict(self, route: Route) -> Inference? {
  require @graph.has_route(route)
  claim if result is none { solutions_differ(exact(@measurements), route.edges) }
  claim if result is some(found) { all_solutions_agree(@measurements, route.edges, found.value) }
  claim if result is some(found) { found.is_forced(route.edges, @measurements) }
  claim if result is some(found) { found.adds_up(route.edges, @measurements) }

  @infer(route.edges)
}

// Returns the lowest and the highest value that an edge has in any solution, each with a
// combination that proves it, or none if it can be anything.
pub fn Survey.range(self, edge: Size) -> Range? {
  require edge < @graph.edges.size
  claim if result is none {
    every total: Fraction { is_reached(@measurements, [edge], total) }
  }

  claim (result is none) == is_new_information([edge], @measurements)
  claim if result is some(found) { found.is_tight([edge], @measurements) }
  claim if result is some(found) { found.adds_up([edge], @measurements) }

  @infer_range([edge])
}

// Returns the same for a route's total. It may be narrower than its edges' ranges would suggest,
// and may exist though none of those does.
// allow(slow-guard): checking a route takes less time than reducing it.
pub fn Survey.predict_range(self, route: Route) -> Range? {
  require @graph.has_route(route)
  claim (result is none) == is_new_information(route.edges, @measurements)
  claim if result is none {
    every total: Fraction { is_reached(@measurements, route.edges, total) }
  }

  claim if result is some(found) { found.is_tight(route.edges, @measurements) }
  claim if result is some(found) { found.adds_up(route.edges, @measurements) }

  @infer_range(route.edges)
}

// The route has the same nodes and edges as part of a measured one.
pub spec fn is_stretch_of(route: Route, measurements: [Measurement], exact_only: Bool) -> Bool {
  any measurement in measurements {
    (measurement.tolerance == 0 or not exact_only)
      and any from in 0..measurement.route.edges.size { route.starts_at(from, measurement.route) }
  }
}

// Returns the finest pieces of the exactly measured routes that are pinned down: every stretch that
// has a known total and can't be cut into two that do. That includes each edge that has a value. A
// run is listed once, in the order and direction in which it was first measured exactly.
pub fn Survey.runs(self) -> List<Run> {
  claim every run in result {
    all_solutions_agree(@measurements, run.route.edges, run.inference.value)
      and run.inference.is_forced(run.route.edges, @measurements)
      and run.inference.adds_up(run.route.edges, @measurements)
  }

  // The nodes that a run is shown with are those that its edges join.
  claim every run in result { is_stretch_of(run.route, @measurements, exact_only: true) }

  // Each shows an edge's number where this graph has several.
  claim every run in result { run.route.is_marked_for(@graph.edges) }

  var runs = List<Run>()
  for route in @finest_pieces(@basis.tidied(), exact_only: true) {
    inference = @infer(route.edges) else panic("the stretch is pinned down")
    runs.push(Run { route, inference })
  }

  runs
}

// Returns the finest pieces of all the measured routes that have a range, which are chosen and
// ordered as runs are. That includes each edge that has a range.
pub fn Survey.stretches(self) -> List<Stretch> {
  claim every stretch in result {
    stretch.range.is_tight(stretch.route.edges, @measurements)
      and stretch.range.adds_up(stretch.route.edges, @measurements)
  }

  claim every stretch in result {
    is_stretch_of(stretch.route, @measurements, exact_only: false)
      and stretch.route.is_marked_for(@graph.edges)
  }

  var stretches = List<Stretch>()
  for route in @finest_pieces(@full_basis().tidied(), exact_only: false) {
    range = @infer_range(route.edges) else panic("the stretch has a range")
    stretches.push(Stretch { route, range })
  }

  stretches
}

// Returns a permitted route that has no range yet, with the fewest edges that any such route
// has. Returns none if there's nothing more to learn from the permitted routes.
// allow(slow-guard): comparing the graphs takes less time than the search.
pub fn Survey.suggest(self, permitted: Permitted) -> Route? {
  require permitted.is_for(@graph)
  claim if result is some(route) {
    permitted.routes.has(route) and is_new_information(route.edges, @measurements)
  }

  claim (result is none)
    == every route in permitted.routes { not is_new_information(route.edges, @measurements) }

  basis = @full_basis().tidied()
  for route in permitted.routes {
    shift = basis.shift_that_changes(route.edges) else continue
    if not evidence.shows_new_information(shift, route.edges, @measurements) {
      panic("a shift changes no measured total")
    }

    return route
  }

  none
}

// Returns all the routes that `suggest` would, if each were measured in turn. No fewer routes would
// reveal all that the permitted ones can. Each adds information, in whatever order they're
// measured.
// allow(slow-guard): comparing the graphs takes less time than the search.
pub fn Survey.plan(self, permitted: Permitted) -> List<Route> {
  require permitted.is_for(@graph)
  claim every at, route in result {
    permitted.routes.has(route) and is_new_after_others(result, at, @measurements)
  }

  // Once they're measured, the permitted routes have nothing more to tell.
  claim every shift: Values {
    if changes_no_total(shift, @measurements) and changes_none(shift, result) {
      changes_none(shift, permitted.routes)
    }
  }

  var basis = @full_basis().tidied(), routes = List<Route>()
  for route in permitted.routes {
    invariant every shift: Values {
      basis.allows(shift)
        == (changes_no_total(shift, @measurements) and changes_none(shift, routes))
    }

    if basis.add(route.edges) {
      proof evidence.all_stay_new(routes, route, @measurements)
      routes.push(route)
    }
  }

  routes
}

// No route that's been measured, or that `permitted` keeps, would show this shift.
pub spec fn is_unseen(shift: Values, measurements: [Measurement], permitted: Permitted) -> Bool {
  changes_no_total(shift, measurements) and changes_none(shift, permitted.routes)
}

// Says what would still be unknown if every permitted route were measured too.
// allow(slow-guard): comparing the graphs takes less time than the search.
pub fn Survey.blind_spots(self, permitted: Permitted) -> BlindSpots {
  require permitted.is_for(@graph)
  claim every group in result.inseparable {
    every a in group {
      every b in group {
        a == b or any shift: Values {
          trades(shift, a, b) and is_unseen(shift, @measurements, permitted)
        }
      }
    }
  }

  claim every edge: Size {
    result.never_crossed.has(edge)
      == (edge < @graph.edges.size and is_unseen(unit(edge), @measurements, permitted))
  }

  claim every edge: Size {
    result.never_pinned.has(edge)
      == (edge < @graph.edges.size and any shift: Values {
        shift.at(edge) != 0 and is_unseen(shift, @measurements, permitted)
      })
  }

  var basis = @full_basis().tidied(), routes = List<read Route>()
  for done, measurement in @measurements {
    invariant routes.size == done and every i in 0..done { routes[i] == @measurements[i].route }

    routes.push(measurement.route)
  }

  for done, route in permitted.routes {
    invariant every shift: Values {
      basis.allows(shift)
        == (changes_no_total(shift, @measurements)
          and changes_none(shift, permitted.routes[..done]))
    }

    if basis.add(route.edges) { routes.push(route) }
  }

  blind_spots.find(routes, basis, @graph.edges.size)
}

// All the measured routes, whatever their tolerances.
fn Survey.full_basis(self) -> read Basis {
  claim every shift: Values {
    result.allows(shift) == changes_no_total(shift, @measurements)
  }

  if @essentials is some(essentials) { essentials.region.basis } else { @basis }
}

// Returns the finest stretches of the measured routes that `basis` spans, each once.
fn Survey.finest_pieces(self, basis: Basis, exact_only: Bool) -> List<Route> {
  claim every route in result {
    is_stretch_of(route, @measurements, exact_only) and route.is_marked_for(@graph.edges)
  }

  shift = basis.shift(edge => Int(splitmix.mix(u64(edge + 1)) >> 1))
  var pieces = List<Route>(), seen = Set<List<Size>>()
  for measurement in @measurements {
    if exact_only and measurement.tolerance > 0 { continue }
    for (from, to) in pinned_stretches(basis, measurement.route.edges, shift) {
      edges = measurement.route.edges[from..to]
      if seen.has(edges.reversed()) or not seen.add(edges) { continue }
      pieces.push(@graph.adopt(measurement.route.between(from, to)))
    }
  }

  pieces
}

// For each position along `edges`, finds the shortest pinned stretch that ends there, if any.
//
// A pinned stretch adds up to 0 in any shift, so its ends have the same running sum. In a scrambled
// shift hardly any others do, which saves trying every pair of positions.
fn pinned_stretches(basis: Basis, edges: [Size], shift: [Integer]) -> List<(Size, Size)> {
  var stretches = List<(Size, Size)>()
  var sum = Integer.from_int(0), positions = Map<Integer, List<Size>>()
  for at, edge in edges {
    positions.get_or_insert(sum, []).push(at)
    sum = sum.add(shift[edge])
    starts = positions.get(sum) else continue
    from = starts.last_where(start => basis.spans(edges[start..at + 1])) else continue
    stretches.push((from, at + 1))
  }

  stretches
}

fn Survey.infer(self, edges: [Size]) -> Inference? {
  claim (result is none) == is_new_information(edges, exact(@measurements))
  claim if result is none { solutions_differ(exact(@measurements), edges) } by {
    evidence.new_information_is_open(exact(@measurements), edges)
  }

  claim if result is some(found) { all_solutions_agree(@measurements, edges, found.value) }
  claim if result is some(found) { found.is_forced(edges, @measurements) }
  claim if result is some(found) { found.adds_up(edges, @measurements) }

  expansion = @solver.expand(edges) else {
    if @basis.spans(edges) { panic("a settled route has an expansion") }
    return none
  }

  evidence.infer(edges, expansion.terms, expansion.divisor, @measurements)
    else panic("an expansion adds up to its route")
}

fn Survey.infer_range(self, edges: [Size]) -> Range? {
  claim (result is none) == is_new_information(edges, @measurements)
  claim if result is none {
    every total: Fraction { is_reached(@measurements, edges, total) }
  } by {
    evidence.any_total_is_reached(
      @measurements,
      edges,
      total.numerator.value(),
      total.denominator.value(),
    )
  }

  claim if result is some(found) { found.is_tight(edges, @measurements) }
  claim if result is some(found) { found.adds_up(edges, @measurements) }

  if @infer(edges) is some(inference) {
    Inference { value, terms, divisor } = inference
    end = Bound {
      value,
      combination: Combination { terms, divisor, allowance: Integer.from_int(0) },
    }

    return Range { low: end, high: end }
  }

  (try @essentials).range(edges, @measurements)
}
