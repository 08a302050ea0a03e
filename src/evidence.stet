// The evidence that comes with an answer, and the checks of it. Row reduction is proved to know
// which routes are settled, but a solver only proposes their weights. These checks are proved to
// accept only true answers.

part proofs/evidence

import big { Integer }
import ./fraction { Fraction, is_ratio }
import ./graph { Route }
import ./values { Values, along_mix, crossings, mix, shifted }

// How far a total may be from the truth, either way.
pub type Tolerance = Int where it >= 0

// The total can be in any unit. Choose one that's small enough to make it a whole number.
pub data Measurement { route: Route, total: Int, tolerance: Tolerance = 0 }

// One end of a range, or of the totals that a measurement admits.
pub table Side | sign: Int {
  low          | -1
  high         | 1
}

pub fn Side.opposite(self) -> Side {
  if self == :low { :high } else { :low }
}

// The lowest or the highest total that the route can really have.
internal fn Measurement.limit(self, side: Side) -> Integer {
  Integer.from_int(@total).add_int(side.sign * @tolerance)
}

// Returns the side on which this total is outside the tolerance, or none if it's within it.
internal fn Measurement.side_passed_by(self, total: Fraction) -> Side? {
  claim (result is none) == admits(self, total)

  if total.compare(Fraction.whole(@limit(:low))) < 0 { return :low }
  if total.compare(Fraction.whole(@limit(:high))) > 0 { :high } else { none }
}

// One measurement, by its number, taken `weight` times. A negative weight subtracts it.
pub data Term { measurement: Size, weight: Integer }

// The side that this term's measurement goes to, to take the term's combination to `side`.
internal fn Term.side_for(self, side: Side) -> Side {
  if @weight.negative { side.opposite() } else { side }
}

// The terms' routes add up to `divisor` times the route that was asked about. So their totals add
// up to `divisor` times its `value`.
pub data Inference { value: Fraction, terms: List<Term>, divisor: Integer }

// The terms' routes add up to `divisor` times the route that was asked about. So their totals add
// up to `divisor` times its total, give or take `allowance`, the sum of each tolerance times the
// size of its weight.
pub data Combination { terms: List<Term>, divisor: Integer, allowance: Integer }

// One end of a range. The combination's totals, less its allowance for the low end or plus it for
// the high end, add up to its divisor times `value`.
pub data Bound { value: Fraction, combination: Combination }

// The lowest and the highest total that any solution gives an edge or a route.
pub data Range { low: Bound, high: Bound }

// The terms' routes cancel out, but their totals add up to `mismatch`. That's further from 0 than
// their `allowance`. So at least one of these measurements is wrong.
pub data Contradiction {
  terms: List<Term>,
  mismatch: Integer,
  allowance: Integer = Integer.from_int(0),
}

// The numbers of the measurements that can't all be true.
pub fn Contradiction.measurements(self) -> List<Size> { @terms.map(term => term.measurement) }

// Leaves out a tolerance of 0, so that a program that gives none never sees one.
pub Measurement is Shown {
  fn text(self) -> Text {
    tolerance = if @tolerance == 0 { "" } else { ", tolerance: {@tolerance}" }
    "Measurement \{ route: {@route}, total: {@total}{tolerance} }"
  }
}

pub Inference is Shown {
  fn text(self) -> Text { "{@value} = {quotient(@terms, @divisor)}" }
}

pub Combination is Shown {
  fn text(self) -> Text { quotient(@terms, @divisor) }
}

pub Bound is Shown {
  fn text(self) -> Text { "{@value}, by {@combination}" }
}

pub Range is Shown {
  fn text(self) -> Text { "{@low.value} to {@high.value}" }
}

pub Contradiction is Shown {
  fn text(self) -> Text {
    expected = if @allowance.is_zero() { "0" } else { "within {@allowance} of 0" }
    "{formula(@terms)} should be {expected}, but is {@mismatch}"
  }
}

fn quotient(terms: [Term], divisor: Integer) -> Text {
  if divisor.to_int() == 1 { formula(terms) } else { "({formula(terms)}) / {divisor}" }
}

// Writes terms as in "m0 - 2*m3".
fn formula(terms: [Term]) -> Text {
  var text = ""
  for i, term in terms {
    if i > 0 {
      text.add(if term.weight.negative { " - " } else { " + " })
    }

    if i == 0 and term.weight.negative { text.add("-") }
    if term.weight.magnitude.to_u64() != 1 { text.add("{term.weight.magnitude}*") }
    text.add("m{term.measurement}")
  }

  text
}

// The total is within the measurement's tolerance.
pub spec fn admits(measurement: Measurement, total: Fraction) -> Bool {
  (measurement.total - measurement.tolerance) * total.denominator.value()
    <= total.numerator.value()
    <= (measurement.total + measurement.tolerance) * total.denominator.value()
}

// The values give `edges` this total.
pub spec fn gives(values: Values, edges: [Size], total: Fraction) -> Bool {
  is_ratio(total, values.along(edges), values.denominator)
}

// The measurements that have no tolerance.
pub spec fn exact(measurements: [Measurement]) -> List<Measurement> {
  measurements.filter(measurement => measurement.tolerance == 0)
}

pub spec fn fit(values: Values, measurement: Measurement) -> Bool {
  (measurement.total - measurement.tolerance) * values.denominator
    <= values.along(measurement.route.edges)
    <= (measurement.total + measurement.tolerance) * values.denominator
}

internal spec fn Measurement.end(self, side: Side) -> Int { @total + side.sign * @tolerance }

// The values put the route's total at one end of its tolerance.
pub spec fn at_limit(values: Values, measurement: Measurement, side: Side) -> Bool {
  values.along(measurement.route.edges) == measurement.end(side) * values.denominator
}

pub spec fn solves(values: Values, measurements: [Measurement]) -> Bool {
  every measurement in measurements { fit(values, measurement) }
}

// The measurements can all be true.
pub spec fn has_solution(measurements: [Measurement]) -> Bool {
  any values: Values { solves(values, measurements) }
}

// Two solutions of the measurements give `edges` different totals.
pub spec fn solutions_differ(measurements: [Measurement], edges: [Size]) -> Bool {
  any a: Values {
    any b: Values {
      solves(a, measurements)
        and solves(b, measurements)
        and a.along(edges) * b.denominator != b.along(edges) * a.denominator
    }
  }
}

// Some solution of the measurements gives `edges` this total.
pub spec fn is_reached(measurements: [Measurement], edges: [Size], total: Fraction) -> Bool {
  any values: Values { solves(values, measurements) and gives(values, edges, total) }
}

// The values give `edges` a total that isn't beyond `end`, on this side.
pub spec fn stays_within(values: Values, edges: [Size], side: Side, end: Fraction) -> Bool {
  total = values.along(edges) * end.denominator.value()
  limit = end.numerator.value() * values.denominator
  match side {
    :low => total >= limit
    :high => total <= limit
  }
}

// Every solution gives `edges` a total in the range, and some solution reaches each end.
pub spec fn Range.is_tight(self, edges: [Size], measurements: [Measurement]) -> Bool {
  (every values: Values {
    if solves(values, measurements) {
      stays_within(values, edges, :low, @low.value)
        and stays_within(values, edges, :high, @high.value)
    }
  })
    and is_reached(measurements, edges, @low.value)
    and is_reached(measurements, edges, @high.value)
}

// Whether these values fit the measurements that `terms` names.
pub spec fn fit_terms(values: Values, terms: [Term], measurements: [Measurement]) -> Bool {
  every term in terms {
    term.measurement < measurements.size and fit(values, measurements[term.measurement])
  }
}

// Every solution of the measurements that the inference names gives `edges` its value.
pub spec fn Inference.is_forced(self, edges: [Size], measurements: [Measurement]) -> Bool {
  every values: Values {
    if fit_terms(values, @terms, measurements) {
      values.along(edges) * @value.denominator.value()
        == @value.numerator.value() * values.denominator
    }
  }
}

// Every solution of all the measurements gives `edges` this total.
pub spec fn all_solutions_agree(
  measurements: [Measurement],
  edges: [Size],
  total: Fraction,
) -> Bool {
  every values: Values {
    if solves(values, measurements) {
      values.along(edges) * total.denominator.value()
        == total.numerator.value() * values.denominator
    }
  }
}

// The measurements that the contradiction names exist, and have no solution.
pub spec fn Contradiction.is_real(self, measurements: [Measurement]) -> Bool {
  (every term in @terms { term.measurement < measurements.size })
    and every values: Values { not fit_terms(values, @terms, measurements) }
}

// How many times the term's route crosses an edge, times its weight.
pub spec fn Term.crossings(self, measurements: [Measurement], edge: Int) -> Int {
  measurement = measurements.get(@measurement) else return 0
  @weight.value() * crossings(measurement.route.edges, edge)
}

// The term's measured total, times its weight.
pub spec fn Term.total(self, measurements: [Measurement]) -> Int {
  measurement = measurements.get(@measurement) else return 0
  @weight.value() * measurement.total
}

// The term's tolerance, times the size of its weight.
pub spec fn Term.allowance(self, measurements: [Measurement]) -> Int {
  measurement = measurements.get(@measurement) else return 0
  @weight.value().abs() * measurement.tolerance
}

pub spec fn weighted_crossings(terms: [Term], measurements: [Measurement], edge: Int) -> Int {
  terms.sum(term => term.crossings(measurements, edge))
}

pub spec fn weighted_total(terms: [Term], measurements: [Measurement]) -> Int {
  terms.sum(term => term.total(measurements))
}

pub spec fn weighted_allowance(terms: [Term], measurements: [Measurement]) -> Int {
  terms.sum(term => term.allowance(measurements))
}

// What the values give the term's route, times its weight.
pub spec fn term_along(term: Term, measurements: [Measurement], values: Values) -> Int {
  measurement = measurements.get(term.measurement) else return 0
  term.weight.value() * values.along(measurement.route.edges)
}

pub spec fn weighted_along(terms: [Term], measurements: [Measurement], values: Values) -> Int {
  terms.sum(term => term_along(term, measurements, values))
}

// Whatever the values, the weighted routes' totals make `divisor` times that of `edges`.
pub spec fn Combination.stands_for(self, edges: [Size], measurements: [Measurement]) -> Bool {
  @divisor.value() > 0
    and (every term in @terms { term.measurement < measurements.size })
    and every values: Values {
      weighted_along(@terms, measurements, values) == @divisor.value() * values.along(edges)
    }
}

// The sums that a caller would do by hand for one end of a range. The weighted routes make
// `divisor` times `edges`, edge by edge. The weighted totals, less the allowance or plus it, make
// `divisor` times the end.
pub spec fn proves_end(end: Bound, side: Side, edges: [Size], measurements: [Measurement]) -> Bool {
  Combination { terms, divisor, allowance } = end.combination
  total = weighted_total(terms, measurements)
  divisor.value() > 0
    and (every term in terms { term.measurement < measurements.size })
    and (every edge: Size {
      weighted_crossings(terms, measurements, edge) == divisor.value() * crossings(edges, edge)
    })
    and weighted_allowance(terms, measurements) == allowance.value()
    and is_ratio(
      end.value,
      if side == :low { total - allowance.value() } else { total + allowance.value() },
      divisor.value(),
    )
}

pub spec fn Range.adds_up(self, edges: [Size], measurements: [Measurement]) -> Bool {
  proves_end(@low, :low, edges, measurements) and proves_end(@high, :high, edges, measurements)
}

// The sums that a caller would do by hand. The weighted routes make `divisor` times `edges`, edge
// by edge, and the weighted totals make `divisor` times the value, with no tolerance.
pub spec fn Inference.adds_up(self, edges: [Size], measurements: [Measurement]) -> Bool {
  @divisor.value() > 0
    and (every term in @terms { term.measurement < measurements.size })
    and weighted_allowance(@terms, measurements) == 0
    and (every edge: Size {
      weighted_crossings(@terms, measurements, edge) == @divisor.value() * crossings(edges, edge)
    })
    and weighted_total(@terms, measurements) * @value.denominator.value()
      == @divisor.value() * @value.numerator.value()
}

// The weighted routes cancel out, edge by edge, and the weighted totals make `mismatch`, which
// the weighted tolerances don't cover.
pub spec fn Contradiction.adds_up(self, measurements: [Measurement]) -> Bool {
  @mismatch.value().abs() > @allowance.value()
    and (every term in @terms { term.measurement < measurements.size })
    and (every edge: Size { weighted_crossings(@terms, measurements, edge) == 0 })
    and weighted_total(@terms, measurements) == @mismatch.value()
    and weighted_allowance(@terms, measurements) == @allowance.value()
}

// An equation that's being added up: each edge's value times its count makes `total`, give or
// take `allowance`.
type Equation { counts: Map<Size, Integer>, total: Integer, allowance: Integer }

spec fn weigh(counts: Map<Size, Integer>, values: Values) -> Int {
  counts.entry_list().sum(entry => entry.value.value() * values.at(entry.key))
}

spec fn count_at(counts: Map<Size, Integer>, edge: Size) -> Int {
  if counts.get(edge) is some(count) { count.value() } else { 0 }
}

spec fn Equation.holds(self, values: Values) -> Bool {
  (@total.value() - @allowance.value()) * values.denominator
    <= weigh(@counts, values)
    <= (@total.value() + @allowance.value()) * values.denominator
}

fn add_edge(edit counts: Map<Size, Integer>, edge: Size, weight: Integer) {
  claim every values: Values {
    weigh(counts, values) == weigh(old counts, values) + weight.value() * values.at(edge)
  }

  claim every other: Size {
    count_at(counts, other)
      == count_at(old counts, other) + if other == edge { weight.value() } else { 0 }
  }

  counts[edge] = if counts.get(edge) is some(count) { count.add(weight) } else { weight }
}

fn add_edges(edit counts: Map<Size, Integer>, edges: [Size], weight: Integer) {
  claim every values: Values {
    weigh(counts, values) == weigh(old counts, values) + weight.value() * values.along(edges)
  }

  claim every edge: Size {
    count_at(counts, edge) == count_at(old counts, edge) + weight.value() * crossings(edges, edge)
  }

  for edge in edges { add_edge(edit counts, edge, weight) }
}

fn cancels_out(counts: Map<Size, Integer>) -> Bool {
  claim if result {
    every values: Values { weigh(counts, values) == 0 }
  }

  claim if result {
    every edge: Size { count_at(counts, edge) == 0 }
  }

  counts.all((_, count) => count.is_zero())
}

// The equation is the weighted sum of the terms' measurements.
spec fn Equation.is_sum_of(self, terms: [Term], measurements: [Measurement]) -> Bool {
  (every edge: Size {
    count_at(@counts, edge) == weighted_crossings(terms, measurements, edge)
  })
    and (every values: Values {
      weigh(@counts, values) == weighted_along(terms, measurements, values)
    })
    and @total.value() == weighted_total(terms, measurements)
    and @allowance.value() == weighted_allowance(terms, measurements)
}

fn add_up(terms: [Term], measurements: [Measurement]) -> Equation {
  require terms.all(term => term.measurement < measurements.size)
  claim every values: Values {
    if fit_terms(values, terms, measurements) { result.holds(values) }
  } by {
    terms_stay_close(values, terms, measurements)
  }

  claim result.is_sum_of(terms, measurements)

  add_up_in_words(terms, measurements) else add_up_any(terms, measurements)
}

fn add_up_any(terms: [Term], measurements: [Measurement]) -> Equation {
  proved require every term in terms { term.measurement < measurements.size }
  claim result.is_sum_of(terms, measurements)

  var counts = Map<Size, Integer>(), total = Integer.from_int(0), allowance = Integer.from_int(0)
  for at, term in terms {
    invariant allowance.value() == weighted_allowance(terms[..at], measurements)

    measurement = measurements[term.measurement]
    add_edges(edit counts, measurement.route.edges, term.weight)
    total = total.add(term.weight.mul_int(measurement.total))
    if measurement.tolerance > 0 {
      allowance = allowance.add(term.weight.abs().mul_int(measurement.tolerance))
    }
  }

  Equation { counts, total, allowance }
}

// This is ten times as quick, but gives up if a number outgrows its words. It also does if there
// are too few terms to pay for a list of all the edges.
fn add_up_in_words(terms: [Term], measurements: [Measurement]) -> Equation? {
  proved require every term in terms { term.measurement < measurements.size }
  claim if result is some(sum) { sum.is_sum_of(terms, measurements) }

  var counts = List<Int>(), total: i128 = 0, allowance: i128 = 0
  for at, term in terms {
    invariant total == weighted_total(terms[..at], measurements)
    invariant allowance == weighted_allowance(terms[..at], measurements)
    invariant every edge: Size {
      listed_at(counts, edge) == weighted_crossings(terms[..at], measurements, edge)
    }

    invariant every values: Values {
      weigh_listed(counts, values) == weighted_along(terms[..at], measurements, values)
    }

    // Most of the time would go in waiting for each measurement to be fetched, and then its route.
    if terms.get(at + 16) is some(later) { measurements.prefetch(later.measurement) }
    if terms.get(at + 8) is some(later) { measurements[later.measurement].route.edges.prefetch(0) }
    (weight, measurement) = (try term.weight.to_int(), measurements[term.measurement])
    if not add_listed(edit counts, measurement.route.edges, weight, 256 * terms.size) {
      return none
    }

    total = try total.checked_add(i128(weight) * measurement.total)
    allowance = try allowance.checked_add(i128(weight).abs() * measurement.tolerance)
  }

  Equation {
    counts: unlisted(counts),
    total: Integer.from_i128(total),
    allowance: Integer.from_i128(allowance),
  }
}

spec fn listed_at(counts: [Int], edge: Int) -> Int { counts.get(edge) else 0 }

spec fn weigh_listed(counts: [Int], values: Values) -> Int {
  last = counts.last() else return 0
  weigh_listed(counts[..counts.size - 1], values) + last * values.at(counts.size - 1)
}

// Returns false if an edge's number is past `max_edge`, or its count doesn't fit.
fn add_listed(edit counts: List<Int>, edges: [Size], weight: Int, max_edge: Int) -> Bool {
  claim if result {
    every edge: Size {
      listed_at(counts, edge) == listed_at(old counts, edge) + weight * crossings(edges, edge)
    }
  }

  claim if result {
    every values: Values {
      weigh_listed(counts, values)
        == weigh_listed(old counts, values) + weight * values.along(edges)
    }
  }

  for edge in edges {
    spec before = counts
    if edge >= counts.size {
      if edge > max_edge { return false }
      counts.grow_to(edge + 1, 0)
    }

    counts[edge] = counts[edge].checked_add(weight) else return false
    prove every values: Values {
      weigh_listed(counts, values) == weigh_listed(before, values) + weight * values.at(edge)
    } by {
      one_count_changes(counts, before, edge, weight, values)
    }
  }

  true
}

fn unlisted(listed: [Int]) -> Map<Size, Integer> {
  claim every edge: Size { count_at(result, edge) == listed_at(listed, edge) }
  claim every values: Values { weigh(result, values) == weigh_listed(listed, values) }

  var counts = Map<Size, Integer>()
  for edge, count in listed {
    if count != 0 { add_edge(edit counts, edge, Integer.from_int(count)) }
  }

  counts
}

// Returns the total of `edges`, if the terms' routes add up to `divisor` times those edges, and
// they have no tolerance.
pub fn infer(
  edges: [Size],
  take terms: List<Term>,
  take divisor: Integer,
  measurements: [Measurement],
) -> Inference? {
  require divisor.sign() > 0, terms.all(term => term.measurement < measurements.size)
  claim if result is some(inference) { inference.is_forced(edges, measurements) }
  claim if result is some(inference) { all_solutions_agree(measurements, edges, inference.value) }
  claim if result is some(inference) { inference.adds_up(edges, measurements) }
  claim every shift: Values {
    if result is not none and changes_no_total(shift, exact(measurements)) {
      shift.along(edges) == 0
    }
  } by {
    exact_terms_stay(shift, old terms, measurements)
  }

  var sum = add_up(terms, measurements)
  add_edges(edit sum.counts, edges, divisor.neg())
  if not cancels_out(sum.counts) or not sum.allowance.is_zero() { return none }
  Inference { value: Fraction.new(sum.total, divisor), terms, divisor }
}

// Returns the limit that these terms put on one side of the total of `edges`, if their routes add
// up to `divisor` times those edges.
pub fn bound(
  edges: [Size],
  side: Side,
  take terms: List<Term>,
  take divisor: Integer,
  measurements: [Measurement],
) -> Bound? {
  require divisor.sign() > 0, terms.all(term => term.measurement < measurements.size)
  claim if result is some(end) { end.combination.stands_for(edges, measurements) }
  claim if result is some(end) { proves_end(end, side, edges, measurements) }
  claim if result is some(end) {
    every values: Values {
      if solves(values, measurements) { stays_within(values, edges, side, end.value) }
    }
  }

  var sum = add_up(terms, measurements)
  add_edges(edit sum.counts, edges, divisor.neg())
  if not cancels_out(sum.counts) { return none }
  value = Fraction.new(sum.total.add(sum.allowance.mul_int(side.sign)), divisor)
  Bound { value, combination: Combination { terms, divisor, allowance: sum.allowance } }
}

// Returns a contradiction, if the terms' routes cancel out and their totals don't, even within
// their tolerances.
pub fn refute(take terms: List<Term>, measurements: [Measurement]) -> Contradiction? {
  require terms.all(term => term.measurement < measurements.size)
  claim if result is some(contradiction) { contradiction.is_real(measurements) }
  claim if result is some(contradiction) { contradiction.adds_up(measurements) }

  sum = add_up(terms, measurements)
  if not cancels_out(sum.counts) or sum.total.abs().compare(sum.allowance) <= 0 { return none }
  Contradiction { terms, mismatch: sum.total, allowance: sum.allowance }
}

// Adding this shift to one solution of the measurements gives another.
pub spec fn changes_no_total(shift: Values, measurements: [Measurement]) -> Bool {
  every measurement in measurements { shift.along(measurement.route.edges) == 0 }
}

// The edges' values can be shifted so that no measured total changes, but the total of `edges`
// does. So the measurements say nothing about that total, and measuring it would rule out some
// solutions.
pub spec fn is_new_information(edges: [Size], measurements: [Measurement]) -> Bool {
  any shift: Values {
    shift.along(edges) != 0 and changes_no_total(shift, measurements)
  }
}

// The shift changes the total of none of these routes.
pub spec fn changes_none(shift: Values, routes: [Route]) -> Bool {
  every route in routes { shift.along(route.edges) == 0 }
}

// The route at position `at` is new information even after all the others have been measured.
pub spec fn is_new_after_others(routes: [Route], at: Int, measurements: [Measurement]) -> Bool {
  any shift: Values {
    changes_only(shift, routes, at) and changes_no_total(shift, measurements)
  }
}

pub spec fn changes_only(shift: Values, routes: [Route], at: Int) -> Bool {
  every i, route in routes { (shift.along(route.edges) != 0) == (i == at) }
}

// Whether this shift changes the total of `edges`, and no measured total.
pub fn shows_new_information(shift: [Integer], edges: [Size], measurements: [Measurement]) -> Bool {
  claim if result { is_new_information(edges, measurements) }

  not is_zero_along(shift, edges)
    and measurements.all(measurement => is_zero_along(shift, measurement.route.edges))
}

spec fn as_values(shift: [Integer]) -> Values {
  Values { numerators: shift.map(amount => amount.value()) }
}

fn is_zero_along(shift: [Integer], edges: [Size]) -> Bool {
  claim result == (as_values(shift).along(edges) == 0)

  var sum = Integer.from_int(0)
  for at, edge in edges {
    invariant sum.value() == as_values(shift).along(edges[..at])

    if not shift[edge].is_zero() { sum = sum.add(shift[edge]) }
  }

  sum.is_zero()
}
