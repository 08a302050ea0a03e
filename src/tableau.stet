// One solution of some measurements, and the ways to move from it to the others: a simplex tableau.
//
// It keeps the total that the solution gives each measured route, and not the edges' values. One
// route's total may take a change in thousands of edges, but in few other totals.

part proofs/tableau

import big { Integer }
import ./evidence {
  Combination, Measurement, Side, Term, admits, at_limit, changes_no_total, fit, gives,
  has_solution, is_new_information, solves, weighted_along,
}
import ./fraction { Fraction, divide_exactly, gcd, is_ratio, is_sum }
import ./values { Values, along_mix, mix, shifted }
import ./vector { Vector }

// Some measurements are held. Their routes are independent, and all the others are combinations of
// them. Each has a move, which changes its total and no other held one. A move lists the rate at
// which it changes each measurement's total.
pub type Tableau {
  totals: List<Fraction> = [],
  moves: List<Vector> = [],
  held: List<Size> = [],         // For each move, its measurement.
  movers: List<Set<Size>> = [],  // For each measurement, the moves that have ever changed it.
}

// What a draft has changed, by the same positions as in its tableau.
pub type Edits {
  totals: Map<Size, Fraction> = Map(),
  moves: Map<Size, Vector> = Map(),
  held: Map<Size, Size> = Map(),
  spread: Set<Size> = Set(),  // The measurements that a move may have come to change.
}

// A tableau that can be changed without copying it, or disturbing it.
pub type Draft {
  pub readonly base: read Tableau,
  pub readonly measurements: [Measurement],
  edits: Edits,
}
  claim @base.stands_for(@measurements) and @edits.suit(@base, @measurements)

// The values give each measured route its total in this list.
spec fn gives_all(values: Values, totals: [Fraction], measurements: [Measurement]) -> Bool {
  totals.size == measurements.size and every number, measurement in measurements {
    gives(values, measurement.route.edges, totals[number])
  }
}

// These totals are those of a solution.
spec fn are_solution(totals: [Fraction], measurements: [Measurement]) -> Bool {
  totals.size == measurements.size
    and (every number, measurement in measurements { admits(measurement, totals[number]) })
    and any values: Values { gives_all(values, totals, measurements) }
}

spec fn makes_move(shift: Values, move: Vector, measurements: [Measurement]) -> Bool {
  every number, measurement in measurements {
    shift.along(measurement.route.edges) == move.at(number) * shift.denominator
  }
}

// Some change in the edges' values changes the totals at just these rates.
spec fn is_move(move: Vector, measurements: [Measurement]) -> Bool {
  any shift: Values { makes_move(shift, move, measurements) }
}

spec fn lists_movers(movers: [Set<Size>], moves: [Vector]) -> Bool {
  every slot, move in moves {
    every number: Size {
      if move.at(number) != 0 { number < movers.size and movers[number].has(slot) }
    }
  }
}

// The proofs need only this. That the moves lead to all the other solutions is checked for each
// answer, by its combination.
pub spec fn Tableau.stands_for(self, measurements: [Measurement]) -> Bool {
  are_solution(@totals, measurements)
    and (every move in @moves { is_move(move, measurements) })
    and @movers.size == measurements.size
    and lists_movers(@movers, @moves)
}

spec fn edited(totals: [Fraction], edits: Map<Size, Fraction>) -> List<Fraction> {
  opaque

  claim result.size == totals.size
  claim every number, total in totals { result[number] == (edits.get(number) else total) }

  range_list(0, totals.size).map(number => edits.get(number) else totals[number])
}

// Applying these edits would leave a tableau that stands for the measurements.
pub spec fn Edits.suit(self, base: Tableau, measurements: [Measurement]) -> Bool {
  are_solution(edited(base.totals, @totals), measurements)
    and every _, move in @moves { is_move(move, measurements) }
}

pub fn Tableau.new() -> Tableau {
  claim result.stands_for([])

  prove gives_all(Values { numerators: [] }, [], [])
  Tableau {}
}

// Adds the last of these measurements, whose route is no combination of the earlier ones, and holds
// it at its total.
pub fn Tableau.add_independent(edit self, measurements: [Measurement]) {
  proved require measurements.size > 0, @stands_for(measurements[..measurements.size - 1])
  proved require is_new_information(
    measurements[measurements.size - 1].route.edges,
    measurements[..measurements.size - 1],
  )
  claim @stands_for(measurements) and has_solution(measurements)

  number = measurements.size - 1
  (total, own) = (Fraction.of(measurements[number].total), Vector.counting([number]))
  proof new_total_is_free(@totals, total, measurements)
  proof new_rate_is_free(Vector.zero(), own, measurements)
  prove every move in @moves { is_move(move, measurements) } by {
    new_rate_is_free(move, move, measurements)
  }

  @totals.push(total)
  @movers.push(Set.of([Size(@moves.size)]))
  @moves.push(own)
  @held.push(number)
  proof totals_solve(@totals, measurements)
}

// Adds the last of these measurements, which must admit the total that the combination gives it.
pub fn Tableau.add_combination(edit self, combination: Combination, measurements: [Measurement]) {
  proved require measurements.size > 0, @stands_for(measurements[..measurements.size - 1])
  proved require combination.stands_for(
    measurements[measurements.size - 1].route.edges,
    measurements[..measurements.size - 1],
  )
  claim @stands_for(measurements) and has_solution(measurements)

  number = measurements.size - 1
  total = Draft.of(self, measurements[..number]).total_of(combination.terms, combination.divisor)
  if measurements[number].side_passed_by(total) is not none { panic("the total is within reach") }
  proof new_total_follows(@totals, total, combination, measurements)

  slots = @movers_of(combination.terms.map(term => term.measurement))
  proof others_stay_moves(self, slots, combination, measurements)
  var movers = Set<Size>()
  for slot in slots {
    invariant @moves.size == old @moves.size
    invariant every other, move in @moves {
      if _rest.has(other) {
        identical(move, (old @moves)[other])
      } else {
        is_move(move, measurements)
      }
    }

    invariant every other, move in @moves {
      every position: Size {
        if move.at(position) != 0 {
          if position == number { movers.has(other) } else { (old @moves)[other].at(position) != 0 }
        }
      }
    }

    if extend(edit @moves[slot], combination, measurements) { movers.add(slot) }
  }

  @totals.push(total)
  @movers.push(movers)
  proof totals_solve(@totals, measurements)
}

// Gives a move its rate for the last measurement, and returns whether that's other than 0.
fn extend(edit move: Vector, combination: Combination, measurements: [Measurement]) -> Bool {
  proved require measurements.size > 0, is_move(move, measurements[..measurements.size - 1])
  proved require move.at(measurements.size - 1) == 0
  proved require combination.stands_for(
    measurements[measurements.size - 1].route.edges,
    measurements[..measurements.size - 1],
  )
  claim is_move(move, measurements)
  claim every number: Size {
    if move.at(number) != 0 {
      if number == measurements.size - 1 { result } else { (old move).at(number) != 0 }
    }
  }

  rate = rate_of(combination.terms, move)
  common = gcd(rate, combination.divisor)
  scale = divide_exactly(combination.divisor, common)
  move.multiply(scale)
  move.add(measurements.size - 1, divide_exactly(rate, common))
  proof new_rate_follows(old move, move, scale.value(), combination, measurements)
  not rate.is_zero()
}

pub fn Tableau.apply(edit self, take edits: Edits, measurements: [Measurement]) {
  proved require @stands_for(measurements), edits.suit(self, measurements)
  claim @stands_for(measurements)

  for measurement, total in edits.totals {
    invariant every number, it in @totals {
      it
        == if _rest.has(number) {
          (old @totals)[number]
        } else {
          edited(old @totals, edits.totals)[number]
        }
    }

    @totals[measurement] = total
  }

  prove @totals == edited(old @totals, edits.totals)
  for slot, measurement in edits.held { @held[slot] = measurement }
  for slot, move in edits.moves {
    invariant @movers.size == measurements.size and lists_movers(@movers, @moves)
    invariant every it in @moves { is_move(it, measurements) }

    add_mover(edit @movers, slot, move)
    @moves[slot] = move
  }
}

fn add_mover(edit movers: List<Set<Size>>, slot: Size, move: Vector) {
  claim movers.size == old movers.size
  claim every number, listed in old movers {
    every other in listed { movers[number].has(other) }
  }

  claim every number: Size {
    if move.at(number) != 0 { number < movers.size and movers[number].has(slot) }
  }

  for number, _ in move.entries {
    invariant every other: Size {
      if move.entries.has(other) and not _rest.has(other) {
        other < movers.size and movers[other].has(slot)
      }
    }

    movers[number].add(slot)
  }
}

fn Tableau.movers_of(self, numbers: [Size]) -> Set<Size> {
  claim every number in numbers {
    number < @movers.size and every slot in @movers[number] { result.has(slot) }
  }

  var slots = Set<Size>()
  for number in numbers { slots.add_all(@movers[number]) }
  slots
}

spec fn weighted_rate(terms: [Term], move: Vector) -> Int {
  terms.sum(term => term.weight.value() * move.at(term.measurement))
}

// The rate at which a move changes the weighted sum of the terms' totals.
fn rate_of(terms: [Term], move: Vector) -> Integer {
  claim result.value() == weighted_rate(terms, move)

  var sum = Integer.from_int(0)
  for term in terms {
    if move.entries.get(term.measurement) is some(rate) { sum = sum.add(rate.mul(term.weight)) }
  }

  sum
}

pub fn Draft.of(base: Tableau, measurements: [Measurement]) -> Draft {
  proved require base.stands_for(measurements)

  prove edited(base.totals, Map()) == base.totals
  Draft { base, measurements, edits: Edits {} }
}

pub spec fn Draft.is_for_the_same_as(self, other: Draft) -> Bool {
  identical(@base, other.base) and @measurements == other.measurements
}

pub fn Draft.into_edits(take self) -> Edits {
  claim result.suit(old @base, old @measurements)

  take @edits
}

pub fn Draft.total(self, measurement: Size) -> read Fraction {
  @edits.totals.get(measurement) else @base.totals[measurement]
}

pub spec fn Draft.can_make(self, move: Vector) -> Bool { is_move(move, @measurements) }

pub fn Draft.move(self, slot: Size) -> read Vector {
  claim @can_make(result)

  @edits.moves.get(slot) else @base.moves[slot]
}

pub fn Draft.held(self, slot: Size) -> Size { @edits.held.get(slot) else @base.held[slot] }

// Whether these values are the draft's solution, as far as the measured routes can tell.
pub spec fn Draft.is_given_by(self, values: Values) -> Bool {
  gives_all(values, edited(@base.totals, @edits.totals), @measurements)
}

// The weighted sum of the terms' totals, over `divisor`.
pub fn Draft.total_of(self, terms: [Term], divisor: Integer) -> Fraction {
  require terms.all(term => term.measurement < @measurements.size)
  claim every values: Values {
    if @is_given_by(values) {
      is_ratio(
        result,
        weighted_along(terms, @measurements, values),
        divisor.value() * values.denominator,
      )
    }
  }

  var sum = Fraction.of(0)
  for at, term in terms {
    invariant every values: Values {
      if @is_given_by(values) {
        is_ratio(sum, weighted_along(terms[..at], @measurements, values), values.denominator)
      }
    }

    spec before = sum
    total = @total(term.measurement)
    sum = sum.add_multiple(total, term.weight)
    prove every values: Values {
      if @is_given_by(values) {
        is_ratio(sum, weighted_along(terms[..at + 1], @measurements, values), values.denominator)
      }
    } by {
      along = values.along(@measurements[term.measurement].route.edges)
      done = weighted_along(terms[..at], @measurements, values)
      fraction.numerators_add(
        sum,
        before,
        total,
        term.weight.value(),
        done,
        along,
        values.denominator,
      )
    }
  }

  Fraction.new(sum.numerator, sum.denominator.mul(divisor))
}

pub spec fn Draft.has_at_limit(self, number: Size, side: Side) -> Bool {
  number < @measurements.size and every values: Values {
    if @is_given_by(values) { at_limit(values, @measurements[number], side) }
  }
}

pub fn Draft.is_at_limit(self, number: Size, side: Side) -> Bool {
  claim if result { @has_at_limit(number, side) } by { limit_is_given(self, number, side) }

  @total(number).compare(Fraction.whole(@measurements[number].limit(side))) == 0
}

// Returns every move that changes one of these measurements' totals, and maybe some that don't.
pub fn Draft.movers_of(self, numbers: [Size]) -> Set<Size> {
  var slots = @base.movers_of(numbers)
  if numbers.any(number => @edits.spread.has(number)) {
    for slot, _ in @edits.moves { slots.add(slot) }
  }

  slots
}

// Makes a move `steps` times, which must leave every total within its tolerance.
pub fn Draft.advance(edit self, move: Vector, steps: Fraction) {
  proved require @can_make(move)
  claim @is_for_the_same_as(old self)

  spec before = edited(@base.totals, @edits.totals)
  add_steps(edit @edits.totals, @base.totals, move, steps, @measurements)
  proof move_keeps_solution(before, edited(@base.totals, @edits.totals), move, steps, @measurements)
}

fn add_steps(
  edit edits: Map<Size, Fraction>,
  totals: [Fraction],
  move: Vector,
  steps: Fraction,
  measurements: [Measurement],
) {
  proved require totals.size == measurements.size
  claim every number, total in totals {
    has_stepped(
      edits.get(number) else total,
      (old edits).get(number) else total,
      move.at(number),
      steps,
      measurements[number],
    )
  }

  for number, rate in move.entries {
    invariant every other, total in totals {
      has_stepped(
        edits.get(other) else total,
        (old edits).get(other) else total,
        if _rest.has(other) { 0 } else { move.at(other) },
        steps,
        measurements[other],
      )
    }

    total = (edits.get(number) else totals[number]).add_multiple(steps, rate)
    if measurements[number].side_passed_by(total) is not none {
      panic("a move stops at the first limit")
    }

    edits[number] = total
  }
}

spec fn has_stepped(
  after: Fraction,
  before: Fraction,
  rate: Int,
  steps: Fraction,
  measurement: Measurement,
) -> Bool {
  if rate == 0 {
    after == before
  } else {
    is_sum(after, before, steps, rate) and admits(measurement, after)
  }
}

// Gives a move to another measurement that it changes, and stops the other moves from changing that
// one. Returns those moves.
pub fn Draft.hold(edit self, slot: Size, measurement: Size) -> List<Size> {
  claim @is_for_the_same_as(old self)

  @edits.held[slot] = measurement
  others = @movers_of([measurement])
    .keys()
    .filter(other => other != slot and @move(other).entries.has(measurement))
  if not others.is_empty() { @edits.spread.extend(@move(slot).entries.keys()) }
  for other in others {
    @edits.moves[other] = @offset(@move(other), slot, measurement)
  }

  others
}

// Returns the combination of a move and the one in `slot` that leaves a measurement's total alone,
// in lowest terms.
pub fn Draft.offset(self, take move: Vector, slot: Size, measurement: Size) -> Vector {
  proved require @can_make(move)
  claim @can_make(result)

  other = @move(slot)
  common = gcd(move.entries[measurement], other.entries[measurement])
  factor = divide_exactly(move.entries[measurement], common).neg()
  scale = divide_exactly(other.entries[measurement], common)
  move.multiply(scale)
  move.add_multiple(other, factor)
  divisor = move.gcd_with(Integer.from_int(0))
  if divisor.sign() <= 0 { panic("a move changes its held total") }
  move.divide(divisor)
  proof moves_combine(
    divisor.value(),
    move,
    scale.value(),
    old move,
    factor.value(),
    other,
    @measurements,
  )
  move
}
