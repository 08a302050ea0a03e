// One solution of some measurements, and the ways to move from it to the others: a simplex tableau.
//
// It keeps the total that the solution gives each measured route, and not the edges' values. One
// route's total may take a change in thousands of edges, but in few other totals.

import big { Integer }
import ./evidence { Measurement, Term }
import ./fraction { Fraction, divide_exactly, gcd }
import ./vector { Vector }

// Some measurements are held. Their routes are independent, and all the others are combinations of
// them. Each has a move, which changes its total and no other held one. A move lists the rate at
// which it changes each measurement's total.
pub type Tableau {
  totals: List<Fraction> = [],
  moves: List<Vector> = [],
  held: List<Size> = [],         // For each move, its measurement.
  movers: List<Set<Size>> = [],  // For each measurement, the moves that have ever changed it.
}

// What a draft has changed, by the same positions as in its tableau.
pub type Edits {
  totals: Map<Size, Fraction> = Map(),
  moves: Map<Size, Vector> = Map(),
  held: Map<Size, Size> = Map(),
}

// A tableau that can be changed without copying it, or disturbing it.
pub type Draft { base: read Tableau, pub readonly measurements: [Measurement], edits: Edits }

pub fn Tableau.new() -> Tableau { Tableau {} }

// Adds a measurement whose route is no combination of the earlier ones, and holds it at its total.
pub fn Tableau.add_independent(edit self, total: Int) {
  number = @totals.size
  @totals.push(Fraction.of(total))
  @movers.push(Set.of([Size(@moves.size)]))
  @moves.push(Vector.counting([number]))
  @held.push(number)
}

// Adds a measurement whose route, times `divisor`, is the sum of the terms' routes.
pub fn Tableau.add_combination(edit self, terms: [Term], divisor: Integer, take total: Fraction) {
  number = @totals.size
  var movers = Set<Size>()
  for slot in @movers_of(terms.map(term => term.measurement)) {
    edit move = @moves[slot]
    rate = rate_of(terms, move)
    if rate.is_zero() { continue }
    common = gcd(rate, divisor)
    move.multiply(divide_exactly(divisor, common))
    move.add(number, divide_exactly(rate, common))
    movers.add(slot)
  }

  @totals.push(total)
  @movers.push(movers)
}

pub fn Tableau.apply(edit self, take edits: Edits) {
  for measurement, total in edits.totals { @totals[measurement] = total }
  for slot, measurement in edits.held { @held[slot] = measurement }
  for slot, move in edits.moves {
    for measurement, _ in move.entries { @movers[measurement].add(slot) }
    @moves[slot] = move
  }
}

fn Tableau.movers_of(self, numbers: [Size]) -> Set<Size> {
  var slots = Set<Size>()
  for number in numbers { slots.add_all(@movers[number]) }
  slots
}

// The rate at which a move changes the weighted sum of the terms' totals.
fn rate_of(terms: [Term], move: Vector) -> Integer {
  var sum = Integer.from_int(0)
  for term in terms {
    if move.entries.get(term.measurement) is some(rate) { sum = sum.add(rate.mul(term.weight)) }
  }

  sum
}

pub fn Draft.of(base: Tableau, measurements: [Measurement]) -> Draft {
  Draft { base, measurements, edits: Edits {} }
}

pub fn Draft.into_edits(take self) -> Edits { take @edits }

pub fn Draft.total(self, measurement: Size) -> read Fraction {
  @edits.totals.get(measurement) else @base.totals[measurement]
}

pub fn Draft.move(self, slot: Size) -> read Vector { @edits.moves.get(slot) else @base.moves[slot] }

pub fn Draft.held(self, slot: Size) -> Size { @edits.held.get(slot) else @base.held[slot] }

// The weighted sum of the terms' totals, over `divisor`.
pub fn Draft.total_of(self, terms: [Term], divisor: Integer) -> Fraction {
  var sum = Fraction.of(0)
  for term in terms {
    sum = sum.add_multiple(@total(term.measurement), term.weight)
  }

  Fraction.new(sum.numerator, sum.denominator.mul(divisor))
}

// Returns every move that changes one of these measurements' totals, and maybe some that don't.
pub fn Draft.movers_of(self, numbers: [Size]) -> Set<Size> {
  var slots = @base.movers_of(numbers)
  for slot, _ in @edits.moves { slots.add(slot) }
  slots
}

// Makes a move `steps` times, which must leave every total within its tolerance.
pub fn Draft.advance(edit self, slot: Size, steps: Fraction) {
  totals = @move(slot).entries
    .map((measurement, rate) => { (measurement, @total(measurement).add_multiple(steps, rate)) })

  for (measurement, total) in take totals {
    if @measurements[measurement].side_passed_by(total) is not none {
      panic("a move stops at the first limit")
    }

    @edits.totals[measurement] = total
  }
}

// Gives a move to another measurement that it changes, and stops the other moves from changing that
// one. Returns those moves.
pub fn Draft.hold(edit self, slot: Size, measurement: Size) -> List<Size> {
  @edits.held[slot] = measurement
  others = @movers_of([measurement])
    .keys()
    .filter(other => other != slot and @move(other).entries.has(measurement))
  for other in others {
    @edits.moves[other] = cancel(@move(other), @move(slot), measurement)
  }

  others
}

// Returns the combination of two moves that leaves a measurement's total alone, in lowest terms.
fn cancel(take move: Vector, other: Vector, measurement: Size) -> Vector {
  common = gcd(move.entries[measurement], other.entries[measurement])
  factor = divide_exactly(move.entries[measurement], common).neg()
  move.multiply(divide_exactly(other.entries[measurement], common))
  move.add_multiple(other, factor)
  move.divide(move.gcd_with(Integer.from_int(0)))
  move
}
