// Finds how far a route's total can go, by the simplex method, in exact arithmetic. It only chooses
// among a draft's moves, so whatever it does, the draft stays a solution.

import big { Integer }
import ./evidence { Side, Term }
import ./fraction { Fraction, divide_exactly, lcm }
import ./solver { Expansion }
import ./tableau { Draft }
import ./vector { Vector }

// How a move changes the route's total, times its divisor. `steepness` only guides the search.
data Slope { rate: Integer, steepness: F64 }

// The measurement whose limit a move meets first, and after how many steps.
data Stop { measurement: Size, steps: Fraction }

// Moves a route's total as far to one side as it can go. If it gets to `goal`, it stops there, and
// returns the move that took it there.
//
// Taking the steepest move is quick, but where many limits meet it could go round in circles. So
// after `patience` moves in a row that get nowhere, this follows Bland's rule, which never does.
pub fn push(
  edit draft: Draft,
  route: Expansion,
  side: Side,
  goal: Integer? = none,
  patience: Size = 1_000,
) -> Size? {
  claim draft.is_for_the_same_as(old draft)

  weights = weights_of(route)
  var useful = Map<Size, Slope>(), changed = draft.movers_of(weights.entries.keys()).keys()
  var sum = draft.total_of(route.terms, Integer.from_int(1)), stalls = 0
  loop {
    for slot in changed {
      if useful_slope(draft, slot, weights, side) is some(slope) {
        useful[slot] = slope
      } else {
        useful.swap_remove(slot)
      }
    }

    slot = try if stalls < patience {
      steepest(useful)
    } else {
      useful.keys().min_by(it => draft.held(it))
    }

    rate = useful[slot].rate
    direction = side.sign * rate.sign()
    stop = first_stop(draft, slot, direction)
    if goal is some(total) {
      needed = sum.steps_to(total.mul(route.divisor), rate)
      if direction * needed.compare(stop.steps) <= 0 {
        draft.advance(slot, needed)
        return slot
      }

      sum = sum.add_multiple(stop.steps, rate)
    }

    stalls = if stop.steps.numerator.is_zero() { stalls + 1 } else { 0 }
    draft.advance(slot, stop.steps)
    changed = draft.hold(slot, stop.measurement) + [slot]
  }
}

// Writes the same route as a combination of the held measurements. After a push that has gone as
// far as it can, each of those is at the limit that blocks it, so this proves that it can't go on.
pub fn held_expansion(draft: Draft, route: Expansion) -> Expansion {
  weights = weights_of(route)
  var shares = List<(Size, Fraction)>(), scale = Integer.from_int(1)
  for slot in draft.movers_of(weights.entries.keys()) {
    rate = weights.times(draft.move(slot))
    if rate.is_zero() { continue }
    held = draft.held(slot)
    share = Fraction.new(rate, draft.move(slot).entries[held].mul(route.divisor))
    scale = lcm(scale, share.denominator)
    shares.push((held, share))
  }

  var terms = shares.map(((measurement, share)) => {
    Term { measurement, weight: share.numerator.mul(divide_exactly(scale, share.denominator)) }
  })

  terms.sort_by_int(term => term.measurement)
  Expansion { terms, divisor: scale }
}

fn weights_of(route: Expansion) -> Vector {
  var weights = Vector.zero()
  for term in route.terms { weights.add(term.measurement, term.weight) }
  weights
}

// Returns none unless the move changes the route's total, and its held total has room to go that
// way.
fn useful_slope(draft: Draft, slot: Size, weights: Vector, side: Side) -> Slope? {
  move = draft.move(slot)
  rate = weights.times(move)
  if rate.is_zero() { return none }
  if steps_to_limit(draft, slot, draft.held(slot), side.sign * rate.sign()).numerator.is_zero() {
    return none
  }

  Slope { rate, steepness: rate.mul(rate).divide_to_float(move.times(move)) else F64.infinity() }
}

fn steepest(slopes: Map<Size, Slope>) -> Size? {
  var best: Size? = none, most = -1.0
  for slot, slope in slopes {
    if slope.steepness > most { (best, most) = (slot, slope.steepness) }
  }

  best
}

// In a tie, this chooses the earliest measurement, as Bland's rule asks.
fn first_stop(draft: Draft, slot: Size, direction: Int) -> Stop {
  var first: Stop? = none
  for measurement, _ in draft.move(slot).entries {
    steps = steps_to_limit(draft, slot, measurement, direction)
    if first is some(other)
        and (direction * steps.compare(other.steps), measurement) > (0, other.measurement) {
      continue
    }

    first = Stop { measurement, steps }
  }

  first else panic("a move changes its held total")
}

// How often a move can be made, forward if `direction` is 1 and backward if it's -1, before this
// measurement's total is at its limit.
fn steps_to_limit(draft: Draft, slot: Size, measurement: Size, direction: Int) -> Fraction {
  rate = draft.move(slot).entries[measurement]
  side = if direction * rate.sign() > 0 { Side.high } else { Side.low }
  draft.total(measurement).steps_to(draft.measurements[measurement].limit(side), rate)
}
