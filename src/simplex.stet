// Finds how far a route's total can go, by the simplex method, in exact arithmetic. It only chooses
// among a draft's moves, so whatever it does, the draft stays a solution.

import big { Integer }
import ./evidence { Side, Term }
import ./fraction { Fraction, divide_exactly, lcm }
import ./solver { Expansion }
import ./tableau { Draft }
import ./vector { Vector }

// What a push is after. `sum` is the weighted sum of the draft's totals, which is only kept up to
// date if there's a goal for it.
type Aim { weights: Vector, side: Side, sum: Fraction, goal: Integer?, stalls: Size = 0 }

// The measurement whose limit a move meets first, and after how many steps.
data Stop { measurement: Size, steps: Fraction }

// Moves a route's total as far to one side as it can go. If it gets to `goal`, it stops there, and
// returns the move that took it there.
//
// Taking the steepest move is quick, but where many limits meet it could go round in circles. So
// after `patience` moves in a row that get nowhere, this follows Bland's rule, which never does.
// Partners (see `follow`) could zigzag for ever too, so they're only tried for that many rewrites.
//
// A measurement is crowded if it's changed by `crowd` times as many moves as a move has entries.
pub fn push(
  edit draft: Draft,
  route: Expansion,
  side: Side,
  goal: Integer? = none,
  patience: Size = 1_000,
  crowd: Size = 16,
) -> Size? {
  claim draft.is_for_the_same_as(old draft)

  var aim = Aim {
    weights: weights_of(route),
    side,
    sum: draft.total_of(route.terms, Integer.from_int(1)),
    goal: goal.map(total => total.mul(route.divisor)),
  }

  var useful = Ranking {}, partners = Partners { crowd }, rewrites = 0
  var changed = draft.movers_of(aim.weights.entries.keys()).keys()
  loop {
    for slot in changed { useful.update(slot, aim.steepness(draft, slot)) }
    is_patient = aim.stalls < patience
    slot = try if is_patient {
      useful.pop_steepest()
    } else {
      useful.steepness.keys().min_by(it => draft.held(it))
    }

    aim.stalls += 1
    may_join = is_patient and rewrites < patience
    stop = follow(edit draft, edit aim, slot, edit partners, may_join) else return slot
    changed = if stop == draft.held(slot) { [] } else { draft.hold(slot, stop) }
    if not changed.is_empty() {
      partners.lists.clear()
      rewrites += 1
    }

    changed.push(slot)
  }
}

// Makes a move until a limit stops it, and returns that measurement, or none at the goal.
//
// Holding a crowded measurement rewrites thousands of moves, and along a line that would happen for
// every edge. So at such a limit, the move goes on together with a partner that offsets it there,
// until the partner is stopped too, and then with the next.
fn follow(
  edit draft: Draft,
  edit aim: Aim,
  slot: Size,
  edit partners: Partners,
  may_join: Bool,
) -> Size? {
  claim draft.is_for_the_same_as(old draft)

  var move = copy draft.move(slot), joined = List<(Limit, Size)>()
  loop {
    rate = aim.weights.times(move)
    direction = aim.side.sign * rate.sign()
    Stop { measurement, steps } = first_stop(draft, move, direction)
    draft.advance(move, aim.take_steps(steps, rate))
    if aim.is_met() { return none }
    if measurement == draft.held(slot) or not may_join { return measurement }

    if joined.first_where(((_, it)) => draft.move(it).entries.has(measurement))
        is some((limit, _)) {
      _ = partners.lists[limit].pop()
      (move, joined) = (draft.move(slot), [])
    } else {
      limit = Limit { measurement, side: side_met(move, measurement, direction) }
      partner = partners.next_for(limit, draft, aim, move) else return measurement
      joined.push((limit, partner))
      move = draft.offset(move, partner, measurement)
    }
  }
}

data Limit { measurement: Size, side: Side }

// For each limit that's been met since the moves last changed, the partners that are left to try. A
// partner changes that measurement's total, and not the route's.
type Partners { crowd: Size, lists: Map<Limit, List<Size>> = Map() }

// Returns none if they've all been tried, or if the measurement isn't crowded.
fn Partners.next_for(edit self, limit: Limit, draft: Draft, aim: Aim, move: Vector) -> Size? {
  @lists
    .get_or_insert_by(limit, () => {
      movers = draft.movers_of([limit.measurement]).keys()
      if movers.size <= @crowd * move.entries.size { return [] }
      movers.filter(slot => {
        other = draft.move(slot)
        other.entries.has(limit.measurement) and aim.weights.times(other).is_zero()
      })
    })
    .last()
}

// Returns how many of these steps to take, which is all of them unless the goal comes first.
fn Aim.take_steps(edit self, most: Fraction, rate: Integer) -> Fraction {
  if not most.numerator.is_zero() { @stalls = 0 }
  goal = @goal else return most
  needed = @sum.steps_to(goal, rate)
  steps = if @side.sign * rate.sign() * needed.compare(most) <= 0 { needed } else { most }
  @sum = @sum.add_multiple(steps, rate)
  steps
}

fn Aim.is_met(self) -> Bool { @goal is some(goal) and @sum == Fraction.whole(goal) }

// Returns none unless the move changes the route's total, and its held total has room to go that
// way. The number only guides the search.
fn Aim.steepness(self, draft: Draft, slot: Size) -> F64? {
  move = draft.move(slot)
  rate = @weights.times(move)
  if rate.is_zero() { return none }
  room = steps_to_limit(draft, move, draft.held(slot), @side.sign * rate.sign())
  if room.numerator.is_zero() { return none }
  rate.mul(rate).divide_to_float(move.times(move)) else F64.infinity()
}

// The useful moves. The heap may also have entries for them that are out of date.
type Ranking { steepness: Map<Size, F64> = Map(), heap: Heap<(Size, F64)> = Heap() }

fn is_steeper(a: (Size, F64), b: (Size, F64)) -> Bool { (a.1, b.0) > (b.1, a.0) }

fn Ranking.update(edit self, slot: Size, steepness: F64?) {
  if steepness is some(amount) {
    @steepness[slot] = amount
    @heap.push((slot, amount), is_steeper)
  } else {
    @steepness.swap_remove(slot)
  }
}

// The move has to be updated again once it's been made.
fn Ranking.pop_steepest(edit self) -> Size? {
  if @heap.size > 4 * @steepness.size {
    @heap = Heap.of(@steepness.map((slot, amount) => (slot, amount)), is_steeper)
  }

  loop {
    (slot, amount) = try @heap.pop(is_steeper)
    if @steepness.get(slot) == amount { return slot }
  }
}

// Writes the same route as a combination of the held measurements. After a push that has gone as
// far as it can, each of those is at the limit that blocks it, so this proves that it can't go on.
pub fn held_expansion(draft: Draft, route: Expansion) -> Expansion {
  weights = weights_of(route)
  var shares = List<(Size, Fraction)>(), scale = Integer.from_int(1)
  for slot in draft.movers_of(weights.entries.keys()) {
    rate = weights.times(draft.move(slot))
    if rate.is_zero() { continue }
    held = draft.held(slot)
    share = Fraction.new(rate, draft.move(slot).entries[held].mul(route.divisor))
    scale = lcm(scale, share.denominator)
    shares.push((held, share))
  }

  var terms = shares.map(((measurement, share)) => {
    Term { measurement, weight: share.numerator.mul(divide_exactly(scale, share.denominator)) }
  })

  terms.sort_by_int(term => term.measurement)
  Expansion { terms, divisor: scale }
}

fn weights_of(route: Expansion) -> Vector {
  var weights = Vector.zero()
  for term in route.terms { weights.add(term.measurement, term.weight) }
  weights
}

// In a tie, this chooses the earliest measurement, as Bland's rule asks.
fn first_stop(draft: Draft, move: Vector, direction: Int) -> Stop {
  var first: Stop? = none
  for measurement, _ in move.entries {
    steps = steps_to_limit(draft, move, measurement, direction)
    if first is some(other)
        and (direction * steps.compare(other.steps), measurement) > (0, other.measurement) {
      continue
    }

    first = Stop { measurement, steps }
  }

  first else panic("a move changes its held total")
}

// How often a move can be made, forward if `direction` is 1 and backward if it's -1, before this
// measurement's total is at its limit.
fn steps_to_limit(draft: Draft, move: Vector, measurement: Size, direction: Int) -> Fraction {
  limit = draft.measurements[measurement].limit(side_met(move, measurement, direction))
  draft.total(measurement).steps_to(limit, move.entries[measurement])
}

fn side_met(move: Vector, measurement: Size, direction: Int) -> Side {
  if direction * move.entries[measurement].sign() > 0 { :high } else { :low }
}
