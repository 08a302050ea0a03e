// Finds the ends of ranges with no search, for routes that only their own repeats bear on.
//
// A family is an independent route's measurements. It's loose until some other route is measured
// whose combination uses it. A loose family's total can be moved without changing any other, so its
// limits are just the tightest of its members'. All of a plan's routes are loose.

part proofs/repeats

import bitset { BitSet }
import ./evidence {
  Combination, Measurement, Side, Term, at_limit, changes_no_total, fit, is_new_information, solves,
}
import ./values { Values, along_mix, mix, shifted }

// The members with the highest low limit, and with the lowest high limit.
data Tightest { low: Size, high: Size }

fn Tightest.on(self, side: Side) -> Size {
  if side == :low { @low } else { @high }
}

pub type Repeats {
  families: List<Size> = [],       // For each measurement, the first of its family, or else itself.
  tightest: List<Tightest?> = [],  // This is only there for the first of a loose family.
}

pub spec fn Repeats.stand_for(self, measurements: [Measurement]) -> Bool {
  @families.size == measurements.size
    and @tightest.size == measurements.size
    and (every first in @families { first < measurements.size })
    and every first, listed in @tightest {
      if listed is some(tightest) {
        are_tightest(tightest, first, @families, measurements)
          and any shift: Values { moves_only(shift, first, @families, measurements) }
      }
    }
}

spec fn have_same_route(a: Measurement, b: Measurement) -> Bool {
  every values: Values { values.along(a.route.edges) == values.along(b.route.edges) }
}

spec fn are_tightest(
  tightest: Tightest,
  first: Size,
  families: [Size],
  measurements: [Measurement],
) -> Bool {
  families.size == measurements.size
    and first < families.size
    and (tightest.low < families.size and families[tightest.low] == first)
    and (tightest.high < families.size and families[tightest.high] == first)
    and every number, member in measurements {
      if families[number] == first {
        have_same_route(member, measurements[first])
          and member.end(:low) <= measurements[tightest.low].end(:low)
          and member.end(:high) >= measurements[tightest.high].end(:high)
      }
    }
}

// The shift changes this family's total, and no other.
spec fn moves_only(
  shift: Values,
  first: Size,
  families: [Size],
  measurements: [Measurement],
) -> Bool {
  families.size == measurements.size
    and first < families.size
    and shift.along(measurements[first].route.edges) != 0
    and every number, other in measurements {
      families[number] == first or shift.along(other.route.edges) == 0
    }
}

pub fn Repeats.new() -> Repeats {
  claim result.stand_for([])

  Repeats {}
}

// Adds the last of these measurements, whose route is no combination of the earlier ones.
pub fn Repeats.add_independent(edit self, measurements: [Measurement]) {
  proved require measurements.size > 0, @stand_for(measurements[..measurements.size - 1])
  proved require is_new_information(
    measurements[measurements.size - 1].route.edges,
    measurements[..measurements.size - 1],
  )
  claim @stand_for(measurements)

  number = measurements.size - 1
  @families.push(number)
  @tightest.push(Tightest { low: number, high: number })
  prove every first, listed in @tightest {
    if listed is not none {
      any shift: Values { moves_only(shift, first, @families, measurements) }
    }
  } by {
    if first < number { stays_loose_after_new(first, old @families, measurements) }
  }
}

// Adds the last of these measurements, whose route is this combination of the earlier ones.
pub fn Repeats.add_combination(edit self, combination: Combination, measurements: [Measurement]) {
  proved require measurements.size > 0, @stand_for(measurements[..measurements.size - 1])
  proved require combination.stands_for(
    measurements[measurements.size - 1].route.edges,
    measurements[..measurements.size - 1],
  )
  claim @stand_for(measurements)

  if combination.terms is [only] and only.weight == combination.divisor {
    proof one_term_is_repeat(combination, measurements)
    @add_repeat(only.measurement, measurements)
    return
  }

  for at, term in combination.terms {
    invariant @stand_for(measurements[..measurements.size - 1]) and @families == old @families

    // So a family that's still loose has no part in the combination.
    invariant every done in combination.terms[..at] { not @is_loose(done.measurement) }

    @tightest[@families[term.measurement]] = none
  }

  spec before = self
  @families.push(measurements.size - 1)
  @tightest.push(none)
  prove every first, listed in @tightest {
    if listed is not none {
      any shift: Values { moves_only(shift, first, @families, measurements) }
    }
  } by {
    stays_loose_after_combination(first, before.families, combination, measurements)
  }
}

fn Repeats.add_repeat(edit self, repeated: Size, measurements: [Measurement]) {
  proved require repeated < measurements.size - 1, @stand_for(measurements[..measurements.size - 1])
  proved require have_same_route(measurements[measurements.size - 1], measurements[repeated])
  claim @stand_for(measurements)

  family = @families[repeated]
  if edit @tightest[family] is some(tightest) {
    tightest.include(measurements.size - 1, measurements)
  }

  @families.push(family)
  @tightest.push(none)
}

fn Tightest.include(edit self, number: Size, measurements: [Measurement]) {
  next = measurements[number]
  if next.limit(:low).compare(measurements[@low].limit(:low)) > 0 { @low = number }
  if next.limit(:high).compare(measurements[@high].limit(:high)) < 0 { @high = number }
}

pub fn Repeats.is_loose(self, number: Size) -> Bool { @tightest[@families[number]] is not none }

// Returns the measurement that stops this term from taking its combination further to one side, or
// none if its family isn't loose.
pub fn Repeats.stop_for(self, term: Term, side: Side) -> Size? {
  @tightest[@families[term.measurement]]?.on(term.side_for(side))
}

// Whether each loose term is its own stop, and has its family to itself. If so, all of those can be
// taken to their limits at once, from any solution.
pub fn Repeats.are_stops(self, terms: [Term], side: Side) -> Bool {
  claim if result { @has_stops(terms, side) }

  var seen = BitSet.new()
  for at, term in terms {
    invariant @has_stops(terms[..at], side)
    invariant every earlier in terms[..at] { seen.has(@families[earlier.measurement]) }

    is_first = seen.add(@families[term.measurement])
    if @stop_for(term, side) is some(stop) and not (is_first and stop == term.measurement) {
      return false
    }
  }

  true
}

pub spec fn Repeats.has_stops(self, terms: [Term], side: Side) -> Bool {
  (every term in terms {
    term.measurement < @families.size and @families[term.measurement] < @tightest.size
  })
    and every at, term in terms {
      if @tightest[@families[term.measurement]] is some(tightest) {
        tightest.on(term.side_for(side)) == term.measurement and every before in 0..at {
          @families[terms[before].measurement] != @families[term.measurement]
        }
      }
    }
}
