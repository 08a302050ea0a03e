// The measurements that a range may need, which are all but those that the exact ones before them
// already settle. There may be many times more of those, each with a long combination that the
// region would have to keep.

import ./basis { Basis }
import ./evidence {
  Bound, Combination, Measurement, Range, Term, changes_no_total, fit, has_solution,
  is_new_information, solves, weighted_allowance, weighted_crossings, weighted_total,
}
import ./region { Region }
import ./values { Values }

// The region knows the kept measurements by their positions. `numbers` has what the survey calls
// them.
pub type Essentials { pub readonly region: Region, kept: List<Measurement>, numbers: List<Size> }

pub spec fn Essentials.stand_for(self, measurements: [Measurement]) -> Bool {
  @region.stands_for(@kept)
    and are_picked(@kept, @numbers, measurements)
    and (every values: Values { solves(values, @kept) == solves(values, measurements) })
    and every shift: Values {
      changes_no_total(shift, @kept) == changes_no_total(shift, measurements)
    }
}

spec fn are_picked(kept: [Measurement], numbers: [Size], measurements: [Measurement]) -> Bool {
  kept.size == numbers.size and every at, number in numbers {
    number < measurements.size and measurements[number] == kept[at]
  }
}

// The last measurement rules out no solution of the earlier ones.
pub spec fn ends_with_implied(measurements: [Measurement]) -> Bool {
  last = measurements.last() else return false
  earlier = measurements[..measurements.size - 1]
  not is_new_information(last.route.edges, earlier) and every values: Values {
    if solves(values, earlier) { fit(values, last) }
  }
}

// The measurements must be exact, and have a solution.
pub fn Essentials.of(measurements: [Measurement], edge_count: Size) -> Essentials {
  proved require every measurement in measurements { measurement.tolerance == 0 }
  claim result.stand_for(measurements)

  var essentials = Essentials { region: Region.new(edge_count), kept: [], numbers: [] }
  var basis = Basis.new(edge_count)
  for number, next in measurements {
    invariant every values: Values {
      if solves(values, measurements[..number]) { basis.is_solved_by(values) }
    }

    invariant every shift: Values {
      if changes_no_total(shift, measurements[..number]) { basis.allows(shift) }
    }

    reduced = basis.reduce(next.route.edges, next.total)

    if essentials.admit_last(measurements[..number + 1], is_implied: reduced.agrees()) is not none {
      panic("the measurements have a solution")
    }

    prove every values: Values {
      if solves(values, measurements[..number + 1]) {
        solves(values, measurements[..number])
          and values.along(next.route.edges) == next.total * values.denominator
      }
    }

    basis.add_reduced(next.route.edges, next.total, reduced)
    prove every values: Values {
      if solves(values, measurements[..number + 1]) { basis.is_solved_by(values) }
    }
  }

  essentials
}

// Adds the last of these measurements, unless no solution of the earlier ones fits it. Then this
// changes nothing, and returns a combination of independent ones that keeps its total out of reach.
pub fn Essentials.admit_last(
  edit self,
  measurements: [Measurement],
  is_implied: Bool,
) -> Combination? {
  proved require measurements.size > 0, @stand_for(measurements[..measurements.size - 1])
  proved require not is_implied or ends_with_implied(measurements)
  claim @stand_for(
    if result is none { measurements } else { measurements[..measurements.size - 1] }
  )

  if is_implied { return none }
  @kept.push(measurements[measurements.size - 1])
  var against = @region.admit_last(@kept) else {
    @numbers.push(measurements.size - 1)
    return none
  }

  _ = @kept.pop()
  renumber(edit against.terms, @numbers)
  against
}

// Returns the lowest and the highest total of these edges, or none if it can be anything.
pub fn Essentials.range(self, edges: [Size], measurements: [Measurement]) -> Range? {
  proved require @stand_for(measurements)
  claim (result is none) == is_new_information(edges, measurements)
  claim if result is some(found) { found.is_tight(edges, measurements) }
  claim if result is some(found) { found.adds_up(edges, measurements) }

  var range = try @region.range(edges, @kept)
  spec before = range
  renumber(edit range.low.combination.terms, @numbers)
  renumber(edit range.high.combination.terms, @numbers)
  proof sums_stay(
    range.low.combination.terms, before.low.combination.terms, @kept, @numbers, measurements,
  )
  proof sums_stay(
    range.high.combination.terms, before.high.combination.terms, @kept, @numbers, measurements,
  )
  range
}

fn renumber(edit terms: List<Term>, numbers: [Size]) {
  claim is_renumbered(terms, old terms, numbers)

  for edit term in terms { term.measurement = numbers[term.measurement] }
}

spec fn is_renumbered(after: [Term], before: [Term], numbers: [Size]) -> Bool {
  after.size == before.size and every at, term in before {
    term.measurement < numbers.size
      and after[at].measurement == numbers[term.measurement]
      and after[at].weight == term.weight
  }
}

proof fn sums_stay(
  after: [Term],
  before: [Term],
  kept: [Measurement],
  numbers: [Size],
  measurements: [Measurement],
) {
  require is_renumbered(after, before, numbers), are_picked(kept, numbers, measurements)
  claim weighted_total(after, measurements) == weighted_total(before, kept)
  claim weighted_allowance(after, measurements) == weighted_allowance(before, kept)
  claim every edge: Size {
    weighted_crossings(after, measurements, edge) == weighted_crossings(before, kept, edge)
  }

  if after.size > 0 {
    sums_stay(after[..after.size - 1], before[..after.size - 1], kept, numbers, measurements)
  }
}
