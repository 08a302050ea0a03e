// Why a range's ends are reached.

part of region

proof fn combination_adds_nothing(
  combination: Combination,
  edges: [Size],
  measurements: [Measurement],
) {
  require combination.stands_for(edges, measurements)
  claim every shift: Values {
    if changes_no_total(shift, measurements) { shift.along(edges) == 0 }
  } by {
    evidence.combination_stays(combination, edges, measurements, shift)
  }
}

// The draft has the tied terms at their limits, and the loose ones can be moved to theirs from
// there.
proof fn end_is_reached(end: Bound, side: Side, edges: [Size], draft: Draft, known: Repeats) {
  spec terms = end.combination.terms
  spec measurements = draft.measurements

  require end.combination.stands_for(edges, measurements),
    proves_end(end, side, edges, measurements)
  require known.stand_for(measurements), known.has_stops(terms, side)
  require every term in terms {
    known.is_loose(term.measurement) or draft.has_at_limit(term.measurement, term.side_for(side))
  }

  claim is_reached(measurements, edges, end.value)

  tableau.draft_is_solution(draft)
  prove every start: Values {
    if draft.is_given_by(start) and solves(start, measurements) {
      any values: Values {
        repeats.are_at_limits(values, known, terms, side, measurements, terms.size)
      }
    }
  } by {
    repeats.stops_are_reached(known, terms, side, measurements, start, terms.size)
  }

  prove every values: Values {
    if repeats.are_at_limits(values, known, terms, side, measurements, terms.size) {
      evidence.gives(values, edges, end.value)
    }
  } by {
    evidence.limits_reach_end(values, end, side, edges, measurements)
  }
}
