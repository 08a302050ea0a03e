// Why loose families stay loose, and can all be taken to their limits at once.

part of repeats

// From a solution that has the other terms at their limits, the first `count` get to theirs too.
pub proof fn stops_are_reached(
  repeats: Repeats,
  terms: [Term],
  side: Side,
  measurements: [Measurement],
  start: Values,
  count: Int,
) {
  require repeats.stand_for(measurements), repeats.has_stops(terms, side), 0 <= count <= terms.size
  require are_at_limits(start, repeats, terms, side, measurements, 0)
  claim any values: Values {
    are_at_limits(values, repeats, terms, side, measurements, count)
  }

  if count > 0 {
    stops_are_reached(repeats, terms, side, measurements, start, count - 1)
  }
}

// The values are a solution that has the first `count` terms at their limits, and all that aren't
// loose.
pub spec fn are_at_limits(
  values: Values,
  repeats: Repeats,
  terms: [Term],
  side: Side,
  measurements: [Measurement],
  count: Int,
) -> Bool {
  repeats.stand_for(measurements) and solves(values, measurements) and every at, term in terms {
    term.measurement < measurements.size
      and if at < count or not repeats.is_loose(term.measurement) {
        at_limit(values, measurements[term.measurement], term.side_for(side))
      }
  }
}
