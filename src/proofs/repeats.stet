// Why loose families stay loose, and can all be taken to their limits at once.

part of repeats

import ../fraction

// From a solution that has the other terms at their limits, the first `count` get to theirs too.
pub proof fn stops_are_reached(
  repeats: Repeats,
  terms: [Term],
  side: Side,
  measurements: [Measurement],
  start: Values,
  count: Int,
) {
  require repeats.stand_for(measurements), repeats.has_stops(terms, side), 0 <= count <= terms.size
  require are_at_limits(start, repeats, terms, side, measurements, 0)
  claim any values: Values {
    are_at_limits(values, repeats, terms, side, measurements, count)
  }

  if count > 0 {
    stops_are_reached(repeats, terms, side, measurements, start, count - 1)
    first = repeats.families[terms[count - 1].measurement]
    if repeats.tightest[first] is not none {
      prove every values: Values {
        every shift: Values {
          if are_at_limits(values, repeats, terms, side, measurements, count - 1)
              and moves_only(shift, first, repeats.families, measurements) {
            any moved: Values {
              are_at_limits(moved, repeats, terms, side, measurements, count)
            }
          }
        }
      } by {
        stop_is_reached(repeats, terms, side, measurements, values, shift, count - 1)
      }
    }
  }
}

// The values are a solution that has the first `count` terms at their limits, and all that aren't
// loose.
pub spec fn are_at_limits(
  values: Values,
  repeats: Repeats,
  terms: [Term],
  side: Side,
  measurements: [Measurement],
  count: Int,
) -> Bool {
  repeats.stand_for(measurements) and solves(values, measurements) and every at, term in terms {
    term.measurement < measurements.size
      and if at < count or not repeats.is_loose(term.measurement) {
        at_limit(values, measurements[term.measurement], term.side_for(side))
      }
  }
}

// The family's own shift takes the term at `next` to its limit, and moves no other.
proof fn stop_is_reached(
  repeats: Repeats,
  terms: [Term],
  side: Side,
  measurements: [Measurement],
  values: Values,
  shift: Values,
  next: Size,
) {
  require next < terms.size,
    repeats.has_stops(terms, side),
    are_at_limits(values, repeats, terms, side, measurements, next)
  require repeats.is_loose(terms[next].measurement)
  require moves_only(
    shift,
    repeats.families[terms[next].measurement],
    repeats.families,
    measurements,
  )
  claim any moved: Values {
    are_at_limits(moved, repeats, terms, side, measurements, next + 1)
  }

  first = repeats.families[terms[next].measurement]
  limit = measurements[terms[next].measurement].end(terms[next].side_for(side))
  moved = shifted(values, shift, measurements[first].route.edges, limit, 1)
  if repeats.tightest[first] is some(tightest) {
    limits_are_in_order(values, measurements[tightest.low], measurements[tightest.high])
    prove measurements[tightest.low].end(:low) <= limit <= measurements[tightest.high].end(:high)
    prove every number, measurement in measurements { fit(moved, measurement) } by {
      if repeats.families[number] == first {
        limit_fits(moved, measurement, limit)
      } else {
        evidence.same_total_fits(values, moved, measurement)
      }
    }
  }

  prove every at, term in terms {
    if at <= next or not repeats.is_loose(term.measurement) {
      at_limit(moved, measurements[term.measurement], term.side_for(side))
    }
  } by {
    if at != next {
      other = measurements[term.measurement]
      fraction.ratios_chain(
        moved.along(other.route.edges),
        moved.denominator,
        values.along(other.route.edges),
        values.denominator,
        other.end(term.side_for(side)),
        1,
      )
    }
  }
}

proof fn limits_are_in_order(values: Values, a: Measurement, b: Measurement) {
  require fit(values, a), fit(values, b), values.along(a.route.edges) == values.along(b.route.edges)
  claim a.end(:low) <= b.end(:high)
}

proof fn limit_fits(values: Values, measurement: Measurement, limit: Int) {
  require measurement.end(:low) <= limit <= measurement.end(:high)
  require values.along(measurement.route.edges) == limit * values.denominator
  claim fit(values, measurement)
}

proof fn one_term_is_repeat(combination: Combination, measurements: [Measurement]) {
  require measurements.size > 0,
    combination.terms.size == 1,
    combination.terms[0].weight == combination.divisor
  require combination.stands_for(
    measurements[measurements.size - 1].route.edges,
    measurements[..measurements.size - 1],
  )
  claim have_same_route(
    measurements[measurements.size - 1],
    measurements[combination.terms[0].measurement],
  )

  prove every values: Values {
    values.along(measurements[measurements.size - 1].route.edges)
      == values.along(measurements[combination.terms[0].measurement].route.edges)
  }
}

// A family's own shift may change the new route, so this cancels that with the new route's shift.
proof fn stays_loose_after_new(first: Size, families: [Size], measurements: [Measurement]) {
  require measurements.size == families.size + 1
  require any own: Values {
    moves_only(own, first, families, measurements[..families.size])
  }

  require is_new_information(measurements[families.size].route.edges, measurements[..families.size])
  claim any shift: Values {
    moves_only(shift, first, families + [Size(families.size)], measurements)
  }

  (earlier, edges) = (measurements[..families.size], measurements[families.size].route.edges)
  prove every own: Values {
    every shift: Values {
      if moves_only(own, first, families, earlier)
          and shift.along(edges) != 0
          and changes_no_total(shift, earlier) {
        any mixed: Values {
          moves_only(mixed, first, families + [Size(families.size)], measurements)
        }
      }
    }
  } by {
    (x, y) = (shift.along(edges), -own.along(edges))
    mixed = mix(x, own, y, shift, 1)
    prove every number, other in measurements {
      mixed.along(other.route.edges)
        == if number < families.size { x * own.along(other.route.edges) } else { 0 }
    }
  }
}

// A family that the combination doesn't use can still move by itself.
proof fn stays_loose_after_combination(
  first: Size,
  families: [Size],
  combination: Combination,
  measurements: [Measurement],
) {
  require measurements.size == families.size + 1
  require any own: Values {
    moves_only(own, first, families, measurements[..families.size])
  }

  require combination.stands_for(
    measurements[families.size].route.edges,
    measurements[..families.size],
  )
  require every term in combination.terms { families[term.measurement] != first }
  claim any shift: Values {
    moves_only(shift, first, families + [Size(families.size)], measurements)
  }

  prove every own: Values {
    if moves_only(own, first, families, measurements[..families.size]) {
      moves_only(own, first, families + [Size(families.size)], measurements)
    }
  }
}
