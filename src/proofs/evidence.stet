// What follows from a total's being reached, and from a route's being new information.

part of evidence

// Values fit a measurement exactly when the total that they give its route is within its tolerance.
pub proof fn fit_if_admitted(values: Values, measurement: Measurement, total: Fraction) {
  require gives(values, measurement.route.edges, total)
  claim fit(values, measurement) == admits(measurement, total)
}

// Each term is off by no more than its allowance, so their sum is too.
proof fn terms_stay_close(values: Values, terms: [Term], measurements: [Measurement]) {
  require fit_terms(values, terms, measurements)

  spec total = weighted_total(terms, measurements)
  spec allowance = weighted_allowance(terms, measurements)
  claim (total - allowance) * values.denominator
    <= weighted_along(terms, measurements, values)
    <= (total + allowance) * values.denominator

  if terms.last() is some(last) {
    terms_stay_close(values, terms[..terms.size - 1], measurements)
    term_stays_close(values, last, measurements)
  }
}

proof fn term_stays_close(values: Values, term: Term, measurements: [Measurement]) {
  require term.measurement < measurements.size, fit(values, measurements[term.measurement])
  claim (term.total(measurements) - term.allowance(measurements)) * values.denominator
    <= term_along(term, measurements, values)
    <= (term.total(measurements) + term.allowance(measurements)) * values.denominator
}

// Terms that name only the first `count` measurements add up the same, whatever follows those.
pub proof fn later_ones_add_nothing(terms: [Term], measurements: [Measurement], count: Int) {
  require 0 <= count <= measurements.size, every term in terms { term.measurement < count }
  claim weighted_total(terms, measurements) == weighted_total(terms, measurements[..count])
  claim weighted_allowance(terms, measurements) == weighted_allowance(terms, measurements[..count])
  claim every edge: Size {
    weighted_crossings(terms, measurements, edge)
      == weighted_crossings(terms, measurements[..count], edge)
  }

  if terms.size > 0 {
    later_ones_add_nothing(terms[..terms.size - 1], measurements, count)
  }
}

// Every solution fits a measurement that admits the total that they all agree on.
pub proof fn agreed_total_is_implied(
  measurements: [Measurement],
  next: Measurement,
  total: Fraction,
) {
  require all_solutions_agree(measurements, next.route.edges, total), admits(next, total)
  claim every values: Values {
    if solves(values, measurements) { fit(values, next) }
  }
}

pub proof fn own_total_fits(values: Values, measurement: Measurement) {
  require values.along(measurement.route.edges) == measurement.total * values.denominator
  claim fit(values, measurement)
}

// A measurement that admits all that one did can take its place.
pub proof fn wider_one_fits(measurements: [Measurement], number: Size, wider: Measurement) {
  require has_solution(measurements), number < measurements.size
  require wider.route == measurements[number].route
  require (wider.total - measurements[number].total).abs()
    <= wider.tolerance - measurements[number].tolerance
  claim has_solution(measurements[..number] + [wider] + measurements[number + 1..])
}

// Its total can be anything, so no measurement of it contradicts the others.
pub proof fn any_total_fits(measurements: [Measurement], next: Measurement) {
  require has_solution(measurements), is_new_information(next.route.edges, measurements)
  claim has_solution(measurements + [next])

  any_total_is_reached(measurements, next.route.edges, next.total, 1)
}

// Some solution gives `edges` the total `goal` over `divisor`.
pub proof fn any_total_is_reached(
  measurements: [Measurement],
  edges: [Size],
  goal: Int,
  divisor: Int,
) {
  require has_solution(measurements), is_new_information(edges, measurements), divisor > 0
  claim any moved: Values {
    solves(moved, measurements) and moved.along(edges) * divisor == goal * moved.denominator
  }

  prove every values: Values {
    every shift: Values {
      if solves(values, measurements)
          and changes_no_total(shift, measurements)
          and shift.along(edges) != 0 {
        any moved: Values {
          solves(moved, measurements) and moved.along(edges) * divisor == goal * moved.denominator
        }
      }
    }
  } by {
    found = shifted(values, shift, edges, goal, divisor)
    prove every measurement in measurements { fit(found, measurement) } by {
      same_total_fits(values, found, measurement)
    }
  }
}

pub proof fn same_total_fits(a: Values, b: Values, measurement: Measurement) {
  require fit(a, measurement)
  require b.along(measurement.route.edges) * a.denominator
    == a.along(measurement.route.edges) * b.denominator
  claim fit(b, measurement)
}

// Adding the shift to one solution gives another, with a different total.
pub proof fn new_information_is_open(measurements: [Measurement], edges: [Size]) {
  require has_solution(measurements), is_new_information(edges, measurements)
  claim solutions_differ(measurements, edges)

  prove every values: Values {
    every shift: Values {
      if solves(values, measurements)
          and changes_no_total(shift, measurements)
          and shift.along(edges) != 0 {
        solutions_differ(measurements, edges)
      }
    }
  } by {
    // This is the second solution.
    prove solves(mix(1, values, 1, shift, values.denominator), measurements)
  }
}

// A route that's new after some others doesn't stop any of those from being new.
pub proof fn all_stay_new(routes: [Route], next: Route, measurements: [Measurement]) {
  require every at in 0..routes.size { is_new_after_others(routes, at, measurements) }
  require any shift: Values {
    changes_no_total(shift, measurements)
      and changes_none(shift, routes)
      and shift.along(next.edges) != 0
  }

  claim every at in 0..=routes.size { is_new_after_others(routes + [next], at, measurements) }

  prove every shift: Values {
    if changes_no_total(shift, measurements)
        and changes_none(shift, routes)
        and shift.along(next.edges) != 0 {
      every at in 0..=routes.size { is_new_after_others(routes + [next], at, measurements) }
    }
  } by {
    prove every at in 0..routes.size {
      every own: Values {
        if changes_only(own, routes, at) and changes_no_total(own, measurements) {
          is_new_after_others(routes + [next], at, measurements)
        }
      }
    } by {
      one_stays_new(routes, at, own, next, shift, measurements)
    }
  }
}

// The route's own shift may change `next`, so this cancels that with the shift for `next`.
proof fn one_stays_new(
  routes: [Route],
  at: Int,
  own: Values,
  next: Route,
  shift: Values,
  measurements: [Measurement],
) {
  require 0 <= at < routes.size, changes_only(own, routes, at), changes_no_total(own, measurements)
  require changes_no_total(shift, measurements),
    changes_none(shift, routes),
    shift.along(next.edges) != 0
  claim is_new_after_others(routes + [next], at, measurements)

  (x, y) = (shift.along(next.edges), -own.along(next.edges))
  mixed = mix(x, own, y, shift, 1)
  prove every i, route in routes + [next] { (mixed.along(route.edges) != 0) == (i == at) } by {
    along_mix(x, own, y, shift, 1, route.edges)
  }

  prove every measurement in measurements { mixed.along(measurement.route.edges) == 0 } by {
    along_mix(x, own, y, shift, 1, measurement.route.edges)
  }

  prove changes_only(mixed, routes + [next], at) and changes_no_total(mixed, measurements)
}

// A shift that changes none of a combination's measurements doesn't change its route.
pub proof fn combination_stays(
  combination: Combination,
  edges: [Size],
  measurements: [Measurement],
  shift: Values,
) {
  require combination.stands_for(edges, measurements)
  require every term in combination.terms {
    shift.along(measurements[term.measurement].route.edges) == 0
  }

  claim shift.along(edges) == 0

  terms_stay(shift, combination.terms, measurements)
}

proof fn terms_stay(shift: Values, terms: [Term], measurements: [Measurement]) {
  require every term in terms { term_along(term, measurements, shift) == 0 }
  claim weighted_along(terms, measurements, shift) == 0

  if terms.size > 0 { terms_stay(shift, terms[..terms.size - 1], measurements) }
}

// Terms with no allowance give weight only to exact measurements.
proof fn exact_terms_stay(shift: Values, terms: [Term], measurements: [Measurement]) {
  require changes_no_total(shift, exact(measurements))
  claim weighted_allowance(terms, measurements) >= 0
  claim if weighted_allowance(terms, measurements) == 0 {
    weighted_along(terms, measurements, shift) == 0
  }

  if terms.last() is some(last) {
    exact_terms_stay(shift, terms[..terms.size - 1], measurements)
  }
}

// Values that put each of an end's measurements at its limit reach that end.
pub proof fn limits_reach_end(
  values: Values,
  end: Bound,
  side: Side,
  edges: [Size],
  measurements: [Measurement],
) {
  require end.combination.stands_for(edges, measurements),
    proves_end(end, side, edges, measurements)
  require every term in end.combination.terms {
    at_limit(values, measurements[term.measurement], term.side_for(side))
  }

  claim gives(values, edges, end.value)

  Combination { terms, divisor, allowance } = end.combination
  terms_at_limits(values, terms, side, measurements)
}

proof fn terms_at_limits(values: Values, terms: [Term], side: Side, measurements: [Measurement]) {
  require every term in terms {
    term.measurement < measurements.size
      and at_limit(values, measurements[term.measurement], term.side_for(side))
  }

  claim weighted_along(terms, measurements, values)
    == (weighted_total(terms, measurements) + side.sign * weighted_allowance(terms, measurements))
      * values.denominator

  if terms.last() is some(last) {
    terms_at_limits(values, terms[..terms.size - 1], side, measurements)
    term_at_limit(values, last, side, measurements)
  }
}

proof fn term_at_limit(values: Values, term: Term, side: Side, measurements: [Measurement]) {
  require term.measurement < measurements.size
  require at_limit(values, measurements[term.measurement], term.side_for(side))
  claim term_along(term, measurements, values)
    == (term.total(measurements) + side.sign * term.allowance(measurements)) * values.denominator
}

proof fn one_count_changes(after: [Int], before: [Int], edge: Size, weight: Int, values: Values) {
  require before.size <= after.size
  require every other in 0..after.size {
    after[other] == listed_at(before, other) + if other == edge { weight } else { 0 }
  }

  claim weigh_listed(after, values)
    == weigh_listed(before, values) + if edge < after.size { weight * values.at(edge) } else { 0 }

  if after.size > 0 {
    one_count_changes(
      after[..after.size - 1],
      before[..min(before.size, after.size - 1)],
      edge,
      weight,
      values,
    )
  }
}
