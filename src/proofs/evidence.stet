// What follows from a route's being new information.

part of evidence

// Its total can be anything, so no measurement of it contradicts the others.
pub proof fn any_total_fits(measurements: [Measurement], next: Measurement) {
  require has_solution(measurements), is_new_information(next.route.edges, measurements)
  claim has_solution(measurements + [next])

  prove every values: Values {
    every shift: Values {
      if solves(values, measurements)
          and changes_no_total(shift, measurements)
          and shift.along(next.route.edges) != 0 {
        has_solution(measurements + [next])
      }
    }
  } by {
    shift_to_fit(values, shift, measurements, next)
  }
}

// Adds just enough of the shift to close the gap.
proof fn shift_to_fit(
  values: Values,
  shift: Values,
  measurements: [Measurement],
  next: Measurement,
) {
  require solves(values, measurements), changes_no_total(shift, measurements)
  require shift.along(next.route.edges) != 0
  claim has_solution(measurements + [next])

  change = shift.along(next.route.edges)
  gap = next.total * values.denominator - values.along(next.route.edges)
  shifted = mix(change, values, gap, shift, change * values.denominator)
  prove every measurement in measurements + [next] { fit(shifted, measurement) }
}

// Adding the shift to one solution gives another, with a different total.
pub proof fn new_information_is_open(measurements: [Measurement], edges: [Size]) {
  require has_solution(measurements), is_new_information(edges, measurements)
  claim solutions_differ(measurements, edges)

  prove every values: Values {
    every shift: Values {
      if solves(values, measurements)
          and changes_no_total(shift, measurements)
          and shift.along(edges) != 0 {
        solutions_differ(measurements, edges)
      }
    }
  } by {
    // This is the second solution.
    prove solves(mix(1, values, 1, shift, values.denominator), measurements)
  }
}

// A route that's new after some others doesn't stop any of those from being new.
pub proof fn all_stay_new(routes: [Route], next: Route, measurements: [Measurement]) {
  require every at in 0..routes.size { is_new_after_others(routes, at, measurements) }
  require any shift: Values {
    changes_no_total(shift, measurements)
      and changes_none(shift, routes)
      and shift.along(next.edges) != 0
  }

  claim every at in 0..=routes.size { is_new_after_others(routes + [next], at, measurements) }

  prove every shift: Values {
    if changes_no_total(shift, measurements)
        and changes_none(shift, routes)
        and shift.along(next.edges) != 0 {
      every at in 0..=routes.size { is_new_after_others(routes + [next], at, measurements) }
    }
  } by {
    prove every at in 0..routes.size {
      every own: Values {
        if changes_only(own, routes, at) and changes_no_total(own, measurements) {
          is_new_after_others(routes + [next], at, measurements)
        }
      }
    } by {
      one_stays_new(routes, at, own, next, shift, measurements)
    }
  }
}

// The route's own shift may change `next`, so this cancels that with the shift for `next`.
proof fn one_stays_new(
  routes: [Route],
  at: Int,
  own: Values,
  next: Route,
  shift: Values,
  measurements: [Measurement],
) {
  require 0 <= at < routes.size, changes_only(own, routes, at), changes_no_total(own, measurements)
  require changes_no_total(shift, measurements),
    changes_none(shift, routes),
    shift.along(next.edges) != 0
  claim is_new_after_others(routes + [next], at, measurements)

  (x, y) = (shift.along(next.edges), -own.along(next.edges))
  mixed = mix(x, own, y, shift, 1)
  prove every i, route in routes + [next] { (mixed.along(route.edges) != 0) == (i == at) } by {
    along_mix(x, own, y, shift, 1, route.edges)
  }

  prove every measurement in measurements { mixed.along(measurement.route.edges) == 0 } by {
    along_mix(x, own, y, shift, 1, measurement.route.edges)
  }

  prove changes_only(mixed, routes + [next], at) and changes_no_total(mixed, measurements)
}
