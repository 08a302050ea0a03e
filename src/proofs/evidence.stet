// What follows from a route's being new information.

part of evidence

// Its total can be anything, so no measurement of it contradicts the others.
pub proof fn any_total_fits(measurements: [Measurement], next: Measurement) {
  require has_solution(measurements), is_new_information(next.route.edges, measurements)
  claim has_solution(measurements + [next])

  prove every values: Values {
    every shift: Values {
      if solves(values, measurements)
          and changes_no_total(shift, measurements)
          and shift.along(next.route.edges) != 0 {
        has_solution(measurements + [next])
      }
    }
  } by {
    shift_to_fit(values, shift, measurements, next)
  }
}

// Adds just enough of the shift to close the gap.
proof fn shift_to_fit(
  values: Values,
  shift: Values,
  measurements: [Measurement],
  next: Measurement,
) {
  require solves(values, measurements), changes_no_total(shift, measurements)
  require shift.along(next.route.edges) != 0
  claim has_solution(measurements + [next])

  change = shift.along(next.route.edges)
  gap = next.total * values.denominator - values.along(next.route.edges)
  shifted = mix(change, values, gap, shift, change * values.denominator)
  prove every measurement in measurements + [next] { fit(shifted, measurement) } by {
    along_mix(change, values, gap, shift, change * values.denominator, measurement.route.edges)
  }

  prove solves(shifted, measurements + [next])
}

// Adding the shift to one solution gives another, with a different total.
pub proof fn new_information_is_open(measurements: [Measurement], edges: [Size]) {
  require has_solution(measurements), is_new_information(edges, measurements)
  claim solutions_differ(measurements, edges)

  prove every values: Values {
    every shift: Values {
      if solves(values, measurements)
          and changes_no_total(shift, measurements)
          and shift.along(edges) != 0 {
        solutions_differ(measurements, edges)
      }
    }
  } by {
    shifted = mix(1, values, 1, shift, values.denominator)
    prove every measurement in measurements { fit(shifted, measurement) } by {
      along_mix(1, values, 1, shift, values.denominator, measurement.route.edges)
    }

    along_mix(1, values, 1, shift, values.denominator, edges)
    prove solves(shifted, measurements)
  }
}
