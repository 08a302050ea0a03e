// Why a tableau's totals stay those of a solution. Each lemma builds the edges' values that the
// tableau doesn't keep.

part of tableau

proof fn totals_solve(totals: [Fraction], measurements: [Measurement]) {
  require are_solution(totals, measurements)
  claim every values: Values {
    if gives_all(values, totals, measurements) { solves(values, measurements) }
  } by {
    prove every number, measurement in measurements { fit(values, measurement) } by {
      evidence.fit_if_admitted(values, measurement, totals[number])
    }
  }

  claim has_solution(measurements)
}

pub proof fn draft_is_solution(draft: Draft) {
  claim any values: Values {
    draft.is_given_by(values) and solves(values, draft.measurements)
  }

  totals_solve(edited(draft.base.totals, draft.edits.totals), draft.measurements)
}

proof fn limit_is_given(draft: Draft, number: Size, side: Side) {
  require number < draft.measurements.size

  spec total = edited(draft.base.totals, draft.edits.totals)[number]
  spec measurement = draft.measurements[number]

  require is_ratio(total, measurement.end(side), 1)

  claim draft.has_at_limit(number, side)

  prove every values: Values {
    if draft.is_given_by(values) { at_limit(values, measurement, side) }
  } by {
    fraction.ratios_chain(
      values.along(measurement.route.edges),
      values.denominator,
      total.numerator.value(),
      total.denominator.value(),
      measurement.end(side),
      1,
    )
  }
}

proof fn factor_cancels(total: Fraction, factor: Int, numerator: Int, denominator: Int) {
  require factor > 0
  claim is_ratio(total, factor * numerator, factor * denominator)
    == is_ratio(total, numerator, denominator)
}

// `c` times `sum` is `x` times `a` plus `y` times `b`.
proof fn moves_combine(
  c: Int,
  sum: Vector,
  x: Int,
  a: Vector,
  y: Int,
  b: Vector,
  measurements: [Measurement],
) {
  require c > 0, is_move(a, measurements), is_move(b, measurements)
  require every number in 0..measurements.size {
    c * sum.at(number) == x * a.at(number) + y * b.at(number)
  }

  claim is_move(sum, measurements)

  prove every p: Values {
    every q: Values {
      if makes_move(p, a, measurements) and makes_move(q, b, measurements) {
        is_move(sum, measurements)
      }
    }
  } by {
    (u, v, denominator) = (x * q.denominator, y * p.denominator, c * p.denominator * q.denominator)
    mixed = mix(u, p, v, q, denominator)
    prove every number, measurement in measurements {
      mixed.along(measurement.route.edges) == sum.at(number) * mixed.denominator
    }
  }
}

proof fn move_keeps_solution(
  before: [Fraction],
  after: [Fraction],
  move: Vector,
  steps: Fraction,
  measurements: [Measurement],
) {
  require are_solution(before, measurements), is_move(move, measurements), after.size == before.size
  require every number, measurement in measurements {
    has_stepped(after[number], before[number], move.at(number), steps, measurement)
  }

  claim are_solution(after, measurements)

  prove every values: Values {
    every shift: Values {
      if gives_all(values, before, measurements) and makes_move(shift, move, measurements) {
        any moved: Values { gives_all(moved, after, measurements) }
      }
    }
  } by {
    x = shift.denominator * steps.denominator.value()
    y = steps.numerator.value() * values.denominator
    moved = mix(x, values, y, shift, x * values.denominator)
    prove every number, measurement in measurements {
      gives(moved, measurement.route.edges, after[number])
    } by {
      along = values.along(measurement.route.edges)
      along_mix(x, values, y, shift, x * values.denominator, measurement.route.edges)
      factor_cancels(before[number], x, along, values.denominator)
      if move.at(number) != 0 {
        fraction.numerators_add(
          after[number],
          before[number],
          steps,
          move.at(number),
          x * along,
          y * shift.denominator,
          x * values.denominator,
        )
      }
    }
  }
}

// The last route is new information, so its total can be anything.
proof fn new_total_is_free(totals: [Fraction], total: Fraction, measurements: [Measurement]) {
  require measurements.size == totals.size + 1, are_solution(totals, measurements[..totals.size])
  require is_new_information(measurements[totals.size].route.edges, measurements[..totals.size])
  require admits(measurements[totals.size], total)
  claim are_solution(totals + [total], measurements)

  (earlier, edges) = (measurements[..totals.size], measurements[totals.size].route.edges)
  prove every values: Values {
    every shift: Values {
      if gives_all(values, totals, earlier)
          and changes_no_total(shift, earlier)
          and shift.along(edges) != 0 {
        any moved: Values { gives_all(moved, totals + [total], measurements) }
      }
    }
  } by {
    moved = shifted(values, shift, edges, total.numerator.value(), total.denominator.value())
    prove every number, measurement in earlier {
      gives(moved, measurement.route.edges, totals[number])
    } by {
      fraction.ratios_chain(
        moved.along(measurement.route.edges),
        moved.denominator,
        values.along(measurement.route.edges),
        values.denominator,
        totals[number].numerator.value(),
        totals[number].denominator.value(),
      )
    }
  }
}

// The last route is new information, so a move can change it at any rate.
proof fn new_rate_is_free(before: Vector, after: Vector, measurements: [Measurement]) {
  require measurements.size > 0
  require before.is_zero() or is_move(before, measurements[..measurements.size - 1])
  require is_new_information(
    measurements[measurements.size - 1].route.edges,
    measurements[..measurements.size - 1],
  )
  require every number in 0..measurements.size - 1 { after.at(number) == before.at(number) }
  claim is_move(after, measurements)

  last = measurements.size - 1
  (earlier, edges) = (measurements[..last], measurements[last].route.edges)
  prove every own: Values {
    every shift: Values {
      if makes_move(own, before, earlier)
          and changes_no_total(shift, earlier)
          and shift.along(edges) != 0 {
        is_move(after, measurements)
      }
    }
  } by {
    moved = shifted(own, shift, edges, after.at(last), 1)
    prove every number, measurement in earlier {
      moved.along(measurement.route.edges) == after.at(number) * moved.denominator
    } by {
      fraction.ratios_chain(
        moved.along(measurement.route.edges),
        moved.denominator,
        own.along(measurement.route.edges),
        own.denominator,
        before.at(number),
        1,
      )
    }
  }
}

// The last route is a combination of the earlier ones, so its total follows from theirs.
proof fn new_total_follows(
  totals: [Fraction],
  total: Fraction,
  combination: Combination,
  measurements: [Measurement],
) {
  require measurements.size == totals.size + 1, are_solution(totals, measurements[..totals.size])
  require combination.stands_for(measurements[totals.size].route.edges, measurements[..totals.size])
  require every values: Values {
    if gives_all(values, totals, measurements[..totals.size]) {
      is_ratio(
        total,
        weighted_along(combination.terms, measurements[..totals.size], values),
        combination.divisor.value() * values.denominator,
      )
    }
  }

  require admits(measurements[totals.size], total)
  claim are_solution(totals + [total], measurements)

  prove every values: Values {
    if gives_all(values, totals, measurements[..totals.size]) {
      gives_all(values, totals + [total], measurements)
    }
  } by {
    edges = measurements[totals.size].route.edges
    factor_cancels(total, combination.divisor.value(), values.along(edges), values.denominator)
  }
}

// So does the rate at which a move changes it, once the move is scaled to keep that whole.
proof fn new_rate_follows(
  before: Vector,
  after: Vector,
  scale: Int,
  combination: Combination,
  measurements: [Measurement],
) {
  require measurements.size > 0, is_move(before, measurements[..measurements.size - 1])
  require combination.stands_for(
    measurements[measurements.size - 1].route.edges,
    measurements[..measurements.size - 1],
  )
  require every number in 0..measurements.size - 1 { after.at(number) == scale * before.at(number) }
  require after.at(measurements.size - 1) * combination.divisor.value()
    == scale * weighted_rate(combination.terms, before)
  claim is_move(after, measurements)

  last = measurements.size - 1
  prove every shift: Values {
    if makes_move(shift, before, measurements[..last]) { is_move(after, measurements) }
  } by {
    rates_add_up(shift, before, combination.terms, measurements[..last])
    (along, rate) =
      (shift.along(measurements[last].route.edges), weighted_rate(combination.terms, before))
    prove along * combination.divisor.value() == rate * shift.denominator
    scaled = mix(scale, shift, 0, shift, shift.denominator)
    prove every number, measurement in measurements {
      scaled.along(measurement.route.edges) == after.at(number) * scaled.denominator
    }
  }
}

// A move that changes none of the combination's totals doesn't change the last one.
proof fn no_rate_follows(move: Vector, combination: Combination, measurements: [Measurement]) {
  require measurements.size > 0, is_move(move, measurements[..measurements.size - 1])
  require combination.stands_for(
    measurements[measurements.size - 1].route.edges,
    measurements[..measurements.size - 1],
  )
  require move.at(measurements.size - 1) == 0,
    every term in combination.terms { move.at(term.measurement) == 0 }
  claim is_move(move, measurements)

  new_rate_follows(move, move, 1, combination, measurements)
}

// So the moves that aren't listed for any of the combination's measurements need no new rate.
proof fn others_stay_moves(
  tableau: Tableau,
  slots: Set<Size>,
  combination: Combination,
  measurements: [Measurement],
) {
  require measurements.size > 0, tableau.stands_for(measurements[..measurements.size - 1])
  require combination.stands_for(
    measurements[measurements.size - 1].route.edges,
    measurements[..measurements.size - 1],
  )
  require every term in combination.terms {
    every slot in tableau.movers[term.measurement] { slots.has(slot) }
  }

  claim every slot, move in tableau.moves {
    if not slots.has(slot) { is_move(move, measurements) }
  } by {
    prove every term in combination.terms { move.at(term.measurement) == 0 } by {
      prove not tableau.movers[term.measurement].has(slot)
    }

    no_rate_follows(move, combination, measurements)
  }
}

proof fn rates_add_up(shift: Values, move: Vector, terms: [Term], measurements: [Measurement]) {
  require makes_move(shift, move, measurements),
    every term in terms { term.measurement < measurements.size }
  claim weighted_along(terms, measurements, shift) == weighted_rate(terms, move) * shift.denominator

  if terms.size > 0 {
    rates_add_up(shift, move, terms[..terms.size - 1], measurements)
  }
}
