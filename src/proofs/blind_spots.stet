// Why two edges with the same crossings, in lowest terms, can't be told apart.

part of blind_spots

// The routes cross this edge in the proportions that `lowest` gives.
spec fn is_multiple_of(lowest: [Crossing], routes: [read Route], edge: Size) -> Bool {
  any factor: Int { factor > 0 and is_scaled(lowest, factor, routes, edge) }
}

spec fn is_scaled(lowest: [Crossing], factor: Int, routes: [read Route], edge: Size) -> Bool {
  every position, route in routes {
    crossings(route.edges, edge) == factor * times_on(lowest, position)
  }
}

proof fn multiples_trade(lowest: [Crossing], routes: [read Route], a: Size, b: Size) {
  require a != b, is_multiple_of(lowest, routes, a), is_multiple_of(lowest, routes, b)
  claim any shift: Values {
    trades(shift, a, b) and every route in routes { shift.along(route.edges) == 0 }
  }

  prove every x: Int {
    every y: Int {
      if x > 0 and y > 0 and is_scaled(lowest, x, routes, a) and is_scaled(lowest, y, routes, b) {
        any shift: Values {
          trades(shift, a, b) and every route in routes { shift.along(route.edges) == 0 }
        }
      }
    }
  } by {
    traded = mix(y, unit(a), -x, unit(b), 1)
    prove trades(traded, a, b)
  }
}

proof fn times_scale(column: [Crossing], factor: Int, lowest: [Crossing], route: Size) {
  require lowest.size == column.size
  require every i, crossing in column {
    crossing.route == lowest[i].route and crossing.times == factor * lowest[i].times
  }

  claim times_on(column, route) == factor * times_on(lowest, route)

  if column.size > 0 {
    times_scale(column[..column.size - 1], factor, lowest[..column.size - 1], route)
  }
}

proof fn times_are_positive(column: [Crossing], route: Size) {
  require every crossing in column { crossing.times > 0 }
  claim times_on(column, route) >= 0
  claim if column.any(crossing => crossing.route == route) { times_on(column, route) > 0 }
}
