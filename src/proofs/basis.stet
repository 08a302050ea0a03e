// Why a route with a remainder is left open: some shift changes it, and changes no row.

part of basis

// Returns a shift that changes none of the first `count` rows. It changes one free edge, and makes
// up for that at each row's pivot, which disturbs no other row.
spec fn shift_for(rows: [Row], free: Size, count: Int) -> Values {
  if count <= 0 or count > rows.size { return unit(free) }
  before = shift_for(rows, free, count - 1)
  row = rows[count - 1]
  mix(row.edges.at(row.pivot), before, -row.edges.dot(before), unit(row.pivot), 1)
}

proof fn shift_for_works(rows: [Row], rest: Vector, free: Size, count: Int) {
  require is_reduced(rows), 0 <= count <= rows.size
  require rest.at(free) != 0, every row in rows { rest.at(row.pivot) == 0 }
  claim rest.dot(shift_for(rows, free, count)) != 0
  claim every i in 0..count { rows[i].edges.dot(shift_for(rows, free, count)) == 0 }

  if count > 0 {
    shift_for_works(rows, rest, free, count - 1)
    before = shift_for(rows, free, count - 1)
    row = rows[count - 1]
    dot_mix(rest, row.edges.at(row.pivot), before, -row.edges.dot(before), unit(row.pivot))
    dot_unit(rest, row.pivot)
    prove every i in 0..count { rows[i].edges.dot(shift_for(rows, free, count)) == 0 } by {
      dot_mix(
        rows[i].edges,
        row.edges.at(row.pivot),
        before,
        -row.edges.dot(before),
        unit(row.pivot),
      )
      dot_unit(rows[i].edges, row.pivot)
    }
  }
}

proof fn zero_unless_open(basis: Basis, rest: Vector, route: [Size], scale: Int) {
  require scale != 0, every row in basis.rows { rest.at(row.pivot) == 0 }
  require every shift: Values {
    if basis.allows(shift) { rest.dot(shift) == scale * shift.along(route) }
  }

  claim rest.is_zero() == not basis.leaves_open(route)

  if rest.entries.entry_list().first() is some(entry) {
    shift_for_works(basis.rows, rest, entry.key, basis.rows.size)
  }
}
