// Why a route that doesn't reduce to nothing is left open: some shift changes it, and changes no
// row.

part of basis

// No row has an edge that's never been seen.
proof fn unseen_edge_is_open(basis: Basis, route: [Size], edge: Size) {
  require route.has(edge), edge < basis.order.places.size, basis.order.places[edge] is none
  claim basis.allows(unit(edge)) and unit(edge).along(route) != 0

  prove every listed in basis.rows {
    if listed is some(row) { row.edges.dot(unit(edge)) == 0 }
  }
}

// Returns a shift that changes no row below `end`. It changes the free edge at `lead`, and makes up
// for that at each higher row's pivot, which no lower row has.
spec fn shift_for(rows: [Row?], order: Order, lead: Size, end: Int) -> Values {
  require rows.size == order.edges.size, lead < end <= rows.size

  if end == lead + 1 { return unit(order.edges[lead]) }
  before = shift_for(rows, order, lead, end - 1)
  row = rows[end - 1] else return before
  pivot = order.edges[end - 1]
  mix(row.edges.at(pivot), before, -row.edges.dot(before), unit(pivot), 1)
}

proof fn shift_for_works(rows: [Row?], order: Order, rest: Vector, lead: Size, end: Int) {
  require is_echelon(rows, order), leads_at(rest, lead, order), lead < end <= rows.size
  require rows[lead] is none
  claim rest.dot(shift_for(rows, order, lead, end)) != 0
  claim every i in 0..end {
    if rows[i] is some(row) { row.edges.dot(shift_for(rows, order, lead, end)) == 0 }
  }

  pivot = order.edges[end - 1]
  dot_unit(rest, pivot)
  if end > lead + 1 {
    shift_for_works(rows, order, rest, lead, end - 1)
    before = shift_for(rows, order, lead, end - 1)
    if rows[end - 1] is some(last) {
      (x, y) = (last.edges.at(pivot), -last.edges.dot(before))
      dot_mix(rest, x, before, y, unit(pivot))
      prove every i in 0..end {
        if rows[i] is some(row) { row.edges.dot(mix(x, before, y, unit(pivot), 1)) == 0 }
      } by {
        if rows[i] is some(row) { dot_mix(row.edges, x, before, y, unit(pivot)) }
      }
    }
  }
}

proof fn free_lead_is_open(basis: Basis, rest: Vector, lead: Size) {
  require leads_at(rest, lead, basis.order), basis.rows[lead] is none
  claim any shift: Values { basis.allows(shift) and rest.dot(shift) != 0 }

  shift_for_works(basis.rows, basis.order, rest, lead, basis.rows.size)
}
