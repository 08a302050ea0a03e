// Exact row reduction of routes, one at a time. A route is a vector that counts how often it
// crosses each edge. Totals play no part here: which routes follow from which depends only on them.

part proofs/basis

import big { Integer }
import ./fraction { divide_exactly, gcd }
import ./values { Values, crossings, mix, unit }
import ./vector { Vector, dot_mix, dot_single, dot_unit }

// `edges` is a combination of the routes that were added. No other row has the edge `pivot`, and
// this row's entry for it is positive.
type Row { pivot: Size, edges: Vector }

// The routes so far, in reduced row echelon form. An edge that isn't a pivot is called free.
pub type Basis {
  rows: List<Row>,
  pivot_row: List<Size?>,    // For each edge, the row whose pivot it is.
  holders: List<Set<Size>>,  // For each edge, the rows that have it.
}
  claim is_reduced(@rows)
  claim lists_pivots(@pivot_row, @rows)
  claim lists_holders(@holders, @rows)

// Each row has its own pivot, and no other row's.
spec fn is_reduced(rows: [Row]) -> Bool {
  every i, row in rows {
    every j, other in rows { (row.edges.at(other.pivot) != 0) == (i == j) }
  }
}

spec fn lists_pivots(pivot_row: [Size?], rows: [Row]) -> Bool {
  (every number, row in rows {
    row.pivot < pivot_row.size and pivot_row[row.pivot] == number
  })
    and every edge, listed in pivot_row {
      if listed is some(number) { number < rows.size and rows[number].pivot == edge }
    }
}

spec fn lists_holders(holders: [Set<Size>], rows: [Row]) -> Bool {
  every number, row in rows {
    every edge, listed in holders {
      if row.edges.at(edge) != 0 { listed.has(number) }
    }
  }
}

// The multiples of rows that match a route, times `scale`, on every pivot.
type Match { scale: Integer, multiples: List<(Size, Integer)> }

// Whether this shift adds up to 0 along every route that was added. The claims of `new` and `add`
// show that it means this, so callers needn't think about rows.
pub spec fn Basis.allows(self, shift: Values) -> Bool {
  opaque
  every row in @rows { row.edges.dot(shift) == 0 }
}

// Whether this route's total can change while those of the added routes stay the same.
pub spec fn Basis.leaves_open(self, route: [Size]) -> Bool {
  any shift: Values { @allows(shift) and shift.along(route) != 0 }
}

pub fn Basis.new(edge_count: Size) -> Basis {
  claim every shift: Values { result.allows(shift) }

  Basis {
    rows: [],
    pivot_row: List.filled(edge_count, none),
    holders: List.filled(edge_count, Set<Size>()),
  }
}

// Whether this route is a combination of those that were added.
pub fn Basis.spans(self, route: [Size]) -> Bool {
  claim result == not @leaves_open(route)

  @remainder(route, @match_pivots(route)).is_zero()
}

// Leaves out the edges that are pinned down by themselves. What's left adds the same information as
// the whole route, and is often far quicker to reduce.
pub fn Basis.without_pinned(self, route: [Size]) -> List<Size> {
  claim every shift: Values {
    if @allows(shift) { shift.along(result) == shift.along(route) }
  }

  var rest = List<Size>()
  for edge in route {
    if not @is_pinned(edge) { rest.push(edge) }
  }

  rest
}

fn Basis.is_pinned(self, edge: Size) -> Bool {
  claim every shift: Values {
    if result and @allows(shift) { shift.at(edge) == 0 }
  } by {
    if result and @pivot_row[edge] is some(row) { dot_single(@rows[row].edges, edge, shift) }
  }

  @pivot_row[edge] is some(row) and @rows[row].edges.entries.size == 1
}

// Adds a route, and returns true, unless it's a combination of the earlier ones.
pub fn Basis.add(edit self, route: [Size]) -> ignorable Bool {
  claim result == (old self).leaves_open(route)
  claim every shift: Values {
    @allows(shift) == ((old self).allows(shift) and shift.along(route) == 0)
  }

  matched = @match_pivots(route)
  edges = @remainder(route, matched)

  // The pivot has to be removed from the other rows, so choose the edge that the fewest have.
  pivot = edges.entries.keys().min_by(edge => @holders[edge].size) else return false

  var row = Row { pivot, edges }
  row.normalize()
  clear_pivot(edit @rows, edit @holders, row)
  update_holders(edit @holders, @rows.size, row.edges, row.edges)
  @pivot_row[pivot] = @rows.size
  @rows.push(row)
  true
}

// Returns an amount for each edge, such that every added route's amounts add up to 0. So adding
// them to one solution gives another. The free edges' amounts are in proportion to `choose`.
pub fn Basis.shift(self, choose: fn(Int) -> Int) -> List<Integer> {
  var scale = Integer.from_int(1)
  for row in @rows { scale = lcm(scale, row.pivot_entry()) }

  chosen = List.filled_by(@pivot_row.size, edge => choose(edge))
  var amounts = chosen.map(amount => scale.mul_int(amount))
  for row in @rows {
    var sum = Integer.from_int(0)
    for edge, entry in row.edges.entries {
      if edge != row.pivot { sum = sum.sub(entry.mul_int(chosen[edge])) }
    }

    amounts[row.pivot] = sum.mul(divide_exactly(scale, row.pivot_entry()))
  }

  amounts
}

// Returns a shift that changes this route's total, unless it's a combination of the added routes.
pub fn Basis.shift_that_changes(self, route: [Size]) -> List<Integer>? {
  claim (result is not none) == @leaves_open(route)

  free = try @remainder(route, @match_pivots(route)).entries.keys().first()
  @shift(edge => if edge == free { 1 } else { 0 })
}

// The sum of these multiples of rows, at one edge.
spec fn sum_at(rows: [Row], multiples: [(Size, Integer)], edge: Size) -> Int {
  multiples.sum(((row, factor)) => if row < rows.size {
    factor.value() * rows[row].edges.at(edge)
  } else {
    0
  })
}

spec fn Basis.matches(self, route: [Size], matched: Match) -> Bool {
  matched.scale.value() != 0 and every row in @rows {
    sum_at(@rows, matched.multiples, row.pivot)
      == matched.scale.value() * crossings(route, row.pivot)
  }
}

fn Basis.match_pivots(self, route: [Size]) -> Match {
  claim @matches(route, result)

  counts = Vector.counting(route)
  var scale = Integer.from_int(1)
  for edge, _ in counts.entries {
    invariant scale.value() != 0

    if @pivot_row[edge] is some(row) { scale = lcm(scale, @rows[row].pivot_entry()) }
  }

  var multiples = List<(Size, Integer)>()
  for edge, count in counts.entries {
    invariant every row in @rows {
      sum_at(@rows, multiples, row.pivot)
        == if _rest.has(row.pivot) { 0 } else { scale.value() * counts.at(row.pivot) }
    }

    row = @pivot_row[edge] else continue
    multiples.push((row, count.mul(divide_exactly(scale, @rows[row].pivot_entry()))))
  }

  Match { scale, multiples }
}

// The part of the scaled route that the rows don't account for, which has only free edges.
fn Basis.remainder(self, route: [Size], matched: Match) -> Vector {
  proved require @matches(route, matched)
  claim every row in @rows { result.at(row.pivot) == 0 }
  claim every shift: Values {
    if @allows(shift) {
      result.dot(shift) == matched.scale.value() * shift.along(route)
    }
  }

  claim result.is_zero() == not @leaves_open(route)

  spec scale = matched.scale.value()
  var rest = Vector.zero()
  for at, edge in route {
    invariant every other: Size { rest.at(other) == scale * crossings(route[..at], other) }

    rest.add(edge, matched.scale)
  }

  for at, (row, factor) in matched.multiples {
    invariant every edge: Size {
      rest.at(edge) == scale * crossings(route, edge) - sum_at(@rows, matched.multiples[..at], edge)
    }

    // Subtracting a row makes no difference to a shift that the rows allow.
    invariant every shift: Values {
      if @allows(shift) { rest.dot(shift) == scale * shift.along(route) }
    }

    rest.add_multiple(@rows[row].edges, factor.neg())
  }

  proof zero_unless_open(self, rest, route, scale)
  rest
}

// Removes the pivot of `new_row` from all the rows.
fn clear_pivot(edit rows: List<Row>, edit holders: List<Set<Size>>, new_row: Row) {
  proved require lists_holders(holders, rows)
  claim lists_holders(holders, rows) and holders.size == old holders.size
  claim rows.size == old rows.size
  claim every number, row in rows {
    row.edges.at(new_row.pivot) == 0 and row.differs_by(new_row, (old rows)[number])
  }

  numbers = holders[new_row.pivot].keys()
  for at, holder in numbers {
    invariant lists_holders(holders, rows) and holders.size == old holders.size
    invariant rows.size == old rows.size
    invariant every number, row in rows { row.differs_by(new_row, (old rows)[number]) }
    invariant every number, row in rows {
      row.edges.at(new_row.pivot) == 0 or numbers[at..].has(number)
    }

    edit row = rows[holder]
    row.eliminate(new_row)
    update_holders(edit holders, holder, row.edges, new_row.edges)
  }
}

// Notes which of the edges in `changed` the row numbered `holder` has now.
fn update_holders(edit holders: List<Set<Size>>, holder: Size, edges: Vector, changed: Vector) {
  claim holders.size == old holders.size
  claim every edge, listed in holders {
    every number: Size {
      listed.has(number)
        == if number == holder and changed.at(edge) != 0 {
          edges.at(edge) != 0
        } else {
          (old holders)[edge].has(number)
        }
    }
  }

  for edge, _ in changed.entries {
    invariant every other, listed in holders {
      every number: Size {
        listed.has(number)
          == if number == holder and changed.entries.has(other) and not _rest.has(other) {
            edges.at(other) != 0
          } else {
            (old holders)[other].has(number)
          }
      }
    }

    if edges.entries.has(edge) {
      holders[edge].add(holder)
    } else {
      holders[edge].swap_remove(holder)
    }
  }
}

// What stays the same when `before` is scaled, and a multiple of `new_row` is added to it.
spec fn Row.differs_by(self, new_row: Row, before: Row) -> Bool {
  @pivot == before.pivot
    and (every edge: Size {
      if new_row.edges.at(edge) == 0 { (@edges.at(edge) == 0) == (before.edges.at(edge) == 0) }
    })
    and every shift: Values {
      if new_row.edges.dot(shift) == 0 {
        (@edges.dot(shift) == 0) == (before.edges.dot(shift) == 0)
      }
    }
}

// Removes the pivot of `new_row` from this row.
fn Row.eliminate(edit self, new_row: Row) {
  claim @edges.at(new_row.pivot) == 0 and @differs_by(new_row, old self)

  common = gcd(@edges.entries[new_row.pivot], new_row.pivot_entry())
  factor = divide_exactly(@edges.entries[new_row.pivot], common).neg()
  @edges.multiply(divide_exactly(new_row.pivot_entry(), common))
  @edges.add_multiple(new_row.edges, factor)
  @normalize()
}

fn Row.pivot_entry(self) -> read Integer { @edges.entries[@pivot] }

// Makes the pivot's entry positive, and the numbers as small as they can be. Without this, their
// length would grow with every row that's added.
fn Row.normalize(edit self) {
  claim @pivot == old @pivot
  claim every edge: Size { (@edges.at(edge) == 0) == ((old @edges).at(edge) == 0) }
  claim every shift: Values { (@edges.dot(shift) == 0) == ((old @edges).dot(shift) == 0) }

  common = @edges.gcd_with(@pivot_entry())
  divisor = if @pivot_entry().negative { common.neg() } else { common }
  @edges.divide(divisor)
}

pub fn lcm(a: Integer, b: Integer) -> Integer {
  claim if a.value() != 0 and b.value() != 0 { result.value() != 0 }

  a.mul(divide_exactly(b, gcd(a, b)))
}
