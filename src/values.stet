// Values for the edges, as the claims speak of them. None of this is built into a program.

// Any rational values for the edges, written over a common denominator. An edge that's past the end
// of the list has the value 0.
pub spec data Values { numerators: List<Int>, denominator: Int = 1 } where denominator > 0

pub spec fn Values.at(self, edge: Int) -> Int {
  if 0 <= edge < @numerators.size { @numerators[edge] } else { 0 }
}

// The total along some edges, times the denominator.
pub spec fn Values.along(self, edges: [Size]) -> Int { edges.sum(edge => @at(edge)) }

// What the numerators along a route have to add up to. A solution gives the route its total, and a
// shift leaves that alone.
pub spec fn Values.sum_for(self, total: Int, is_shift: Bool) -> Int {
  if is_shift { 0 } else { total * @denominator }
}

// How many times a route crosses an edge.
pub spec fn crossings(edges: [Size], edge: Int) -> Int { edges.count(crossed => crossed == edge) }

// Gives one edge the value 1, and all the others 0.
pub spec fn unit(edge: Size) -> Values {
  opaque

  claim every other: Size {
    result.at(other) == if other == edge { 1 } else { 0 }
  }

  claim every edges: List<Size> { result.along(edges) == crossings(edges, edge) }

  Values { numerators: range_list(0, edge + 1).map(other => if other == edge { 1 } else { 0 }) }
}

// Adds `x` times the numerators of `a` to `y` times those of `b`. Proofs use this to build a
// solution, or a shift, out of two others.
pub spec fn mix(x: Int, a: Values, y: Int, b: Values, denominator: Int) -> Values {
  opaque

  require denominator > 0
  claim result.denominator == denominator
  claim every edge: Size { result.at(edge) == x * a.at(edge) + y * b.at(edge) }

  edges = range_list(0, max(a.numerators.size, b.numerators.size))
  Values { numerators: edges.map(edge => x * a.at(edge) + y * b.at(edge)), denominator }
}

// Adds just enough of a shift to give `edges` the total `goal` over `divisor`. The routes that the
// shift doesn't change keep their totals.
pub spec fn shifted(
  values: Values,
  shift: Values,
  edges: [Size],
  goal: Int,
  divisor: Int,
) -> Values {
  opaque

  require shift.along(edges) != 0, divisor > 0
  claim result.along(edges) * divisor == goal * result.denominator
  claim every route: List<Size> {
    if shift.along(route) == 0 {
      result.along(route) * values.denominator == values.along(route) * result.denominator
    }
  }

  change = shift.along(edges)
  gap = goal * values.denominator - divisor * values.along(edges)
  scale = change * change * divisor
  mix(scale, values, change * gap, shift, scale * values.denominator)
}

pub proof fn along_mix(x: Int, a: Values, y: Int, b: Values, denominator: Int, edges: [Size]) {
  require denominator > 0

  about mix(x, a, y, b, denominator).along(edges)
  claim mix(x, a, y, b, denominator).along(edges) == x * a.along(edges) + y * b.along(edges)

  if edges.size > 0 { along_mix(x, a, y, b, denominator, edges[..edges.size - 1]) }
}
