// One linear equation about the edges' values, in whole numbers.

import big { Integer }
import ./fraction { divide_exactly, gcd, is_one }
import ./values { Values, crossings }
import ./vector { Vector }

// Each edge's value times its entry adds up to `total`.
pub type Row { pub readonly edges: Vector, pub readonly total: Integer }

// Whether the values solve the equation, or are a shift that it doesn't see.
pub spec fn Row.holds(self, values: Values, is_shift: Bool) -> Bool {
  @edges.dot(values) == values.sum_for(@total.value(), is_shift)
}

pub fn Row.of(route: [Size], total: Int) -> Row {
  claim every edge: Size { result.edges.at(edge) == crossings(route, edge) }
  claim every values: Values {
    every is_shift: Bool {
      result.holds(values, is_shift) == (values.along(route) == values.sum_for(total, is_shift))
    }
  }

  Row { edges: Vector.counting(route), total: Integer.from_int(total) }
}

pub fn Row.length(self) -> Size { @edges.entries.size }

// Removes `pivot` by adding a multiple of `other`. Returns the factor that this row first had to be
// multiplied by, if any.
pub fn Row.eliminate(edit self, other: Row, pivot: Size) -> Integer? {
  claim @edges.at(pivot) == 0
  claim every values: Values {
    every is_shift: Bool {
      if other.holds(values, is_shift) {
        @holds(values, is_shift) == (old self).holds(values, is_shift)
      }
    }
  }

  (entry, lead) = (@edges.entries[pivot].neg(), other.edges.entries[pivot])
  if is_one(lead) {
    @add_multiple(other, entry)
    return none
  }

  common = gcd(entry, lead)
  factor = divide_exactly(lead, common)
  @multiply(factor)
  @add_multiple(other, divide_exactly(entry, common))
  if is_one(factor) { none } else { factor }
}

fn Row.add_multiple(edit self, other: Row, factor: Integer) {
  claim every values: Values {
    every is_shift: Bool {
      if other.holds(values, is_shift) {
        @holds(values, is_shift) == (old self).holds(values, is_shift)
      }
    }
  }

  @edges.add_multiple(other.edges, factor)
  if not other.total.is_zero() { @total = @total.add(other.total.mul(factor)) }
}

fn Row.multiply(edit self, factor: Integer) {
  require not factor.is_zero()
  claim every values: Values {
    every is_shift: Bool {
      @holds(values, is_shift) == (old self).holds(values, is_shift)
    }
  }

  @edges.multiply(factor)
  @total = @total.mul(factor)
}

// Makes the numbers as small as they can be, and the entry for `edge` positive if there is one.
// Without this, their length would grow with every row that's eliminated.
pub fn Row.normalize(edit self, edge: Size) {
  claim every other: Size { (@edges.at(other) == 0) == ((old @edges).at(other) == 0) }
  claim every values: Values {
    every is_shift: Bool {
      @holds(values, is_shift) == (old self).holds(values, is_shift)
    }
  }

  common = @edges.gcd_with(@total)
  divisor = if @edges.entries.get(edge)?.negative == true { common.neg() } else { common }
  if divisor.is_zero() or is_one(divisor) { return }
  @edges.divide(divisor)
  @total = divide_exactly(@total, divisor)
}

// Gives back the room that the row needed while it was longer.
pub fn Row.shrink_to_fit(edit self) {
  claim every values: Values {
    every is_shift: Bool {
      @holds(values, is_shift) == (old self).holds(values, is_shift)
    }
  }

  @edges.shrink_to_fit()
}
