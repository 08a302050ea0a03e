// Sparse vectors of whole numbers. A route touches few of a graph's edges, and most combinations
// use few of the measurements.

part proofs/vector

import big { Integer }
import ./fraction { divide_exactly, gcd, is_one }
import ./values { Values, crossings, mix, unit }

pub type Vector { pub readonly entries: Map<Size, Integer> = Map() }
  // Zeros are left out.
  claim every _, entry in @entries { entry.value() != 0 }

pub spec fn Vector.at(self, position: Int) -> Int {
  if @entries.get(position) is some(entry) { entry.value() } else { 0 }
}

// The sum of each entry times the numerator at its position.
pub spec fn Vector.dot(self, values: Values) -> Int {
  opaque
  @dot_below(values, values.numerators.size)
}

spec fn Vector.dot_below(self, values: Values, end: Int) -> Int {
  if end <= 0 {
    0
  } else {
    @dot_below(values, end - 1) + @at(end - 1) * values.at(end - 1)
  }
}

pub fn Vector.zero() -> Vector {
  claim result.is_zero()
  claim every values: Values { result.dot(values) == 0 }

  Vector {}
}

// Returns how many times each position is listed.
pub fn Vector.counting(positions: [Size]) -> Vector {
  claim every position: Size { result.at(position) == crossings(positions, position) }
  claim every values: Values { result.dot(values) == values.along(positions) }

  var counts = Vector.zero()
  for position in positions { counts.add(position, Integer.from_int(1)) }
  counts
}

pub fn Vector.is_zero(self) -> Bool { @entries.is_empty() }

pub fn Vector.shrink_to_fit(edit self) {
  claim every position: Size { @at(position) == (old self).at(position) }
  claim every values: Values { @dot(values) == (old self).dot(values) }

  @entries.shrink_to_fit()
}

pub fn Vector.add(edit self, position: Size, amount: Integer) {
  claim every other: Size {
    @at(other) == (old self).at(other) + if other == position { amount.value() } else { 0 }
  }

  claim every values: Values {
    @dot(values) == (old self).dot(values) + amount.value() * values.at(position)
  } by {
    dot_of_change(self, old self, position, amount.value(), values)
  }

  edit entry = @entries.get_or_insert(position, Integer.from_int(0))
  entry = entry.add(amount)
  if entry.is_zero() { @entries.swap_remove(position) }
}

pub fn Vector.add_multiple(edit self, other: Vector, factor: Integer) {
  claim every position: Size {
    @at(position) == (old self).at(position) + factor.value() * other.at(position)
  }

  claim every values: Values {
    @dot(values) == (old self).dot(values) + factor.value() * other.dot(values)
  } by {
    dot_of_sum(1, self, 1, old self, factor.value(), other, values)
  }

  for position, entry in other.entries { @add(position, entry.mul(factor)) }
}

pub fn Vector.multiply(edit self, factor: Integer) {
  require not factor.is_zero()
  claim every position: Size { @at(position) == factor.value() * (old self).at(position) }
  claim every values: Values { @dot(values) == factor.value() * (old self).dot(values) } by {
    dot_of_sum(1, self, factor.value(), old self, 0, self, values)
  }

  if is_one(factor) { return }
  for _, edit entry in @entries { entry = entry.mul(factor) }
}

// Divides every entry by a factor that they all have.
pub fn Vector.divide(edit self, factor: Integer) {
  claim every position: Size { factor.value() * @at(position) == (old self).at(position) }
  claim every values: Values { factor.value() * @dot(values) == (old self).dot(values) } by {
    dot_of_sum(factor.value(), self, 1, old self, 0, self, values)
  }

  if is_one(factor) { return }
  for _, edit entry in @entries { entry = divide_exactly(entry, factor) }
}

// The sum of the products of the two vectors' entries. It takes time for the shorter one alone.
pub fn Vector.times(self, other: Vector) -> Integer {
  shorter = if other.entries.size < @entries.size { other } else { self }
  longer = if other.entries.size < @entries.size { self } else { other }
  var sum = Integer.from_int(0)
  for position, entry in shorter.entries {
    if longer.entries.get(position) is some(factor) { sum = sum.add(entry.mul(factor)) }
  }

  sum
}

// Returns the greatest common divisor of `number` and all the entries.
pub fn Vector.gcd_with(self, number: Integer) -> Integer {
  var common = number.abs()
  for _, entry in @entries {
    if is_one(common) { break }
    common = gcd(common, entry)
  }

  common
}
