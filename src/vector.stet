// Sparse vectors of whole numbers. A route touches few of a graph's edges, and most combinations
// use few of the measurements.

import big { Integer }
import ./fraction { divide_exactly, gcd, is_one }

// Zeros are left out of `entries`.
pub type Vector { pub readonly entries: Map<Size, Integer> = Map() }

pub fn Vector.zero() -> Vector { Vector {} }

// Returns how many times each position is listed.
pub fn Vector.counting(positions: [Size]) -> Vector {
  var counts = Vector {}
  for position in positions { counts.add(position, Integer.from_int(1)) }
  counts
}

pub fn Vector.is_zero(self) -> Bool { @entries.is_empty() }

pub fn Vector.add(edit self, position: Size, amount: Integer) {
  edit entry = @entries.get_or_insert(position, Integer.from_int(0))
  entry = entry.add(amount)
  if entry.is_zero() { @entries.swap_remove(position) }
}

pub fn Vector.add_multiple(edit self, other: Vector, factor: Integer) {
  for position, entry in other.entries { @add(position, entry.mul(factor)) }
}

pub fn Vector.multiply(edit self, factor: Integer) {
  require not factor.is_zero()

  if is_one(factor) { return }
  for _, edit entry in @entries { entry = entry.mul(factor) }
}

// Divides every entry by a factor that they all have.
pub fn Vector.divide(edit self, factor: Integer) {
  if is_one(factor) { return }
  for _, edit entry in @entries { entry = divide_exactly(entry, factor) }
}

// Returns the greatest common divisor of `number` and all the entries.
pub fn Vector.gcd_with(self, number: Integer) -> Integer {
  var common = number.abs()
  for _, entry in @entries {
    if is_one(common) { break }
    common = gcd(common, entry)
  }

  common
}
