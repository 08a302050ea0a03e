// Lemmas about `Vector.dot`. Each is proved by induction on `dot_below`.

part of vector

// `dot` is linear in the vector.
pub proof fn dot_of_sum(c: Int, sum: Vector, x: Int, a: Vector, y: Int, b: Vector, values: Values) {
  require every position: Size {
    c * sum.at(position) == x * a.at(position) + y * b.at(position)
  }

  claim c * sum.dot(values) == x * a.dot(values) + y * b.dot(values)

  dot_below_of_sum(c, sum, x, a, y, b, values, values.numerators.size)
}

proof fn dot_below_of_sum(
  c: Int,
  sum: Vector,
  x: Int,
  a: Vector,
  y: Int,
  b: Vector,
  values: Values,
  end: Int,
) {
  require every position: Size {
    c * sum.at(position) == x * a.at(position) + y * b.at(position)
  }

  claim c * sum.dot_below(values, end)
    == x * a.dot_below(values, end) + y * b.dot_below(values, end)

  if end > 0 { dot_below_of_sum(c, sum, x, a, y, b, values, end - 1) }
}

proof fn dot_of_change(after: Vector, before: Vector, position: Size, amount: Int, values: Values) {
  require every other: Size {
    after.at(other) == before.at(other) + if other == position { amount } else { 0 }
  }

  claim after.dot(values) == before.dot(values) + amount * values.at(position)

  dot_below_of_change(after, before, position, amount, values, values.numerators.size)
}

proof fn dot_below_of_change(
  after: Vector,
  before: Vector,
  position: Size,
  amount: Int,
  values: Values,
  end: Int,
) {
  require every other: Size {
    after.at(other) == before.at(other) + if other == position { amount } else { 0 }
  }

  claim after.dot_below(values, end)
    == before.dot_below(values, end) + if position < end { amount * values.at(position) } else { 0 }

  if end > 0 {
    dot_below_of_change(after, before, position, amount, values, end - 1)
  }
}

proof fn dot_past_the_end(vector: Vector, values: Values, end: Int) {
  require end >= values.numerators.size
  claim vector.dot_below(values, end) == vector.dot(values)

  if end > values.numerators.size { dot_past_the_end(vector, values, end - 1) }
}

pub proof fn dot_unit(vector: Vector, position: Size) {
  claim vector.dot(unit(position)) == vector.at(position)

  end = max(unit(position).numerators.size, position + 1)
  dot_below_unit(vector, position, end)
}

proof fn dot_below_unit(vector: Vector, position: Size, end: Int) {
  claim vector.dot_below(unit(position), end)
    == if position < end { vector.at(position) } else { 0 }

  if end > 0 { dot_below_unit(vector, position, end - 1) }
}

// `dot` is linear in the values.
pub proof fn dot_mix(vector: Vector, x: Int, a: Values, y: Int, b: Values) {
  claim vector.dot(mix(x, a, y, b, 1)) == x * vector.dot(a) + y * vector.dot(b)

  mixed = mix(x, a, y, b, 1)
  end = max(mixed.numerators.size, max(a.numerators.size, b.numerators.size))
  dot_past_the_end(vector, mixed, end)
  dot_below_mix(vector, x, a, y, b, end)
}

proof fn dot_below_mix(vector: Vector, x: Int, a: Values, y: Int, b: Values, end: Int) {
  claim vector.dot_below(mix(x, a, y, b, 1), end)
    == x * vector.dot_below(a, end) + y * vector.dot_below(b, end)

  if end > 0 { dot_below_mix(vector, x, a, y, b, end - 1) }
}

// A vector with one entry sees only the value at that position.
pub proof fn dot_single(vector: Vector, position: Size, values: Values) {
  require vector.entries.size == 1, vector.at(position) != 0
  claim vector.dot(values) == vector.at(position) * values.at(position)

  dot_of_change(vector, Vector.zero(), position, vector.at(position), values)
}
