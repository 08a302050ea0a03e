// Exact results. Totals are whole numbers, but the values that they imply may not be.

import big { Integer }

// A fraction in lowest terms, with a positive denominator, so `==` compares values.
pub type Fraction { pub readonly numerator: Integer, pub readonly denominator: Integer }
  claim @denominator.value() > 0

pub Fraction is Equal

// Whether the fraction is `numerator` over `denominator`.
pub spec fn is_ratio(fraction: Fraction, numerator: Int, denominator: Int) -> Bool {
  numerator * fraction.denominator.value() == fraction.numerator.value() * denominator
}

// Whether `sum` is `a` plus `factor` times `b`.
pub spec fn is_sum(sum: Fraction, a: Fraction, b: Fraction, factor: Int) -> Bool {
  is_ratio(
    sum,
    a.numerator.value() * b.denominator.value()
      + b.numerator.value() * factor * a.denominator.value(),
    a.denominator.value() * b.denominator.value(),
  )
}

// Over a common denominator, the numerators add up.
pub proof fn numerators_add(
  sum: Fraction,
  a: Fraction,
  b: Fraction,
  factor: Int,
  x: Int,
  y: Int,
  denominator: Int,
) {
  require is_sum(sum, a, b, factor), is_ratio(a, x, denominator), is_ratio(b, y, denominator)
  claim is_ratio(sum, x + factor * y, denominator)

  (p, q) = (a.denominator.value(), b.denominator.value())
  above = a.numerator.value() * q + b.numerator.value() * factor * p
  ratios_chain(
    x + factor * y,
    denominator,
    above,
    p * q,
    sum.numerator.value(),
    sum.denominator.value(),
  )
}

// If a/b is c/d, and that's e/f, then a/b is e/f.
pub proof fn ratios_chain(a: Int, b: Int, c: Int, d: Int, e: Int, f: Int) {
  require d > 0, a * d == c * b, c * f == e * d
  claim a * f == e * b
}

pub fn Fraction.new(numerator: Integer, denominator: Integer) -> Fraction {
  require not denominator.is_zero()
  claim result.numerator.value() * denominator.value()
    == numerator.value() * result.denominator.value()

  common = gcd(numerator, denominator)
  divisor = if common.negative == denominator.negative { common } else { common.neg() }
  Fraction {
    numerator: divide_exactly(numerator, divisor),
    denominator: divide_exactly(denominator, divisor),
  }
}

pub fn Fraction.of(numerator: Int, denominator: Int = 1) -> Fraction {
  require denominator != 0

  Fraction.new(Integer.from_int(numerator), Integer.from_int(denominator))
}

internal fn Fraction.whole(take number: Integer) -> Fraction {
  Fraction { numerator: number, denominator: Integer.from_int(1) }
}

// Returns -1, 0 or 1, as this is less than, equal to or greater than `other`.
pub fn Fraction.compare(self, other: Fraction) -> Int {
  claim result
    == (
      @numerator.value() * other.denominator.value()
        - other.numerator.value() * @denominator.value()
    ).sign()

  @numerator.mul(other.denominator).compare(other.numerator.mul(@denominator))
}

// Returns this plus `factor` times `other`.
internal fn Fraction.add_multiple(self, other: Fraction, factor: Integer) -> Fraction {
  claim is_sum(result, self, other, factor.value())

  added = other.numerator.mul(factor).mul(@denominator)
  Fraction.new(@numerator.mul(other.denominator).add(added), @denominator.mul(other.denominator))
}

// Returns how many steps of size `step` lead from here to `goal`.
internal fn Fraction.steps_to(self, goal: Integer, step: Integer) -> Fraction {
  require not step.is_zero()

  Fraction.new(goal.mul(@denominator).sub(@numerator), @denominator.mul(step))
}

// Returns none unless this is a whole number that fits in an Int.
pub fn Fraction.to_int(self) -> Int? {
  if is_one(@denominator) { @numerator.to_int() } else { none }
}

// Returns the nearest F64, or none if that would be infinite.
pub fn Fraction.to_float(self) -> F64? { @numerator.divide_to_float(@denominator) }

pub Fraction is Shown {
  fn text(self) -> Text {
    if is_one(@denominator) { "{@numerator}" } else { "{@numerator}/{@denominator}" }
  }
}

pub fn is_one(n: Integer) -> Bool { n.to_int() == 1 }

// The greatest common divisor, which is never negative.
pub fn gcd(a: Integer, b: Integer) -> Integer { a.magnitude.gcd(b.magnitude).to_integer() }

pub fn lcm(a: Integer, b: Integer) -> Integer {
  claim if a.value() != 0 and b.value() != 0 { result.value() != 0 }

  a.mul(divide_exactly(b, gcd(a, b)))
}

pub fn divide_exactly(n: Integer, divisor: Integer) -> Integer {
  claim result.value() * divisor.value() == n.value()

  division = n.div_rem_truncated(divisor) else panic("the divisor isn't 0")
  if not division.remainder.is_zero() { panic("the divisor is a factor") }
  division.quotient
}
