// Arithmetic on the remainders that a large prime leaves, which never outgrow a word, and the way
// back from remainders to the fractions that they stand for.

import big { Integer, Nat }

// Remainders run from 0 to just below the prime.
pub type Modulus { pub readonly prime: u64 } where 1 << 61 < prime < 1 << 62

pub fn Modulus.first() -> Modulus { Modulus { prime: (1 << 62) - 57 } }

// Returns the next smaller prime, by Fermat's test. If that's fooled, some inverses go missing, but
// no answer is wrong.
pub fn Modulus.next(self) -> Modulus {
  var odd = @prime - 2
  while big.pow_mod(Nat.from_u64(2), Nat.from_u64(odd - 1), Nat.from_u64(odd))?.to_u64() != 1 {
    odd -= 2
  }

  Modulus { prime: odd }
}

pub fn Modulus.add(self, a: u64, b: u64) -> u64 { @reduce_once(a + b) }

pub fn Modulus.negate(self, a: u64) -> u64 { @reduce_once(@prime - a) }

pub fn Modulus.multiply(self, a: u64, b: u64) -> u64 { a.mul_high(b).div_wide(a *% b, @prime).1 }

// A number that's below the prime already wraps round to a larger one, so this needs no branch.
fn Modulus.reduce_once(self, a: u64) -> u64 { min(a, a -% @prime) }

// A remainder that many others can be multiplied by with no division, by Shoup's method.
pub type Factor { modulus: Modulus, amount: u64, share_of_prime: u64 }

pub fn Modulus.factor(self, amount: u64) -> Factor {
  Factor { modulus: self, amount, share_of_prime: amount.div_wide(0, @prime).0 }
}

pub fn Factor.times(self, a: u64) -> u64 {
  @modulus.reduce_once(a *% @amount -% a.mul_high(@share_of_prime) *% @modulus.prime)
}

pub fn Modulus.inverse(self, a: u64) -> u64? {
  (rest, multiple) = @shrink(a, below: 2)
  if rest == 1 { u64(multiple.floor_mod(Int(@prime))) } else { none }
}

// Euclid's algorithm. Returns the first rest that's below the limit, and the multiple of `a` that
// leaves it.
fn Modulus.shrink(self, a: u64, below: Int) -> (Int, Int) {
  var rests = (Int(@prime), Int(a)), multiples = (0, 1)
  while rests.1 >= below {
    times = rests.0 / rests.1
    rests = (rests.1, rests.0 - times * rests.1)
    multiples = (multiples.1, multiples.0 - times * multiples.1)
  }

  (rests.1, multiples.1)
}

// Fractions over their least common denominator.
pub data Fractions { numerators: List<Integer>, denominator: Integer }

// Returns the fractions that leave these remainders of `modulus`, if their numerators and their
// denominator all have less than half as many bits as it does. There's at most one such list.
pub fn fractions_of(remainders: [Integer], modulus: Integer) -> Fractions? {
  limit = Integer.from_int(1).shl(modulus.magnitude.bit_length() / 2 - 1)
  var denominator = Integer.from_int(1)
  for remainder in remainders {
    numerator = nearest_to_zero(remainder.mul(denominator), modulus)
    denominator = denominator.mul(least_multiple(numerator, modulus, limit))
    if denominator.compare(limit) >= 0 { return none }
  }

  numerators = remainders.map(remainder => nearest_to_zero(remainder.mul(denominator), modulus))
  if numerators.any(it => it.magnitude.compare(limit.magnitude) >= 0) { return none }
  Fractions { numerators, denominator }
}

fn nearest_to_zero(number: Integer, modulus: Integer) -> Integer {
  rest = (number.div_rem_floor(modulus) else panic("a modulus isn't 0")).remainder
  other = rest.sub(modulus)
  if other.magnitude.compare(rest.magnitude) < 0 { other } else { rest }
}

// The least multiple of `number` whose remainder is within `limit` of 0, by Euclid's algorithm.
fn least_multiple(number: Integer, modulus: Integer, limit: Integer) -> Integer {
  var rests = (copy modulus, number.abs()), multiples = (Integer.from_int(0), Integer.from_int(1))
  while rests.1.compare(limit) >= 0 {
    division = rests.0.div_rem_floor(rests.1) else panic("the rest isn't 0")
    rests = (rests.1, division.remainder)
    multiples = (multiples.1, multiples.0.add(division.quotient.mul(multiples.1)))
  }

  multiples.1
}

// The same as `fractions_of` for the prime itself, which is the usual case, and far quicker.
pub fn Modulus.fractions_of(self, remainders: [u64]) -> Fractions? {
  limit = 1 << 30
  var denominator = 1
  for remainder in remainders {
    numerator = @nearest_to_zero(@multiply(remainder, u64(denominator)))
    denominator = try denominator.checked_mul(@shrink(u64(numerator.abs()), below: limit).1.abs())
    if denominator >= limit { return none }
  }

  numerators = remainders.map(remainder => @nearest_to_zero(@multiply(remainder, u64(denominator))))
  if numerators.any(it => it.abs() >= limit) { return none }
  Fractions {
    numerators: numerators.map(it => Integer.from_int(it)),
    denominator: Integer.from_int(denominator),
  }
}

fn Modulus.nearest_to_zero(self, a: u64) -> Int {
  if a > @prime / 2 { Int(a) - Int(@prime) } else { Int(a) }
}
