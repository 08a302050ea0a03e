import random

fn Modulus.of(self, number: Int) -> u64 { u64(number.floor_mod(Int(@prime))) }

test "the primes are the largest that fit in 62 bits" {
  second = Modulus.first().next()
  expect second.prime == (1 << 62) - 87 and second.next().prime == (1 << 62) - 117
}

test "remainders add, negate and multiply as their numbers do" (x: Int, y: Int) {
  modulus = Modulus.first()
  (a, b, prime) = (modulus.of(x), modulus.of(y), i128(modulus.prime))
  expect modulus.add(a, b) == u64((i128(x) + y).floor_mod(prime))
  expect modulus.negate(a) == u64((-i128(x)).floor_mod(prime))
  expect modulus.multiply(a, b) == u64((i128(x) * y).floor_mod(prime))
  expect modulus.factor(a).times(b) == modulus.multiply(a, b)
  expect modulus.inverse(a).map(it => modulus.multiply(a, it)) == if a == 0 { none } else { 1 }
}

test "small fractions come back from their remainders, in lowest terms" (
  numerators: List<i16>,
  below: u16,
) {
  (modulus, denominator) = (Modulus.first(), Int(below) + 1)
  inverse = modulus.inverse(u64(denominator)) else panic("it isn't 0")
  var common = denominator
  for numerator in numerators { common = common.gcd(numerator) }
  expect modulus.fractions_of(numerators.map(it => modulus.multiply(modulus.of(it), inverse)))
    == Fractions {
      numerators: numerators.map(it => Integer.from_int(Int(it) / common)),
      denominator: Integer.from_int(denominator / common),
    }
}

test "words and big numbers find the same fractions, or both find none" (seed: Int) {
  var rng = random.new(seed)
  modulus = Modulus.first()
  remainders = List.filled_by(rng.below(4), _ => {
    (above, below) = (rng.below(1 << rng.below(34)), 1 + rng.below(1 << rng.below(20)))
    inverse = modulus.inverse(u64(below)) else panic("it isn't 0")
    modulus.multiply(modulus.of(above * (2 * rng.below(2) - 1)), inverse)
  })

  expect modulus.fractions_of(remainders) == fractions_of(
    remainders.map(it => Integer.from_int(Int(it))),
    Integer.from_int(Int(modulus.prime)),
  )
}

test "a larger modulus gives back larger fractions" {
  // This is -1/2^40, since 2^40 times it is 1 less than the modulus.
  remainder = Integer.from_int(1).shl(50)
  expect fractions_of([remainder], Integer.from_int(1).shl(90).add_int(1))
    == Fractions { numerators: [Integer.from_int(-1)], denominator: Integer.from_int(1 << 40) }
}
