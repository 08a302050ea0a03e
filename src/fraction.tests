expect "{Fraction.of(6, -4)}" == "-3/2"
expect "{Fraction.of(-6, -3)}" == "2"
expect "{Fraction.of(0, -7)}" == "0"
expect Fraction.of(8, 2).to_int() == 4
expect Fraction.of(7, 2).to_int() is none
expect Fraction.of(7, 2).to_float() == 3.5

test "a value that's too large for an Int stays exact" {
  large = Fraction.of(Int.min_value(), -1)
  expect "{large}" == "9223372036854775808"
  expect large.to_int() is none
}

test "fractions are equal exactly when their values are" (a: i8, b: i8, c: i8, d: i8) {
  if b == 0 or d == 0 { return }
  expect (Fraction.of(a, b) == Fraction.of(c, d)) == (Int(a) * d == Int(c) * b)
  expect Fraction.of(Int(a) * d, Int(b) * d) == Fraction.of(a, b)
}
