expect "{Fraction.of(6, -4)}" == "-3/2"
expect "{Fraction.of(-6, -3)}" == "2"
expect "{Fraction.of(0, -7)}" == "0"
expect Fraction.of(8, 2).to_int() == 4
expect Fraction.of(7, 2).to_int() is none
expect Fraction.of(7, 2).to_float() == 3.5

test "a value that's too large for an Int stays exact" {
  large = Fraction.of(Int.min_value(), -1)
  expect "{large}" == "9223372036854775808"
  expect large.to_int() is none
}

test "fractions are equal exactly when their values are" (a: i8, b: i8, c: i8, d: i8) {
  if b == 0 or d == 0 { return }
  expect (Fraction.of(a, b) == Fraction.of(c, d)) == (Int(a) * d == Int(c) * b)
  expect Fraction.of(Int(a) * d, Int(b) * d) == Fraction.of(a, b)
}

test "fractions compare as their values do" (a: i8, b: i8, c: i8, d: i8) {
  if b == 0 or d == 0 { return }
  (x, y) = (F64(a) / F64(b), F64(c) / F64(d))
  expect Fraction.of(a, b).compare(Fraction.of(c, d)) == Int(x > y) - Int(x < y)
}

test "adding a multiple keeps lowest terms" {
  sum = Fraction.of(1, 6).add_multiple(Fraction.of(2, 9), Integer.from_int(-3))
  expect "{sum}" == "-1/2"
}

test "taking the steps to a goal reaches it" (a: i8, b: i8, goal: Int, step: Int) {
  if b == 0 or step == 0 { return }
  (start, end, size) = (Fraction.of(a, b), Integer.from_int(goal), Integer.from_int(step))
  expect start.add_multiple(start.steps_to(end, size), size) == Fraction.whole(end)
}
