fn ratio(numerator: Int, denominator: Int) -> Fraction {
  Fraction(Integer.from_int(numerator), Integer.from_int(denominator))
}

expect "{ratio(6, -4)} {ratio(-6, -4)} {ratio(0, -7)} {ratio(-12, 4)}" == "-3/2 3/2 0 -3"
expect ratio(-12, 4).to_int() == -3
expect ratio(7, 2).to_int() is none
expect ratio(Int.min_value(), -1).to_int() is none

test "fractions are equal exactly when their values are" (a: i8, b: i8, c: i8, d: i8) {
  if b == 0 or d == 0 { return }
  expect (ratio(a, b) == ratio(c, d)) == (Int(a) * d == Int(c) * b)
  expect ratio(Int(a) * d, Int(b) * d) == ratio(a, b)
}
