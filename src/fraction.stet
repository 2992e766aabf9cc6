// Exact fractions. Measurements are whole bytes, but the costs that they imply needn't be.
import big { Integer }

// A fraction in lowest terms, with a positive denominator, so `==` compares values.
pub type Fraction { pub readonly numerator: Integer, pub readonly denominator: Integer }
  claim @denominator.value() > 0

pub Fraction is Equal

pub Fraction is Shown {
  fn text(self) -> Text {
    if @denominator == Integer.from_int(1) { "{@numerator}" } else { "{@numerator}/{@denominator}" }
  }
}

pub fn Fraction.new(numerator: Integer, denominator: Integer) -> Fraction {
  require not denominator.is_zero()
  claim result.equals(numerator.value(), denominator.value())

  common = numerator.magnitude.gcd(denominator.magnitude)
  divisor = Integer.from_sign_and_magnitude(denominator.negative, common)
  Fraction {
    numerator: divide_exactly(numerator, divisor),
    denominator: divide_exactly(denominator, divisor),
  }
}

// Returns none if the fraction isn't a whole number, or doesn't fit in an Int.
pub fn Fraction.to_int(self) -> Int? {
  claim every n: Int { (result == n) == @equals(n, 1) }

  division = try @numerator.div_rem_truncated(@denominator)
  if division.remainder.is_zero() { division.quotient.to_int() } else { none }
}

// Divides by a number that the caller knows to be a factor. It panics rather than round.
pub fn divide_exactly(multiple: Integer, factor: Integer) -> Integer {
  claim factor.value() != 0 and result.value() * factor.value() == multiple.value()

  division = multiple.div_rem_truncated(factor) else panic("a factor is never 0")
  prove if is_multiple(multiple.value(), factor.value()) { division.remainder.is_zero() }
  if not division.remainder.is_zero() { panic("a factor leaves no remainder") }
  division.quotient
}

// Whether the fraction's value is `numerator / denominator`.
pub spec fn Fraction.equals(self, numerator: Int, denominator: Int) -> Bool {
  @numerator.value() * denominator == numerator * @denominator.value()
}

pub spec fn is_multiple(number: Int, factor: Int) -> Bool {
  opaque

  if factor == 0 { number == 0 } else { number == number / factor * factor }
}

pub proof fn product_is_multiple(times: Int, factor: Int) {
  claim is_multiple(times * factor, factor)
}
