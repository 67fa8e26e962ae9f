// An exact average, which is only rounded as it's printed.

pub data Fraction { numerator: i128, denominator: i128 } where denominator > 0

// Rounds to the nearest tenth, with halves away from zero.
fn Fraction.tenths(self) -> i128 {
  spec twice_the_error = 2 * (result * @denominator - 10 * @numerator)

  claim if @numerator >= 0 {
    -@denominator < twice_the_error <= @denominator
  } else {
    -@denominator <= twice_the_error < @denominator
  }

  (10 * @numerator).div_round(@denominator, :half_up) else never
}

pub fn Fraction.with_one_decimal(self) -> Text {
  tenths = @tenths()
  sign = if tenths < 0 { "-" } else { "" }
  "{sign}{tenths.abs() / 10}.{tenths.abs() % 10}"
}
