// Exact weights, and arithmetic that fails if a result is too large to hold.
import big

// Both count in milligrams.
pub type Grams = Decimal(3)
pub type Kilograms = Decimal(6)

pub data TooLarge {}

pub fn add<D: Decimal>(amount: D, other: D) -> D { amount.checked_add(other) else fail TooLarge {} }

pub fn subtract<D: Decimal>(amount: D, other: D) -> D {
  amount.checked_sub(other) else fail TooLarge {}
}

pub fn multiply(count: Int, factor: Int) -> Int { count.checked_mul(factor) else fail TooLarge {} }

pub fn scale<D: Decimal>(amount: D, factor: Int) -> D { D.units(multiply(amount.units, factor)) }

pub fn rounded_quotient(dividend: big.Integer, divisor: big.Integer) -> Int {
  claim if succeeds and dividend.value() >= 0 and divisor.value() > 0 {
    result == (2 * dividend.value() + divisor.value()).floor_div(2 * divisor.value())
  }

  quotient = dividend.div_rounded(divisor, :half_up) else panic("the divisor is positive")
  quotient.to_int() else fail TooLarge {}
}

test "a result that doesn't fit is refused" {
  most = Grams.units(Int.max_value())
  expect add(most, Grams(0)) == most and scale(most, 1) == most
  expect add(most, Grams.units(1)) fails TooLarge {}
  expect subtract(Grams(-1), most) fails TooLarge {}
  expect scale(most, 2) fails TooLarge {}
}
