// Exact weights, and arithmetic that fails if a result is too large to hold.

pub type Grams = Decimal(3)

pub data TooLarge {}

pub fn add<D: Decimal>(amount: D, other: D) -> D { amount.checked_add(other) else fail TooLarge {} }

pub fn multiply(count: Int, factor: Int) -> Int { count.checked_mul(factor) else fail TooLarge {} }

pub fn scale<D: Decimal>(amount: D, factor: Int) -> D { D.units(multiply(amount.units, factor)) }

test "a result that doesn't fit is refused" {
  most = Grams.units(Int.max_value())
  expect add(most, Grams(0)) == most and scale(most, 1) == most
  expect add(most, Grams.units(1)) fails TooLarge {}
  expect scale(most, 2) fails TooLarge {}
}
