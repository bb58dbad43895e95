// Turns weights and pieces into money.
import big
import ./amounts { Grams, TooLarge }
import ./bonded { Percent }
import ./products { Features }
import ./shipping { Pieces }
import ./tables { Adjustment, Category, CurrencyDecimals, Money, Price }

// A cost is exact, and counts in 10^-16 of the currency: six places for kilograms or pieces, six
// for the rate and four for the adjustment. These are how many make one unit of each type.
const cost_per_money_unit = 10_000_000_000_000
const cost_per_price_unit = 10_000_000_000

// The adjustment that these features earn, in hundredths of a percent.
pub spec fn basis_points(category: Category, features: Features) -> Int {
  max(-10_000, category.adjustments.entry_list()
    .sum(entry => if features.has(entry.key) { entry.value.units } else { 0 }))
}

// Adds up the category's adjustments for these features. They can cancel a fee, but not reverse it.
pub fn adjustment(category: Category, features: Features) -> Adjustment {
  claim if succeeds { result.units == basis_points(category, features) }

  var total = Percent(0)
  for feature, percent in category.adjustments {
    if features.has(feature) { total = amounts.add(total, percent) }
  }

  max(total, -100)
}

pub spec fn cost_of(category: Category, grams: Grams, pieces: Pieces, percent: Adjustment) -> Int {
  (grams.units * category.per_kg.units + pieces.units * category.per_piece.units)
    * (10_000 + percent.units)
}

pub fn exact_cost(
  category: Category,
  grams: Grams,
  pieces: Pieces,
  percent: Adjustment,
) -> big.Integer {
  claim result.value() == cost_of(category, grams, pieces, percent)

  by_weight = big.Integer.from_int(grams.units).mul_int(category.per_kg.units)
  by_piece = big.Integer.from_int(pieces.units).mul_int(category.per_piece.units)
  by_weight.add(by_piece).mul(big.Integer.from_int(percent.units).add_int(10_000))
}

// Whether `fee` is the whole number of coins that's nearest to the cost. Half a coin rounds up.
pub spec fn is_fee(
  fee: Money,
  category: Category,
  grams: Grams,
  pieces: Pieces,
  percent: Adjustment,
  decimals: CurrencyDecimals,
) -> Bool {
  coin = match decimals {
    0 => 1000
    1 => 100
    2 => 10
    else => 1
  }

  error = fee.units * 10_000_000_000_000 - cost_of(category, grams, pieces, percent)
  fee.units % coin == 0 and -coin * 10_000_000_000_000 < 2 * error <= coin * 10_000_000_000_000
}

pub fn fee(
  category: Category,
  grams: Grams,
  pieces: Pieces,
  percent: Adjustment,
  decimals: CurrencyDecimals,
) -> Money {
  require grams >= 0, pieces >= 0
  claim if succeeds { is_fee(result, category, grams, pieces, percent, decimals) }
  claim if succeeds { result >= 0 }

  coin = tables.coin_units(decimals)
  cost = exact_cost(category, grams, pieces, percent)
  coins = amounts.rounded_quotient(cost, big.Integer.from_int(coin * cost_per_money_unit))
  Money.units(amounts.multiply(coins, coin))
}

// Whether `price` is the cost of one of the units, to the nearest millionth. A half rounds up.
pub spec fn is_per_unit(price: Price, cost: Int, units: Int) -> Bool {
  error = price.units * units * 10_000_000_000 - cost
  -units * 10_000_000_000 < 2 * error <= units * 10_000_000_000
}

// Spreads a sum of exact costs over the units that it's for.
pub fn per_unit(cost: big.Integer, units: Int) -> Price {
  require units >= 1
  claim if succeeds and cost.value() >= 0 { is_per_unit(result, cost.value(), units) }

  Price.units(
    amounts.rounded_quotient(cost, big.Integer.from_int(units).mul_int(cost_per_price_unit))
  )
}
