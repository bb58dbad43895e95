// One market's fee table: its schemes, its categories and the rules that sort things into them.
// validation.stet checks a table, and matching.stet applies its rules.
import json { Json }
import ./amounts { Kilograms }
import ./bonded { Percent }
import ./periods { Frequency }
import ./products { Features, Level, Weight }

// An amount in the market's currency. Three places are enough for every currency.
pub type Money = Decimal(3)
pub type CurrencyDecimals = Int where 0 <= it <= 3

// A price in the market's currency, which can be finer than its smallest coin.
pub type Price = Decimal(6)
pub type Rate = Price where it >= 0, "can't be negative"
pub type Minimum = Money where it >= 0, "can't be negative"
pub type WeightLimit = Kilograms where it >= 0, "can't be negative"
pub type Adjustment = Percent where it >= -100, "can't take off more than 100%"

pub data FeeTable is Json {
  market: Text,
  currency: Text,
  currency_decimals: CurrencyDecimals = 2,
  filing: Frequency = :yearly,
  counts_as: Map<Text, Text> = Map(),  // The market's name for a kind, if it has its own.
  bonded: bonded.Policy,
  built_in_batteries: BuiltInBatteries,
  schemes: Map<Text, Scheme>,
  categories: Map<Text, Category>,
  rules: List<Rule>,  // The first that matches decides.
}

// Whether a built-in battery is taken out of its device's weight, or paid for as a part of it.
pub type BuiltInBatteries = as_batteries | with_device

pub data Scheme {
  minimum: Minimum = 0,
  free_up_to_kg: WeightLimit? = none,  // Nothing is due while its lines weigh no more than this.
}

pub data Category {
  scheme: Text,
  per_kg: Rate = 0,
  per_piece: Rate = 0,
  adjustments: Map<Text, Adjustment> = Map(),  // The percentage that each feature adds to the fee.
}

pub data Rule { when: Condition, then: Destination }

pub type Destination = category(Text) | exempt(reason: Text)

// Composites are apart from other packaging, so that no rule for a material can match one.
pub type What = packaging | composite | battery | device | other

// A field that's left out matches anything.
pub data Condition {
  what: What,
  kind: Text? = none,
  level: Level? = none,
  feature: Text? = none,
  is_built_in: Bool? = none,
  up_to_grams: Weight? = none,
}

// Something to be sorted. Its `kind` is the material of packaging, the main ingredient of a
// composite if it has one, the chemistry of a battery, or else the kind that the product gives.
// It's always under the market's name.
pub data Subject is Json {
  what: What,
  kind: Text?,
  level: Level,
  features: Features,
  is_built_in: Bool = false,
  grams_each: Weight,
}

// Describes it in the words that a rule would use, as in "packaging, paper, sales level, 40 g".
pub fn Subject.describe(self) -> Text {
  var words: List<Text> = [@what.name]
  if @kind is some(kind) { words.push(kind) }
  if @is_built_in { words.push("built in") }
  if @what is :packaging | :composite { words.push("{@level.name} level") }
  words.push("{@grams_each.text().without_trailing_zeros()} g")
  words.join(", ")
}

// The currency's smallest coin, in Money's units.
pub table coin_units(decimals: CurrencyDecimals) -> Int {
  0 => 1000
  1 => 100
  2 => 10
  3 => 1
}

// Whether it's a whole number of the currency's smallest coin, and isn't negative.
pub spec fn is_payable(amount: Money, decimals: CurrencyDecimals) -> Bool {
  amount >= 0 and match decimals {
    0 => amount.units % 1000 == 0
    1 => amount.units % 100 == 0
    2 => amount.units % 10 == 0
    else => true
  }
}

internal fn FeeTable.mentions(self, feature: Str) -> Bool {
  @rules.any(rule => rule.when.feature == feature)
    or @categories.any((_, category) => category.adjustments.has(feature))
}
