// One market's fee table: its schemes, its categories and the rules that sort things into them.
import json { Json }
import ./amounts { Kilograms }
import ./bonded { Percent }
import ./hidden_rules
import ./periods { Frequency }
import ./products { Features, Level, Weight }

// An amount in the market's currency. Three places are enough for every currency.
pub type Money = Decimal(3)
pub type CurrencyDecimals = Int where 0 <= it <= 3

// A price in the market's currency, which can be finer than its smallest coin.
pub type Price = Decimal(6)
pub type Rate = Price where it >= 0, "can't be negative"
pub type Minimum = Money where it >= 0, "can't be negative"
pub type WeightLimit = Kilograms where it >= 0, "can't be negative"
pub type Adjustment = Percent where it >= -100, "can't take off more than 100%"

pub data FeeTable is Json {
  market: Text,
  currency: Text,
  currency_decimals: CurrencyDecimals = 2,
  filing: Frequency = :yearly,
  counts_as: Map<Text, Text> = Map(),  // The market's name for a kind, if it has its own.
  bonded: bonded.Policy,
  built_in_batteries: BuiltInBatteries,
  schemes: Map<Text, Scheme>,
  categories: Map<Text, Category>,
  rules: List<Rule>,  // The first that matches decides.
}

// Whether a built-in battery is taken out of its device's weight, or paid for as a part of it.
pub type BuiltInBatteries = as_batteries | with_device

pub data Scheme {
  minimum: Minimum = 0,
  free_up_to_kg: WeightLimit? = none,  // Nothing is due while its lines weigh no more than this.
}

pub data Category {
  scheme: Text,
  per_kg: Rate = 0,
  per_piece: Rate = 0,
  adjustments: Map<Text, Adjustment> = Map(),  // The percentage that each feature adds to the fee.
}

pub data Rule { when: Condition, then: Destination }

pub type Destination = category(Text) | exempt(reason: Text)

// Composites are apart from other packaging, so that no rule for a material can match one.
pub type What = packaging | composite | battery | device | other

// A field that's left out matches anything.
pub data Condition {
  what: What,
  kind: Text? = none,
  level: Level? = none,
  feature: Text? = none,
  is_built_in: Bool? = none,
  up_to_grams: Weight? = none,
}

// Something to be sorted. Its `kind` is the material of packaging, the main ingredient of a
// composite if it has one, the chemistry of a battery, or else the kind that the product gives.
// It's always under the market's name.
pub data Subject is Json {
  what: What,
  kind: Text?,
  level: Level,
  features: Features,
  is_built_in: Bool = false,
  grams_each: Weight,
}

// Describes it in the words that a rule would use, as in "packaging, paper, sales level, 40 g".
pub fn Subject.describe(self) -> Text {
  var words: List<Text> = [@what.name]
  if @kind is some(kind) { words.push(kind) }
  if @is_built_in { words.push("built in") }
  if @what is :packaging | :composite { words.push("{@level.name} level") }
  words.push("{@grams_each.text().without_trailing_zeros()} g")
  words.join(", ")
}

pub type TableError =
  | unknown_category(Text)
  | unknown_scheme(Text)
  | minimum_too_fine(scheme: Text)
  | renamed_material(Text)  // This may be a chemistry, or any other kind, too.
  | never_built_in(What)
  | hidden_rule(place: Int, hidden_by: Int)  // Places in the list of rules, counted from 1.
  | fractional_threshold(Percent)

// The currency's smallest coin, in Money's units.
pub table coin_units(decimals: CurrencyDecimals) -> Int {
  0 => 1000
  1 => 100
  2 => 10
  3 => 1
}

pub spec fn is_consistent(fee_table: FeeTable) -> Bool {
  (every rule in fee_table.rules {
    if rule.then is :category(name) { fee_table.categories.has(name) }
  }) and every _, category in fee_table.categories { fee_table.schemes.has(category.scheme) }
}

// What declaring needs of a table.
pub spec fn is_usable(fee_table: FeeTable) -> Bool {
  is_consistent(fee_table) and every _, scheme in fee_table.schemes {
    is_payable(scheme.minimum, fee_table.currency_decimals)
  }
}

// Whether some kind, as a product could give it, has this name in the market.
spec fn is_market_name(name: Text, fee_table: FeeTable) -> Bool {
  any kind: Text { (fee_table.counts_as.get(kind) else kind) == name }
}

// Whether the table is free of the slips that would send a part to another rule than was meant.
pub spec fn has_no_slip(fee_table: FeeTable) -> Bool {
  hidden_rules.are_none_hidden(fee_table.rules)
    and (if fee_table.bonded.threshold_percent is some(percent) { percent == 0 or percent > 1 })
    and every rule in fee_table.rules {
      if rule.when.kind is some(name) { is_market_name(name, fee_table) }
    }
}

pub spec fn has_fault(fee_table: FeeTable, fault: TableError) -> Bool {
  match fault {
    :unknown_category(name) => not fee_table.categories.has(name)
      and any rule in fee_table.rules { rule.then == :category(name) }
    :unknown_scheme(name) => not fee_table.schemes.has(name)
      and any _, category in fee_table.categories { category.scheme == name }
    :minimum_too_fine(name) => fee_table.schemes.get(name) is some(scheme)
      and not is_payable(scheme.minimum, fee_table.currency_decimals)
    :renamed_material(name) => not is_market_name(name, fee_table)
      and any rule in fee_table.rules { rule.when.kind == name }
    :never_built_in(what) => what is not :battery
      and any rule in fee_table.rules { rule.when.what == what and rule.when.is_built_in == true }
    :hidden_rule(place, hidden_by) =>
      hidden_rules.is_first_hidden(fee_table.rules, place - 1, hidden_by - 1)
    :fractional_threshold(percent) =>
      fee_table.bonded.threshold_percent == percent and 0 < percent <= 1
  }
}

// Whether it's a whole number of the currency's smallest coin, and isn't negative.
pub spec fn is_payable(amount: Money, decimals: CurrencyDecimals) -> Bool {
  amount >= 0 and match decimals {
    0 => amount.units % 1000 == 0
    1 => amount.units % 100 == 0
    2 => amount.units % 10 == 0
    else => true
  }
}

// Fails if the table names something that it doesn't define, has a minimum that can't be paid, or
// has a rule that no part can meet or an earlier one hides. What that rule was meant for would get
// another rule's rate. It also fails for a threshold such as 0.95, which nearly anything would
// meet.
internal fn FeeTable.validate(self) {
  claim if succeeds { is_usable(self) }
  claim if succeeds { has_no_slip(self) }
  claim if fails TableError(fault) { has_fault(self, fault) }

  for rule in @rules {
    if rule.then is :category(name) and not @categories.has(name) {
      fail TableError.unknown_category(name)
    }

    when = rule.when
    if when.kind is some(kind) and not @has_name(kind) { fail TableError.renamed_material(kind) }

    if when.what is not :battery and when.is_built_in == true {
      fail TableError.never_built_in(when.what)
    }
  }

  for _, category in @categories {
    if not @schemes.has(category.scheme) { fail TableError.unknown_scheme(category.scheme) }
  }

  for name, scheme in @schemes {
    if scheme.minimum.units % coin_units(@currency_decimals) != 0 {
      fail TableError.minimum_too_fine(name)
    }
  }

  hidden_rules.check(@rules)
  if @bonded.threshold_percent is some(percent) and 0 < percent <= 1 {
    fail TableError.fractional_threshold(percent)
  }
}

internal fn FeeTable.name_for(self, kind: Text) -> Text { @counts_as.get(kind) else kind }

// Whether any kind goes by this name in the market.
fn FeeTable.has_name(self, name: Text) -> Bool {
  claim result == is_market_name(name, self)

  not @counts_as.has(name) or @counts_as.any((_, local_name) => local_name == name)
}

internal fn FeeTable.mentions(self, feature: Str) -> Bool {
  @rules.any(rule => rule.when.feature == feature)
    or @categories.any((_, category) => category.adjustments.has(feature))
}
