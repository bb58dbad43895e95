// One market's fee table: its schemes, its categories and the rules that sort things into them.
import json { Json }
import ./amounts { Kilograms }
import ./bonded { Percent }
import ./periods { Frequency }
import ./products { Features, Level, Weight }

// An amount in the market's currency. Three places are enough for every currency.
pub type Money = Decimal(3)
pub type CurrencyDecimals = Int where 0 <= it <= 3

// A price in the market's currency, which can be finer than its smallest coin.
pub type Price = Decimal(6)
pub type Rate = Price where it >= 0, "can't be negative"
pub type Minimum = Money where it >= 0, "can't be negative"
pub type WeightLimit = Kilograms where it >= 0, "can't be negative"
pub type Adjustment = Percent where it >= -100, "can't take off more than 100%"

pub data FeeTable is Json {
  market: Text,
  currency: Text,
  currency_decimals: CurrencyDecimals = 2,
  filing: Frequency = :yearly,
  counts_as: Map<Text, Text> = Map(),  // The market's name for a kind, if it has its own.
  bonded: bonded.Policy,
  built_in_batteries: BuiltInBatteries,
  schemes: Map<Text, Scheme>,
  categories: Map<Text, Category>,
  rules: List<Rule>,  // The first that matches decides.
}

// Whether a built-in battery is taken out of its device's weight, or paid for as a part of it.
pub type BuiltInBatteries = as_batteries | with_device

pub data Scheme {
  minimum: Minimum = 0,
  free_up_to_kg: WeightLimit? = none,  // Nothing is due while its lines weigh no more than this.
}

pub data Category {
  scheme: Text,
  per_kg: Rate = 0,
  per_piece: Rate = 0,
  adjustments: Map<Text, Adjustment> = Map(),  // The percentage that each feature adds to the fee.
}

pub data Rule { when: Condition, then: Destination }

pub type Destination = category(Text) | exempt(reason: Text)

// Composites are apart from other packaging, so that no rule for a material can match one.
pub type What = packaging | composite | battery | device | other

// A field that's left out matches anything.
pub data Condition {
  what: What,
  kind: Text? = none,
  level: Level? = none,
  feature: Text? = none,
  is_built_in: Bool? = none,
  up_to_grams: Weight? = none,
}

// Something to be sorted. Its `kind` is the material of packaging, the main ingredient of a
// composite if it has one, the chemistry of a battery, or else the kind that the product gives.
// It's always under the market's name.
pub data Subject is Json {
  what: What,
  kind: Text?,
  level: Level,
  features: Features,
  is_built_in: Bool = false,
  grams_each: Weight,
}

// Describes it in the words that a rule would use, as in "packaging, paper, sales level, 40 g".
pub fn Subject.describe(self) -> Text {
  var words: List<Text> = [@what.name]
  if @kind is some(kind) { words.push(kind) }
  if @is_built_in { words.push("built in") }
  if @what is :packaging | :composite { words.push("{@level.name} level") }
  words.push("{@grams_each.text().without_trailing_zeros()} g")
  words.join(", ")
}

pub type TableError =
  | unknown_category(Text)
  | unknown_scheme(Text)
  | minimum_too_fine(scheme: Text)
  | renamed_material(Text)  // This may be a chemistry, or any other kind, too.
  | never_built_in(What)
  | hidden_rule(place: Int, hidden_by: Int)  // Places in the list of rules, counted from 1.
  | fractional_threshold(Percent)

// The currency's smallest coin, in Money's units.
pub table coin_units(decimals: CurrencyDecimals) -> Int {
  0 => 1000
  1 => 100
  2 => 10
  3 => 1
}

pub spec fn is_consistent(fee_table: FeeTable) -> Bool {
  (every rule in fee_table.rules {
    if rule.then is :category(name) { fee_table.categories.has(name) }
  }) and every _, category in fee_table.categories { fee_table.schemes.has(category.scheme) }
}

// What declaring needs of a table.
pub spec fn is_usable(fee_table: FeeTable) -> Bool {
  is_consistent(fee_table) and every _, scheme in fee_table.schemes {
    is_payable(scheme.minimum, fee_table.currency_decimals)
  }
}

// Whether some kind, as a product could give it, has this name in the market.
spec fn is_market_name(name: Text, fee_table: FeeTable) -> Bool {
  any kind: Text { (fee_table.counts_as.get(kind) else kind) == name }
}

// Whether the table is free of the slips that would send a part to another rule than was meant.
pub spec fn has_no_slip(fee_table: FeeTable) -> Bool {
  are_none_hidden(fee_table.rules)
    and (if fee_table.bonded.threshold_percent is some(percent) { percent == 0 or percent > 1 })
    and every rule in fee_table.rules {
      if rule.when.kind is some(name) { is_market_name(name, fee_table) }
    }
}

pub spec fn has_fault(fee_table: FeeTable, fault: TableError) -> Bool {
  match fault {
    :unknown_category(name) => not fee_table.categories.has(name)
      and any rule in fee_table.rules { rule.then == :category(name) }
    :unknown_scheme(name) => not fee_table.schemes.has(name)
      and any _, category in fee_table.categories { category.scheme == name }
    :minimum_too_fine(name) => fee_table.schemes.get(name) is some(scheme)
      and not is_payable(scheme.minimum, fee_table.currency_decimals)
    :renamed_material(name) => not is_market_name(name, fee_table)
      and any rule in fee_table.rules { rule.when.kind == name }
    :never_built_in(what) => what is not :battery
      and any rule in fee_table.rules { rule.when.what == what and rule.when.is_built_in == true }
    :hidden_rule(place, hidden_by) => is_first_hidden(fee_table.rules, place - 1, hidden_by - 1)
    :fractional_threshold(percent) =>
      fee_table.bonded.threshold_percent == percent and 0 < percent <= 1
  }
}

// Whether it's a whole number of the currency's smallest coin, and isn't negative.
pub spec fn is_payable(amount: Money, decimals: CurrencyDecimals) -> Bool {
  amount >= 0 and match decimals {
    0 => amount.units % 1000 == 0
    1 => amount.units % 100 == 0
    2 => amount.units % 10 == 0
    else => true
  }
}

// Fails if the table names something that it doesn't define, has a minimum that can't be paid, or
// has a rule that no part can meet or an earlier one hides. What that rule was meant for would get
// another rule's rate. It also fails for a threshold such as 0.95, which nearly anything would
// meet.
internal fn FeeTable.validate(self) {
  claim if succeeds { is_usable(self) }
  claim if succeeds { has_no_slip(self) }
  claim if fails TableError(fault) { has_fault(self, fault) }

  for rule in @rules {
    if rule.then is :category(name) and not @categories.has(name) {
      fail TableError.unknown_category(name)
    }

    when = rule.when
    if when.kind is some(kind) and not @has_name(kind) { fail TableError.renamed_material(kind) }

    if when.what is not :battery and when.is_built_in == true {
      fail TableError.never_built_in(when.what)
    }
  }

  for _, category in @categories {
    if not @schemes.has(category.scheme) { fail TableError.unknown_scheme(category.scheme) }
  }

  for name, scheme in @schemes {
    if scheme.minimum.units % coin_units(@currency_decimals) != 0 {
      fail TableError.minimum_too_fine(name)
    }
  }

  check_none_hidden(@rules)
  if @bonded.threshold_percent is some(percent) and 0 < percent <= 1 {
    fail TableError.fractional_threshold(percent)
  }
}

fn check_none_hidden(rules: [Rule]) {
  proved require every rule in rules { rule.when.what is :battery or rule.when.is_built_in != true }

  claim if succeeds { are_none_hidden(rules) }
  claim if fails TableError(fault) {
    fault is :hidden_rule(place, hidden_by) and is_first_hidden(rules, place - 1, hidden_by - 1)
  }

  for at, rule in rules {
    if rules[..at].find_where(earlier => earlier.hides(rule.when)) is some(earlier_at) {
      fail TableError.hidden_rule(at + 1, earlier_at + 1)
    }
  }
}

internal fn FeeTable.name_for(self, kind: Text) -> Text { @counts_as.get(kind) else kind }

// Whether any kind goes by this name in the market.
fn FeeTable.has_name(self, name: Text) -> Bool {
  claim result == is_market_name(name, self)

  not @counts_as.has(name) or @counts_as.any((_, local_name) => local_name == name)
}

spec fn is_met(when: Condition, subject: Subject) -> Bool {
  when.what == subject.what
    and (when.kind is none or when.kind == subject.kind)
    and (when.level is none or when.level == subject.level)
    and (when.is_built_in is none or when.is_built_in == subject.is_built_in)
    and (if when.feature is some(feature) { subject.features.has(feature) })
    and (if when.up_to_grams is some(limit) { subject.grams_each <= limit })
}

// An exemption for packaging judges a composite as a piece of packaging that's of no one material.
spec fn takes(rule: Rule, subject: Subject) -> Bool {
  is_met(rule.when, subject)
    or (subject.what is :composite
      and rule.then is :exempt(_)
      and is_met(rule.when, Subject { ..subject, what: :packaging, kind: none }))
}

// Whether the first rule that takes the subject sends it to this destination.
pub spec fn is_sent_to(destination: Destination, subject: Subject, rules: [Rule]) -> Bool {
  any at, rule in rules {
    rule.then == destination and takes(rule, subject) and is_uncovered(subject, rules[..at])
  }
}

pub spec fn is_uncovered(subject: Subject, rules: [Rule]) -> Bool {
  every rule in rules { not takes(rule, subject) }
}

// Whether the rule may decide for this sort of thing. A composite never gets a rate for packaging,
// or an exemption for one of its materials.
pub spec fn is_for(rule: Rule, what: What) -> Bool {
  if what is :composite and rule.when.what is :packaging {
    rule.then is not :category(_) and rule.when.kind is none
  } else {
    rule.when.what == what
  }
}

// Only a battery can be built in, and goods are at the sales level. A rule for goods at another
// level is judged as if there were some, or any rule at all would hide it.
spec fn could_meet(when: Condition, subject: Subject) -> Bool {
  is_met(when, subject)
    and (subject.what is :battery or not subject.is_built_in)
    and if subject.what is :device | :battery and when.level is none { subject.level is :sales }
}

// Whether the earlier rule takes all that could meet the later condition, where goods always count
// as meeting `level: sales`. Something could weigh more than any limit, even the most that a Weight
// holds. Composites that only the later rule would exempt don't save it, since it was written for
// packaging and gets none.
spec fn takes_all(earlier: Rule, later: Condition) -> Bool {
  (every subject: Subject {
    if could_meet(later, subject) {
      takes(earlier, subject)
        or (subject.what is :device | :battery
          and takes(earlier, Subject { ..subject, level: :sales }))
    }
  }) and if later.up_to_grams is none { earlier.when.up_to_grams is none }
}

spec fn is_hidden(rule: Rule, before: [Rule]) -> Bool {
  any earlier in before { takes_all(earlier, rule.when) }
}

spec fn are_none_hidden(rules: [Rule]) -> Bool {
  every at, rule in rules { not is_hidden(rule, rules[..at]) }
}

// Whether `at` is the first hidden rule, and `earlier_at` the first rule that hides it.
spec fn is_first_hidden(rules: [Rule], at: Int, earlier_at: Int) -> Bool {
  0 <= earlier_at < at < rules.size
    and takes_all(rules[earlier_at], rules[at].when)
    and are_none_hidden(rules[..at])
    and not is_hidden(rules[at], rules[..earlier_at])
}

fn Rule.hides(self, later: Condition) -> Bool {
  claim if later.what is :battery or later.is_built_in != true { result == takes_all(self, later) }

  when = @when
  prove is_met(later, outlier(when, later))

  @applies_to(later.what)
    and (when.kind is none or when.kind == later.kind)
    and (when.level is none
      or when.level == later.level
      or (when.level == :sales and when.what is :device | :battery))
    and (when.feature is none or when.feature == later.feature)
    and (when.is_built_in is none
      or when.is_built_in == later.is_built_in
      or (when.is_built_in == false and when.what is not :battery))
    and (when.up_to_grams is not some(limit)
      or (later.up_to_grams is some(lower) and lower <= limit))
}

// Something that meets the later condition, and differs from the earlier one where it can. It's the
// proof's example of a part that the earlier rule doesn't take.
spec fn outlier(earlier: Condition, later: Condition) -> Subject {
  can_avoid_sales = earlier.level == :sales and later.what is not :device | :battery
  Subject {
    what: later.what,
    kind: later.kind,
    level: later.level else if can_avoid_sales { :transport } else { :sales },
    features: feature_set(later.feature),
    is_built_in: later.is_built_in else (later.what is :battery and earlier.is_built_in == false),
    grams_each: later.up_to_grams else 1,
  }
}

// `outlier` can't use `Set.of`, which a proof doesn't know to return.
fn feature_set(feature: Text?) -> Features {
  var features: Features = Set()
  if feature is some(name) { features.add(name) }
  features
}

// An exemption for packaging covers composites too, unless it's for one material. A composite's
// main ingredient has missed the threshold, so the whole mustn't go free on its account.
fn Rule.applies_to(self, what: What) -> Bool {
  @when.what == what
    or (what is :composite
      and @when.what is :packaging
      and @when.kind is none
      and @then is :exempt(_))
}

fn Rule.matches(self, subject: Subject) -> Bool {
  claim result == takes(self, subject)
  claim if result { is_for(self, subject.what) }

  // For anything but a composite, what a rule gives has no bearing on what it takes.
  claim if subject.what is not :composite { result == is_met(@when, subject) }

  when = @when
  if when.kind is some(kind) and subject.kind != kind { return false }
  if when.level is some(level) and subject.level != level { return false }
  if when.feature is some(feature) and not subject.features.has(feature) { return false }
  if when.is_built_in is some(is_built_in) and subject.is_built_in != is_built_in { return false }
  if when.up_to_grams is some(limit) and subject.grams_each > limit { return false }

  @applies_to(subject.what)
}

// Returns where the first rule that matches sends the subject, or none if no rule matches.
internal fn FeeTable.destination(self, subject: Subject) -> Destination? {
  claim if result is some(destination) { is_sent_to(destination, subject, @rules) }
  claim (result is none) == is_uncovered(subject, @rules)
  claim if result is some(destination) {
    any rule in @rules { rule.then == destination and is_for(rule, subject.what) }
  }

  rule = try @rules.first_where(rule => rule.matches(subject))
  rule.then
}

internal fn FeeTable.mentions(self, feature: Str) -> Bool {
  @rules.any(rule => rule.when.feature == feature)
    or @categories.any((_, category) => category.adjustments.has(feature))
}
