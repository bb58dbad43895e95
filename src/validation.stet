// Checks a fee table before anything is declared by it.
import ./bonded { Percent }
import ./hidden_rules
import ./market_names { has_name, is_market_name }
import ./tables { FeeTable, Rule, What, is_payable }

pub type TableError =
  | unknown_category(Text)
  | unknown_scheme(Text)
  | minimum_too_fine(scheme: Text)
  | renamed_material(Text)  // This may be a chemistry, or any other kind, too.
  | never_built_in(What)
  | hidden_rule(place: Int, hidden_by: Int)  // Places in the list of rules, counted from 1.
  | fractional_threshold(Percent)

// Fails for the first fault that it finds, so the order of these checks decides which refusal a
// user sees. Put a new one last, to leave today's refusals as they are.
pub fn validate(fee_table: FeeTable) {
  claim if succeeds { is_billable(fee_table) }
  claim if succeeds { has_nothing_misleading(fee_table) }
  claim if fails TableError(fault) { is_justified(fault, fee_table) }

  for rule in fee_table.rules { check_rule(rule, fee_table) }
  check_categories(fee_table)
  check_minimums(fee_table)
  hidden_rules.check(fee_table.rules)
  check_threshold(fee_table.bonded)
}

fn check_rule(rule: Rule, fee_table: FeeTable) {
  if rule.then is :category(name) and not fee_table.categories.has(name) {
    fail TableError.unknown_category(name)
  }

  // If no part can meet a rule, what it was meant for would get another rule's rate.
  when = rule.when
  if when.kind is some(kind) and not has_name(kind, fee_table.counts_as) {
    fail TableError.renamed_material(kind)
  }

  if when.what is not :battery and when.is_built_in == true {
    fail TableError.never_built_in(when.what)
  }
}

fn check_categories(fee_table: FeeTable) {
  for _, category in fee_table.categories {
    if not fee_table.schemes.has(category.scheme) {
      fail TableError.unknown_scheme(category.scheme)
    }
  }
}

fn check_minimums(fee_table: FeeTable) {
  for name, scheme in fee_table.schemes {
    if scheme.minimum.units % tables.coin_units(fee_table.currency_decimals) != 0 {
      fail TableError.minimum_too_fine(name)
    }
  }
}

// Nearly anything would meet a threshold such as 0.95, which was surely meant as 95.
fn check_threshold(policy: bonded.Policy) {
  if policy.threshold_percent is some(percent) and 0 < percent <= 1 {
    fail TableError.fractional_threshold(percent)
  }
}

// Whether a bill can be worked out by the table at all: it defines each category and scheme that it
// names, and its minimums are whole coins. The code that declares depends on this.
pub spec fn is_billable(fee_table: FeeTable) -> Bool {
  (every rule in fee_table.rules {
    if rule.then is :category(name) { fee_table.categories.has(name) }
  })
    and (every _, category in fee_table.categories { fee_table.schemes.has(category.scheme) })
    and every _, scheme in fee_table.schemes {
      is_payable(scheme.minimum, fee_table.currency_decimals)
    }
}

// Whether it's free of the mistakes that would still give a bill, but send a part to another rule
// than was meant. No code depends on this, but the user does.
pub spec fn has_nothing_misleading(fee_table: FeeTable) -> Bool {
  hidden_rules.are_none_hidden(fee_table.rules)
    and (if fee_table.bonded.threshold_percent is some(percent) { percent == 0 or percent > 1 })
    and every rule in fee_table.rules {
      if rule.when.kind is some(name) { is_market_name(name, fee_table.counts_as) }
    }
}

// Whether the table really has the fault that it was refused for.
pub spec fn is_justified(fault: TableError, fee_table: FeeTable) -> Bool {
  match fault {
    :unknown_category(name) => not fee_table.categories.has(name)
      and any rule in fee_table.rules { rule.then == :category(name) }
    :unknown_scheme(name) => not fee_table.schemes.has(name)
      and any _, category in fee_table.categories { category.scheme == name }
    :minimum_too_fine(name) => fee_table.schemes.get(name) is some(scheme)
      and not is_payable(scheme.minimum, fee_table.currency_decimals)
    :renamed_material(name) => not is_market_name(name, fee_table.counts_as)
      and any rule in fee_table.rules { rule.when.kind == name }
    :never_built_in(what) => what is not :battery
      and any rule in fee_table.rules { rule.when.what == what and rule.when.is_built_in == true }
    :hidden_rule(place, hidden_by) =>
      hidden_rules.is_first_hidden(fee_table.rules, place - 1, hidden_by - 1)
    :fractional_threshold(percent) =>
      fee_table.bonded.threshold_percent == percent and 0 < percent <= 1
  }
}
