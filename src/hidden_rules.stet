// Finds a rule that's never used, because one earlier rule takes all that it could match.
import ./matching { is_met, takes }
import ./products { Features }
import ./tables { Condition, Rule, Subject }
import ./validation { TableError }

pub fn check(rules: [Rule]) {
  proved require every rule in rules { rule.when.what is :battery or rule.when.is_built_in != true }

  claim if succeeds { are_none_hidden(rules) }
  claim if fails TableError(fault) {
    fault is :hidden_rule(place, hidden_by) and is_first_hidden(rules, place - 1, hidden_by - 1)
  }

  for at, rule in rules {
    if rules[..at].find_where(earlier => hides(earlier, rule.when)) is some(earlier_at) {
      fail TableError.hidden_rule(at + 1, earlier_at + 1)
    }
  }
}

fn hides(earlier: Rule, later: Condition) -> Bool {
  claim if later.what is :battery or later.is_built_in != true {
    result == takes_all(earlier, later)
  }

  when = earlier.when
  prove is_met(later, outlier(when, later))

  matching.applies_to(earlier, later.what)
    and (when.kind is none or when.kind == later.kind)
    and (when.level is none
      or when.level == later.level
      or (when.level == :sales and when.what is :device | :battery))
    and (when.feature is none or when.feature == later.feature)
    and (when.is_built_in is none
      or when.is_built_in == later.is_built_in
      or (when.is_built_in == false and when.what is not :battery))
    and (when.up_to_grams is not some(limit)
      or (later.up_to_grams is some(lower) and lower <= limit))
}

pub spec fn are_none_hidden(rules: [Rule]) -> Bool {
  every at, rule in rules { not is_hidden(rule, rules[..at]) }
}

// Whether `at` is the first hidden rule, and `earlier_at` the first rule that hides it.
pub spec fn is_first_hidden(rules: [Rule], at: Int, earlier_at: Int) -> Bool {
  0 <= earlier_at < at < rules.size
    and takes_all(rules[earlier_at], rules[at].when)
    and are_none_hidden(rules[..at])
    and not is_hidden(rules[at], rules[..earlier_at])
}

spec fn is_hidden(rule: Rule, before: [Rule]) -> Bool {
  any earlier in before { takes_all(earlier, rule.when) }
}

// Whether the earlier rule takes all that could meet the later condition, where goods always count
// as meeting `level: sales`. Something could weigh more than any limit, even the most that a Weight
// holds. Composites that only the later rule would exempt don't save it, since it was written for
// packaging and gets none.
spec fn takes_all(earlier: Rule, later: Condition) -> Bool {
  (every subject: Subject {
    if could_meet(later, subject) {
      takes(earlier, subject)
        or (subject.what is :device | :battery
          and takes(earlier, Subject { ..subject, level: :sales }))
    }
  }) and if later.up_to_grams is none { earlier.when.up_to_grams is none }
}

// Only a battery can be built in, and goods are at the sales level. A rule for goods at another
// level is judged as if there were some, or any rule at all would hide it.
spec fn could_meet(when: Condition, subject: Subject) -> Bool {
  is_met(when, subject)
    and (subject.what is :battery or not subject.is_built_in)
    and if subject.what is :device | :battery and when.level is none { subject.level is :sales }
}

// Something that meets the later condition, and differs from the earlier one where it can. It's the
// proof's example of a part that the earlier rule doesn't take.
spec fn outlier(earlier: Condition, later: Condition) -> Subject {
  can_avoid_sales = earlier.level == :sales and later.what is not :device | :battery
  Subject {
    what: later.what,
    kind: later.kind,
    level: later.level else if can_avoid_sales { :transport } else { :sales },
    features: feature_set(later.feature),
    is_built_in: later.is_built_in else (later.what is :battery and earlier.is_built_in == false),
    grams_each: later.up_to_grams else 1,
  }
}

// `outlier` can't use `Set.of`, which a proof doesn't know to return.
fn feature_set(feature: Text?) -> Features {
  var features: Features = Set()
  if feature is some(name) { features.add(name) }
  features
}
