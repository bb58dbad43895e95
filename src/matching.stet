// Finds the rule that decides where something goes.
import ./tables { Condition, Destination, Rule, Subject, What }

// Returns where the first rule that matches sends the subject, or none if no rule matches.
pub fn destination(rules: [Rule], subject: Subject) -> Destination? {
  claim if result is some(found) { is_sent_to(found, subject, rules) }
  claim (result is none) == is_uncovered(subject, rules)
  claim if result is some(found) {
    any rule in rules { rule.then == found and is_for(rule, subject.what) }
  }

  rule = try rules.first_where(rule => matches(rule, subject))
  rule.then
}

fn matches(rule: Rule, subject: Subject) -> Bool {
  claim result == takes(rule, subject)
  claim if result { is_for(rule, subject.what) }

  // For anything but a composite, what a rule gives has no bearing on what it takes.
  claim if subject.what is not :composite { result == is_met(rule.when, subject) }

  when = rule.when
  if when.kind is some(kind) and subject.kind != kind { return false }
  if when.level is some(level) and subject.level != level { return false }
  if when.feature is some(feature) and not subject.features.has(feature) { return false }
  if when.is_built_in is some(is_built_in) and subject.is_built_in != is_built_in { return false }
  if when.up_to_grams is some(limit) and subject.grams_each > limit { return false }

  applies_to(rule, subject.what)
}

// An exemption for packaging covers composites too, unless it's for one material. A composite's
// main ingredient has missed the threshold, so the whole mustn't go free on its account.
pub fn applies_to(rule: Rule, what: What) -> Bool {
  rule.when.what == what
    or (what is :composite
      and rule.when.what is :packaging
      and rule.when.kind is none
      and rule.then is :exempt(_))
}

pub spec fn is_met(when: Condition, subject: Subject) -> Bool {
  when.what == subject.what
    and (when.kind is none or when.kind == subject.kind)
    and (when.level is none or when.level == subject.level)
    and (when.is_built_in is none or when.is_built_in == subject.is_built_in)
    and (if when.feature is some(feature) { subject.features.has(feature) })
    and (if when.up_to_grams is some(limit) { subject.grams_each <= limit })
}

// An exemption for packaging judges a composite as a piece of packaging that's of no one material.
pub spec fn takes(rule: Rule, subject: Subject) -> Bool {
  is_met(rule.when, subject)
    or (subject.what is :composite
      and rule.then is :exempt(_)
      and is_met(rule.when, Subject { ..subject, what: :packaging, kind: none }))
}

// Whether the first rule that takes the subject sends it to this destination.
pub spec fn is_sent_to(destination: Destination, subject: Subject, rules: [Rule]) -> Bool {
  any at, rule in rules {
    rule.then == destination and takes(rule, subject) and is_uncovered(subject, rules[..at])
  }
}

pub spec fn is_uncovered(subject: Subject, rules: [Rule]) -> Bool {
  every rule in rules { not takes(rule, subject) }
}

// Whether the rule may decide for this sort of thing. A composite never gets a rate for packaging,
// or an exemption for one of its materials.
pub spec fn is_for(rule: Rule, what: What) -> Bool {
  if what is :composite and rule.when.what is :packaging {
    rule.then is not :category(_) and rule.when.kind is none
  } else {
    rule.when.what == what
  }
}
