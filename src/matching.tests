import ./tables { read, source }

fn north_rules() -> List<Rule> { read(source).rules }

fn subject(what: What, kind: Str) -> Subject {
  Subject { what, kind, level: :sales, features: Set(), grams_each: 50 }
}

test "the first rule whose conditions all hold decides" {
  rules = north_rules()
  box = subject(:packaging, "paper")
  reusable = Subject { ..box, features: Set<Text>.of(["reusable"]) }
  expect destination(rules, Subject { ..reusable, level: :transport }) == :exempt("reused")
  expect destination(rules, Subject { ..box, level: :transport }) == :category("paper")
  expect destination(rules, reusable) == :category("paper")
  expect destination(rules, subject(:packaging, "glass")) is none
}

test "a weight band includes its upper end" {
  rules = north_rules()
  cell = subject(:battery, "nimh")
  expect destination(rules, cell) == :category("light")
  expect destination(rules, Subject { ..cell, grams_each: 50.001 }) == :category("heavy")
  expect destination(rules, Subject { ..cell, is_built_in: true }) == :exempt("built in")
}

test "a rule for paper doesn't match a composite that's mostly paper" {
  expect destination(north_rules(), subject(:composite, "paper")) is none
}

test "an exemption for packaging takes a composite, with or without a main ingredient" {
  rules = north_rules()
  crate = Subject {
    ..subject(:composite, "wood"),
    level: :transport,
    features: Set<Text>.of(["reusable"]),
  }

  expect destination(rules, crate) == :exempt("reused")
  expect destination(rules, Subject { ..crate, kind: none }) == :exempt("reused")
  expect destination(rules, Subject { ..crate, what: each(What.battery, What.device, What.other) })
    != :exempt("reused")
}

test "only an exemption for packaging of any material takes something of another sort" {
  when = Condition { what: each(What.all), kind: if each(false, true) { "wood" } else { none } }
  then = each(Destination.exempt("free"), Destination.category("paper"))
  rules = [Rule { when, then }]

  what = each(What.all)
  is_wide = rules[0] == Rule { when: Condition { what: :packaging }, then: :exempt("free") }
  is_taken = what == when.what or (what is :composite and is_wide)
  expect destination(rules, subject(what, "wood")) == if is_taken { then } else { none }
}
