import ./validation

pub const source = `
  {
    "market": "north", "currency": "EUR",
    "bonded": {"otherwise": "composite"}, "built_in_batteries": "as_batteries",
    "schemes": {"Loop": {"minimum": 12.5}},
    "categories": {
      "paper": {"scheme": "Loop", "per_kg": 0.2, "adjustments": {"recycled": -100}},
      "light": {"scheme": "Loop"}, "heavy": {"scheme": "Loop"}
    },
    "rules": [
      {"when": {"what": "packaging", "level": "transport", "feature": "reusable"},
       "then": {"exempt": "reused"}},
      {"when": {"what": "packaging", "kind": "paper"}, "then": {"category": "paper"}},
      {"when": {"what": "battery", "is_built_in": true}, "then": {"exempt": "built in"}},
      {"when": {"what": "battery", "up_to_grams": 50}, "then": {"category": "light"}},
      {"when": {"what": "battery"}, "then": {"category": "heavy"}}
    ]
  }
  `

pub fn read(text: Str) -> FeeTable {
  fee_table = json.decode_strict<FeeTable>(text)
  validation.validate(fee_table)
  fee_table
}

test "a number that's out of range, or a misspelled field, is refused" {
  (good, bad) = each(("0.2", "-0.2"), ("12.5", "-1"), ("-100", "-100.01"), ("per_kg", "per_kilo"))
  expect read(source.replace(good, bad)) fails json.Error { .. }
}
