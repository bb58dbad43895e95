import json
import ./matching
import ./portions
import ./products
import ./tables { Condition, read, source }

test "a table that contradicts itself is refused" {
  expect read(source.replace(`"heavy": `, `"big": `)) fails TableError.unknown_category("heavy")
  expect read(source.replace(`{"Loop"`, `{"Ring"`)) fails TableError.unknown_scheme("Loop")
  expect read(source.replace("12.5", "12.505")) fails TableError.minimum_too_fine("Loop")
}

test "a table with several faults is refused for the first, in a fixed order" {
  var north = read(source)
  north.counts_as["pet"] = "plastic"
  north.bonded.threshold_percent = 0.95
  north.schemes["Loop"].minimum = 0.001
  north.categories["light"].scheme = "Ring"
  north.rules.swap(3, 4)
  when = Condition { what: :device, kind: "pet", is_built_in: true }
  north.rules += [Rule { when, then: :category("lamps") }, Rule { when, then: :category("toys") }]

  // One rule's faults come before the next rule's.
  expect validate(north) fails TableError.unknown_category("lamps")
  north.rules[5].then = :exempt("free")
  expect validate(north) fails TableError.renamed_material("pet")
  north.rules[5].when.kind = none
  expect validate(north) fails TableError.never_built_in(:device)
  north.rules.truncate(5)

  expect validate(north) fails TableError.unknown_scheme("Ring")
  north.categories["light"].scheme = "Loop"
  expect validate(north) fails TableError.minimum_too_fine("Loop")
  north.schemes["Loop"].minimum = 0
  expect validate(north) fails TableError.hidden_rule(5, 4)
  north.rules.swap(3, 4)
  expect validate(north) fails TableError.fractional_threshold(0.95)
}

// One of every sort of part, where NAME is its material, chemistry or kind.
const every_part = `
  [
    {"type": "packaging", "name": "sheet", "materials": {"NAME": 1}},
    {"type": "packaging", "name": "laminate", "materials": {"NAME": 2, "glue": 1}},
    {"type": "device", "name": "lamp", "kind": "NAME", "grams": 2,
     "batteries": [{"name": "cell", "chemistry": "NAME", "grams": 1}]},
    {"type": "battery", "name": "spare", "chemistry": "NAME", "grams": 1},
    {"type": "other", "name": "manual", "kind": "NAME", "grams": 1}
  ]
  `

test "a rule is accepted just when some part could meet it" {
  names: List<Text> = ["pet", "plastic"]
  var fee_table = read(source)
  for name in names {
    if each(false, true) { fee_table.counts_as[name] = each(names) }
  }

  var when = Condition { what: each(What.all) }
  if each(false, true) { when.kind = each(names) }
  if each(false, true) { when.is_built_in = each(false, true) }
  fee_table.rules = [Rule { when, then: :exempt("met") }]

  items = names.flat_map(
    name => json.decode_strict<List<products.Item>>(every_part.replace("NAME", name))
  )
  divided = portions.divide(items, :sales, fee_table)
  if divided.any(portion => matching.destination(fee_table.rules, portion.subject) is not none) {
    validate(fee_table)
  } else {
    expect validate(fee_table) fails _
  }
}
