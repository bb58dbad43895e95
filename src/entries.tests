const market = `
  {
    "market": "north", "currency": "EUR",
    "bonded": {"otherwise": "separately"}, "built_in_batteries": "as_batteries",
    "schemes": {"Loop": {}},
    "categories": {"plastic": {"scheme": "Loop", "adjustments": {"black": 25}}},
    "rules": [
      {"when": {"what": "packaging", "kind": "pet"}, "then": {"category": "plastic"}},
      {"when": {"what": "packaging", "kind": "wood"}, "then": {"exempt": "wood is free"}}
    ]
  }
  `

const tray = `
  {"items": [
    {"type": "packaging", "name": "tray", "features": ["black"], "materials": {"pet": 9, "wood": 2}}
  ]}
  `

fn assigned(product: Str) -> List<Entry> {
  assign("kit", json.decode_strict<Product>(product), 10, json.decode_strict<FeeTable>(market))
}

test "each share goes where its rule says, with that category's adjustment" {
  [plastic, wood] = assigned(tray) else panic("the tray has two materials")
  expect plastic.destination == :category("plastic") and plastic.grams == 90
  expect plastic.adjustment_percent == 25
  expect wood.destination == :exempt("wood is free") and wood.grams == 20
  expect wood.adjustment_percent == 0
}

test "what no rule covers is refused" {
  expect assigned(tray.replace("wood", "glass")) fails Slip.uncovered(Uncovered {
    product: "kit",
    path: "tray",
    ..,
  })
}
