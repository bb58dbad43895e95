import json
import ./bonded

const market = FeeTable {
  market: "north",
  currency: "EUR",
  bonded: bonded.Policy { otherwise: :separately },
  built_in_batteries: :as_batteries,
  schemes: Map(),
  categories: Map(),
  rules: [],
}

const lamp = `
  {
    "items": [{"type": "device", "name": "lamp", "kind": "lamp", "grams": 100}],
    "shipping": [
      {"holds": 3, "level": "grouped", "items": [
        {"type": "packaging", "name": "inner", "materials": {"paper": 10, "pe": 1}}]},
      {"holds": 8, "items": [
        {"type": "packaging", "name": "outer", "materials": {"paper": 480}},
        {"type": "packaging", "name": "strap", "count": 2, "materials": {"pp": 6}}]}
    ]
  }
  `

fn shipped(units: Units) -> List<Text> {
  shares(json.decode_strict<Product>(lamp), units, market)
    .map(share => "{share.subject.level.name} {share.path} {share.grams} {share.pieces}")
}

test "a full carton's units carry all of it" {
  expect shipped(24) == [
    "sales lamp 2400.000 24.000000",
    "grouped inner 80.000 7.272727",
    "grouped inner 8.000 0.727273",
    "transport outer 480.000 1.000000",
    "transport strap 12.000 2.000000",
  ]
}

test "one unit carries its share of each layer, and the shares add up" {
  expect shipped(1) == [
    "sales lamp 100.000 1.000000",
    "grouped inner 3.333 0.303030",
    "grouped inner 0.334 0.030303",
    "transport outer 20.000 0.041667",
    "transport strap 0.500 0.083333",
  ]
}

test "too many units are refused" { expect shipped(Int.max_value()) fails TooLarge {} }

test "pieces that fit aren't refused, though the count times the units doesn't fit" {
  beads = json.decode_strict<Product>(`
    {"items": [], "shipping": [{"holds": 10000000, "items": [
      {"type": "packaging", "name": "bead", "count": 10000000, "materials": {"ps": 0.001}}]}]}
    `)
  expect shares(beads, 1_000_000_000_000, market)[0].pieces == 1_000_000_000_000
}
