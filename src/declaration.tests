const table_source = `
  {
    "market": "north", "currency": "EUR",
    "bonded": {"otherwise": "separately"}, "built_in_batteries": "as_batteries",
    "schemes": {"Loop": {"minimum": 10}, "Volt": {}},
    "categories": {
      "paper": {"scheme": "Loop", "per_kg": 1, "adjustments": {"waxed": 100}},
      "lamps": {"scheme": "Volt", "per_kg": 2, "per_piece": 0.1}
    },
    "rules": [
      {"when": {"what": "packaging", "feature": "reusable"}, "then": {"exempt": "reused"}},
      {"when": {"what": "packaging"}, "then": {"category": "paper"}},
      {"when": {"what": "device"}, "then": {"category": "lamps"}},
      {"when": {"what": "other"}, "then": {"exempt": "not packaging"}}
    ]
  }
  `

const catalog_source = `
  {
    "lamp": {
      "items": [
        {"type": "device", "name": "lamp", "kind": "lamp", "grams": 500},
        {"type": "other", "name": "manual", "kind": "leaflet", "grams": 5}
      ],
      "shipping": [{"holds": 3, "items": [{"type": "packaging", "name": "carton",
        "features": ["waxed", "printed"], "materials": {"paper": 100}}]}]
    },
    "cell": {"items": [{"type": "battery", "name": "cell", "chemistry": "nimh", "grams": 20}]}
  }
  `

fn declared(rows: Str) -> Declaration {
  sales = csv.decode<Sale>("market,product,units\n{rows}", ',')
  declare(
    json.decode_strict<FeeTable>(table_source),
    json.decode_strict<Catalog>(catalog_source),
    sales,
  )
}

test "a declaration covers its own market's sales" {
  north = declared("north,lamp,30\nsouth,lamp,999")
  expect north.lines.map(line => "{line.category} {line.grams} {line.fee}")
    == ["paper 1000.000 2.000", "lamps 15000.000 33.000"]
  expect north.exemptions == [Exemption { reason: "not packaging", grams: 150 }]
  expect north.total == 43
}

test "splitting a sale into rows changes nothing" {
  expect declared("north,lamp,1\n".repeat(30)) == declared("north,lamp,30")
}

test "with no units sold, nothing is owed and no rule is needed" {
  north = declared(each("", "north,lamp,0", "north,cell,0"))
  expect north.total == 0 and north.lines.is_empty() and north.entries.is_empty()
}

test "sales that can't be declared are refused" {
  expect declared("north,lump,1") fails UnknownProduct { name: "lump" }
  expect declared("north,cell,1") fails Slip.uncovered(entries.Uncovered { product: "cell", .. })
  expect declared("north,lamp,{Int.max_value()}\nnorth,lamp,1") fails amounts.TooLarge {}
  expect declared("north,lamp,-1") fails csv.RecordError { line: 2, .. }
}

test "a unit's fee has its share of the carton, and none of the minimum" {
  expect declared("north,lamp,30").unit_fees
    == [UnitFee { product: "lamp", units: 30, fee: 1.166667 }]
}

test "a feature that the table never mentions is pointed out" {
  expect declared("north,lamp,1").unused_features == ["printed"]
}
