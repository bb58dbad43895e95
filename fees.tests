import csv
import json
import ./src/bonded
import ./src/products
import ./src/report
import ./src/shipping

const table_source = `
  {
    "market": "north", "currency": "EUR",
    "bonded": {"otherwise": "composite"}, "built_in_batteries": "as_batteries",
    "schemes": {"Loop": {}}, "categories": {"all": {"scheme": "Loop", "per_kg": 1}},
    "rules": [{"when": {"what": "packaging"}, "then": {"category": "all"}}]
  }
  `

const by_the_piece = `
  {
    "market": "north", "currency": "EUR",
    "bonded": {"threshold_percent": 95, "otherwise": "separately"},
    "built_in_batteries": "as_batteries", "schemes": {"Loop": {}},
    "categories": {
      "paper": {"scheme": "Loop", "per_piece": 0.01}, "plastic": {"scheme": "Loop", "per_piece": 0.1}
    },
    "rules": [
      {"when": {"what": "packaging", "kind": "paper"}, "then": {"category": "paper"}},
      {"when": {"what": "packaging"}, "then": {"category": "plastic"}}
    ]
  }
  `

const catalog_source = `
  {
    "box": {"items": [{"type": "packaging", "name": "box", "materials": {"paper": 100}}]},
    "crate": {"items": [{"type": "packaging", "name": "crate", "materials": {"wood": 1000000}}]},
    "cup": {"items": [{"type": "packaging", "name": "wall", "materials": {"paper": 9, "pe": 1}}]}
  }
  `

fn quarterly() -> Text {
  table_source.replace(`"bonded"`, `"filing": "quarterly", "bonded"`)
}

// Reads the input, and returns the totals that `run` gives for it, or the refusal.
fn outcome<Row: csv.Csv + Owned>(
  sources: [Text],
  sales: Str,
  run: fn([FeeTable], Catalog, [Row]) -> List<Text> fails Refusal,
) -> Text {
  fee_tables = sources.map(source => json.decode_strict<FeeTable>(source))
  catalog = json.decode_strict<Catalog>(catalog_source)
  rows = csv.decode<Row>(sales, ',')
  owed = run(fee_tables, catalog, rows) catch e { return "{e}" }
  owed.join(", ")
}

// What each market owes in a plain run.
fn declared(sources: [Text], rows: Str) -> Text {
  outcome<Sale>(sources, "market,product,units\n{rows}", (fee_tables, catalog, sales) => {
    declare_all(fee_tables, catalog, sales).map(owed => "{owed.market} {owed.total}")
  })
}

// What each period of 2026 owes.
fn filed(sources: [Text], rows: Str) -> Text {
  outcome<DatedSale>(
    sources,
    "market,product,units,month\n{rows}",
    (fee_tables, catalog, sales) => {
      file_year(fee_tables, catalog, sales, 2026)
        .flat_map(year => year.filings.map(filing => "{filing.period} {filing.total}"))
    },
  )
}

// Removes the devices and batteries, however deep they are, and returns them.
fn take_goods(edit items: List<Item>) -> List<Item> {
  var goods = items.filter(item => item is :device(_) | :battery(_))
  items.retain(item => item is :packaging(_) | :other(_))
  for edit item in items {
    if edit item is :packaging(packaging) { goods += take_goods(edit packaging.contents) }
  }

  goods
}

// Gives the loose batteries names that no built-in one has.
fn name_spares(edit items: List<Item>) {
  for edit item in items {
    if edit item is :packaging(packaging) { name_spares(edit packaging.contents) }
    if edit item is :battery(battery) { battery.name = "spare {battery.name}" }
    if edit item is :device(device) {
      device = Device {
        ..device,
        batteries: device.batteries.map(battery => Battery {
          ..battery,
          name: "own {battery.name}",
        }),
      }
    }
  }
}

test "each table gets a declaration, even with no sales" {
  markets = ["west", "north", "south"].map(name => table_source.replace("north", name))
  expect declared(markets, "south,box,10\nwest,box,5\nsouth,box,10")
    == "west 0.500, north 0.000, south 2.000"
}

test "a refusal names its market, and says what to mend" {
  expect declared([table_source], "south,box,1") == "market south: it has sales, but no fee table"
  expect declared([table_source, table_source], "")
    == "market north: it has more than one fee table"
  expect declared([table_source], "north,bag,1")
    == "market north: it has sales of bag, which isn't among the products"
  expect declared([table_source], "north,cup,1")
    == "market north: no rule covers wall in cup (composite, paper, sales level, 10 g)"
  expect declared([table_source], "north,box,{Int.max_value()}")
    == "market north: a weight, a count or a fee is too large to work out"
  expect declared([table_source.replace(`{"all"`, `{"any"`)], "")
    == "market north: a rule names the category all, which isn't defined"
  expect declared([table_source.replace(`{"Loop"`, `{"Ring"`)], "")
    == "market north: a category names the scheme Loop, which isn't defined"
  expect declared([table_source.replace(`{}`, `{"minimum": 0.001}`)], "")
    == "market north: the minimum of Loop has more decimals than the currency"
  expect declared([table_source.replace(`"packaging"`, `"device", "is_built_in": true`)], "")
    == "market north: a rule for device asks for is_built_in, which is only true of batteries"
}

test "a cup that's 90% paper takes paper's piece rate only if that meets the threshold" {
  expect declared([by_the_piece.replace("95", "90")], "north,cup,1000") == "north 10.000"
  expect declared([by_the_piece], "north,cup,1000") == "north 19.000"  // 900 at 0.01, 100 at 0.1.
}

// No claim says when :too_large is the right answer.
test "a result is refused as too large only once it doesn't fit" {
  too_large = "market north: a weight, a count or a fee is too large to work out"

  // Pieces are counted in millionths.
  expect declared([table_source], "north,box,9223372036854") == "north 922337203685.400"
  expect declared([table_source], "north,box,9223372036855") == too_large

  // Weights are counted in milligrams, and the limit also applies to a line's total.
  expect declared([table_source], "north,crate,9223372036") == "north 9223372036000.000"
  expect declared([table_source], "north,crate,9223372037") == too_large
  expect declared([table_source], "north,crate,9223372036\nnorth,box,9000") == too_large

  // Money is counted in thousandths.
  dear = table_source.replace(`"per_kg": 1`, `"per_kg": 10000`)
  expect declared([dear], "north,crate,922337203") == "north 9223372030000000.000"
  expect declared([dear], "north,crate,922337204") == too_large
}

// The model's numbers are small. These can be anything that the types allow.
test "any product is declared once its goods are in its own items, or is refused as too large" (
  product: products.Product,
  units: shipping.Units,
  policy: bonded.Policy,
  built_in_batteries: tables.BuiltInBatteries,
  category: tables.Category,
  currency_decimals: tables.CurrencyDecimals,
) {
  var fee_table = FeeTable {
    market: "north",
    currency: "EUR",
    currency_decimals,
    bonded: policy,
    built_in_batteries,
    schemes: Map.of_pairs([(category.scheme, tables.Scheme {})]),
    categories: Map.of_pairs([("all", category)]),
    rules: tables.What.all.map(what => tables.Rule {
      when: tables.Condition { what },
      then: :category("all"),
    }),
  }

  if policy.threshold_percent is some(percent) and 0 < percent <= 1 {
    expect declare_all([fee_table], Map(), []) fails Refusal {
      reason: :bad_table(:fractional_threshold(_)),
      ..,
    }

    fee_table.bonded.threshold_percent = 95
  }

  sale = Sale { market: "north", product: "kit", units }
  var mended = product
  for edit carton in mended.shipping { mended.items += take_goods(edit carton.items) }
  if units > 0 and mended != product {
    expect declare_all([fee_table], Map.of_pairs([("kit", product)]), [sale]) fails Refusal {
      reason: :goods_in_shipping(_),
      ..,
    }
  }

  name_spares(edit mended.items)
  declarations = declare_all([fee_table], Map.of_pairs([("kit", mended)]), [sale]) catch e {
    expect e.reason is :too_large
    return
  }

  expect declarations[0].entries.all(entry => entry.grams >= 0 and entry.pieces >= 0)
  expect report.text(declarations[0], explains: true).starts_with("north: ")
}

// It's too deep for recursion, and its counts multiply to far more than an Int holds.
test "goods are found at the bottom of very deep packaging" {
  var items: List<Item> = [:battery(Battery { name: "cell", chemistry: "nimh", grams: 20 })]
  materials: Materials = Map.of_pairs([("pe", Weight(1))])
  depth = 1_000_000
  for _ in 0..depth {
    items = [:packaging(Packaging { name: "bag", count: 2, materials, contents: items })]
  }

  catalog: Catalog =
    Map.of_pairs([("kit", Product { items: [], shipping: [Carton { holds: 1, items }] })])
  sale = Sale { market: "north", product: "kit", units: 1 }
  fee_table = json.decode_strict<FeeTable>(table_source)
  goods = GoodsInShipping { product: "kit", path: "bag/".repeat(depth) + "cell" }
  _ = declare_all([fee_table], catalog, [sale]) catch e {
    expect e.reason == :goods_in_shipping(goods)
    return
  }

  panic("it was accepted")
}

test "each period gets a filing of its own market's sales, even if there are none" {
  markets: List<Text> = [quarterly(), table_source.replace("north", "south")]
  expect filed(markets, "north,box,-4,2026-07\nsouth,box,5,2026-01\nnorth,box,10,2026-03")
    == "2026-Q1 1.000, 2026-Q2 0.000, 2026-Q3 -0.400, 2026-Q4 0.000, 2026 0.500"
  expect filed([table_source], "") == "2026 0.000"
}

test "a year is refused for a row that can't be filed, even if it adds no units" {
  units = each(-1, 0, 1)
  expect filed([table_source], "south,box,{units},2026-01")
    == "market south: it has sales, but no fee table"
  expect filed([table_source], "north,bag,{units},2026-01")
    == "market north: it has sales of bag, which isn't among the products"
  expect filed([table_source], "north,box,{units},2027-01")
    == "market north: it has sales of box in 2027-01, which is in another year"
}

test "a year is refused for its tables, as a plain run is" {
  expect filed([table_source, table_source], "") == "market north: it has more than one fee table"
  expect filed([quarterly().replace(`{}`, `{"minimum": 0.001}`)], "")
    == "market north: the minimum of Loop has more decimals than the currency"
}

test "a year is refused if any period's year to date is, even if those units come back" {
  cups = "north,cup,1,2026-03\nnorth,cup,-1,2026-04"
  expect filed([quarterly()], cups)
    == "market north: no rule covers wall in cup (composite, paper, sales level, 10 g)"
  expect filed([table_source], cups) == "2026 0.000"

  crates = "north,crate,9223372037,2026-03\nnorth,crate,-1,2026-04"
  expect filed([quarterly()], crates)
    == "market north: a weight, a count or a fee is too large to work out"
  expect filed([table_source], crates) == "2026 9223372036000.000"
}
