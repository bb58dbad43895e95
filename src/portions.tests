import json

const market = FeeTable {
  market: "north",
  currency: "EUR",
  counts_as: Map.of_pairs([("cardboard", "paper")]),
  bonded: Policy { threshold_percent: 95, otherwise: :composite },
  built_in_batteries: :as_batteries,
  schemes: Map(),
  categories: Map(),
  rules: [],
}

fn divided(source: Str, fee_table: FeeTable = market) -> List<Text> {
  divide([json.decode_strict<Item>(source)], :sales, fee_table).map(portion => {
    subject = portion.subject
    piece = match (portion.piece.numerator, portion.piece.denominator) {
      (1, 1) => " piece"
      (0, _) => ""
      (numerator, denominator) => " {numerator}/{denominator} piece"
    }

    "{portion.count} x {subject.grams_each} {subject.what.name} {subject.kind else "-"}{piece}"
  })
}

const torches = `
  {"type": "device", "name": "torch", "count": 3, "kind": "lamp", "grams": 100, "batteries": [
    {"name": "cell", "count": 2, "chemistry": "nimh", "grams": 20}]}
  `

test "a built-in battery is taken out of its device, or left in it" {
  expect divided(torches) == ["3 x 60.000 device lamp piece", "6 x 20.000 battery nimh piece"]
  expect divided(torches, FeeTable { ..market, built_in_batteries: :with_device })
    == ["3 x 100.000 device lamp piece"]
}

fn tray(fields: Str) -> Text { `{"type": "packaging", "name": "tray", ` + fields + "}" }

test "bonded packaging is one portion, under the market's name for its main ingredient" {
  expect divided(tray(`"materials": {"pe": 5, "cardboard": 50, "paper": 45}`))
    == ["1 x 100.000 packaging paper piece"]
  expect divided(tray(`"materials": {"pe": 6, "cardboard": 94}`))
    == ["1 x 100.000 composite paper piece"]
}

test "a piece that's split counts once, with its heaviest material" {
  expect divided(tray(`"is_separable": true, "materials": {"steel": 1, "pet": 4, "paper": 4}`))
    == ["1 x 4.000 packaging paper piece", "1 x 4.000 packaging pet", "1 x 1.000 packaging steel"]
}

test "bonded materials that count separately share the piece by weight" {
  splitting = FeeTable { ..market, bonded: Policy { ..market.bonded, otherwise: :separately } }
  expect divided(tray(`"materials": {"pet": 4, "paper": 4}`), splitting)
    == ["1 x 4.000 packaging paper 4000/8000 piece", "1 x 4.000 packaging pet 4000/8000 piece"]
}

test "a chemistry or a kind is renamed just once" {
  counts_as = Map<Text, Text>.of_pairs([("lamp", "nimh"), ("nimh", "nickel"), ("nickel", "metal")])
  expect divided(torches, FeeTable { ..market, counts_as })
    == ["3 x 60.000 device nimh piece", "6 x 20.000 battery nickel piece"]
}
