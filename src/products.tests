import ./amounts { TooLarge }

fn item(source: Str) -> Item { json.decode_strict<Item>(source) }

fn refusal(source: Str) -> Text {
  _ = item(source) catch e { return "{e}" }
  "accepted"
}

test "counts multiply down through nested packaging" {
  items = [
    item(`
      {"type": "packaging", "name": "box", "materials": {"paper": 40}, "contents": [
        {"type": "packaging", "name": "blister", "count": 3, "materials": {"pet": 1.5}, "contents": [
          {"type": "battery", "name": "cell", "count": 2, "chemistry": "alkaline", "grams": 23}]},
        {"type": "other", "name": "manual", "kind": "leaflet", "grams": 8}]}
      `),
  ]
  expect unpack(items).map(part => "{part.count} {part.path}")
    == ["1 box", "3 box/blister", "6 box/blister/cell", "1 box/manual"]
  expect unpack(items, copies: Int.max_value()) fails TooLarge {}
}

fn torch(grams: Str, cells: Int) -> Text {
  source = `
    {"type": "device", "name": "torch", "kind": "lamp", "grams": GRAMS, "batteries": [
      {"name": "cell", "count": CELLS, "chemistry": "nimh", "grams": 20}]}
    `
  source.replace("GRAMS", grams).replace("CELLS", "{cells}")
}

test "a device has to outweigh its built-in batteries" {
  expect refusal(torch("40.001", 2)) == "accepted"
  expect refusal(torch("40", 2)).contains("must weigh more than its built-in batteries")
  expect refusal(torch("40", Int.max_value())).contains("must weigh more than")
}

test "impossible weights and counts are refused" {
  expect refusal(torch("-1", 1)) == `"grams": must be more than 0`
  expect refusal(torch("40", 0)) == `"batteries[0].count": must be at least 1`
  expect refusal(torch("40.0001", 1)) != "accepted"
  expect refusal(`{"type": "packaging", "name": "box", "materials": {}}`)
    == `"materials": must name a material`
}
