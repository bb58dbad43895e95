#!/bin/sh
# Adds the library to a new project, as a user would, and calls it from there. Then it
# runs README.md's example in the same way.
set -eu
library="$(cd "$(dirname "$0")/.." && pwd)"

stet new user tool empty
cd user
stet add "$library" recycling/fees
cp "$library/example/northland.json" src/

cat > src/main.stet <<'STET'
import json
import recycling/fees

const table_json: Str = embed "northland.json"

fn main() {
  radio = fees.Device { name: "radio", kind: "audio", grams: 500 }
  catalog: fees.Catalog = Map.of_pairs([("radio", fees.Product { items: [:device(radio)] })])
  sales = [fees.Sale { market: "Northland", product: "radio", units: 1000 }]
  fee_table = json.decode_strict<fees.FeeTable>(table_json)
  Console.print(json.encode(fees.declare_all([fee_table], catalog, sales)[0].bills))
  _ = fees.declare_all([], catalog, sales) catch refusal { Console.print("{refusal}") }

  month = fees.YearMonth { year: 2026, month: 3 }
  returned = [fees.DatedSale { market: "Northland", product: "radio", units: -5, month }]
  filed: List<fees.FiledYear> = fees.file_year([fee_table], catalog, returned, 2026)
  Console.print(json.encode(filed[0].filings[0].products))
}
STET

# 500 kg at 0.14, and 1,000 pieces at 0.02.
stet run > printed
diff - printed <<'TEXT'
[{"scheme":"VoltCycle","fees":90.000,"waived":0.000,"top_up":0.000,"due":90.000}]
market Northland: it has sales, but no fee table
[{"product":"radio","units":0,"uncredited_returns":5}]
TEXT

sed -n '/^```stet$/,/^```$/p' "$library/README.md" | grep -v '^```' > src/readme.stet
cp "$library/example/products.json" src/
cat > src/main.stet <<'STET'
import ./readme

const products_json: Str = embed "products.json"
const table_json: Str = embed "northland.json"

fn main() { Console.print("{readme.due_on_speakers(products_json, table_json)}") }
STET

test "$(stet run)" = 2875.880
