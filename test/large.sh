#!/bin/sh
# Declares a large maker's year with the built program: 2,000 products, 50 markets and a million
# rows of sales, with and without --year. Then it tries packaging that's nested absurdly deep.
set -eu
example="$(dirname "$0")/../example"

python3 - "$example" <<'PYTHON'
import json, sys

speaker = json.load(open(sys.argv[1] + "/products.json"))["speaker"]
json.dump({f"p{n}": speaker for n in range(2000)}, open("products.json", "w"))

table = json.load(open(sys.argv[1] + "/northland.json"))
for n in range(50):
    filing = "monthly" if n < 5 else "yearly"
    json.dump({**table, "market": f"m{n}", "filing": filing}, open(f"table{n}.json", "w"))

with open("sales.csv", "w") as sales:
    sales.write("market,product,units,month\n")
    for row in range(1_000_000):
        sales.write(f"m{row % 50},p{row // 50 % 2000},1200,2026-{row // 100_000 + 1:02}\n")

wrap = '{"type": "packaging", "name": "bag", "materials": {"pe": 1}, "contents": ['
open("deep.json", "w").write('{"p0": {"items": [' + wrap * 100_000 + "]}" * 100_000 + "]}}")
PYTHON

# 12,000 speakers owe 2,739.88, and each market sells that many of each product.
"$PROGRAM" --products products.json --sales sales.csv table*.json > out
test "$(grep -cF ': 5,479,760.00 EUR due' out)" = 50

# A tenth of those are sold in each month up to October, and five markets file monthly.
"$PROGRAM" --products products.json --sales sales.csv --year 2026 table*.json > out
test "$(grep -cF ': 547,976.00 EUR due' out)" = 50
test "$(grep -cF ': 0.00 EUR due' out)" = 10
test "$(grep -cF ', all of 2026: 5,479,760.00 EUR due' out)" = 50

code=0
"$PROGRAM" --products deep.json --sales sales.csv table0.json 2> err || code=$?
test "$code" = 1
grep -qF 'is nested too deeply' err
