# Packaging and battery recycling fees

A library, with a small command, that works out the recycling fees owed on devices in each market.
You give it what your products are made of, what you sold, and each market's fee table. It gives
you a declaration for each market: weights, pieces and fees by category, what's exempt, what each
scheme is due, the fee per unit, and an audit trail.

It comes with no real rates. The two markets in example/ are made up.

## The command

    stet build
    tmp/main --products example/products.json --sales example/sales.csv example/*land.json

That starts with:

    Northland: 2,970.76 EUR due

    Scheme     Category         Adjustment            kg  Pieces       Fee
    CellBack   large cells                  1,080.000000  12,000    864.00
    CellBack   small cells                     57.500000   5,000     60.00
    PackLoop   composites                     120.000000  12,000    132.00
    PackLoop   paper                  -10%    650.000000   1,000    122.85

`--explain` adds where each part went, as in example/explained.txt, and `--json` prints it all as
JSON. It exits with 1 if the input is refused, with 2 for a wrong option or a file that can't be
read, and with 3 if the output couldn't be written.

## The library

`fees.declare_all` in src/fees.stet takes plain values, and returns the declarations or fails with a
`Refusal`. Build the values in code, or decode them, as this module in src/ would:

```stet
import json
import ./declaration { Catalog, Sale }
import ./fees
import ./tables { FeeTable, Money }

pub fn due_on_speakers(products_json: Str, table_json: Str) -> Money {
  catalog = json.decode_strict<Catalog>(products_json)
  fee_table = json.decode_strict<FeeTable>(table_json)
  sale = Sale { market: "Northland", product: "speaker", units: 12_000 }
  fees.declare_all([fee_table], catalog, [sale])[0].total
}
```

## The input

**Sales** are a CSV file with the columns `market`, `product` and `units`. Other columns are ignored.

**Products** are a JSON object, by name, as in example/products.json. Each has `items`, which make
up one unit as it's sold. An item has a `type` and a `name`, and may have a `count` and a list of
`features`, which are labels for tables to react to. Weights are in grams, to three places.

| `type` | Its other fields |
|-|-|
| `packaging` | `materials`, with the grams of each. It may have `contents`, which are more items, and `is_separable`, if the materials come apart by hand |
| `device` | `kind`, and `grams` **including** its built-in `batteries`, which are listed like the next row, with no `type` |
| `battery` | `chemistry` and `grams` |
| `other` | `kind` and `grams`, as for a manual |

A product's `shipping` lists its cartons and pallets, innermost first. Each `holds` so many of the
layer before it, is made of `items`, and has a `level`, which is `transport` unless you say
`grouped` or `sales`. The unit's own items are at the `sales` level.

**A fee table** is a JSON file for one market, as in example/northland.json.

| Field | Meaning |
|-|-|
| `market`, `currency` | Their names. `currency_decimals` is from 0 to 3, and 2 if it's left out |
| `counts_as` | Optional: the market's names for your materials. Those that get one name count as one material |
| `bonded` | `otherwise`, and optionally `threshold_percent` and `splits_separable`: see below |
| `built_in_batteries` | `as_batteries` takes them out of the device's weight, and `with_device` leaves them in it |
| `schemes` | Who is paid, each with an optional `minimum` |
| `categories` | Each has a `scheme`, and may have `per_kg`, `per_piece` and `adjustments`, which are percentages by feature |
| `rules` | Each has a `when`, and a `then` that gives a `category` or an `exempt` reason. The first that matches decides |

A `when` has a `what`: `packaging`, `composite`, `battery`, `device` or `other`. It may also ask for
a `kind` (the material, a composite's main material, the chemistry or the kind), a `level`, a
`feature`, `is_built_in` and `up_to_grams`. Whatever no rule matches is refused.

Packaging that has several materials is counted in the first of these ways that applies:
1. Separately, if it `is_separable`, unless the table sets `splits_separable` to false.
2. All as its main material, if that is at least `threshold_percent` of its weight.
3. As the table's `otherwise` says, which is `composite` or `separately`.

A line's fee is (kg × `per_kg` + pieces × `per_piece`) × (100% + its adjustments).

## What's proved, and what's tested

These are proved for every input that the library accepts:
- Each sale is in exactly one market's declaration. Its lines and exemptions weigh exactly what the
  units sold weigh, with their share of each layer of cartons to the nearest milligram.
- A device and its built-in batteries are divided into portions that weigh just what the device
  does. The batteries are either all taken out or all left in, as the table says.
- When packaging is divided, a material takes more than its own weight only if it's the main
  ingredient and meets the threshold. A composite is only ever sorted by a rule for composites.
- Each portion's share of a carton is less than a milligram from its exact share.
- Each line is the sum of its entries in the audit trail. Its fee is what the table's rates and the
  line's adjustment come to, to the nearest coin, and is never negative.
- Each scheme that has a line is billed once, for its fees or its minimum, whichever is more. The
  total is the sum of the bills.

These are only tested, by examples and against a slow model on generated products and tables: that
good input is accepted, that the first rule whose conditions hold is the one used, that each part is
judged by its own features and level and by its market's settings, and the counts of pieces. The
fee per unit, reading the files and printing the declarations are tested by examples alone.

Weights, counts and rates are checked for their range as they're read, and a result that's too large
to hold is refused.
