# Packaging and battery recycling fees

Device makers often pay toward recycling what they sell, and each market counts their packaging,
batteries and electronics differently. This library, and the small command that comes with it, work
out what's owed.

You give it what your products are made of, what you sold, and each market's fee table. It gives you
a declaration for each market. That shows the weights, pieces and fees in each category, what's
exempt, what each recycling scheme is due, and the fee per unit. It also has an audit trail, which
says where each part went. Given dated sales and returns, it works out a year's monthly, quarterly or
yearly filings too.

It comes with no real rates. The two markets in example/ are made up.

## Declaring your sales

Build the command, and give it the products, the sales and a table for each market. From this folder,
these two lines declare the example's sales:

    stet build
    tmp/main --products example/products.json --sales example/sales.csv example/*land.json

The output starts like this:

    Northland: 2,970.76 EUR due

    Scheme     Category         Adjustment            kg  Pieces       Fee
    CellBack   large cells                  1,080.000000  12,000    864.00
    CellBack   small cells                     57.500000   5,000     60.00
    PackLoop   composites                     120.000000  12,000    132.00
    PackLoop   paper                  -10%    650.000000   1,000    122.85

`--explain` adds where each part went, as in example/explained.txt, and `--json` prints it all as
JSON. To declare your own sales, copy the example's files and edit them, as "The input" describes.

The command exits with 1 if the input is refused, with 2 for a wrong or repeated option or a file that
can't be read, and with 3 if the output couldn't be written. A closed pipe ends it by SIGPIPE.

## Filing a year

Add `--year` to get each market's filings for a calendar year, and then its declaration for the whole
year. A table's `filing` says how often its market files. This command uses a copy of Northland's
table in which that's `quarterly`, and prints example/filed.txt:

    tmp/main --products example/products.json --sales example/returns.csv --year 2026 \
      example/northland-quarterly.json example/southland.json

**Each run works the whole year out afresh,** and keeps no record of what you sent. So a late row, or
a changed table or product, changes filings that were already sent, and you need to amend those. For
the same reason, a rate can't start in mid-year.

Periods are named like 2026-03, 2026-Q1 and 2026, and each gets a filing, even without sales.

- **Units to date** are the sum of a product's rows in a market, from January to the period's end.
  Returns are negative units. A negative sum counts as 0, and its size is shown as uncredited
  returns, which later sales use up. Those left in December don't carry into the next year, so enter
  that balance as a January return.
- **The year to date** is an ordinary declaration of those units, but with no top-up to a minimum
  before the last period. If any period's is refused, so is the whole run.
- **A filing** is the year to date less the previous period's, so its figures may be negative, and
  it's the year to date that's rounded. Uncredited returns are the balance at the period's end. Rows
  whose figures are all 0 are left out.

Each period takes about as long as a plain run of its market. With or without `--year`, a product
that wasn't sold costs only the time to read it, however many markets and periods there are.

`--explain` applies to the year's declaration alone. In JSON, each market has `market`, `filings` and
`declaration`. A filing has `period`, `lines`, `exemptions`, `bills`, `total` and `products`, whose
rows have `product`, `units` and `uncredited_returns`.

## The library

Add it to your Stet project with `stet add DIR recycling/fees`, where DIR is this folder.
`fees.declare_all` takes plain values, and returns the declarations or fails with a `Refusal`.
`fees.file_year` does the same for a year's filings, from `DatedSale`s and the year.
fees.stet lists their types. Build the values in code, or decode them:

```stet
import json
import recycling/fees { Catalog, FeeTable, Money, Sale }

pub fn due_on_speakers(products_json: Str, table_json: Str) -> Money {
  catalog = json.decode_strict<Catalog>(products_json)
  fee_table = json.decode_strict<FeeTable>(table_json)
  sale = Sale { market: "Northland", product: "speaker", units: 12_000 }
  fees.declare_all([fee_table], catalog, [sale])[0].total
}
```

## What's proved, and what's tested

Stet's compiler proves the rules below for every input, and the rest is tested on examples and on
generated input. In short, it's proved that every gram that you list is declared exactly once, that
each fee is what the table asks, and that a year's filings add up to its declaration. Reading your
files and printing the results are only tested.

The proofs take your products and tables as you wrote them. A part that's listed twice, such as a
built-in battery that's also an item under another name, is declared twice.

### Proved of a declaration

These hold of `fees.declare_all`, which the command calls. An entry is one row of the audit trail.
- **Weight.** Each sale is in exactly one market's declaration. That declaration's lines and
  exemptions weigh exactly what the units sold weigh, plus their share of the cartons. That share is
  rounded to the nearest milligram for each product's layer of cartons.
- **Parts.** The audit trail covers every part of each product that was sold, however it's nested,
  and nothing else. Each is judged by its own weight, features and level, and by the market's name
  for its material, chemistry or kind. No table is accepted with a rule that asks for a name that
  `counts_as` has renamed away.
- **Batteries.** A device and its built-in batteries together weigh just what the device does. The
  batteries are either all taken out or all left in, as that market's table says. No product is
  declared that has a loose battery with the name and chemistry of a built-in one. A refusal for
  that gives the path of the first, in a product that was sold in that market.
- **Bonded material.** Packaging is counted as "Packaging of several materials" describes, by that
  market's names and settings. So bonded packaging is counted all as one material only if that is its
  main ingredient and meets the threshold. Packaging that's split is still one piece, before each
  entry's pieces are rounded. A composite's rate is up to the table: nothing stops a rule for
  composites from giving the same category as their main material. No table is accepted whose
  threshold is above 0 and no more than 1.
- **Cartons.** Each entry is less than a milligram from its exact share for all the units sold,
  however they're split into rows. Its pieces are its exact share, rounded to six places.
- **Goods.** Every device and battery that's declared comes from the units sold, and never from a
  shipping layer. A refusal for one in a shipping layer gives the path of the first, in a product
  that was sold in that market.
- **Rules.** Each entry goes where the first rule that matches sends it. A composite matches only a
  rule for composites, or an exemption for packaging that names no material. Anything else matches
  only a rule for its own `what`. An entry's adjustment is what its category gives for its own
  features.
- **Hidden rules.** A table is accepted only if no rule is hidden by one earlier rule, which takes all
  that it could match. A refusal for that names the first hidden rule, and the first that hides it.
  This compares two rules at a time and ignores the table's settings, so a table that's accepted can
  still have a rule that's never used. "Hidden rules", below, has the fine points.
- **Lines and exemptions.** Each entry is in exactly one line, or under its own reason for
  exemption, and each of those is the sum of its entries.
- **Fees.** A line's fee is what the table's rates and the line's adjustment come to, to the nearest
  coin, and is never negative. A product's fee per unit is what its entries cost, divided by its
  units, to six places. That's before any minimum or waiver, so it isn't a share of what's due.
- **Bills.** Each scheme that has a line is billed once, for its fees or its minimum, whichever is
  more. If its lines are within its small-producer limit, and only then, its fees are waived and
  there's no minimum. The total is the sum of the bills. All are whole coins of the table's currency.
- **Refusals.** Unless a refusal says that something is too large, the input really has the fault
  that it names. An exemption for packaging counts as hidden even if it would still take composites.
- **Finishing.** The call ends, and never panics, short of running out of stack or memory. The
  command refuses JSON that's nested too deeply, but nothing limits the depth of items that you
  build in code.

### Proved of a year's filings

These hold of `fees.file_year`, which the command calls for `--year`.
- **Rows.** A run is accepted only if each row of sales is in the year, is for a known product, and
  is in a market that has exactly one table.
- **Filings.** Each period has a filing. The filings up to any period add up, in every figure, to a
  declaration of the units to date. What's said above of a declaration holds of that one too, except
  that it has no top-ups before the last period. Uncredited returns are the balance at the period's
  end.
- **The year.** A market's filings add up exactly to its year's declaration, in every weight, piece
  count and amount. If a plain run is accepted that has one row for each product with final units to
  date, in the products' order, it gives that same declaration, however often you file.
- **Later rows.** If two accepted runs have the same rows up to a period's end, in the same order,
  every figure in its filing is the same. A later row can still get the whole run refused.
- **Credits.** Up to any period, no line's weight, pieces or fee adds up to less than 0, and nor does
  any exemption or any figure of a bill. So no scheme credits more than was declared or billed there.
- **Hidden rules, refusals and finishing** are as above, where the fault may be in any period's year
  to date.

### Only tested

The proofs start from values and end at values, and they don't say how long a call takes. So these
things are only tested.
- Input that fits isn't refused as too large. The claims alone would let any input be refused so.
  Examples try the limits of weight, pieces and money, and a slow model tries ordinary sizes.
- A table is refused if a rule asks for something built in that isn't a battery.
- Input that has several faults is refused for them in a fixed order.
- The right entry gets the milligram that rounding a carton leaves over, and a declaration's rows are
  in order. The model checks these, along with every figure, on generated products, tables and sales
  in two markets.
- A filing has each row once, in order, and leaves out those that are all 0. A plain run accepts a
  filed year's final units. The model checks these too, along with every figure of monthly, quarterly
  and yearly filings.
- Unsold products don't slow a run. A script times catalogs of 50,000 and 100,000.
- Every row of a sales file is counted, or the file is refused. Generated files try quotes and line
  breaks in the columns that are ignored.
- Examples check the list of features that a table doesn't use, the names and lengths of periods,
  reading the files, and printing the declarations, filings and refusals. Printing money is also tried
  on generated amounts.

The ranges of weights, counts and rates, and that a device outweighs its batteries, are checked at
run time. A file that breaks one is refused, and code that builds such a value panics.

## The input

### Sales

Sales are a CSV file with the columns `market`, `product` and `units`. Other columns are ignored,
but no two may have the same name. With `--year`, each row also needs a `month` in that year, written
like 2026-03, and its units may be negative. Rows can come in any order.

A row is one line. A file is refused if any cell holds a line break, even in a column that's ignored
or in the header, and the refusal gives the line where the first such cell begins. A quoted cell may
still hold commas and doubled quotes.

### Products

Products are a JSON object, by name, as in example/products.json. Each has `items`, which make
up one unit as it's sold. An item has a `type` and a `name`, and may have a `count` and a list of
`features`, which are labels for tables to react to. Weights are in grams, to three places.

| `type` | Its other fields |
|-|-|
| `packaging` | `materials`, with the grams of each. It may have `contents`, which are more items, and `is_separable`, if the materials come apart by hand |
| `device` | `kind`, and `grams` **including** its built-in `batteries`, which are listed like the next row, with no `type` |
| `battery` | `chemistry` and `grams` |
| `other` | `kind` and `grams`, as for a manual |

A built-in battery is listed in its device alone. A product is refused if a `battery` item, at any
depth, has the same `name` and `chemistry`, as you wrote them, as a built-in battery of any of its
devices. That holds in each market where any units of it were sold, whatever the table does with
batteries. The refusal gives the path of the first such item. A real spare needs a name of its own.
A copy under another name can't be told from a spare, and is still declared twice. Two built-in
batteries may be alike, and so may two loose ones.

A product's `shipping` lists its cartons and pallets, innermost first. Each `holds` so many of the
layer before it, is made of `items`, and has a `level`, which is `transport` unless you say
`grouped` or `sales`. The unit's own items are at the `sales` level, and aren't listed again as a
carton's `contents`.

Shipping layers hold only `packaging` and `other` items. A product with a `device` or a `battery` in
one, at any depth or level, is refused in each market where any units of it were sold, even if the
table would exempt that item. The refusal gives the path of the first. A device that really travels
with a pallet, such as a data logger, is declared as a product of its own. Packaging that's listed
twice can't be detected, and is declared twice.

### Fee tables

A fee table is a JSON file for one market, as in example/northland.json.

| Field | Meaning |
|-|-|
| `market`, `currency` | Their names. `currency_decimals` is from 0 to 3, and 2 if it's left out |
| `filing` | `monthly`, `quarterly` or, if it's left out, `yearly`. It only matters with `--year` |
| `counts_as` | Optional: the market's names for your materials, chemistries and kinds. Materials that get one name count as one material |
| `bonded` | `otherwise`, and optionally `threshold_percent` and `splits_separable`: see below |
| `built_in_batteries` | `as_batteries` takes them out of the device's weight, and `with_device` leaves them in it |
| `schemes` | Who is paid, each with an optional `minimum` and `free_up_to_kg` |
| `categories` | Each has a `scheme`, and may have `per_kg`, `per_piece` and `adjustments`, which are percentages by feature |
| `rules` | Each has a `when`, and a `then` that gives a `category` or an `exempt` reason. The first that matches decides |

A `when` has a `what`: `packaging`, `composite`, `battery`, `device` or `other`. It may also ask for
a `kind` (the material, a composite's main material, the chemistry or the kind), a `level`, a
`feature`, `is_built_in` and `up_to_grams`. Whatever no rule matches is refused. A condition that's
`null` counts as left out, so its rule takes more: `"feature": null` matches a part with any features
or none.

Rules see every `kind` under the market's name, as does the audit trail, and only a battery is ever
built in. So a table is refused if a rule of any sort asks for `pet` when `counts_as` leaves nothing
with that name, or for a built-in device.

A line's fee is (kg × `per_kg` + pieces × `per_piece`) × (100% + its adjustments).

A bill's due is its fees, less what's `waived`, plus its top-up to the scheme's minimum.
`free_up_to_kg` is a small-producer limit, of 0 or more, to six places. While the scheme's lines
together weigh no more than that, all its fees are waived and no minimum applies. Exempt weight
doesn't count. Above the limit, everything is owed, from the first kilogram.

### Packaging of several materials

Packaging that has several materials is counted in the first of these ways that applies:
1. It's counted separately if it `is_separable`, unless the table sets `splits_separable` to false.
2. It's counted all as its main material if that is at least `threshold_percent` of its weight.
3. It's counted as the table's `otherwise` says, which is `composite` or `separately`.

`threshold_percent` is from 0 to 100, so 95% is written 95. A table is refused if it's above 0 and no
more than 1, even if its market has no sales.

What's counted separately is still one piece. In the first way, that goes with the heaviest material.
In the third, the materials share it by weight, so a cup that's 90% paper is 0.9 of a paper piece.

Two sorts of rule can take a composite, and the first that matches decides:
- One is a rule for `composite`, which takes nothing else.
- The other is a rule for `packaging` that gives an `exempt` reason and asks for no `kind`. It judges
  the composite as one piece, by its own level, its own features and its whole weight. The audit trail
  still shows a composite.

So a market that charges for composites all the same puts its rule for them before the exemption. A
rule for `packaging` that gives a `category` never takes a composite. Nor does an exemption for one
material, such as wood, since a composite's main material hasn't met the threshold. To exempt a
composite that's mostly wood, write a rule for `composite` with that `kind`.

### Hidden rules

A table is refused if one earlier rule hides a later one, even if its market has no sales. That's
when both have the same `what`, and each other condition of the earlier rule is also in the later
one: with the same value, or for `up_to_grams` with the same limit or a lower one. On anything but a
battery, `is_built_in: false` counts as left out, and so does `level: sales` on a device or a battery.
An exemption for `packaging` that asks for no `kind` hides a later rule for `composite` in the same
way, so don't repeat it for composites. Apart from that, where the rules send things makes no
difference: a hidden exemption for `packaging` is refused even if it would still take composites.
The refusal names the first hidden rule and the first that hides it, counting from 1, as in "rule 6
is hidden by rule 5". Put the narrower rule first, or delete it. Each rule is compared with all
those before it, so 10,000 rules take about 0.1 s, and 100,000 about 20 s.

That doesn't catch every unused rule. These are accepted, with no warning:
- A rule that only several earlier ones hide between them.
- A rule that the table's settings leave idle, such as one for composites where none are counted.
- A rule for devices or batteries at the `grouped` or `transport` level, where there are none.
