# Reviews

## 2027-01-08, of 1cbb3a4

No wrong figure, lost weight or panic was found. There's one bug, which is of speed.

### What was tried
- 5,000 generated sets of products, tables and sales, half with `--year`, against a model in exact
  fractions that was written for this review. They had many ties, thresholds, part-filled cartons,
  returns, waivers and exempt composites. Every line, exemption and bill agreed in the 2,906 that
  were accepted, and the model refused the rest for the same reasons.
- About 130 odd files: numbers and months in other forms, repeated, unknown and null fields, files
  cut short or joined, and names with quotes, control characters or emoji. Also pipes, links, a table
  given twice, a closed or full output, and the command's own JSON fed back to it.
- Sizes: 9 trillion units, 20,000 items, layers, tied materials or schemes, 100,000 rules, and
  nesting on both sides of the limit.
- The library from another project, with JSON round trips and packaging nested 3,000 deep.

### Bug: products that weren't sold make a year's filings take minutes
**Input.** A catalog of 50,000 products, of which 200 are sold, in 50 markets that file monthly. A
distributor that exports its whole catalog could have that. In an empty folder, with copies of
example/products.json and example/northland.json:

```python
import json

speaker = json.load(open("products.json"))["speaker"]
for size in (200, 50_000):
    json.dump({f"p{n}": speaker for n in range(size)}, open(f"catalog{size}.json", "w"))

table = json.load(open("northland.json"))
for m in range(50):
    json.dump({**table, "market": f"m{m}", "filing": "monthly"}, open(f"table{m}.json", "w"))

with open("sales.csv", "w") as sales:
    sales.write("market,product,units,month\n")
    for m in range(50):
        for p in range(200):
            for month in range(1, 13):
                sales.write(f"m{m},p{p},100,2026-{month:02}\n")
```

Then run the command with `--products catalog50000.json --sales sales.csv --year 2026 table*.json`.

**The right answer** takes about 3 s. The unsold products change nothing: catalog200.json gives the
same output, byte for byte, in 2 s, and reading the large catalog takes 0.8 s.

**What it did.** It took 135 s, and 10 s without `--year`. With 30 such markets and just one row of
sales in each, it took 93 s, or 20 s with a catalog of 10,000.

### For the owner to decide
These follow from what README.md or NOTES.md says, so they aren't counted as bugs. But each could
cost a user money, and all but the last two give no warning. Unless it says otherwise, each changes
the example's files, with 12,000 speakers in Northland, which owe 2,875.88 EUR.

1. **A built-in battery that's also listed as an item is declared twice.** With the speaker's 90 g
   pack in its `batteries` and also in the box, it owes 3,603.88. That can't be told from a spare
   battery, but it's the slip that SPEC.md is most concerned with, and README.md only warns of
   packaging that's listed twice. Listing the 12 boxes again in their carton gives 3,188.36.
2. **An exemption for packaging takes composites ahead of a later, wider rule for them.** Exempting
   `{"what": "packaging", "level": "sales"}` after the rules for paper and plastic, to mean "other
   materials", also frees the pouches: 2,743.88. The ticket asks for that, but a table that was
   written before it now owes less.
3. **An exemption that names a material misses a composite of it.** With `"kind": "wood"` in rule 1,
   the ticket's pallet of wood and steel owes 3,480.88, which is the ticket's 605 too much again.
   This is NOTES.md's first open question.
4. **A rule that's never used can be accepted.** With batteries left in their devices, a rule for
   `is_built_in: false` takes every battery, so a later exemption for `alkaline` does nothing. It's
   the same under any settings if rules for `true` and for `false` both come before it.
5. **A misspelled material falls to a wider rule.** With "Cardboard" for the box, 1,000 speakers in
   Southland owe 54,512 JPY in place of 49,592. Unused features are listed, but materials aren't.
6. **What's left out counts as nothing.** A product with no items owes 0.00, and with no `per_kg` for
   composites it owes 2,743.88.
7. **Without `--year`, months are ignored.** Rows of 12,000 in 2025-01 and in 2026-01 are declared
   together, as 5,479.76, with one minimum and one small-producer limit for both years.
8. **A table that was right before the ticket can now be refused.** That's so if it repeats an
   exemption for composites (NOTES.md's second open question). It's also so if it exempts all other
   `packaging` before its rule for composites. Deleting that "hidden" rule, as README.md offers,
   would then free every composite, where moving it up keeps the old answer.
9. **An exemption can be refused as hidden though it would still take composites.** Put
   `{"what": "packaging"}` with a category before an exemption for packaging with a `deposit`, and
   both before the rule for composites: "rule 5 is hidden by rule 4". The ticket asks for that too.

## 2027-01-08, second review, of a9ddf69

No new bug was found. The code hasn't changed since the review above, so its bug is still open.

### What was tried
- The text report against the JSON, on 2,000 generated runs, half with `--year`. All 54,043 rows
  agreed, with credits, waivers, the audit trail and 0 to 3 decimals, and the unused features were
  right. Splitting and shuffling the sales rows, and shuffling the fields inside each product and
  table, changed no byte of the JSON.
- About 100 more odd files and options, mostly what spreadsheets and scripts write: 12.000, 1.2E+04,
  (5), semicolons, UTF-16, no header, and numbers as strings. Also the years 0000 and 9999, and a
  sales file that was replaced again and again during 200 runs.
- Other sizes: 5 million rows in 250 markets, 1,000 markets, 10,000 products against 5,000 rules and
  categories filed monthly, and 2.5 GB of JSON output. None took over 20 s. The last needed 6.5 GB of
  memory, for 12,000 products sold in each of 50 markets.
- Filing through a year as a user would, with files that change between one quarter and the next.
- README.md's library example as it's written, refusals matched by a caller, and 100,000 calls.

### For the owner to decide
These follow from README.md or NOTES.md, or are left open by them, so they aren't counted as bugs.
None gives a warning. Unless it says otherwise, each changes the example's files, with 12,000
speakers in Northland, which owe 2,875.88 EUR.

1. **A late row goes into a period that was already filed.** File `quarterly`, with those sales in
   2026-01, and pay Q1's 2,739.88. In July, add 6,000 in 2026-05 and a late 3,000 in 2026-03. Q2 owes
   1,369.94, Q1 is now 3,424.85, and the year 4,794.79. Someone who sends in only the newest filing
   never pays the 684.97. A changed table or product rewrites earlier filings too, so a rate can't
   start in April. README.md doesn't say that earlier filings may need amending.
2. **A surcharge on a battery that's left in its device is lost.** Use
   `with_device`, and give small equipment `{"glued_in": 20}`. With that feature on the pack it owes
   2,027.08, and with it on the speaker 2,256.52.
3. **`counts_as` does nothing for a battery's chemistry.** Add `"lithium_ion": "lithium"`, and put a
   rule for `lithium` batteries at 2.00 per kg before the other rules for batteries. The table is
   accepted and owes 2,875.88, where a pack that's written as `lithium` owes 4,035.88.
4. **The lighter part of separable packaging pays no piece rate.** Give plastic a `per_piece` of 0.05,
   and sell only 100,000 remotes. They owe 6,195.00, or 11,195.00 if the blister's card and its
   plastic are listed as two items.
5. **An exemption for light packaging frees the thin layers of heavy packaging.** Put one with
   `"up_to_grams": 5` first in Southland. It takes the 4 g lining of the 124 g box and 2 g of the 10 g
   pouch, so 1,000 speakers owe 49,214 JPY in place of 49,592. A composite would be weighed whole.
6. **Rounding cartons can tip a small producer over the limit.** Give PackLoop a `free_up_to_kg` of
   619.75, and sell 998, 1,001 and 1,001 of three copies of the speaker. That's exactly the limit, but
   the lines come to 619.750001 kg, and 219.97 is owed. With 1,000 of each it's waived.
7. **Some slips in a file read as valid input.**
   - A `threshold_percent` of 0.95, meant as 95%, gives the pouches paper's rate: 2,769.08.
   - `"feature": null` in rule 1 exempts all transport packaging: 2,748.28.
   - A sales file that's cut inside its last number, at `Northland,speaker,120`, owes 1,084.96.
   - Ditto marks in an ignored column swallow rows. With 7,000, 3,000 and 2,000 speakers, and a lone
     `"` as the note of the last two, the last is read as part of a note: 2,563.24.
