# Reviews

## 2027-01-08, of 1cbb3a4

No wrong figure, lost weight or panic was found. There's one bug, which is of speed.

### What was tried
- 5,000 generated sets of products, tables and sales, half with `--year`, against a model in exact
  fractions that was written for this review. They had many ties, thresholds, part-filled cartons,
  returns, waivers and exempt composites. Every line, exemption and bill agreed in the 2,906 that
  were accepted, and the model refused the rest for the same reasons.
- About 130 odd files: numbers and months in other forms, repeated, unknown and null fields, files
  cut short or joined, and names with quotes, control characters or emoji. Also pipes, links, a table
  given twice, a closed or full output, and the command's own JSON fed back to it.
- Sizes: 9 trillion units, 20,000 items, layers, tied materials or schemes, 100,000 rules, and
  nesting on both sides of the limit.
- The library from another project, with JSON round trips and packaging nested 3,000 deep.

### Bug: products that weren't sold make a year's filings take minutes
**Input.** A catalog of 50,000 products, of which 200 are sold, in 50 markets that file monthly. A
distributor that exports its whole catalog could have that. In an empty folder, with copies of
example/products.json and example/northland.json:

```python
import json

speaker = json.load(open("products.json"))["speaker"]
for size in (200, 50_000):
    json.dump({f"p{n}": speaker for n in range(size)}, open(f"catalog{size}.json", "w"))

table = json.load(open("northland.json"))
for m in range(50):
    json.dump({**table, "market": f"m{m}", "filing": "monthly"}, open(f"table{m}.json", "w"))

with open("sales.csv", "w") as sales:
    sales.write("market,product,units,month\n")
    for m in range(50):
        for p in range(200):
            for month in range(1, 13):
                sales.write(f"m{m},p{p},100,2026-{month:02}\n")
```

Then run the command with `--products catalog50000.json --sales sales.csv --year 2026 table*.json`.

**The right answer** takes about 3 s. The unsold products change nothing: catalog200.json gives the
same output, byte for byte, in 2 s, and reading the large catalog takes 0.8 s.

**What it did.** It took 135 s, and 10 s without `--year`. With 30 such markets and just one row of
sales in each, it took 93 s, or 20 s with a catalog of 10,000.

### For the owner to decide
These follow from what README.md or NOTES.md says, so they aren't counted as bugs. But each could
cost a user money, and all but the last two give no warning. Unless it says otherwise, each changes
the example's files, with 12,000 speakers in Northland, which owe 2,875.88 EUR.

1. **A built-in battery that's also listed as an item is declared twice.** With the speaker's 90 g
   pack in its `batteries` and also in the box, it owes 3,603.88. That can't be told from a spare
   battery, but it's the slip that SPEC.md is most concerned with, and README.md only warns of
   packaging that's listed twice. Listing the 12 boxes again in their carton gives 3,188.36.
2. **An exemption for packaging takes composites ahead of a later, wider rule for them.** Exempting
   `{"what": "packaging", "level": "sales"}` after the rules for paper and plastic, to mean "other
   materials", also frees the pouches: 2,743.88. The ticket asks for that, but a table that was
   written before it now owes less.
3. **An exemption that names a material misses a composite of it.** With `"kind": "wood"` in rule 1,
   the ticket's pallet of wood and steel owes 3,480.88, which is the ticket's 605 too much again.
   This is NOTES.md's first open question.
4. **A rule that's never used can be accepted.** With batteries left in their devices, a rule for
   `is_built_in: false` takes every battery, so a later exemption for `alkaline` does nothing. It's
   the same under any settings if rules for `true` and for `false` both come before it.
5. **A misspelled material falls to a wider rule.** With "Cardboard" for the box, 1,000 speakers in
   Southland owe 54,512 JPY in place of 49,592. Unused features are listed, but materials aren't.
6. **What's left out counts as nothing.** A product with no items owes 0.00, and with no `per_kg` for
   composites it owes 2,743.88.
7. **Without `--year`, months are ignored.** Rows of 12,000 in 2025-01 and in 2026-01 are declared
   together, as 5,479.76, with one minimum and one small-producer limit for both years.
8. **A table that was right before the ticket can now be refused.** That's so if it repeats an
   exemption for composites (NOTES.md's second open question). It's also so if it exempts all other
   `packaging` before its rule for composites. Deleting that "hidden" rule, as README.md offers,
   would then free every composite, where moving it up keeps the old answer.
9. **An exemption can be refused as hidden though it would still take composites.** Put
   `{"what": "packaging"}` with a category before an exemption for packaging with a `deposit`, and
   both before the rule for composites: "rule 5 is hidden by rule 4". The ticket asks for that too.
