# Notes

## Open questions about the spec
None.

## Rules that must always hold
1. Every gram that I ship to a market is in exactly one fee category, or is listed once as exempt,
   under its rule's reason. What's exempt adds nothing to any line or bill. What the table doesn't
   cover is refused, and never dropped. In a year's filings, that's net of returns.
2. A built-in battery is never counted twice. No product is declared with the same named battery both
   built in and loose.
3. Bonded material takes its main ingredient's rate only when that ingredient meets the market's
   threshold. An exemption for that ingredient counts as its rate.
4. My units carry their share of a shipping carton, no more and no less, however my sales are split
   into rows. In a year's filings, this holds of the year to date.
5. A fee is exactly what the declared weight, pieces, rates and adjustment come to, rounded once,
   and a discount never makes it negative. In a year's filings, this holds of the year to date.
6. I pay each scheme its fees or its minimum, whichever is more, and never both. But I pay it nothing
   while its lines weigh no more than its `free_up_to_kg`, and no top-up before a year's last period.
7. The devices and batteries that I declare come only from the units that I sold, never from their
   cartons.
8. No table is accepted in which one rule takes everything that a later rule could match.
9. A table is refused for a hidden rule or a fractional threshold, or a product for goods in a
   shipping layer or a repeated battery, only if it really has that slip.
10. A market's filings add up exactly to its year's declaration, in every weight, piece count and
    amount. That declaration is what a plain run on the year's final units to date gives, however
    often I file.
11. Sales and returns dated after a period never change its filing.
12. Up to any period, I'm never credited more weight or money by a scheme than I've declared or been
    billed there that year.
13. A composite is taken whole, and only by a rule for `composite`, or by an exemption for `packaging`
    that names no material. Anything else is taken only by a rule for its own `what`.
14. Rules judge everything by the market's name for it.
15. Every row of my sales file is counted, or the file is refused.

## Other rules that a user would notice
Runs and refusals
- Without `--year`, one run is one reporting period, so a minimum or a small-producer limit applies
  once to all the sales that are given.
- A market with no sales gets a declaration for 0. A product with no units there needs no rule, and
  isn't refused for a slip in its parts. With `--year`, only the units at the end of each period
  count for that, so filing more often can bring a refusal to light.
- A product with no items owes nothing, and is still listed with its units. Products are listed in
  the catalog's order.
- A sale or a return of an unknown product, or in a market that has no table, is refused, as are two
  tables for one market. If any market is refused, none is printed.
- Only the first fault is reported. In one market, the table's come before an unknown product, and
  that comes before a slip in a product. In one product, goods in shipping come before a repeated
  battery, so a battery in a shipping layer is refused as goods even if it repeats a built-in one.
- Input is too large if any weight passes about 9 billion tonnes, any pieces or fee per unit 9
  trillion, any other money 9 quadrillion, or any count 2^63. That includes what one whole carton
  weighs and holds, however small a share of it was sold.

Files and names
- A file that isn't UTF-8 is refused, as is a JSON field that's unknown or repeated. In a cell of the
  sales file, a CR by itself is a line break.
- Any four digits are a year, and it keeps its leading zeros, as in 0026-Q1.
- Names are compared exactly, so "PET" isn't "pet".
- `counts_as` is applied once: if "rpet" counts as "pet" and "pet" as "plastic", rpet is "pet". It has
  one set of names, so a material and a device's kind that are spelled alike are both renamed.

Sorting parts
- If the two heaviest materials tie, there's no main ingredient, however low the threshold is. If
  they come apart by hand, the first by name has the piece.
- `up_to_grams` includes its limit, and is compared with what one piece is declared at: a device
  without the batteries that were taken out, or one material of packaging that's counted separately.
- Features aren't inherited from the packaging or the device around an item. One that the table
  never mentions changes nothing, and is listed in the declaration.
- A battery that's left in its device has no piece, rule or adjustment of its own, and its features
  aren't listed.

Amounts
- There's a line for each category and adjustment. Each is rounded by itself, with half a coin going
  up. Adjustments together take off at most 100%.
- A minimum has to be a whole number of coins. It's owed if the scheme has any line, even if its
  lines come to 0 after adjustments, and not otherwise.
- A `free_up_to_kg` of 0 differs from none: it waives a scheme whose lines round to 0 mg.
- A carton holds one product only, and a part-filled one is declared pro rata: 10 units from a carton
  of 24 carry 10/24 of it.
- When a layer of cartons is rounded, half a milligram goes up. What's left over from one entry is
  carried to the next, so two equal parts can differ by a milligram. Nothing is carried between their
  pieces, so three thirds come to 0.999999.
