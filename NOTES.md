# Notes

## Open questions about the spec
None.

## Rules that must always hold
1. Every gram that I ship to a market is in exactly one fee category, or is listed as exempt. What
   the table doesn't cover is refused, and never dropped. In a year's filings, that's net of returns.
2. A built-in battery is never counted twice. No product is declared with the same named battery both
   built in and loose.
3. Bonded material takes its main ingredient's rate only when that ingredient meets the market's
   threshold. An exemption for that ingredient counts as its rate.
4. My units carry their share of a shipping carton, no more and no less, however my sales are split
   into rows. In a year's filings, this holds of the year to date.
5. A fee is exactly what the declared weight, pieces, rates and adjustment come to, rounded once,
   and a discount never makes it negative. In a year's filings, this holds of the year to date.
6. I pay each scheme its fees or its minimum, whichever is more, and never both. But I pay it nothing
   while its lines weigh no more than its `free_up_to_kg`, and no top-up before a year's last period.
7. The devices and batteries that I declare come only from the units that I sold, never from their
   cartons.
8. No table is accepted in which one rule takes everything that a later rule could match.
9. A table is refused for a hidden rule or a fractional threshold, or a product for goods in a
   shipping layer or a repeated battery, only if it really has that slip.
10. A market's filings add up exactly to its year's declaration, in every weight, piece count and
    amount. That declaration is what a plain run on the year's final units to date gives, however
    often I file.
11. Sales and returns dated after a period never change its filing.
12. Up to any period, I'm never credited more weight or money by a scheme than I've declared or been
    billed there that year.
13. An exempt composite is listed once, with its whole weight, under its rule's reason. It adds
    nothing to any line or bill.
14. A composite is taken only by a rule for `composite`, or by an exemption for `packaging` that names
    no material. Anything else is taken only by a rule for its own `what`.
15. Rules judge everything by the market's name for it.
16. Every row of my sales file is counted, or the file is refused.

## Other rules that a user would notice
- Without `--year`, one run is one reporting period, so a minimum or a small-producer limit applies
  once to all the sales that are given, and units can't be negative.
- With `--year`, only the units at the end of each period are declared. A product that's sold and
  all returned within one period needs no rule, and isn't refused for a slip in its parts, so filing
  more often can bring a refusal to light.
- Returns that are still uncredited in December don't carry into the next year. To carry a balance
  over, enter it as a January return.
- Any four digits are a year, and it keeps its leading zeros, as in 0026-Q1.
- A sale or a return of an unknown product, or in a market that has no table, is refused, as are two
  tables for one market. If any market is refused, none is printed.
- In a cell of the sales file, a CR by itself is a line break too.
- A market with no sales gets a declaration for 0. A product with no units sold there needs no rule.
- Names are compared exactly, so "PET" isn't "pet". A JSON field that's unknown or repeated is refused.
- `counts_as` is applied once. If "rpet" counts as "pet" and "pet" as "plastic", rpet is "pet".
- `counts_as` has one set of names, so a material and a device's kind that are spelled alike are
  both renamed.
- A product with no items is accepted.
- Nesting that's built in code has no limit.
- A device has to weigh more than its built-in batteries.
- A battery in a shipping layer is refused as goods, even if it repeats a built-in one.
- Only a loose battery can be a repeat. Two built-in ones may be alike, and so may two loose ones.
- A share that equals the threshold meets it. If the two heaviest materials tie, there's no main
  ingredient, however low the threshold is.
- Bonded materials that are counted separately share their piece by weight.
- If the heaviest materials of packaging that comes apart by hand tie, the first by name has the
  piece.
- `up_to_grams` includes its limit, and is compared with what one piece is declared at: a device
  without the batteries that were taken out, or one material of packaging that's counted separately.
- A rule with `up_to_grams`, however high, never hides one that has no limit.
- A rule for goods at the `sales` level hides all that it would with no level, which includes a later
  rule for those goods at another level.
- An exemption for one material, such as `kind: wood`, takes no composite, even one that's mostly
  wood. To exempt that, write a rule for `composite` with that `kind`.
- An exemption for `packaging` that can take composites can hide a later rule for `composite`, even
  one that only repeats it. One that's itself hidden by a rule for `packaging` is refused, even if it
  would still take composites.
- A battery that's left in its device has no piece, rule or adjustment of its own.
- Features aren't inherited from the packaging or the device around an item.
- Adjustments add up and don't compound. Together they take off at most 100%.
- A feature that the table never mentions changes nothing. It's listed in the declaration, unless
  it's only on a battery that's left in its device.
- There's a line for each category and adjustment. Each is rounded by itself, with half a coin going
  up. Each entry's pieces are rounded to six places, so three thirds come to 0.999999.
- A minimum applies after adjustments, even if the scheme's lines come to 0. It has to be a whole
  number of coins.
- No minimum is owed when nothing is declared to the scheme.
- A `free_up_to_kg` of 0 differs from none: it waives a scheme whose lines round to 0 mg.
- A part-filled carton is declared pro rata: 10 units from a carton of 24 carry 10/24 of it. A carton
  holds one product only.
- A layer of cartons is rounded to the milligram as a whole, with a half going up. What's left over
  from one entry is carried to the next, so two equal parts can differ by a milligram.
- The fee per unit leaves out minimums. It comes from the audit trail's rounded weights and pieces,
  and is rounded to six places and not to coins.
- Input is too large if any weight passes about 9 billion tonnes, any pieces or fee per unit 9
  trillion, any other money 9 quadrillion, or any count 2^63. That includes what one whole carton
  weighs and holds, however small a share of it was sold.
