# Notes

## Open questions about the spec
- **Is a scheme's minimum owed when nothing is declared to it?** Here it isn't. Some schemes bill
  their members even then.
- **Is a part-filled carton declared whole?** Here it isn't: 10 units from a carton of 24 carry
  10/24 of it. A carton holds one product only.
- **Does a share that equals the threshold meet it?** Here it does, so 95% meets 95%.
- **What is the main ingredient when the two heaviest weigh the same?** Here there is none, so
  neither one's rate is used for the whole part, however low the threshold is.

## Rules that must always hold
1. Every gram that I ship to a market is in exactly one fee category, or is listed as exempt. What
   the table doesn't cover is refused, and never dropped.
2. A built-in battery is never counted twice.
3. Bonded material takes its main ingredient's rate only when that ingredient meets the market's
   threshold.
4. My units carry their share of a shipping carton, no more and no less, however my sales are split
   into rows.
5. A fee is exactly what the declared weight, pieces, rates and adjustment come to, rounded once,
   and a discount never makes it negative.
6. I pay each scheme its fees or its minimum, whichever is more, and never both.
