# Notes

## Open questions
SPEC.md is silent on these. Each says what the program does until the owner decides.

- **Does a higher tier pay on all of a rep's sales, or only on the part above its threshold?** Only
  on the part above.
- **Should a refund lower the volume that set a rep's tier?** It doesn't, even in the month of the
  sale, since that would take back more than the refunded sale earned. So a sale that is later
  refunded can still lift a rep's other sales into a higher tier.
- **Which of a rep's sales earn the higher rate?** The later ones, in the order that their imports
  began, and then by row. That decides what a refund takes back, but not the month's commission.
- **What if refunds take back more than a rep earned this month?** The statement's net is negative.
  The debt isn't carried into the next statement.

## Rules that must always hold
1. Every sale in a completed import counts in exactly one month, however often it is imported.
2. Nothing from a partial import counts, and the close lists every partial import.
3. A closed statement never changes.
4. An importer never waits for the closer, and the closer waits only for importers that began
   before the cut.
5. A sale's refunds, all together, take back no more commission than the sale earned.
6. A rep's commission is what the plan's tiers give for that month's sales, to the cent.
