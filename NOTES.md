# Notes

## Open questions
SPEC.md is a short brief, so these were decided without the owner.

1. **Does "qualifying in two consecutive reviews" mean for the same class?** We take it to, margin
   band and demand grade together. So an item whose band has clearly dropped, but whose grade flips
   at every review, keeps its old class. It shows as pending, and a lead can override it.
2. **Does an override wait for two reviews?** No. It applies once a lead approves it, and is the
   only exception to that rule.
3. **Is a product new nationally, or in each region?** In each region, for 13 weeks from the day
   that a store there first carries it. It isn't listed in a region that has never had it.
4. **What's the grade of an item that was nearly always promoted or not carried?** Those weeks
   mustn't count against it, so it keeps the grade that it has. If it has none it's steady, which
   may be generous. Its row shows that demand wasn't measured.
5. **Does a discontinued product leave the grid?** No. It's still established, so it keeps a class,
   which falls to C as its margin does. Its row shows that no store carries it.
6. **Are the thresholds right?** The brief gives none. README.md lists the usual ones that we chose.

## Rules that must always hold
1. Every established product has exactly one class in each of its regions.
2. A new product has no class, and its margin doesn't push an established product down.
3. An item's class doesn't change until it has qualified for the new one in two reviews in a row.
4. A week when an item was promoted or wasn't carried never counts against its steadiness.
5. A product never qualifies for a lower band than one that earned less in its category and region.
6. No override takes effect unless a lead approved it.
7. A file is loaded whole or not at all, and loading it again doesn't count its sales twice.
