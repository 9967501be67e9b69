# Notes

## Open questions
None.

## Rules that must always hold
1. Each established product has exactly one class in each of its regions that has a store, and none
   in a region that has no stores. While its region has a store, a product loses its class only when
   no store there carries it in two reviews running.
2. A product is never more than one of classed, new and discontinued in a region. The margin of a new
   or a discontinued product doesn't push an established one down.
3. An item's class doesn't change until it has qualified for the new one in two reviews in a row. An
   override is the only exception.
4. A week when an item was promoted or wasn't carried never counts against its steadiness, and what
   was sold then never changes its `weekly_demand`. That's judged store by store. And when the weeks
   in which no store of the region promoted it are enough to grade it, its measured grade is never
   worse than those weeks alone give.
5. A product never qualifies for a lower band than one with a smaller `ranking_margin` in its
   category and region.
6. No override takes effect unless a lead approved it, and a lead can't approve their own request.
7. A review never ends an override that wasn't asked for and approved with `until_qualified`. When it
   ends one, planners go on seeing the class that the override gave.
8. A saved review is never changed or withdrawn. No later load changes anything that it shows, so a
   correction only affects later reviews.
9. Following a report's pages to the end gives rows from one review only.
10. A file is loaded whole or not at all, and loading it again doesn't count its sales twice.
11. No review is saved while a region that carries products has no sales rows for its last week.
12. A review is never refused merely because other people are using the service.
13. Each load, and each decision on an override, falls wholly before a review or wholly after it.
14. Every route but the health check needs a token, and refuses the roles that README.md doesn't list.
    Once a token is revoked, no request that used it can begin to save.

## Other rules that a user would notice
Loading
- A file gets 400, with the line, if it has a bad row, an unknown store or product, the same key twice
  or a second header. A header is a row whose trimmed cells include all of the route's column names,
  in any order, with or without a byte-order mark before it.
- A file may begin with a byte-order mark, and end its lines in CRLF. Cells are trimmed, extra columns
  are ignored, and codes are case-sensitive.
- A sale is refused if its week hasn't begun, or if it isn't 0 and the product has no margin then.
- A week's units in one store are within a million either way, and a unit margin within a billion.
- A server loads four files at a time. The rest wait their turn, and each has 10 minutes in all.
- A store or a product that's moved takes all of its history to its new region or category.

Measuring
- A week takes the margin that applies on its Sunday. All sales earn margin, even on promotion.
- Returns may make a week's units negative. They reduce margin, and the week has no demand.
- If a store has no sales rows at all for a week, that week doesn't count there. If it has any, a
  product with no row sold nothing. So finish loading a week before you run its review.
- A week in which only some stores count weighs less in the grade, by their usual sales.
- A store's promotion affects only its own region, and only if the store sold the product in the 52
  weeks or has a listing for it that has begun, even one that has since ended.
- Equal margins share a rank and a band. A product that earned nothing or lost money qualifies as a
  C, and a loss isn't taken off its category's total.
- A launch's week is found from the listings and sales that the region has now. So one whose earlier
  history was all deleted, or moved away with a store, is scaled up from its next listing.

Classes
- The two reviews have to be for the same class, margin band and demand grade together. So an A that
  qualifies as a C for five months is still an A if its grade flips at every review.
- A product is pending while the class that it last qualified for isn't the one that it holds.
- A review that can't measure a product's demand shows that in its row. A change of grade that was
  pending, for better or worse, then has to start again.
- A product that has sold in a region, but has no listing there, is held apart as new. One that a
  region has never had is in none of its reports.
- A product that's dropped while it's new stays new for its 13 weeks, and is then discontinued.
- A product that's classed or discontinued is never new again while its region has a store, even if
  its listings are deleted or its stores move.
- A region only closes if it has no stores when a review runs. One that loses them all and has one
  again before the next review keeps its classes.

Running a review
- It has to be for a later month than the last, whose final week is over (in UTC) and has some sales
  loaded. Months may be skipped, and the reviews on either side are then consecutive.
- It's refused if one product's margin in a region is over a trillion either way, or if a classed
  product's `ranking_margin` is.
- Under rule 11 it gets 409 `no_sales`, with the names of the regions, and one row of 0 units is
  enough to avoid that. Other refusals come first.
- It gets 409 `regions_changed` if, while it runs, one of its regions loses its last store, or one that
  it would close gains a store.
- A refused review saves nothing, so its month can be run again.
- A server runs one at a time. Each stops after an hour, which includes its wait.
- An approval while it's being worked out comes before it. Once it has begun to be saved, a load comes
  after it and can't get it refused. Requests and decisions on overrides then wait, for up to an hour,
  and come after it too. No other write waits for a review, and no read does.

Reports
- A grid counts a product once per region, and shows today's targets, even for an old review.
- A report of a month that has no review gets 404, whatever its `after` is.
- `stock.csv` has the review, overrides and targets from the moment that its download began. It comes
  as an attachment that's named for its month, such as `stock-2026-07.csv`.
- That file is UTF-8 with no byte-order mark, and its lines end in LF. Text that a spreadsheet would
  run as a formula, such as a name that begins with `=`, has a `'` put before it.

Overrides and accounts
- Asking for or approving an override gets 409 `not_established` unless the product has a class in
  that region in the latest review. A request that can't be approved stays pending.
- An override outlasts its region's closing, and its product's time as discontinued. It can still be
  ended, and until then it applies whenever the product has a class there.
- `until_qualified` can't be null. A first class is enough to end such an override, and so is one that
  the product held all along.
- An admin can do what a planner can, but not what a lead can. An account's role never changes.
- An admin can add a lead or issue a lead's token, and approve an override with that, even the
  admin's own request. It's recorded as the lead's decision. Admins are trusted not to.
- `ADMIN_TOKEN` signs in as account 1, and is revoked only by changing that setting. A token that's
  issued for account 1 works beside it, and revoking either leaves the other working.
