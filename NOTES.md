# Notes

## Open questions
None.

## Rules that must always hold
1. Each established product has exactly one class in each of its regions that has a store, and none
   in a region that has no stores. While its region has a store, a product loses its class only when
   no store there carries it in two reviews running.
2. A product is never more than one of classed, new and discontinued in a region. The margin of a new
   or a discontinued product doesn't push an established one down.
3. An item's class doesn't change until it has qualified for the new one in two reviews in a row.
4. A week when an item was promoted or wasn't carried never counts against its steadiness. That's
   judged store by store. And when the weeks in which no store of the region promoted it are enough
   to grade it, its measured grade is never worse than those weeks alone give.
5. A product never qualifies for a lower band than one with a smaller `ranking_margin` in its
   category and region.
6. No override takes effect unless a lead approved it.
7. A file is loaded whole or not at all, and loading it again doesn't count its sales twice.
8. A saved review never changes, and no later load changes anything that it shows.
9. Every route but the health check needs a token, and refuses the roles that README.md doesn't list.
10. Once a token is revoked, no request that used it can begin to save.
11. No review is saved while a region that carries products has no sales rows for its last week.
12. What a store sold in a week when it promoted a product, or didn't carry it, never changes that
    product's `weekly_demand`.
13. An override that ends by itself leaves planners seeing the class that it gave.
14. A review never ends an override that wasn't asked for and approved with `until_qualified`.
15. A review is never refused merely because other people are using the service.
16. Each load, and each decision on an override, falls wholly before a review or wholly after it.
17. Following a report's pages to the end gives rows from one review only.

## Other rules that a user would notice
Loading
- A file with a bad row, an unknown store or product, or the same key twice gets 400, with the line.
- So does a file with a second header. That's a row whose trimmed cells include all of the route's
  column names, in any order, with or without a byte-order mark before it.
- Cells are trimmed, extra columns are ignored, and codes are case-sensitive.
- A sale is refused if its week hasn't begun, or if it isn't 0 and the product has no margin then.
- A week's units in one store are within a million either way, and a unit margin within a billion.
- Stores, products, margins and sales can be corrected by loading them again, but not deleted.
- A server loads four files at a time. The rest wait their turn, and each has 10 minutes in all.
- A store or a product that's moved takes all of its history to its new region or category.

Measuring
- A week takes the margin that applies on its Sunday. All sales earn margin, even on promotion.
- Returns may make a week's units negative. They reduce margin, and the week has no demand.
- If a store has no sales rows at all for a week, that week doesn't count there. If it has any, a
  product with no row sold nothing. So finish loading a week before you run its review.
- A week in which only some stores count weighs less in the grade, by their usual sales.
- A store's promotion affects only its own region, and only if the store sold the product in the 52
  weeks or has a listing for it that has begun, even one that has since ended.
- Equal margins share a rank and a band. A product that earned nothing or lost money qualifies as a
  C, and a loss isn't taken off its category's total.
- A launch's week is found from the listings and sales that the region has now. So one whose earlier
  history was all deleted, or moved away with a store, is scaled up from its next listing.
- `weekly_demand` is rounded once, from the stores' exact averages.
- A product that has sold in a region, but has no listing there, is held apart as new.

Classes
- The thresholds are the usual ones, which README.md lists.
- The two reviews have to be for the same class, margin band and demand grade together. So an A that
  qualifies as a C for five months is still an A if its grade flips at every review. It shows as
  pending, and a lead can override it.
- A product is new in each region, for 13 weeks from the day that a store there first carries it. It
  isn't listed in a region that has never had it.
- An item that was nearly always promoted or not carried keeps the grade that it has, or is steady if
  it has none. Its row shows that demand wasn't measured. That's also the grade that it qualifies
  for, so a change of grade that was pending, for better or worse, has to start again.
- A product that's dropped while it's new stays new for its 13 weeks, and is then discontinued.
- A product that's classed or discontinued is never new again while its region has a store, even if
  its listings are deleted or its stores move. It stays in `discontinued` until it's carried again.

Reviews
- Any account may run one, and a saved one can't be withdrawn.
- Data that's corrected after a review only affects later ones.
- A `discontinued` movement has the name from its own review, and the category from the one before.
- It has to be for a later month than the last, whose final week is over (in UTC) and has some sales
  loaded. Months may be skipped, and the reviews on either side are then consecutive.
- It's refused if one product's margin in a region is over a trillion either way, or if a classed
  product's `ranking_margin` is.
- It gets 409 `no_sales` if a region carries a product on its last Sunday, and no store there has a
  sales row for that week, even of 0 units. The message names those regions. Other refusals come
  first. Nothing is saved, so the month can be run once the sales are loaded.
- A server runs one at a time. Each stops after an hour, which includes its wait.
- A product's first class applies at once, and is a movement with the cause `established`.
- A region only closes if it has no stores when a review runs. One that loses them all and has one
  again before the next review keeps its classes.
- A review gets 409 `regions_changed` if, while it runs, one of its regions loses its last store, or
  one that it would close gains a store. Nothing is saved, so it can be run again. A load that comes
  once the review has begun to be saved is after it, and causes neither this nor `no_sales`.
- A product is pending while the class that it last qualified for isn't the one that it holds.
- A grid counts a product once per region, and shows today's targets, even for an old review.
- A report of a month that has no review gets 404, whatever its `after` is. A `next` from a build
  whose pages had no `month` gets 400, since it doesn't say which review it's from.

The stock plan
- `stock.csv` has the review, overrides and targets from the moment that its download began.
- It's UTF-8 with no byte-order mark, and its lines end in LF. Text that a spreadsheet would run as a
  formula, such as a name that begins with `=`, has a `'` put before it.

Overrides and accounts
- Asking for or approving an override gets 409 `not_established` unless the product has a class in
  that region in the latest review. A request that can't be approved stays pending.
- A lead can't approve their own request.
- An override applies once a lead approves it, and is the only exception to the two-review rule.
- An override lasts until a lead ends it, or approves another for that product and region. If its
  region closes or its product is discontinued it can still be ended, and until then it applies
  whenever the product has a class there.
- One with `until_qualified` also ends in the first review, saved after its approval, in which the
  product qualifies for its class in that region and holds it. A first class counts, and so does one
  that the product held all along. An approval while that review is being worked out is in time.
- While a review is being saved, requests and decisions on overrides wait, and then come after it.
  Each has an hour, as a review does. No other write waits for a review, and no read does.
- `until_qualified` can't be null, and can't be changed once the override has been asked for.
- Approving or ending one changes the latest review's reports, and not those of earlier reviews.
- An admin can do what a planner can, but not what a lead can. An account's role never changes.
- An admin can add a lead or issue a lead's token, and approve an override with that, even the
  admin's own request. It's recorded as the lead's decision. Admins are trusted not to.
- `ADMIN_TOKEN` signs in as account 1, and is revoked only by changing that setting. That doesn't
  revoke a token which was issued for account 1.
