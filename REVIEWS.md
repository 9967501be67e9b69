# Reviews

## 2027-01-08, at e36af90
One bug, which refuses a review. I found no lost data, no panic, and no class or plan that breaks
README.md's rules.

### What I tried
All on the built program, with Postgres 15.
- Odd files (misnamed columns, stray quotes, odd numbers, an upload cut short), the longest codes,
  text that looks like a formula, the years 1 and 9999, and paging one row at a time.
- A stranger, each role, repeated and reused idempotency keys, and two leads approving at once.
- `until_qualified` with a replaced override, a discontinued product and a region that reopens.
- At 500,000 rows: a kill during a review, two servers running the same month, and each of several
  kinds of load during a review. Also 15 reviews in a row of about 100,000 rows.

### Bug: a large review with an `Idempotency-Key` gets 503 while others write with keys
Input, on a new database:
1. Load stores `s0` to `s9`, each in its own region, and 50,000 products in 40 categories. Give each
   product a margin, and a listing in every store, from 2019-01-01. Load 3 units of one product for
   every store in each of the 360 weeks from 2020-01-06.
2. Have a planner send `POST /sales` once a second, each time with a new `Idempotency-Key` and one
   row, such as `2026-12-28,p7,s3,1`. That week is outside the review.
3. Meanwhile, have another planner send `POST /reviews` for 2020-01, with a new key too.

The right answer is 201, in about 20 s. README.md says that a write may have a key, this is the size
that it quotes, and none of the reasons for refusing a review applies.

The program answered 503 "it can't be done now", after 9 to 40 s, and saved nothing. It did so for six
months out of six, even with only one load every 8 s. All of the loads got 200. At 200,000 rows it
happened with three writes a second, and also when they were `PUT /targets/a_steady`.

The review was saved if it had no key, if the loads had none, or at 100,000 rows. It was also saved
a minute after 200 more writes with keys. So it seems to need a service that has seen few keys.

### For the owner to decide
README.md or NOTES.md allows each of these, but each could hurt a planner. I saw them all. Unit
margins are 1.00, and the review is for 2026-06, unless it says otherwise.
1. **The plan can be far too low where a store always promotes a product.** A large store sells 1,000
   a week, on promotion all year, and a small one sells 0 and 1 by turns. The large one is taken at
   the small one's average, so `weekly_demand` is 1.00, and the region is told to hold 4 units. The
   class is `a_occasional`, and `ordinary_weeks` is 52, so nothing warns of the guess.
2. **An `until_qualified` override can outlast the review that the ticket says ends it** (NOTES.md's
   open question). Tea holds `b_steady`, and is overridden to `a_steady`. It qualifies for `a_steady`
   in 2026-07, and for `b_steady` in the next three reviews. In 2026-10 the override is still
   `approved`, and tea shows as `a_steady`. By the ticket it ends in 2026-07, and tea is a B in 2026-09.
3. **Weeks when one store didn't carry a product can worsen its grade,** which SPEC.md could be read to
   forbid. A small store sells 0 and 60 by turns, and a large one 100 a week. If both carry it all
   year, it's steady. If the large one only carries it from 2026-06-01, it's occasional.
4. **Any planner can save a final review while a store's sales are missing.** Only York carries tea,
   and only Leeds, in the same region, has sales loaded. A review for 2026-12 gets 201, with tea as
   `c_steady` on a margin of 0. It can't be withdrawn, and the months that it skipped can't be run.
5. **An A stays an A while its grade flips.** Tea qualified for `c_variable` and `c_steady` by turns in
   four reviews running, and was still `a_steady`.
6. **One stray return undoes a launch's scaling.** Tea is listed from 2026-03-30 and sells 90 a week,
   beside jam's 100 all year. It's an A, with a `ranking_margin` of 4,680. With a row of -1 units for
   2025-06-30 too, it's a B, with 1,169.
7. **A product that returns isn't scaled, or held apart.** Tea was last carried in January 2025, is
   listed again from 2026-06-22, and sells twice what jam does. It's `c_steady` at once, on one week.
8. **An admin can approve their own override** by issuing a lead's token, and it's recorded as the
   lead's decision. A token that was issued for account 1 also works after `ADMIN_TOKEN` is changed.

## 2027-01-08, at aff12a5
One more bug that refuses a review. It needs no `Idempotency-Key`, and the code is the same as in the
review above. I found no lost data, no panic, and no class or plan that breaks README.md's rules.

### What I tried
All on the built program, with Postgres 15.
- Two kinds of write at once during a review, and small writes during a load of 500,000 sales. Also
  ten loads of the same week at once, and cutting the database's connections during a review.
- 24 reviews in a row of 100,000 rows, with 200 more overrides after each. Every report that I timed
  took 7 s or less. With 5,000 new overrides on 500,000 rows, `stock.csv` took 33 s, and 8 s after the
  next review. README.md quotes 2 to 4 s.
- A full 16 MiB of short rows for products, margins, listings, promotions and sales, and then a
  review. Also a year's history for 1,000 stores, loaded after a pilot of two.
- A byte-order mark, CRLF, repeated columns, cells such as `NULL`, a NUL in a reason, regions with
  accents, and 44 regions with no sales.
- Starting on a database of 89292a0's that has overrides. Its reports were unchanged.

### Bug: a large review gets 503 while planners both ask for overrides and load listings
Input, on a new database, with no `Idempotency-Key` anywhere:
1. Load stores `s0` to `s9`, in regions `r0` to `r9`, and products `p0` to `p49999` in 40 categories.
   Give each product a margin, and a listing in every store, from 2019-01-01. Load 3 units of `p0` for
   every store in each of the 300 weeks from 2020-01-06. Run the review for 2020-01.
2. Have a planner send each of these about every 8 s, at random times, with a new product each time:
   - `POST /overrides` with `{"sku": "p1", "region": "r1", "class": "a_steady", "reason": "x"}`
   - `POST /listings` with one row, such as `p2,s3,2027-03-01,`. That's years after the review.
3. Meanwhile, have another planner send `POST /reviews` for 2020-02.

The right answer is 201, in under 30 s. NOTES.md says that requests for overrides wait while a review
is saved, and then come after it. None of its reasons for refusing a review applies, and neither write
changes anything that the review reports.

The program answered 503 "it can't be done now", after 13 to 94 s, and saved nothing. It did so 13 times
out of 13, with the writes 2 or 8 s apart. All of those writes succeeded. With them 2 s apart or less,
it also failed three times out of three at 200,000 rows, and four out of four at 100,000. It still
failed with 1,000 overrides and 300 accounts already there, so unlike the bug above, use doesn't cure it.
It failed too with `POST /accounts` in place of the listings, which I tried once.

The review was saved with only the requests, or only the listings. It was also saved with approvals in
place of the requests, or sales in place of the listings.

### For the owner to decide
README.md and NOTES.md don't rule these out, but each could hurt a planner. I saw them all. There's
one store, unit margins are 1.00, and the review is for 2026-06, unless it says otherwise.
1. **Paging through `latest` can mix two reviews.** Page 1 of `/reviews/latest/stock?limit=2` had jam
   and oil. A review was saved in which tea ranked first, and the last page then had oil again. Tea
   was on neither, and no page says which month it's from.
2. **A best seller whose listing lapses is told to hold nothing.** Tea's listing ends on 2026-06-30,
   but it goes on selling 1,000 a week. In 2026-07 it's `a_steady` with `units_to_hold` 0, and in
   2026-08 it's discontinued. If it never had a listing, it's still new after 18 months, with no plan.
3. **Correcting a listing's start leaves the wrong one in force.** Tea is listed from 2025-01-01 by
   mistake, and loaded again from 2026-01-05, since when it has sold 100 a week. It's `a_occasional`,
   with a `weekly_demand` of 48.08. The weeks when it wasn't carried count until the first is deleted.
4. **A shorter history for one product is taken as weeks of no sales.** Jam and tea both sell 100 a
   week, but only tea's last 13 weeks are loaded. It's `b_occasional` at 25.00 a week, with
   `ordinary_weeks` 52. That's a first class, so it takes two more reviews to mend.
5. **A product that's always promoted is called steady, and has no units to hold.** Tea sells 5,000 in
   one week of ten, and nothing in the rest. It's `a_steady`, and its `units_to_hold` is blank.
6. **Renaming a product changes saved reviews,** though NOTES.md's rule 8 says that they never change.
   After tea's SKU was loaded again as "Bleach", in `home`, 2026-06 showed Bleach in `food`.
7. **Two files that are joined end to end can add a product that can't be deleted.** The second header
   is loaded as a product with the SKU `sku`. In a file of stores, it's a store in the region `region`.
