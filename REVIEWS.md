# Reviews

## 2027-01-08, at e36af90
One bug, which refuses a review. I found no lost data, no panic, and no class or plan that breaks
README.md's rules.

### What I tried
All on the built program, with Postgres 15.
- Odd files (misnamed columns, stray quotes, odd numbers, an upload cut short), the longest codes,
  text that looks like a formula, the years 1 and 9999, and paging one row at a time.
- A stranger, each role, repeated and reused idempotency keys, and two leads approving at once.
- `until_qualified` with a replaced override, a discontinued product and a region that reopens.
- At 500,000 rows: a kill during a review, two servers running the same month, and each of several
  kinds of load during a review. Also 15 reviews in a row of about 100,000 rows.

### Bug: a large review with an `Idempotency-Key` gets 503 while others write with keys
Input, on a new database:
1. Load stores `s0` to `s9`, each in its own region, and 50,000 products in 40 categories. Give each
   product a margin, and a listing in every store, from 2019-01-01. Load 3 units of one product for
   every store in each of the 360 weeks from 2020-01-06.
2. Have a planner send `POST /sales` once a second, each time with a new `Idempotency-Key` and one
   row, such as `2026-12-28,p7,s3,1`. That week is outside the review.
3. Meanwhile, have another planner send `POST /reviews` for 2020-01, with a new key too.

The right answer is 201, in about 20 s. README.md says that a write may have a key, this is the size
that it quotes, and none of the reasons for refusing a review applies.

The program answered 503 "it can't be done now", after 9 to 40 s, and saved nothing. It did so for six
months out of six, even with only one load every 8 s. All of the loads got 200. At 200,000 rows it
happened with three writes a second, and also when they were `PUT /targets/a_steady`.

The review was saved if it had no key, if the loads had none, or at 100,000 rows. It was also saved
a minute after 200 more writes with keys. So it seems to need a service that has seen few keys.

### For the owner to decide
README.md or NOTES.md allows each of these, but each could hurt a planner. I saw them all. Unit
margins are 1.00, and the review is for 2026-06, unless it says otherwise.
1. **The plan can be far too low where a store always promotes a product.** A large store sells 1,000
   a week, on promotion all year, and a small one sells 0 and 1 by turns. The large one is taken at
   the small one's average, so `weekly_demand` is 1.00, and the region is told to hold 4 units. The
   class is `a_occasional`, and `ordinary_weeks` is 52, so nothing warns of the guess.
2. **An `until_qualified` override can outlast the review that the ticket says ends it** (NOTES.md's
   open question). Tea holds `b_steady`, and is overridden to `a_steady`. It qualifies for `a_steady`
   in 2026-07, and for `b_steady` in the next three reviews. In 2026-10 the override is still
   `approved`, and tea shows as `a_steady`. By the ticket it ends in 2026-07, and tea is a B in 2026-09.
3. **Weeks when one store didn't carry a product can worsen its grade,** which SPEC.md could be read to
   forbid. A small store sells 0 and 60 by turns, and a large one 100 a week. If both carry it all
   year, it's steady. If the large one only carries it from 2026-06-01, it's occasional.
4. **Any planner can save a final review while a store's sales are missing.** Only York carries tea,
   and only Leeds, in the same region, has sales loaded. A review for 2026-12 gets 201, with tea as
   `c_steady` on a margin of 0. It can't be withdrawn, and the months that it skipped can't be run.
5. **An A stays an A while its grade flips.** Tea qualified for `c_variable` and `c_steady` by turns in
   four reviews running, and was still `a_steady`.
6. **One stray return undoes a launch's scaling.** Tea is listed from 2026-03-30 and sells 90 a week,
   beside jam's 100 all year. It's an A, with a `ranking_margin` of 4,680. With a row of -1 units for
   2025-06-30 too, it's a B, with 1,169.
7. **A product that returns isn't scaled, or held apart.** Tea was last carried in January 2025, is
   listed again from 2026-06-22, and sells twice what jam does. It's `c_steady` at once, on one week.
8. **An admin can approve their own override** by issuing a lead's token, and it's recorded as the
   lead's decision. A token that was issued for account 1 also works after `ADMIN_TOKEN` is changed.
