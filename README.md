# Stock Classes That Hold Steady

An HTTP service on Postgres that classes a retailer's products in each region, by their share of
margin (A, B or C) and the steadiness of their demand (steady, variable or occasional). A product
changes class only after it qualifies for the new one in two reviews in a row.

## Running it
Build it with `stet build`. It needs Postgres 14 or later, and creates its own tables.

    export ADMIN_TOKEN=$(openssl rand -hex 16)
    sh kit/bin/with-database tmp/main &

That serves http://127.0.0.1:8080 on a development database. For a real one, set `DATABASE_URL` and
run the program by itself. `HOST` and `PORT` say where it listens, and `HOSTS` lists its names.
Several copies can share a database, but stop any older build first, since it may not take the same locks.

Once it's up, load some data and run a review:

    api() { curl -s "127.0.0.1:8080$@" -H "Authorization: Bearer ${TOKEN:-$ADMIN_TOKEN}"; echo; }
    load() { to=$1; shift; printf '%s\n' "$@" | api "$to" -H 'Content-Type: text/csv' --data-binary @-; }

    load /stores store,region leeds,north
    load /products sku,name,category tea,Tea,food jam,Jam,food
    load /margins sku,starts,unit_margin tea,2026-01-01,1.20 jam,2026-01-01,0.80
    load /listings sku,store,starts,ends tea,leeds,2026-01-01, jam,leeds,2026-01-01,
    load /promotions sku,store,starts,ends tea,,2026-10-05,2026-10-11
    for week in 09-21 09-28 10-12 10-19 10-26 11-02 11-09 11-16 11-23; do
      load /sales week,sku,store,units 2026-$week,tea,leeds,40
    done
    load /sales week,sku,store,units 2026-10-05,tea,leeds,300 2026-10-05,jam,leeds,6

    api /reviews --json '{"month": "2026-11"}'
    api /reviews/latest/classes     # Tea is a_steady in spite of its promotion.
    api /reviews/latest/grid
    api /reviews/latest/stock.csv

Then add a lead, who approves an override:

    api /overrides --json '{"sku": "jam", "region": "north", "class": "b_steady", "reason": "A contract"}'
    api /accounts --json '{"name": "Lee", "role": "lead"}'
    lead=$(api /accounts/2/token -X POST | cut -d '"' -f 4)
    TOKEN=$lead api /overrides/1/approve -X POST
    api /reviews/latest/movements

## How a class is decided
A month's review covers the 52 weeks, Monday to Sunday, that end on its last Sunday. It's refused
until each region that carries a product on that day has some sales loaded for that week.

- **New or established.** A product is new in a region until 13 weeks after a store there first
  carried it. New products are listed apart, and aren't ranked.
- **Discontinued.** A product that isn't new is discontinued in a region if no store there carries it
  on the last Sunday, and in the review before it had no class there, or had `stores` 0. These are
  listed apart too. Losing a class this way is a movement with the cause `discontinued`, shaped like
  a closed region's (below). Once it's carried on a last Sunday again, it gets a first class at once.
- **Band.** Established products are ranked by `ranking_margin` within their category and region. One
  is an A if those above it have under 80% of the total, a B if under 95%, and otherwise a C.
- **Launches.** `ranking_margin` is `margin`, scaled up for the weeks before a product's launch. That's
  the week when the region first carried it, or first sold it within the 52 weeks if that's earlier.
  The scale is the number of weeks for which the region has sales rows, over the number of those from
  the launch on, and is 4 at most. The result is rounded toward zero to the cent. `margin` and the
  grid's totals are what was really earned.
- **Grade.** A store's week counts only if it carried the product on all seven days and promoted it
  on none. Each week's sales in the region are compared with what the stores that count usually
  sell, so a large store's promotion leaves no dip. Demand is occasional if nothing sells for over a
  quarter of the time, variable if its coefficient of variation is over 0.5, and otherwise steady.
  It takes eight weeks that count to measure it, in stores that sold some in such a week. If none
  did, it takes eight in which no store promoted it.
- **A promotion in only some stores.** Demand is measured a second time, as if each store's promotion
  had run in every store of its region. If both measures give a grade and the second is steadier,
  it's used. A row's `ordinary_weeks`, `variation` and `idle_share` are from the measure that was used.
  The second takes eight weeks too. So a product that's promoted somewhere in nearly every week is
  only graded store by store, where the stores that count may be less steady than the whole region.
- **Class.** The band and grade are the class that it `qualified` for, such as `b_variable`. The one
  that's `held` changes when it qualifies for the same one twice in a row. The `class` that planners
  use is that, unless a lead has approved an override.
- **A region with no stores** is left out of the review. Each product that had a class there in the
  review before is a movement, with the cause `region_closed`, the category that it had and the class
  that planners saw. Its `to_class`, `rank` and `margin` are null. If the region has a store again
  later, its products start afresh.

Every report shows the name that a product had when that review was run, and a `region_closed`
movement has the one from the review before. A review that was saved before names were kept has those
from when the service was upgraded.

## Overrides that end by themselves
`POST /overrides` takes an optional `until_qualified`, which is false unless it's sent. Such an override
is approved, ended and replaced like any other. It also ends in the first review, saved after its
approval, in which the product qualifies for its class in that region and holds it. So a product that
holds another class still has to qualify twice in a row, and the override covers it until then.

The class is then the product's own, so its row has no `override_id`, and the ending is no movement.
The override's `until_month` is that review, its `ended_at` is the review's `run_at`, and its
`ended_by` is null.

## The stock plan
It has a row for each row of `classes`, with the class that planners see and today's target for it.

- `weekly_demand` sums the usual sales of the stores that carry the product on the last Sunday. A
  store's usual sales are its average over its weeks that count, as in the grade, and one week is
  enough. A carrying store that has none is taken at the mean of those that do. The sum is rounded
  half up to two places, and is fixed when the review is saved. It's 0.00 if no store carries the
  product, and null if no carrying store has a week that counts.
- **It's an average, and knows nothing of seasons.** It's too low before a peak, and too high after.
- `units_to_hold` is `weekly_demand` times `weeks_of_cover`, rounded up, or is null with it.

A review that was saved before there were plans has null `weekly_demand`, `ranking_margin` equal to
`margin`, and nothing discontinued.

## Routes
All but `GET /healthz` need a bearer token. A list has `items`, up to `limit` (1,000) of them. If it
has a `next`, send that as `after` for more. A write may have an `Idempotency-Key` header.

`POST` a CSV file of up to 16 MiB to each of these, in this order. A row replaces an earlier one with
the same key, which is in bold. Dates are written 2026-11-23, and `ends` is the last day included.

| Path | Columns | To read it back |
|-|-|-|
| `/stores` | **store**, region | `GET` |
| `/products` | **sku**, name, category | `GET` |
| `/margins` | **sku**, **starts**, unit_margin | `GET ?sku=` |
| `/listings` | **sku**, **store**, **starts**, ends (blank if it's still carried) | `GET ?sku=` |
| `/promotions` | **sku**, **store** (blank for all), **starts**, **ends** | `GET ?sku=` |
| `/sales` | **week** (its Monday), **sku**, **store**, units | `GET ?sku=&week=` |

| Route | What it does | Who |
|-|-|-|
| `DELETE /listings/:id`, `/promotions/:id` | Removes a mistaken one | Any account |
| `POST /reviews`, `GET /reviews` | Runs the review for a `month`, or lists them | Any account |
| `GET /reviews/:month/grid` | The nine classes, with counts, margins and targets | Any account |
| `GET /reviews/:month/classes` | Each product's class and figures. Takes `class` and `pending` | Any account |
| `GET /reviews/:month/movements` | What has changed class since the review before, and why | Any account |
| `GET /reviews/:month/new-products` | The products that are held apart | Any account |
| `GET /reviews/:month/discontinued` | The products that are no longer carried | Any account |
| `GET /reviews/:month/stock` | The stock plan. Takes `class` and `pending` | Any account |
| `GET /reviews/:month/stock.csv` | The whole plan as one CSV file, with the same filters. Nulls are blank | Any account |
| `GET /targets` | Each class's `service_level` (a percentage) and `weeks_of_cover` | Any account |
| `PUT /targets/:class` | Sets both | Lead |
| `POST /overrides`, `GET /overrides` | Asks for one, or lists them by `status`, `sku` and `region` | Any account |
| `POST /overrides/:id/approve`, `/reject`, `/end` | Decides one, or ends it | Lead |
| `POST /accounts`, `GET /accounts` | Adds a `planner`, `lead` or `admin`, or lists them | Admin |
| `POST`, `DELETE /accounts/:id/token` | Issues a new token, or revokes it | Admin |

`:month` may be `latest`, and a review's reports take `region`, `category` and `sku`. Each page of a
report has its review's `month`, and its `next` goes on in that review, even if that's no longer the
latest. If the path names another month, it gets 400. Each page shows the overrides and targets as
they are when it's read.

On four cores shared with Postgres, sales load at about 40,000 rows a second. A review took 9 s for
a year of 10 million sales (slow/national_size.py), and 28 s for 50,000 products in each of 10 regions.
At that size, `stock.csv` takes 2 to 4 s, and writes to overrides wait for up to 20 s while a review
is saved.

## What's proved, and what's tested
The rules below are proved for the code that decides one category in one region that has a store.
The proofs start from the 52 weeks, margins, sales, dates, counts of stores and last review that the
code is given. Finding those, including which stores' promotions apply, is only tested. So is passing
each product's measured demand on to its class and plan, and saving and showing the results. That a
review finishes is only tested too.

Classes:
- Each product is exactly one of established, new and discontinued, by the rules above. An established
  one gets exactly one class. The others get none, and affect nobody's band.
- A product that had a class keeps one if a store carried it on the last Sunday of this review, or of
  the one before.
- A held class changes when, and only when, the product qualifies for the new one twice in a row. So
  it never changes in two reviews running. A first class applies at once.
- An `until_qualified` override is due to end when, and only when, the product both qualifies for its
  class and holds it. Finding those overrides and ending them is only tested.

The band that a product qualifies for, which may not be the one that it holds:
- It follows the 80% and 95% lines. A higher `ranking_margin` never means a lower band, and the highest
  is an A if it's above zero.
- `ranking_margin` is the margin scaled as above. Finding the launch, and counting the weeks for the
  scale, is only tested.

Grades:
- Both measures of demand follow the rules above, with a store's usual sales rounded down to a
  millionth of a unit. The second is used when, and only when, both give a grade and it's the steadier.
- A week when a store promoted the product, didn't carry it or reported nothing is left out for that
  store. It isn't taken as a week of no sales, and what was sold has no effect on the grade. The stores
  that are left may still be less steady than the whole region.
- If the weeks when no store promoted a product are enough to grade it, its measured grade is never
  worse than they give alone. If they give steady or variable, it always has a measured grade.
- If each store sells its own fixed amount in every week that counts, and some store sells something,
  demand is steady or can't be measured. That's so whichever other weeks were promoted or not carried.
- Demand is measured when, and only when, the first measure has the eight weeks that a grade takes.
- With fewer weeks, a product holds and qualifies for the grade that it had, or steady if it had none.
  So a held grade only changes to one that was measured twice in a row.

The stock plan:
- `weekly_demand` is the sum that's described above, exactly rounded. What a store sold in a week when
  it promoted the product or didn't carry it never changes it.
- `units_to_hold` is the fewest whole units that cover that demand for the target's weeks. Finding
  the target is only tested.

It's also proved that every route but `GET /healthz` needs a token, including any that's added later.
Whether a token is valid, and which roles may call a route, are only tested.

Checked by the database at run time, whichever route writes:
- The reviews form one chain. A saved one can't be changed, added to or removed.
- A review has one name for each of its products, which is as final as the rest of it.
- As a review begins to be saved, it has no product in a region that has no stores. In every other
  region, each product that had a class in the review before still has one, unless it's discontinued and
  its `stores` is 0 in both reviews. Its row has exactly the class that it held then and, if it's still
  classed, the one that it qualified for. No other row has any.
- A product has at most one class per region and review, and is never more than one of classed, new
  and discontinued there.
- A first class is the one that was qualified for, and a later one follows the two-review rule.
- An override in force was approved by a lead other than the one who asked. Its product, class
  and start can't be altered afterward, and no two apply to one product, region and review.
- An override begins in a review where its product has a class in that region.
- An override only ends with no `ended_by` if it was asked for with `until_qualified`, which can't be
  altered. It has to end in a later review than its first, where its product holds its class and
  qualifies for it.

Only tested:
- Reading the loaded data, and the figures that are shown beside a class, such as `rank` and
  `variation`. test/matches_model.py compares the classes, margins, `ordinary_weeks`, discontinued
  products and plans of eight reviews by the built program with a separate, slow model.
- That a file is loaded whole or not at all. Sales files are tried with crashes and lost replies.
- That a review is refused while a region's sales for its last week are missing.
- That a review is saved at its first try among any mix of other writes, which all succeed, and that
  only writes to overrides wait for it. src/busy.tests draws mixes, and slow/busy_day.py tries three at
  500,000 rows.
- That a report's pages all come from one review, and that no later load changes any report, with drawn
  loads in src/saved_reviews.tests. Also that the names which a review saves are the right ones.
- Which class the reports show under an override, against a model in src/overrides.tests.
- That a review ends every override that it has caught up with, against that model and the next. And
  that a lead's decision during a review comes wholly before it or wholly after it.
- The classes, movements and overrides of regions that close and reopen, and of products that are
  discontinued and return, against a model in src/regions.tests.
- That `stock.csv` has the plan as it was when the download began, and that stalled downloads don't
  keep other callers out.
- That a token which is revoked while a request waits or works can't then start saving.
- That other callers are answered during a flood of loads, reviews or writes to overrides, with the
  default 16 connections.
- That a long history of margins or promotions doesn't stop a load or a review.
- Roles. src/access.tests tries every route, and fails if a planner may call one that it doesn't list.
