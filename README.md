# Stock Classes That Hold Steady

This service tells a retailer's planners which products deserve their attention, and how many units of
each to hold. They load weekly sales, margins, promotions and listings, which are the dates when each
store carried each product. Then they run a review once a month.

A review classes each product in each region by its share of margin (A, B or C) and the steadiness of
its demand (steady, variable or occasional). Each class has a stocking target, and the stock plan turns
that into units. A product changes class only after it qualifies for the new one in two reviews in a
row, so borderline products don't flip every month.

## Running it
It's an HTTP service that needs Postgres 14 or later, and it creates its own tables. These commands
build it, and serve it at http://127.0.0.1:8080 on a development database:

    stet build
    export ADMIN_TOKEN=$(openssl rand -hex 16)
    sh kit/bin/with-database tmp/main &
    curl -s --retry 30 --retry-delay 1 --retry-connrefused 127.0.0.1:8080/healthz

In the same shell, load ten weeks of sales for one store. Tea sells 40 a week, apart from a promotion,
and jam sells only once.

    api() { curl -s "127.0.0.1:8080$@" -H "Authorization: Bearer ${TOKEN:-$ADMIN_TOKEN}"; echo; }
    load() { to=$1; shift; printf '%s\n' "$@" | api "$to" -H 'Content-Type: text/csv' --data-binary @-; }

    load /stores store,region leeds,north
    load /products sku,name,category tea,Tea,food jam,Jam,food
    load /margins sku,starts,unit_margin tea,2026-01-01,1.20 jam,2026-01-01,0.80
    load /listings sku,store,starts,ends tea,leeds,2026-01-01, jam,leeds,2026-01-01,
    load /promotions sku,store,starts,ends tea,,2026-10-05,2026-10-11
    for week in 09-21 09-28 10-12 10-19 10-26 11-02 11-09 11-16 11-23; do
      load /sales week,sku,store,units 2026-$week,tea,leeds,40
    done
    load /sales week,sku,store,units 2026-10-05,tea,leeds,300 2026-10-05,jam,leeds,6

Then run November's review, and ask for its plan:

    api /reviews --json '{"month": "2026-11"}'
    api /reviews/latest/stock.csv

This is the plan that comes back:

    region,category,sku,name,class,stores,weekly_demand,service_level,weeks_of_cover,units_to_hold
    north,food,tea,Tea,a_steady,1,40.00,99.0,2.0,80
    north,food,jam,Jam,c_occasional,1,0.60,85.0,6.0,4

The week of tea's promotion is left out, so it's a steady A that sells 40 a week. That class has two
weeks of cover, so the north should hold 80 units.

To use a real database, set `DATABASE_URL` and run the program by itself. `HOST` and `PORT` say where it
listens, and `HOSTS` lists its names. Several copies can share a database.

## How a class is decided
A month's review covers the 52 weeks, Monday to Sunday, that end on its last Sunday. It's refused
until each region that carries a product on that day has some sales loaded for that week.

- **New or established.** A product is new in a region until 13 weeks after a store there first
  carried it. New products are listed apart, and aren't ranked.
- **Discontinued.** A product that isn't new is discontinued in a region if no store there carries it
  on the last Sunday, and in the review before it had no class there, or had `stores` 0. These are
  listed apart too. Once one is carried on a last Sunday again, it gets a first class at once.
- **Band.** Established products are ranked by `ranking_margin` within their category and region. One
  is an A if those above it have under 80% of the total, a B if under 95%, and otherwise a C.
- **Launches.** `ranking_margin` is `margin`, scaled up for the weeks before a product's launch. That's
  the week when the region first carried it, or first sold it within the 52 weeks if that's earlier.
  The scale is the number of weeks for which the region has sales rows, over the number of those from
  the launch on, and is 4 at most. The result is rounded toward zero to the cent. `margin` and the
  grid's totals are what was really earned.
- **Grade.** A store's week counts only if it carried the product on all seven days and promoted it
  on none. Each week's sales in the region are compared with what the stores that count usually
  sell, so a large store's promotion leaves no dip. Demand is occasional if nothing sells for over a
  quarter of the time, variable if its coefficient of variation is over 0.5, and otherwise steady.
  It takes eight weeks that count to measure it, in stores that sold some in such a week. If none
  did, it takes eight in which no store promoted it. With fewer, a product keeps the grade that it
  has, or is steady if it has none.
- **A promotion in only some stores.** Demand is measured a second time, as if each store's promotion
  had run in every store of its region. If both measures give a grade and the second is steadier,
  it's used. A row's `ordinary_weeks`, `variation` and `idle_share` are from the measure that was used.
  The second takes eight weeks too. So a product that's promoted somewhere in nearly every week is
  only graded store by store, where the stores that count may be less steady than the whole region.
- **Class.** The band and grade are the class that it `qualified` for, such as `b_variable`. The one
  that's `held` changes when it qualifies for the same one twice in a row, but a first class applies
  at once. The `class` that planners use is the held one, unless a lead has approved an override.
- **A region with no stores** is closed, and is left out of the review. If it has a store again later,
  its products start afresh.

A **movement** is a change in the class that planners see, since the review before. Its `cause` is
`established` for a first class, `requalified`, `override` or `override_ended`. A product that loses its
class is a movement too, with the cause `discontinued` or `region_closed`. That row has the category
and class that planners saw before, and its `to_class`, `rank` and `margin` are null.

Every report shows the name that a product had when that review was run, except that a
`region_closed` movement has the one from the review before.

## The stock plan
It has a row for each row of `classes`, with the class that planners see and today's target for it.

- `weekly_demand` sums the usual sales of the stores that carry the product on the last Sunday. A
  store's usual sales are its average over its weeks that count, as in the grade, and one week is
  enough. A carrying store that has none is taken at the mean of those that do. The sum is rounded
  half up to two places, and is fixed when the review is saved. It's 0.00 if no store carries the
  product, and null if no carrying store has a week that counts.
- **It's an average, and knows nothing of seasons.** It's too low before a peak, and too high after.
- `units_to_hold` is `weekly_demand` times `weeks_of_cover`, rounded up, or is null with it.

## Overrides
An override gives one product a class of your choosing in one region, in place of the one that it holds.
Any account may ask for one, with a reason. It does nothing until it's approved by a lead other than
the one who asked. This goes on from the example above, and adds a lead who makes jam a steady B:

    api /overrides --json '{"sku": "jam", "region": "north", "class": "b_steady", "reason": "A contract"}'
    api /accounts --json '{"name": "Lee", "role": "lead"}'
    lead=$(api /accounts/2/token -X POST | cut -d '"' -f 4)
    TOKEN=$lead api /overrides/1/approve -X POST
    api '/reviews/latest/stock.csv?sku=jam'

Jam's line now has that class's target:

    north,food,jam,Jam,b_steady,1,0.60,97.0,3.0,2

An override lasts until a lead ends it, or approves another for that product and region. Approving or
ending one changes the latest review's reports, and not those of earlier reviews. Meanwhile the reviews
go on working out the product's own class.

**An override can also end by itself,** if it was asked for with `"until_qualified": true`. It then ends
in the first review, saved after its approval, in which the product qualifies for its class in that
region and holds it. So a product that holds another class still has to qualify twice in a row, and
the override covers it until then.

The class is then the product's own, so its row has no `override_id`, and the ending is no movement.
The override's `until_month` is that review, its `ended_at` is the review's `run_at`, and its
`ended_by` is null.

## Routes
Every route but `GET /healthz` needs a bearer token. A list has `items`, up to `limit` (1,000) of them. If it
has a `next`, send that as `after` for more. A write may have an `Idempotency-Key` header.

`POST` a CSV file of up to 16 MiB to each of these, in this order. A row replaces an earlier one with
the same key, which is in bold. Dates are written 2026-11-23, and `ends` is the last day included.

| Path | Columns | To read it back |
|-|-|-|
| `/stores` | **store**, region | `GET` |
| `/products` | **sku**, name, category | `GET` |
| `/margins` | **sku**, **starts**, unit_margin | `GET ?sku=` |
| `/listings` | **sku**, **store**, **starts**, ends (blank if it's still carried) | `GET ?sku=` |
| `/promotions` | **sku**, **store** (blank for all), **starts**, **ends** | `GET ?sku=` |
| `/sales` | **week** (its Monday), **sku**, **store**, units | `GET ?sku=&week=` |

**Loading a listing again with another start adds a second listing,** since the start is part of its
key. The product counts as carried under both, so a start that's too early goes on lowering its demand
and its grade. Find the wrong one's `id` with `GET /listings?sku=`, and delete it. The same goes for a
promotion with other dates. Stores, products, margins and sales can be corrected, but not deleted.

| Route | What it does | Who |
|-|-|-|
| `DELETE /listings/:id`, `/promotions/:id` | Removes a mistaken one | Any account |
| `POST /reviews`, `GET /reviews` | Runs the review for a `month`, or lists them | Any account |
| `GET /reviews/:month/grid` | The nine classes, with counts, margins and targets | Any account |
| `GET /reviews/:month/classes` | Each product's class and figures. Takes `class` and `pending` | Any account |
| `GET /reviews/:month/movements` | What has changed class since the review before, and why | Any account |
| `GET /reviews/:month/new-products` | The products that are held apart | Any account |
| `GET /reviews/:month/discontinued` | The products that are no longer carried | Any account |
| `GET /reviews/:month/stock` | The stock plan. Takes `class` and `pending` | Any account |
| `GET /reviews/:month/stock.csv` | The whole plan as one CSV file, with the same filters. Nulls are blank | Any account |
| `GET /targets` | Each class's `service_level` (a percentage) and `weeks_of_cover` | Any account |
| `PUT /targets/:class` | Sets both | Lead |
| `POST /overrides`, `GET /overrides` | Asks for one, or lists them by `status`, `sku` and `region` | Any account |
| `POST /overrides/:id/approve`, `/reject`, `/end` | Decides one, or ends it | Lead |
| `POST /accounts`, `GET /accounts` | Adds a `planner`, `lead` or `admin`, or lists them | Admin |
| `POST`, `DELETE /accounts/:id/token` | Issues a new token, or revokes it | Admin |

`:month` may be `latest`, and a review's reports take `region`, `category` and `sku`. Each page of a
report has its review's `month`, and its `next` goes on in that review, even if that's no longer the
latest. If the path names another month, it gets 400. Each page shows the overrides and targets as
they are when it's read.

## How long it takes
On four cores shared with Postgres, sales load at about 40,000 rows a second. A review took 9 s for a
year of 10 million sales (slow/national_size.py).

With 50,000 products in each of 10 regions, a review has 500,000 rows, and took 28 s. Writes to
overrides wait for up to 20 s while it's saved. At that size `stock.csv` takes 2 to 4 s at best, but
**it can be much slower.** It took 32 s just after 5,000 overrides were approved.

## Upgrading
Stop every copy of the older build first, since it may not take the same locks. The new build updates
the tables when it starts. A build from before reviews kept their products' names won't start after that.

- A review that was saved before there were plans has null `weekly_demand`, `ranking_margin` equal to
  `margin`, and nothing discontinued.
- A review that was saved before names were kept has those from when the service was upgraded.
- A `next` from a build whose pages had no `month` gets 400, since it doesn't say which review it's from.

## What's proved, and what's tested
In short, the rules that decide classes and units to hold are proved, which means that they hold for
every input. The database refuses a review or an override that breaks the main rules. Everything else
is only tested, including loading the data, finding it for a review, and showing the results.

`stet prove` checks the proofs, and `stet test --scripts` runs the tests.

### Proved
These hold for the code that decides one category in one open region. It's given the 52 weeks, the last
review, and each product's margin, sales, dates and count of stores. Finding those, and passing each
result on to the next step, is only tested.

- **Who has a class.** Each product is exactly one of established, new and discontinued. An established
  one gets exactly one class, and the others get none and affect nobody's band. A product keeps a class
  if a store carried it on the last Sunday of this review or the one before.
- **Changing class.** A first class applies at once. After that, the held class changes when, and only
  when, the product qualifies for the new one twice in a row.
- **Bands.** The band that a product qualifies for follows the 80% and 95% lines. A higher
  `ranking_margin` never means a lower band, and the highest is an A if it's above zero.
- **Launches.** `ranking_margin` is the margin, scaled as described above. Finding the launch, and
  counting the weeks for the scale, is only tested.
- **Grades.** Both measures of demand follow the rules above, with usual sales rounded down to a
  millionth of a unit. The second is used when, and only when, both give a grade and it's steadier.
- **Too few weeks.** Demand is measured when, and only when, the first measure has its eight weeks.
  Otherwise the product keeps its grade, or is steady if it had none. So a held grade only changes to
  one that was measured twice in a row.
- **The plan.** `weekly_demand` is the sum that's described above, exactly rounded. `units_to_hold` is
  the fewest whole units that cover it for the target's weeks. Finding the target is only tested.
- **Overrides that end by themselves.** One is due to end when, and only when, the product qualifies
  for its class and holds it. Finding those overrides and ending them is only tested.

It's also proved that promotions and gaps in a listing don't count against a product in these ways.
Finding which promotions apply to a store is only tested.
- A week when a store promoted the product or didn't carry it is left out for that store, and so is one
  that it didn't report. What it sold then has no effect on the grade or on `weekly_demand`. The stores
  that are left may still be less steady than the whole region.
- If the weeks with no promotion in any store are enough for a grade, the measured grade is never worse
  than they give alone. If they give steady or variable, the product always has a measured grade.
- If each store sells its own fixed amount in every week that counts, and some store sells something,
  demand is steady or can't be measured.

Lastly, it's proved that every route but `GET /healthz` needs a token, including any that's added later.

### Checked by the database
It checks these whenever they're written, by any route. src/schema.stet has the checks themselves.
- The reviews form one chain. A saved one can't be changed, added to or removed, and it has a name for
  each of its products.
- A product is only one of classed, new and discontinued in a region, and has at most one class there.
  A review has no product in a region that had no stores when it began to be saved.
- A first class is the one that was qualified for, and a later one follows the two-review rule, from
  what the review before really held. In an open region, a product only loses its class by being
  discontinued, with `stores` 0 in both reviews.
- An override in force was approved by a lead other than the one who asked, in a review where its
  product had a class. Its product, class, start and `until_qualified` can't be altered, and no two
  apply to one product, region and review.
- An override only ends by itself if it has `until_qualified`, and in a later review where its product
  holds its class and qualifies for it.

### Only tested
Each of these names the files that test it.
- A review finishes, reads the right data and saves the right results. Eight reviews by the built
  program are compared with a separate, slow model. (test/matches_model.py)
- The figures beside a class, such as `rank` and `variation`, are right. (src/reports.tests,
  src/demand.tests)
- A file is loaded whole or not at all. Sales files are tried with crashes and lost replies.
  (src/sales.tests, src/catalog.tests)
- A review is refused while a region's sales for its last week are missing. (src/new_reviews.tests)
- Overrides, closed regions and discontinued products give the right classes and movements in the
  reports. These are compared with models. (src/overrides.tests, src/regions.tests)
- A report's pages all come from one review, it has the right names, and no later load changes it.
  (src/saved_reviews.tests)
- `stock.csv` has the plan as it was when the download began. (src/stock.tests)
- A review is saved at its first try among other writes, which all succeed. Each falls wholly before it
  or after it, and only writes to overrides wait for it. (src/busy.tests, slow/busy_day.py)
- Floods of loads, reviews, writes to overrides or stalled downloads don't keep out other callers, with
  the default 16 connections. (src/turns.tests, src/busy.tests, test/large_plan.py)
- A long history of margins or promotions doesn't stop a load or a review. (test/long_histories.py)
- Only valid tokens are accepted, and each route refuses the roles that it isn't for. A request whose
  token is revoked while it waits or works can't then start saving. (src/access.tests,
  src/accounts.tests)
