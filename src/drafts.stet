// Works out a month's review, or refuses it. Nothing is saved here.
import error
import json { Json }
import sql { Row }
import tasks
import time { YearMonth }
import server/db { Tx }
import server/http { CallKey, Request }
import ./access { User }
import ./catalog { Named }
import ./classes { Class, LastRow, Outcome, Past, Standing }
import ./evidence { Group, Pasts }
import ./reviews
import ./turns
import ./weeks { Window }

pub data NewReview is Json { month: YearMonth }

pub data Draft {
  month: YearMonth,
  previous: YearMonth?,
  window: Window,
  outcomes: List<(Group, Outcome)>,
  names: List<Named>,
  // The regions that had classed or discontinued products, and now have no stores.
  closed: Set<Text>,
}

// This may take minutes, so it reads one snapshot and locks nothing. Loads go on meanwhile, and
// each is either wholly in the review or wholly out of it.
pub fn work_out(_: User, take _key: CallKey, request: Request, new: NewReview) -> Draft {
  window = finished_window(new.month)
  turns.wait_for(:review, request)
  var no_output = ()
  db.long_snapshot(edit no_output, (tx, _) => {
    previous = reviews.latest(edit tx)?.month
    check_is_later(new.month, previous)
    check_some_store_has_sales(edit tx, window)
    draft = Draft.of(edit tx, new.month, previous, window)

    // This comes last because every other refusal, even of a margin, takes precedence.
    check_each_region_has_sales(edit tx, window)
    draft
  })
}

// ## Refusals

fn finished_window(month: YearMonth) -> Window {
  window = Window.of(month) else fail error.bad_request("that month is too long ago")
  if window.last_date() >= time.date(Clock.now()) {
    fail error.conflict("that month's last week isn't over", code: "too_early")
  }

  window
}

// Otherwise the same sales could be reviewed twice, and count as qualifying twice.
fn check_is_later(month: YearMonth, previous: YearMonth?) {
  if previous is some(last) and last >= month {
    fail error.conflict("that month or a later one has been reviewed", code: "already_reviewed")
  }
}

// This applies even if no region carries anything.
fn check_some_store_has_sales(edit tx: Tx, window: Window) {
  reported = access.store_weeks().where("week = {window.last_monday()}")
  if tx.one<Int>("select store_id from {reported} limit 1") is none { fail no_sales() }
}

// Without its sales, a region's best sellers would qualify as Cs.
pub fn check_each_region_has_sales(edit tx: Tx, window: Window) {
  missing = tx.all<Text>("""
    select distinct region
    from {access.stores()} join {access.listings()} on store_id = store.id
    where starts <= {window.last_date()} and (ends is null or ends >= {window.last_date()})
      and region not in (
        select region from {access.stores()} join {access.store_weeks()} on store_id = store.id
        where week = {window.last_monday()})
    order by region
    """)

  if not missing.is_empty() { fail error.with_field(no_sales(), missing.join(", ")) }
}

fn no_sales() -> error.Error {
  error.conflict("no sales have been loaded for that month's last week", code: "no_sales")
}

// ## The work

fn Draft.of(edit tx: Tx, month: YearMonth, previous: YearMonth?, window: Window) -> Draft {
  CarriedOver { pasts, closed } = carry_over(edit tx, previous)
  var outcomes = List<(Group, Outcome)>(), skus = Set<Text>()
  for group, items in evidence.gather(edit tx, window, pasts) {
    if not tasks.yield_now() { fail error.unavailable("the review was stopped") }
    outcomes.push((group, classes.classify(items, window)))
    for item in items { skus.add(item.sku) }
  }

  Draft { month, previous, window, outcomes, names: catalog.names(edit tx, skus), closed }
}

pub data Spot is Row { sku: Text, region: Text }
data Held is Row { spot: Spot, held: Class, qualified: Class, stores: Int, category: Text }

// `pasts` has the last review's classed and discontinued products in the regions that are still
// open, and `closed` names its other regions.
data CarriedOver { pasts: Pasts, closed: Set<Text> }

fn carry_over(edit tx: Tx, previous: YearMonth?) -> CarriedOver {
  var pasts = Pasts(), closed = Set<Text>()
  open = catalog.open_regions(edit tx)
  each_past(edit tx, previous, (spot, past) => {
    if open.has(spot.region) {
      edit regions = pasts.get_or_insert(spot.sku, Map())
      regions[spot.region] = past
    } else {
      closed.add(spot.region)
    }
  })

  CarriedOver { pasts, closed }
}

fn each_past(edit tx: Tx, month: YearMonth?, visit: fn(Spot, Past)) {
  classed = tx.all<Held>("""
    select sku, region, held, qualified, stores, category
    from {access.standings()} where month = {month}
    """)

  for each in classed {
    standing = Standing { held: each.held, qualified: each.qualified }
    visit(each.spot, :classed(LastRow { standing, stores: each.stores, category: each.category }))
  }

  gone = tx.all<Spot>("select sku, region from {access.discontinued()} where month = {month}")
  for spot in gone { visit(spot, :discontinued) }
}
