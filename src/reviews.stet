// Runs a month's review, and saves its result, which never changes afterward.
import error
import json { Json }
import sql { Row }
import tasks
import time { Date, YearMonth }
import server/db { Page, Tx }
import server/http { CallKey, Created, Request }
import server/verbs { Verbs }
import ./access { Overrides, Table, User }
import ./bands { Percent }
import ./catalog { Named }
import ./classes { Class, Classed, Item, LastRow, Outcome, Past, Standing }
import ./demand { Ratio }
import ./evidence { Group, Pasts }
import ./margins { Money }
import ./paging { Paging }
import ./turns
import ./usual_sales { WeeklyDemand }
import ./weeks { Window }

pub const time_limit = 1h

pub fn add_routes(edit router: access.Router) {
  router.read("GET /reviews", list)
  limits = http.Options { time_limit, cpu: 10s, memory: 4 << 30 }
  router.with(limits, group => group.change_after("POST /reviews", work_out, save))
}

pub data Review is Row {
  month: YearMonth,
  previous: YearMonth?,
  first_day: Date,
  last_day: Date,
  run_by: Int,
  run_at: Moment,
}

Review is Json { writes_null = true }

fn list(_: User, paging: Paging) -> Page<Review> {
  db.page<Review>(access.reviews(), "month desc", paging.page())
}

pub fn latest(edit tx: Tx) -> Review? {
  tx.one<Review>("select * from {access.reviews()} order by month desc limit 1")
}

pub fn of_month(edit tx: Tx, month: YearMonth) -> Review? {
  tx.one<Review>("select * from {access.reviews()} where month = {month}")
}

// `name` is a month, or "latest".
pub fn find(edit tx: Tx, name: Str) -> Review {
  if name == "latest" { return error.found(latest(edit tx)) }
  error.found(of_month(edit tx, error.found(YearMonth.parse(name))))
}

// ## Working it out

data NewReview is Json { month: YearMonth }

data Draft {
  month: YearMonth,
  previous: YearMonth?,
  window: Window,
  outcomes: List<(Group, Outcome)>,
  names: List<Named> = [],
  // The regions that had classed or discontinued products, and now have no stores.
  closed: Set<Text> = Set(),
}

// This may take minutes, so it reads one snapshot and locks nothing. Loads go on meanwhile, and
// each is either wholly in the review or wholly out of it.
fn work_out(_: User, take _key: CallKey, request: Request, new: NewReview) -> Draft {
  window = Window.of(new.month) else fail error.bad_request("that month is too long ago")
  if window.last_date() >= time.date(Clock.now()) {
    fail error.conflict("that month's last week isn't over", code: "too_early")
  }

  turns.wait_for(:review, request)
  var draft = Draft { month: new.month, previous: none, window, outcomes: [] }
  db.long_snapshot(edit draft, (tx, out) => out.fill(edit tx))
  draft
}

fn Draft.fill(edit self, edit tx: Tx) {
  @previous = latest(edit tx)?.month

  // Otherwise the same sales could be reviewed twice, and count as qualifying twice.
  if @previous is some(previous) and previous >= @month {
    fail error.conflict("that month or a later one has been reviewed", code: "already_reviewed")
  }

  last_monday = @window.last_monday()
  if tx.one<Int>("select store_id from {access.store_weeks()} where week = {last_monday} limit 1")
      is none {
    fail no_sales()
  }

  last = @carry_over(edit tx)
  var skus = Set<Text>()
  for group, items in evidence.gather(edit tx, @window, last) {
    if not tasks.yield_now() { fail error.unavailable("the review was stopped") }
    @outcomes.push((group, classes.classify(items, @window)))
    for item in items { skus.add(item.sku) }
  }

  @names = catalog.names(edit tx, skus)

  // This comes last because every other refusal, even of a margin, takes precedence.
  check_each_region_has_sales(edit tx, @window)
}

// Without its sales, a region's best sellers would qualify as Cs.
fn check_each_region_has_sales(edit tx: Tx, window: Window) {
  missing = tx.all<Text>("""
    select distinct region
    from {access.stores()} join {access.listings()} on store_id = store.id
    where starts <= {window.last_date()} and (ends is null or ends >= {window.last_date()})
      and region not in (
        select region from {access.stores()} join {access.store_weeks()} on store_id = store.id
        where week = {window.last_monday()})
    order by region
    """)

  if not missing.is_empty() { fail error.with_field(no_sales(), missing.join(", ")) }
}

fn no_sales() -> error.Error {
  error.conflict("no sales have been loaded for that month's last week", code: "no_sales")
}

data Spot is Row { sku: Text, region: Text }
data Held is Row { spot: Spot, held: Class, qualified: Class, stores: Int, category: Text }

// Returns the last review's classed and discontinued products in the regions that are still open,
// and notes the other regions.
fn Draft.carry_over(edit self, edit tx: Tx) -> Pasts {
  var pasts = Pasts()
  open = catalog.open_regions(edit tx)
  each_past(edit tx, @previous, (spot, past) => {
    if open.has(spot.region) {
      edit regions = pasts.get_or_insert(spot.sku, Map())
      regions[spot.region] = past
    } else {
      @closed.add(spot.region)
    }
  })

  pasts
}

fn each_past(edit tx: Tx, month: YearMonth?, visit: fn(Spot, Past)) {
  classed = tx.all<Held>("""
    select sku, region, held, qualified, stores, category
    from {access.standings()} where month = {month}
    """)

  for each in classed {
    standing = Standing { held: each.held, qualified: each.qualified }
    visit(each.spot, :classed(LastRow { standing, stores: each.stores, category: each.category }))
  }

  gone = tx.all<Spot>("select sku, region from {access.discontinued()} where month = {month}")
  for spot in gone { visit(spot, :discontinued) }
}

// ## Saving it

fn save(caller: User, edit tx: Tx, draft: Draft) -> Created<Review> {
  tables = access.lock_review_tables(edit tx, caller)
  if latest(edit tx)?.month != draft.previous {
    fail error.conflict("another review was saved while this one ran", code: "already_reviewed")
  }

  // Stores and listings may have been loaded while it ran.
  check_each_region_has_sales(edit tx, draft.window)

  review = Review {
    month: draft.month,
    previous: draft.previous,
    first_day: draft.window.first_date(),
    last_day: draft.window.last_date(),
    run_by: caller.id,
    run_at: Clock.now(),
  }

  tx.insert(tables.reviews, review)
  check_regions_are_unchanged(edit tx, draft)
  end_overrides(edit tx, tables.endable_overrides, review, draft)
  _ = tx.insert_all(tables.names, draft.names.map(named => NameRow { month: draft.month, named }))
  for (group, outcome) in draft.outcomes {
    _ = tx.insert_all(
      tables.standings,
      outcome.classed.map(each => standing_row(draft.month, group, each)),
    )
    _ = tx.insert_all(
      tables.new_products,
      outcome.new.map(item => new_row(draft.month, group, item)),
    )
    _ = tx.insert_all(
      tables.discontinued,
      outcome.discontinued.map(item => discontinued_row(draft.month, group, item)),
    )
  }

  Created(review)
}

// The database notes the open regions as a review is added. A later move is left for the next one.
fn check_regions_are_unchanged(edit tx: Tx, draft: Draft) {
  open = Set.of(
    tx.all<Text>("select unnest(open_regions) from {access.reviews()} where month = {draft.month}")
  )

  if open.has_any(draft.closed) or draft.outcomes.any(((group, _)) => not open.has(group.region)) {
    fail error.conflict("a region closed or reopened while it ran", code: "regions_changed")
  }
}

data Endable is Row { id: Int, spot: Spot, class: Class }

// These aren't part of the draft, since a lead may approve or end one while it's worked out.
fn end_overrides(edit tx: Tx, endable: Table<Overrides>, review: Review, draft: Draft) {
  found = tx.all<Endable>("select id, sku, region, class from {endable}")
  if found.is_empty() { return }

  by_spot = Map.of(found, each => (each.spot, each))
  var ids = List<Int>()
  for (group, outcome) in draft.outcomes {
    for each in outcome.classed {
      override = by_spot.get(Spot { sku: each.item.sku, region: group.region }) else continue
      if each.standing.has_caught_up(override.class) { ids.push(override.id) }
    }
  }

  tx.execute("""
    update {endable} set status = 'ended', ended_at = {review.run_at}, until_month = {review.month}
    where id = any({ids})
    """)
}

data NameRow is Row { month: YearMonth, named: Named }

// The columns that every product in a review has.
data Summary is Row {
  month: YearMonth,
  sku: Text,
  region: Text,
  category: Text,
  stores: Int,
  margin: Money,
}

fn summary(month: YearMonth, group: Group, item: Item) -> Summary {
  Summary {
    month,
    sku: item.sku,
    region: group.region,
    category: group.category,
    stores: item.stores,
    margin: Money.units(item.margin),
  }
}

data StandingRow is Row {
  summary: Summary,
  ranking_margin: Money,
  rank: Int,
  share_ahead: Percent?,
  ordinary_weeks: Int,
  variation: Ratio?,
  idle_share: Ratio?,
  weekly_demand: WeeklyDemand?,
  held: Class,
  qualified: Class,
  last_held: Class?,
  last_qualified: Class?,
}

fn standing_row(month: YearMonth, group: Group, classed: Classed) -> StandingRow {
  Classed { item, ranking_margin, place, standing } = classed
  StandingRow {
    summary: summary(month, group, item),
    ranking_margin: Money.units(ranking_margin),
    rank: place.rank,
    share_ahead: place.share_ahead,
    ordinary_weeks: item.demand.ordinary_weeks,
    variation: item.demand.variation,
    idle_share: item.demand.idle_share,
    weekly_demand: item.weekly_demand,
    held: standing.held,
    qualified: standing.qualified,
    last_held: item.past.standing()?.held,
    last_qualified: item.past.standing()?.qualified,
  }
}

data NewRow is Row { summary: Summary, first_carried: Date? }

fn new_row(month: YearMonth, group: Group, item: Item) -> NewRow {
  first_carried = item.first_carried.map(day => Date.from_day_number(day))
  NewRow { summary: summary(month, group, item), first_carried }
}

data DiscontinuedRow is Row { listed: NewRow, last_held: Class?, last_category: Text? }

fn discontinued_row(month: YearMonth, group: Group, item: Item) -> DiscontinuedRow {
  DiscontinuedRow {
    listed: new_row(month, group, item),
    last_held: item.past.standing()?.held,
    last_category: if item.past is :classed(last) { last.category } else { none },
  }
}
