// What planners see of a review.
import json { Json }
import sql { Row }
import time { Date, YearMonth }
import server/db { Page, Tx }
import server/http
import server/row
import server/verbs { Verbs }
import ./access { User }
import ./bands { Percent }
import ./classes { Class }
import ./demand { Ratio }
import ./margins { Money }
import ./overrides
import ./paging { Paging }
import ./report_pages { ReportPage }
import ./reviews { Review }
import ./targets { Target }
import ./uploads { Code }
import ./usual_sales { WeeklyDemand }

pub fn add_routes(edit router: access.Router) {
  router.query("GET /reviews/:month/classes", list_classes)
  router.query("GET /reviews/:month/new-products", list_new_products)
  router.query("GET /reviews/:month/discontinued", list_discontinued)
  router.query("GET /reviews/:month/grid", show_grid)
  router.query("GET /reviews/:month/movements", list_movements)
}

pub data Scope is http.Query { region: Code? = none, category: Code? = none, sku: Code? = none }

fn Scope.narrow<R: Row + sql.Named>(self, take all: sql.Rows<R>) -> sql.Rows<R> {
  var rows = all
  if @region is some(region) { rows = rows.where("region = {region}") }
  if @category is some(category) { rows = rows.where("category = {category}") }
  if @sku is some(sku) { rows = rows.where("sku = {sku}") }
  rows
}

// Look each name up in a subquery. Postgres takes a new month to have no rows, so in a join it
// might read all of its names for each product.
fn names(month: YearMonth?) -> sql.Rows<access.ReviewNames> {
  access.review_names().where("month = {month}")
}

// ## Classes

// `class` is the override's if there is one, and otherwise `held`.
pub data Entry is Row {
  region: Text,
  category: Text,
  rank: Int,
  sku: Text,
  name: Text,
  class: Class,
  override_id: Int?,
  held: Class,
  qualified: Class,
  margin: Money,
  ranking_margin: Money,
  share_ahead: Percent?,
  ordinary_weeks: Int,
  variation: Ratio?,
  idle_share: Ratio?,
  stores: Int,
  weekly_demand: WeeklyDemand? = none,  // Only the stock plan shows this.
}

Entry is Json {
  writes_null = true
  skip weekly_demand
}

pub fn entries(month: YearMonth?) -> sql.Rows<Entry> {
  entries_under(overrides.in_force(month), month)
}

pub fn entries_under(in_force: sql.Rows<access.Overrides>, month: YearMonth?) -> sql.Rows<Entry> {
  """
    select standing.region, standing.category, rank, standing.sku,
      (select name from {names(month)} where sku = standing.sku) as name,
      coalesce(chosen.class, held) as class, chosen.id as override_id, held, qualified,
      margin, coalesce(ranking_margin, margin) as ranking_margin, share_ahead,
      ordinary_weeks, variation, idle_share, stores, weekly_demand
    from {access.standings()}
      left join {in_force} chosen
        on chosen.sku = standing.sku and chosen.region = standing.region
    where month = {month}
    """
}

// A product is pending if it has qualified for another class once.
pub data ClassFilter is http.Query { class: Class? = none, pending: Bool? = none }

fn list_classes(
  _: User,
  edit tx: Tx,
  month: Str,
  scope: Scope,
  filter: ClassFilter,
  paging: Paging,
) -> ReportPage<Entry> {
  wanted = report_pages.wanted(edit tx, month, paging)
  wanted.reply(page_of_entries(edit tx, entries(wanted.review.month), scope, filter, wanted.page))
}

pub fn page_of_entries(
  edit tx: Tx,
  all: sql.Rows<Entry>,
  scope: Scope,
  filter: ClassFilter,
  wanted: db.PageRequest,
) -> Page<Entry> {
  var rows = scope.narrow(all)
  if filter.class is some(class) { rows = rows.where("class = {class}") }
  if filter.pending is some(pending) { rows = rows.where("(qualified <> held) = {pending}") }
  tx.page<Entry>(rows, "region, category, rank, sku", wanted)
}

// ## New and discontinued products

data Unclassed is Row {
  region: Text,
  category: Text,
  sku: Text,
  name: Text,
  first_carried: Date?,
  margin: Money,
  stores: Int,
}

Unclassed is Json { writes_null = true }

fn new_products(review: Review) -> sql.Rows<Unclassed> {
  """
    select *, (select name from {names(review.month)} where sku = new_product.sku) as name
    from {access.new_products()} where month = {review.month}
    """
}

fn list_new_products(
  _: User,
  edit tx: Tx,
  month: Str,
  scope: Scope,
  paging: Paging,
) -> ReportPage<Unclassed> {
  wanted = report_pages.wanted(edit tx, month, paging)
  rows = scope.narrow(new_products(wanted.review))
  wanted.reply(tx.page<Unclassed>(rows, "region, sku", wanted.page))
}

fn discontinued(review: Review) -> sql.Rows<Unclassed> {
  """
    select *, (select name from {names(review.month)} where sku = discontinued.sku) as name
    from {access.discontinued()} where month = {review.month}
    """
}

fn list_discontinued(
  _: User,
  edit tx: Tx,
  month: Str,
  scope: Scope,
  paging: Paging,
) -> ReportPage<Unclassed> {
  wanted = report_pages.wanted(edit tx, month, paging)
  rows = scope.narrow(discontinued(wanted.review))
  wanted.reply(tx.page<Unclassed>(rows, "region, sku", wanted.page))
}

// ## The grid

data Total is Row { class: Class, products: Int, margin: Money }
data Cell is Json { class: Class, products: Int, margin: Money, target: Target }

// A product counts once for each region.
data Grid is Json { month: YearMonth, cells: List<Cell>, new_products: Int, discontinued: Int }

fn show_grid(_: User, edit tx: Tx, month: Str, scope: Scope) -> Grid {
  review = reviews.find(edit tx, month)
  totals = tx.all<Total>("""
    select class, count(*) as products, sum(margin) as margin
    from {scope.narrow(entries(review.month))} group by class
    """)

  cells = targets.of_each_class(edit tx).map(each => {
    total = totals.first_where(found => found.class == each.class)
      else Total { class: each.class, products: 0, margin: 0 }
    Cell { class: each.class, products: total.products, margin: total.margin, target: each.target }
  })

  new = row.required(tx.one<Int>("select count(*) from {scope.narrow(new_products(review))}"))
  gone = row.required(tx.one<Int>("select count(*) from {scope.narrow(discontinued(review))}"))
  Grid { month: review.month, cells, new_products: new, discontinued: gone }
}

// ## Movements

type Cause = established | requalified | override | override_ended | region_closed | discontinued
Cause is Json
Cause is Row

// If it's discontinued or its region has closed, a product has no rank, margin or class to move to.
data Movement is Row {
  region: Text,
  category: Text,
  rank: Int?,
  sku: Text,
  name: Text,
  from_class: Class?,
  to_class: Class?,
  cause: Cause,
  margin: Money?,
}

Movement is Json { writes_null = true }

// A Movement whose name hasn't been looked up yet.
data Unnamed is Row {
  region: Text,
  category: Text,
  rank: Int?,
  sku: Text,
  from_class: Class?,
  to_class: Class?,
  cause: Cause,
  margin: Money?,
}

// Compares the classes that this review shows with those that the one before it shows, so each
// change is in one review's table. An override can outlast its product's class, so an earlier one
// only counts if the product had a class then.
fn changes_of_class(review: Review) -> sql.Rows<Unnamed> {
  """
    select standing.region, category, rank, standing.sku,
      coalesce(earlier.class, last_held) as from_class,
      coalesce(chosen.class, held) as to_class,
      case
        when last_held is null then 'established'
        when chosen.id is not null then 'override'
        when earlier.id is not null then 'override_ended'
        else 'requalified'
      end as cause,
      margin
    from {access.standings()}
      left join {overrides.in_force(review.month)} chosen
        on chosen.sku = standing.sku and chosen.region = standing.region
      left join {overrides.in_force(review.previous)} earlier
        on earlier.sku = standing.sku and earlier.region = standing.region and last_held is not null
    where month = {review.month}
      and coalesce(earlier.class, last_held) is distinct from coalesce(chosen.class, held)
    """
}

// The products that were discontinued or whose region closed in this review, if there are any.
fn losses_of_class(edit tx: Tx, review: Review) -> sql.Rows<Unnamed>? {
  closed = closed_regions(edit tx, review)
  dropped = access.discontinued().where("month = {review.month} and last_held is not null")
  if closed.is_empty()
      and tx.one<Text>("select region from {dropped} order by region limit 1") is none {
    return none
  }

  losses: sql.Rows<Unnamed> = """
    select discontinued.region, last_category as category, null::integer as rank, discontinued.sku,
      coalesce(earlier.class, last_held) as from_class, null as to_class,
      'discontinued' as cause, null::numeric as margin
    from {dropped}
      left join {overrides.in_force(review.previous)} earlier
        on earlier.sku = discontinued.sku and earlier.region = discontinued.region
    where last_category is not null
    union all
    select region, category, null, sku, class, null, 'region_closed', null
    from {entries(review.previous)} where region = any({closed})
    """
  losses
}

// A region that has lost all of its classes is still open if its products were discontinued.
fn closed_regions(edit tx: Tx, review: Review) -> List<Text> {
  before = regions_with_classes(edit tx, review.previous)
  emptied = before.difference(regions_with_classes(edit tx, review.month))
  gone = access.discontinued().where("month = {review.month}")
  emptied.keys().filter(region => {
    tx.one<Text>("select sku from {gone} where region = {region} order by sku limit 1") is none
  })
}

// This steps from each region to the next, since `select distinct` would read the whole review.
fn regions_with_classes(edit tx: Tx, month: YearMonth?) -> Set<Text> {
  standings = access.standings().where("month = {month}")
  Set.of(tx.all<Text>("""
    with recursive found (name) as (
      (select region from {standings} order by region limit 1)
      union all
      select (select region from {standings} where region > found.name order by region limit 1)
      from found where name is not null)
    select name from found where name is not null
    """))
}

fn list_movements(
  _: User,
  edit tx: Tx,
  month: Str,
  scope: Scope,
  paging: Paging,
) -> ReportPage<Movement> {
  wanted = report_pages.wanted(edit tx, month, paging)
  changes = scope.narrow(changes_of_class(wanted.review))
  page = page_of_movements(edit tx, wanted.review, changes, wanted.page)
  losses = losses_of_class(edit tx, wanted.review) else return wanted.reply(page)

  // Postgres sorts the whole of a union for each page, so it's given no more changes than it needs.
  both: sql.Rows<Unnamed> = """
    select * from {up_to_first_after(edit tx, wanted.review, changes, page.next)}
    union all
    select * from {scope.narrow(losses)}
    """
  wanted.reply(page_of_movements(edit tx, wanted.review, both, wanted.page))
}

// The one row past the end of a page shows that there's another page.
fn up_to_first_after(
  edit tx: Tx,
  review: Review,
  changes: sql.Rows<Unnamed>,
  next: Text?,
) -> sql.Rows<Unnamed> {
  after = next else return changes
  following = page_of_movements(edit tx, review, changes, db.PageRequest { after, limit: 1 })
  first = following.items.first() else return changes
  changes.where("(region, category, rank) <= ({first.region}, {first.category}, {first.rank})")
}

// The names are added last, since inside a union Postgres would look one up for every row it sorts.
fn page_of_movements(
  edit tx: Tx,
  review: Review,
  rows: sql.Rows<Unnamed>,
  wanted: db.PageRequest,
) -> Page<Movement> {
  named: sql.Rows<Movement> = """
    select *,
      case cause
        when 'region_closed' then (select name from {names(review.previous)} where sku = moved.sku)
        else (select name from {names(review.month)} where sku = moved.sku)
      end as name
    from {rows} moved
    """
  tx.page<Movement>(named, "region, category, rank, sku", wanted)
}
