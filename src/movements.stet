// The report of what has changed class since the review before, and why.
import format { Flat }
import json { Json }
import sql { Row }
import time { YearMonth }
import server/db { PageRequest, Tx }
import server/verbs { Verbs }
import ./access { User }
import ./classes { Class }
import ./margins { Money }
import ./overrides
import ./paging { Paging }
import ./report_pages { ReportPage }
import ./report_rows { Scope, classed, names }
import ./reviews { Review }

pub fn add_routes(edit router: access.Router) {
  router.query("GET /reviews/:month/movements", list_movements)
}

type Cause = established | requalified | override | override_ended | region_closed | discontinued
Cause is Json
Cause is Row

// If it's discontinued or its region has closed, a product has no rank, margin or class to move to.
data Place is Row { region: Text, category: Text, rank: Int?, sku: Text }
data Change is Row { from_class: Class?, to_class: Class?, cause: Cause, margin: Money? }

Place is Json { writes_null = true }
Change is Json { writes_null = true }

// The queries find Unnamed rows, and `with_names` makes Movements of them.
data Unnamed is Row { place: Place, change: Change }
data Movement is Json, Row { place: Flat<Place>, name: Text, change: Flat<Change> }

fn list_movements(
  _: User,
  edit tx: Tx,
  month: Str,
  scope: Scope,
  paging: Paging,
) -> ReportPage<Movement> {
  wanted = report_pages.wanted(edit tx, month, paging)
  var rows = scope.narrow(changes_of_class(wanted.review))
  if losses_of_class(edit tx, wanted.review) is some(losses) {
    // Postgres sorts the whole of a union for each page, so it only gets the changes that it needs.
    changes = enough_for(edit tx, wanted.page, rows)
    rows = "select * from {changes} union all select * from {scope.narrow(losses)}"
  }

  named = with_names(wanted.review, rows)
  wanted.reply(tx.page<Movement>(named, "region, category, rank, sku", wanted.page))
}

// Keeps the changes up to the first that's past the page, which shows that there's another page.
fn enough_for(edit tx: Tx, page: PageRequest, changes: sql.Rows<Unnamed>) -> sql.Rows<Unnamed> {
  one_more = PageRequest { after: page.after, limit: page.limit + 1 }
  found = tx.page<Place>(changes, "region, category, rank, sku", one_more)
  last = found.items.get(page.limit) else return changes
  changes.where("(region, category, rank) <= ({last.region}, {last.category}, {last.rank})")
}

// The names are added last, since inside a union Postgres would look one up for every row it sorts.
fn with_names(review: Review, rows: sql.Rows<Unnamed>) -> sql.Rows<Movement> {
  """
    select *,
      case cause
        when 'region_closed' then (select name from {names(review.previous)} where sku = moved.sku)
        else (select name from {names(review.month)} where sku = moved.sku)
      end as name
    from {rows} moved
    """
}

// ## Products that have another class

// Compares the classes that this review shows with those that the one before it shows, so each
// change is in one review's table. An override can outlast its product's class, so an earlier one
// only counts if the product had a class then.
fn changes_of_class(review: Review) -> sql.Rows<Unnamed> {
  """
    select standing.region, category, rank, standing.sku,
      coalesce(earlier.class, last_held) as from_class,
      coalesce(chosen.class, held) as to_class,
      case
        when last_held is null then 'established'
        when chosen.id is not null then 'override'
        when earlier.id is not null then 'override_ended'
        else 'requalified'
      end as cause,
      margin
    from {access.standings()}
      left join {overrides.in_force(review.month)} chosen
        on chosen.sku = standing.sku and chosen.region = standing.region
      left join {overrides.in_force(review.previous)} earlier
        on earlier.sku = standing.sku and earlier.region = standing.region and last_held is not null
    where month = {review.month}
      and coalesce(earlier.class, last_held) is distinct from coalesce(chosen.class, held)
    """
}

// ## Products that have lost their class

// The products that were discontinued or whose region closed in this review, if there are any.
fn losses_of_class(edit tx: Tx, review: Review) -> sql.Rows<Unnamed>? {
  closed = closed_regions(edit tx, review)
  dropped = access.discontinued().where("month = {review.month} and last_held is not null")
  if closed.is_empty()
      and tx.one<Text>("select region from {dropped} order by region limit 1") is none {
    return none
  }

  losses: sql.Rows<Unnamed> = """
    select discontinued.region, last_category as category, null::integer as rank, discontinued.sku,
      coalesce(earlier.class, last_held) as from_class, null as to_class,
      'discontinued' as cause, null::numeric as margin
    from {dropped}
      left join {overrides.in_force(review.previous)} earlier
        on earlier.sku = discontinued.sku and earlier.region = discontinued.region
    where last_category is not null
    union all
    select region, category, null, sku, class, null, 'region_closed', null
    from {classed(review.previous)} where region = any({closed})
    """
  losses
}

// A region that has lost all of its classes is still open if its products were discontinued.
fn closed_regions(edit tx: Tx, review: Review) -> List<Text> {
  before = regions_with_classes(edit tx, review.previous)
  emptied = before.difference(regions_with_classes(edit tx, review.month))
  gone = access.discontinued().where("month = {review.month}")
  emptied.keys().filter(region => {
    tx.one<Text>("select sku from {gone} where region = {region} order by sku limit 1") is none
  })
}

// This steps from each region to the next, since `select distinct` would read the whole review.
fn regions_with_classes(edit tx: Tx, month: YearMonth?) -> Set<Text> {
  standings = access.standings().where("month = {month}")
  Set.of(tx.all<Text>("""
    with recursive found (name) as (
      (select region from {standings} order by region limit 1)
      union all
      select (select region from {standings} where region > found.name order by region limit 1)
      from found where name is not null)
    select name from found where name is not null
    """))
}
