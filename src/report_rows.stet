// The rows and filters that a review's reports share.
import json { Json }
import sql { Row }
import time { YearMonth }
import server/db { Page, Tx }
import server/http
import ./access
import ./bands { Percent }
import ./classes { Class }
import ./demand { Ratio }
import ./margins { Money }
import ./overrides
import ./uploads { Code }
import ./usual_sales { WeeklyDemand }

pub data Scope is http.Query { region: Code? = none, category: Code? = none, sku: Code? = none }

pub fn Scope.narrow<R: Row + sql.Named>(self, take all: sql.Rows<R>) -> sql.Rows<R> {
  var rows = all
  if @region is some(region) { rows = rows.where("region = {region}") }
  if @category is some(category) { rows = rows.where("category = {category}") }
  if @sku is some(sku) { rows = rows.where("sku = {sku}") }
  rows
}

// Look each name up in a subquery. Postgres takes a new month to have no rows, so in a join it
// might read all of its names for each product.
pub fn names(month: YearMonth?) -> sql.Rows<access.ReviewNames> {
  access.review_names().where("month = {month}")
}

// A row of the report of classes. `class` is the override's if there is one, and otherwise `held`.
pub data Entry is Row {
  region: Text,
  category: Text,
  rank: Int,
  sku: Text,
  name: Text,
  class: Class,
  override_id: Int?,
  held: Class,
  qualified: Class,
  margin: Money,
  ranking_margin: Money,
  share_ahead: Percent?,
  ordinary_weeks: Int,
  variation: Ratio?,
  idle_share: Ratio?,
  stores: Int,
}

pub Entry is Json { writes_null = true }

// A product that has a class. Each report reads just the columns that it needs.
pub data ClassedRow is Row { entry: Entry, weekly_demand: WeeklyDemand? }

pub fn classed(month: YearMonth?) -> sql.Rows<ClassedRow> {
  classed_under(overrides.in_force(month), month)
}

pub fn classed_under(
  in_force: sql.Rows<access.Overrides>,
  month: YearMonth?,
) -> sql.Rows<ClassedRow> {
  """
    select standing.region, standing.category, rank, standing.sku,
      (select name from {names(month)} where sku = standing.sku) as name,
      coalesce(chosen.class, held) as class, chosen.id as override_id, held, qualified,
      margin, coalesce(ranking_margin, margin) as ranking_margin, share_ahead,
      ordinary_weeks, variation, idle_share, stores, weekly_demand
    from {access.standings()}
      left join {in_force} chosen
        on chosen.sku = standing.sku and chosen.region = standing.region
    where month = {month}
    """
}

// A product is pending if it has qualified for another class once.
pub data ClassFilter is http.Query { class: Class? = none, pending: Bool? = none }

pub fn page_of_classed<R: Row + Owned>(
  edit tx: Tx,
  all: sql.Rows<ClassedRow>,
  scope: Scope,
  filter: ClassFilter,
  wanted: db.PageRequest,
) -> Page<R> {
  var rows = scope.narrow(all)
  if filter.class is some(class) { rows = rows.where("class = {class}") }
  if filter.pending is some(pending) { rows = rows.where("(qualified <> held) = {pending}") }
  tx.page<R>(rows, "region, category, rank, sku", wanted)
}
