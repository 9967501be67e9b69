// The reports of a review's classes, its grid, and the products that it holds apart.
import json { Json }
import sql { Row }
import time { Date, YearMonth }
import server/db { Page, Tx }
import server/row
import server/verbs { Verbs }
import ./access { User }
import ./bands { Percent }
import ./classes { Class }
import ./demand { Ratio }
import ./margins { Money }
import ./overrides
import ./paging { Paging }
import ./report_pages { ReportPage }
import ./report_rows { ClassFilter, Entry, Scope, classed, names, page_of_classed }
import ./reviews { Review }
import ./targets { Target }
import ./usual_sales { WeeklyDemand }

pub fn add_routes(edit router: access.Router) {
  router.query("GET /reviews/:month/classes", list_classes)
  router.query("GET /reviews/:month/new-products", list_new_products)
  router.query("GET /reviews/:month/discontinued", list_discontinued)
  router.query("GET /reviews/:month/grid", show_grid)
}

// ## Classes

fn list_classes(
  _: User,
  edit tx: Tx,
  month: Str,
  scope: Scope,
  filter: ClassFilter,
  paging: Paging,
) -> ReportPage<Entry> {
  wanted = report_pages.wanted(edit tx, month, paging)
  rows = classed(wanted.review.month)
  wanted.reply(page_of_classed<Entry>(edit tx, rows, scope, filter, wanted.page))
}

// ## New and discontinued products

data Unclassed is Row {
  region: Text,
  category: Text,
  sku: Text,
  name: Text,
  first_carried: Date?,
  margin: Money,
  stores: Int,
}

Unclassed is Json { writes_null = true }

fn new_products(review: Review) -> sql.Rows<Unclassed> {
  """
    select *, (select name from {names(review.month)} where sku = new_product.sku) as name
    from {access.new_products()} where month = {review.month}
    """
}

fn list_new_products(
  _: User,
  edit tx: Tx,
  month: Str,
  scope: Scope,
  paging: Paging,
) -> ReportPage<Unclassed> {
  wanted = report_pages.wanted(edit tx, month, paging)
  rows = scope.narrow(new_products(wanted.review))
  wanted.reply(tx.page<Unclassed>(rows, "region, sku", wanted.page))
}

fn discontinued(review: Review) -> sql.Rows<Unclassed> {
  """
    select *, (select name from {names(review.month)} where sku = discontinued.sku) as name
    from {access.discontinued()} where month = {review.month}
    """
}

fn list_discontinued(
  _: User,
  edit tx: Tx,
  month: Str,
  scope: Scope,
  paging: Paging,
) -> ReportPage<Unclassed> {
  wanted = report_pages.wanted(edit tx, month, paging)
  rows = scope.narrow(discontinued(wanted.review))
  wanted.reply(tx.page<Unclassed>(rows, "region, sku", wanted.page))
}

// ## The grid

data Total is Row { class: Class, products: Int, margin: Money }
data Cell is Json { class: Class, products: Int, margin: Money, target: Target }

// A product counts once for each region.
data Grid is Json { month: YearMonth, cells: List<Cell>, new_products: Int, discontinued: Int }

fn show_grid(_: User, edit tx: Tx, month: Str, scope: Scope) -> Grid {
  review = reviews.find(edit tx, month)
  totals = tx.all<Total>("""
    select class, count(*) as products, sum(margin) as margin
    from {scope.narrow(classed(review.month))} group by class
    """)

  cells = targets.of_each_class(edit tx).map(each => {
    total = totals.first_where(found => found.class == each.class)
      else Total { class: each.class, products: 0, margin: 0 }
    Cell { class: each.class, products: total.products, margin: total.margin, target: each.target }
  })

  new = row.required(tx.one<Int>("select count(*) from {scope.narrow(new_products(review))}"))
  gone = row.required(tx.one<Int>("select count(*) from {scope.narrow(discontinued(review))}"))
  Grid { month: review.month, cells, new_products: new, discontinued: gone }
}
