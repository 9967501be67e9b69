// The reports of a review's classes, its grid, and the products that it holds apart.
import json { Json }
import sql { Row }
import time { Date, YearMonth }
import server/db { Tx }
import server/row
import server/verbs { Verbs }
import ./access { User }
import ./classes { Class }
import ./margins { Money }
import ./paging { Paging }
import ./report_pages { ReportPage }
import ./report_rows { ClassFilter, Entry, Scope, classed, names, page_of_classed }
import ./reviews
import ./targets { Target }

pub fn add_routes(edit router: access.Router) {
  router.query("GET /reviews/:month/classes", list_classes)
  router.query(
    "GET /reviews/:month/new-products",
    (_: User, edit tx: Tx, month: Str, scope: Scope, paging: Paging) => {
      list_unclassed(edit tx, access.new_products(), month, scope, paging)
    },
  )
  router.query(
    "GET /reviews/:month/discontinued",
    (_: User, edit tx: Tx, month: Str, scope: Scope, paging: Paging) => {
      list_unclassed(edit tx, access.discontinued(), month, scope, paging)
    },
  )
  router.query("GET /reviews/:month/grid", show_grid)
}

// ## Classes

fn list_classes(
  _: User,
  edit tx: Tx,
  month: Str,
  scope: Scope,
  filter: ClassFilter,
  paging: Paging,
) -> ReportPage<Entry> {
  wanted = report_pages.wanted(edit tx, month, paging)
  rows = classed(wanted.review.month)
  wanted.reply(page_of_classed<Entry>(edit tx, rows, scope, filter, wanted.page))
}

// ## New and discontinued products

data Unclassed is Row {
  region: Text,
  category: Text,
  sku: Text,
  name: Text,
  first_carried: Date?,
  margin: Money,
  stores: Int,
}

Unclassed is Json { writes_null = true }

// `table` has either the new products or the discontinued ones.
fn unclassed<T: sql.Named>(table: sql.Rows<T>, month: YearMonth) -> sql.Rows<Unclassed> {
  """
    select *, (select name from {names(month)} where sku = apart.sku) as name
    from {table} apart where month = {month}
    """
}

fn list_unclassed<T: sql.Named>(
  edit tx: Tx,
  table: sql.Rows<T>,
  month: Str,
  scope: Scope,
  paging: Paging,
) -> ReportPage<Unclassed> {
  wanted = report_pages.wanted(edit tx, month, paging)
  rows = scope.narrow(unclassed(table, wanted.review.month))
  wanted.reply(tx.page<Unclassed>(rows, "region, sku", wanted.page))
}

// ## The grid

data Total is Row { class: Class, products: Int, margin: Money }
data Cell is Json { class: Class, products: Int, margin: Money, target: Target }

// A product counts once for each region.
data Grid is Json { month: YearMonth, cells: List<Cell>, new_products: Int, discontinued: Int }

fn show_grid(_: User, edit tx: Tx, month: Str, scope: Scope) -> Grid {
  review = reviews.find(edit tx, month)
  totals = tx.all<Total>("""
    select class, count(*) as products, sum(margin) as margin
    from {scope.narrow(classed(review.month))} group by class
    """)

  cells = targets.of_each_class(edit tx).map(each => {
    total = totals.first_where(found => found.class == each.class)
      else Total { class: each.class, products: 0, margin: 0 }
    Cell { class: each.class, products: total.products, margin: total.margin, target: each.target }
  })

  Grid {
    month: review.month,
    cells,
    new_products: count(edit tx, scope.narrow(unclassed(access.new_products(), review.month))),
    discontinued: count(edit tx, scope.narrow(unclassed(access.discontinued(), review.month))),
  }
}

fn count(edit tx: Tx, rows: sql.Rows<Unclassed>) -> Int {
  row.required(tx.one<Int>("select count(*) from {rows}"))
}
