// The units of each product that each store sold in each week.
import csv { Csv }
import json { Json }
import sql { Row }
import time { Date }
import server/db { Page, Tx }
import server/http { Body, CallKey, Request }
import server/verbs { Verbs }
import ./access { User }
import ./catalog
import ./margins
import ./paging { Paging }
import ./uploads { Code, Day, FileRow, Line, Loaded }
import ./weeks { Units }

pub fn add_routes(edit router: access.Router) {
  router.read("GET /sales", list)
  router.with(uploads.limits, group => group.change_after("POST /sales", read_file, load))
}

type Monday = Day where it.weekday() == 1, "must be a Monday"

data Sale is Csv, Json, Row { week: Monday, sku: Code, store: Code, units: Units }

Sale is FileRow {
  fn key(self) -> (Date, Text, Text) { (@week, @sku, @store) }
}

data Filter is http.Query { sku: Code, week: Monday }

fn list(_: User, filter: Filter, paging: Paging) -> Page<Sale> {
  rows: sql.Rows<Sale> = """
    select week, sku, code as store, units
    from {access.sales()}
      join {access.products()} on product.id = product_id
      join {access.stores()} on store.id = store_id
    where sku = {filter.sku} and week = {filter.week}
    """
  db.page<Sale>(rows, "store", paging.page())
}

fn read_file(_: User, take _key: CallKey, request: Request, body: Body) -> List<Line<Sale>> {
  lines = uploads.read<Sale>(request, body)
  today = time.date(Clock.now())
  if lines.first_where(line => line.row.week > today) is some(early) {
    fail early.refusal("that week hasn't begun")
  }

  lines
}

data Stored is Row { week: Date, product_id: Int, store_id: Int, units: Units }
pub data StoreWeek is Row { week: Date, store_id: Int }

fn load(_: User, edit tx: Tx, lines: List<Line<Sale>>) -> Loaded {
  products = catalog.product_ids(edit tx, Set.of(lines.map(line => line.row.sku)))
  stores = catalog.store_ids(edit tx, Set.of(lines.map(line => line.row.store)))

  // The lines are in order of week.
  (first, last) = (lines[0].row.week, lines[lines.size - 1].row.week)
  known_margins = margins.of_products(edit tx, products.all(), first, last)
  sales = lines.map(line => {
    sale = line.row
    product_id = products.find(sale.sku, line)

    // A margin is never deleted, so this ensures that a review can value every sale.
    if sale.units != 0 and known_margins.in_week(product_id, sale.week) is none {
      fail line.refusal("the product has no margin for that week")
    }

    Stored {
      week: sale.week,
      product_id,
      store_id: stores.find(sale.store, line),
      units: sale.units,
    }
  })

  reported = Set.of(sales.map(sale => StoreWeek { week: sale.week, store_id: sale.store_id }))
  _ = tx.insert_all(access.store_weeks(), reported.keys(), "(week, store_id) do nothing")
  rows = tx.insert_all(
    access.sales(),
    sales,
    "(week, product_id, store_id) do update set units = excluded.units",
  )

  Loaded { rows }
}
