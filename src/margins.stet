// What each product earns for each unit that's sold, from a given date until its next margin.
import csv { Csv }
import json { Json }
import sql { Row }
import time { Date }
import server/db { Page, Tx }
import server/http { Body, CallKey, Request }
import server/verbs { Verbs }
import ./access { User }
import ./catalog
import ./paging { Paging }
import ./uploads { Code, Day, FileRow, Line, Loaded }

pub fn add_routes(edit router: access.Router) {
  router.read("GET /margins", list)
  router.with(uploads.limits, group => group.change_after("POST /margins", read_file, load))
}

pub type Money = Decimal(2)
pub type UnitMargin = Money where -1_000_000_000 <= it <= 1_000_000_000

data Margin is Csv, Json, Row { sku: Code, starts: Day, unit_margin: UnitMargin }

Margin is FileRow {
  fn key(self) -> (Text, Date) { (@sku, @starts) }
}

data Filter is http.Query { sku: Code }

fn list(_: User, filter: Filter, paging: Paging) -> Page<Margin> {
  rows: sql.Rows<Margin> = """
    select sku, starts, unit_margin
    from {access.margins()} join {access.products()} on product.id = product_id
    where sku = {filter.sku}
    """
  db.page<Margin>(rows, "starts", paging.page())
}

fn read_file(_: User, take _key: CallKey, request: Request, body: Body) -> List<Line<Margin>> {
  uploads.read<Margin>(request, body)
}

pub data Stored is Row { product_id: Int, starts: Date, unit_margin: UnitMargin }

fn load(_: User, edit tx: Tx, lines: List<Line<Margin>>) -> Loaded {
  products = catalog.product_ids(edit tx, Set.of(lines.map(line => line.row.sku)))
  margins = lines.map(line => Stored {
    product_id: products.find(line.row.sku, line),
    starts: line.row.starts,
    unit_margin: line.row.unit_margin,
  })

  rows = tx.insert_all(
    access.margins(),
    margins,
    "(product_id, starts) do update set unit_margin = excluded.unit_margin",
  )

  Loaded { rows }
}

// Some products' margins, each in order of date.
pub type Margins { by_product: Map<Int, List<Stored>> }

// Reads only the margins that apply to the weeks from `first_monday` to `last_monday`.
pub fn of_products(edit tx: Tx, ids: [Int], first_monday: Date, last_monday: Date) -> Margins {
  found = tx.all<Stored>("""
    select distinct on (product_id, week) *, greatest(starts - {first_monday}::date, 0) / 7 as week
    from {access.margins()}
    where product_id = any({ids}) and starts < {last_monday}::date + 7
    order by product_id, week, starts desc
    """)

  Margins { by_product: found.group_by(margin => margin.product_id) }
}

// A week goes by its Sunday, so that a product that's launched in midweek has a margin for it.
pub fn Margins.in_week(self, product_id: Int, monday: Date) -> UnitMargin? {
  // It's called for each row of a sales file, so a long history mustn't slow it down.
  margins = try @by_product.get(product_id)
  sunday = monday.day_number() + 6
  begun = margins.partition_point(margin => margin.starts.day_number() <= sunday)
  margins[..begun].last()?.unit_margin
}
