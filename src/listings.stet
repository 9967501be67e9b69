// The dates when each store carried each product. A listing with no end goes on.
import csv { Csv }
import json { Json }
import sql { Row }
import time { Date }
import server/db { Page, Tx }
import server/http { Body, CallKey, Request }
import server/verbs { Verbs }
import ./access { User }
import ./catalog
import ./paging { Paging }
import ./uploads { Code, Day, FileRow, Line, Loaded }

pub fn add_routes(edit router: access.Router) {
  router.read("GET /listings", list)
  router.with(uploads.limits, group => group.change_after("POST /listings", read_file, load))
  router.change("DELETE /listings/:id", remove)
}

data Listing is Row { id: Int, sku: Text, store: Text, starts: Date, ends: Date? }
Listing is Json { writes_null = true }

data Filter is http.Query { sku: Code }

fn list(_: User, filter: Filter, paging: Paging) -> Page<Listing> {
  rows: sql.Rows<Listing> = """
    select listing.id, sku, code as store, starts, ends
    from {access.listings()}
      join {access.products()} on product.id = product_id
      join {access.stores()} on store.id = store_id
    where sku = {filter.sku}
    """
  db.page<Listing>(rows, "id", paging.page())
}

data NewListing is Csv { sku: Code, store: Code, starts: Day, ends: Day? }

NewListing is FileRow {
  fn key(self) -> (Text, Text, Date) { (@sku, @store, @starts) }
}

fn read_file(_: User, take _key: CallKey, request: Request, body: Body) -> List<Line<NewListing>> {
  uploads.read<NewListing>(request, body)
}

data Stored is Row { product_id: Int, store_id: Int, starts: Date, ends: Date? }

fn load(_: User, edit tx: Tx, lines: List<Line<NewListing>>) -> Loaded {
  products = catalog.product_ids(edit tx, Set.of(lines.map(line => line.row.sku)))
  stores = catalog.store_ids(edit tx, Set.of(lines.map(line => line.row.store)))
  listings = lines.map(line => {
    new = line.row
    if new.ends is some(last) and last < new.starts {
      fail line.refusal("it ends before it starts")
    }

    Stored {
      product_id: products.find(new.sku, line),
      store_id: stores.find(new.store, line),
      starts: new.starts,
      ends: new.ends,
    }
  })

  rows = tx.insert_all(
    access.listings(),
    listings,
    "(product_id, store_id, starts) do update set ends = excluded.ends",
  )

  Loaded { rows }
}

fn remove(_: User, edit tx: Tx, id: Int) {
  tx.must_change("delete from {access.listings()} where id = {id}")
}
