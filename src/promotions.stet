// The dates when each product was promoted. A promotion with no store ran in all of them.
import csv { Csv }
import json { Json }
import sql { Row }
import time { Date }
import server/db { Page, Tx }
import server/http { Body, CallKey, Request }
import server/verbs { Verbs }
import ./access { User }
import ./catalog
import ./paging { Paging }
import ./uploads { Code, Day, FileRow, Line, Loaded }

pub fn add_routes(edit router: access.Router) {
  router.read("GET /promotions", list)
  router.with(uploads.limits, group => group.change_after("POST /promotions", read_file, load))
  router.change("DELETE /promotions/:id", remove)
}

data Promotion is Row { id: Int, sku: Text, store: Text?, starts: Date, ends: Date }
Promotion is Json { writes_null = true }

data Filter is http.Query { sku: Code }

fn list(_: User, filter: Filter, paging: Paging) -> Page<Promotion> {
  rows: sql.Rows<Promotion> = """
    select promotion.id, sku, code as store, starts, ends
    from {access.promotions()}
      join {access.products()} on product.id = product_id
      left join {access.stores()} on store.id = store_id
    where sku = {filter.sku}
    """
  db.page<Promotion>(rows, "id", paging.page())
}

data NewPromotion is Csv { sku: Code, store: Code?, starts: Day, ends: Day }

// The end is part of the key, or a short promotion would replace a longer one that began with it.
NewPromotion is FileRow {
  fn key(self) -> (Text, Text, Date, Date) { (@sku, @store else "", @starts, @ends) }
}

fn read_file(
  _: User,
  take _key: CallKey,
  request: Request,
  body: Body,
) -> List<Line<NewPromotion>> {
  uploads.read<NewPromotion>(request, body)
}

data Stored is Row { product_id: Int, store_id: Int?, starts: Date, ends: Date }

fn load(_: User, edit tx: Tx, lines: List<Line<NewPromotion>>) -> Loaded {
  products = catalog.product_ids(edit tx, Set.of(lines.map(line => line.row.sku)))
  stores = catalog.store_ids(edit tx, Set.of(lines.filter_map(line => line.row.store)))
  promotions = lines.map(line => {
    new = line.row
    if new.ends < new.starts { fail line.refusal("it ends before it starts") }
    Stored {
      product_id: products.find(new.sku, line),
      store_id: new.store.map(store => stores.find(store, line)),
      starts: new.starts,
      ends: new.ends,
    }
  })

  _ = tx.insert_all(access.promotions(), promotions, "do nothing")
  Loaded { rows: promotions.size }
}

fn remove(_: User, edit tx: Tx, id: Int) {
  tx.must_change("delete from {access.promotions()} where id = {id}")
}
