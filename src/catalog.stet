// The stores with their regions, and the products with their categories.
import csv { Csv }
import json { Json }
import sql { Row }
import server/db { Page, Tx }
import server/http { Body, CallKey, Request }
import server/verbs { Verbs }
import ./access { User }
import ./paging { Paging }
import ./uploads { Code, FileRow, Line, Loaded }

pub fn add_routes(edit router: access.Router) {
  router.read("GET /stores", list_stores)
  router.read("GET /products", list_products)
  router.with(uploads.limits, group => {
    group.change_after("POST /stores", read_stores, load_stores)
    group.change_after("POST /products", read_products, load_products)
  })
}

data Store is Csv, Json { store: Code, region: Code }
Store is Row { store as "code" }

Store is FileRow {
  fn key(self) -> Text { @store }
}

fn list_stores(_: User, paging: Paging) -> Page<Store> {
  db.page<Store>(access.stores(), "code", paging.page())
}

// A region is open for as long as it has a store.
pub fn open_regions(edit tx: Tx) -> Set<Text> {
  Set.of(tx.all<Text>("select distinct region from {access.stores()}"))
}

fn read_stores(_: User, take _key: CallKey, request: Request, body: Body) -> List<Store> {
  uploads.read<Store>(request, body).map(line => line.row)
}

fn load_stores(_: User, edit tx: Tx, stores: List<Store>) -> Loaded {
  rows = tx.insert_all(access.stores(), stores, "(code) do update set region = excluded.region")
  Loaded { rows }
}

type Name = Text
  where 1 <= it.char_count() <= 500 and not it.has(0), "must have 1 to 500 characters, and no NUL"

data Product is Csv, Json, Row { sku: Code, name: Name, category: Code }

Product is FileRow {
  fn key(self) -> Text { @sku }
}

fn list_products(_: User, paging: Paging) -> Page<Product> {
  db.page<Product>(access.products(), "sku", paging.page())
}

pub data Named is Row { sku: Text, name: Text }

pub fn names(edit tx: Tx, skus: Set<Text>) -> List<Named> {
  tx.all<Named>("select sku, name from {access.products()} where sku = any({skus})")
}

fn read_products(_: User, take _key: CallKey, request: Request, body: Body) -> List<Product> {
  uploads.read<Product>(request, body).map(line => line.row)
}

fn load_products(_: User, edit tx: Tx, products: List<Product>) -> Loaded {
  rows = tx.insert_all(
    access.products(),
    products,
    "(sku) do update set name = excluded.name, category = excluded.category",
  )

  Loaded { rows }
}

// ## Finding the stores and products that a file names

pub type Ids { by_code: Map<Text, Int>, noun: Literal }

data Coded is Row { code: Text, id: Int }

pub fn store_ids(edit tx: Tx, codes: Set<Text>) -> Ids {
  found = tx.all<Coded>("select code, id from {access.stores()} where code = any({codes})")
  Ids { by_code: Map.of(found, each => (each.code, each.id)), noun: "store" }
}

pub fn product_ids(edit tx: Tx, skus: Set<Text>) -> Ids {
  found = tx.all<Coded>("select sku as code, id from {access.products()} where sku = any({skus})")
  Ids { by_code: Map.of(found, each => (each.code, each.id)), noun: "product" }
}

pub fn Ids.all(self) -> List<Int> { @by_code.values() }

// Refuses the file if the code on this line isn't known.
pub fn Ids.find<T>(self, code: Str, line: Line<T>) -> Int {
  @by_code.get(code) else fail line.refusal("there's no such {@noun}")
}
