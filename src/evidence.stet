// Reads what has been loaded for a review's window, and sums it up for each product in each region.
// The sales can be far larger than memory, so they're read for a few products at a time.
import sql { Row }
import time { Date }
import server/db { Tx }
import ./access
import ./classes { Item, Past }
import ./demand
import ./launches
import ./margins { Margins }
import ./sales { StoreWeek }
import ./usual_sales
import ./weeks { History, Period, Units, Window, weeks_per_review }

// The products that compete with each other.
pub data Group { region: Text, category: Text }

// By SKU, and then by region.
pub type Pasts = Map<Text, Map<Text, Past>>

data Product is Row { id: Int, sku: Text, category: Text }

// With 52 weeks for each, this is about a million sales.
const store_products_per_batch = 20_000

pub fn gather(edit tx: Tx, window: Window, last: Pasts) -> Map<Group, List<Item>> {
  stores = read_stores(edit tx, window)
  reported = reported_weeks(stores)
  products = tx.all<Product>("select * from {access.products()} order by id")
  var groups = Map<Group, List<Item>>()
  for some_products in products.chunks(max(store_products_per_batch / max(stores.size, 1), 1)) {
    batch = read_batch(edit tx, some_products.map(product => product.id), window)
    for product in some_products {
      regions = by_region(batch.trading_of(product.id, stores, window), last.get(product.sku))
      for name, region in regions {
        group = Group { region: name, category: product.category }
        is_reported = reported.get(name) else panic("each region in a review has a store")
        groups.get_or_insert(group, []).push(region.summary(product.sku, is_reported, window))
      }
    }
  }

  groups
}

// ## Reading

// `no_sales` has 0 for each week that the store has reported, and none for the rest.
data Store { region: Text, no_sales: List<Units?> }
data StoreRow is Row { id: Int, region: Text }

fn read_stores(edit tx: Tx, window: Window) -> Map<Int, Store> {
  var stores = Map.of(tx.all<StoreRow>("select * from {access.stores()}"), store => {
    (
      store.id,
      Store { region: store.region, no_sales: List.filled<Units?>(weeks_per_review, none) },
    )
  })

  reported = tx.all<StoreWeek>(
    "select * from {access.store_weeks()} where week = any({window.mondays()}::date[])"
  )

  for report in reported {
    edit store = stores.get(report.store_id) else panic("a store is never deleted")
    store.no_sales[window.week_of(report.week)] = 0
  }

  stores
}

// Says, for each region and week, whether any store there has reported.
fn reported_weeks(stores: Map<Int, Store>) -> Map<Text, List<Bool>> {
  var regions = Map<Text, List<Bool>>()
  for _, store in stores {
    edit is_reported = regions.get_or_insert(store.region, List.filled(weeks_per_review, false))
    for week, units in store.no_sales {
      if units is not none { is_reported[week] = true }
    }
  }

  regions
}

// A listing or a promotion. Only a promotion can be for all stores, and only a listing endless.
data Dates is Row { product_id: Int, store_id: Int?, starts: Date, ends: Date? }

fn Dates.period(self) -> Period {
  Period { starts: @starts.day_number(), ends: @ends.map(last => last.day_number()) }
}

data WeekOfSales is Row { product_id: Int, week: Date, store_ids: List<Int>, units: List<Units> }

// Each Map's key is a product's id.
data Batch {
  listings: Map<Int, List<Dates>>,
  promotions: Map<Int, List<Dates>>,
  sales: Map<Int, List<WeekOfSales>>,
  margins: Margins,
}

// Periods that overlap or adjoin are joined, since each is looked at for every store and week.
fn read_batch(edit tx: Tx, ids: [Int], window: Window) -> Batch {
  (low, high) = (ids[0], ids[ids.size - 1])

  // Those that ended before the window still show when the product was first carried.
  listings = tx.all<Dates>("""
    select product_id, store_id, lower(days) as starts, upper(days) - 1 as ends
    from (
      select product_id, store_id, unnest(range_agg(daterange(starts, ends, '[]'))) as days
      from {access.listings()}
      where product_id between {low} and {high} and starts <= {window.last_date()}
      group by product_id, store_id) joined
    """)

  promotions = tx.all<Dates>("""
    select product_id, store_id, lower(days) as starts, upper(days) - 1 as ends
    from (
      select product_id, store_id, unnest(range_agg(daterange(starts, ends, '[]'))) as days
      from {access.promotions()}
      where product_id between {low} and {high}
        and starts <= {window.last_date()} and ends >= {window.first_date()}
      group by product_id, store_id) joined
    """)

  // Naming each week lets the index skip to these products within it.
  sales = tx.all<WeekOfSales>("""
    select product_id, week, array_agg(store_id) as store_ids, array_agg(units) as units
    from {access.sales()}
    where week = any({window.mondays()}::date[]) and product_id between {low} and {high}
    group by week, product_id
    """)

  Batch {
    listings: listings.group_by(listing => listing.product_id),
    promotions: promotions.group_by(promotion => promotion.product_id),
    sales: sales.group_by(week => week.product_id),
    margins: margins.of_products(edit tx, ids, window.first_date(), window.last_monday()),
  }
}

// ## Summing up

// One product in one store. Its margin includes every week's sales, even those on promotion.
data Trading { region: Text, history: History, cents: i128 = 0 }

fn no_trading(stores: Map<Int, Store>, store_id: Int) -> Trading {
  store = stores.get(store_id) else panic("a store is never deleted")
  Trading {
    region: store.region,
    history: History { sales: store.no_sales, carried: [], promoted: [] },
  }
}

// Returns an item for each store that has carried the product, or sold it in the window.
fn Batch.trading_of(
  self,
  product_id: Int,
  stores: Map<Int, Store>,
  window: Window,
) -> List<Trading> {
  var by_store = Map<Int, Trading>()
  for listing in @listings.get(product_id) else [] {
    store_id = listing.store_id else panic("a listing has a store")
    edit trading = by_store.get_or_insert_by(store_id, () => no_trading(stores, store_id))
    trading.history.carried.push(listing.period())
  }

  for sold in @sales.get(product_id) else [] {
    (week, unit_margin) = (window.week_of(sold.week), @margins.in_week(product_id, sold.week))
    for at, store_id in sold.store_ids {
      units = sold.units[at]
      if units == 0 { continue }
      margin = unit_margin else panic("a sale is only loaded if it has a margin")
      edit trading = by_store.get_or_insert_by(store_id, () => no_trading(stores, store_id))
      trading.history.sales[week] = units
      trading.cents += units * margin.units
    }
  }

  for promotion in @promotions.get(product_id) else [] {
    if promotion.store_id is some(store_id) {
      if edit by_store.get(store_id) is some(trading) {
        trading.history.promoted.push(promotion.period())
      }
    } else {
      for _, edit trading in by_store { trading.history.promoted.push(promotion.period()) }
    }
  }

  by_store.values()
}

// One product in one region.
data Region { stores: List<History> = [], cents: i128 = 0, past: Past = :new_or_absent }

// Each region in `last` is among these, even if none of its stores has the product any more.
fn by_region(take stores: List<Trading>, last: read Map<Text, Past>?) -> Map<Text, Region> {
  var regions = Map<Text, Region>()
  if last is some(pasts) {
    for name, past in pasts { regions[name] = Region { past } }
  }

  for trading in take stores {
    edit region = regions.get_or_insert(trading.region, Region {})
    region.cents += trading.cents
    region.stores.push(trading.history)
  }

  regions
}

fn Region.summary(self, sku: Str, is_reported: [Bool], window: Window) -> Item {
  Item {
    sku,
    first_carried: @stores.flat_map(store => store.carried.map(period => period.starts)).min(),
    stores: @stores.count(store => store.is_carried_on(window.last_day())),
    margin: classes.checked_margin(sku, @cents),
    exposure: launches.exposure(@stores, is_reported, window),
    demand: demand.measure(@stores, window),
    weekly_demand: usual_sales.weekly_demand(@stores, window),
    past: @past,
  }
}
