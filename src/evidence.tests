import keys
import server/scenarios
import server/test_db
import ./helpers { load_catalog, must_load, test_keys, with_server }

with scenarios
with Keys, keys.KeyChecks = test_keys()

// This begins on Monday 2025-12-01.
const window: Window = Window { first_day: 20_423 }

type Offset = Int where -10 <= it <= 10
type Length = Int where 0 <= it <= 8

// A review looks through a product's periods for every store and week, so repeats would be costly.
test "listings and promotions are read as one period for each unbroken run of days" (
  spans: Map<Offset, Length>,
) {
  if spans.is_empty() { return }
  loaded = spans.map((offset, length) => {
    Period { starts: window.first_day + offset, ends: window.first_day + offset + length }
  })

  with_server(() => {
    load_catalog()
    must_load("/listings", file_of("n1", loaded))
    must_load("/promotions", file_of(each("n1", ""), loaded))
    with db.Pool = db.new_pool(), db.Db = test_db.of_scene() {
      batch = db.snapshot(tx => read_batch(edit tx, [1, 4], window))
      expect_runs(batch.listings, loaded, window.first_day - 10)
      expect_runs(batch.promotions, loaded, window.first_day)
    }
  })
}

fn file_of(store: Str, periods: [Period]) -> List<Text> {
  ["sku,store,starts,ends"] + periods.map(period => {
    ends = period.ends else panic("each of them ends")
    "tea,{store},{Date.from_day_number(period.starts)},{Date.from_day_number(ends)}"
  })
}

fn expect_runs(by_product: Map<Int, List<Dates>>, loaded: [Period], first_day: Int) {
  found = by_product.values().flat_map(all => all.map(dates => dates.period()))
  var runs = 0, was_in = false
  for day in first_day..first_day + 40 {
    is_in = loaded.any(period => period.includes(day))
    expect found.any(period => period.includes(day)) == is_in
    if is_in and not was_in { runs += 1 }
    was_in = is_in
  }

  expect found.size == runs
}
