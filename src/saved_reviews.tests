// What a saved review shows, whatever is loaded and reviewed before it or after it.
import json
import keys
import server/scenarios { Reply }
import ./helpers {
  admin, carry, load_five_foods, must_load, run_review, sell, test_keys, with_server,
}

with scenarios
with Keys, keys.KeyChecks = test_keys()

type Sku = jam | oil | tea | rye | oats
type Category = food | home
type Shop = leeds | york
type Area = north | south | west

table Period | starts: Str  | ends: Str {
  always     | "2025-01-01" | "2027-01-01"
  long_ago   | "2025-01-01" | "2025-01-31"
  lately     | "2026-06-01" | "2027-01-01"
}

type Load =
  | store(Shop, Area)
  | product(Sku, name: u8, Category)
  | margin(Sku, u8)
  | listing(Sku, Shop, Period)
  | promotion(Sku, Shop, Period)
  | sales(Sku, Shop, u8)

type Loads = List<Load> where it.size <= 6

fn Load.send(self) {
  dates = "sku,store,starts,ends"
  match self {
    :store(shop, area) => must_load("/stores", ["store,region", "{shop},{area}"])
    :product(sku, name, category) =>
      must_load("/products", ["sku,name,category", "{sku},{name},{category}"])
    :margin(sku, margin) =>
      must_load("/margins", ["sku,starts,unit_margin", "{sku},2025-01-01,{margin}"])
    :listing(sku, shop, period) => carry(sku.name, shop.name, period.starts, period.ends)
    :promotion(sku, shop, period) =>
      must_load("/promotions", [dates, "{sku},{shop},{period.starts},{period.ends}"])
    :sales(sku, shop, units) => sell(sku.name, shop.name, [units], 40, 60)
  }
}

// York, in the south, lists the same products as Leeds, so every report has several rows.
fn with_two_regions(scene: fn()) {
  with_server(() => {
    load_five_foods()
    Load.store(:york, :south).send()
    for sku in [Sku.jam, :oil, :tea] { Load.listing(sku, :york, :always).send() }
    for (sku, period) in [(Sku.rye, Period.lately), (:oats, :long_ago)] {
      Load.listing(sku, :york, period).send()
      Load.margin(sku, 1).send()
    }

    sell("tea", "york", [1], 1, 70)
    scene()
  })
}

fn review_after(loads: Loads, month: Str) {
  for load in loads { load.send() }
  run_review(month)
}

const paged: [Str] = ["classes", "stock", "movements", "new-products", "discontinued"]

fn rows_of(page: Reply) -> List<Text> {
  List.filled_by(page.int_at("items.size"), at => page.json_at("items.{at}"))
}

fn expect_pages_from_july(before: Loads, after: Loads) {
  with_two_regions(() => {
    run_review("2026-06")
    review_after(before, "2026-07")
    wholes = paged.map(report => rows_of(admin().get("/reviews/latest/{report}")))
    firsts = paged.map(report => admin().get("/reviews/latest/{report}?limit=1"))
    review_after(after, "2026-09")
    for at, report in paged {
      var page = firsts[at], rows = List<Text>()
      loop {
        expect page.text_at("month") == "2026-07"
        rows += rows_of(page)
        body = json.parse(page.body)
        next = body.root().at("next").opt_text() else break
        page = admin().get("/reviews/latest/{report}?limit=1&after={next}")
      }

      expect rows == wholes[at]
    }
  })
}

test "a report's pages add up to the review that the first came from" (
  before: Loads,
  after: Loads,
) {
  set_time_limit(120s)
  expect_pages_from_july(before, after)
}

test "so do the pages of a closed region's movements, once it has reopened" {
  expect_pages_from_july([:store(:york, :west)], [:store(:york, :south)])
}

fn all_reports(month: Str) -> List<Text> {
  (paged + ["grid", "stock.csv"]).map(report => {
    reply = admin().get("/reviews/{month}/{report}")
    expect reply.status() == 200
    reply.body
  })
}

fn expect_july_to_stay(before: Loads, after: Loads) {
  with_two_regions(() => {
    run_review("2026-06")
    review_after(before, "2026-07")
    shown = all_reports("2026-07")
    for load in after { load.send() }
    expect all_reports("latest") == shown
    run_review("2026-09")
    expect all_reports("2026-07") == shown
  })
}

test "no later load changes a byte of any report" (before: Loads, after: Loads) {
  set_time_limit(120s)
  expect_july_to_stay(before, after)
}

test "nor does one of each kind, after a region has closed" {
  expect_july_to_stay(
    [:store(:york, :west)],
    [
      :store(:york, :south),
      :product(:tea, 1, :home),
      :margin(:tea, 20),
      :listing(:jam, :leeds, :long_ago),
      :promotion(:oil, :leeds, :always),
      :sales(:rye, :leeds, 9),
    ],
  )
}
