// What a saved review shows, whatever is loaded and reviewed before it or after it.
import json
import keys
import sql
import server/scenarios { Reply }
import ./helpers {
  admin, carry, listed, load_five_foods, load_three_foods, must_load, new_user, run_review, sell,
  test_keys, with_server,
}
import ./plain_sql { after_upgrade_from, first_class }

with scenarios
with Keys, keys.KeyChecks = test_keys()

// ## Products that are renamed

fn load_products(rows: [Text]) { must_load("/products", ["sku,name,category"] + rows) }

fn expect_names(month: Str, category: Str, tea: Str, rye: Str, oats: Str) {
  for (report, name) in [
    ("classes?sku=tea", tea),
    ("stock?sku=tea", tea),
    ("new-products", rye),
    ("discontinued", oats),
  ] {
    expect listed("/reviews/{month}/{report}", ["name", "category"]) == ["{name} {category}"]
  }

  expect admin().get("/reviews/{month}/stock.csv").body.contains("north,{category},tea,{tea},")
}

fn expect_june_as_it_was() {
  expect_names("2026-06", "food", "Tea", "Rye", "Oats")
  expect listed("/reviews/2026-06/movements?sku=tea", ["name", "category"]) == ["Tea food"]
}

fn rename_after_june() {
  load_products(["tea,Bleach,home", "rye,Soap,home", "oats,Wax,home"])
  expect listed("/products", ["name"]) == ["Jam", "Wax", "Oil", "Soap", "Bleach"]
  expect_june_as_it_was()
  run_review("2026-07")
  expect_names("2026-07", "home", "Bleach", "Soap", "Wax")
  expect_june_as_it_was()
}

test "a new name first shows in the next review" {
  with_server(() => {
    load_five_foods()
    run_review("2026-06")
    rename_after_june()
  })
}

test "a review from before names were saved keeps the ones that it showed then" {
  june: List<sql.Statement> = [
    first_class("tea", "a_steady").insert("2026-06"),
    "insert into new_product values ('2026-06', 'rye', 'north', 'food', 1, 0)",
    "insert into discontinued values ('2026-06', 'oats', 'north', 'food', 0, 0)",
  ]

  after_upgrade_from(:before_saved_names, june, () => {
    load_five_foods()
    rename_after_june()
  })
}

test "a closed region's movement has the name from the review before" {
  with_server(() => {
    load_five_foods()
    run_review("2026-06")
    load_products(["tea,Bleach,food"])
    must_load("/stores", ["store,region", "leeds,south"])
    run_review("2026-07")
    for name in ["Bleach", "Lye"] {
      load_products(["tea,{name},food"])
      expect listed("/reviews/2026-07/movements?sku=tea", ["region", "cause", "name"])
        == ["north region_closed Tea", "south established Bleach"]
    }
  })
}

test "a discontinued product's movement has the name from its own review" {
  with_server(() => {
    load_five_foods()
    carry("tea", "leeds", ends: "2026-06-30")
    for month in ["2026-06", "2026-07"] { run_review(month) }
    load_products(["tea,Bleach,food"])
    run_review("2026-08")
    load_products(["tea,Lye,food"])
    expect listed("/reviews/2026-08/movements?sku=tea", ["cause", "name"])
      == ["discontinued Bleach"]
  })
}

// ## Following pages while later reviews are saved

// Tea is last in June and first in July. `scene` gets the `next` from the first two of June's rows.
fn between_two_pages(report: Str, scene: fn(Text)) {
  with_server(() => {
    load_five_foods()
    run_review("2026-06")
    first = admin().get("/reviews/latest/{report}?limit=2")
    expect (first.text_at("items.0.sku"), first.text_at("items.1.sku")) == ("jam", "oil")
    must_load("/margins", ["sku,starts,unit_margin", "tea,2025-01-01,20.00"])
    run_review("2026-07")
    scene(first.text_at("next"))
    expect first.text_at("month") == "2026-06"
  })
}

test "the next page is from the same review, even if that's no longer the latest" {
  (report, fields, tea) = each(
    ("stock", "sku class weekly_demand units_to_hold", "tea b_steady 10.00 30"),
    ("classes", "sku class", "tea b_steady"),
    ("movements", "sku cause", "tea established"),
  )

  between_two_pages(report, next => {
    path = "/reviews/latest/{report}?limit=2&after={next}"
    expect listed(path, fields.words().list()) == [tea]
    last = admin().get(path)
    expect last.text_at("month") == "2026-06" and not last.body.contains("next")
    expect listed("/reviews/latest/stock?limit=2", ["sku"]) == ["tea", "jam"]
    expect admin().get("/reviews/latest/stock?limit=2").text_at("month") == "2026-07"
  })
}

test "a path that names a month only takes that review's pages" {
  between_two_pages("stock", next => {
    expect listed("/reviews/2026-06/stock?after={next}", ["sku"]) == ["tea"]
    expect admin().get("/reviews/2026-07/stock?after={next}").status() == 400
    expect admin().get("/reviews/2026-08/stock?after={next}").status() == 404
    expect admin().get("/reviews/latest/movements").body == `{"month":"2026-07","items":[]}`
  })
}

test "an after that no page gave is refused" {
  between_two_pages("stock", next => {
    place = next.trim_prefix("2026-06_")
    for after in ["x", "2026-06", "2026-06_", "2026-06_x", "{place}", "2026-05_{place}"] {
      for month in ["latest", "2026-06"] {
        expect admin().get("/reviews/{month}/stock?after={after}").status() == 400
      }
    }
  })
}

test "a later page and an older grid have today's targets" {
  with_server(() => {
    load_three_foods()
    run_review("2026-06")
    next = admin().get("/reviews/latest/stock?limit=2").text_at("next")
    run_review("2026-07")
    target = `{"service_level":97,"weeks_of_cover":5}`
    expect new_user("lee", "lead").put("/targets/b_steady", target).status() == 204

    page = "/reviews/latest/stock?limit=2&after={next}"
    expect listed(page, ["sku", "weeks_of_cover", "units_to_hold"]) == ["tea 5.0 50"]
    grid = admin().get("/reviews/2026-06/grid")
    expect grid.text_at("cells.3.class") == "b_steady"
    expect grid.json_at("cells.3.target.weeks_of_cover") == "5.0"
    expect admin().get("/reviews/latest/stock.csv").header("content-disposition")
      == `attachment; filename="stock-2026-07.csv"; filename*=UTF-8''stock-2026-07.csv`
  })
}

// ## Any loads

type Sku = jam | oil | tea | rye | oats
type Category = food | home
type Shop = leeds | york
type Area = north | south | west

table Period | starts: Str  | ends: Str {
  always     | "2025-01-01" | "2027-01-01"
  long_ago   | "2025-01-01" | "2025-01-31"
  lately     | "2026-06-01" | "2027-01-01"
}

type Load =
  | store(Shop, Area)
  | product(Sku, name: u8, Category)
  | margin(Sku, u8)
  | listing(Sku, Shop, Period)
  | promotion(Sku, Shop, Period)
  | sales(Sku, Shop, u8)

type Loads = List<Load> where it.size <= 6

fn Load.send(self) {
  dates = "sku,store,starts,ends"
  match self {
    :store(shop, area) => must_load("/stores", ["store,region", "{shop},{area}"])
    :product(sku, name, category) =>
      must_load("/products", ["sku,name,category", "{sku},{name},{category}"])
    :margin(sku, margin) =>
      must_load("/margins", ["sku,starts,unit_margin", "{sku},2025-01-01,{margin}"])
    :listing(sku, shop, period) => carry(sku.name, shop.name, period.starts, period.ends)
    :promotion(sku, shop, period) =>
      must_load("/promotions", [dates, "{sku},{shop},{period.starts},{period.ends}"])
    :sales(sku, shop, units) => sell(sku.name, shop.name, [units], 40, 60)
  }
}

// York, in the south, lists the same products as Leeds, so every report has several rows.
fn with_two_regions(scene: fn()) {
  with_server(() => {
    load_five_foods()
    Load.store(:york, :south).send()
    for sku in [Sku.jam, :oil, :tea] { Load.listing(sku, :york, :always).send() }
    for (sku, period) in [(Sku.rye, Period.lately), (:oats, :long_ago)] {
      Load.listing(sku, :york, period).send()
      Load.margin(sku, 1).send()
    }

    sell("tea", "york", [1], 1, 70)
    scene()
  })
}

fn review_after(loads: Loads, month: Str) {
  for load in loads { load.send() }
  run_review(month)
}

const paged: [Str] = ["classes", "stock", "movements", "new-products", "discontinued"]

fn rows_of(page: Reply) -> List<Text> {
  List.filled_by(page.int_at("items.size"), at => page.json_at("items.{at}"))
}

fn expect_pages_from_july(before: Loads, after: Loads) {
  with_two_regions(() => {
    run_review("2026-06")
    review_after(before, "2026-07")
    wholes = paged.map(report => rows_of(admin().get("/reviews/latest/{report}")))
    firsts = paged.map(report => admin().get("/reviews/latest/{report}?limit=1"))
    review_after(after, "2026-09")
    for at, report in paged {
      var page = firsts[at], rows = List<Text>()
      loop {
        expect page.text_at("month") == "2026-07"
        rows += rows_of(page)
        body = json.parse(page.body)
        next = body.root().at("next").opt_text() else break
        page = admin().get("/reviews/latest/{report}?limit=1&after={next}")
      }

      expect rows == wholes[at]
    }
  })
}

test "a report's pages add up to the review that the first came from" (
  before: Loads,
  after: Loads,
) {
  set_time_limit(120s)
  expect_pages_from_july(before, after)
}

test "so do the pages of a closed region's movements, once it has reopened" {
  expect_pages_from_july([:store(:york, :west)], [:store(:york, :south)])
}

fn all_reports(month: Str) -> List<Text> {
  (paged + ["grid", "stock.csv"]).map(report => {
    reply = admin().get("/reviews/{month}/{report}")
    expect reply.status() == 200
    reply.body
  })
}

fn expect_july_to_stay(before: Loads, after: Loads) {
  with_two_regions(() => {
    run_review("2026-06")
    review_after(before, "2026-07")
    shown = all_reports("2026-07")
    for load in after { load.send() }
    expect all_reports("latest") == shown
    run_review("2026-09")
    expect all_reports("2026-07") == shown
  })
}

test "no later load changes a byte of any report" (before: Loads, after: Loads) {
  set_time_limit(120s)
  expect_july_to_stay(before, after)
}

test "nor does one of each kind, after a region has closed" {
  expect_july_to_stay(
    [:store(:york, :west)],
    [
      :store(:york, :south),
      :product(:tea, 1, :home),
      :margin(:tea, 20),
      :listing(:jam, :leeds, :long_ago),
      :promotion(:oil, :leeds, :always),
      :sales(:rye, :leeds, 9),
    ],
  )
}
