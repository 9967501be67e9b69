// Products that are renamed after a review.
import keys
import sql
import server/scenarios
import ./helpers {
  admin, carry, listed, load_five_foods, must_load, run_review, test_keys, with_server,
}
import ./plain_sql { after_upgrade_from, first_class }

with scenarios
with Keys, keys.KeyChecks = test_keys()

fn load_products(rows: [Text]) { must_load("/products", ["sku,name,category"] + rows) }

fn expect_names(month: Str, category: Str, tea: Str, rye: Str, oats: Str) {
  for (report, name) in [
    ("classes?sku=tea", tea),
    ("stock?sku=tea", tea),
    ("new-products", rye),
    ("discontinued", oats),
  ] {
    expect listed("/reviews/{month}/{report}", ["name", "category"]) == ["{name} {category}"]
  }

  expect admin().get("/reviews/{month}/stock.csv").body.contains("north,{category},tea,{tea},")
}

fn expect_june_as_it_was() {
  expect_names("2026-06", "food", "Tea", "Rye", "Oats")
  expect listed("/reviews/2026-06/movements?sku=tea", ["name", "category"]) == ["Tea food"]
}

fn rename_after_june() {
  load_products(["tea,Bleach,home", "rye,Soap,home", "oats,Wax,home"])
  expect listed("/products", ["name"]) == ["Jam", "Wax", "Oil", "Soap", "Bleach"]
  expect_june_as_it_was()
  run_review("2026-07")
  expect_names("2026-07", "home", "Bleach", "Soap", "Wax")
  expect_june_as_it_was()
}

test "a new name first shows in the next review" {
  with_server(() => {
    load_five_foods()
    run_review("2026-06")
    rename_after_june()
  })
}

test "a review from before names were saved keeps the ones that it showed then" {
  june: List<sql.Statement> = [
    first_class("tea", "a_steady").insert("2026-06"),
    "insert into new_product values ('2026-06', 'rye', 'north', 'food', 1, 0)",
    "insert into discontinued values ('2026-06', 'oats', 'north', 'food', 0, 0)",
  ]

  after_upgrade_from(:before_saved_names, june, () => {
    load_five_foods()
    rename_after_june()
  })
}

test "a closed region's movement has the name from the review before" {
  with_server(() => {
    load_five_foods()
    run_review("2026-06")
    load_products(["tea,Bleach,food"])
    must_load("/stores", ["store,region", "leeds,south"])
    run_review("2026-07")
    for name in ["Bleach", "Lye"] {
      load_products(["tea,{name},food"])
      expect listed("/reviews/2026-07/movements?sku=tea", ["region", "cause", "name"])
        == ["north region_closed Tea", "south established Bleach"]
    }
  })
}

test "a discontinued product's movement has the name from its own review" {
  with_server(() => {
    load_five_foods()
    carry("tea", "leeds", ends: "2026-06-30")
    for month in ["2026-06", "2026-07"] { run_review(month) }
    load_products(["tea,Bleach,food"])
    run_review("2026-08")
    load_products(["tea,Lye,food"])
    expect listed("/reviews/2026-08/movements?sku=tea", ["cause", "name"])
      == ["discontinued Bleach"]
  })
}
