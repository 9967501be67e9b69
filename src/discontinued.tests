// The end of a product's life, and its return.
import keys
import server/scenarios
import ./helpers {
  admin, ask_for_override, carry, listed, load_tea_and_jam, load_three_foods, moves_in, must_load,
  run_review, sell, test_keys, with_server,
}

with scenarios
with Keys, keys.KeyChecks = test_keys()

// Jam outsells tea ten to one, until its listing ends in July.
fn with_jam_dropped(months: [Str], scene: fn()) {
  with_server(() => {
    load_tea_and_jam()
    sell("tea", "leeds", [10], 1, 70)
    carry("jam", "leeds", ends: "2026-07-12")
    sell("jam", "leeds", [100], 1, 54)
    for month in months { run_review(month) }
    scene()
  })
}

const summer: [Str] = ["2026-06", "2026-07", "2026-08"]

fn classes_in(month: Str) -> List<Text> { listed("/reviews/{month}/classes", ["sku", "class"]) }
fn gone_in(month: Str) -> List<Text> { listed("/reviews/{month}/discontinued", ["sku"]) }

fn plan_for_jam(month: Str) -> List<Text> {
  listed("/reviews/{month}/stock?sku=jam", ["stores", "weekly_demand", "units_to_hold"])
}

test "a product is discontinued in the second review in which no store carries it" {
  with_jam_dropped(summer, () => {
    for month in summer[..2] {
      expect classes_in(month) == ["jam a_steady", "tea b_steady"] and gone_in(month).is_empty()
    }

    expect plan_for_jam("2026-07") == ["0 0.00 0"] and plan_for_jam("2026-08").is_empty()
    expect listed("/reviews/2026-08/classes", ["sku", "rank", "held", "qualified"])
      == ["tea 1 b_steady a_steady"]
    expect listed("/reviews/2026-08/new-products", ["sku"]).is_empty()
    expect admin().get("/reviews/2026-08/discontinued").json_at("items")
      == `[{"region":"north","category":"food","sku":"jam","name":"Jam",`
        + `"first_carried":"2025-01-01","margin":4500.00,"stores":0}]`
    expect admin().get("/reviews/2026-08/movements").json_at("items")
      == `[{"region":"north","category":"food","rank":null,"sku":"jam","name":"Jam",`
        + `"from_class":"a_steady","to_class":null,"cause":"discontinued","margin":null}]`

    grid = admin().get("/reviews/2026-08/grid")
    expect List.filled_by(9, at => grid.int_at("cells.{at}.products")).sum() == 1
    expect grid.int_at("discontinued") == 1
    expect admin().get("/reviews/2026-08/grid?sku=tea").int_at("discontinued") == 0
    expect listed("/reviews/2026-08/discontinued?region=south", ["sku"]).is_empty()

    refusal = ask_for_override(admin(), "jam", "a_steady")
    expect refusal.status() == 409 and refusal.text_at("code") == "not_established"
  })
}

test "a discontinued product moves once, and has a class as soon as it's carried again" {
  with_jam_dropped(summer, () => {
    run_review("2026-09")
    expect gone_in("2026-09") == ["jam"]
    expect moves_in("2026-09") == ["tea b_steady a_steady requalified"]

    carry("jam", "leeds", "2026-10-05")
    sell("jam", "leeds", [100], 67, 70)
    run_review("2026-10")
    expect gone_in("2026-10").is_empty()
    expect listed("/reviews/2026-10/classes?sku=jam", ["class", "ranking_margin"])
      == ["a_steady 4000.00"]
    expect plan_for_jam("2026-10") == ["1 100.00 200"]
    expect moves_in("2026-10") == ["jam null a_steady established"]
  })
}

test "a product that had no class is discontinued at once, with no movement" {
  with_jam_dropped(["2026-07"], () => {
    expect gone_in("2026-07") == ["jam"] and classes_in("2026-07") == ["tea a_steady"]
    expect moves_in("2026-07") == ["tea null a_steady established"]
  })
}

test "a product that's dropped while it's new stays new for its 13 weeks, and never moves" {
  with_server(() => {
    load_three_foods()
    must_load("/products", ["sku,name,category", "rye,Rye,home"])
    carry("rye", "leeds", "2026-06-01", "2026-06-14")
    for month in summer { run_review(month) }
    expect summer.map(month => listed("/reviews/{month}/new-products", ["sku", "stores"]))
      == [["rye 0"], ["rye 0"], []]
    expect summer.map(month => gone_in(month)) == [[], [], ["rye"]]
    for month in summer {
      expect listed("/reviews/{month}/movements?sku=rye", ["sku"]).is_empty()
    }
  })
}

test "a discontinued product is listed in its category, and moves from the one that it had" {
  with_jam_dropped(summer[..2], () => {
    must_load("/products", ["sku,name,category", "jam,Jam,clearance"])
    run_review("2026-08")
    expect listed("/reviews/2026-08/discontinued", ["category"]) == ["clearance"]
    expect listed("/reviews/2026-08/movements", ["category"]) == ["food"]
  })
}

test "a discontinued product isn't new again if its listing is deleted" {
  with_jam_dropped(summer, () => {
    expect admin().delete("/listings/2").status() == 204
    run_review("2026-09")
    expect gone_in("2026-09") == ["jam"]
    carry("jam", "leeds", "2026-10-05")
    run_review("2026-10")
    expect moves_in("2026-10") == ["jam null a_steady established"]
  })
}
