import keys
import server/scenarios { TestClient }
import ./helpers {
  admin, ask_for_override, carry, listed, load_north, load_tea_and_jam, monday_of, must_load,
  new_user, run_review, sell, test_keys, with_server,
}
import ./plain_sql { after_upgrade_from, first_class, held_up }

with scenarios
with Keys, keys.KeyChecks = test_keys()

expect units_to_hold(0.01, 0.1) == 1
expect units_to_hold(1.10, 10) == 11
expect units_to_hold(5, 0) == 0

// Leeds promotes tea once, York has a week of returns, Hull has dropped it and Ripon has just
// begun.
fn with_four_stores(scene: fn()) {
  with_server(() => {
    load_tea_and_jam()
    must_load("/stores", ["store,region", "york,north", "hull,north", "ripon,north"])
    must_load("/products", ["sku,name,category", `tea,"Tea, ""fine""",food`])
    must_load("/promotions", [
      "sku,store,starts,ends",
      "tea,leeds,{monday_of(20)},{monday_of(20)}",
      "jam,,2025-01-01,2026-12-31",
    ])

    sell("tea", "leeds", [10], 1, 52)
    sell("tea", "leeds", [500], 20, 20)
    carry("tea", "york")
    sell("tea", "york", [-3], 1, 1)
    sell("tea", "york", [5], 2, 52)
    carry("tea", "hull", ends: "2026-06-14")
    sell("tea", "hull", [100], 1, 50)
    carry("tea", "ripon", "2026-06-25")
    sell("tea", "ripon", [1], 52, 52)
    carry("jam", "leeds")
    sell("jam", "leeds", [1], 1, 52)
    run_review("2026-06")
    scene()
  })
}

test "the plan is for the stores that carry a product, by their ordinary weeks" {
  with_four_stores(() => {
    expect admin().get("/reviews/2026-06/stock").json_at("items")
      == `[{"region":"north","category":"food","sku":"tea","name":"Tea, \"fine\"",`
        + `"class":"a_steady","stores":3,"weekly_demand":22.36,`
        + `"service_level":99.0,"weeks_of_cover":2.0,"units_to_hold":45},`
        + `{"region":"north","category":"food","sku":"jam","name":"Jam",`
        + `"class":"c_steady","stores":1,"weekly_demand":null,`
        + `"service_level":95.0,"weeks_of_cover":4.0,"units_to_hold":null}]`
  })
}

const header: Str =
  "region,category,sku,name,class,stores,weekly_demand,service_level,weeks_of_cover,units_to_hold"

fn file_for(query: Str) -> Text { admin().get("/reviews/latest/stock.csv?{query}").body }

fn plan_for_tea() -> List<Text> {
  listed("/reviews/latest/stock?sku=tea", ["class", "weekly_demand", "units_to_hold"])
}

fn set_cover(lead: TestClient, class: Str, weeks: Str) {
  body = "\{\"service_level\":95.0,\"weeks_of_cover\":{weeks}}"
  expect lead.put("/targets/{class}", body).status() == 204
}

test "the plan follows overrides and today's targets, but not corrected sales" {
  with_four_stores(() => {
    lee = new_user("lee", "lead")
    _ = ask_for_override(admin(), "tea", "b_variable")
    _ = lee.post("/overrides/1/approve", "")
    expect plan_for_tea() == ["b_variable 22.36 90"]
    set_cover(lee, "b_variable", "2.5")
    expect plan_for_tea() == ["b_variable 22.36 56"]
    sell("tea", "leeds", [30], 1, 52)
    expect plan_for_tea() == ["b_variable 22.36 56"]

    tea = `north,food,tea,"Tea, ""fine""",b_variable,3,22.36,95.0,2.5,56`
    jam = "north,food,jam,Jam,c_steady,1,,95.0,4.0,"
    file = admin().get("/reviews/2026-06/stock.csv")
    expect file.header("content-type") == "text/csv; charset=utf-8"
    expect file.body == "{header}\n{tea}\n{jam}\n"
    expect file_for("class=c_steady") == "{header}\n{jam}\n"
  })
}

test "the plan has the order, filters and pages of the classes" {
  with_server(() => {
    expect admin().get("/reviews/latest/stock").status() == 404
    load_north()
    carry("mop", "n1")
    run_review("2026-11")
    must_load("/margins", ["sku,starts,unit_margin", "jam,2026-11-30,120"])
    run_review("2026-12")
    next = admin().get("/reviews/latest/stock?limit=1").text_at("next")
    for (query, rows) in [
      ("after={next}", 3),
      ("", 4),
      ("limit=2", 2),
      ("region=south", 0),
      ("category=home", 1),
      ("class=a_steady", 1),
      ("pending=true", 1),
    ] {
      found = listed("/reviews/latest/stock?{query}", ["sku", "class"])
      expect found == listed("/reviews/latest/classes?{query}", ["sku", "class"])
      expect found.size == rows
    }
  })
}

test "a file with no rows still has its header, and a bad request gets no file" {
  with_four_stores(() => {
    for query in ["region=south", "category=home", "sku=mop", "pending=true"] {
      expect file_for(query) == "{header}\n"
    }

    expect admin().get("/reviews/2026-05/stock.csv").status() == 404
    expect admin().get("/reviews/2026-06/stock.csv?class=d").status() == 400
  })
}

test "a spreadsheet can't run a product's name, and other text is left as it is" {
  with_server(() => {
    (name, cell) = each(("=1+1", "'=1+1"), ("007", "007"), ("3-4", "3-4"))
    load_north()
    must_load("/products", ["sku,name,category", "jam,{name},food"])
    run_review("2026-11")
    var rows = csv.named_reader(file_for("sku=jam"), ',')
    expect rows.next() and rows.get("name") == cell
  })
}

test "a file has the overrides and targets that there were when it began" {
  with_four_stores(() => {
    lee = new_user("lee", "lead")
    for sku in ["tea", "jam"] { _ = ask_for_override(admin(), sku, "b_variable") }
    _ = lee.post("/overrides/1/approve", "")
    before = file_for("")
    during = held_up(
      "lock table review_name",
      () => file_for(""),
      () => {
        expect lee.post("/overrides/1/end", "").status() == 200
        expect lee.post("/overrides/2/approve", "").status() == 200
        set_cover(lee, "b_variable", "9")
      },
    )

    expect during == before and file_for("") != before
  })
}

test "a review from before there were plans has no demand, and counts as the review before" {
  june = [plain_sql.Line { ..first_class("jam", "a_steady"), stores: 0 }.insert("2026-06")]
  after_upgrade_from(:before_stock_plans, june, () => {
    expect listed("/reviews/latest/classes", ["class", "ranking_margin"]) == ["a_steady 117.00"]
    expect listed("/reviews/latest/stock", ["weekly_demand", "units_to_hold"]) == ["null null"]
    expect admin().get("/reviews/latest/grid").int_at("discontinued") == 0

    load_tea_and_jam()
    sell("tea", "leeds", [10], 1, 56)
    run_review("2026-07")
    expect listed("/reviews/latest/movements?sku=jam", ["cause"]) == ["discontinued"]
  })
}
