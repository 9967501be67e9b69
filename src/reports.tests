import keys
import server/scenarios { TestClient }
import ./helpers {
  admin, ask_for_override, carry, listed, load_catalog, load_north, load_tea, monday_of, moves_in,
  must_load, new_user, run_review, sell, test_keys, with_server,
}

with scenarios
with Keys, keys.KeyChecks = test_keys()

fn classes_in(query: Str) -> List<Text> {
  listed("/reviews/latest/classes?{query}", ["sku", "class"])
}

test "classes are listed by rank, with the figures behind them" {
  with_server(() => {
    expect admin().get("/reviews/latest/classes").status() == 404
    load_north()
    run_review("2027-02")
    fields = ["rank", "sku", "class", "margin", "share_ahead", "variation", "idle_share", "stores"]
    expect listed("/reviews/2027-02/classes", fields) == [
      "1 tea a_steady 4420.00 0.00 0.000 0.000 1",
      "2 jam b_variable 572.00 85.00 0.818 0.000 1",
      "3 oats c_occasional 208.00 96.00 1.000 0.500 1",
    ]

    next = admin().get("/reviews/latest/classes?limit=2").text_at("next")
    expect classes_in("after={next}") == ["oats c_occasional"]
    expect classes_in("region=north&category=food&class=b_variable") == ["jam b_variable"]
    expect classes_in(each("region=south", "category=home", "sku=mop", "pending=true")).is_empty()
    expect admin().get("/reviews/{each("2027-01", "soon")}/classes").status() == 404
  })
}

test "a new product is held apart in each region, however much it earns" {
  with_server(() => {
    load_north()
    carry("tea", "s1", "{monday_of(71)}")
    sell("tea", "s1", [9000], 71, 87)
    sell("jam", "s1", [1], 23, 87)  // Nobody has said when this was carried.
    run_review("2026-12")
    expect classes_in("region=south").is_empty()
    expect listed("/reviews/latest/new-products", ["region", "sku", "first_carried"])
      == ["south jam null", "south tea 2026-11-02"]

    run_review("2027-01")
    expect classes_in("region=south") == ["tea a_steady"]
    expect listed("/reviews/latest/new-products", ["sku"]) == ["jam"]
  })
}

test "promotions, days off the shelf and weeks with no file don't unsettle demand" {
  with_server(() => {
    load_catalog()
    carry("tea", "n1", ends: "{monday_of(73)}")
    carry("tea", "n2")
    sell("tea", "n1", [100], 53, 87)
    sell("tea", "n2", [10], 53, 87)
    must_load("/sales", [
      "week,sku,store,units",
      "{monday_of(58)},tea,n1,5000",
      "{monday_of(63)},tea,n2,700",
      "{monday_of(73)},tea,n1,3",
    ])

    sell("tea", "n1", [0], 74, 87)
    must_load("/promotions", [
      "sku,store,starts,ends",
      "tea,n1,{monday_of(58)},{monday_of(58)}",
      "tea,,{monday_of(63)},{monday_of(63)}",
    ])

    run_review("2027-02")
    expect listed("/reviews/latest/classes", [
      "class", "variation", "ordinary_weeks", "margin", "stores",
    ]) == ["a_steady 0.000 34 7943.00 1"]
  })
}

// Both stores sell `before` until Leeds starts a promotion, in week `from`, that lasts all year.
fn promote_in_leeds(before: [Int], from: Int, then_in_york: [Int]) {
  load_tea(["leeds", "york"], "north")
  for store in ["leeds", "york"] { sell("tea", store, before, 1, 52) }
  must_load("/promotions", ["sku,store,starts,ends", "tea,leeds,{monday_of(from)},2026-06-28"])
  sell("tea", "leeds", [40], from, 52)
  sell("tea", "york", then_in_york, from, 52)
}

fn demand_in_june() -> List<Text> {
  run_review("2026-06")
  fields = ["class", "ordinary_weeks", "variation", "idle_share"]
  listed("/reviews/latest/classes?region=north", fields)
}

test "a promotion in one store doesn't worsen the grade, if eight weeks had none" {
  with_server(() => {
    (from, expected) = each(
      (13, "a_steady 12 0.000 0.000"),
      (9, "a_steady 8 0.000 0.000"),
      (8, "a_variable 52 0.636 0.000"),
    )

    promote_in_leeds([10], from, [2, 18])
    expect demand_in_june() == [expected]
  })
}

test "the steadier of the two measures gives the grade and the figures" {
  with_server(() => {
    (from, in_york, expected) =
      each((9, [10, 10], "a_steady 52 0.389 0.000"), (13, [0, 20], "a_variable 12 0.600 0.000"))

    promote_in_leeds([4, 16], from, in_york)
    expect demand_in_june() == [expected]
  })
}

test "a promotion in another region, or in a store without the product, has no effect" {
  with_server(() => {
    promote_in_leeds([10], 13, [2, 18])
    load_tea(["bath"], "south")
    sell("tea", "bath", [10], 1, 52)
    must_load("/stores", ["store,region", "hull,north"])
    sell("tea", "hull", [0], 1, 52)
    must_load("/promotions", [
      "sku,store,starts,ends", "tea,bath,2025-01-01,2026-12-31", "tea,hull,2025-01-01,2026-12-31",
    ])

    expect demand_in_june() == ["a_steady 12 0.000 0.000"]
  })
}

// February's window is from 2026-03-02 to 2027-02-28.
test "a promotion on the window's first or last day leaves out that week" {
  with_server(() => {
    load_north()
    must_load("/sales", [
      "week,sku,store,units", "2026-03-02,tea,n1,9000", "2027-02-22,tea,n1,9000",
    ])
    must_load("/promotions", [
      "sku,store,starts,ends",
      "tea,,2026-02-01,2026-03-02",
      "tea,n1,2027-02-28,2027-03-31",
      "jam,,2026-02-01,2026-03-01",
      "jam,n1,2027-03-01,2027-03-31",
    ])

    run_review("2027-02")
    expect listed("/reviews/latest/classes", ["sku", "ordinary_weeks", "variation"])
      == ["tea 50 0.000", "jam 52 0.818", "oats 52 1.000"]
  })
}

test "a listing counts on the window's last day, whether it starts or ends then" {
  with_server(() => {
    load_north()
    carry("tea", "n1", ends: "2027-02-27")
    carry("tea", "n1", "2027-02-28", "2027-02-28")
    carry("mop", "n1", "2027-02-28")
    carry("mop", "s1", "2027-03-01")
    run_review("2027-02")
    expect listed("/reviews/latest/classes?sku=tea", ["ordinary_weeks", "stores"]) == ["52 1"]
    expect listed("/reviews/latest/new-products", ["region", "sku"]) == ["north mop"]
  })
}

test "a period may run from the first date that there is, or to the last" {
  with_server(() => {
    load_north()
    carry("mop", "n1", "0001-01-01", "9999-12-31")
    must_load("/promotions", ["sku,store,starts,ends", "tea,,0001-01-01,9999-12-31"])
    run_review("2027-02")
    expect listed("/reviews/latest/classes", ["sku", "ordinary_weeks"])
      == ["tea 0", "jam 52", "oats 52", "mop 52"]
  })
}

test "a product keeps its class for one review where the remaining stores have never had it" {
  with_server(() => {
    load_north()
    run_review("2026-12")
    must_load("/stores", ["store,region", "n1,south"])
    run_review("2027-01")
    expect classes_in("sku=tea") == ["tea a_steady", "tea a_steady"]
    run_review("2027-02")
    expect classes_in("sku=tea") == ["tea a_steady"]
    expect listed("/reviews/latest/movements?sku=tea", ["region", "cause"])
      == ["north discontinued"]
  })
}

test "a product that changes category, or loses its listing, still needs two reviews to move" {
  with_server(() => {
    load_north()
    run_review("2026-12")
    must_load("/products", ["sku,name,category", "oats,Oats,home"])
    expect admin().delete("/listings/2").status() == 204  // Jam's demand can't be measured now.
    run_review("2027-01")
    expect listed("/reviews/latest/classes", ["sku", "class", "qualified"])
      == ["tea a_steady a_steady", "jam b_variable b_variable", "oats c_occasional a_occasional"]
    run_review("2027-02")
    expect classes_in("") == ["tea a_steady", "oats a_occasional"]
    expect listed("/reviews/latest/discontinued", ["sku"]) == ["jam"]
  })
}

test "the grid has all nine classes, with their totals and targets" {
  with_server(() => {
    load_north()
    carry("tea", "s1")
    sell("tea", "s1", [1], 23, 87)
    carry("mop", "s1", "2027-02-01")
    run_review("2027-02")
    grid = admin().get("/reviews/latest/grid")
    expect grid.int_at("cells.size") == 9 and grid.int_at("new_products") == 1
    expect grid.json_at("cells.0")
      == `{"class":"a_steady","products":2,"margin":4472.00,`
        + `"target":{"service_level":99.0,"weeks_of_cover":2.0}}`

    north = admin().get("/reviews/latest/grid?region=north")
    expect List.filled_by(9, at => north.int_at("cells.{at}.products"))
      == [1, 0, 0, 0, 1, 0, 0, 0, 1]
    expect north.int_at("new_products") == 0
  })
}

test "a product is pending after one review, and moves after the second" {
  with_server(() => {
    load_north()
    run_review("2026-11")
    expect moves_in("2026-11").size == 3
      and moves_in("2026-11")[0] == "tea null a_steady established"

    // Jam now earns enough to rank first, and tea is still within the top 80%.
    must_load("/margins", ["sku,starts,unit_margin", "jam,2026-11-30,120"])
    run_review("2026-12")
    expect moves_in("2026-12").is_empty()
    expect classes_in("pending=true") == ["jam b_variable"]

    run_review("2027-01")
    expect moves_in("2027-01") == ["jam b_variable a_variable requalified"]
    expect classes_in("pending=true").is_empty()
  })
}

test "an override's start and its end are each a movement, once" {
  with_server(() => {
    lee = new_user("lee", "lead")
    load_north()
    run_review("2026-11")
    run_review("2026-12")
    _ = ask_for_override(admin(), "oats", "a_steady")
    _ = lee.post("/overrides/1/approve", "")
    run_review("2027-01")
    run_review("2027-02")
    _ = lee.post("/overrides/1/end", "")
    expect moves_in("2026-12") == ["oats c_occasional a_steady override"]
    expect moves_in("2027-01").is_empty()
    expect moves_in("2027-02") == ["oats a_steady c_occasional override_ended"]
  })
}

// York's region is misspelled for June's review, where tea gets an override, and is right in July.
fn after_a_region_closes(scene: fn(TestClient)) {
  with_server(() => {
    lee = new_user("lee", "lead")
    for (store, region) in [("leeds", "north"), ("york", "nroth")] {
      load_tea([store], region)
      sell("tea", store, [10], 1, 66)
    }

    run_review("2026-06")
    _ = ask_for_override(admin(), "tea", "b_steady", "nroth")
    expect lee.post("/overrides/1/approve", "").status() == 200
    must_load("/stores", ["store,region", "york,north"])
    run_review("2026-07")
    scene(lee)
  })
}

fn regions_in(month: Str) -> List<Text> {
  listed("/reviews/{month}/classes", ["region", "class", "stores", "margin"])
}

test "a region with no stores is left out, and its products are movements" {
  after_a_region_closes(_ => {
    expect regions_in("2026-07") == ["north a_steady 2 1040.00"]
    grid = admin().get("/reviews/2026-07/grid")
    expect List.filled_by(9, at => grid.int_at("cells.{at}.products")).sum() == 1
    expect admin().get("/reviews/2026-07/movements").json_at("items")
      == `[{"region":"nroth","category":"food","rank":null,"sku":"tea","name":"Tea",`
        + `"from_class":"b_steady","to_class":null,"cause":"region_closed","margin":null}]`
    expect regions_in("2026-06") == ["north a_steady 1 520.00", "nroth b_steady 1 520.00"]
    refusal = ask_for_override(admin(), "tea", "c_steady", "nroth")
    expect refusal.status() == 409 and refusal.text_at("code") == "not_established"
  })
}

test "a region closes once, and starts afresh if it has a store again" {
  after_a_region_closes(lee => {
    run_review("2026-08")
    expect moves_in("2026-08").is_empty()
    expect lee.post("/overrides/1/end", "").status() == 200
    must_load("/stores", ["store,region", "york,nroth"])
    run_review("2026-09")
    expect regions_in("2026-09") == ["north a_steady 1 520.00", "nroth a_steady 1 520.00"]
    expect listed("/reviews/2026-09/movements", ["region", "from_class", "to_class", "cause"])
      == ["nroth null a_steady established"]
  })
}

test "a closed region's movements keep their category, and are paged and filtered with the rest" {
  with_server(() => {
    load_north()
    run_review("2026-12")
    must_load("/products", ["sku,name,category", "jam,Jam,home"])
    must_load("/stores", ["store,region", "n1,south", "n2,south"])
    run_review("2027-01")
    var after = "", found = List<Text>()
    for page in 0..6 {
      path = "/reviews/latest/movements?limit=1&after={after}"
      found += listed(path, ["region", "category", "sku", "from_class", "cause"])
      if page < 5 { after = admin().get(path).text_at("next") }
    }

    expect found == [
      "north food jam b_variable region_closed",
      "north food oats c_occasional region_closed",
      "north food tea a_steady region_closed",
      "south food tea null established",
      "south food oats null established",
      "south home jam null established",
    ]

    expect listed("/reviews/latest/movements?category=home", ["region"]) == ["south"]
    expect listed("/reviews/latest/movements?region=north&sku=tea", ["cause"]) == ["region_closed"]
  })
}
