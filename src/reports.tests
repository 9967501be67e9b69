import keys
import server/scenarios { TestClient }
import ./helpers {
  admin, carry, latest_classes, listed, load_north, run_review, sell, test_keys, with_server,
}

with scenarios
with Keys, keys.KeyChecks = test_keys()

test "classes are listed by rank, with the figures behind them" {
  with_server(() => {
    expect admin().get("/reviews/latest/classes").status() == 404
    load_north()
    run_review("2027-02")
    fields = ["rank", "sku", "class", "margin", "share_ahead", "variation", "idle_share", "stores"]
    expect listed("/reviews/2027-02/classes", fields) == [
      "1 tea a_steady 4420.00 0.00 0.000 0.000 1",
      "2 jam b_variable 572.00 85.00 0.818 0.000 1",
      "3 oats c_occasional 208.00 96.00 1.000 0.500 1",
    ]

    next = admin().get("/reviews/latest/classes?limit=2").text_at("next")
    expect latest_classes("after={next}") == ["oats c_occasional"]
    expect latest_classes("region=north&category=food&class=b_variable") == ["jam b_variable"]
    expect latest_classes(each("region=south", "category=home", "sku=mop", "pending=true"))
      .is_empty()
    expect admin().get("/reviews/{each("2027-01", "soon")}/classes").status() == 404
  })
}

test "the grid has all nine classes, with their totals and targets" {
  with_server(() => {
    load_north()
    carry("tea", "s1")
    sell("tea", "s1", [1], 23, 87)
    carry("mop", "s1", "2027-02-01")
    run_review("2027-02")
    grid = admin().get("/reviews/latest/grid")
    expect grid.int_at("cells.size") == 9 and grid.int_at("new_products") == 1
    expect grid.json_at("cells.0")
      == `{"class":"a_steady","products":2,"margin":4472.00,`
        + `"target":{"service_level":99.0,"weeks_of_cover":2.0}}`

    north = admin().get("/reviews/latest/grid?region=north")
    expect List.filled_by(9, at => north.int_at("cells.{at}.products"))
      == [1, 0, 0, 0, 1, 0, 0, 0, 1]
    expect north.int_at("new_products") == 0
  })
}
