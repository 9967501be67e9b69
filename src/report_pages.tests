// Following a report's pages while later reviews are saved.
import keys
import server/scenarios
import ./helpers {
  admin, listed, load_five_foods, load_three_foods, must_load, new_user, run_review, test_keys,
  with_server,
}

with scenarios
with Keys, keys.KeyChecks = test_keys()

// Tea is last in June and first in July. `scene` gets the `next` from the first two of June's rows.
fn between_two_pages(report: Str, scene: fn(Text)) {
  with_server(() => {
    load_five_foods()
    run_review("2026-06")
    first = admin().get("/reviews/latest/{report}?limit=2")
    expect (first.text_at("items.0.sku"), first.text_at("items.1.sku")) == ("jam", "oil")
    must_load("/margins", ["sku,starts,unit_margin", "tea,2025-01-01,20.00"])
    run_review("2026-07")
    scene(first.text_at("next"))
    expect first.text_at("month") == "2026-06"
  })
}

test "the next page is from the same review, even if that's no longer the latest" {
  (report, fields, tea) = each(
    ("stock", "sku class weekly_demand units_to_hold", "tea b_steady 10.00 30"),
    ("classes", "sku class", "tea b_steady"),
    ("movements", "sku cause", "tea established"),
  )

  between_two_pages(report, next => {
    path = "/reviews/latest/{report}?limit=2&after={next}"
    expect listed(path, fields.words().list()) == [tea]
    last = admin().get(path)
    expect last.text_at("month") == "2026-06" and not last.body.contains("next")
    expect listed("/reviews/latest/stock?limit=2", ["sku"]) == ["tea", "jam"]
    expect admin().get("/reviews/latest/stock?limit=2").text_at("month") == "2026-07"
  })
}

test "a path that names a month only takes that review's pages" {
  between_two_pages("stock", next => {
    expect listed("/reviews/2026-06/stock?after={next}", ["sku"]) == ["tea"]
    expect admin().get("/reviews/2026-07/stock?after={next}").status() == 400
    expect admin().get("/reviews/2026-08/stock?after={next}").status() == 404
    expect admin().get("/reviews/latest/movements").body == `{"month":"2026-07","items":[]}`
  })
}

test "an after that no page gave is refused" {
  between_two_pages("stock", next => {
    place = next.trim_prefix("2026-06_")
    for after in ["x", "2026-06", "2026-06_", "2026-06_x", "{place}", "2026-05_{place}"] {
      for month in ["latest", "2026-06"] {
        expect admin().get("/reviews/{month}/stock?after={after}").status() == 400
      }
    }
  })
}

test "a later page and an older grid have today's targets" {
  with_server(() => {
    load_three_foods()
    run_review("2026-06")
    next = admin().get("/reviews/latest/stock?limit=2").text_at("next")
    run_review("2026-07")
    target = `{"service_level":97,"weeks_of_cover":5}`
    expect new_user("lee", "lead").put("/targets/b_steady", target).status() == 204

    page = "/reviews/latest/stock?limit=2&after={next}"
    expect listed(page, ["sku", "weeks_of_cover", "units_to_hold"]) == ["tea 5.0 50"]
    grid = admin().get("/reviews/2026-06/grid")
    expect grid.text_at("cells.3.class") == "b_steady"
    expect grid.json_at("cells.3.target.weeks_of_cover") == "5.0"
    expect admin().get("/reviews/latest/stock.csv").header("content-disposition")
      == `attachment; filename="stock-2026-07.csv"; filename*=UTF-8''stock-2026-07.csv`
  })
}
