import keys
import server/scenarios
import ./helpers {
  admin, carry, listed, load_catalog, load_three_foods, must_load, refusal_of, run_review, sell,
  test_keys, with_server,
}

with scenarios
with Keys, keys.KeyChecks = test_keys()

const header: Str = "sku,store,starts,ends"

test "a listing is ended by loading it again, and a wrong one can be deleted" {
  with_server(() => {
    load_catalog()
    must_load("/listings", [header, "tea,n1,2026-01-01,", "tea,n2,2026-01-01,"])
    must_load("/listings", [header, "tea,n1,2026-01-01,2026-05-31"])
    expect admin().delete("/listings/2").status() == 204
    expect admin().delete("/listings/2").status() == 404
    expect admin().get("/listings?sku=tea").json_at("items")
      == `[{"id":1,"sku":"tea","store":"n1","starts":"2026-01-01","ends":"2026-05-31"}]`

    expect refusal_of("/listings", [header, "tea,n1,2026-01-02,2026-01-01"])
      == "it ends before it starts, on line 2"
  })
}

test "a listing with another start is a second one, and the first counts until it's deleted" {
  with_server(() => {
    load_three_foods()
    must_load("/products", ["sku,name,category", "rye,Rye,home"])
    must_load("/margins", ["sku,starts,unit_margin", "rye,2025-01-01,1.00"])
    for starts in ["2025-01-01", "2026-01-05"] { carry("rye", "leeds", starts) }
    sell("rye", "leeds", [100], 28, 70)
    expect listed("/listings?sku=rye", ["starts"]) == ["2025-01-01", "2026-01-05"]
    run_review("2026-06")
    expect listed("/reviews/2026-06/stock?sku=rye", ["class", "weekly_demand"])
      == ["a_occasional 48.08"]

    mistake = listed("/listings?sku=rye", ["id"])[0]
    expect admin().delete("/listings/{mistake}").status() == 204
    run_review("2026-07")
    expect listed("/reviews/2026-07/stock?sku=rye", ["weekly_demand"]) == ["100.00"]
    expect listed("/reviews/2026-07/classes?sku=rye", ["held", "qualified"])
      == ["a_occasional a_steady"]
  })
}
