import keys
import server/scenarios
import ./helpers { admin, load_catalog, must_load, refusal_of, test_keys, with_server }

with scenarios
with Keys, keys.KeyChecks = test_keys()

const header: Str = "sku,store,starts,ends"

test "a promotion is kept once, until it's deleted" {
  with_server(() => {
    load_catalog()
    file: List<Text> = [header, "tea,,2026-05-01,2026-05-31", "tea,n1,2026-05-01,2026-05-31"]
    for _ in 0..2 { must_load("/promotions", file) }
    must_load("/promotions", [header, "tea,,2026-05-01,2026-05-02"])
    listed = admin().get("/promotions?sku=tea")
    expect listed.int_at("items.size") == 3
    expect listed.json_at("items.0")
      == `{"id":1,"sku":"tea","store":null,"starts":"2026-05-01","ends":"2026-05-31"}`

    expect admin().delete("/promotions/1").status() == 204
    expect admin().get("/promotions?sku=tea").text_at("items.0.store") == "n1"
  })
}

test "a mistake doesn't turn a promotion into a national one" {
  with_server(() => {
    load_catalog()
    expect refusal_of("/promotions", [header, "tea,x9,2026-05-01,2026-05-31"])
      == "there's no such store, on line 2"
    expect refusal_of("/promotions", ["sku,shop,starts,ends", "tea,n1,2026-05-01,2026-05-31"])
      .contains("store")
    expect refusal_of("/promotions", [header, "tea,,2026-05-02,2026-05-01"])
      == "it ends before it starts, on line 2"
  })
}
