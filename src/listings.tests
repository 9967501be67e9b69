import keys
import server/scenarios
import ./helpers { admin, load_catalog, must_load, refusal_of, test_keys, with_server }

with scenarios
with Keys, keys.KeyChecks = test_keys()

const header: Str = "sku,store,starts,ends"

test "a listing is ended by loading it again, and a wrong one can be deleted" {
  with_server(() => {
    load_catalog()
    must_load("/listings", [header, "tea,n1,2026-01-01,", "tea,n2,2026-01-01,"])
    must_load("/listings", [header, "tea,n1,2026-01-01,2026-05-31"])
    expect admin().delete("/listings/2").status() == 204
    expect admin().delete("/listings/2").status() == 404
    expect admin().get("/listings?sku=tea").json_at("items")
      == `[{"id":1,"sku":"tea","store":"n1","starts":"2026-01-01","ends":"2026-05-31"}]`

    expect refusal_of("/listings", [header, "tea,n1,2026-01-02,2026-01-01"])
      == "it ends before it starts, on line 2"
  })
}
