import keys
import server/scenarios { anonymous }
import ./helpers {
  admin, listed, load_five_foods, must_load, new_user, refusal_of, test_keys, upload, with_server,
}

with scenarios
with Keys, keys.KeyChecks = test_keys()

test "a planner loads stores and products, and a later file corrects them" {
  with_server(() => {
    ann = new_user("ann", "planner")
    expect upload(anonymous(), "/stores", ["store,region", "n1,north"]).status() == 401
    expect upload(ann, "/stores", ["store,region", "n1,south", "n2,north"]).int_at("rows") == 2
    must_load("/stores", ["region,store,manager", "north, n1 ,Kim"])
    expect ann.get("/stores").json_at("items")
      == `[{"store":"n1","region":"north"},{"store":"n2","region":"north"}]`

    must_load("/products", ["sku,name,category", "tea,Tea,food"])
    must_load("/products", ["sku,name,category", `tea,"Tea, loose",drinks`])
    expect ann.get("/products").json_at("items")
      == `[{"sku":"tea","name":"Tea, loose","category":"drinks"}]`
  })
}

test "a bad file is refused whole, with the line at fault" {
  with_server(() => {
    expect refusal_of("/stores", ["store,region", "n1,north", "n2,north", "n1,south"])
      == "it has the same key as line 2, on line 4"
    expect refusal_of("/stores", ["store,region", "n1,north", "n2,"]).ends_with("on line 3")
    expect refusal_of("/stores", ["store,region", "n1,north", "n2"]).contains("line 3")
    expect refusal_of("/stores", ["store,area", "n1,north"]).contains("region")
    expect refusal_of("/stores", ["store,region"]).contains("at least one row")
    expect refusal_of("/stores", ["store,region", "n1,north", "n2,a\u{0}b"]).ends_with("on line 3")
    expect admin().call_with_bytes("POST", "/stores", [0xff]).status() == 400
    expect admin().get("/stores").int_at("items.size") == 0
  })
}

test "two files that are joined end to end are refused at the second header" {
  with_server(() => {
    load_five_foods()
    for second in ["sku,name,category", "\u{feff}sku,name,category", "name,sku,category"] {
      expect refusal_of("/products", [
        "sku,name,category",
        "figs,Figs,food",
        second,
        "nuts,Nuts,food",
      ]).ends_with("on line 3")
    }

    expect refusal_of("/stores", ["store,region", "york,north", "store,region"])
      .ends_with("on line 3")
    expect listed("/products", ["sku"]).size == 5 and listed("/stores", ["store"]) == ["leeds"]
    must_load("/products", ["sku,name,category", "sku,Figs,food"])
  })
}
