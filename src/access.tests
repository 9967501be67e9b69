// Tries every route as every role, including the routes that are added later.
import keys
import server/access_test { Customer }
import server/scenarios { anonymous }
import server/test_db
import ./helpers {
  admin, ask_for_override, must_load, new_user, run_review, test_keys, with_server,
}

with scenarios
with Keys, keys.KeyChecks = test_keys()

// A planner has to be refused by every route but these, which README.md gives to any account. So a
// new route that checks no role fails the test, until someone decides to list it here.
const closed_to_planners: [Str] = [
  """
    GET /* except /healthz /stores /products /margins /listings /promotions /sales /targets
    /overrides /reviews /reviews/:month/grid /reviews/:month/classes /reviews/:month/movements
    /reviews/:month/new-products /reviews/:month/discontinued /reviews/:month/stock
    /reviews/:month/stock.csv
    """,
  "POST /* except /stores /products /margins /listings /promotions /sales /reviews /overrides",
  "PUT PATCH /*",
  "DELETE /* except /listings/:id /promotions/:id",
]

// Everyone works for one retailer, so the test's two customers only differ in their names.
fn set_up(name: Str) -> Customer {
  (planner, lead) = (new_user("{name} planner", "planner"), new_user("{name} lead", "lead"))
  manager = new_user("{name} admin", "admin")
  must_load("/stores", ["store,region", "{name},north", "{name} too,south"])
  must_load("/products", ["sku,name,category"] + ["", "2", "3"].map(n => "{name}{n},{name},food"))
  must_load("/margins", ["sku,starts,unit_margin", "{name},2025-01-01,1"])
  must_load("/listings", [
    "sku,store,starts,ends",
    "{name},{name},2025-01-01,",
    "{name},{name},2025-02-01,",
    "{name}2,{name},2026-11-01,",
    "{name}3,{name},2025-01-01,2025-12-31",
    "{name},{name} too,2025-01-01,",
    "{name}2,{name} too,2026-11-01,",
    "{name}3,{name} too,2025-01-01,2025-12-31",
  ])
  must_load("/promotions", [
    "sku,store,starts,ends",
    "{name},,2026-01-01,2026-01-01",
    "{name},,2026-02-01,2026-02-01",
    "{name},,2026-03-01,2026-03-01",
  ])

  for table in ["listings", "promotions"] {
    next = planner.get("/{table}?sku={name}&limit=1").text_at("next")
    spare = planner.get("/{table}?sku={name}&after={next}").int_at("items.0.id")
    expect planner.delete("/{table}/{spare}").status() == 204
  }

  must_load("/sales", [
    "week,sku,store,units",
    "2026-11-23,{name},{name},1",
    "2026-12-21,{name},{name},1",
    "2026-11-23,{name},{name} too,1",
    "2026-12-21,{name},{name} too,1",
  ])
  run_review(if name == access_test.names[0] { "2026-11" } else { "2026-12" })
  for report in ["classes", "stock", "movements", "new-products", "discontinued"] {
    next = planner.get("/reviews/latest/{report}?limit=1").text_at("next")
    expect planner.get("/reviews/latest/{report}?after={next}").status() == 200
  }

  ended = ask_for_override(planner, name, "a_variable").int_at("id")
  for step in ["approve", "end"] { _ = lead.post("/overrides/{ended}/{step}", "") }
  approved = ask_for_override(planner, name, "b_steady").int_at("id")
  _ = lead.post("/overrides/{approved}/approve", "")
  _ = ask_for_override(planner, name, "c_steady")

  Customer {
    people: [manager, lead, planner],
    refused: closed_to_planners.map(routes => (planner, routes.replace("\n", " "))) + [
      (lead, "/accounts/*"),
      (manager, "POST /overrides/* except /overrides"),
      (manager, "/targets/* except /targets"),
    ],
    never_changes: [
      ([planner, manager], "select * from override where status <> 'pending' order by id"),
      ([planner, manager], "select * from target order by class"),
      ([planner, lead], "select account::text from account order by id"),
    ],
  }
}

test "every route refuses the roles that it isn't for" {
  set_time_limit(5m)
  access_test.run(with_server, set_up, [:shared("/*")], read_rows: test_db.rows)
}

test "a stranger, or someone whose token was revoked, can't read or change anything" {
  with_server(() => {
    leaver = new_user("lee", "lead")
    _ = admin().delete("/accounts/2/token")
    for client in [anonymous(), leaver] {
      for table in [
        "stores", "products", "margins", "sales", "listings", "promotions", "reviews", "overrides",
      ] {
        expect client.get("/{table}").status() == 401
          and client.post("/{table}", "").status() == 401
      }

      for report in [
        "classes", "new-products", "discontinued", "grid", "movements", "stock", "stock.csv",
      ] {
        expect client.get("/reviews/latest/{report}").status() == 401
      }

      for step in ["approve", "reject", "end"] {
        expect client.post("/overrides/1/{step}", "").status() == 401
      }

      for table in ["listings", "promotions"] { expect client.delete("/{table}/1").status() == 401 }
      expect client.get("/targets").status() == 401
      expect client.put("/targets/a_steady", "").status() == 401
    }
  })
}
