import keys
import tasks
import server/scenarios { anonymous, kill, start, wait }
import ./helpers { admin, load_north, new_user, run_review, test_keys, with_server }
import ./plain_sql { held_up, send }

with scenarios
with Keys, keys.KeyChecks = test_keys()

test "a stranger, or someone whose token was revoked, can't read or change anything" {
  with_server(() => {
    leaver = new_user("lee", "lead")
    _ = admin().delete("/accounts/2/token")
    for client in [anonymous(), leaver] {
      for table in [
        "stores", "products", "margins", "sales", "listings", "promotions", "reviews", "overrides",
      ] {
        expect client.get("/{table}").status() == 401
          and client.post("/{table}", "").status() == 401
      }

      for report in [
        "classes", "new-products", "discontinued", "grid", "movements", "stock", "stock.csv",
      ] {
        expect client.get("/reviews/latest/{report}").status() == 401
      }

      for step in ["approve", "reject", "end"] {
        expect client.post("/overrides/1/{step}", "").status() == 401
      }

      for table in ["listings", "promotions"] { expect client.delete("/{table}/1").status() == 401 }
      expect client.get("/targets").status() == 401
      expect client.put("/targets/a_steady", "").status() == 401
    }
  })
}

test "the database itself refuses a second class, and a change after one review" {
  with_server(() => {
    load_north()
    run_review("2026-11")
    run_review("2026-12")
    expect send("update standing set sku = 'tea' where sku = 'jam'") == "one_class_per_region"
    expect send("update standing set held = 'c_steady', qualified = 'c_steady'")
      == "changes_after_two_reviews"
  })
}

test "no flood of loads or reviews keeps out other callers, and each of them is answered" {
  with_server(() => {
    load_north()
    writes: List<(Text, Text)> = [
      ("/stores", "store,region\nn1,north"),
      ("/products", "sku,name,category\ntea,Tea,food"),
      ("/margins", "sku,starts,unit_margin\ntea,2026-01-01,1"),
      ("/listings", "sku,store,starts,ends\ntea,n1,2026-01-01,"),
      ("/promotions", "sku,store,starts,ends\ntea,,2026-01-01,2026-01-01"),
      ("/sales", "week,sku,store,units\n2027-02-22,tea,n1,85"),
      ("/reviews", `{"month":"2027-02"}`),
    ]

    (path, body) = writes[each(0..writes.size)]
    statuses = held_up(
      "lock table store, product, margin, listing, promotion, sale, review in share mode",
      () => tasks.map_index(16, _ => admin().post(path, body).status()),
      () => expect admin().with_timeout(1s).get("/targets").end is :status(200),
    )

    expect statuses.sorted()
      == if path == "/reviews" { [201] + List.filled(15, 409) } else { List.filled(16, 200) }
  })
}

test "files that are still arriving don't hold up another load" {
  with_server(() => {
    file = "store,region\n" + List.filled_by(10_000, n => "s{n},north\n").join("")
    _ = tasks.all(
      () => tasks.map_index(4, _ => admin().with_slow_body(5s).post("/products", file)),
      () => {
        wait(1s)
        reply = admin().with_timeout(1s).post("/stores", "store,region\nn1,north")
        expect reply.end is :status(200)
      },
    )
  })
}
