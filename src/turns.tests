// Floods of slow requests. busy.tests has those that wait for a review.
import keys
import tasks
import server/scenarios { wait }
import ./helpers { admin, load_catalog, load_north, test_keys, upload, with_server }
import ./plain_sql { held_up }

with scenarios
with Keys, keys.KeyChecks = test_keys()

test "no flood of loads or reviews keeps out other callers, and each of them is answered" {
  with_server(() => {
    load_north()
    writes: List<(Text, Text)> = [
      ("/stores", "store,region\nn1,north"),
      ("/products", "sku,name,category\ntea,Tea,food"),
      ("/margins", "sku,starts,unit_margin\ntea,2026-01-01,1"),
      ("/listings", "sku,store,starts,ends\ntea,n1,2026-01-01,"),
      ("/promotions", "sku,store,starts,ends\ntea,,2026-01-01,2026-01-01"),
      ("/sales", "week,sku,store,units\n2027-02-22,tea,n1,85"),
      ("/reviews", `{"month":"2027-02"}`),
    ]

    (path, body) = writes[each(0..writes.size)]
    statuses = held_up(
      "lock table store, product, margin, listing, promotion, sale, review in share mode",
      () => tasks.map_index(16, _ => admin().post(path, body).status()),
      () => expect admin().with_timeout(1s).get("/targets").end is :status(200),
    )

    expect statuses.sorted()
      == if path == "/reviews" { [201] + List.filled(15, 409) } else { List.filled(16, 200) }
  })
}

test "planners are still answered while many files are being loaded" {
  with_server(() => {
    load_catalog()
    statuses = held_up(
      "lock table sale",
      () => tasks.map_index(16, units => {
        rows = ["n1", "n2"].map(store => "2027-02-22,tea,{store},{units}")
        upload(admin(), "/sales", ["week,sku,store,units"] + rows).status()
      }),
      () => expect admin().with_timeout(1s).get("/targets").end is :status(200),
    )

    expect statuses.all(status => status == 200)
  })
}

test "files that are still arriving don't hold up another load" {
  with_server(() => {
    file = "store,region\n" + List.filled_by(10_000, n => "s{n},north\n").join("")
    _ = tasks.all(
      () => tasks.map_index(4, _ => admin().with_slow_body(5s).post("/products", file)),
      () => {
        wait(1s)
        reply = admin().with_timeout(1s).post("/stores", "store,region\nn1,north")
        expect reply.end is :status(200)
      },
    )
  })
}
