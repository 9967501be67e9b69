import keys
import server/scenarios
import ./helpers {
  admin, ask_for_override, carry, listed, load_north, load_tea_and_jam, moves_in, must_load,
  new_user, run_review, sell, test_keys, with_server,
}

with scenarios
with Keys, keys.KeyChecks = test_keys()

test "an override's start and its end are each a movement, once" {
  with_server(() => {
    lee = new_user("lee", "lead")
    load_north()
    run_review("2026-11")
    run_review("2026-12")
    _ = ask_for_override(admin(), "oats", "a_steady")
    _ = lee.post("/overrides/1/approve", "")
    run_review("2027-01")
    run_review("2027-02")
    _ = lee.post("/overrides/1/end", "")
    expect moves_in("2026-12") == ["oats c_occasional a_steady override"]
    expect moves_in("2027-01").is_empty()
    expect moves_in("2027-02") == ["oats a_steady c_occasional override_ended"]
  })
}

test "a closed region's movements keep their category, and are paged and filtered with the rest" {
  with_server(() => {
    load_north()
    run_review("2026-12")
    must_load("/products", ["sku,name,category", "jam,Jam,home"])
    must_load("/stores", ["store,region", "n1,south", "n2,south"])
    run_review("2027-01")
    var after = "", found = List<Text>()
    for page in 0..6 {
      path = "/reviews/latest/movements?limit=1&after={after}"
      found += listed(path, ["region", "category", "sku", "from_class", "cause"])
      if page < 5 { after = admin().get(path).text_at("next") }
    }

    expect found == [
      "north food jam b_variable region_closed",
      "north food oats c_occasional region_closed",
      "north food tea a_steady region_closed",
      "south food tea null established",
      "south food oats null established",
      "south home jam null established",
    ]

    expect listed("/reviews/latest/movements?category=home", ["region"]) == ["south"]
    expect listed("/reviews/latest/movements?region=north&sku=tea", ["cause"]) == ["region_closed"]
  })
}

test "discontinued products are paged among the other movements" {
  with_server(() => {
    load_tea_and_jam()
    sell("tea", "leeds", [10], 1, 70)
    skus: List<Text> = ["a1", "a2", "a3", "a4", "b4", "c1", "c2", "c4"]
    must_load("/products", ["sku,name,category"] + skus.map(sku => "{sku},{sku},{sku[..1]}"))
    for sku in skus {
      if sku.ends_with("4") {
        carry(sku, "leeds", ends: "2026-07-12")
      } else {
        carry(sku, "leeds", "2026-05-25")
      }
    }

    for month in ["2026-06", "2026-07", "2026-08"] { run_review(month) }
    for limit in 1..=8 {
      var after = ""
      for page in skus.chunks(limit) {
        path = "/reviews/latest/movements?limit={limit}&after={after}"
        expect listed(path, ["sku"]) == page
        if page.has("c4") {
          expect not admin().get(path).body.contains("next")
        } else {
          after = admin().get(path).text_at("next")
        }
      }
    }
  })
}
