import keys
import tasks
import server/scenarios { Reply, move_clock }
import server/test_db
import ./helpers {
  admin, ask_for_review, carry, listed, load_north, load_tea, load_three_foods, moves_in, must_load,
  run_review, sell, test_keys, with_server,
}

with scenarios
with Keys, keys.KeyChecks = test_keys()

fn saved(month: Str) -> List<Text> {
  rows = test_db.rows("select region, sku, held from standing where month = {month} order by 1, 2")
  rows.map(cells => cells.filter_map(cell => cell).join(" "))
}

test "a review classes each category in each region" {
  with_server(() => {
    load_north()
    for (sku, store) in [("mop", "n2"), ("oats", "s1")] {
      carry(sku, store)
      sell(sku, store, [1], 23, 87)
    }

    reply = ask_for_review("2027-02")
    expect (reply.text_at("first_day"), reply.text_at("last_day")) == ("2026-03-02", "2027-02-28")
    expect saved("2027-02") == [
      "north jam b_variable",
      "north mop a_steady",
      "north oats c_occasional",
      "north tea a_steady",
      "south oats a_steady",
    ]
  })
}

test "a review has to be later than the last, and to have its last week's sales" {
  with_server(() => {
    expect ask_for_review("2026-12").text_at("code") == "no_sales"
    expect ask_for_review("0000-01").status() == 400
    load_north()
    run_review("2027-01")
    expect ask_for_review(each("2026-12", "2027-01")).text_at("code") == "already_reviewed"
    expect ask_for_review(each("2027-03", "9999-12")).text_at("code") == "too_early"
    expect admin().get("/reviews").int_at("items.size") == 1
  })
}

test "the reviews on either side of a skipped month are consecutive, and it can't be run later" {
  with_server(() => {
    load_three_foods()
    run_review("2026-06")
    must_load("/margins", ["sku,starts,unit_margin", "tea,2025-01-01,20.00"])
    run_review("2026-08")
    expect listed("/reviews/latest/classes?pending=true", ["sku"]) == ["tea", "oil"]
    expect ask_for_review("2026-10").text_at("previous") == "2026-08"
    expect moves_in("2026-10")
      == ["tea b_steady a_steady requalified", "oil a_steady b_steady requalified"]
    refusal = ask_for_review("2026-09")
    expect refusal.status() == 409 and refusal.text_at("code") == "already_reviewed"
  })
}

test "a review waits for each region's last week, and one store's row of 0 is enough" {
  with_server(() => {
    load_tea(["leeds"], "north")
    load_tea(["bath", "wells"], "south")
    sell("tea", "leeds", [10], 1, 52)
    expect_no_sales_in("south")
    sell("tea", "bath", [10], 1, 51)
    expect_no_sales_in("south")
    sell("tea", "bath", [0], 52, 52)
    run_review("2026-06")
    expect saved("2026-06") == ["north tea a_steady", "south tea a_steady"]
  })
}

fn expect_no_sales_in(regions: Str) {
  reply = ask_for_review("2026-06")
  expect reply.status() == 409 and reply.text_at("code") == "no_sales"
  expect reply.text_at("error") == "{regions}: no sales have been loaded for that month's last week"
  expect listed("/reviews", ["month"]).is_empty()
}

test "a region that doesn't carry anything yet needs no sales" {
  with_server(() => {
    load_tea(["leeds"], "north")
    load_tea(["bath"], "south", starts: "2026-06-29")
    sell("tea", "leeds", [10], 1, 52)
    run_review("2026-06")
  })
}

type Area = east | south | west

// The review for 2026-06 ends on Sunday the 28th.
table Shelf    | starts: Str  | ends: Str    | is_carried: Bool {
  always       | "2025-01-01" | ""           | true
  until_then   | "2025-01-01" | "2026-06-28" | true
  from_then    | "2026-06-28" | ""           | true
  ended_before | "2025-01-01" | "2026-06-27" | false
  starts_after | "2026-06-29" | ""           | false
}

type LateWeek = Int where 51 <= it <= 53
type FewUnits = Int where -1 <= it <= 1
data Shop { area: Area, shelf: Shelf?, sale: (LateWeek, FewUnits)? }
type Shops = List<Shop> where it.size <= 5

test "a review is refused when, and only when, a region that carries something has no last week" (
  shops: Shops,
) {
  set_time_limit(120s)
  with_server(() => {
    load_tea(["leeds"], "north")
    sell("tea", "leeds", [10], 52, 52)
    for at, shop in shops {
      must_load("/stores", ["store,region", "s{at},{shop.area.name}"])
      if shop.shelf is some(shelf) { carry("tea", "s{at}", shelf.starts, shelf.ends) }
      if shop.sale is some((week, units)) { sell("tea", "s{at}", [units], week, week) }
    }

    missing = Area.all.filter(area => {
      here = shops.filter(shop => shop.area == area)
      here.any(shop => shop.shelf?.is_carried == true)
        and not here.any(shop => shop.sale is some((52, _)))
    })

    if missing.is_empty() { return run_review("2026-06") }
    expect_no_sales_in(missing.map(area => area.name).join(", "))
  })
}

test "a review's refusal names every region that has no sales, however many there are" {
  with_server(() => {
    load_tea(["leeds"], "north")
    sell("tea", "leeds", [10], 52, 52)
    regions = List.filled_by(200, n => "{n.zero_pad(3)}".pad_end(100, 'x'))
    must_load("/stores", ["store,region"] + regions.map(name => "{name},{name}"))
    must_load(
      "/listings",
      ["sku,store,starts,ends"] + regions.map(name => "tea,{name},2025-01-01,"),
    )
    expect_no_sales_in(regions.join(", "))
  })
}

test "a review's other refusals come before a region's missing sales" {
  with_server(() => {
    load_north()
    run_review("2027-01")
    carry("tea", "s1")
    expect ask_for_review("2027-01").text_at("code") == "already_reviewed"
    expect ask_for_review("2027-03").text_at("code") == "too_early"
    must_load("/margins", ["sku,starts,unit_margin", "tea,2020-01-01,1000000000"])
    expect ask_for_review("2027-02").text_at("code") == "margin_too_large"
  })
}

test "a review waits until its last Sunday is over" {
  with_server(() => {
    load_north()
    move_clock(27 * 24h + 14h)  // It's 23:00 on Sunday 2027-03-28.
    must_load("/sales", ["week,sku,store,units", "2027-03-22,tea,n1,85"])
    expect ask_for_review("2027-03").text_at("code") == "too_early"
    move_clock(1h)
    run_review("2027-03")
  })
}

test "a margin that's too large to keep stops the review, and names the product" {
  with_server(() => {
    load_north()
    must_load("/margins", ["sku,starts,unit_margin", "tea,2020-01-01,1000000000"])
    expect ask_for_review("2027-02").text_at("field") == "tea"
  })
}

test "a review that's sent again after a lost reply is saved once, and whole" {
  set_time_limit(120s)
  with_server(() => {
    load_north()
    client = admin().with_header("idempotency-key", "k")
    first = simulate(only: [:lost_reply], () => client.post("/reviews", `{"month":"2027-02"}`))

    // A request that lost its database may not have freed its key, whose hold then has to lapse.
    if first.end is :status(503) { move_clock(5m) }
    expect client.post("/reviews", `{"month":"2027-02"}`).status() == 201
    expect saved("2027-02").size == 3
  })
}

test "a repeat is told to try again while a request that lost its database still holds the key" {
  with_server(() => {
    load_north()
    (client, body) = (admin().with_header("idempotency-key", "k"), `{"month":"2027-02"}`)
    faults = "stalled(sql_reply, 3), closed_early(sql_reply, 19)"
    _ = simulate(only: [:lost_reply], replay: faults, () => client.post("/reviews", body))
    expect client.post("/reviews", body).status() == 503
    expect client.post("/reviews", body).status() == 201
    expect saved("2027-02").size == 3
  })
}
