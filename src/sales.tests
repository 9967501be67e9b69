import keys
import tasks
import server/scenarios
import server/test_db
import ./helpers { admin, load_catalog, must_load, refusal_of, test_keys, upload, with_server }

with scenarios
with Keys, keys.KeyChecks = test_keys()

const header: Str = "week,sku,store,units"

fn tea_sold() -> Text {
  admin().get("/sales?sku=tea&week=2027-02-22").json_at("items")
}

test "a later file corrects a week's sales, and doesn't add to them" {
  with_server(() => {
    load_catalog()
    must_load("/sales", [header, "2027-02-22,tea,n1,5"])
    must_load("/sales", [header, "2027-02-22,tea,n1,-2", "2027-02-15,tea,n1,9"])
    expect tea_sold() == `[{"week":"2027-02-22","sku":"tea","store":"n1","units":-2}]`
  })
}

test "one bad line keeps the whole file out" {
  with_server(() => {
    load_catalog()
    for (line, why) in [
      ("2027-02-22,ale,n1,1", "there's no such product"),
      ("2027-02-22,tea,x9,1", "there's no such store"),
      ("2027-02-23,tea,n1,1", "must be a Monday"),
      ("2027-03-08,tea,n1,1", "that week hasn't begun"),
      ("2019-12-23,tea,n1,1", "the product has no margin for that week"),
      ("2027-02-22,tea,n2,1000001", "units"),
      ("2027-02-22,tea,n1,5", "same key as line 2"),
    ] {
      refusal = refusal_of("/sales", [header, "2027-02-22,tea,n1,5", line])
      expect refusal.contains(why) and refusal.ends_with("on line 3")
    }

    expect tea_sold() == "[]" and test_db.rows("select * from store_week").is_empty()
  })
}

test "a week's sales can be loaded from its Monday" {
  with_server(() => {
    load_catalog()
    must_load("/sales", [header, "2027-03-01,tea,n1,1"])
  })
}

fn file_of(units: Int) -> List<Text> {
  [header, "2027-02-22,tea,n1,{units}", "2027-02-22,tea,n2,{units}"]
}

test "of files that are sent at once, one wins every row" {
  with_server(() => {
    load_catalog()
    expect tasks.map_index(3, units => upload(admin(), "/sales", file_of(units)).status())
      == [200, 200, 200]
    expect test_db.rows("select count(*), count(distinct units) from sale") == [["2", "1"]]
  })
}

test "a file that's sent again after a lost reply counts once" {
  with_server(() => {
    load_catalog()
    _ = simulate(only: [:lost_reply], () => upload(admin(), "/sales", file_of(5)))
    expect test_db.rows("select count(*) in (0, 2) from sale") == [["t"]]
    must_load("/sales", file_of(5))
    expect test_db.rows("select sum(units) from sale") == [["10"]]
  })
}

// A week that was marked as reported, but whose sales were lost, would count as one with no demand.
test "whatever fails, a file's sales and its reported weeks are saved together, or neither is" {
  set_time_limit(120s)
  with_server(() => {
    load_catalog()
    reply = simulate(() => upload(admin(), "/sales", file_of(5)))
    saved = test_db.rows("select (select count(*) from sale), (select count(*) from store_week)")
    expect saved == [["2", "2"]] or (saved == [["0", "0"]] and reply.end is not :status(200))
    must_load("/sales", file_of(5))
    expect test_db.rows("select sum(units) from sale") == [["10"]]
  })
}
