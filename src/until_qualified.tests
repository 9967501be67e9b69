// Overrides that end by themselves. Their races with a review are in busy.tests.
import keys
import sql
import tasks
import server/scenarios { Reply, TestClient, wait }
import ./helpers {
  Team, ask_for_review, carry, listed, load_tea_and_jam, moves_in, must_load, run_review, sell,
  test_keys, with_server,
}
import ./plain_sql { after_upgrade_from, first_class }

with scenarios
with Keys, keys.KeyChecks = test_keys()

// Tea qualifies as a steady B at 1.00, and as a steady A at 20.00. Jam is always a steady A.
fn set_tea_margin(margin: Str) {
  must_load("/margins", ["sku,starts,unit_margin", "tea,2020-01-01,{margin}"])
}

// Tea is a steady B in June, and its margin has since been corrected to 20.00.
fn after_june(scene: fn(Team)) {
  with_server(() => {
    team = Team()
    load_tea_and_jam()
    carry("jam", "leeds")
    for (sku, units) in [("tea", 10), ("jam", 100)] { sell(sku, "leeds", [units], 1, 70) }
    run_review("2026-06")
    set_tea_margin("20.00")
    scene(team)
  })
}

pub fn after_july(scene: fn(Team)) {
  after_june(team => {
    run_review("2026-07")
    expect tea_in("2026-07") == "b_steady b_steady a_steady null"
    scene(team)
  })
}

pub fn tea_in(month: Str) -> Text {
  listed("/reviews/{month}/classes?sku=tea", ["class", "held", "qualified", "override_id"])
    .join(", ")
}

pub fn override_spans() -> List<Text> {
  listed("/overrides", ["status", "from_month", "until_month", "ended_by"])
}

test "an override ends when the reviews catch up, and its product is then like any other" {
  after_july(team => {
    team.approve(team.ask("tea", "a_steady"))
    run_review("2026-08")
    expect tea_in("2026-08") == "a_steady a_steady a_steady null" and moves_in("2026-08").is_empty()
    expect override_spans() == ["ended 2026-07 2026-08 null"]
    expect listed("/overrides", ["ended_at"]) == listed("/reviews?limit=1", ["run_at"])
    refusal = team.lee.post("/overrides/1/end", "")
    expect refusal.status() == 409 and refusal.text_at("code") == "wrong_status"
    expect tea_in("2026-07") == "a_steady b_steady a_steady 1"
    expect moves_in("2026-07") == ["tea b_steady a_steady override"]

    set_tea_margin("1.00")
    run_review("2026-09")
    expect listed("/reviews/2026-09/classes?pending=true", ["sku", "class"]) == ["tea a_steady"]
    run_review("2026-10")
    expect tea_in("2026-10") == "b_steady b_steady b_steady null"
    expect moves_in("2026-10") == ["tea a_steady b_steady requalified"]
    expect override_spans() == ["ended 2026-07 2026-08 null"]
  })
}

test "without until_qualified, an override outlasts the reviews that agree with it" {
  after_july(team => {
    team.approve(team.ask("tea", "a_steady", until_qualified: false))
    run_review("2026-08")
    set_tea_margin("1.00")
    for month in ["2026-09", "2026-10"] { run_review(month) }
    expect listed("/overrides", ["status", "until_qualified"]) == ["approved false"]
    expect tea_in("2026-10") == "a_steady b_steady b_steady 1"
  })
}

test "an override to a class that the product doesn't qualify for lasts until a lead ends it" {
  after_july(team => {
    team.approve(team.ask("tea", "c_variable"))
    run_review("2026-08")
    expect override_spans() == ["approved 2026-07 null null"]
    expect tea_in("2026-08") == "c_variable a_steady a_steady 1"
    expect team.lee.post("/overrides/1/end", "").status() == 200
    expect override_spans() == ["ended 2026-07 2026-08 3"]
    expect moves_in("2026-08") == ["tea c_variable a_steady override_ended"]
  })
}

test "a pending request is left alone, and is ended by the first review after its approval" {
  after_july(team => {
    id = team.ask("tea", "a_steady")
    run_review("2026-08")
    expect override_spans() == ["pending null null null"]
    expect moves_in("2026-08") == ["tea b_steady a_steady requalified"]
    team.approve(id)
    expect tea_in("2026-08") == "a_steady a_steady a_steady 1"
    run_review("2026-09")
    expect override_spans() == ["ended 2026-08 2026-09 null"]
  })
}

test "a review that's refused ends no override" {
  after_july(team => {
    team.approve(team.ask("tea", "a_steady"))
    refusal = ask_for_review("2026-11")
    expect refusal.status() == 409 and refusal.text_at("code") == "no_sales"
    expect override_spans() == ["approved 2026-07 null null"]
  })
}

test "an override outlasts its product's time as discontinued, and ends with its first class" {
  after_june(team => {
    carry("tea", "leeds", ends: "2026-07-12")
    run_review("2026-07")
    team.approve(team.ask("tea", "a_steady"))
    run_review("2026-08")
    expect listed("/reviews/2026-08/discontinued", ["sku"]) == ["tea"]
    expect override_spans() == ["approved 2026-07 null null"]

    carry("tea", "leeds", "2026-09-07")
    run_review("2026-09")
    expect tea_in("2026-09") == "a_steady a_steady a_steady null"
    expect moves_in("2026-09") == ["tea null a_steady established"]
    expect override_spans() == ["ended 2026-07 2026-09 null"]
  })
}

// These two keep the two-review rule.
test "an override waits for the second review if its product holds another class" {
  after_june(team => {
    team.approve(team.ask("tea", "a_steady"))
    run_review("2026-07")
    expect tea_in("2026-07") == "a_steady b_steady a_steady 1"
    run_review("2026-08")
    expect tea_in("2026-08") == "a_steady a_steady a_steady null"
    expect override_spans() == ["ended 2026-06 2026-08 null"]
    expect moves_in("2026-07").is_empty() and moves_in("2026-08").is_empty()
  })
}

test "one odd month doesn't make an override's class the product's own" {
  after_june(team => {
    team.approve(team.ask("tea", "a_steady"))
    run_review("2026-07")
    set_tea_margin("1.00")
    run_review("2026-08")
    expect tea_in("2026-08") == "a_steady b_steady b_steady 1"
  })
}

test "an override to the class that's held only ends once the product qualifies for that again" {
  after_june(team => {
    team.approve(team.ask("tea", "b_steady"))
    run_review("2026-07")
    expect tea_in("2026-07") == "b_steady b_steady a_steady 1"
    set_tea_margin("1.00")
    run_review("2026-08")
    expect tea_in("2026-08") == "b_steady b_steady b_steady null"
  })
}

test "an override from before there was until_qualified doesn't end by itself" {
  june: List<sql.Statement> = [
    first_class("tea", "a_steady").insert("2026-06"),
    "insert into account (name, role) values ('lee', 'lead')",
    """
      insert into override (sku, region, class, reason, requested_by, status, decided_by, from_month)
      values ('tea', 'north', 'a_steady', 'a contract', 1, 'approved', 2, '2026-06')
      """,
  ]

  after_upgrade_from(:before_until_qualified, june, () => {
    load_tea_and_jam()
    sell("tea", "leeds", [10], 1, 56)
    run_review("2026-07")
    expect listed("/overrides", ["status", "until_qualified"]) == ["approved false"]
    expect tea_in("2026-07") == "a_steady a_steady a_steady 1"
  })
}
