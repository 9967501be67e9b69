// Overrides that end by themselves.
import keys
import sql
import tasks
import server/scenarios { Reply, TestClient, wait }
import ./helpers {
  Team, admin, ask_for_override, ask_for_review, carry, listed, load_tea_and_jam, moves_in,
  must_load, review_while, run_review, sell, test_keys, with_server,
}
import ./plain_sql { after_upgrade_from, first_class }

with scenarios
with Keys, keys.KeyChecks = test_keys()

// Tea qualifies as a steady B at 1.00, and as a steady A at 20.00. Jam is always a steady A.
fn set_tea_margin(margin: Str) {
  must_load("/margins", ["sku,starts,unit_margin", "tea,2020-01-01,{margin}"])
}

// Tea is a steady B in June, and its margin has since been corrected to 20.00.
fn after_june(scene: fn(Team)) {
  with_server(() => {
    team = Team()
    load_tea_and_jam()
    carry("jam", "leeds")
    for (sku, units) in [("tea", 10), ("jam", 100)] { sell(sku, "leeds", [units], 1, 70) }
    run_review("2026-06")
    set_tea_margin("20.00")
    scene(team)
  })
}

fn after_july(scene: fn(Team)) {
  after_june(team => {
    run_review("2026-07")
    expect tea_in("2026-07") == "b_steady b_steady a_steady null"
    scene(team)
  })
}

fn tea_in(month: Str) -> Text {
  listed("/reviews/{month}/classes?sku=tea", ["class", "held", "qualified", "override_id"])
    .join(", ")
}

fn overrides() -> List<Text> {
  listed("/overrides", ["status", "from_month", "until_month", "ended_by"])
}

test "an override ends when the reviews catch up, and its product is then like any other" {
  after_july(team => {
    team.approve(team.ask("tea", "a_steady"))
    run_review("2026-08")
    expect tea_in("2026-08") == "a_steady a_steady a_steady null" and moves_in("2026-08").is_empty()
    expect overrides() == ["ended 2026-07 2026-08 null"]
    expect listed("/overrides", ["ended_at"]) == listed("/reviews?limit=1", ["run_at"])
    refusal = team.lee.post("/overrides/1/end", "")
    expect refusal.status() == 409 and refusal.text_at("code") == "wrong_status"
    expect tea_in("2026-07") == "a_steady b_steady a_steady 1"
    expect moves_in("2026-07") == ["tea b_steady a_steady override"]

    set_tea_margin("1.00")
    run_review("2026-09")
    expect listed("/reviews/2026-09/classes?pending=true", ["sku", "class"]) == ["tea a_steady"]
    run_review("2026-10")
    expect tea_in("2026-10") == "b_steady b_steady b_steady null"
    expect moves_in("2026-10") == ["tea a_steady b_steady requalified"]
    expect overrides() == ["ended 2026-07 2026-08 null"]
  })
}

test "without until_qualified, an override outlasts the reviews that agree with it" {
  after_july(team => {
    team.approve(team.ask("tea", "a_steady", until_qualified: false))
    run_review("2026-08")
    set_tea_margin("1.00")
    for month in ["2026-09", "2026-10"] { run_review(month) }
    expect listed("/overrides", ["status", "until_qualified"]) == ["approved false"]
    expect tea_in("2026-10") == "a_steady b_steady b_steady 1"
  })
}

test "an override to a class that the product doesn't qualify for lasts until a lead ends it" {
  after_july(team => {
    team.approve(team.ask("tea", "c_variable"))
    run_review("2026-08")
    expect overrides() == ["approved 2026-07 null null"]
    expect tea_in("2026-08") == "c_variable a_steady a_steady 1"
    expect team.lee.post("/overrides/1/end", "").status() == 200
    expect overrides() == ["ended 2026-07 2026-08 3"]
    expect moves_in("2026-08") == ["tea c_variable a_steady override_ended"]
  })
}

test "a pending request is left alone, and is ended by the first review after its approval" {
  after_july(team => {
    id = team.ask("tea", "a_steady")
    run_review("2026-08")
    expect overrides() == ["pending null null null"]
    expect moves_in("2026-08") == ["tea b_steady a_steady requalified"]
    team.approve(id)
    expect tea_in("2026-08") == "a_steady a_steady a_steady 1"
    run_review("2026-09")
    expect overrides() == ["ended 2026-08 2026-09 null"]
  })
}

test "a review that's refused ends no override" {
  after_july(team => {
    team.approve(team.ask("tea", "a_steady"))
    refusal = ask_for_review("2026-11")
    expect refusal.status() == 409 and refusal.text_at("code") == "no_sales"
    expect overrides() == ["approved 2026-07 null null"]
  })
}

test "an override outlasts its product's time as discontinued, and ends with its first class" {
  after_june(team => {
    carry("tea", "leeds", ends: "2026-07-12")
    run_review("2026-07")
    team.approve(team.ask("tea", "a_steady"))
    run_review("2026-08")
    expect listed("/reviews/2026-08/discontinued", ["sku"]) == ["tea"]
    expect overrides() == ["approved 2026-07 null null"]

    carry("tea", "leeds", "2026-09-07")
    run_review("2026-09")
    expect tea_in("2026-09") == "a_steady a_steady a_steady null"
    expect moves_in("2026-09") == ["tea null a_steady established"]
    expect overrides() == ["ended 2026-07 2026-09 null"]
  })
}

// These two keep the two-review rule.
test "an override waits for the second review if its product holds another class" {
  after_june(team => {
    team.approve(team.ask("tea", "a_steady"))
    run_review("2026-07")
    expect tea_in("2026-07") == "a_steady b_steady a_steady 1"
    run_review("2026-08")
    expect tea_in("2026-08") == "a_steady a_steady a_steady null"
    expect overrides() == ["ended 2026-06 2026-08 null"]
    expect moves_in("2026-07").is_empty() and moves_in("2026-08").is_empty()
  })
}

test "one odd month doesn't make an override's class the product's own" {
  after_june(team => {
    team.approve(team.ask("tea", "a_steady"))
    run_review("2026-07")
    set_tea_margin("1.00")
    run_review("2026-08")
    expect tea_in("2026-08") == "a_steady b_steady b_steady 1"
  })
}

test "an override to the class that's held only ends once the product qualifies for that again" {
  after_june(team => {
    team.approve(team.ask("tea", "b_steady"))
    run_review("2026-07")
    expect tea_in("2026-07") == "b_steady b_steady a_steady 1"
    set_tea_margin("1.00")
    run_review("2026-08")
    expect tea_in("2026-08") == "b_steady b_steady b_steady null"
  })
}

test "a lead's decisions while a review is worked out come before it" {
  after_july(team => {
    team.approve(team.ask("tea", "a_steady"))
    until_qualified = each(true, false)
    review = review_while(team.ann, "2026-08", :working_out, () => {
      team.approve(team.ask("tea", "a_steady", until_qualified))
    })

    expect review.status() == 201
    last: Text = if until_qualified {
      "ended 2026-07 2026-08 null"
    } else {
      "approved 2026-07 null null"
    }

    expect overrides() == ["ended 2026-07 2026-07 3", last]
  })
}

test "an approval waits for a review that's being saved, and doesn't make it start again" {
  after_july(team => {
    id = team.ask("tea", "a_steady")
    review = review_while(team.ann, "2026-08", :saving, () => team.approve(id))
    expect review.status() == 201
    expect overrides() == ["approved 2026-08 null null"]
  })
}

test "writes that wait for a review to be saved don't keep out other callers" {
  after_july(team => {
    ids = List.filled_by(16, _ => team.ask("tea", "a_steady"))
    verb = each("ask", "approve", "reject", "end")
    review = review_while(team.ann, "2026-08", :saving, () => {
      (statuses, _) = tasks.all(
        () => tasks.map_index(16, at => {
          if verb == "ask" {
            return ask_for_override(team.ann, "tea", "a_steady").status()
          }

          team.lee.post("/overrides/{ids[at]}/{verb}", "").status()
        }),
        () => {
          wait(200ms)
          expect admin().with_timeout(100ms).get("/targets").end is :status(200)
        },
      )

      expect statuses == List.filled(16, match verb {
        "ask" => 201
        "end" => 409
        else => 200
      })
    })

    expect review.status() == 201
  })
}

test "an override that a review is ending isn't also ended or replaced by a lead" {
  after_july(team => {
    team.approve(team.ask("tea", "a_steady"))
    id = team.ask("tea", "a_steady")
    review = review_while(team.ann, "2026-08", :saving, () => {
      (ending, _) = tasks.all(() => team.lee.post("/overrides/1/end", ""), () => team.approve(id))
      expect ending.text_at("code") == "wrong_status"
    })

    expect review.status() == 201
    expect overrides() == ["ended 2026-07 2026-08 null", "approved 2026-08 null null"]
    expect tea_in("2026-08") == "a_steady a_steady a_steady 2"
  })
}

test "an approval that races a review is ended by it only if it came first" {
  set_time_limit(120s)
  after_july(team => {
    id = team.ask("tea", "a_steady")
    _ = tasks.all(
      () => run_review("2026-08"),
      () => {
        wait(each(0..12) * 15ms)
        team.approve(id)
      },
    )

    expect overrides() is ["ended 2026-07 2026-08 null"] | ["approved 2026-08 null null"]
  })
}

test "an override from before there was until_qualified doesn't end by itself" {
  june: List<sql.Statement> = [
    first_class("tea", "a_steady").insert("2026-06"),
    "insert into account (name, role) values ('lee', 'lead')",
    """
      insert into override (sku, region, class, reason, requested_by, status, decided_by, from_month)
      values ('tea', 'north', 'a_steady', 'a contract', 1, 'approved', 2, '2026-06')
      """,
  ]

  after_upgrade_from(:before_until_qualified, june, () => {
    load_tea_and_jam()
    sell("tea", "leeds", [10], 1, 56)
    run_review("2026-07")
    expect listed("/overrides", ["status", "until_qualified"]) == ["approved false"]
    expect tea_in("2026-07") == "a_steady a_steady a_steady 1"
  })
}
