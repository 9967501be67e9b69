import keys
import server/scenarios
import ./helpers {
  admin, ask_for_review, carry, listed, load_tea_and_jam, must_load, run_review, sell, test_keys,
  with_server,
}

with scenarios
with Keys, keys.KeyChecks = test_keys()

expect Exposure { reported: 52, since_launch: 15 }.scale(11_800) == 40_906
expect Exposure { reported: 52, since_launch: 15 }.scale(-11_800) == -40_906
expect Exposure { reported: 52, since_launch: 12 }.scale(100) == 400
expect Exposure { reported: 0, since_launch: 0 }.scale(0) == 0

// Jam is launched in week 40 and sells 9 a week, beside tea's 10.
fn with_a_launch(tea_from: Int, scene: fn()) {
  with_server(() => {
    load_tea_and_jam()
    sell("tea", "leeds", [10], tea_from, 52)
    carry("jam", "leeds", "2026-03-30")
    sell("jam", "leeds", [9], 40, 52)
    scene()
  })
}

fn margins_in_june() -> List<Text> {
  run_review("2026-06")
  listed("/reviews/2026-06/classes?region=north", ["sku", "margin", "ranking_margin"])
}

fn plan_in_june() -> List<Text> {
  listed("/reviews/2026-06/stock", ["sku", "weekly_demand", "units_to_hold"])
}

test "a launch is ranked by its scaled margin, and the grid has what it really earned" {
  with_a_launch(1, () => {
    expect margins_in_june() == ["tea 520.00 520.00", "jam 117.00 468.00"]
    expect listed("/reviews/2026-06/classes", ["class", "share_ahead"])
      == ["a_steady 0.00", "a_steady 52.63"]
    expect admin().get("/reviews/2026-06/grid").json_at("cells.0.margin") == "637.00"
    expect plan_in_june() == ["tea 10.00 20", "jam 9.00 18"]
  })
}

test "a launch is only scaled up to the weeks that have been loaded" {
  with_a_launch(27, () => {
    expect margins_in_june() == ["tea 260.00 260.00", "jam 117.00 234.00"]
  })
}

test "a week is loaded if any store of the region has a row, even one without the product" {
  with_a_launch(27, () => {
    must_load("/stores", ["store,region", "hull,north", "bath,south"])
    sell("tea", "hull", [0], 14, 30)
    sell("tea", "bath", [1], 1, 52)
    expect margins_in_june() == ["jam 117.00 351.00", "tea 260.00 260.00"]
  })
}

test "a sale or a return before the listing is the launch, and a row of 0 isn't" {
  with_a_launch(1, () => {
    (units, jam) =
      each((1, "jam 118.00 409.06"), (-1, "jam 116.00 402.13"), (0, "jam 117.00 468.00"))
    sell("jam", "leeds", [units], 38, 38)
    expect margins_in_june()[1] == jam
    expect plan_in_june()[1] == "jam 9.00 18"
  })
}

test "a listing that begins on a Sunday launches the product in that week" {
  with_a_launch(1, () => {
    carry("jam", "leeds", "2026-03-29")
    expect margins_in_june()[1] == "jam 117.00 434.57"
  })
}

test "the trillion limit applies to a ranking margin, which a new product doesn't have" {
  with_server(() => {
    (starts, units, status) =
      each(("2026-03-30", 250, 201), ("2026-03-30", 251, 409), ("2026-03-31", 251, 201))
    load_tea_and_jam()
    must_load("/margins", ["sku,starts,unit_margin", "jam,2020-01-01,{each("", "-")}1000000000"])
    sell("tea", "leeds", [10], 1, 52)
    carry("jam", "leeds", starts)
    sell("jam", "leeds", [units], 52, 52)
    reply = ask_for_review("2026-06")
    expect reply.status() == status
    if status == 409 {
      expect (reply.text_at("code"), reply.text_at("field")) == ("margin_too_large", "jam")
    }
  })
}
