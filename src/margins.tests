import keys
import server/scenarios
import server/test_db
import ./helpers { admin, load_catalog, monday_of, must_load, refusal_of, test_keys, with_server }

with Keys, keys.KeyChecks = test_keys()

test "a margin is added for a new date, and replaced for the same one" with scenarios {
  with_server(() => {
    load_catalog()
    must_load("/margins", ["sku,starts,unit_margin", "tea,2026-06-01,-0.25", "tea,2020-01-01,2"])
    listed = admin().get("/margins?sku=tea")
    expect listed.int_at("items.size") == 2
    expect listed.json_at("items.0") == `{"sku":"tea","starts":"2020-01-01","unit_margin":2.00}`
    expect listed.json_at("items.1.unit_margin") == "-0.25"

    expect refusal_of("/margins", ["sku,starts,unit_margin", "ale,2026-06-01,1"])
      == "there's no such product, on line 2"
    _ = refusal_of("/margins", ["sku,starts,unit_margin", "tea,2026-06-01,0.125"])
    expect refusal_of("/margins", ["sku,starts,unit_margin", "tea,0000-06-01,1"])
      .ends_with("on line 2")
  })
}

fn june(day: Int) -> Date { Date.of(2026, 6, day) else panic("a day in June") }

test "a week takes the margin of its Sunday" {
  changes = [
    Stored { product_id: 1, starts: june(14), unit_margin: 1 },
    Stored { product_id: 1, starts: june(22), unit_margin: 2 },
  ]

  margins = Margins { by_product: changes.group_by(margin => margin.product_id) }
  expect [1, 8, 15, 22].map(day => margins.in_week(1, june(day))) == [none, 1, 1, 2]
  expect margins.in_week(2, june(22)) is none
}

// Looking through them one at a time, from either end, would run out of time.
test "every week's margin is found in a history of thousands of years" {
  mondays = List.filled_by(400_000, week => monday_of(week))
  changes = List.filled_by(mondays.size, week => {
    Stored { product_id: 1, starts: mondays[week], unit_margin: Money.units(week) }
  })

  margins = Margins { by_product: changes.group_by(margin => margin.product_id) }
  for week, monday in mondays { expect margins.in_week(1, monday) == Money.units(week) }
}

type Offset = Int where -10 <= it <= 30

test "the margins that are read for some weeks are the latest by each Sunday" (days: Set<Offset>)
    with scenarios {
  with_server(() => {
    load_catalog()
    must_load("/products", ["sku,name,category", "ale,Ale,food"])
    lines = days.map(day => "ale,{Date.from_day_number(monday_of(23).day_number() + day)},{day}")
    must_load("/margins", ["sku,starts,unit_margin", "tea,2025-12-02,99"] + lines)
    with db.Pool = db.new_pool(), db.Db = test_db.of_scene() {
      found = db.snapshot(tx => of_products(edit tx, [4, 5], monday_of(23), monday_of(25)))
      for week in 0..=2 {
        expect found.in_week(5, monday_of(23 + week)).map(margin => margin.units / 100)
          == days.filter(day => day < 7 * week + 7).map(day => Int(day)).max()
      }
    }
  })
}
