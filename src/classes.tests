import keys
import server/scenarios { kill, start }
import ./helpers {
  admin, ask_for_review, carry, latest_classes, listed, load_north, monday_of, moves_in, must_load,
  run_review, sell, test_keys, with_server,
}

// The classes that a product holds after each of these reviews.
fn held_after(reviews: [(Band, Grade?)]) -> List<Class> {
  var last: Standing? = none, held = List<Class>()
  for (band, grade) in reviews {
    standing = next_standing(last, band, grade)
    held.push(standing.held)
    last = standing
  }

  held
}

test "a borderline product keeps its class" {
  held = held_after([(:a, :steady), (:b, :steady), (:a, :steady), (:b, :steady), (:a, :variable)])
  expect held.all(class => class == :a_steady)
}

test "it takes two reviews in a row for the same class" {
  expect held_after([(:a, :steady), (:b, :steady), (:c, :steady), (:c, :steady)])
    == [:a_steady, :a_steady, :a_steady, :c_steady]
}

test "with too few weeks to grade, the band moves and the grade stays" {
  expect held_after([(:a, :variable), (:b, none), (:b, none)])
    == [:a_variable, :a_variable, :b_variable]
  expect held_after([(:c, none)]) == [:c_steady]
}

test "a review that can't measure demand is neither of the two that change a grade" {
  expect held_after([(:a, :steady), (:a, none), (:a, :variable), (:a, none), (:a, :variable)])
    .all(class => class == :a_steady)
  expect held_after([(:a, :variable), (:a, :steady), (:a, none), (:a, :steady), (:a, :steady)])
    == [:a_variable, :a_variable, :a_variable, :a_variable, :a_steady]
}

// The window's last day is 363.
const window: Window = Window { first_day: 0 }

fn item(sku: Str, first_carried: DayNumber?, margin: Cents) -> Item {
  demand = Demand { ordinary_weeks: 13, grade: :steady }
  exposure = Exposure { reported: 52, since_launch: 52 }
  Item {
    sku,
    first_carried,
    stores: 1,
    margin,
    exposure,
    demand,
    weekly_demand: 1,
    past: :new_or_absent,
  }
}

test "a product is new for 13 weeks, and doesn't compete until then" {
  outcome =
    classify([item("tea", 273, 10), item("jam", 274, 9000), item("oats", none, 9000)], window)
  expect outcome.classed.map(each => (each.item.sku, each.standing.held)) == [("tea", :a_steady)]
  expect outcome.new.map(each => each.sku) == ["jam", "oats"]
}

fn classed_in(stores: Int) -> Past {
  standing = Standing { held: :b_steady, qualified: :b_steady }
  :classed(LastRow { standing, stores, category: "food" })
}

test "a product that has had a class is never new again" {
  tea = Item { ..item("tea", none, 0), past: classed_in(1) }
  expect classify([tea], window).classed[0].standing.held == :b_steady
  expect Item { ..tea, past: :discontinued }.status(window) == :established
}

test "a product with no stores is discontinued, unless it's new or was classed with some" {
  tea = Item { ..item("tea", 273, 10), stores: 0 }
  expect Item { ..tea, first_carried: 274 }.status(window) == :new
  expect Item { ..tea, past: classed_in(1) }.status(window) == :established
  for past in [:new_or_absent, classed_in(0), :discontinued] {
    expect Item { ..tea, past }.status(window) == :discontinued
    expect Item { ..tea, past, stores: 1 }.status(window) == :established
  }
}

// ## Through the service

with Keys, keys.KeyChecks = test_keys()

test "a new product is held apart in each region, however much it earns" with scenarios {
  with_server(() => {
    load_north()
    carry("tea", "s1", "{monday_of(71)}")
    sell("tea", "s1", [9000], 71, 87)
    sell("jam", "s1", [1], 23, 87)  // Nobody has said when this was carried.
    run_review("2026-12")
    expect latest_classes("region=south").is_empty()
    expect listed("/reviews/latest/new-products", ["region", "sku", "first_carried"])
      == ["south jam null", "south tea 2026-11-02"]

    run_review("2027-01")
    expect latest_classes("region=south") == ["tea a_steady"]
    expect listed("/reviews/latest/new-products", ["sku"]) == ["jam"]
  })
}

test "a product is pending after one review, and moves after the second" with scenarios {
  with_server(() => {
    load_north()
    run_review("2026-11")
    expect moves_in("2026-11").size == 3
      and moves_in("2026-11")[0] == "tea null a_steady established"

    // Jam now earns enough to rank first, and tea is still within the top 80%.
    must_load("/margins", ["sku,starts,unit_margin", "jam,2026-11-30,120"])
    run_review("2026-12")
    expect moves_in("2026-12").is_empty()
    expect latest_classes("pending=true") == ["jam b_variable"]

    run_review("2027-01")
    expect moves_in("2027-01") == ["jam b_variable a_variable requalified"]
    expect latest_classes("pending=true").is_empty()
  })
}

test "a product that changes category, or loses its listing, still needs two reviews to move"
    with scenarios {
  with_server(() => {
    load_north()
    run_review("2026-12")
    must_load("/products", ["sku,name,category", "oats,Oats,home"])
    expect admin().delete("/listings/2").status() == 204  // Jam's demand can't be measured now.
    run_review("2027-01")
    expect listed("/reviews/latest/classes", ["sku", "class", "qualified"])
      == ["tea a_steady a_steady", "jam b_variable b_variable", "oats c_occasional a_occasional"]
    run_review("2027-02")
    expect latest_classes("") == ["tea a_steady", "oats a_occasional"]
    expect listed("/reviews/latest/discontinued", ["sku"]) == ["jam"]
  })
}

test "a pending change outlasts a restart, and doesn't come early" with scenarios {
  with_server(() => {
    load_north()
    run_review("2026-11")
    must_load("/margins", ["sku,starts,unit_margin", "jam,2026-11-30,120"])
    run_review("2026-12")
    kill()
    start([])
    expect ask_for_review("2026-12").status() == 409
    expect listed("/reviews/latest/classes?sku=jam", ["class"]) == ["b_variable"]
    run_review("2027-01")
    expect listed("/reviews/latest/classes?sku=jam", ["class"]) == ["a_variable"]
  })
}
