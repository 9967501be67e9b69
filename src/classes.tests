// The classes that a product holds after each of these reviews.
fn held_after(reviews: [(Band, Grade?)]) -> List<Class> {
  var last: Standing? = none, held = List<Class>()
  for (band, grade) in reviews {
    standing = next_standing(last, band, grade)
    held.push(standing.held)
    last = standing
  }

  held
}

test "a borderline product keeps its class" {
  held = held_after([(:a, :steady), (:b, :steady), (:a, :steady), (:b, :steady), (:a, :variable)])
  expect held.all(class => class == :a_steady)
}

test "it takes two reviews in a row for the same class" {
  expect held_after([(:a, :steady), (:b, :steady), (:c, :steady), (:c, :steady)])
    == [:a_steady, :a_steady, :a_steady, :c_steady]
}

test "with too few weeks to grade, the band moves and the grade stays" {
  expect held_after([(:a, :variable), (:b, none), (:b, none)])
    == [:a_variable, :a_variable, :b_variable]
  expect held_after([(:c, none)]) == [:c_steady]
}

test "a review that can't measure demand is neither of the two that change a grade" {
  expect held_after([(:a, :steady), (:a, none), (:a, :variable), (:a, none), (:a, :variable)])
    .all(class => class == :a_steady)
  expect held_after([(:a, :variable), (:a, :steady), (:a, none), (:a, :steady), (:a, :steady)])
    == [:a_variable, :a_variable, :a_variable, :a_variable, :a_steady]
}

// The window's last day is 363.
const window: Window = Window { first_day: 0 }

fn item(sku: Str, first_carried: DayNumber?, margin: Cents) -> Item {
  demand = Demand { ordinary_weeks: 13, grade: :steady }
  exposure = Exposure { reported: 52, since_launch: 52 }
  Item {
    sku,
    first_carried,
    stores: 1,
    margin,
    exposure,
    demand,
    weekly_demand: 1,
    past: :new_or_absent,
  }
}

test "a product is new for 13 weeks, and doesn't compete until then" {
  outcome =
    classify([item("tea", 273, 10), item("jam", 274, 9000), item("oats", none, 9000)], window)
  expect outcome.classed.map(each => (each.item.sku, each.standing.held)) == [("tea", :a_steady)]
  expect outcome.new.map(each => each.sku) == ["jam", "oats"]
}

fn classed_in(stores: Int) -> Past {
  standing = Standing { held: :b_steady, qualified: :b_steady }
  :classed(LastRow { standing, stores, category: "food" })
}

test "a product that has had a class is never new again" {
  tea = Item { ..item("tea", none, 0), past: classed_in(1) }
  expect classify([tea], window).classed[0].standing.held == :b_steady
  expect Item { ..tea, past: :discontinued }.status(window) == :established
}

test "a product with no stores is discontinued, unless it's new or was classed with some" {
  tea = Item { ..item("tea", 273, 10), stores: 0 }
  expect Item { ..tea, first_carried: 274 }.status(window) == :new
  expect Item { ..tea, past: classed_in(1) }.status(window) == :established
  for past in [:new_or_absent, classed_in(0), :discontinued] {
    expect Item { ..tea, past }.status(window) == :discontinued
    expect Item { ..tea, past, stores: 1 }.status(window) == :established
  }
}
