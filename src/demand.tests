import keys
import server/scenarios
import ./weeks { Period }
import ./helpers {
  carry, listed, load_catalog, load_north, load_tea, monday_of, must_load, run_review, sell,
  test_keys, with_server,
}

const window: Window = Window { first_day: 0 }

fn in_weeks(first: Int, last: Int) -> Period { Period { starts: first * 7, ends: last * 7 + 6 } }

// A store that always carries the product, and sells this pattern over and over.
fn selling(pattern: [Units]) -> History {
  sales = List.filled_by<Units?>(52, week => pattern[week % pattern.size])
  History { sales, carried: [in_weeks(0, 51)], promoted: [] }
}

fn grade(stores: [History]) -> Grade? { measure(stores, window).grade }

expect grade([selling([10])]) == :steady
expect grade([selling([5, 15])]) == :steady  // Its variation is exactly 0.5.
expect grade([selling([499, 1501])]) == :variable
expect grade([selling([0, 9, 9, 9])]) == :variable  // It's idle for exactly a quarter of the time.
expect grade([selling([0, 9, 9])]) == :occasional
expect grade([selling([-3, 9, 9])]) == :occasional
expect grade([selling([0])]) == :occasional
expect grade([selling([0, 10]), selling([10, 0])]) == :steady  // It's the region that's graded.
expect grade([]) is none

test "the measures are the textbook ones" {
  expect measure([selling([0, 8, 8, 8])], window)
    == Demand { ordinary_weeks: 52, grade: :variable, variation: 0.577, idle_share: 0.25 }
}

test "a grade needs eight ordinary weeks" {
  expect grade([History { ..selling([1, 90]), promoted: [in_weeks(8, 51)] }]) == :variable
  expect grade([History { ..selling([1, 90]), promoted: [in_weeks(7, 51)] }]) is none
}

test "a small store's idle weeks weigh little while a large store is on promotion" {
  large = History { ..selling([100]), promoted: [in_weeks(0, 39)] }
  expect grade([large, selling([0, 0, 1])]) == :steady
}

test "a store that sells none doesn't make up for the weeks that were promoted or not carried" {
  idle = selling([0])
  shop = selling([4, 16, 10, 10])
  expect grade([shop, idle]) == :steady
  seldom_ordinary = each(
    History { ..shop, promoted: [in_weeks(2, 51)] },
    History { ..shop, promoted: [in_weeks(0, 51)] },
    History { ..shop, carried: [in_weeks(0, 1)] },
    History { ..shop, carried: [in_weeks(0, 0)] },
  )

  expect grade([seldom_ordinary, idle]) is none
}

test "the largest sales in thousands of stores don't overflow" {
  expect grade(List.filled(5000, selling([1, 1_000_000]))) == :variable
}

type WeekNumber = Int where 0 <= it < 52
type Rate = Int where 1 <= it <= 1_000_000

data Shop { rate: Rate, opens: WeekNumber, promotions: List<(WeekNumber, Units)> }

test "even sales are steady, whichever stores promote the product or take it on" (
  shops: List<Shop>,
) {
  stores = shops.map(shop => {
    var store = History { ..selling([shop.rate]), carried: [in_weeks(shop.opens, 51)] }
    for week in 0..shop.opens { store.sales[week] = 0 }
    for (week, units) in shop.promotions {
      store.sales[week] = units
      store.promoted.push(in_weeks(week, week))
    }

    store
  })

  found = measure(stores, window)
  expect found.ordinary_weeks < 8 or (found.grade == :steady and found.variation == some(0))
}

test "a store that sells none has no effect on the figures of those that do" (
  sold: List<(WeekNumber, Rate)>,
  idle_from: WeekNumber,
) {
  if sold.is_empty() { return }
  stores = sold.map(((week, rate)) => {
    History { ..selling([rate, 1]), carried: [in_weeks(week, week + 2)] }
  })

  idle = History { ..selling([0]), carried: [in_weeks(idle_from, 51)] }
  expect measure(stores + [idle], window) == measure(stores, window)
}

type FewUnits = Int where -1 <= it <= 20

// It sells `before` by turns until week `changes`, and `after` from then on.
data Branch {
  before: [FewUnits; 2],
  changes: WeekNumber,
  after: [FewUnits; 2],
  opens: WeekNumber,
  promotion: (WeekNumber, WeekNumber)?,
}

fn Branch.history(self) -> History {
  var store = History { ..selling(@before.map(units => units)), carried: [in_weeks(@opens, 51)] }
  for week in @changes..52 { store.sales[week] = @after[week % 2] }
  if @promotion is some((first, length)) { store.promoted.push(in_weeks(first, first + length)) }
  store
}

test "a promotion in some stores never gives a worse grade than the same one in all of them" (
  branches: [Branch; 3],
) {
  stores = branches.map(branch => branch.history())
  promoted = stores.flat_map(store => store.promoted)
  everywhere = grade(stores.map(store => History { ..store, promoted })) else return
  expect Int(grade(stores) else :occasional) <= Int(everywhere)
}

// ## Through the service

with Keys, keys.KeyChecks = test_keys()

test "promotions, days off the shelf and weeks with no file don't unsettle demand" with scenarios {
  with_server(() => {
    load_catalog()
    carry("tea", "n1", ends: "{monday_of(73)}")
    carry("tea", "n2")
    sell("tea", "n1", [100], 53, 87)
    sell("tea", "n2", [10], 53, 87)
    must_load("/sales", [
      "week,sku,store,units",
      "{monday_of(58)},tea,n1,5000",
      "{monday_of(63)},tea,n2,700",
      "{monday_of(73)},tea,n1,3",
    ])

    sell("tea", "n1", [0], 74, 87)
    must_load("/promotions", [
      "sku,store,starts,ends",
      "tea,n1,{monday_of(58)},{monday_of(58)}",
      "tea,,{monday_of(63)},{monday_of(63)}",
    ])

    run_review("2027-02")
    expect listed("/reviews/latest/classes", [
      "class", "variation", "ordinary_weeks", "margin", "stores",
    ]) == ["a_steady 0.000 34 7943.00 1"]
  })
}

// Both stores sell `before` until Leeds starts a promotion, in week `from`, that lasts all year.
fn promote_in_leeds(before: [Int], from: Int, then_in_york: [Int]) {
  load_tea(["leeds", "york"], "north")
  for store in ["leeds", "york"] { sell("tea", store, before, 1, 52) }
  must_load("/promotions", ["sku,store,starts,ends", "tea,leeds,{monday_of(from)},2026-06-28"])
  sell("tea", "leeds", [40], from, 52)
  sell("tea", "york", then_in_york, from, 52)
}

fn demand_in_june() -> List<Text> {
  run_review("2026-06")
  fields = ["class", "ordinary_weeks", "variation", "idle_share"]
  listed("/reviews/latest/classes?region=north", fields)
}

test "a promotion in one store doesn't worsen the grade, if eight weeks had none" with scenarios {
  with_server(() => {
    (from, expected) = each(
      (13, "a_steady 12 0.000 0.000"),
      (9, "a_steady 8 0.000 0.000"),
      (8, "a_variable 52 0.636 0.000"),
    )

    promote_in_leeds([10], from, [2, 18])
    expect demand_in_june() == [expected]
  })
}

test "the steadier of the two measures gives the grade and the figures" with scenarios {
  with_server(() => {
    (from, in_york, expected) =
      each((9, [10, 10], "a_steady 52 0.389 0.000"), (13, [0, 20], "a_variable 12 0.600 0.000"))

    promote_in_leeds([4, 16], from, in_york)
    expect demand_in_june() == [expected]
  })
}

test "a promotion in another region, or in a store without the product, has no effect"
    with scenarios {
  with_server(() => {
    promote_in_leeds([10], 13, [2, 18])
    load_tea(["bath"], "south")
    sell("tea", "bath", [10], 1, 52)
    must_load("/stores", ["store,region", "hull,north"])
    sell("tea", "hull", [0], 1, 52)
    must_load("/promotions", [
      "sku,store,starts,ends", "tea,bath,2025-01-01,2026-12-31", "tea,hull,2025-01-01,2026-12-31",
    ])

    expect demand_in_june() == ["a_steady 12 0.000 0.000"]
  })
}

// February's window is from 2026-03-02 to 2027-02-28.
test "a promotion on the window's first or last day leaves out that week" with scenarios {
  with_server(() => {
    load_north()
    must_load("/sales", [
      "week,sku,store,units", "2026-03-02,tea,n1,9000", "2027-02-22,tea,n1,9000",
    ])
    must_load("/promotions", [
      "sku,store,starts,ends",
      "tea,,2026-02-01,2026-03-02",
      "tea,n1,2027-02-28,2027-03-31",
      "jam,,2026-02-01,2026-03-01",
      "jam,n1,2027-03-01,2027-03-31",
    ])

    run_review("2027-02")
    expect listed("/reviews/latest/classes", ["sku", "ordinary_weeks", "variation"])
      == ["tea 50 0.000", "jam 52 0.818", "oats 52 1.000"]
  })
}

test "a listing counts on the window's last day, whether it starts or ends then" with scenarios {
  with_server(() => {
    load_north()
    carry("tea", "n1", ends: "2027-02-27")
    carry("tea", "n1", "2027-02-28", "2027-02-28")
    carry("mop", "n1", "2027-02-28")
    carry("mop", "s1", "2027-03-01")
    run_review("2027-02")
    expect listed("/reviews/latest/classes?sku=tea", ["ordinary_weeks", "stores"]) == ["52 1"]
    expect listed("/reviews/latest/new-products", ["region", "sku"]) == ["north mop"]
  })
}

test "a period may run from the first date that there is, or to the last" with scenarios {
  with_server(() => {
    load_north()
    carry("mop", "n1", "0001-01-01", "9999-12-31")
    must_load("/promotions", ["sku,store,starts,ends", "tea,,0001-01-01,9999-12-31"])
    run_review("2027-02")
    expect listed("/reviews/latest/classes", ["sku", "ordinary_weeks"])
      == ["tea 0", "jam 52", "oats 52", "mop 52"]
  })
}
