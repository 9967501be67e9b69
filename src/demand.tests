import ./weeks { Period }

const window: Window = Window { first_day: 0 }

fn in_weeks(first: Int, last: Int) -> Period { Period { starts: first * 7, ends: last * 7 + 6 } }

// A store that always carries the product, and sells this pattern over and over.
fn selling(pattern: [Units]) -> History {
  sales = List.filled_by<Units?>(52, week => pattern[week % pattern.size])
  History { sales, carried: [in_weeks(0, 51)], promoted: [] }
}

fn grade(stores: [History]) -> Grade? { measure(stores, window).grade }

expect grade([selling([10])]) == :steady
expect grade([selling([5, 15])]) == :steady  // Its variation is exactly 0.5.
expect grade([selling([499, 1501])]) == :variable
expect grade([selling([0, 9, 9, 9])]) == :variable  // It's idle for exactly a quarter of the time.
expect grade([selling([0, 9, 9])]) == :occasional
expect grade([selling([-3, 9, 9])]) == :occasional
expect grade([selling([0])]) == :occasional
expect grade([selling([0, 10]), selling([10, 0])]) == :steady  // It's the region that's graded.
expect grade([]) is none

test "the measures are the textbook ones" {
  expect measure([selling([0, 8, 8, 8])], window)
    == Demand { ordinary_weeks: 52, grade: :variable, variation: 0.577, idle_share: 0.25 }
}

test "a grade needs eight ordinary weeks" {
  expect grade([History { ..selling([1, 90]), promoted: [in_weeks(8, 51)] }]) == :variable
  expect grade([History { ..selling([1, 90]), promoted: [in_weeks(7, 51)] }]) is none
}

test "a small store's idle weeks weigh little while a large store is on promotion" {
  large = History { ..selling([100]), promoted: [in_weeks(0, 39)] }
  expect grade([large, selling([0, 0, 1])]) == :steady
}

test "a store that sells none doesn't make up for the weeks that were promoted or not carried" {
  idle = selling([0])
  shop = selling([4, 16, 10, 10])
  expect grade([shop, idle]) == :steady
  seldom_ordinary = each(
    History { ..shop, promoted: [in_weeks(2, 51)] },
    History { ..shop, promoted: [in_weeks(0, 51)] },
    History { ..shop, carried: [in_weeks(0, 1)] },
    History { ..shop, carried: [in_weeks(0, 0)] },
  )

  expect grade([seldom_ordinary, idle]) is none
}

test "the largest sales in thousands of stores don't overflow" {
  expect grade(List.filled(5000, selling([1, 1_000_000]))) == :variable
}

type WeekNumber = Int where 0 <= it < 52
type Rate = Int where 1 <= it <= 1_000_000

data Shop { rate: Rate, opens: WeekNumber, promotions: List<(WeekNumber, Units)> }

test "even sales are steady, whichever stores promote the product or take it on" (
  shops: List<Shop>,
) {
  stores = shops.map(shop => {
    var store = History { ..selling([shop.rate]), carried: [in_weeks(shop.opens, 51)] }
    for week in 0..shop.opens { store.sales[week] = 0 }
    for (week, units) in shop.promotions {
      store.sales[week] = units
      store.promoted.push(in_weeks(week, week))
    }

    store
  })

  found = measure(stores, window)
  expect found.ordinary_weeks < 8 or (found.grade == :steady and found.variation == some(0))
}

test "a store that sells none has no effect on the figures of those that do" (
  sold: List<(WeekNumber, Rate)>,
  idle_from: WeekNumber,
) {
  if sold.is_empty() { return }
  stores = sold.map(((week, rate)) => {
    History { ..selling([rate, 1]), carried: [in_weeks(week, week + 2)] }
  })

  idle = History { ..selling([0]), carried: [in_weeks(idle_from, 51)] }
  expect measure(stores + [idle], window) == measure(stores, window)
}

type FewUnits = Int where -1 <= it <= 20

// It sells `before` by turns until week `changes`, and `after` from then on.
data Branch {
  before: [FewUnits; 2],
  changes: WeekNumber,
  after: [FewUnits; 2],
  opens: WeekNumber,
  promotion: (WeekNumber, WeekNumber)?,
}

fn Branch.history(self) -> History {
  var store = History { ..selling(@before.map(units => units)), carried: [in_weeks(@opens, 51)] }
  for week in @changes..52 { store.sales[week] = @after[week % 2] }
  if @promotion is some((first, length)) { store.promoted.push(in_weeks(first, first + length)) }
  store
}

test "a promotion in some stores never gives a worse grade than the same one in all of them" (
  branches: [Branch; 3],
) {
  stores = branches.map(branch => branch.history())
  promoted = stores.flat_map(store => store.promoted)
  everywhere = grade(stores.map(store => History { ..store, promoted })) else return
  expect Int(grade(stores) else :occasional) <= Int(everywhere)
}
