// How many units of a product a region usually sells in a week, in the stores that now carry it.
import ./demand
import ./weeks { History, Units, Window }

pub type WeeklyDemand = Decimal(2)

// It's none if some store carries the product, and none of those has a week that counts.
pub fn weekly_demand(stores: [History], window: Window) -> WeeklyDemand? {
  claim follows_rule(result, shelves_of(stores, window))

  sum_up(shelves_of(stores, window))
}

// Whether a store carries the product on the last day, and its sales in the weeks that count.
data Shelf { is_carried: Bool, sales: List<Units?> }

fn shelves_of(stores: [History], window: Window) -> List<Shelf> {
  claim result.size == stores.size
  claim every i in 0..stores.size {
    result[i].is_carried == stores[i].is_carried_on(window.first_day + 363)
      and result[i].sales == stores[i].ordinary_sales(window)
  }

  stores.map(store => Shelf {
    is_carried: store.is_carried_on(window.last_day()),
    sales: store.ordinary_sales(window),
  })
}

// Averages are kept in these parts of a unit, which makes them exact. With the grade's millionths,
// a sum that's exactly on a half, such as 1/24 + 1/12, would be rounded down.
const parts: i128 = 3_099_044_504_245_996_706_400
claim every weeks in 1..=52 { parts % weeks == 0 }

fn sum_up(shelves: [Shelf]) -> WeeklyDemand? {
  claim follows_rule(result, shelves)

  var carrying = 0, measured = 0, total: i128 = 0
  for at, shelf in shelves {
    invariant carrying == carrying_stores(shelves[..at])
    invariant measured == measured_stores(shelves[..at]) and total == sum_of_averages(shelves[..at])

    if not shelf.is_carried { continue }
    carrying += 1
    usual = average_in_parts(shelf.sales) else continue
    measured += 1
    total += usual
  }

  if carrying == 0 { return 0 }
  if measured == 0 { return none }

  // Each store that wasn't measured is taken at the mean of those that were.
  WeeklyDemand.units(scale_half_up(total, 100 * carrying, parts * measured))
}

fn scale_half_up(total: i128, numerator: i128, denominator: i128) -> Int {
  require total >= 0, numerator >= 0, denominator > 0
  claim is_rounded_half_up(result, total * numerator, denominator)

  scaled = total.mul_div(numerator, denominator, :half_up)
    else panic("a store sells at most a million a week")
  Int(scaled)
}

// As in the grade, a week of net returns had no demand.
fn average_in_parts(sales: [Units?]) -> i128? {
  claim (result is none) == (weeks_that_count(sales) == 0)
  claim (result else 0) == exact_average(sales)

  weeks = sales.count(units => units is not none)
  if weeks == 0 { return none }
  parts * sales.sum(units => max(units else 0, 0)) / weeks
}

// ## What's proved

spec fn weeks_that_count(sales: [Units?]) -> Int { sales.count(units => units is not none) }

spec fn exact_average(sales: [Units?]) -> Int {
  sold = sales.sum(week => if week is some(units) and units > 0 { units } else { 0 })
  if weeks_that_count(sales) == 0 { 0 } else { parts * sold / weeks_that_count(sales) }
}

spec fn carrying_stores(shelves: [Shelf]) -> Int { shelves.count(shelf => shelf.is_carried) }

spec fn measured_stores(shelves: [Shelf]) -> Int {
  shelves.count(shelf => shelf.is_carried and weeks_that_count(shelf.sales) > 0)
}

spec fn sum_of_averages(shelves: [Shelf]) -> Int {
  shelves.sum(shelf => if shelf.is_carried { exact_average(shelf.sales) } else { 0 })
}

spec fn follows_rule(found: WeeklyDemand?, shelves: [Shelf]) -> Bool {
  (carrying, measured) = (carrying_stores(shelves), measured_stores(shelves))
  shown = found else return carrying > 0 and measured == 0
  if carrying == 0 { return shown.units == 0 }
  is_rounded_half_up(shown.units, sum_of_averages(shelves) * (100 * carrying), parts * measured)
}

spec fn is_rounded_half_up(rounded: Int, numerator: Int, denominator: Int) -> Bool {
  (2 * rounded - 1) * denominator <= 2 * numerator < (2 * rounded + 1) * denominator
}

// Whatever a store sold in the weeks when it promoted the product or didn't carry it, the weekly
// demand is the same.
pub proof fn disturbed_weeks_never_change_weekly_demand(
  stores: [History],
  others: [History],
  window: Window,
) {
  require stores.size == others.size
  require every i in 0..stores.size {
    demand.differ_only_when_disturbed(stores[i], others[i], window)
  }

  claim if weekly_demand(stores, window) returns one {
    if weekly_demand(others, window) returns other { one == other }
  }

  if shelves_of(stores, window) returns shelves {
    prove if shelves_of(others, window) returns same { same == shelves }
  }
}
