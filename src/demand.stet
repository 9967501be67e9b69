// Grades how steady a product's demand is across the stores of a region.
//
// Stores differ in size, and each is left out of different weeks. So a week's sales are compared
// with what the stores that count in that week usually sell. A plain regional total, or an average
// per store, would jump whenever a large store ran a promotion or dropped the product.
//
// While some stores have a promotion, the others are a smaller and noisier sample. So demand is
// also measured without those weeks, and the steadier grade is used.
import ./weeks { History, Units, Window, weeks_per_review }

part eight_weeks, even_sales, same_weeks

// From the steadiest to the least steady.
pub type Grade = steady | variable | occasional

const fewest_weeks_to_grade = 8

// `variation` is the coefficient of variation, and `idle_share` is the part of the time with no
// sales, from 0 to 1. Both are none if nothing was sold. With too few weeks there's no grade
// either.
pub data Demand {
  ordinary_weeks: Int,
  grade: Grade? = none,
  variation: Ratio? = none,
  idle_share: Ratio? = none,
}

pub type Ratio = Decimal(3)

pub fn measure(stores: [History], window: Window) -> Demand {
  by_store = measure_by_store(stores, window)
  grade = by_store.grade else return by_store
  if grade == :steady { return by_store }

  by_region = measure_by_store(without_promoted_weeks(stores, window), window)
  if by_region.grade is some(other) and Int(other) < Int(grade) { by_region } else { by_store }
}

// These count in the same weeks as if each store's promotions had run in all of them.
fn without_promoted_weeks(stores: [History], window: Window) -> List<History> {
  claim result.size == stores.size
  claim every i in 0..stores.size { lacks_promoted_weeks(result[i], stores[i], stores, window) }

  is_promoted = List.filled_by(weeks_per_review, week => {
    stores.any(store => store.is_promoted(window.monday(week)))
  })

  stores.map(store => {
    sales = List.filled_by(store.sales.size, week => {
      if is_promoted[week] { none } else { store.sales[week] }
    })

    History { ..store, sales }
  })
}

fn measure_by_store(stores: [History], window: Window) -> Demand {
  claim result.ordinary_weeks == weeks_by_rule(stores, ordinary_sales(stores, window), window)
  claim (result.grade is none) == (result.ordinary_weeks < 8)
  claim if result.grade is some(grade) {
    grade == grade_by_rule(weeks_that_count(ordinary_sales(stores, window)))
  }

  sales = ordinary_sales(stores, window)
  totals = regional_weeks(sales)

  // A week has no weight in the grade if the only stores that count then never sell the product.
  weighted = totals.count(week => week.usual > 0)
  proof counts_the_same_weeks(totals)
  demand_of(totals, if weighted > 0 { weighted } else { unpromoted_weeks(stores, sales, window) })
}

// If nothing sold in an ordinary week, a store on promotion may be the one that has all the demand.
fn unpromoted_weeks(stores: [History], ordinary: [List<Units?>], window: Window) -> Int {
  claim result == unpromoted_by_rule(stores, ordinary, window)

  List.filled_by(weeks_per_review, week => week).count(week => {
    ordinary.any(sales => sales[week] is not none)
      and not stores.any(store => store.is_promoted(window.monday(week)))
  })
}

fn ordinary_sales(stores: [History], window: Window) -> List<List<Units?>> {
  claim result.size == stores.size
  claim every i in 0..stores.size { result[i] == stores[i].ordinary_sales(window) }

  stores.map(store => store.ordinary_sales(window))
}

// Both are in millionths of a unit, so that a product that's exactly on a line stays on it.
data Week { sold: i128, usual: i128 }

const millionths = 1_000_000

// Returns the totals for each week in which any store counts.
fn regional_weeks(stores: [List<Units?>]) -> List<Week> {
  claim result.map(week => week.exact()) == weeks_that_count(stores)

  var totals = List.filled<Week?>(weeks_per_review, none)
  for at, sales in stores {
    invariant every week in 0..52 { is_total(totals[week], stores[..at], week) }

    usual = average_demand(sales) else continue
    for week, counted in sales {
      invariant every other in 0..52 {
        if other < week {
          is_total(totals[other], stores[..at + 1], other)
        } else {
          is_total(totals[other], stores[..at], other)
        }
      }

      units = counted else continue
      so_far = totals[week] else Week { sold: 0, usual: 0 }
      totals[week] = Week { sold: so_far.sold + demand_in(units), usual: so_far.usual + usual }
    }
  }

  proof keeps_the_weeks_that_count(totals, stores)
  totals.filter_map(week => week)
}

// A week of net returns had no demand.
fn demand_in(units: Units) -> Int { max(units, 0) * millionths }

fn average_demand(sales: [Units?]) -> Int? {
  claim (result is none) == (every units in sales { units is none })
  claim if result is some(average) { average == usual_demand(sales) }

  counted = sales.filter_map(units => units)
  prove counted.sum(units => demand_in(units)) == sales.sum(units => exact_demand(units))
  if counted.is_empty() { return none }
  counted.sum(units => demand_in(units)) / counted.size
}

// Each week is weighted by its usual sales, since a week in which only a few stores count is
// noisier. If the same stores count in every week, these are the textbook measures.
fn demand_of(totals: [Week], ordinary_weeks: Int) -> Demand {
  claim result.ordinary_weeks == ordinary_weeks
  claim result.grade
    == if ordinary_weeks < 8 { none } else { some(grade_by_rule(totals.map(week => week.exact()))) }

  if ordinary_weeks < fewest_weeks_to_grade { return Demand { ordinary_weeks } }

  var usual: i128 = 0, idle: i128 = 0, usual_squares: i128 = 0, error_squares: i128 = 0
  for week in totals {
    usual += week.usual
    if week.sold == 0 { idle += week.usual }
    usual_squares += week.usual * week.usual
    error_squares += (week.sold - week.usual) * (week.sold - week.usual)
  }

  if usual == 0 { return Demand { ordinary_weeks, grade: :occasional } }

  is_often_idle = idle * 4 > usual
  varies_by_over_half = error_squares * 4 > usual_squares
  Demand {
    ordinary_weeks,
    grade: grade_of(is_often_idle, varies_by_over_half),
    variation: rounded((F64(error_squares) / F64(usual_squares)).sqrt()),
    idle_share: rounded(F64(idle) / F64(usual)),
  }
}

table grade_of(is_often_idle: Bool, varies_by_over_half: Bool) -> Grade {
  true  | _     => :occasional
  false | true  => :variable
  false | false => :steady
}

fn rounded(ratio: F64) -> Ratio {
  Ratio.from_float(ratio, :half_even) else panic("a ratio of a year's sales is small")
}

// ## What's proved

// The grade as README.md defines it, in exact numbers. Below, a store is its ordinary sales, which
// have none for each week that doesn't count there.
spec data ExactWeek { sold: Int, usual: Int }

spec fn Week.exact(self) -> ExactWeek { ExactWeek { sold: @sold, usual: @usual } }

spec fn grade_by_rule(weeks: [ExactWeek]) -> Grade {
  usual = weeks.sum(week => week.usual)
  idle = weeks.sum(week => if week.sold == 0 { week.usual } else { 0 })
  if usual == 0 or 4 * idle > usual { return :occasional }

  errors = weeks.sum(week => (week.sold - week.usual) * (week.sold - week.usual))
  if 4 * errors > weeks.sum(week => week.usual * week.usual) { :variable } else { :steady }
}

spec fn weeks_by_rule(stores: [History], ordinary: [List<Units?>], window: Window) -> Int {
  weighted = weeks_that_count(ordinary).count(week => week.usual > 0)
  if weighted > 0 { weighted } else { unpromoted_by_rule(stores, ordinary, window) }
}

spec fn unpromoted_by_rule(stores: [History], ordinary: [List<Units?>], window: Window) -> Int {
  range_list(0, 52).count(week => {
    counts_anywhere(ordinary, week) and not is_promoted_anywhere(stores, window, week)
  })
}

spec fn is_promoted_anywhere(stores: [History], window: Window, week: Int) -> Bool {
  any store in stores { store.has_promotion(window.first_day + 7 * week) }
}

// A week in which no store counts isn't among these.
spec fn weeks_that_count(stores: [List<Units?>]) -> [ExactWeek] {
  range_list(0, 52)
    .filter(week => counts_anywhere(stores, week))
    .map(week => total_in(stores, week))
}

// A store that doesn't count adds nothing to what was sold, and nothing to what's expected either.
spec fn total_in(stores: [List<Units?>], week: Int) -> ExactWeek {
  ExactWeek {
    sold: stores.sum(sales => if counts(sales, week) { exact_demand(sales[week]) } else { 0 }),
    usual: stores.sum(sales => if counts(sales, week) { usual_demand(sales) } else { 0 }),
  }
}

// The average is over the weeks that count.
spec fn usual_demand(sales: [Units?]) -> Int {
  weeks = sales.count(units => units is not none)
  if weeks == 0 { 0 } else { sales.sum(units => exact_demand(units)) / weeks }
}

spec fn exact_demand(counted: Units?) -> Int {
  if counted is some(units) and units > 0 { units * 1_000_000 } else { 0 }
}

spec fn counts(sales: [Units?], week: Int) -> Bool {
  0 <= week < sales.size and sales[week] is not none
}

spec fn counts_anywhere(stores: [List<Units?>], week: Int) -> Bool {
  any sales in stores { counts(sales, week) }
}

spec fn is_total(total: Week?, stores: [List<Units?>], week: Int) -> Bool {
  (total is not none) == counts_anywhere(stores, week)
    and (total else Week { sold: 0, usual: 0 }).exact() == total_in(stores, week)
}

proof fn keeps_the_weeks_that_count(totals: [Week?], stores: [List<Units?>]) {
  require every week in 0..totals.size { is_total(totals[week], stores, week) }
  claim totals.filter_map(week => week).map(week => week.exact())
    == range_list(0, totals.size)
      .filter(week => counts_anywhere(stores, week))
      .map(week => total_in(stores, week))

  if totals.size > 0 {
    keeps_the_weeks_that_count(totals[..totals.size - 1], stores)
  }
}

// Demand is measured store by store, and as if each store's promotions had run in every store. The
// second is used when, and only when, both give a grade and the second's is steadier.
pub proof fn the_steadier_measure_is_used(
  stores: [History],
  everywhere: [History],
  window: Window,
) {
  require everywhere.size == stores.size
  require every i in 0..stores.size { shares_promotions(everywhere[i], stores[i], stores, window) }
  claim if measure(stores, window) returns found {
    if measure_by_store(stores, window) returns first {
      if measure_by_store(everywhere, window) returns second {
        found == match (first.grade, second.grade) {
          (some(:variable), some(:steady)) => second
          (some(:occasional), some(:steady | :variable)) => second
          else => first
        }
      }
    }
  }

  if without_promoted_weeks(stores, window) returns rest {
    same_weeks_measure_the_same(rest, everywhere, window)
  }
}

spec fn shares_promotions(one: History, store: History, all: [History], window: Window) -> Bool {
  one.carried == store.carried
    and one.sales == store.sales
    and store.sales.size == 52
    and every week in 0..52 {
      one.has_promotion(window.first_day + 7 * week) == is_promoted_anywhere(all, window, week)
    }
}

// Whatever was sold in the weeks when a store promoted the product or didn't carry it, the grade
// and the measures are the same.
pub proof fn disturbed_weeks_change_nothing(stores: [History], others: [History], window: Window) {
  require stores.size == others.size
  require every i in 0..stores.size { differ_only_when_disturbed(stores[i], others[i], window) }
  claim if measure(stores, window) returns one {
    if measure(others, window) returns other { one == other }
  }

  same_weeks_measure_the_same(stores, others, window)
  if without_promoted_weeks(stores, window) returns rest {
    if without_promoted_weeks(others, window) returns same {
      same_weeks_measure_the_same(rest, same, window)
    }
  }
}

pub spec fn differ_only_when_disturbed(one: History, other: History, window: Window) -> Bool {
  one.carried == other.carried
    and one.promoted == other.promoted
    and one.sales.size == other.sales.size
    and every week in 0..one.sales.size {
      one.is_disturbed(window, week) or one.sales[week] == other.sales[week]
    }
}

// `alone` is the same stores, as if nothing had been loaded for the weeks when any had a promotion.
// If that's enough for a grade, the product gets none that's worse, and it goes without one only if
// that grade is the worst.
pub proof fn promoted_weeks_never_worsen_a_grade(
  stores: [History],
  alone: [History],
  window: Window,
) {
  require alone.size == stores.size
  require every i in 0..stores.size { has_only_unpromoted_weeks(alone[i], stores, i, window) }
  claim if measure(alone, window) returns fair {
    if measure(stores, window) returns found {
      match fair.grade {
        some(:steady) => found.grade is some(:steady)
        some(:variable) => found.grade is some(:steady | :variable)
        else => true
      }
    }
  }

  // With no promotions, its two measures are the same.
  if without_promoted_weeks(alone, window) returns same {
    same_weeks_measure_the_same(alone, same, window)
  }

  if without_promoted_weeks(stores, window) returns rest {
    same_weeks_grade_the_same(alone, rest, window)
  }

  more_weeks_keep_a_grade(alone, stores, window)
}

spec fn has_only_unpromoted_weeks(one: History, stores: [History], i: Int, window: Window) -> Bool {
  0 <= i < stores.size
    and one.carried == stores[i].carried
    and one.promoted.size == 0
    and one.sales.size == 52
    and stores[i].sales.size == 52
    and every week in 0..52 {
      one.sales[week]
        == if is_promoted_anywhere(stores, window, week) { none } else { stores[i].sales[week] }
    }
}

// If each store sells its own number of units in every ordinary week, and any sells something, the
// product is steady. That's so however many weeks were promoted or not carried, in whichever
// stores.
pub proof fn even_sales_are_steady(stores: [History], rates: [Units], window: Window) {
  require rates.size == stores.size
  require every i in 0..stores.size {
    every week in 0..stores[i].sales.size {
      if shows_demand(stores[i], window, week) { stores[i].sales[week] == some(rates[i]) }
    }
  }

  require any i in 0..stores.size {
    rates[i] > 0 and any week in 0..52 { shows_demand(stores[i], window, week) }
  }

  claim if measure(stores, window) returns found {
    found.grade == if found.ordinary_weeks < 8 { none } else { some(Grade.steady) }
  }

  if ordinary_sales(stores, window) returns sales { even_stores_are_steady(sales, rates) }
}

// Stores that sell none can't make up for the weeks that were promoted or not carried in the stores
// that do sell it.
pub proof fn a_grade_takes_eight_weeks_of_evidence(stores: [History], window: Window) {
  require every store in stores { store.sales.size == 52 }
  claim if measure_by_store(stores, window) returns found {
    found.ordinary_weeks == weeks_of_evidence(stores, window)
  }

  claim if measure(stores, window) returns found {
    (found.grade is not none) == (weeks_of_evidence(stores, window) >= 8)
      and (found.grade is not none) == (found.ordinary_weeks >= 8)
  }

  if ordinary_sales(stores, window) returns sales { evidence_has_weight(stores, sales, window) }
}

// These are the ordinary weeks of the stores that sell it. If none does, they're the weeks when it
// was on some shelf and on promotion nowhere.
spec fn weeks_of_evidence(stores: [History], window: Window) -> Int {
  if any store in stores { sells_ordinarily(store, window) } {
    return range_list(0, 52).count(week => {
      any store in stores {
        sells_ordinarily(store, window) and shows_demand(store, window, week)
      }
    })
  }

  range_list(0, 52).count(week => {
    (any store in stores { shows_demand(store, window, week) })
      and not is_promoted_anywhere(stores, window, week)
  })
}

spec fn sells_ordinarily(store: History, window: Window) -> Bool {
  any week in 0..52 {
    shows_demand(store, window, week) and (store.sales[week] else 0) > 0
  }
}

spec fn shows_demand(store: History, window: Window, week: Int) -> Bool {
  0 <= week < store.sales.size
    and store.sales[week] is not none
    and not store.is_disturbed(window, week)
}
