// Decides which products have a class, and when a class changes.
import error
import json { Json }
import sql { Row }
import time { DayNumber }
import ./bands { Band, Cents, Place }
import ./demand { Demand, Grade }
import ./launches { Exposure }
import ./weeks { Window }

pub table Class | band: Band | grade: Grade {
  a_steady      | :a         | :steady
  a_variable    | :a         | :variable
  a_occasional  | :a         | :occasional
  b_steady      | :b         | :steady
  b_variable    | :b         | :variable
  b_occasional  | :b         | :occasional
  c_steady      | :c         | :steady
  c_variable    | :c         | :variable
  c_occasional  | :c         | :occasional
}

pub Class is Json
pub Class is Row

fn Class.of(band: Band, grade: Grade) -> Class {
  claim result.band == band and result.grade == grade

  Class.all.first_where(class => class.band == band and class.grade == grade)
    else panic("every band and grade has a class")
}

// The class that a product holds after a review, and the one that it qualified for in that review.
pub data Standing { held: Class, qualified: Class }

// `grade` is none if there were too few ordinary weeks to tell.
fn next_standing(last: Standing?, band: Band, grade: Grade?) -> Standing {
  claim result.qualified.band == band
  claim follows(last, result) and is_graded_fairly(last, grade, result)

  before = last else {
    first = Class.of(band, grade else :steady)
    return Standing { held: first, qualified: first }
  }

  qualified = Class.of(band, grade else before.held.grade)
  Standing { held: if qualified == before.qualified { qualified } else { before.held }, qualified }
}

// What a review has found out about one product in one region.
pub data Item {
  sku: Text,
  first_carried: DayNumber?,
  stores: Int,  // How many carry it on the window's last day.
  margin: Cents,
  exposure: Exposure,
  demand: Demand,
  last: Standing?,
}

// Refuses the review if one of this product's margins is too large to keep.
pub fn checked_margin(sku: Str, cents: i128) -> Cents {
  claim if is_within_a_trillion(cents) { succeeds and result == cents } else { fails }

  Cents.of(cents) else fail error.with_field(
    error.conflict("its margin is over a trillion", code: "margin_too_large"),
    sku,
  )
}

const weeks_as_new = 13

// A product that has had a class stays established, even if its dates are corrected afterward.
fn Item.is_established(self, window: Window) -> Bool {
  claim result
    == (@last is not none or (@first_carried is some(day) and day + 91 <= window.first_day + 364))

  @last is not none
    or (@first_carried is some(day) and window.last_day() - day + 1 >= 7 * weeks_as_new)
}

pub data Classed { item: Item, ranking_margin: Cents, place: Place, standing: Standing }
pub data Outcome { classed: List<Classed>, new: List<Item> }

// `items` are all of the products in one category and region.
pub fn classify(items: [Item], window: Window) -> Outcome {
  // Each established product gets exactly one class, and each new one none.
  claim if succeeds {
    result.classed.map(each => each.item) == items.filter(item => item.is_established(window))
      and result.new == items.filter(item => not item.is_established(window))
  }

  // Only established products compete for a band, and they do so by their scaled margins.
  claim if succeeds {
    every each in result.classed {
      rivals = result.classed.map(rival => rival.ranking_margin)
      each.ranking_margin == launches.scaled_by_rule(each.item.margin, each.item.exposure)
        and each.standing.qualified.band == bands.band_by_share(rivals, each.ranking_margin)
    }
  }

  claim if succeeds {
    every each in result.classed {
      follows(each.item.last, each.standing)
        and is_graded_fairly(each.item.last, each.item.demand.grade, each.standing)
    }
  }

  claim if fails {
    any item in items {
      item.is_established(window)
        and not is_within_a_trillion(launches.scaled_by_rule(item.margin, item.exposure))
    }
  }

  ranked = items.filter(item => item.is_established(window))
  margins = ranked.map(item => checked_margin(item.sku, item.exposure.scale(item.margin)))
  places = bands.rank(margins)
  classed = List.filled_by(ranked.size, at => {
    item = ranked[at]
    standing = next_standing(item.last, places[at].band, item.demand.grade)
    Classed { item, ranking_margin: margins[at], place: places[at], standing }
  })

  Outcome { classed, new: items.filter(item => not item.is_established(window)) }
}

// ## What's proved

spec fn is_within_a_trillion(cents: Int) -> Bool {
  -100 * 1_000_000_000_000 <= cents <= 100 * 1_000_000_000_000
}

// A class changes when, and only when, the product has qualified for the new one twice in a row.
spec fn follows(last: Standing?, next: Standing) -> Bool {
  before = last else return next.held == next.qualified
  if next.held != before.held { return before.qualified == next.held == next.qualified }
  before.qualified != next.qualified or next.qualified == next.held
}

// A product qualifies for the grade that was measured. If none was, it both holds and qualifies for
// the grade that it had, so the next review has no change of grade to confirm.
spec fn is_graded_fairly(last: Standing?, measured: Grade?, next: Standing) -> Bool {
  if measured is some(grade) { return next.qualified.grade == grade }
  kept: Grade = if last is some(before) { before.held.grade } else { :steady }
  next.held.grade == kept and next.qualified.grade == kept
}

// Whatever a product sells, its class doesn't change in two reviews running.
pub proof fn never_changes_twice_running(
  start: Standing,
  first: (Band, Grade?),
  second: (Band, Grade?),
) {
  spec middle = next_standing(start, first.0, first.1)
  claim middle.held == start.held or next_standing(middle, second.0, second.1).held == middle.held
}

// A held grade only changes to one that was measured in that review and in the one before it.
pub proof fn a_new_grade_was_measured_twice(
  start: Standing?,
  first: (Band, Grade?),
  second: (Band, Grade?),
) {
  spec middle = next_standing(start, first.0, first.1)
  spec grade = next_standing(middle, second.0, second.1).held.grade
  claim grade == middle.held.grade or (first.1 == some(grade) and second.1 == some(grade))
}
