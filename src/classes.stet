// Decides which products have a class, and when a class changes.
import error
import json { Json }
import sql { Row }
import time { DayNumber }
import ./bands { Band, Cents, Place }
import ./demand { Demand, Grade }
import ./launches { Exposure }
import ./usual_sales { WeeklyDemand }
import ./weeks { Window }

pub table Class | band: Band | grade: Grade {
  a_steady      | :a         | :steady
  a_variable    | :a         | :variable
  a_occasional  | :a         | :occasional
  b_steady      | :b         | :steady
  b_variable    | :b         | :variable
  b_occasional  | :b         | :occasional
  c_steady      | :c         | :steady
  c_variable    | :c         | :variable
  c_occasional  | :c         | :occasional
}

pub Class is Json
pub Class is Row

fn Class.of(band: Band, grade: Grade) -> Class {
  claim result.band == band and result.grade == grade

  Class.all.first_where(class => class.band == band and class.grade == grade)
    else panic("every band and grade has a class")
}

// The class that a product holds after a review, and the one that it qualified for in that review.
pub data Standing { held: Class, qualified: Class }

// Whether the reviews have caught up with an override to `class`, so that it can end by itself.
// Qualifying isn't enough, since the product may still hold another class for one more review.
pub fn Standing.has_caught_up(self, class: Class) -> Bool { @qualified == class and @held == class }

// `grade` is none if there were too few ordinary weeks to tell.
fn next_standing(last: Standing?, band: Band, grade: Grade?) -> Standing {
  claim result.qualified.band == band
  claim follows(last, result) and is_graded_fairly(last, grade, result)

  before = last else {
    first = Class.of(band, grade else :steady)
    return Standing { held: first, qualified: first }
  }

  qualified = Class.of(band, grade else before.held.grade)
  Standing { held: if qualified == before.qualified { qualified } else { before.held }, qualified }
}

// What a product was in the review before.
pub type Past = new_or_absent | classed(LastRow) | discontinued
pub data LastRow { standing: Standing, stores: Int, category: Text }

pub fn Past.standing(self) -> Standing? {
  if self is :classed(last) { last.standing } else { none }
}

// What a review has found out about one product in one region.
pub data Item {
  sku: Text,
  first_carried: DayNumber?,
  stores: Int,  // How many carry it on the window's last day.
  margin: Cents,
  exposure: Exposure,
  demand: Demand,
  weekly_demand: WeeklyDemand?,
  past: Past,
}

// Refuses the review if one of this product's margins is too large to keep.
pub fn checked_margin(sku: Str, cents: i128) -> Cents {
  claim if is_within_a_trillion(cents) { succeeds and result == cents } else { fails }

  Cents.of(cents) else fail error.with_field(
    error.conflict("its margin is over a trillion", code: "margin_too_large"),
    sku,
  )
}

const weeks_as_new = 13

type Status = new | established | discontinued

fn Item.status(self, window: Window) -> Status {
  claim (result == :new) == is_new_by_rule(self, window)
  claim (result == :discontinued) == (not is_new_by_rule(self, window) and is_gone_by_rule(self))

  // A product that has stopped being new stays so, even if its dates are corrected afterward.
  match @past {
    :classed(last) => if last.stores != 0 { return :established }
    :new_or_absent => if not @has_outgrown_new(window) { return :new }
    :discontinued => {}
  }

  if @stores == 0 { :discontinued } else { :established }
}

fn Item.has_outgrown_new(self, window: Window) -> Bool {
  @first_carried is some(day) and window.last_day() - day + 1 >= 7 * weeks_as_new
}

pub data Classed { item: Item, ranking_margin: Cents, place: Place, standing: Standing }
pub data Outcome { classed: List<Classed>, new: List<Item>, discontinued: List<Item> }

// `items` are all of the products in one category and region.
pub fn classify(items: [Item], window: Window) -> Outcome {
  // Each established product gets exactly one class, and each of the others is in exactly one list.
  claim if succeeds {
    result.classed.map(each => each.item)
        == items.filter(item => item.status(window) == :established)
      and result.new == items.filter(item => item.status(window) == :new)
      and result.discontinued == items.filter(item => item.status(window) == :discontinued)
  }

  // Only established products compete for a band, and they do so by their scaled margins.
  claim if succeeds {
    every each in result.classed {
      rivals = result.classed.map(rival => rival.ranking_margin)
      each.ranking_margin == launches.scaled_by_rule(each.item.margin, each.item.exposure)
        and each.standing.qualified.band == bands.band_by_share(rivals, each.ranking_margin)
    }
  }

  claim if succeeds {
    every each in result.classed {
      follows(each.item.past.standing(), each.standing)
        and is_graded_fairly(each.item.past.standing(), each.item.demand.grade, each.standing)
    }
  }

  claim if fails {
    any item in items {
      item.status(window) == :established
        and not is_within_a_trillion(launches.scaled_by_rule(item.margin, item.exposure))
    }
  }

  ranked = items.filter(item => item.status(window) == :established)
  margins = ranked.map(item => checked_margin(item.sku, item.exposure.scale(item.margin)))
  places = bands.rank(margins)
  classed = List.filled_by(ranked.size, at => {
    item = ranked[at]
    standing = next_standing(item.past.standing(), places[at].band, item.demand.grade)
    Classed { item, ranking_margin: margins[at], place: places[at], standing }
  })

  Outcome {
    classed,
    new: items.filter(item => item.status(window) == :new),
    discontinued: items.filter(item => item.status(window) == :discontinued),
  }
}

// ## What's proved

spec fn is_new_by_rule(item: Item, window: Window) -> Bool {
  item.past is :new_or_absent
    and not (item.first_carried is some(day) and day + 91 <= window.first_day + 364)
}

spec fn is_gone_by_rule(item: Item) -> Bool {
  item.stores == 0
    and (item.past is not :classed(_) or (item.past is :classed(last) and last.stores == 0))
}

// A product that had a class keeps one if any store carries it now, or did in the review before.
pub proof fn a_carried_product_keeps_its_class(items: [Item], at: Size, window: Window) {
  require at < items.size
  require items[at].past is :classed(last) and (last.stores > 0 or items[at].stores > 0)
  claim if classify(items, window) returns outcome {
    outcome.classed.map(each => each.item).has(items[at])
  }
}

spec fn is_within_a_trillion(cents: Int) -> Bool {
  -100 * 1_000_000_000_000 <= cents <= 100 * 1_000_000_000_000
}

// A class changes when, and only when, the product has qualified for the new one twice in a row.
spec fn follows(last: Standing?, next: Standing) -> Bool {
  before = last else return next.held == next.qualified
  if next.held != before.held { return before.qualified == next.held == next.qualified }
  before.qualified != next.qualified or next.qualified == next.held
}

// A product qualifies for the grade that was measured. If none was, it both holds and qualifies for
// the grade that it had, so the next review has no change of grade to confirm.
spec fn is_graded_fairly(last: Standing?, measured: Grade?, next: Standing) -> Bool {
  if measured is some(grade) { return next.qualified.grade == grade }
  kept: Grade = if last is some(before) { before.held.grade } else { :steady }
  next.held.grade == kept and next.qualified.grade == kept
}

// Whatever a product sells, its class doesn't change in two reviews running.
pub proof fn never_changes_twice_running(
  start: Standing,
  first: (Band, Grade?),
  second: (Band, Grade?),
) {
  spec middle = next_standing(start, first.0, first.1)
  claim middle.held == start.held or next_standing(middle, second.0, second.1).held == middle.held
}

// A held grade only changes to one that was measured in that review and in the one before it.
pub proof fn a_new_grade_was_measured_twice(
  start: Standing?,
  first: (Band, Grade?),
  second: (Band, Grade?),
) {
  spec middle = next_standing(start, first.0, first.1)
  spec grade = next_standing(middle, second.0, second.1).held.grade
  claim grade == middle.held.grade or (first.1 == some(grade) and second.1 == some(grade))
}

// A review catches up with a class when, and only when, the product qualifies for it and may have
// it by the two-review rule. It then holds that class, so planners see no change.
pub proof fn catches_up_as_soon_as_allowed(
  last: Standing?,
  band: Band,
  grade: Grade?,
  class: Class,
) {
  spec next = next_standing(last, band, grade)
  spec is_allowed =
    last is none or (last is some(was) and (was.held == class or was.qualified == class))
  claim next.has_caught_up(class) == (next.qualified == class and is_allowed)
  claim if next.has_caught_up(class) { next.held == class }
}
