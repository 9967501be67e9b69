// Scales up the margin of a product that was launched during a review's weeks, so that it can be
// ranked beside those that had all of them to earn in.
import ./bands { Cents }
import ./weeks { History, Window, weeks_per_review }

type WeekCount = Int where 0 <= it <= weeks_per_review

// How many of the review's weeks a region has sales rows for, and how many of those came in or
// after the week of a product's launch there.
pub data Exposure { reported: WeekCount, since_launch: WeekCount }

// `is_reported` says, for each week, whether any store of the region has sales rows, even one that
// has never had this product.
pub fn exposure(stores: [History], is_reported: [Bool], window: Window) -> Exposure {
  launch = stores.map(store => first_week(store, window)).min() else weeks_per_review
  Exposure {
    reported: is_reported.count(has_rows => has_rows),
    since_launch: is_reported[max(launch, 0)..].count(has_rows => has_rows),
  }
}

// Returns the week when the store first carried or sold the product. That's negative if it's before
// the window, and the week after the window if the store has done neither.
fn first_week(store: History, window: Window) -> Int {
  var first =
    store.sales.find_where(units => units is some(sold) and sold != 0) else weeks_per_review
  for period in store.carried { first = min(first, window.week_of_day(period.starts)) }

  first
}

const largest_scale = 4

pub fn Exposure.scale(self, margin: Cents) -> Int {
  claim result == scaled_by_rule(margin, self)

  if @reported >= largest_scale * @since_launch { return margin * largest_scale }
  margin * @reported / @since_launch
}

// ## What's proved

pub spec fn scaled_by_rule(margin: Int, weeks: Exposure) -> Int {
  size = if margin < 0 { -margin } else { margin }
  scaled = if weeks.since_launch == 0 {
    4 * size
  } else {
    min(size * weeks.reported / weeks.since_launch, 4 * size)
  }

  if margin < 0 { -scaled } else { scaled }
}

// A launch never ranks below what it really earned, a loss never becomes a profit, and a product
// that had every week gains nothing.
pub proof fn scaling_is_fair(margin: Cents, weeks: Exposure) {
  require 0 < weeks.since_launch <= weeks.reported
  claim if margin >= 0 { margin <= weeks.scale(margin) <= 4 * margin }
  claim if margin < 0 { 4 * margin <= weeks.scale(margin) <= margin }
  claim if weeks.since_launch == weeks.reported { weeks.scale(margin) == margin }
}
