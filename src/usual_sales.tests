import time
import ./weeks { Period }

const window: Window = Window { first_day: 0 }

// A store that always carries the product, and has only reported the first weeks.
fn selling(units: [Units]) -> History {
  sales = List.filled_by<Units?>(52, week => units.get(week))
  History { sales, carried: [Period { starts: 0, ends: none }], promoted: [] }
}

fn one_in(weeks: Size) -> History {
  selling(List.filled_by<Units>(weeks, week => if week == 0 { 1 } else { 0 }))
}

fn History.until(self, day: time.DayNumber) -> History {
  History { ..self, carried: [Period { starts: 0, ends: day }] }
}

expect weekly_demand([selling([7])], window) == some(7)
expect weekly_demand([selling([-3, 5, 5])], window) == some(3.33)
expect weekly_demand([selling([0]), selling([])], window) == some(0)
expect weekly_demand([selling([10]), selling([1, 2]), selling([])], window) == some(17.25)
expect weekly_demand([selling([])], window) is none
expect weekly_demand([], window) == some(0)

test "only the stores that carry it on the last day count, even toward the mean" {
  expect weekly_demand([selling([9]).until(363), selling([5]).until(362)], window) == some(9)
  expect weekly_demand([selling([]), selling([5]).until(362)], window) is none
  expect weekly_demand([selling([5]).until(362)], window) == some(0)
}

test "the exact sum is rounded once, and a half goes up" {
  expect weekly_demand([one_in(24), one_in(12)], window) == some(0.13)
  expect weekly_demand([one_in(3), one_in(3), one_in(3)], window) == some(1)
}

test "the largest sales in thousands of stores don't overflow" {
  stores = List.filled(5000, selling(List.filled<Units>(52, 1_000_000)))
  expect weekly_demand(stores + [selling([])], window) == some(5_001_000_000)
}
