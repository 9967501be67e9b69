fn dates_of(month: Str) -> Text {
  window = Window.of(YearMonth.parse(month) else panic("a month")) else return "none"
  "{window.first_date()} {window.last_date()}"
}

expect dates_of("2027-02") == "2026-03-02 2027-02-28"  // This month ends on a Sunday.
expect dates_of("2026-10") == "2025-10-27 2026-10-25"  // This one ends on a Saturday.
expect dates_of("0000-06") == "none"

test "a window is 52 whole weeks, and ends in its month's last seven days" (month: YearMonth) {
  window = Window.of(month) else return
  expect window.mondays().size == 52 and window.mondays().all(day => day.weekday() == 1)
  expect 0 <= month.last_day().day_number() - window.last_day() < 7
}

// Weeks begin on days 0, 7 and 14.
fn ordinary(carried: [Period], promoted: [Period]) -> List<Units?> {
  History { sales: [1, 2, 3], carried, promoted }.ordinary_sales(Window { first_day: 0 })
}

fn days(starts: DayNumber, ends: DayNumber? = none) -> Period { Period { starts, ends } }

test "one day of promotion leaves out its week" {
  expect ordinary([days(0)], [days(each(7, 13), 13)]) == [1, none, 3]
  expect ordinary([days(0)], [days(6, 7)]) == [none, none, 3]
}

test "a week counts only if the store carried the product on all of its days" {
  expect ordinary([], []) == [none, none, none]
  expect ordinary([days(1, 19)], []) == [none, 2, none]
  expect ordinary([days(10), days(0, 9)], []) == [1, 2, 3]
  expect ordinary([days(11), days(0, 9)], []) == [1, none, 3]
}
