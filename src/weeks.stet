// The weeks that a review looks at, and which of them show a product's ordinary demand.
import time { Date, DayNumber, YearMonth }

pub const weeks_per_review = 52

// Consecutive weeks, each from Monday to Sunday.
pub data Window { first_day: DayNumber }

// The window ends with the last week that ends in `month`. It's none before the calendar begins.
pub fn Window.of(month: YearMonth) -> Window? {
  last = month.last_day()
  last_sunday = last.day_number() - last.weekday() % 7
  Window { first_day: try DayNumber.of(last_sunday + 1 - 7 * weeks_per_review) }
}

pub fn Window.monday(self, week: Int) -> Int { @first_day + 7 * week }
pub fn Window.last_day(self) -> Int { @monday(weeks_per_review) - 1 }
pub fn Window.first_date(self) -> Date { Date.from_day_number(@first_day) }
pub fn Window.last_date(self) -> Date { Date.from_day_number(@last_day()) }
pub fn Window.last_monday(self) -> Date { Date.from_day_number(@last_day() - 6) }

pub fn Window.week_of(self, date: Date) -> Int { @week_of_day(date.day_number()) }
pub fn Window.week_of_day(self, day: DayNumber) -> Int { (day - @first_day).floor_div(7) }

pub fn Window.mondays(self) -> List<Date> {
  List.filled_by(weeks_per_review, week => Date.from_day_number(@monday(week)))
}

// Both days are included, and one with no end goes on.
pub data Period { starts: DayNumber, ends: DayNumber? }

pub fn Period.includes(self, day: Int) -> Bool { @starts <= day <= (@ends else day) }

fn Period.touches_week(self, monday: Int) -> Bool {
  claim result == any day in monday..monday + 7 { @includes(day) }

  day = max(@starts, monday)
  day < monday + 7 and @includes(day)
}

// A week's net sales of one product in one store. They're negative if more was returned than sold.
pub type Units = Int where -1_000_000 <= it <= 1_000_000

// One product in one store. `sales` has an item for each week of a window, which is none if nothing
// at all has been loaded for that store and week.
pub data History { sales: List<Units?>, carried: List<Period>, promoted: List<Period> }

// Returns the sales, with none for each week that had a promotion or a day without the product.
pub fn History.ordinary_sales(self, window: Window) -> List<Units?> {
  claim result.size == @sales.size
  claim every week in 0..@sales.size {
    result[week] == if @is_disturbed(window, week) { none } else { @sales[week] }
  }

  List.filled_by(@sales.size, week => {
    if @is_ordinary(window.monday(week)) { @sales[week] } else { none }
  })
}

fn History.is_ordinary(self, monday: Int) -> Bool {
  claim result == every day in monday..monday + 7 { not @is_disturbed_on(day) }

  if @is_promoted(monday) { return false }

  // This goes a day at a time, since one period may take over from another in the middle of a week.
  for day in monday..monday + 7 {
    if not @is_carried_on(day) { return false }
  }

  true
}

pub fn History.is_carried_on(self, day: Int) -> Bool {
  claim result == any period in @carried { is_within(day, period) }

  @carried.any(period => period.includes(day))
}

pub fn History.is_promoted(self, monday: Int) -> Bool {
  claim result == @has_promotion(monday)

  @promoted.any(period => period.touches_week(monday))
}

// ## What's proved

pub spec fn History.is_disturbed(self, window: Window, week: Int) -> Bool {
  monday = window.first_day + 7 * week
  any day in monday..monday + 7 { @is_disturbed_on(day) }
}

pub spec fn History.has_promotion(self, monday: Int) -> Bool {
  any period in @promoted {
    any day in monday..monday + 7 { is_within(day, period) }
  }
}

spec fn History.is_disturbed_on(self, day: Int) -> Bool {
  (any period in @promoted { is_within(day, period) })
    or not (any period in @carried { is_within(day, period) })
}

spec fn is_within(day: Int, period: Period) -> Bool {
  period.starts <= day and not (period.ends is some(last) and last < day)
}
