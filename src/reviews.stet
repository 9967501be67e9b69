// Lists and finds the reviews that have been saved. new_reviews.stet adds them.
import error
import json { Json }
import sql { Row }
import time { Date, YearMonth }
import server/db { Page, Tx }
import server/verbs { Verbs }
import ./access { User }
import ./paging { Paging }

pub fn add_routes(edit router: access.Router) { router.read("GET /reviews", list) }

pub data Review is Row {
  month: YearMonth,
  previous: YearMonth?,
  first_day: Date,
  last_day: Date,
  run_by: Int,
  run_at: Moment,
}

pub Review is Json { writes_null = true }

fn list(_: User, paging: Paging) -> Page<Review> {
  db.page<Review>(access.reviews(), "month desc", paging.page())
}

pub fn latest(edit tx: Tx) -> Review? {
  tx.one<Review>("select * from {access.reviews()} order by month desc limit 1")
}

pub fn of_month(edit tx: Tx, month: YearMonth) -> Review? {
  tx.one<Review>("select * from {access.reviews()} where month = {month}")
}

// `name` is a month, or "latest".
pub fn find(edit tx: Tx, name: Str) -> Review {
  if name == "latest" { return error.found(latest(edit tx)) }
  error.found(of_month(edit tx, error.found(YearMonth.parse(name))))
}
