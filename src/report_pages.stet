// A report's `next` begins with its review's month. So its pages all come from that review, even if
// another becomes the latest meanwhile.
import error
import json { Json }
import time { YearMonth }
import server/db { Page, PageRequest, Tx }
import ./paging { Paging }
import ./reviews { Review }

pub data ReportPage<T> { month: YearMonth, items: List<T>, next: Text? }
pub ReportPage<T: Json> is Json

// The review and the rows of it that a request asks for.
pub data Wanted { review: Review, page: PageRequest }

// `name` is a month, or "latest".
pub fn wanted(edit tx: Tx, name: Str, paging: Paging) -> Wanted {
  (named, page) = (reviews.find(edit tx, name), paging.page())
  next = page.after else return Wanted { review: named, page }
  (month, after) = parse_next(next) else fail not_a_next()
  if name != "latest" and month != named.month {
    fail error.bad_request("after is from another month's review")
  }

  review = reviews.of_month(edit tx, month) else fail not_a_next()
  Wanted { review, page: PageRequest { after, limit: page.limit } }
}

pub fn Wanted.reply<T>(self, take page: Page<T>) -> ReportPage<T> {
  month = @review.month
  next = page.next.map(after => "{month}_{after}")
  ReportPage { month, items: take page.items, next }
}

fn parse_next(next: Str) -> (YearMonth, Text)? {
  (month, after) = next.cut('_')
  (try YearMonth.parse(month), try after)
}

fn not_a_next() -> error.Error {
  error.bad_request("after has to be the value of next from an earlier page")
}
