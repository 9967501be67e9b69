// The stock plan, which turns each class's target into units to hold.
import csv { Csv }
import json { Json }
import sql { Row }
import server/db { Page, Tx }
import server/http
import server/sheets
import server/verbs { Verbs }
import ./access { User }
import ./classes { Class }
import ./overrides
import ./paging { Paging }
import ./report_pages { ReportPage }
import ./report_rows { ClassFilter, Scope, page_of_classed }
import ./reviews
import ./targets { ClassTarget, ServiceLevel, WeeksOfCover }
import ./usual_sales { WeeklyDemand }

pub fn add_routes(edit router: access.Router) {
  router.query("GET /reviews/:month/stock", list)
  router.stream("GET /reviews/:month/stock.csv", download)
}

// What a line is worked out from. The rank is only for the order.
data Basis is Row {
  region: Text,
  category: Text,
  rank: Int,
  sku: Text,
  name: Text,
  class: Class,
  stores: Int,
  weekly_demand: WeeklyDemand?,
}

data Line {
  region: Text,
  category: Text,
  sku: Text,
  name: Text,
  class: Class,
  stores: Int,
  weekly_demand: WeeklyDemand?,
  service_level: ServiceLevel,
  weeks_of_cover: WeeksOfCover,
  units_to_hold: Int?,
}

Line is Json { writes_null = true }
Line is Csv

fn Line.of(basis: Basis, all_targets: [ClassTarget]) -> Line {
  target = all_targets[Int(basis.class)].target
  Line {
    region: basis.region,
    category: basis.category,
    sku: basis.sku,
    name: basis.name,
    class: basis.class,
    stores: basis.stores,
    weekly_demand: basis.weekly_demand,
    service_level: target.service_level,
    weeks_of_cover: target.weeks_of_cover,
    units_to_hold: basis.weekly_demand.map(demand => units_to_hold(demand, target.weeks_of_cover)),
  }
}

fn units_to_hold(demand: WeeklyDemand, cover: WeeksOfCover) -> Int {
  // They cover the demand, and one fewer wouldn't. Hundredths times tenths are thousandths.
  claim (result - 1) * 1000 < demand.units * cover.units <= result * 1000

  (demand.units * cover.units).ceil_div(1000)
}

fn list(
  _: User,
  edit tx: Tx,
  month: Str,
  scope: Scope,
  filter: ClassFilter,
  paging: Paging,
) -> ReportPage<Line> {
  wanted = report_pages.wanted(edit tx, month, paging)
  classed = report_rows.classed(wanted.review.month)
  page = page_of_classed<Basis>(edit tx, classed, scope, filter, wanted.page)
  all_targets = targets.of_each_class(edit tx)
  lines = page.items.map(basis => Line.of(basis, all_targets))
  wanted.reply(Page { items: lines, next: page.next })
}

// Each page is read in a transaction of its own, so a slow client holds no connection, and needs no
// turn. A review never changes, and the overrides and targets are read once, so the pages agree.
fn download(_: User, edit out: http.Stream, month: Str, scope: Scope, filter: ClassFilter) {
  (name, classed, all_targets) = db.snapshot(tx => {
    found = reviews.find(edit tx, month).month
    in_force = overrides.fixed_in_force(edit tx, found)
    (
      "stock-{found}.csv",
      report_rows.classed_under(in_force, found),
      targets.of_each_class(edit tx),
    )
  })

  out.send_with(http.bytes(200, sheets.content_type, []).as_attachment(name), to => {
    var sheet = new_sheet(), after: Text? = none
    loop {
      wanted = db.PageRequest { after, limit: 1000 }
      page = db.snapshot(tx => page_of_classed<Basis>(edit tx, classed, scope, filter, wanted))
      for basis in page.items {
        sheet.write_record(Line.of(basis, all_targets)) catch _ { panic("a line fits its header") }
      }

      to.add(sheet.take_text())
      after = page.next else break
    }
  })
}

// In a general column, only text that would run as a formula is marked. A SKU such as 007 isn't.
fn new_sheet() -> csv.Writer {
  columns = csv.column_names<Line>().map(_ => csv.ColumnFormat.general)
  var sheet = csv.Writer.for_people(',', columns, line_ending: :lf)
  sheet.write_header<Line>()
  sheet
}
