// The stock plan, which turns each class's target into units to hold.
import json { Json }
import server/db { Page, Tx }
import server/verbs { Verbs }
import ./access { User }
import ./classes { Class }
import ./paging { Paging }
import ./reports { ClassFilter, Entry, Scope }
import ./reviews
import ./targets { ClassTarget, ServiceLevel, WeeksOfCover }
import ./usual_sales { WeeklyDemand }

pub fn add_routes(edit router: access.Router) { router.query("GET /reviews/:month/stock", list) }

data Line {
  region: Text,
  category: Text,
  sku: Text,
  name: Text,
  class: Class,
  stores: Int,
  weekly_demand: WeeklyDemand?,
  service_level: ServiceLevel,
  weeks_of_cover: WeeksOfCover,
  units_to_hold: Int?,
}

Line is Json { writes_null = true }

fn Line.of(entry: Entry, all_targets: [ClassTarget]) -> Line {
  target = all_targets[Int(entry.class)].target
  Line {
    region: entry.region,
    category: entry.category,
    sku: entry.sku,
    name: entry.name,
    class: entry.class,
    stores: entry.stores,
    weekly_demand: entry.weekly_demand,
    service_level: target.service_level,
    weeks_of_cover: target.weeks_of_cover,
    units_to_hold: entry.weekly_demand.map(demand => units_to_hold(demand, target.weeks_of_cover)),
  }
}

fn units_to_hold(demand: WeeklyDemand, cover: WeeksOfCover) -> Int {
  // They cover the demand, and one fewer wouldn't. Hundredths times tenths are thousandths.
  claim (result - 1) * 1000 < demand.units * cover.units <= result * 1000

  (demand.units * cover.units).ceil_div(1000)
}

fn list(
  _: User,
  edit tx: Tx,
  month: Str,
  scope: Scope,
  filter: ClassFilter,
  paging: Paging,
) -> Page<Line> {
  entries = reports.entries(reviews.find(edit tx, month).month)
  page = reports.page_of_entries(edit tx, entries, scope, filter, paging.page())
  all_targets = targets.of_each_class(edit tx)
  Page { items: page.items.map(entry => Line.of(entry, all_targets)), next: page.next }
}
