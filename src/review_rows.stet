// The rows that a review saves for its products.
import sql { Row }
import time { Date, YearMonth }
import ./bands { Percent }
import ./catalog { Named }
import ./classes { Class, Classed, Item }
import ./demand { Ratio }
import ./evidence { Group }
import ./margins { Money }
import ./usual_sales { WeeklyDemand }

pub data NameRow is Row { month: YearMonth, named: Named }

// The columns that every product in a review has.
data Summary is Row {
  month: YearMonth,
  sku: Text,
  region: Text,
  category: Text,
  stores: Int,
  margin: Money,
}

fn summary(month: YearMonth, group: Group, item: Item) -> Summary {
  Summary {
    month,
    sku: item.sku,
    region: group.region,
    category: group.category,
    stores: item.stores,
    margin: Money.units(item.margin),
  }
}

pub data StandingRow is Row {
  summary: Summary,
  ranking_margin: Money,
  rank: Int,
  share_ahead: Percent?,
  ordinary_weeks: Int,
  variation: Ratio?,
  idle_share: Ratio?,
  weekly_demand: WeeklyDemand?,
  held: Class,
  qualified: Class,
  last_held: Class?,
  last_qualified: Class?,
}

pub fn standing_row(month: YearMonth, group: Group, classed: Classed) -> StandingRow {
  Classed { item, ranking_margin, place, standing } = classed
  StandingRow {
    summary: summary(month, group, item),
    ranking_margin: Money.units(ranking_margin),
    rank: place.rank,
    share_ahead: place.share_ahead,
    ordinary_weeks: item.demand.ordinary_weeks,
    variation: item.demand.variation,
    idle_share: item.demand.idle_share,
    weekly_demand: item.weekly_demand,
    held: standing.held,
    qualified: standing.qualified,
    last_held: item.past.standing()?.held,
    last_qualified: item.past.standing()?.qualified,
  }
}

pub data NewRow is Row { summary: Summary, first_carried: Date? }

pub fn new_row(month: YearMonth, group: Group, item: Item) -> NewRow {
  NewRow { summary: summary(month, group, item), first_carried: first_carried(item) }
}

pub data DiscontinuedRow is Row {
  summary: Summary,
  first_carried: Date?,
  last_held: Class?,
  last_category: Text?,
}

pub fn discontinued_row(month: YearMonth, group: Group, item: Item) -> DiscontinuedRow {
  DiscontinuedRow {
    summary: summary(month, group, item),
    first_carried: first_carried(item),
    last_held: item.past.standing()?.held,
    last_category: if item.past is :classed(last) { last.category } else { none },
  }
}

fn first_carried(item: Item) -> Date? { item.first_carried.map(day => Date.from_day_number(day)) }
