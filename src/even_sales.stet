// The steps by which demand.stet proves that even sales are steady.
part of demand

spec fn sells_evenly(sales: [Units?], rate: Units) -> Bool {
  every units in sales { units is none or units == some(rate) }
}

proof fn even_stores_are_steady(stores: [List<Units?>], rates: [Units]) {
  require rates.size == stores.size
  require every i in 0..stores.size { sells_evenly(stores[i], rates[i]) }
  require any i in 0..stores.size {
    rates[i] > 0 and any week in 0..52 { counts(stores[i], week) }
  }

  claim grade_by_rule(weeks_that_count(stores)) == :steady

  prove every i in 0..stores.size {
    every week in 0..52 {
      if counts(stores[i], week) { usual_demand(stores[i]) == exact_demand(stores[i][week]) }
    }
  } by {
    average_of_even_sales(stores[i], rates[i])
  }

  prove every week in 0..52 { total_in(stores, week).sold == total_in(stores, week).usual }
  prove every week in 0..52 { total_in(stores, week).sold >= 0 }
  prove any week in 0..52 {
    counts_anywhere(stores, week) and total_in(stores, week).sold > 0
  }

  even_weeks_are_steady(weeks_that_count(stores))
}

proof fn average_of_even_sales(sales: [Units?], rate: Units) {
  require sells_evenly(sales, rate)
  claim every week in 0..sales.size {
    if counts(sales, week) { usual_demand(sales) == exact_demand(rate) }
  }
}

proof fn even_weeks_are_steady(weeks: [ExactWeek]) {
  require every week in weeks { week.sold == week.usual >= 0 }
  require any week in weeks { week.sold > 0 }
  claim grade_by_rule(weeks) == :steady
}
