// The steps by which demand.stet proves which weeks go toward the eight that a grade needs.
part of demand

proof fn counts_the_same_weeks(totals: [Week]) {
  claim totals.count(week => week.usual > 0)
    == totals.map(week => week.exact()).count(week => week.usual > 0)
}

proof fn evidence_has_weight(stores: [History], sales: [List<Units?>], window: Window) {
  require sales.size == stores.size
  require every i in 0..stores.size { are_ordinary_sales(sales[i], stores[i], window) }
  claim weeks_that_count(sales).count(week => week.usual > 0) == range_list(0, 52).count(week => {
    any store in stores {
      sells_ordinarily(store, window) and shows_demand(store, window, week)
    }
  })

  claim (weeks_that_count(sales).count(week => week.usual > 0) > 0)
    == (any store in stores { sells_ordinarily(store, window) })
  claim every week in 0..52 {
    counts_anywhere(sales, week) == (any store in stores { shows_demand(store, window, week) })
  }

  prove every week in 0..52 {
    (total_in(sales, week).usual > 0) == (any store in stores {
      sells_ordinarily(store, window) and shows_demand(store, window, week)
    })
  } by {
    one_store_gives_weight(sales, week)
  }
}

spec fn are_ordinary_sales(sales: [Units?], store: History, window: Window) -> Bool {
  sales.size == 52 and store.sales.size == 52 and every week in 0..52 {
    sales[week] == if store.is_disturbed(window, week) { none } else { store.sales[week] }
  }
}

proof fn one_store_gives_weight(stores: [List<Units?>], week: Int) {
  require every sales in stores { usual_demand(sales) >= 0 }
  claim (total_in(stores, week).usual > 0)
    == (any sales in stores { counts(sales, week) and usual_demand(sales) > 0 })
}
