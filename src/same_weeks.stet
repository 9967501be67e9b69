// The steps by which demand.stet compares its two measures.
part of demand

spec fn lacks_promoted_weeks(one: History, store: History, all: [History], window: Window) -> Bool {
  one.carried == store.carried
    and one.promoted == store.promoted
    and one.sales.size == store.sales.size
    and every week in 0..store.sales.size {
      one.sales[week]
        == if is_promoted_anywhere(all, window, week) { none } else { store.sales[week] }
    }
}

proof fn same_weeks_measure_the_same(stores: [History], others: [History], window: Window) {
  require stores.size == others.size
  require every i in 0..stores.size { count_the_same(stores[i], others[i], window) }
  require every week in 0..52 {
    is_promoted_anywhere(stores, window, week) == is_promoted_anywhere(others, window, week)
  }

  claim if measure_by_store(stores, window) returns one {
    if measure_by_store(others, window) returns other { one == other }
  }

  if ordinary_sales(stores, window) returns sales {
    prove if ordinary_sales(others, window) returns same { same == sales }
  }
}

spec fn count_the_same(one: History, other: History, window: Window) -> Bool {
  one.sales.size == other.sales.size and every week in 0..one.sales.size {
    (if one.is_disturbed(window, week) { none } else { one.sales[week] })
      == (if other.is_disturbed(window, week) { none } else { other.sales[week] })
  }
}

// Promotions in weeks that don't count only matter if nothing sold, which is the worst grade.
proof fn same_weeks_grade_the_same(stores: [History], others: [History], window: Window) {
  require stores.size == others.size
  require every i in 0..stores.size { count_the_same(stores[i], others[i], window) }
  claim if measure_by_store(stores, window) returns one {
    if measure_by_store(others, window) returns other {
      if one.grade is some(:steady | :variable) { other.grade == one.grade }
    }
  }

  if ordinary_sales(stores, window) returns sales {
    prove if ordinary_sales(others, window) returns same { same == sales }
    sales_have_weight(sales)
  }
}

proof fn sales_have_weight(sales: [List<Units?>]) {
  claim if weeks_that_count(sales).count(week => week.usual > 0) == 0 {
    grade_by_rule(weeks_that_count(sales)) == :occasional
  }

  prove every each in sales { usual_demand(each) >= 0 }
  prove every week in weeks_that_count(sales) { week.usual >= 0 }
}

proof fn more_weeks_keep_a_grade(fewer: [History], stores: [History], window: Window) {
  require fewer.size == stores.size
  require every i in 0..stores.size { counts_in_no_more(fewer[i], stores[i], window) }
  claim if measure_by_store(fewer, window) returns less {
    if measure_by_store(stores, window) returns whole {
      if less.grade is some(:steady | :variable) { whole.grade is not none }
    }
  }

  a_grade_takes_eight_weeks_of_evidence(stores, window)
  if ordinary_sales(fewer, window) returns sales {
    evidence_has_weight(fewer, sales, window)
    sales_have_weight(sales)
  }

  more_weeks_are_more_evidence(fewer, stores, window)
}

proof fn more_weeks_are_more_evidence(fewer: [History], stores: [History], window: Window) {
  require fewer.size == stores.size
  require every i in 0..stores.size { counts_in_no_more(fewer[i], stores[i], window) }
  claim if any store in fewer { sells_ordinarily(store, window) } {
    weeks_of_evidence(fewer, window) <= weeks_of_evidence(stores, window)
  }

  prove every week in 0..52 {
    if any store in fewer {
      sells_ordinarily(store, window) and shows_demand(store, window, week)
    } {
      any store in stores {
        sells_ordinarily(store, window) and shows_demand(store, window, week)
      }
    }
  }
}

spec fn counts_in_no_more(one: History, other: History, window: Window) -> Bool {
  one.sales.size == 52 and other.sales.size == 52 and every week in 0..52 {
    if shows_demand(one, window, week) {
      shows_demand(other, window, week) and one.sales[week] == other.sales[week]
    }
  }
}
