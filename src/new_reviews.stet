// Has a month's review worked out, and saves it. It never changes afterward.
import error
import sql { Row }
import server/db { Tx }
import server/http { Created }
import server/verbs { Verbs }
import ./access { Overrides, Table, User }
import ./classes { Class }
import ./drafts { Draft, Spot }
import ./review_rows { NameRow, discontinued_row, new_row, standing_row }
import ./reviews { Review }

pub const time_limit = 1h

pub fn add_routes(edit router: access.Router) {
  limits = http.Options { time_limit, cpu: 10s, memory: 4 << 30 }
  router.with(limits, group => group.change_after("POST /reviews", drafts.work_out, save))
}

fn save(caller: User, edit tx: Tx, draft: Draft) -> Created<Review> {
  tables = access.lock_to_save_review(edit tx, caller)
  if reviews.latest(edit tx)?.month != draft.previous {
    fail error.conflict("another review was saved while this one ran", code: "already_reviewed")
  }

  // Stores and listings may have been loaded while it ran.
  drafts.check_each_region_has_sales(edit tx, draft.window)

  review = Review {
    month: draft.month,
    previous: draft.previous,
    first_day: draft.window.first_date(),
    last_day: draft.window.last_date(),
    run_by: caller.id,
    run_at: Clock.now(),
  }

  tx.insert(tables.reviews, review)
  check_regions_are_unchanged(edit tx, draft)
  end_overrides(edit tx, tables.endable_overrides, review, draft)
  _ = tx.insert_all(tables.names, draft.names.map(named => NameRow { month: draft.month, named }))
  for (group, outcome) in draft.outcomes {
    _ = tx.insert_all(
      tables.standings,
      outcome.classed.map(each => standing_row(draft.month, group, each)),
    )
    _ = tx.insert_all(
      tables.new_products,
      outcome.new.map(item => new_row(draft.month, group, item)),
    )
    _ = tx.insert_all(
      tables.discontinued,
      outcome.discontinued.map(item => discontinued_row(draft.month, group, item)),
    )
  }

  Created(review)
}

// The database notes the open regions as a review is added. A later move is left for the next one.
fn check_regions_are_unchanged(edit tx: Tx, draft: Draft) {
  open = Set.of(
    tx.all<Text>("select unnest(open_regions) from {access.reviews()} where month = {draft.month}")
  )

  if open.has_any(draft.closed) or draft.outcomes.any(((group, _)) => not open.has(group.region)) {
    fail error.conflict("a region closed or reopened while it ran", code: "regions_changed")
  }
}

data Endable is Row { id: Int, spot: Spot, class: Class }

// These aren't part of the draft, since a lead may approve or end one while it's worked out.
fn end_overrides(edit tx: Tx, endable: Table<Overrides>, review: Review, draft: Draft) {
  found = tx.all<Endable>("select id, sku, region, class from {endable}")
  if found.is_empty() { return }

  by_spot = Map.of(found, each => (each.spot, each))
  var ids = List<Int>()
  for (group, outcome) in draft.outcomes {
    for each in outcome.classed {
      override = by_spot.get(Spot { sku: each.item.sku, region: group.region }) else continue
      if each.standing.has_caught_up(override.class) { ids.push(override.id) }
    }
  }

  tx.execute("""
    update {endable} set status = 'ended', ended_at = {review.run_at}, until_month = {review.month}
    where id = any({ids})
    """)
}
