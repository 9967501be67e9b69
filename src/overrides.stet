// A planner asks for a product to have another class in a region, and a lead decides. An approved
// override is shown in place of the class that the reviews give, which they go on tracking. One
// with `until_qualified` is ended by the review that catches up with it.
import error
import json { Json }
import sql { Row }
import time { YearMonth }
import server/db { Page, Tx }
import server/http { CallKey, Created, Request }
import server/row
import server/verbs { Verbs }
import ./access { Lead, Overrides, Table, User }
import ./classes { Class }
import ./new_reviews
import ./paging { Paging }
import ./reviews
import ./turns
import ./uploads { Code }

pub fn add_routes(edit router: access.Router) {
  router.read("GET /overrides", list)
  router.with(http.Options { time_limit: new_reviews.time_limit }, group => {
    group.change_after("POST /overrides", wait_to_ask, request)
    group.change_after("POST /overrides/:id/approve", wait_to_decide, approve)
    group.change_after("POST /overrides/:id/reject", wait_to_decide, reject)
    group.change_after("POST /overrides/:id/end", wait_to_decide, end)
  })
}

// These writes take turns, since each holds a connection for as long as a review is being saved.
fn wait_to_ask(_: User, take _key: CallKey, call: Request, take new: NewOverride) -> NewOverride {
  turns.wait_for(:override, call)
  new
}

fn wait_to_decide(_: Lead, take _key: CallKey, call: Request, id: Int) -> Int {
  turns.wait_for(:override, call)
  id
}

type Status = pending | approved | rejected | ended
Status is Json
Status is Row

// `from_month` and `until_month` are the reviews that were the latest when it was approved and when
// it was ended. It applies to the first and not to the second, so an older review stays as it was.
// If it ended by itself, `until_month` is the review that ended it, and `ended_by` is none.
data Override is Row {
  id: Int,
  sku: Text,
  region: Text,
  class: Class,
  reason: Text,
  until_qualified: Bool,
  status: Status,
  requested_by: Int,
  requested_at: Moment,
  decided_by: Int?,
  decided_at: Moment?,
  from_month: YearMonth?,
  ended_by: Int?,
  ended_at: Moment?,
  until_month: YearMonth?,
}

Override is Json { writes_null = true }

// There's at most one for each product and region, since an approval ends the one before it.
pub fn in_force(month: YearMonth?) -> sql.Rows<Overrides> {
  access.overrides()
    .where("from_month <= {month} and (until_month is null or until_month > {month})")
}

// Like `in_force`, but later transactions get the same rows, whatever is approved or ended by then.
pub fn fixed_in_force(edit tx: Tx, month: YearMonth) -> sql.Rows<Overrides> {
  ids = tx.all<Int>("select id from {in_force(month)}")
  access.overrides().where("id = any({ids})")
}

data Filter is http.Query { status: Status? = none, sku: Code? = none, region: Code? = none }

fn list(_: User, filter: Filter, paging: Paging) -> Page<Override> {
  var rows = access.overrides()
  if filter.status is some(status) { rows = rows.where("status = {status}") }
  if filter.sku is some(sku) { rows = rows.where("sku = {sku}") }
  if filter.region is some(region) { rows = rows.where("region = {region}") }
  db.page<Override>(rows, "id", paging.page())
}

type Reason = Text
  where not it.is_blank() and it.char_count() <= 2000, "must be 1 to 2000 characters"

data NewOverride is Json {
  sku: Code,
  region: Code,
  class: Class,
  reason: Reason,
  until_qualified: Bool = false,
}

data Receipt is Json, Row { id: Int, status: Status }

fn request(caller: User, edit tx: Tx, new: NewOverride) -> Created<Receipt> {
  pending = access.lock_to_request_override(edit tx, caller)
  _ = latest_month_with_class(edit tx, new.sku, new.region)
  Created(row.required(tx.execute_one<Receipt>("""
    insert into {pending}
      (sku, region, class, reason, until_qualified, requested_by)
    values ({new.sku}, {new.region}, {new.class}, {new.reason}, {new.until_qualified}, {caller.id})
    returning *
    """)))
}

// Returns the latest review's month, and fails unless the product has a class there in that review.
fn latest_month_with_class(edit tx: Tx, sku: Str, region: Str) -> YearMonth {
  month = reviews.latest(edit tx)?.month
  tx.one<YearMonth>("""
    select month from {access.standings()}
    where sku = {sku} and region = {region} and month = {month}
    """)
    else fail error.conflict("that product has no class in that region", code: "not_established")
}

fn approve(lead: Lead, edit tx: Tx, id: Int) -> Receipt {
  locked = access.lock_to_decide_override(edit tx, lead)
  wanted = find(edit tx, locked, id, :pending)
  if wanted.requested_by == lead.id {
    fail error.forbidden("another lead has to approve your own request", code: "own_request")
  }

  from_month = latest_month_with_class(edit tx, wanted.sku, wanted.region)
  replaced = tx.one<Override>("""
    select * from {locked}
    where sku = {wanted.sku} and region = {wanted.region} and status = 'approved'
    """)

  if replaced is some(earlier) { tx.save(locked, earlier, earlier.ended(lead, from_month)) }

  save(edit tx, locked, wanted, Override { ..wanted.decided(lead, :approved), from_month })
}

fn reject(lead: Lead, edit tx: Tx, id: Int) -> Receipt {
  locked = access.lock_to_decide_override(edit tx, lead)
  wanted = find(edit tx, locked, id, :pending)
  save(edit tx, locked, wanted, wanted.decided(lead, :rejected))
}

fn end(lead: Lead, edit tx: Tx, id: Int) -> Receipt {
  locked = access.lock_to_decide_override(edit tx, lead)
  approved = find(edit tx, locked, id, :approved)
  until_month = reviews.latest(edit tx)?.month
  save(edit tx, locked, approved, approved.ended(lead, until_month))
}

fn Override.decided(self, lead: Lead, status: Status) -> Override {
  Override { ..self, status, decided_by: lead.id, decided_at: Clock.now() }
}

fn Override.ended(self, lead: Lead, until_month: YearMonth?) -> Override {
  Override { ..self, status: :ended, ended_by: lead.id, ended_at: Clock.now(), until_month }
}

fn find(edit tx: Tx, locked: Table<Overrides>, id: Int, needed: Status) -> Override {
  found = error.found(tx.find<Override>(locked, id))
  if found.status != needed {
    fail error.conflict("that override is {found.status}", code: "wrong_status")
  }

  found
}

fn save(edit tx: Tx, locked: Table<Overrides>, before: Override, after: Override) -> Receipt {
  tx.save(locked, before, after)
  Receipt { id: after.id, status: after.status }
}
