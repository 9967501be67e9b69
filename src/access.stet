// Who is calling, and which tables they may change. Everyone works for one retailer, so anyone who
// is signed in may read its planning data.

import error
import json { Json }
import keys
import sql { Row }
import server/auth
import server/db { Tx }
import server/http { SignedIn, Staff }
import server/tables
import server/verbs

// ## Callers

// The library knows a role by its position. An admin is what it calls staff.
pub type Role = planner | lead | admin
pub Role is Json
pub Role is Row

// The first migration adds this account.
const admin_id = 1

// Whose token a request has. `token_hash` is none for ADMIN_TOKEN.
pub type Bearer { account_id: Int, token_hash: [u8; 32]? }
pub type Router = http.Router<Bearer>

data TokenOwner is Row { id: Int, role: Role }

// The first admin's token is a setting. Every other is stored, as its hash.
pub fn sign_in(request: http.SignInRequest, admin_token: keys.Key) -> auth.SignIn<Bearer> {
  proof = auth.verify_key("ADMIN_TOKEN", request.bearer(), admin_token) catch e {
    return auth.key_unavailable(e)
  }

  if proof is not none {
    first_admin = Bearer { account_id: admin_id, token_hash: none }
    return auth.by_proof_lookup_with_id(proof, _ => :found(first_admin, Int(Role.admin)), id_of)
  }

  auth.by_hash_with_id(request.bearer(), find_bearer, id_of)
}

fn find_bearer(take hash: [u8; 32]) -> auth.LookupResult<Bearer> {
  owner = Accounts.whole().find_by_token<TokenOwner>("token_hash", hash) else return :unknown
  :found(Bearer { account_id: owner.id, token_hash: hash }, Int(owner.role))
}

fn id_of(bearer: Bearer) -> Text { "{bearer.account_id}" }

// A request may wait or work for minutes after it has signed in, and lose its token meanwhile. The
// account isn't locked, or a long write would hold up the admin who is revoking it.
fn Bearer.confirmed_id(self, edit tx: Tx) -> Int {
  hash = @token_hash else return @account_id
  tx.one<Int>("select id from {Accounts.rows()} where token_hash = {hash}")
    else fail error.new(401, "that token has been revoked")
}

// Any account.
pub check User { pub readonly id: Int, bearer: Bearer }

pub User is verbs.Caller<Bearer> {
  checks = ["token"]

  fn admit(take by: SignedIn<Bearer>, _: (), edit tx: Tx) -> User {
    User { id: by.id.confirmed_id(edit tx), bearer: by.id }
  }
}

// An admin isn't a lead, although the library ranks that role higher.
pub check Lead { pub readonly id: Int, bearer: Bearer }

pub Lead is verbs.Caller<Bearer> {
  checks = ["token", "lead"]

  fn admit(take by: SignedIn<Bearer>, _: (), edit tx: Tx) -> Lead {
    if by.role != Int(Role.lead) { fail error.forbidden("only a lead may do that") }
    Lead { id: by.id.confirmed_id(edit tx), bearer: by.id }
  }
}

pub check Admin { pub readonly id: Int }

pub Admin is verbs.Caller<Bearer> {
  checks = ["token"]

  fn admit(take by: Staff<Bearer>, _: (), edit tx: Tx) -> Admin {
    Admin { id: by.id.confirmed_id(edit tx) }
  }
}

// ## Tables

pub type Table<T> = sql.Writable<T, sql.Everyone>

pub type Accounts {}

Accounts is tables.Shared {
  name = "account"
  fixed = ["role"]
}

pub fn accounts(_: Admin) -> Table<Accounts> { Accounts.rows() }

// Anyone who is signed in may load data into these.

pub type Stores {}
Stores is tables.Shared { name = "store" }
pub fn stores() -> Table<Stores> { Stores.rows() }

pub type Products {}
Products is tables.Shared { name = "product" }
pub fn products() -> Table<Products> { Products.rows() }

pub type Margins {}
Margins is tables.Shared { name = "margin" }
pub fn margins() -> Table<Margins> { Margins.rows() }

pub type StoreWeeks {}
StoreWeeks is tables.Shared { name = "store_week" }
pub fn store_weeks() -> Table<StoreWeeks> { StoreWeeks.rows() }

pub type Sales {}
Sales is tables.Shared { name = "sale" }
pub fn sales() -> Table<Sales> { Sales.rows() }

pub type Listings {}
Listings is tables.Shared { name = "listing" }
pub fn listings() -> Table<Listings> { Listings.rows() }

pub type Promotions {}
Promotions is tables.Shared { name = "promotion" }
pub fn promotions() -> Table<Promotions> { Promotions.rows() }

// These can only be read, apart from the rows that a new review adds.

pub type Reviews {}
Reviews is tables.Shared { name = "review" }
pub fn reviews() -> sql.Rows<Reviews> { Reviews.rows().read_only() }

pub type Standings {}
Standings is tables.Shared { name = "standing" }
pub fn standings() -> sql.Rows<Standings> { Standings.rows().read_only() }

pub type NewProducts {}
NewProducts is tables.Shared { name = "new_product" }
pub fn new_products() -> sql.Rows<NewProducts> { NewProducts.rows().read_only() }

pub type Discontinued {}
Discontinued is tables.Shared { name = "discontinued" }
pub fn discontinued() -> sql.Rows<Discontinued> { Discontinued.rows().read_only() }

pub type ReviewNames {}
ReviewNames is tables.Shared { name = "review_name" }
pub fn review_names() -> sql.Rows<ReviewNames> { ReviewNames.rows().read_only() }

// Only a lead changes these, apart from the overrides that a review may end.

pub type Targets {}

Targets is tables.Shared {
  name = "target"
  fixed = ["class"]
}

pub fn targets() -> sql.Rows<Targets> { Targets.rows().read_only() }
pub fn targets_for_lead(_: Lead) -> Table<Targets> { Targets.rows() }

pub type Overrides {}

Overrides is tables.Shared {
  name = "override"
  fixed = ["sku", "region", "class", "reason", "until_qualified", "requested_by"]
}

pub fn overrides() -> sql.Rows<Overrides> { Overrides.rows().read_only() }

// ## The lock that reviews and overrides share
//
// Reviews and overrides can only be written through the tables that these functions return, and all
// of them take the same lock. So those writes happen one at a time, on every copy of the server,
// and what's read of either after taking it stays true until the commit. Reads don't wait for it.

// The caller's token may be revoked during the wait.
fn lock_and_recheck_token(edit tx: Tx, bearer: Bearer) {
  tx.execute("lock table override in exclusive mode")
  _ = bearer.confirmed_id(edit tx)
}

pub data ReviewTables {
  reviews: Table<Reviews>,
  standings: Table<Standings>,
  new_products: Table<NewProducts>,
  discontinued: Table<Discontinued>,
  names: Table<ReviewNames>,
  endable_overrides: Table<Overrides>,
}

// package.stet lets only new_reviews.stet call this.
pub fn lock_to_save_review(edit tx: Tx, caller: User) -> ReviewTables {
  lock_and_recheck_token(edit tx, caller.bearer)
  ReviewTables {
    reviews: Reviews.rows(),
    standings: Standings.rows(),
    new_products: NewProducts.rows(),
    discontinued: Discontinued.rows(),
    names: ReviewNames.rows(),
    endable_overrides: Overrides.rows().where("status = 'approved' and until_qualified"),
  }
}

// Anyone may add a request, but can't give it another status.
pub fn lock_to_request_override(edit tx: Tx, caller: User) -> Table<Overrides> {
  lock_and_recheck_token(edit tx, caller.bearer)
  Overrides.rows().restrict_to("status = 'pending'")
}

pub fn lock_to_decide_override(edit tx: Tx, lead: Lead) -> Table<Overrides> {
  lock_and_recheck_token(edit tx, lead.bearer)
  Overrides.rows()
}
