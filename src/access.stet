// Who is calling, and which tables they may change. Everyone works for one retailer, so anyone who
// is signed in may read its planning data.

import error
import json { Json }
import keys
import sql { Row }
import server/auth
import server/http { SignedIn, Staff }
import server/tables
import server/verbs

// ## Callers

// The library knows a role by its position. An admin is what it calls staff.
pub type Role = planner | lead | admin
pub Role is Json
pub Role is Row

// The first migration adds this account.
const admin_id: Str = "1"

data TokenOwner is Row { id: Int, role: Role }

// The first admin's token is a setting. Every other is stored, as its hash.
pub fn sign_in(request: http.SignInRequest, admin_token: keys.Key) -> auth.SignIn<Text> {
  proof = auth.verify_key("ADMIN_TOKEN", request.bearer(), admin_token) catch e {
    return auth.key_unavailable(e)
  }

  if proof is not none {
    return auth.by_proof_lookup(proof, _ => :found(copy admin_id, Int(Role.admin)))
  }

  auth.by_hash(request.bearer(), hash => {
    owner = Accounts.whole().find_by_token<TokenOwner>("token_hash", hash) else return :unknown
    :found("{owner.id}", Int(owner.role))
  })
}

pub fn account_id(caller: SignedIn<Text>) -> Int {
  caller.id.to_int() else panic("sign_in returns an account's id")
}

// An admin isn't a lead, although the library ranks that role higher.
pub check Lead { pub readonly id: Int }

pub Lead is verbs.Caller<Text> {
  checks = ["lead"]

  fn admit(take by: SignedIn<Text>, _: (), edit _tx: verbs.NoDatabase) -> Lead {
    if by.role != Int(Role.lead) { fail error.forbidden("only a lead may do that") }
    Lead { id: account_id(by) }
  }
}

// ## Tables

pub type Table<T> = sql.Writable<T, sql.Everyone>

pub type Accounts {}

Accounts is tables.Shared {
  name = "account"
  fixed = ["role"]
}

pub fn accounts(_: Staff<Text>) -> Table<Accounts> { Accounts.rows() }

// Anyone who is signed in may load data into these.

pub type Stores {}
Stores is tables.Shared { name = "store" }
pub fn stores() -> Table<Stores> { Stores.rows() }

pub type Products {}
Products is tables.Shared { name = "product" }
pub fn products() -> Table<Products> { Products.rows() }

pub type Margins {}
Margins is tables.Shared { name = "margin" }
pub fn margins() -> Table<Margins> { Margins.rows() }

pub type StoreWeeks {}
StoreWeeks is tables.Shared { name = "store_week" }
pub fn store_weeks() -> Table<StoreWeeks> { StoreWeeks.rows() }

pub type Sales {}
Sales is tables.Shared { name = "sale" }
pub fn sales() -> Table<Sales> { Sales.rows() }

pub type Listings {}
Listings is tables.Shared { name = "listing" }
pub fn listings() -> Table<Listings> { Listings.rows() }

pub type Promotions {}
Promotions is tables.Shared { name = "promotion" }
pub fn promotions() -> Table<Promotions> { Promotions.rows() }

// These can only be read, apart from the rows that a new review adds.

pub type Reviews {}
Reviews is tables.Shared { name = "review" }
pub fn reviews() -> sql.Rows<Reviews> { Reviews.rows().read_only() }

pub type Standings {}
Standings is tables.Shared { name = "standing" }
pub fn standings() -> sql.Rows<Standings> { Standings.rows().read_only() }

pub type NewProducts {}
NewProducts is tables.Shared { name = "new_product" }
pub fn new_products() -> sql.Rows<NewProducts> { NewProducts.rows().read_only() }

pub data ReviewTables {
  reviews: Table<Reviews>,
  standings: Table<Standings>,
  new_products: Table<NewProducts>,
}

// package.stet lets only reviews.stet call this.
pub fn review_tables() -> ReviewTables {
  ReviewTables {
    reviews: Reviews.rows(),
    standings: Standings.rows(),
    new_products: NewProducts.rows(),
  }
}

// Only a lead changes these.

pub type Targets {}

Targets is tables.Shared {
  name = "target"
  fixed = ["class"]
}

pub fn targets() -> sql.Rows<Targets> { Targets.rows().read_only() }
pub fn targets_for_lead(_: Lead) -> Table<Targets> { Targets.rows() }

pub type Overrides {}

Overrides is tables.Shared {
  name = "override"
  fixed = ["sku", "region", "class", "reason", "requested_by"]
}

pub fn overrides() -> sql.Rows<Overrides> { Overrides.rows().read_only() }
pub fn overrides_for_lead(_: Lead) -> Table<Overrides> { Overrides.rows() }

// Anyone may add a request, but can't give it another status.
pub fn pending_overrides() -> Table<Overrides> {
  Overrides.rows().restrict_to("status = 'pending'")
}
