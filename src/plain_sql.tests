// Reaches a scene's database directly, without going through the server.
import error
import sql
import tasks
import server/db { Schema }
import server/scenarios { anonymous, becomes_true, start, wait }
import server/test_db
import ./database
import ./main

// ## Sending statements

// Its transactions can hold a lock for minutes.
fn patient_database() -> db.Database {
  var opened = test_db.of_scene()
  opened.idle_transaction_timeout = none
  opened
}

fn broken_rule(refusal: error.Error) -> Text {
  if refusal.cause is :constraint(name) | :duplicate(name) | :foreign_key(name) { return name }
  "{refusal}".trim_prefix("it broke the rule ")
}

// Runs the statements in one transaction, which stays open during `meanwhile`.
fn transact(statements: [sql.Statement], meanwhile: fn()) {
  with db.Pool = db.new_pool(), db.Db = patient_database() {
    db.transaction_no_retry(tx => {
      for statement in statements { tx.execute(statement) }
      meanwhile()
    })
  }
}

// Returns "saved", or the name of the rule that refused it.
pub fn send(statement: sql.Statement) -> Text { send_together([statement]) }

pub fn send_together(statements: [sql.Statement]) -> Text {
  transact(statements, () => {}) catch e { return broken_rule(e) }
  "saved"
}

// Any of `requests` that need the locked tables are kept waiting until `meanwhile` has ended.
pub fn held_up<R: Owned>(
  lock: sql.Statement,
  requests: concurrent fn() -> R,
  meanwhile: concurrent fn(),
) -> R {
  (_, result) = tasks.all(
    () => transact([lock], () => {
      wait(1s)
      meanwhile()
    }),
    () => {
      wait(100ms)
      requests()
    },
  )

  result
}

// ## Reviews that are written by hand

// A product's class. `last` is the held and the qualified class that it claims for the review
// before.
pub data Line {
  sku: Str,
  held: Str,
  qualified: Str,
  last: (Str, Str)?,
  region: Str = "north",
  stores: Int = 1,
}

pub fn unchanged(sku: Str, class: Str) -> Line {
  Line { sku, held: class, qualified: class, last: (class, class) }
}

pub fn first_class(sku: Str, class: Str) -> Line { Line { ..unchanged(sku, class), last: none } }

// The product is in food, and earned 117.00. Every build has had these columns.
pub fn Line.insert(self, month: Str) -> sql.Statement {
  """
    insert into standing (month, sku, region, category, stores, margin, rank, ordinary_weeks,
      held, qualified, last_held, last_qualified)
    values ({month}, {@sku}, {@region}, 'food', {@stores}, 117, 1, 52,
      {@held}, {@qualified}, {@last.map(last => last.0)}, {@last.map(last => last.1)})
    """
}

// ## Databases of older builds

// `steps` is how many of the migrations in database.stet that build had.
pub table OldBuild       | steps: Int {
  before_stock_plans     | 28  // It lacks add_ranking_margin and the rest.
  before_until_qualified | 35  // It lacks add_until_qualified and the rest.
  before_saved_names     | 38  // It lacks token_is_not_a_key and the rest.
}

// Starts today's server on a database of `build`'s. That has Leeds in the north, jam, oats, rye and
// tea, and a review for 2026-06. `rows` are saved along with the review.
pub fn after_upgrade_from(build: OldBuild, rows: [sql.Statement], scene: fn()) {
  june: List<sql.Statement> = [
    "insert into store (code, region) values ('leeds', 'north')",
    """
      insert into product (sku, name, category)
      select lower(name), name, 'food' from unnest(array['Jam', 'Oats', 'Rye', 'Tea']) name
      """,
    "insert into review values ('2026-06', null, '2025-06-30', '2026-06-28', 1, now())",
  ]

  test_db.run(main.main, database.Migrations.steps[..build.steps], autostart: false, () => {
    expect send_together(june + rows) == "saved"
    start([])
    expect becomes_true(1m, () => anonymous().get("/healthz").end is :status(200))
    scene()
  })
}
