// Reaches a scene's database directly, without going through the server.
import error
import sql
import tasks
import server/db
import server/scenarios { wait }
import server/test_db

// Its transactions can hold a lock for minutes.
fn patient_database() -> db.Database {
  var opened = test_db.of_scene()
  opened.idle_transaction_timeout = none
  opened
}

fn broken_rule(refusal: error.Error) -> Text {
  if refusal.cause is :constraint(name) | :duplicate(name) | :foreign_key(name) { return name }
  "{refusal}".trim_prefix("it broke the rule ")
}

// Runs the statements in one transaction, which stays open during `meanwhile`.
fn transact(statements: [sql.Statement], meanwhile: fn()) {
  with db.Pool = db.new_pool(), db.Db = patient_database() {
    db.transaction_no_retry(tx => {
      for statement in statements { tx.execute(statement) }
      meanwhile()
    })
  }
}

// Returns "saved", or the name of the rule that refused it.
pub fn send(statement: sql.Statement) -> Text { send_together([statement]) }

pub fn send_together(statements: [sql.Statement]) -> Text {
  transact(statements, () => {}) catch e { return broken_rule(e) }
  "saved"
}

// Any of `requests` that need the locked tables are kept waiting until `meanwhile` has ended.
pub fn held_up<R: Owned>(
  lock: sql.Statement,
  requests: concurrent fn() -> R,
  meanwhile: concurrent fn(),
) -> R {
  (_, result) = tasks.all(
    () => transact([lock], () => {
      wait(1s)
      meanwhile()
    }),
    () => {
      wait(100ms)
      requests()
    },
  )

  result
}
