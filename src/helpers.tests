// What the scenes share. They run the real server beside an empty database, on a simulated network
// and a clock that starts on Monday 2027-03-01.
import json
import keys { FakeKeys }
import server/db { Schema }
import server/scenarios { Reply, TestClient, as_user }
import server/test_db
import ./database
import ./main

const admin_token: Str = "the admin's token for tests"

// The test database accepts any client, so its password is empty.
pub fn test_keys() -> FakeKeys {
  FakeKeys.with_keys([("DATABASE_URL", "".bytes), ("ADMIN_TOKEN", admin_token.bytes)])
}

pub fn with_server(scene: fn()) { test_db.run(main.main, database.Migrations.steps, scene) }

fn with_token(name: Str, token: Str) -> TestClient {
  as_user(name).with_header("authorization", "Bearer {token}")
}

pub fn admin() -> TestClient { with_token("admin", admin_token) }

pub fn new_user(name: Str, role: Str) -> TestClient {
  body = json.object().text("name", name).text("role", role).finish()
  id = admin().post("/accounts", body).int_at("id")
  with_token(name, admin().post("/accounts/{id}/token", "").text_at("token"))
}

pub fn upload(client: TestClient, path: Str, lines: [Text]) -> Reply {
  client.post(path, lines.join("\n"), :text)
}

pub fn must_load(path: Str, lines: [Text]) {
  expect upload(admin(), path, lines).body == "\{\"rows\":{lines.size - 1}}"
}

// Returns the message with which a file is refused.
pub fn refusal_of(path: Str, lines: [Text]) -> Text {
  reply = upload(admin(), path, lines)
  expect reply.status() == 400
  reply.text_at("error")
}

// The stores n1 and n2 in the north and s1 in the south, and four products that earn 1.00 a unit.
pub fn load_catalog() {
  must_load("/stores", ["store,region", "n1,north", "n2,north", "s1,south"])
  must_load("/products", [
    "sku,name,category", "tea,Tea,food", "jam,Jam,food", "oats,Oats,food", "mop,Mop,home",
  ])
  margins = ["tea", "jam", "oats", "mop"].map(sku => "{sku},2020-01-01,1.00")
  must_load("/margins", ["sku,starts,unit_margin"] + margins)
}
