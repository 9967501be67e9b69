// What the scenes share. They run the real server beside an empty database, on a simulated network
// and a clock that starts on Monday 2027-03-01.
import json
import keys { FakeKeys }
import sql
import tasks
import time { Date }
import server/db { Schema }
import server/scenarios { Reply, TestClient, as_user, wait }
import server/test_db
import ./database
import ./main
import ./plain_sql { held_up }

const admin_token: Str = "the admin's token for tests"

// The test database accepts any client, so its password is empty.
pub fn test_keys() -> FakeKeys {
  FakeKeys.with_keys([("DATABASE_URL", "".bytes), ("ADMIN_TOKEN", admin_token.bytes)])
}

pub fn with_server(scene: fn()) { test_db.run(main.main, database.Migrations.steps, scene) }

pub fn with_token(name: Str, token: Str) -> TestClient {
  as_user(name).with_header("authorization", "Bearer {token}")
}

pub fn admin() -> TestClient { with_token("admin", admin_token) }

pub fn new_user(name: Str, role: Str) -> TestClient {
  body = json.object().text("name", name).text("role", role).finish()
  id = admin().post("/accounts", body).int_at("id")
  with_token(name, admin().post("/accounts/{id}/token", "").text_at("token"))
}

// Ann and Bo are planners, and Lee is a lead. Their accounts are 2, 4 and 3. They wait as long as a
// review may take.
pub data Team { ann: TestClient, bo: TestClient, lee: TestClient }

pub fn Team.new() -> Team {
  ann = new_user("ann", "planner").with_timeout(1h)
  lee = new_user("lee", "lead").with_timeout(1h)
  Team { ann, lee, bo: new_user("bo", "planner").with_timeout(1h) }
}

// Bo asks for an override in the north. Returns its id.
pub fn Team.ask(self, sku: Str, class: Str, until_qualified: Bool = true) -> Int {
  ask_for_override(@bo, sku, class, until_qualified: until_qualified).int_at("id")
}

pub fn Team.approve(self, id: Int) {
  expect @lee.post("/overrides/{id}/approve", "").status() == 200
}

pub fn upload(client: TestClient, path: Str, lines: [Text]) -> Reply {
  client.post(path, lines.join("\n"), :text)
}

pub fn must_load(path: Str, lines: [Text]) {
  expect upload(admin(), path, lines).body == "\{\"rows\":{lines.size - 1}}"
}

// Returns the message with which a file is refused.
pub fn refusal_of(path: Str, lines: [Text]) -> Text {
  reply = upload(admin(), path, lines)
  expect reply.status() == 400
  reply.text_at("error")
}

// The stores n1 and n2 in the north and s1 in the south, and four products that earn 1.00 a unit.
pub fn load_catalog() {
  must_load("/stores", ["store,region", "n1,north", "n2,north", "s1,south"])
  must_load("/products", [
    "sku,name,category", "tea,Tea,food", "jam,Jam,food", "oats,Oats,food", "mop,Mop,home",
  ])
  margins = ["tea", "jam", "oats", "mop"].map(sku => "{sku},2020-01-01,1.00")
  must_load("/margins", ["sku,starts,unit_margin"] + margins)
}

// Every test numbers its weeks this way. Week 1 begins on 2025-06-30, so the review for 2026-06 has
// weeks 1 to 52. The later ones end with these:
//
//     2026-07  2026-08  2026-09  2026-10  2026-11  2026-12  2027-01  2027-02
//          56       61       65       69       74       78       83       87
pub fn monday_of(week: Int) -> Date { Date.from_day_number(20_262 + 7 * week) }

pub fn carry(sku: Str, store: Str, starts: Str = "2025-01-01", ends: Str = "") {
  must_load("/listings", ["sku,store,starts,ends", "{sku},{store},{starts},{ends}"])
}

// Loads this pattern of units, over and over, for the weeks from `first` to `last`.
pub fn sell(sku: Str, store: Str, pattern: [Int], first: Int, last: Int) {
  lines = List.filled_by(last - first + 1, at => {
    "{monday_of(first + at)},{sku},{store},{pattern[at % pattern.size]}"
  })

  must_load("/sales", ["week,sku,store,units"] + lines)
}

// In n1, tea is a steady A, jam a variable B and oats an occasional C, from 2026-11 to 2027-02.
pub fn load_north() {
  load_catalog()
  for sku in ["tea", "jam", "oats"] { carry(sku, "n1") }
  sell("tea", "n1", [85], 23, 87)
  sell("jam", "n1", [2, 20], 23, 87)
  sell("oats", "n1", [0, 8], 23, 87)
}

// Tea is the only product. It earns 1.00 a unit, and each of these stores carries it from `starts`.
pub fn load_tea(stores: [Str], region: Str, starts: Str = "2025-01-01") {
  must_load("/stores", ["store,region"] + stores.map(store => "{store},{region}"))
  must_load("/products", ["sku,name,category", "tea,Tea,food"])
  must_load("/margins", ["sku,starts,unit_margin", "tea,2020-01-01,1.00"])
  for store in stores { carry("tea", store, starts) }
}

// Leeds, in the north, carries tea. Jam earns the same, and isn't carried yet.
pub fn load_tea_and_jam() {
  load_tea(["leeds"], "north")
  must_load("/products", ["sku,name,category", "jam,Jam,food"])
  must_load("/margins", ["sku,starts,unit_margin", "jam,2020-01-01,1.00"])
}

// In Leeds, in the north, jam, oil and tea sell 100, 50 and 10 a week, and earn 1.00 a unit. That
// makes tea a steady B, and the others steady As.
pub fn load_three_foods() {
  must_load("/stores", ["store,region", "leeds,north"])
  must_load("/products", ["sku,name,category", "jam,Jam,food", "oil,Oil,food", "tea,Tea,food"])
  for (sku, units) in [("jam", 100), ("oil", 50), ("tea", 10)] {
    must_load("/margins", ["sku,starts,unit_margin", "{sku},2025-01-01,1.00"])
    carry(sku, "leeds")
    sell(sku, "leeds", [units], 1, 70)
  }
}

// Beside those three, rye is new in June 2026 and oats are discontinued.
pub fn load_five_foods() {
  load_three_foods()
  must_load("/products", ["sku,name,category", "rye,Rye,food", "oats,Oats,food"])
  carry("rye", "leeds", "2026-06-01")
  carry("oats", "leeds", ends: "2025-01-31")
}

pub fn ask_for_review(month: Str, client: TestClient = admin()) -> Reply {
  client.post("/reviews", json.object().text("month", month).finish())
}

pub fn run_review(month: Str) { expect ask_for_review(month).status() == 201 }

pub type Stage = working_out | saving

// A review reads `discontinued` before any listings or sales, and writes `standing` once it has the
// lock that it shares with overrides.
pub fn Stage.lock(self) -> sql.Statement {
  match self {
    :working_out => "lock table discontinued"
    :saving => "lock table standing in share mode"
  }
}

// The review spends two minutes in `stage`, and `others` begins a second into that.
pub fn review_while(
  client: TestClient,
  month: Str,
  stage: Stage,
  others: concurrent fn(),
) -> Reply {
  (reply, _) = held_up(
    stage.lock(),
    () => tasks.all(
      () => ask_for_review(month, client.with_timeout(1h)),
      () => {
        wait(1s)
        others()
      },
    ),
    () => wait(2m),
  )

  reply
}

// Returns these fields of each item in a list, with spaces between them.
pub fn listed(path: Str, fields: [Str]) -> List<Text> {
  reply = admin().get(path)
  List.filled_by(reply.int_at("items.size"), at => {
    fields.map(field => reply.json_at("items.{at}.{field}").replace(`"`, "")).join(" ")
  })
}

pub fn latest_classes(query: Str) -> List<Text> {
  listed("/reviews/latest/classes?{query}", ["sku", "class"])
}

pub fn moves_in(month: Str) -> List<Text> {
  listed("/reviews/{month}/movements", ["sku", "from_class", "to_class", "cause"])
}

// `until_qualified` is left out unless it's true.
pub fn ask_for_override(
  client: TestClient,
  sku: Str,
  class: Str,
  region: Str = "north",
  until_qualified: Bool = false,
) -> Reply {
  var body = json.object().text("sku", sku).text("region", region).text("class", class)
  if until_qualified { body = body.put("until_qualified", true) }
  client.post("/overrides", body.text("reason", "a contract").finish())
}
