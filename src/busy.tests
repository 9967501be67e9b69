// Reviews that run while other people use the service. slow/busy_day.py does so at full size.
import keys
import tasks
import time
import server/scenarios { Reply, TestClient, main_host, served_routes, wait }
import ./helpers {
  Stage, Team, admin, ask_for_override, ask_for_review, listed, load_north, review_while,
  run_review, test_keys, upload, with_server,
}
import ./plain_sql { held_up }

with scenarios
with Keys, keys.KeyChecks = test_keys()

// Ann runs December's review.
fn after_november(scene: fn(Team)) {
  with_server(() => {
    load_north()
    run_review("2026-11")
    scene(Team())
  })
}

table Write      | route: Str                    | may_wait: Bool {
  store          | "POST /stores"                | false
  product        | "POST /products"              | false
  margin         | "POST /margins"               | false
  sale           | "POST /sales"                 | false
  listing        | "POST /listings"              | false
  promotion      | "POST /promotions"            | false
  drop_listing   | "DELETE /listings/:id"        | false
  drop_promotion | "DELETE /promotions/:id"      | false
  target         | "PUT /targets/:class"         | false
  account        | "POST /accounts"              | false
  issue_token    | "POST /accounts/:id/token"    | false
  revoke_token   | "DELETE /accounts/:id/token"  | false
  ask            | "POST /overrides"             | true
  approve        | "POST /overrides/:id/approve" | true
  reject         | "POST /overrides/:id/reject"  | true
  end            | "POST /overrides/:id/end"     | true
}

test "every other route that writes is tried during a review" {
  with_server(() => {
    routes = served_routes().map(((method, path)) => "{method} {path}")
    untried = routes.filter(route => not Write.all.any(write => write.route == route))
    expect untried.filter(route => not route.starts_with("GET")) == ["POST /reviews"]
  })
}

data Call { client: TestClient, id: Text = "", body: Text = "" }

// Adds whatever the write needs. `n` tells it from the others in its scene.
fn Team.prepare(self, write: Write, n: Int) -> Call {
  period = "sku,store,starts,ends\nmop,s1,{2030 + n}-01-01,{2030 + n}-01-31"
  match write {
    :store => Call { client: @bo, body: "store,region\nn2,south\nnew{n},region{n}" }
    :product => Call { client: @bo, body: "sku,name,category\ntea,Tea {n},food" }
    :margin => Call { client: @bo, body: "sku,starts,unit_margin\njam,2020-01-01,{n + 2}" }
    :sale => Call { client: @bo, body: "week,sku,store,units\n2026-12-21,tea,n1,{n}" }
    :listing | :promotion => Call { client: @bo, body: period }
    :drop_listing | :drop_promotion => {
      path = if write == :drop_listing { "/listings" } else { "/promotions" }
      _ = upload(@bo, path, [period])
      Call { client: @bo, id: listed("{path}?sku=mop", ["id"]).reversed()[0] }
    }
    :target => Call { client: @lee, id: "a_steady", body: `{"service_level":9,"weeks_of_cover":9}` }
    :account => Call { client: admin(), body: `{"name":"cy","role":"lead"}` }
    :issue_token | :revoke_token => Call { client: admin(), id: "2" }
    :ask => Call {
      client: @bo,
      body: `{"sku":"tea","region":"north","class":"b_steady","reason":"a contract"}`,
    }
    :approve | :reject => Call { client: @lee, id: "{@ask("oats", "c_occasional")}" }
    :end => {
      id = @ask("jam", "a_steady")
      @approve(id)
      Call { client: @lee, id: "{id}" }
    }
  }
}

fn with_key(client: TestClient, has_key: Bool, key: Str) -> TestClient {
  if has_key { client.with_header("idempotency-key", key) } else { client }
}

data Sent { write: Write, has_key: Bool }

// A product has one override in force, so there's only one to end.
type Mix = List<Sent> where it.size <= 16 and it.count(sent => sent.write == :end) <= 1

fn expect_all_to_succeed(mix: Mix, review_has_key: Bool) {
  after_november(team => {
    calls = List.filled_by(mix.size, n => team.prepare(mix[n].write, n))
    began = Clock.now()
    review = review_while(with_key(team.ann, review_has_key, "review"), "2026-12", :saving, () => {
      _ = tasks.map_index(mix.size, n => {
        (write, call) = (mix[n].write, calls[n])
        words = write.route
          .replace(":id", call.id)
          .replace(":class", call.id)
          .words()
          .map(word => "{word}")
        client = with_key(call.client, mix[n].has_key, "{n}")
        reply = client.with_timeout(if write.may_wait { 1h } else { 5s })
          .call(words[0], words[1], call.body)
        expect (write, reply.end) is (_, :status(200 | 201 | 204))
      })
    })

    // It was saved at its first try. A large review that has to start again may never be saved.
    expect review.status() == 201
    expect time.parse(review.text_at("run_at")) is some(at) and at < began + 1m
    expect listed("/reviews/2026-12/classes", ["sku", "margin"])
      == ["tea 4420.00", "jam 572.00", "oats 208.00"]
    expect listed("/reviews/2026-11/classes?sku=oats", ["override_id"]) == ["null"]
  })
}

test "a review is saved among writes of one kind, of two, or of all, and so are they" {
  has_key = each(false, true)
  mixes: List<List<Write>> = [[:sale], [:ask, :listing], Write.all]
  writes = mixes[each(0..mixes.size)]
  expect_all_to_succeed(writes.map(write => Sent { write, has_key }), has_key)
}

test "no mix of writes makes a review start again, or fails because of it" (
  mix: Mix,
  has_key: Bool,
) {
  set_time_limit(120s)
  expect_all_to_succeed(mix, has_key)
}

test "a review outlasts a flood of reads that hold every connection" {
  after_november(team => {
    (_, review) = held_up(
      "lock table target",
      () => tasks.all(
        () => tasks.map_index(16, _ => admin().get("/reviews/latest/stock.csv")),
        () => {
          wait(1s)
          ask_for_review("2026-12", team.ann)
        },
      ),
      () => wait(1m),
    )

    expect review.status() == 201
  })
}

// Four loads may each compute for 5 s, between two of a review's statements.
test "a review outlasts other work that keeps its core busy" {
  after_november(_ => {
    held_up(Stage.saving.lock(), () => run_review("2026-12"), () => main_host().pause(20s))
  })
}

test "a load while a review is worked out is wholly left for the next" {
  after_november(team => {
    bo = team.bo.with_timeout(5s)
    review = review_while(team.ann, "2026-12", :working_out, () => {
      expect upload(bo, "/products", ["sku,name,category", "tea,Bleach,home"]).status() == 200
      expect upload(bo, "/sales", ["week,sku,store,units", "2026-12-21,tea,n1,0"]).status() == 200
    })

    expect review.status() == 201
    expect listed("/reviews/2026-12/classes?sku=tea", ["name", "category", "margin"])
      == ["Tea food 4420.00"]
  })
}

test "a region that closes or reopens while a review is saved is left for the next" {
  with_server(() => {
    load_north()
    run_review("2026-11")
    (before, during) = each(("north", "west"), ("west", "north"))
    move_stores_to(before)
    expect review_while(admin(), "2026-12", :saving, () => move_stores_to(during)).status() == 201
    expect listed("/reviews/2026-12/classes?sku=tea", ["region"]) == [before]
    run_review("2027-01")
    expect listed("/reviews/2027-01/classes?sku=tea", ["region"]) == [during]
  })
}

fn move_stores_to(region: Str) {
  file: List<Text> = ["store,region", "n1,{region}", "n2,{region}"]
  expect upload(admin().with_timeout(5s), "/stores", file).end is :status(200)
}

test "a write to an override isn't saved if its token was revoked while it waited for a review" {
  after_november(team => {
    id = team.ask("oats", "a_steady")
    _ = review_while(team.ann, "2026-12", :saving, () => {
      _ = tasks.all(
        () => expect team.lee.post("/overrides/{id}/approve", "").status() == 401,
        () => expect ask_for_override(team.bo, "tea", "a_steady").status() == 401,
        () => {
          wait(1s)
          for account in [3, 4] {
            expect admin().delete("/accounts/{account}/token").status() == 204
          }
        },
      )
    })

    expect listed("/overrides", ["status"]) == ["pending"]
  })
}

test "a repeated key gets its first answer, while a review is saved and afterward" {
  after_november(team => {
    (ann, bo) = (with_key(team.ann, true, "k"), with_key(team.bo, true, "k"))
    asked = ask_for_override(bo, "tea", "b_steady").body
    review = review_while(ann, "2026-12", :saving, () => {
      expect ask_for_override(bo.with_timeout(5s), "tea", "b_steady").body == asked
    })

    expect review.status() == 201
    expect ask_for_review("2026-12", ann).body == review.body
    expect listed("/reviews", ["month"]) == ["2026-12", "2026-11"]
    expect listed("/overrides", ["id"]) == ["1"]
  })
}
