// Reviews that run while other people use the service. slow/busy_day.py does so at full size.
import keys
import tasks
import time
import server/scenarios { Reply, TestClient, main_host, served_routes, wait }
import server/test_db
import ./helpers {
  Stage, Team, admin, ask_for_override, ask_for_review, carry, listed, load_north, must_load,
  new_user, review_while, run_review, sell, test_keys, upload, with_server,
}
import ./plain_sql { held_up }
import ./until_qualified { after_july, override_spans, tea_in }

with scenarios
with Keys, keys.KeyChecks = test_keys()

// Ann runs December's review.
fn after_november(scene: fn(Team)) {
  with_server(() => {
    load_north()
    run_review("2026-11")
    scene(Team())
  })
}

// ## Any mix of writes

table Write      | route: Str                    | may_wait: Bool {
  store          | "POST /stores"                | false
  product        | "POST /products"              | false
  margin         | "POST /margins"               | false
  sale           | "POST /sales"                 | false
  listing        | "POST /listings"              | false
  promotion      | "POST /promotions"            | false
  drop_listing   | "DELETE /listings/:id"        | false
  drop_promotion | "DELETE /promotions/:id"      | false
  target         | "PUT /targets/:class"         | false
  account        | "POST /accounts"              | false
  issue_token    | "POST /accounts/:id/token"    | false
  revoke_token   | "DELETE /accounts/:id/token"  | false
  ask            | "POST /overrides"             | true
  approve        | "POST /overrides/:id/approve" | true
  reject         | "POST /overrides/:id/reject"  | true
  end            | "POST /overrides/:id/end"     | true
}

test "every other route that writes is tried during a review" {
  with_server(() => {
    routes = served_routes().map(((method, path)) => "{method} {path}")
    untried = routes.filter(route => not Write.all.any(write => write.route == route))
    expect untried.filter(route => not route.starts_with("GET")) == ["POST /reviews"]
  })
}

data Call { client: TestClient, id: Text = "", body: Text = "" }

// Adds whatever the write needs. `n` tells it from the others in its scene.
fn Team.prepare(self, write: Write, n: Int) -> Call {
  period = "sku,store,starts,ends\nmop,s1,{2030 + n}-01-01,{2030 + n}-01-31"
  match write {
    :store => Call { client: @bo, body: "store,region\nn2,south\nnew{n},region{n}" }
    :product => Call { client: @bo, body: "sku,name,category\ntea,Tea {n},food" }
    :margin => Call { client: @bo, body: "sku,starts,unit_margin\njam,2020-01-01,{n + 2}" }
    :sale => Call { client: @bo, body: "week,sku,store,units\n2026-12-21,tea,n1,{n}" }
    :listing | :promotion => Call { client: @bo, body: period }
    :drop_listing | :drop_promotion => {
      path = if write == :drop_listing { "/listings" } else { "/promotions" }
      _ = upload(@bo, path, [period])
      Call { client: @bo, id: listed("{path}?sku=mop", ["id"]).reversed()[0] }
    }
    :target => Call { client: @lee, id: "a_steady", body: `{"service_level":9,"weeks_of_cover":9}` }
    :account => Call { client: admin(), body: `{"name":"cy","role":"lead"}` }
    :issue_token | :revoke_token => Call { client: admin(), id: "2" }
    :ask => Call {
      client: @bo,
      body: `{"sku":"tea","region":"north","class":"b_steady","reason":"a contract"}`,
    }
    :approve | :reject => Call { client: @lee, id: "{@ask("oats", "c_occasional")}" }
    :end => {
      id = @ask("jam", "a_steady")
      @approve(id)
      Call { client: @lee, id: "{id}" }
    }
  }
}

fn with_key(client: TestClient, has_key: Bool, key: Str) -> TestClient {
  if has_key { client.with_header("idempotency-key", key) } else { client }
}

data Sent { write: Write, has_key: Bool }

// A product has one override in force, so there's only one to end.
type Mix = List<Sent> where it.size <= 16 and it.count(sent => sent.write == :end) <= 1

fn expect_all_to_succeed(mix: Mix, review_has_key: Bool) {
  after_november(team => {
    calls = List.filled_by(mix.size, n => team.prepare(mix[n].write, n))
    began = Clock.now()
    review = review_while(with_key(team.ann, review_has_key, "review"), "2026-12", :saving, () => {
      _ = tasks.map_index(mix.size, n => {
        (write, call) = (mix[n].write, calls[n])
        words = write.route
          .replace(":id", call.id)
          .replace(":class", call.id)
          .words()
          .map(word => "{word}")
        client = with_key(call.client, mix[n].has_key, "{n}")
        reply = client.with_timeout(if write.may_wait { 1h } else { 5s })
          .call(words[0], words[1], call.body)
        expect (write, reply.end) is (_, :status(200 | 201 | 204))
      })
    })

    // It was saved at its first try. A large review that has to start again may never be saved.
    expect review.status() == 201
    expect time.parse(review.text_at("run_at")) is some(at) and at < began + 1m
    expect listed("/reviews/2026-12/classes", ["sku", "margin"])
      == ["tea 4420.00", "jam 572.00", "oats 208.00"]
    expect listed("/reviews/2026-11/classes?sku=oats", ["override_id"]) == ["null"]
  })
}

test "a review is saved among writes of one kind, of two, or of all, and so are they" {
  has_key = each(false, true)
  mixes: List<List<Write>> = [[:sale], [:ask, :listing], Write.all]
  writes = mixes[each(0..mixes.size)]
  expect_all_to_succeed(writes.map(write => Sent { write, has_key }), has_key)
}

test "no mix of writes makes a review start again, or fails because of it" (
  mix: Mix,
  has_key: Bool,
) {
  set_time_limit(120s)
  expect_all_to_succeed(mix, has_key)
}

test "a review outlasts a flood of reads that hold every connection" {
  after_november(team => {
    (_, review) = held_up(
      "lock table target",
      () => tasks.all(
        () => tasks.map_index(16, _ => admin().get("/reviews/latest/stock.csv")),
        () => {
          wait(1s)
          ask_for_review("2026-12", team.ann)
        },
      ),
      () => wait(1m),
    )

    expect review.status() == 201
  })
}

// Four loads may each compute for 5 s, between two of a review's statements.
test "a review outlasts other work that keeps its core busy" {
  after_november(_ => {
    held_up(Stage.saving.lock(), () => run_review("2026-12"), () => main_host().pause(20s))
  })
}

// ## Loads

test "a load while a review is worked out is wholly left for the next" {
  after_november(team => {
    bo = team.bo.with_timeout(5s)
    review = review_while(team.ann, "2026-12", :working_out, () => {
      expect upload(bo, "/products", ["sku,name,category", "tea,Bleach,home"]).status() == 200
      expect upload(bo, "/sales", ["week,sku,store,units", "2026-12-21,tea,n1,0"]).status() == 200
    })

    expect review.status() == 201
    expect listed("/reviews/2026-12/classes?sku=tea", ["name", "category", "margin"])
      == ["Tea food 4420.00"]
  })
}

test "a region that closes or reopens while a review is saved is left for the next" {
  with_server(() => {
    load_north()
    run_review("2026-11")
    (before, during) = each(("north", "west"), ("west", "north"))
    move_stores_to(before)
    expect review_while(admin(), "2026-12", :saving, () => move_stores_to(during)).status() == 201
    expect listed("/reviews/2026-12/classes?sku=tea", ["region"]) == [before]
    run_review("2027-01")
    expect listed("/reviews/2027-01/classes?sku=tea", ["region"]) == [during]
  })
}

fn move_stores_to(region: Str) {
  file: List<Text> = ["store,region", "n1,{region}", "n2,{region}"]
  expect upload(admin().with_timeout(5s), "/stores", file).end is :status(200)
}

test "a region's sales have to be there both when a review is worked out and when it's saved" {
  with_server(() => {
    load_north()
    listed_late = review_while(admin(), "2027-02", :working_out, () => carry("tea", "s1"))
    expect listed_late.text_at("code") == "no_sales"
    sold_late = review_while(admin(), "2027-02", :working_out, () => sell("tea", "s1", [5], 87, 87))
    expect sold_late.text_at("code") == "no_sales"
    run_review("2027-02")
  })
}

fn move_store(store: Str, region: Str) {
  must_load("/stores", ["store,region", "{store},{region}"])
}

test "a review is refused if one of its regions closes or reopens while it runs" {
  with_server(() => {
    load_north()
    carry("tea", "s1")
    sell("tea", "s1", [1], 23, 87)
    run_review("2026-12")
    for region in ["north", "south", "north"] {
      reply = review_while(admin(), "2027-01", :working_out, () => move_store("s1", region))
      expect reply.status() == 409 and reply.text_at("code") == "regions_changed"
    }

    // Any other move is left for the next review.
    reply = review_while(admin(), "2027-01", :working_out, () => move_store("n2", "west"))
    expect reply.status() == 201
    expect listed("/reviews/2027-01/classes", ["region"]) == ["north", "north", "north"]
  })
}

test "a region that only has discontinued products can't close or reopen during a review either" {
  with_server(() => {
    load_north()
    carry("tea", "s1", ends: "2025-12-31")
    run_review("2026-12")
    for region in ["north", "south"] {
      reply = review_while(admin(), "2027-01", :working_out, () => move_store("s1", region))
      expect reply.status() == 409 and reply.text_at("code") == "regions_changed"
    }
  })
}

// ## Overrides

test "a lead's decisions while a review is worked out come before it" {
  after_july(team => {
    team.approve(team.ask("tea", "a_steady"))
    until_qualified = each(true, false)
    review = review_while(team.ann, "2026-08", :working_out, () => {
      team.approve(team.ask("tea", "a_steady", until_qualified))
    })

    expect review.status() == 201
    last: Text = if until_qualified {
      "ended 2026-07 2026-08 null"
    } else {
      "approved 2026-07 null null"
    }

    expect override_spans() == ["ended 2026-07 2026-07 3", last]
  })
}

test "an approval waits for a review that's being saved, and doesn't make it start again" {
  after_july(team => {
    id = team.ask("tea", "a_steady")
    review = review_while(team.ann, "2026-08", :saving, () => team.approve(id))
    expect review.status() == 201
    expect override_spans() == ["approved 2026-08 null null"]
  })
}

test "writes that wait for a review to be saved don't keep out other callers" {
  after_july(team => {
    ids = List.filled_by(16, _ => team.ask("tea", "a_steady"))
    verb = each("ask", "approve", "reject", "end")
    review = review_while(team.ann, "2026-08", :saving, () => {
      (statuses, _) = tasks.all(
        () => tasks.map_index(16, at => {
          if verb == "ask" {
            return ask_for_override(team.ann, "tea", "a_steady").status()
          }

          team.lee.post("/overrides/{ids[at]}/{verb}", "").status()
        }),
        () => {
          wait(200ms)
          expect admin().with_timeout(100ms).get("/targets").end is :status(200)
        },
      )

      expect statuses == List.filled(16, match verb {
        "ask" => 201
        "end" => 409
        else => 200
      })
    })

    expect review.status() == 201
  })
}

test "an override that a review is ending isn't also ended or replaced by a lead" {
  after_july(team => {
    team.approve(team.ask("tea", "a_steady"))
    id = team.ask("tea", "a_steady")
    review = review_while(team.ann, "2026-08", :saving, () => {
      (ending, _) = tasks.all(() => team.lee.post("/overrides/1/end", ""), () => team.approve(id))
      expect ending.text_at("code") == "wrong_status"
    })

    expect review.status() == 201
    expect override_spans() == ["ended 2026-07 2026-08 null", "approved 2026-08 null null"]
    expect tea_in("2026-08") == "a_steady a_steady a_steady 2"
  })
}

test "an approval that races a review is ended by it only if it came first" {
  set_time_limit(120s)
  after_july(team => {
    id = team.ask("tea", "a_steady")
    _ = tasks.all(
      () => run_review("2026-08"),
      () => {
        wait(each(0..12) * 15ms)
        team.approve(id)
      },
    )

    expect override_spans() is ["ended 2026-07 2026-08 null"] | ["approved 2026-08 null null"]
  })
}

test "when two leads approve rival overrides during a review, the product still has one class" {
  with_server(() => {
    leads = [new_user("lee", "lead"), new_user("max", "lead")]
    load_north()
    run_review("2026-11")
    for class in ["a_steady", "b_steady"] { _ = ask_for_override(admin(), "oats", class) }
    statuses = tasks.map_index(3, i => {
      if i == 2 { return ask_for_review("2026-12").status() }
      leads[i].post("/overrides/{i + 1}/approve", "").status()
    })

    expect statuses == [200, 200, 201]
    shown = listed("/reviews/2026-12/classes?sku=oats", ["class"])
    expect shown.size == 1 and listed("/overrides?status=approved", ["class"]) == shown
    expect listed("/reviews/2026-11/classes?sku=oats", ["class"]).size == 1
  })
}

test "a write to an override isn't saved if its token was revoked while it waited for a review" {
  after_november(team => {
    id = team.ask("oats", "a_steady")
    _ = review_while(team.ann, "2026-12", :saving, () => {
      _ = tasks.all(
        () => expect team.lee.post("/overrides/{id}/approve", "").status() == 401,
        () => expect ask_for_override(team.bo, "tea", "a_steady").status() == 401,
        () => {
          wait(1s)
          for account in [3, 4] {
            expect admin().delete("/accounts/{account}/token").status() == 204
          }
        },
      )
    })

    expect listed("/overrides", ["status"]) == ["pending"]
  })
}

// ## Other reviews, and repeats

test "reviews that run at once still form one chain" {
  with_server(() => {
    load_north()
    months = ["2027-01", "2027-01", "2027-02"]
    statuses = tasks.map_index(3, i => ask_for_review(months[i]).status())
    expect statuses.has(201) and statuses.all(status => status is 201 | 409)
    expect test_db.rows("""
      select count(*), bool_and(previous is not distinct from before and classed = 3)
      from (
        select previous, lag(month) over (order by month) as before,
          (select count(*) from standing where month = review.month) as classed
        from review) chain
      """)
      == [["{statuses.count(status => status == 201)}", "t"]]
  })
}

test "a repeated key gets its first answer, while a review is saved and afterward" {
  after_november(team => {
    (ann, bo) = (with_key(team.ann, true, "k"), with_key(team.bo, true, "k"))
    asked = ask_for_override(bo, "tea", "b_steady").body
    review = review_while(ann, "2026-12", :saving, () => {
      expect ask_for_override(bo.with_timeout(5s), "tea", "b_steady").body == asked
    })

    expect review.status() == 201
    expect ask_for_review("2026-12", ann).body == review.body
    expect listed("/reviews", ["month"]) == ["2026-12", "2026-11"]
    expect listed("/overrides", ["id"]) == ["1"]
  })
}
