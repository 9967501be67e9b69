import keys
import tasks
import server/scenarios { anonymous, fill_in_path, served_routes, wait }
import ./helpers { admin, load_north, new_user, review_while, test_keys, with_server, with_token }
import ./plain_sql { held_up, send }

with scenarios
with Keys, keys.KeyChecks = test_keys()

test "only an admin manages accounts" {
  with_server(() => {
    ann = new_user("ann", each("planner", "lead"))
    expect ann.post("/accounts", `{"name":"bo","role":"lead"}`).status() == 403
    expect ann.post("/accounts/2/token", "").status() == 403
    expect ann.get("/accounts").status() == 403 and anonymous().get("/accounts").status() == 401
    expect admin().get("/accounts").text_at("items.1.name") == "ann"
  })
}

test "a token stops working once it's replaced or revoked" {
  with_server(() => {
    (ann, bo) = (new_user("ann", "admin"), new_user("bo", "admin"))
    expect ann.get("/accounts").status() == 200 and bo.get("/accounts").status() == 200
    expect admin().post("/accounts/2/token", "").status() == 201
    expect admin().delete("/accounts/3/token").status() == 204
    expect ann.get("/accounts").status() == 401 and bo.get("/accounts").status() == 401
  })
}

test "a token that's issued for account 1 works beside ADMIN_TOKEN, and is revoked without it" {
  with_server(() => {
    issued = with_token("issued", admin().post("/accounts/1/token", "").text_at("token"))
    expect issued.get("/accounts").status() == 200 and admin().get("/accounts").status() == 200
    expect admin().delete("/accounts/1/token").status() == 204
    expect issued.get("/accounts").status() == 401 and admin().get("/accounts").status() == 200
  })
}

test "a review isn't saved if its token was revoked while it ran" {
  with_server(() => {
    ann = new_user("ann", "planner")
    load_north()
    reply = review_while(ann, "2027-02", :working_out, () => {
      expect admin().delete("/accounts/2/token").status() == 204
    })

    expect reply.status() == 401 and admin().get("/reviews").int_at("items.size") == 0
  })
}

test "every route that writes refuses a token that was revoked while it waited" {
  with_server(() => {
    (manager, lead) = (new_user("ann", "admin"), new_user("lee", "lead"))
    writes = served_routes().filter(((method, _)) => method != "GET")
    (_, statuses) = held_up(
      "lock table review",
      () => tasks.all(
        // These take every connection that a transaction can have.
        () => tasks.map_index(16, _ => admin().get("/reviews/latest/grid").status()),
        () => tasks.map(writes, ((method, pattern)) => {
          wait(200ms)
          caller = if pattern.starts_with("/accounts") { manager } else { lead }
          (pattern, caller.call(method, fill_in_path(pattern, ["1"])[0], "").status())
        }),
      ),
      () => expect send("update account set token_hash = null") == "saved",
    )

    expect statuses.size > 10 and statuses.filter(((_, status)) => status != 401) == []
  })
}
