import keys
import tasks
import server/scenarios { TestClient }
import ./helpers {
  admin, ask_for_override, carry, listed, load_north, new_user, run_review, sell, test_keys,
  with_server,
}

with scenarios
with Keys, keys.KeyChecks = test_keys()

fn oats_in(month: Str) -> Text {
  listed("/reviews/{month}/classes?sku=oats", ["class"]).join(", ")
}

test "an override does nothing until a lead approves it" {
  with_server(() => {
    (ann, lee) = (new_user("ann", "planner"), new_user("lee", "lead"))
    load_north()
    run_review("2026-11")
    expect ask_for_override(ann, "oats", "a_steady").body == `{"id":1,"status":"pending"}`
    expect ann.post("/overrides/1/approve", "").status() == 403
    expect admin().post("/overrides/1/approve", "").status() == 403
    expect oats_in("latest") == "c_occasional"

    expect lee.post("/overrides/1/approve", "").text_at("status") == "approved"
    expect listed("/reviews/latest/classes?sku=oats", ["class", "held", "override_id"])
      == ["a_steady c_occasional 1"]
    expect ann.get("/reviews/latest/grid").int_at("cells.0.products") == 2
    expect listed("/overrides?status=approved", ["requested_by", "decided_by"]) == ["2 3"]
  })
}

test "a rejection is final, and a lead can't approve their own request" {
  with_server(() => {
    lee = new_user("lee", "lead")
    load_north()
    run_review("2026-11")
    _ = ask_for_override(lee, "oats", "a_steady")
    expect lee.post("/overrides/1/approve", "").text_at("code") == "own_request"
    expect lee.post("/overrides/1/end", "").status() == 409
    expect lee.post("/overrides/1/reject", "").text_at("status") == "rejected"
    expect new_user("max", "lead").post("/overrides/1/approve", "").status() == 409
    expect lee.post("/overrides/2/approve", "").status() == 404
    expect oats_in("latest") == "c_occasional"
  })
}

test "until_qualified is true or false, and false if it's left out" {
  with_server(() => {
    load_north()
    run_review("2026-11")
    _ = ask_for_override(admin(), "oats", "a_steady")
    fields = `"sku":"oats","region":"north","class":"a_steady","reason":"a contract"`
    for (value, status) in [
      ("true", 201),
      ("false", 201),
      (`"yes"`, 400),
      ("1", 400),
      ("null", 400),
    ] {
      expect admin().post("/overrides", "\{{fields},\"until_qualified\":{value}}").status()
        == status
    }

    expect listed("/overrides", ["until_qualified"]) == ["false", "true", "false"]
  })
}

test "an override can't give a class to a new product" {
  with_server(() => {
    load_north()
    carry("mop", "n1", "2026-11-01")
    run_review("2026-11")
    for (sku, region) in [("mop", "north"), ("tea", "south"), ("ale", "north")] {
      expect ask_for_override(admin(), sku, "a_steady", region).text_at("code") == "not_established"
    }
  })
}

test "an override lasts until it's replaced or ended, and earlier reviews stay as they were" {
  with_server(() => {
    lee = new_user("lee", "lead")
    load_north()
    run_review("2026-11")
    run_review("2026-12")
    for class in ["a_steady", "b_steady"] { _ = ask_for_override(admin(), "oats", class) }
    _ = lee.post("/overrides/1/approve", "")
    run_review("2027-01")
    expect oats_in("latest") == "a_steady"
    _ = lee.post("/overrides/2/approve", "")
    run_review("2027-02")
    expect lee.post("/overrides/2/end", "").text_at("status") == "ended"
    expect ["2026-11", "2026-12", "2027-01", "2027-02"].map(month => oats_in(month))
      == ["c_occasional", "a_steady", "b_steady", "c_occasional"]
  })
}

// ## Against a plain model

// The first shares its product with the second, and its region with the third. Their sales never
// change, so neither do the classes that the reviews give them.
table Spot   | sku: Str | region: Str | held: Class {
  oats_north | "oats"   | "north"     | :c_occasional
  oats_south | "oats"   | "south"     | :a_steady
  jam_north  | "jam"    | "north"     | :b_variable
}

type Person = lee | max | ann  // Ann is a planner, and the others are leads.
type Verb = approve | reject | end

// A decision is on the request that has this many after it, going round if there are fewer.
type Action = ask(Person, Spot, Class, until_qualified: Bool) | decide(Person, Verb, u8) | review

data Asked {
  by: Person,
  spot: Spot,
  class: Class,
  until_qualified: Bool,
  status: Status = :pending,
}

// `shown` has each spot's class in each review so far.
data Model { requests: List<Asked> = [], shown: List<List<Class>> = [] }

// Returns the status of the reply.
fn Model.decide(edit self, person: Person, verb: Verb, at: Int) -> Int {
  wanted = @requests[at]
  if person == :ann { return 403 }
  if wanted.status != (if verb == :end { Status.approved } else { :pending }) { return 409 }
  if verb == :approve and wanted.by == person { return 403 }

  for edit other in @requests {
    if verb == :approve and other.spot == wanted.spot and other.status == :approved {
      other.status = :ended
    }
  }

  @requests[at].status = match verb {
    :approve => :approved
    :reject => :rejected
    :end => :ended
  }

  @shown[@shown.size - 1] = @classes()
  200
}

fn Model.review(edit self) {
  // Ending an override doesn't change what planners see.
  @shown.push(@classes())
  for edit each in @requests {
    if each.status == :approved and each.until_qualified and each.class == each.spot.held {
      each.status = :ended
    }
  }
}

fn Model.classes(self) -> List<Class> {
  Spot.all.map(spot => {
    @requests.first_where(each => each.spot == spot and each.status == :approved)?.class
      else spot.held
  })
}

const months: [Str] = ["2026-11", "2026-12", "2027-01", "2027-02"]

fn Model.expect_reports(self) {
  expect listed("/overrides", ["status"]) == @requests.map(each => "{each.status.name}")
  for at, classes in @shown {
    var rows: List<Text> = ["tea north a_steady"], moves = List<Text>()
    if at == 0 { moves.push("tea north null a_steady") }
    for i, spot in Spot.all {
      (before, now) = (if at == 0 { "null" } else { @shown[at - 1][i].name }, classes[i].name)
      rows.push("{spot.sku} {spot.region} {now}")
      if before != now { moves.push("{spot.sku} {spot.region} {before} {now}") }
    }

    expect listed("/reviews/{months[at]}/classes", ["sku", "region", "class"]).sorted()
      == rows.sorted()
    expect listed("/reviews/{months[at]}/movements", ["sku", "region", "from_class", "to_class"])
        .sorted()
      == moves.sorted()
  }
}

fn compare_with_model(actions: [Action]) {
  with_server(() => {
    clients = [new_user("lee", "lead"), new_user("max", "lead"), new_user("ann", "planner")]
    load_north()
    carry("oats", "s1")
    sell("oats", "s1", [1], 23, 87)
    var model = Model {}
    for action in [Action.review] + actions {
      match action {
        :ask(by, spot, class, until_qualified) => {
          client = clients[Int(by)]
          reply = ask_for_override(client, spot.sku, class.name, spot.region, until_qualified)
          expect reply.status() == 201
          model.requests.push(Asked { by, spot, class, until_qualified })
        }
        :decide(person, verb, back) => if not model.requests.is_empty() {
          id = model.requests.size - Int(back) % model.requests.size
          expect clients[Int(person)].post("/overrides/{id}/{verb.name}", "").status()
            == model.decide(person, verb, id - 1)
        }
        :review => if months.get(model.shown.size) is some(month) {
          run_review(month)
          model.review()
        }
      }
    }

    model.expect_reports()
  })
}

type Actions = List<Action> where it.size <= 24

test "overrides agree with a plain model" (actions: Actions) {
  set_time_limit(120s)
  compare_with_model(actions)
}

test "an override leaves other regions and products alone, and can't be rejected once approved" {
  compare_with_model([
    :ask(:ann, :oats_north, :b_steady, until_qualified: false),
    :decide(:lee, :approve, 0),
    :review,
    :ask(:ann, :jam_north, :c_steady, until_qualified: false),
    :decide(:lee, :approve, 0),
    :review,
    :ask(:lee, :oats_south, :c_variable, until_qualified: false),
    :decide(:max, :approve, 0),
    :decide(:max, :reject, 0),
    :review,
    :decide(:max, :end, 2),
  ])
}

test "a review only ends the overrides that it has caught up with, and that asked for that" {
  compare_with_model([
    :ask(:ann, :oats_north, each(Class.c_occasional, :a_steady), until_qualified: true),
    :decide(:lee, :approve, 0),
    :ask(:ann, :oats_south, :a_steady, until_qualified: each(true, false)),
    :decide(:lee, :approve, 0),
    :ask(:ann, :jam_north, each(Class.c_occasional, :b_variable), until_qualified: true),
    :decide(:lee, :approve, 0),
    :review,
    :ask(:ann, :oats_north, :b_steady, until_qualified: false),
    :decide(:lee, :approve, 0),
    :review,
  ])
}
