// The database's own rules, tried with plain SQL, as a faulty build might send it.
import keys
import sql
import server/scenarios
import ./helpers {
  admin, ask_for_override, carry, latest_classes, load_north, new_user, run_review, test_keys,
  with_server,
}
import ./plain_sql { Line, first_class, send, send_together, unchanged }

with scenarios
with Keys, keys.KeyChecks = test_keys()

// In November tea is a steady A, jam a variable B and oats an occasional C, and mop is new.
fn after_november(scene: fn()) {
  with_server(() => {
    load_north()
    carry("mop", "n1", "2026-11-01")
    run_review("2026-11")
    scene()
  })
}

// ## Reviews

fn as_in_november() -> List<Line> {
  [unchanged("tea", "a_steady"), unchanged("jam", "b_variable"), unchanged("oats", "c_occasional")]
}

fn new_product(sku: Str, region: Str = "north") -> sql.Statement {
  "insert into new_product values ('2026-12', {sku}, {region}, 'home', 1, 0)"
}

// `last` is the class and the category that the row says were November's.
data Gone { sku: Str, last: (Str, Str)? = none, region: Str = "north", stores: Int = 0 }

fn Gone.insert(self) -> sql.Statement {
  """
    insert into discontinued values ('2026-12', {@sku}, {@region}, 'food', {@stores}, 0, null,
      {@last.map(last => last.0)}, {@last.map(last => last.1)})
    """
}

// Tries to save a review for 2026-12, with a name for each product but `unnamed`.
fn send_december(classed: [Line], others: [sql.Statement], unnamed: Str = "") -> Text {
  review: List<sql.Statement> = [
    "insert into review values ('2026-12', '2026-11', now(), now(), 1, now())",
    "insert into review_name select '2026-12', sku, name from product where sku <> {unnamed}",
  ]

  send_together(review + classed.map(line => line.insert("2026-12")) + others)
}

// Jam and oats are always saved as they were.
fn save_december(lines: [Line], new: [Str] = ["mop"]) -> Text {
  kept = as_in_november().filter(line => line.sku != "tea")
  send_december(kept + lines, new.map(sku => new_product(sku)))
}

test "a review can't lose a product's class, or misstate what it was" {
  after_november(() => {
    tea = unchanged("tea", "a_steady")
    for lines in [
      List<Line>(),
      [Line { ..tea, region: "south" }],
      [unchanged("mop", "a_steady")],
      [unchanged("tea", "c_steady")],
      [Line { ..tea, held: "c_steady", qualified: "c_steady", last: ("a_steady", "c_steady") }],
      [first_class("tea", "c_steady")],
    ] {
      expect save_december(lines, new: []) == "last_classes_carry_over"
    }

    expect save_december([], new: ["tea"]) == "last_classes_carry_over"
    expect save_december([tea, unchanged("mop", "a_steady")], new: []) == "no_last_class_is_made_up"
    expect save_december([Line { ..tea, qualified: "c_steady" }]) == "saved"
  })
}

test "a review drops a region's classes when, and only when, it has no stores" {
  after_november(() => {
    expect send("update store set region = 'south' where code = 'n1'") == "saved"
    empty: sql.Statement =
      "insert into review values ('2026-12', '2026-11', now(), now(), 1, now())"
    expect send(empty) == "last_classes_carry_over"
    expect send("update store set region = 'south'") == "saved"
    expect save_december([unchanged("tea", "a_steady")], new: []) == "no_last_class_is_made_up"
    expect send(empty) == "saved"
  })
}

test "a product can't be both classed and new in one region" {
  after_november(() => {
    (tea, mop) = (unchanged("tea", "a_steady"), first_class("mop", "a_steady"))
    expect save_december([tea], new: ["tea"]) == "classed_or_new"
    expect save_december([tea, mop]) == "classed_or_new"
    expect save_december([tea, Line { ..mop, region: "south" }]) == "saved"
  })
}

test "a review can't have a product in a region that has no stores" {
  after_november(() => {
    (tea, mop) = (unchanged("tea", "a_steady"), first_class("mop", "a_steady"))
    expect save_december([tea, Line { ..mop, region: "west" }]) == "region_has_a_store"
    expect send_december(as_in_november(), [new_product("mop", "west")]) == "region_has_a_store"
  })
}

test "a held class has to follow from the classes that were qualified for" {
  after_november(() => {
    tea = unchanged("tea", "a_steady")
    for (line, rule) in [
      (Line { ..tea, held: "c_steady", qualified: "c_steady" }, "changes_after_two_reviews"),
      (Line { ..tea, held: "c_steady", last: none }, "first_class_applies_at_once"),
      (
        Line { ..tea, qualified: "c_steady", last: ("a_steady", "c_steady") },
        "second_review_confirms",
      ),
      (Line { ..tea, qualified: "d_steady" }, "is_one_of_nine_classes"),
    ] {
      expect save_december([line]) == rule
    }
  })
}

test "the database itself refuses a second class, and a change after one review" {
  with_server(() => {
    load_north()
    run_review("2026-11")
    run_review("2026-12")
    expect send("update standing set sku = 'tea' where sku = 'jam'") == "one_class_per_region"
    expect send("update standing set held = 'c_steady', qualified = 'c_steady'")
      == "changes_after_two_reviews"
  })
}

test "nothing in a saved review can be changed, removed or added" {
  after_november(() => {
    expect send("update review set run_at = now()") == "review_is_final"
    expect send("update standing set held = 'c_steady', qualified = 'c_steady'")
      == "standing_is_final"
    expect send("delete from standing where sku = 'tea'") == "standing_is_kept"
    expect send("truncate standing") == "it failed"  // The library refuses this without a name.
    expect send("update new_product set sku = 'tea'") == "new_product_is_final"
    expect send("delete from new_product") == "new_product_is_kept"
    expect send("insert into new_product values ('2026-11', 'tea', 'north', 'food', 1, 0)")
      == "review_is_saved_whole"
    expect send(first_class("mop", "a_steady").insert("2026-11")) == "review_is_saved_whole"
  })
}

test "a review has a name for each of its products, which can't be changed or removed" {
  after_november(() => {
    expect send("update review_name set name = 'Bleach'") == "review_name_is_final"
    expect send("delete from review_name") == "review_name_is_kept"
    expect send("insert into review_name values ('2026-11', 'ale', 'Ale')")
      == "review_is_saved_whole"

    expect send("insert into product (sku, name, category) values ('ale', 'Ale', 'food')")
      == "saved"
    others = [new_product("mop"), Gone { sku: "ale" }.insert()]
    for unnamed in ["tea", "mop", "ale"] {
      expect send_december(as_in_november(), others, unnamed) == "product_has_a_name"
    }
  })
}

test "a review can't start afresh, or skip the one before it" {
  after_november(() => {
    run_review("2026-12")
    for previous in [none, some("2026-11")] {
      expect send("insert into review values ('2027-01', {previous}, now(), now(), 1, now())")
        == "review_chain"
    }
  })
}

test "a review can't be removed, even if it's empty" {
  with_server(() => {
    expect send("insert into review values ('2026-11', null, now(), now(), 1, now())") == "saved"
    expect send("delete from review") == "review_is_kept"
  })
}

// In November no store carries tea, which is still a steady A. Jam is a variable B, and mop is new.
fn after_tea_is_dropped(scene: fn()) {
  with_server(() => {
    load_north()
    carry("tea", "n1", ends: "2026-11-01")
    carry("mop", "n1", "2026-11-01")
    run_review("2026-10")
    run_review("2026-11")
    scene()
  })
}

// December has this discontinued product, mop as a new one, and each of November's classes but that
// of `unclassed`.
fn discontinue(gone: Gone, unclassed: Str = "") -> Text {
  kept = as_in_november().filter(line => line.sku != unclassed)
  send_december(kept, [gone.insert(), new_product("mop")])
}

test "a product only loses its class if no store carries it in two reviews running" {
  after_tea_is_dropped(() => {
    tea = Gone { sku: "tea", last: ("a_steady", "food") }
    for (gone, rule) in [
      (Gone { sku: "jam", last: ("b_variable", "food") }, "discontinued_after_two_reviews"),
      (Gone { sku: "jam" }, "last_classes_carry_over"),
      (Gone { ..tea, stores: 1 }, "no_store_carries_it"),
      (Gone { ..tea, region: "south" }, "last_classes_carry_over"),
      (Gone { ..tea, last: none }, "last_classes_carry_over"),
      (Gone { ..tea, last: ("c_steady", "food") }, "discontinued_after_two_reviews"),
      (Gone { ..tea, last: ("a_steady", "home") }, "discontinued_after_two_reviews"),
      (tea, "saved"),
    ] {
      expect discontinue(gone, unclassed: gone.sku) == rule
    }
  })
}

test "a discontinued product isn't also classed or new, or in a region that has no stores" {
  after_tea_is_dropped(() => {
    expect discontinue(Gone { sku: "tea" }) == "only_discontinued"
    expect discontinue(Gone { sku: "tea", last: ("a_steady", "food") })
      == "no_last_class_is_made_up"
    expect discontinue(Gone { sku: "mop" }) == "only_discontinued"
    expect discontinue(Gone { sku: "mop", region: "west" }) == "region_has_a_store"
    expect discontinue(Gone { sku: "mop", region: "south" }) == "saved"
  })
}

test "a saved review's discontinued products can't be changed, removed or added to" {
  after_tea_is_dropped(() => {
    expect discontinue(Gone { sku: "mop", region: "south" }) == "saved"
    expect send("update discontinued set margin = 1") == "discontinued_is_final"
    expect send("delete from discontinued") == "discontinued_is_kept"
    expect send("insert into discontinued values ('2026-12', 'jam', 'south', 'food', 0, 0)")
      == "review_is_saved_whole"
  })
}

// ## Overrides

fn approve_behind_the_routes(account: Int) -> Text {
  send("update override set status = 'approved', from_month = '2026-11', decided_by = {account}")
}

test "the database itself refuses an approval by an admin, a planner or the lead who asked" {
  with_server(() => {
    lee = new_user("lee", "lead")
    for role in ["planner", "lead"] { _ = new_user(role, role) }
    load_north()
    run_review("2026-11")
    _ = ask_for_override(lee, "oats", "a_steady")
    for account in 1..=3 {
      expect approve_behind_the_routes(account) == "override_needs_a_lead"
    }

    expect latest_classes("sku=oats") == ["oats c_occasional"]
    expect approve_behind_the_routes(4) == "saved"
    expect latest_classes("sku=oats") == ["oats a_steady"]
  })
}

// Account 2 is a lead, who approved override 1 for oats in November. Override 2 is its rival.
fn with_an_override(scene: fn()) {
  after_november(() => {
    lee = new_user("lee", "lead")
    for class in ["a_steady", "b_steady"] { _ = ask_for_override(admin(), "oats", class) }
    expect lee.post("/overrides/1/approve", "").status() == 200
    run_review("2026-12")
    scene()
  })
}

fn end_as_the_lead() -> Text {
  send("update override set status = 'ended', until_month = '2026-12', ended_by = 2 where id = 1")
}

fn approve_rival(from_month: Str) -> Text {
  send("""
    update override set status = 'approved', decided_by = 2, from_month = {from_month} where id = 2
    """)
}

test "an override can't begin until the one before it has ended" {
  with_an_override(() => {
    expect end_as_the_lead() == "saved"
    expect approve_rival("2026-11") == "overrides_never_overlap"
    expect approve_rival("2026-12") == "saved"
  })
}

test "an override can't be altered, moved or revived" {
  with_an_override(() => {
    _ = send("update override set status = 'rejected' where id = 2")
    expect send("update override set class = 'c_steady' where id = 1")
      == "override_stays_as_decided"
    expect send("update override set from_month = '2026-12' where id = 1")
      == "override_stays_as_decided"
    expect send("""
      update override set status = 'ended', until_month = '2026-12', ended_by = 2, sku = 'tea'
      where id = 1
      """)
      == "override_stays_as_decided"
    expect end_as_the_lead() == "saved"
    expect send("update override set status = 'approved', until_month = null where id = 1")
      == "override_stays_as_decided"
    expect approve_rival("2026-12") == "override_stays_as_decided"
  })
}

test "until_qualified can't be changed, before an approval or after it" {
  with_an_override(() => {
    expect send("update override set until_qualified = true where id = 2")
      == "until_qualified_is_as_asked"
    expect send("""
      update override set until_qualified = true, status = 'ended', until_month = '2026-12',
        ended_by = 2
      where id = 1
      """)
      == "until_qualified_is_as_asked"
  })
}

test "an override only ends by itself if it asked to, in a later review that has caught up" {
  after_november(() => {
    lee = new_user("lee", "lead")
    for (sku, class, until_qualified) in [
      ("tea", "c_steady", true),
      ("jam", "b_variable", true),
      ("oats", "c_occasional", false),
    ] {
      id = ask_for_override(admin(), sku, class, until_qualified: until_qualified).int_at("id")
      expect lee.post("/overrides/{id}/approve", "").status() == 200
    }

    // Tea holds a_steady, and has qualified once for c_steady.
    expect save_december([Line { ..unchanged("tea", "a_steady"), qualified: "c_steady" }])
      == "saved"
    for (sku, month, outcome) in [
      ("tea", "2026-12", "override_ends_when_caught_up"),
      ("oats", "2026-12", "override_ends_when_caught_up"),
      ("jam", "2026-11", "override_ends_when_caught_up"),
      ("jam", "2026-12", "saved"),
    ] {
      expect send("update override set status = 'ended', until_month = {month} where sku = {sku}")
        == outcome
    }
  })
}

test "an override doesn't end by itself on a class that's held, but wasn't qualified for" {
  after_november(() => {
    _ = ask_for_override(admin(), "tea", "a_steady", until_qualified: true)
    expect new_user("lee", "lead").post("/overrides/1/approve", "").status() == 200
    expect save_december([Line { ..unchanged("tea", "a_steady"), qualified: "c_steady" }])
      == "saved"
    expect send("update override set status = 'ended', until_month = '2026-12'")
      == "override_ends_when_caught_up"
  })
}

test "an override can't begin in a review where its product has no class" {
  with_an_override(() => {
    expect send("""
      insert into override (sku, region, class, reason, requested_by, status, decided_by, from_month)
      values ('oats', 'south', 'a_steady', 'a contract', 1, 'approved', 2, '2026-12')
      """)
      == "override_needs_a_class"
  })
}
