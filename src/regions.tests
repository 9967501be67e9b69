// Regions that lose their stores, close and reopen.
import keys
import server/scenarios { TestClient }
import ./helpers {
  admin, ask_for_override, latest_classes, listed, load_north, load_tea, moves_in, must_load,
  new_user, run_review, sell, test_keys, with_server,
}

with scenarios
with Keys, keys.KeyChecks = test_keys()

// York's region is misspelled for June's review, where tea gets an override, and is right in July.
fn after_a_region_closes(scene: fn(TestClient)) {
  with_server(() => {
    lee = new_user("lee", "lead")
    for (store, region) in [("leeds", "north"), ("york", "nroth")] {
      load_tea([store], region)
      sell("tea", store, [10], 1, 66)
    }

    run_review("2026-06")
    _ = ask_for_override(admin(), "tea", "b_steady", "nroth")
    expect lee.post("/overrides/1/approve", "").status() == 200
    must_load("/stores", ["store,region", "york,north"])
    run_review("2026-07")
    scene(lee)
  })
}

fn regions_in(month: Str) -> List<Text> {
  listed("/reviews/{month}/classes", ["region", "class", "stores", "margin"])
}

test "a region with no stores is left out, and its products are movements" {
  after_a_region_closes(_ => {
    expect regions_in("2026-07") == ["north a_steady 2 1040.00"]
    grid = admin().get("/reviews/2026-07/grid")
    expect List.filled_by(9, at => grid.int_at("cells.{at}.products")).sum() == 1
    expect admin().get("/reviews/2026-07/movements").json_at("items")
      == `[{"region":"nroth","category":"food","rank":null,"sku":"tea","name":"Tea",`
        + `"from_class":"b_steady","to_class":null,"cause":"region_closed","margin":null}]`
    expect regions_in("2026-06") == ["north a_steady 1 520.00", "nroth b_steady 1 520.00"]
    refusal = ask_for_override(admin(), "tea", "c_steady", "nroth")
    expect refusal.status() == 409 and refusal.text_at("code") == "not_established"
  })
}

test "a region closes once, and starts afresh if it has a store again" {
  after_a_region_closes(lee => {
    run_review("2026-08")
    expect moves_in("2026-08").is_empty()
    expect lee.post("/overrides/1/end", "").status() == 200
    must_load("/stores", ["store,region", "york,nroth"])
    run_review("2026-09")
    expect regions_in("2026-09") == ["north a_steady 1 520.00", "nroth a_steady 1 520.00"]
    expect listed("/reviews/2026-09/movements", ["region", "from_class", "to_class", "cause"])
      == ["nroth null a_steady established"]
  })
}

test "a product keeps its class for one review where the remaining stores have never had it" {
  with_server(() => {
    load_north()
    run_review("2026-12")
    must_load("/stores", ["store,region", "n1,south"])
    run_review("2027-01")
    expect latest_classes("sku=tea") == ["tea a_steady", "tea a_steady"]
    run_review("2027-02")
    expect latest_classes("sku=tea") == ["tea a_steady"]
    expect listed("/reviews/latest/movements?sku=tea", ["region", "cause"])
      == ["north discontinued"]
  })
}

// ## Against a plain model
//
// Stores move between regions, among reviews and overrides.

// In the order in which reports list them.
type Area = east | north | west

// Leeds and York sell tea steadily. Hull has never had it.
type Shop = leeds | york | hull

// An approval or an end is of the request that has this many after it, going round.
type Action = move(Shop, Area) | review | ask(Area, Chosen, Lasting) | approve(u8) | end(u8)
type Chosen = a_steady | b_steady | c_steady
type Lasting = until_ended | until_qualified
type Status = pending | approved | ended

data Asked { area: Area, class: Chosen, lasting: Lasting, status: Status = :pending }

// `shown` is the class that planners see.
data Tea { held: Text, qualified: Text, shown: Text, is_sold: Bool }

data Model {
  areas: List<Area> = [:north, :east, :north],  // One for each Shop.
  requests: List<Asked> = [],
  reviews: List<Map<Area, Tea>> = [],
  discontinued: List<List<Area>> = [],  // One for each review.
}

const months: [Str] = ["2026-06", "2026-07", "2026-08", "2026-09", "2026-10", "2026-11"]

fn Model.latest(self) -> Map<Area, Tea> { @reviews.last() else Map() }

fn Model.review(edit self) {
  var next = Map<Area, Tea>(), gone = List<Area>()
  for area in Area.all {
    is_sold = @areas[..2].has(area)
    qualified: Text = if is_sold { "a_steady" } else { "c_steady" }
    was_unsold = @latest().get(area)?.is_sold == false or (@discontinued.last() else []).has(area)
    if not @areas.has(area) { continue }
    if was_unsold and not is_sold {
      gone.push(area)
    } else if @latest().get(area) is some(last) {
      held = if qualified == last.qualified { qualified } else { last.held }
      next[area] = Tea { held, qualified, shown: held, is_sold }
    } else if is_sold {
      next[area] = Tea { held: qualified, qualified, shown: qualified, is_sold }
    }
  }

  // An override ends if tea qualifies for its class, and may have that by the two-review rule.
  for edit asked in @requests {
    if asked.status != :approved or asked.lasting != :until_qualified { continue }
    class = asked.class.name
    last = @reviews[@reviews.size - 1].get(asked.area)
    is_allowed = last is none or last?.held == class or last?.qualified == class
    if next.get(asked.area)?.qualified == class and is_allowed { asked.status = :ended }
  }

  @reviews.push(next)
  @discontinued.push(gone)
}

fn Model.apply_overrides(edit self) {
  for area, edit tea in @reviews[@reviews.size - 1] {
    chosen = @requests.first_where(each => each.area == area and each.status == :approved)
    tea.shown = if chosen is some(override) { override.class.name } else { tea.held }
  }
}

// These two return the code of the refusal, or else the new status.
fn Model.approve(edit self, at: Int) -> Text {
  area = @requests[at].area
  if @requests[at].status != :pending { return "wrong_status" }
  if not @latest().has(area) { return "not_established" }
  for edit other in @requests {
    if other.area == area and other.status == :approved { other.status = :ended }
  }

  @requests[at].status = :approved
  "approved"
}

fn Model.end(edit self, at: Int) -> Text {
  if @requests[at].status != :approved { return "wrong_status" }
  @requests[at].status = :ended
  "ended"
}

fn outcome(reply: scenarios.Reply) -> Text {
  reply.text_at(if reply.status() == 409 { "code" } else { "status" })
}

fn Model.act(edit self, lead: TestClient, action: Action) {
  match action {
    :move(shop, area) => {
      must_load("/stores", ["store,region", "{shop.name},{area.name}"])
      @areas[Int(shop)] = area
    }
    :review => {
      run_review(months.get(@reviews.size) else return)
      @review()
    }
    :ask(area, class, lasting) => {
      has_class = @latest().has(area)
      reply = ask_for_override(admin(), "tea", class.name, area.name, lasting == :until_qualified)
      expect outcome(reply) == if has_class { "pending" } else { "not_established" }
      if has_class { @requests.push(Asked { area, class, lasting }) }
    }
    :approve(back) | :end(back) => if not @requests.is_empty() {
      id = @requests.size - Int(back) % @requests.size
      if action is :approve(_) {
        expect outcome(lead.post("/overrides/{id}/approve", "")) == @approve(id - 1)
      } else {
        expect outcome(lead.post("/overrides/{id}/end", "")) == @end(id - 1)
      }
    }
  }

  @apply_overrides()
}

fn Model.expect_reports(self) {
  expect listed("/overrides", ["status"]) == @requests.map(each => "{each.status.name}")
  var before = Map<Area, Tea>()
  for at, now in @reviews {
    expect listed("/reviews/{months[at]}/classes", ["region", "class", "qualified"])
      == now.map((area, tea) => "{area.name} {tea.shown} {tea.qualified}")

    expect listed("/reviews/{months[at]}/discontinued", ["region"])
      == @discontinued[at].map(area => "{area.name}")

    var moves = List<Text>(), losses = List<Text>()
    for area in Area.all {
      (from, to) = (before.get(area)?.shown else "null", now.get(area)?.shown else "null")
      if from != to { moves.push("{area.name} {from} {to}") }
      if from != to and to == "null" {
        losses.push(if @discontinued[at].has(area) { "discontinued" } else { "region_closed" })
      }
    }

    expect listed("/reviews/{months[at]}/movements", ["region", "from_class", "to_class"]) == moves
    causes = listed("/reviews/{months[at]}/movements", ["cause"])
    expect causes.filter(cause => cause is "discontinued" | "region_closed") == losses
    before = now
  }
}

fn compare_with_model(actions: [Action]) {
  with_server(() => {
    lead = new_user("lee", "lead")
    must_load("/stores", ["store,region", "hull,north"])
    for (shop, area) in [("leeds", "north"), ("york", "east")] {
      load_tea([shop], area)
      sell("tea", shop, [10], 1, 74)
    }

    var model = Model {}
    for action in [Action.review] + actions + [Action.review] { model.act(lead, action) }
    model.expect_reports()
  })
}

type Actions = List<Action> where it.size <= 24

test "a product is classed or discontinued in each of its regions that has a store, and nowhere else" (
  actions: Actions,
) {
  set_time_limit(120s)
  compare_with_model(actions)
}

test "an override outlasts its region's closing, but no other can be approved meanwhile" {
  compare_with_model([
    :ask(:east, each(Chosen.all), each(Lasting.all)),
    :approve(0),
    :ask(:east, :b_steady, :until_ended),
    :move(:york, :west),
    :review,
    :approve(0),
    :move(:york, :east),
    :review,
    :approve(0),
  ])
}

test "a region keeps its products while it has any store, and forgets them once it has none" {
  compare_with_model([
    :move(:leeds, :east),
    :review,
    :review,
    :move(:hull, :east),
    :review,
    :move(:hull, :north),
    :review,
    :move(:leeds, :north),
  ])
}

test "an override outlasts its product's time as discontinued, but doesn't keep it classed" {
  compare_with_model([
    :ask(:north, :b_steady, :until_ended),
    :approve(0),
    :ask(:north, :a_steady, :until_ended),
    :move(:leeds, :west),
    :review,
    :move(:york, :west),
    :review,
    :approve(0),
    each(Action.review, :end(1)),
    :move(:leeds, :north),
  ])
}

test "an override ends by itself in its own region, whether tea is dropped there or returns" {
  class = each(Chosen.all)
  compare_with_model([
    :ask(:north, class, :until_qualified),
    :ask(:east, class, :until_qualified),
    :move(:leeds, :west),
    each(Action.review, :approve(1)),
    :approve(0),
    :approve(1),
    :review,
    :move(:leeds, :north),
    :review,
  ])
}
