// Helpers for the tests that run the real server beside an empty database, on a simulated network
// and clock.
import json { Json }
import keys { FakeKeys }
import sql
import uuid
import server/db { Schema }
import server/scenarios { Reply, TestClient, as_user }
import server/test_db
import ./database
import ./main

const admin_token: Str = "the admin's token for tests"

// The test database accepts any client, so its password is empty.
pub fn test_keys() -> FakeKeys {
  FakeKeys.with_keys([("DATABASE_URL", "".bytes), ("ADMIN_TOKEN", admin_token.bytes)])
}

pub fn with_server(scene: fn()) { test_db.run(main.main, database.Migrations.steps, scene) }

fn with_token(name: Str, token: Str) -> TestClient {
  as_user(name).with_header("authorization", "Bearer {token}")
}

pub fn admin() -> TestClient { with_token("admin", admin_token) }

// Returns the account's id, and a client that's signed in to it.
pub fn add_account(name: Str) -> (Int, TestClient) {
  body = json.object().put("name", name).put("role", "member").finish()
  id = admin().post("/accounts", body).int_at("id")
  (id, with_token(name, admin().post("/accounts/{id}/token", "").text_at("token")))
}

pub fn add_depot(id: Str) -> Reply {
  admin().post("/depots", json.object().put("id", id).put("name", "The {id} depot").finish())
}

// Returns the id of a new account that has this job at the depot, and its client.
pub fn hire(depot: Str, name: Str, job: Str) -> (Int, TestClient) {
  (id, client) = add_account(name)
  body = json.object().put("job", job).finish()
  expect admin().put("/depots/{depot}/workers/{id}", body).status() == 204
  (id, client)
}

pub data Crew { picker: TestClient, buyer: TestClient }

pub fn put_product(
  buyer: TestClient,
  sku: Str,
  case_size: Int = 1,
  return_minutes: Int = 60,
  lead_days: Int? = none,
) -> Reply {
  var body = json.object()
    .put("name", "{sku} yogurt")
    .put("case_size", case_size)
    .put("return_minutes", return_minutes)
  if lead_days is some(days) { body = body.put("lead_days", days) }
  buyer.put("/depots/north/products/{sku}", body.finish())
}

const yogurts: List<Text> = ["cherry", "greek", "plain", "vanilla"]

// Opens the depot "north", which sells the yogurts and has none of them in stock.
fn open_north() -> Crew {
  _ = add_depot("north")
  crew = Crew { picker: hire("north", "pat", "picker").1, buyer: hire("north", "bea", "buyer").1 }
  for sku in yogurts { expect put_product(crew.buyer, sku).status() == 204 }

  crew
}

pub fn with_depot(scene: fn(Crew)) { with_server(() => scene(open_north())) }

// The server's date under `with_stopped_clock`.
pub port Date {
  now() -> Moment
  advance(by: Duration)
}

pub shared type StoppedDate { now: Moment }

// The scene's own first day, at a time that isn't a whole second, so that rounding would show.
pub fn StoppedDate.new() -> StoppedDate {
  StoppedDate { now: Moment.from_seconds(1_803_891_600) + 123_456us }
}

pub StoppedDate is Date {
  fn now(self) -> Moment { @now }
  fn advance(edit self, by: Duration) { @now += by }
}

type StoppedClock {}

StoppedClock is Clock {
  fn now(self) -> Moment { Date.now() }
  forward monotonic, monotonic_micros
}

// Like `with_depot`, but the server's date only moves by `Date.advance`. A call usually takes about
// 100 ms of the scene's time, so this is the only way to stand exactly on a deadline.
pub fn with_stopped_clock(scene: fn(Crew)) {
  test_db.run(
    () => with Clock = StoppedClock {} { main.main() },
    database.Migrations.steps,
    () => scene(open_north()),
  )
}

// Posts to a path in the depot "north", under a new idempotency key unless it's given one.
pub fn post(client: TestClient, path: Str, body: Str, key: Text? = none) -> Reply {
  client.with_header("idempotency-key", key else "{uuid.v4(Random.bytes(16))}")
    .post("/depots/north{path}", body)
}

pub fn Crew.deliver(self, sku: Str, units: Int) {
  expect post(@picker, "/products/{sku}/deliveries", "\{\"units\":{units}}").status() == 201
}

pub fn Crew.count(self, sku: Str, units: Int) {
  expect post(@picker, "/products/{sku}/counts", "\{\"units\":{units}}").status() == 201
}

pub fn Crew.available(self, sku: Str) -> Int {
  @picker.get("/depots/north/products/{sku}").int_at("available")
}

pub fn is_conflict(reply: Reply, code: Str) -> Bool {
  reply.status() == 409 and reply.text_at("code") == code
}

// Goes around the server, and returns the one value of each row that a query finds.
pub fn query_texts(query: Sql) -> List<Text> { test_db.rows(query).filter_map(row => row[0]) }

// Returns each shortfall that's been recorded, as "units sku < root".
pub fn shortfalls() -> List<Text> {
  query_texts("select units || ' ' || sku || ' < ' || root from shortfall order by id")
}

// Whether the database turns down a statement that goes around the server, and names this rule.
pub fn breaks(rule: Str, statement: sql.Statement) -> Bool {
  with db.Pool = db.new_pool(), db.Db = test_db.of_scene() {
    _ = db.transaction(tx => tx.execute(statement)) catch e {
      return (e.cause is :constraint(name) | :foreign_key(name) and name == rule)
        or "{e}".contains(rule)
    }

    false
  }
}

// Records a request in an order of its own, and returns its id.
pub fn Crew.request(self, sku: Str, units: Int) -> Int {
  body = json.object()
    .put("order_ref", "{uuid.v4(Random.bytes(16))}")
    .put("sku", sku)
    .put("units", units)
  post(@picker, "/requests", body.finish()).int_at("id")
}

pub fn Crew.try_correct(self, request: Int, units: Int) -> Reply {
  @picker.put("/depots/north/requests/{request}/units", json.object().put("units", units).finish())
}

pub fn Crew.correct(self, request: Int, units: Int) {
  expect @try_correct(request, units).int_at("units") == units
}

// The field "items" of a body.
fn items_field(items: [(Str, Int)]) -> Text {
  listed = items.map(((sku, units)) => json.object().put("sku", sku).put("units", units).finish())
  "\"items\":[{listed.join(",")}]"
}

pub fn Crew.try_pick(self, request: Int, items: [(Str, Int)], key: Text? = none) -> Reply {
  post(@picker, "/requests/{request}/picks", "\{{items_field(items)}}", key)
}

// Returns the id of the new pick.
pub fn Crew.pick(self, request: Int, sku: Str, units: Int) -> Int {
  @try_pick(request, [(sku, units)]).int_at("picks.0.id")
}

// Requests `units` of a product, for which the picker finds nothing. Returns the request's id.
pub fn Crew.go_without(self, sku: Str, units: Int) -> Int {
  request = @request(sku, units)
  expect @try_pick(request, []).status() == 201
  request
}

// Requests `units` of one product, and picks that many of another.
pub fn Crew.substitute(self, wanted: Str, picked: Str, units: Int) {
  _ = @pick(@request(wanted, units), picked, units)
}

// Delivers `units` of Greek, and gives them all in place of plain. Returns the ids of the request
// and the pick.
pub fn Crew.empty_greek_for_plain(self, units: Int) -> (Int, Int) {
  @deliver("greek", units)
  request = @request("plain", units)
  (request, @pick(request, "greek", units))
}

pub fn Crew.answer(self, pick: Int, kept: Int) -> Reply {
  @picker.put("/depots/north/picks/{pick}/answer", json.object().put("kept", kept).finish())
}

// Requests `units` of a product, which the customer gets and refuses. Returns the request's id.
pub fn Crew.refuse_original(self, sku: Str, units: Int) -> Int {
  request = @request(sku, units)
  expect @answer(@pick(request, sku, units), kept: 0).status() == 204
  request
}

pub fn Crew.bring_back(self, pick: Int, units: Int, unopened: Bool) -> Reply {
  post(
    @picker,
    "/picks/{pick}/returns",
    json.object().put("units", units).put("unopened", unopened).finish(),
  )
}

pub fn Crew.try_place(self, ref: Str, items: [(Str, Int)]) -> Reply {
  @buyer.post("/depots/north/supplier-orders", "\{\"ref\":\"{ref}\",{items_field(items)}}")
}

pub fn Crew.place(self, ref: Str, items: [(Str, Int)]) {
  expect @try_place(ref, items).status() == 201
}

pub fn Crew.receive(self, ref: Str, items: [(Str, Int)], key: Text? = none) -> Reply {
  post(@picker, "/supplier-orders/{ref}/receipts", "\{{items_field(items)}}", key)
}

// Closes one item of a supplier order, or all of them.
pub fn Crew.close(self, ref: Str, sku: Str? = none) -> Reply {
  body = if sku is some(one) {
    json.object().put("sku", one).finish()
  } else {
    json.object().finish()
  }

  @buyer.post("/depots/north/supplier-orders/{ref}/close", body)
}

// Returns some figures from each product's line of the corrected order.
fn Crew.read_order(self, fields: [Str], query: Str = "") -> Map<Text, List<Int>> {
  order = @buyer.get("/depots/north/corrected-order{query}")
  Map.of_pairs(List.filled_by(order.int_at("items.size"), at => {
    (order.text_at("items.{at}.sku"), fields.map(field => order.int_at("items.{at}.{field}")))
  }))
}

// Several figures of the corrected order, for one product.
pub fn Crew.line(self, sku: Str, fields: [Str]) -> List<Int> { @read_order(fields)[sku] }

// One figure of the corrected order, for cherry, greek, plain and vanilla.
pub fn Crew.column(self, field: Str, query: Str = "") -> List<Int> {
  lines = @read_order([field], query)
  expect yogurts.first_items(lines.size) == lines.keys()
  lines.map((_, figures) => figures[0])
}

pub data Link { sku: Text, in_place_of: Text, units_taken: Int, units_short: Int }

pub data Shortage is Json {
  sku: Text,
  units_short: Int,
  knock_on_units: Int,
  on_order: Int,
  overdue: Int,
  emptied: List<Link>,
}

pub fn Crew.read_shortages(self, query: Str = "") -> List<Shortage> {
  json.decode<List<Shortage>>(@buyer.get("/depots/north/shortages{query}").json_at("items"))
}

// The list of shortages as the tests write it. Each has a line such as "plain: 6 short, 4
// knock-on", and then one for each link. "greek for plain 6/4" has `units_taken` 6 and
// `units_short` 4.
pub fn Crew.shortages(self, query: Str = "") -> List<Text> {
  var lines = List<Text>()
  for each in @read_shortages(query) {
    var heading = "{each.sku}: {each.units_short} short, {each.knock_on_units} knock-on"
    if each.on_order != 0 { heading += ", {each.on_order} on order" }
    if each.overdue != 0 { heading += ", {each.overdue} overdue" }
    lines.push(heading)

    for link in each.emptied {
      lines.push("{link.sku} for {link.in_place_of} {link.units_taken}/{link.units_short}")
    }
  }

  lines
}
