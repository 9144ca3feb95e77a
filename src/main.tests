// Tests of the whole service: who may do what, and what's left after a failure.
import json
import keys
import server/access_test { Customer }
import server/scenarios { Reply, TestClient }
import server/test_db
import server/two_worlds
import ./scene { with_depot, with_server }

with scenarios
with Keys, keys.KeyChecks = scene.test_keys()

fn with_key(client: TestClient, key: Str) -> TestClient {
  client.with_header("idempotency-key", key)
}

// Opens a depot where two shortages have emptied another shelf, and a refused unit has come back.
fn set_up_depot(name: Str) -> Customer {
  _ = scene.add_depot(name)
  (_, buyer) = scene.hire(name, "{name} buyer", "buyer")
  (_, picker) = scene.hire(name, "{name} picker", "picker")
  (spare_id, spare) = scene.hire(name, "{name} spare", "buyer")
  (depot, greek) = ("/depots/{name}", "{name}-greek")

  details = json.object().put("name", name).put("case_size", 6).put("return_minutes", 60).finish()
  for kind in ["greek", "plain", "cherry"] {
    _ = buyer.put("{depot}/products/{name}-{kind}", details)
  }

  _ = with_key(picker, "delivery").post("{depot}/products/{greek}/deliveries", `{"units":20}`)

  var request = 0, pick = 0
  for kind in ["plain", "cherry"] {
    line = json.object().put("order_ref", name).put("sku", "{name}-{kind}").put("units", 30)
    request = picker.post("{depot}/requests", line.finish()).int_at("id")
    _ = picker.put("{depot}/requests/{request}/units", `{"units":25}`)
    for round in 0..2 {
      items = "\{\"items\":[\{\"sku\":\"{greek}\",\"units\":5}]}"
      reply = with_key(picker, "{kind}{round}").post("{depot}/requests/{request}/picks", items)
      pick = reply.int_at("picks.0.id")
    }
  }

  _ = picker.put("{depot}/picks/{pick}/answer", `{"kept":0}`)
  _ = with_key(picker, "return").post("{depot}/picks/{pick}/returns", `{"units":1,"unopened":true}`)
  _ = with_key(picker, "count").post("{depot}/products/{greek}/counts", `{"units":50}`)

  for ref in ["{name}-1", "{name}-2"] {
    order = "\{\"ref\":\"{ref}\",\"items\":[\{\"sku\":\"{greek}\",\"units\":60}]}"
    _ = buyer.post("{depot}/supplier-orders", order)
    _ = picker.get("{depot}/supplier-orders/{ref}")
    items = "\{\"items\":[\{\"sku\":\"{greek}\",\"units\":1}]}"
    _ = with_key(picker, ref).post("{depot}/supplier-orders/{ref}/receipts", items)
  }

  _ = buyer.post("{depot}/supplier-orders/{name}-1/close", json.object().put("sku", greek).finish())

  for list in [
    "products",
    "products/{greek}/movements",
    "requests",
    "requests/{request}/picks",
    "corrected-order",
    "shortages",
    "supplier-orders",
  ] {
    _ = buyer.get("{depot}/{list}?after={buyer.get("{depot}/{list}?limit=1").text_at("next")}")
  }

  Customer {
    people: [buyer, copy picker],
    staff: [scene.admin()],
    staff_only: ["/accounts/*", "POST /depots", "/depots/:depot/workers/*"],
    never_changes: [
      ([copy picker], "select * from product"),
      ([copy picker], "select * from membership"),
      ([copy picker], "select * from supplier_order"),
      ([copy picker], "select depot_id, ref, sku, units, closed, due_at from supplier_item"),
    ],
    refused: [
      (copy picker, "GET /depots/:depot/corrected-order"),
      (copy picker, "GET /depots/:depot/shortages"),
      (copy picker, "POST /depots/:depot/supplier-orders"),
      (copy picker, "POST /depots/:depot/supplier-orders/:ref/close"),
    ],
    leavers: [(spare, scene.admin().new_request("DELETE", "{depot}/workers/{spare_id}", ""))],
  }
}

// This finds each route by itself, including any that are added later.
test "each route keeps depots apart" {
  set_time_limit(5m)
  access_test.run(with_server, set_up_depot, read_rows: test_db.rows)
}

// Has Greek stand in for plain until it's gone, leaves a Greek customer short, and takes one of the
// refused units back. Every depot uses the same names. Returns the reply to the first round.
fn run_out_of_greek(buyer: TestClient, depot: Str, units: Int) -> Reply {
  path = "/depots/{depot}"
  _ = with_key(buyer, "delivery").post("{path}/products/greek/deliveries", "\{\"units\":{units}}")

  line = json.object().put("order_ref", "A1").put("sku", "plain").put("units", units).finish()
  plain = buyer.post("{path}/requests", line).int_at("id")
  items = "\{\"items\":[\{\"sku\":\"greek\",\"units\":{units}}]}"
  picked = with_key(buyer, "plain").post("{path}/requests/{plain}/picks", items)

  greek = buyer.post("{path}/requests", `{"order_ref":"A1","sku":"greek","units":1}`).int_at("id")
  _ = with_key(buyer, "greek").post("{path}/requests/{greek}/picks", `{"items":[]}`)

  pick = "{path}/picks/{picked.int_at("picks.0.id")}"
  _ = buyer.put("{pick}/answer", `{"kept":0}`)
  expect with_key(buyer, "return").post("{pick}/returns", `{"units":1,"unopened":true}`).status()
    == 201
  picked
}

fn open_with_yogurts(depot: Str) -> TestClient {
  _ = scene.add_depot(depot)
  (_, buyer) = scene.hire(depot, "{depot} buyer", "buyer")
  for sku in ["greek", "plain"] {
    details = `{"name":"Yogurt","case_size":1,"return_minutes":60}`
    _ = buyer.put("/depots/{depot}/products/{sku}", details)
  }

  buyer
}

test "a depot can't tell what another has done with the same products" {
  set_time_limit(5m)
  two_worlds.run(with_server, worlds => {
    (north, south) = (open_with_yogurts("north"), open_with_yogurts("south"))
    _ = worlds.secretly(owner: north, outsiders: [south], () => run_out_of_greek(north, "north", 5))
    _ = run_out_of_greek(south, "south", 3)

    // The search has to be shown a receipt that's accepted.
    items = `"items":[{"sku":"plain","units":2}]`
    _ = south.post("/depots/south/supplier-orders", "\{\"ref\":\"S1\",{items}}")
    _ = with_key(south, "S1").post("/depots/south/supplier-orders/S1/receipts", "\{{items}}")
  })
}

// The access test has nobody who works at both.
test "someone who works at two depots can't use one's ids or job at the other" {
  with_server(() => {
    picked = run_out_of_greek(open_with_yogurts("north"), "north", 5)
    (request, pick) = (picked.int_at("picks.0.request_id"), picked.int_at("picks.0.id"))
    _ = open_with_yogurts("south")
    (id, ann) = scene.hire("south", "ann", "buyer")
    _ = scene.admin().put("/depots/north/workers/{id}", `{"job":"picker"}`)

    expect ann.get("/depots/north/requests/{request}").status() == 200
    expect ann.get("/depots/north/shortages").status() == 403
    expect ann.get("/depots/south/requests/{request}").status() == 404
    expect ann.put("/depots/south/requests/{request}/units", `{"units":9}`).status() == 404
    expect ann.put("/depots/south/picks/{pick}/answer", `{"kept":0}`).status() == 404
    for (path, body) in [
      ("requests/{request}/picks", `{"items":[]}`),
      ("picks/{pick}/returns", `{"units":1,"unopened":true}`),
    ] {
      expect with_key(ann, path).post("/depots/south/{path}", body).status() == 404
    }
  })
}

test "whatever fails, a round that's sent again is recorded once, and in full" {
  set_time_limit(5m)
  with_depot(crew => {
    crew.deliver("greek", 2)
    request = crew.request("plain", 5)
    _ = simulate(() => crew.try_pick(request, [("greek", 2)], key: "k"))

    expect crew.try_pick(request, [("greek", 2)], key: "k").status() == 201
    expect crew.available("greek") == 0
    expect crew.buyer.get("/depots/north/requests/{request}/picks").int_at("items.size") == 1
    shortages = crew.buyer.get("/depots/north/shortages")
    expect shortages.int_at("items.0.units_short") == 5
    expect shortages.int_at("items.0.emptied.0.units_taken") == 2
  })
}
