import json
import keys
import tasks
import server/scenarios { Reply }
import ./scene { Crew, Date, StoppedDate, breaks, with_depot, with_stopped_clock }

with scenarios
with Keys, keys.KeyChecks = scene.test_keys()

fn show(crew: Crew, ref: Str) -> Reply { crew.picker.get("/depots/north/supplier-orders/{ref}") }

fn is_conflict(reply: Reply, code: Str) -> Bool {
  reply.status() == 409 and reply.text_at("code") == code
}

// Returns an order's items, each as its product and how many are ordered, received, closed and
// outstanding.
fn tally(order: Reply) -> List<Text> {
  List.filled_by(order.int_at("items.size"), at => {
    ["sku", "units", "received", "closed", "outstanding"]
      .map(field => order.text_at("items.{at}.{field}"))
      .join(" ")
  })
}

fn moment_at(reply: Reply, path: Str) -> Moment { json.decode<Moment>(reply.json_at(path)) }

test "an order shows its items by sku, each due after its own lead time" with Date = StoppedDate() {
  with_stopped_clock(crew => {
    _ = scene.put_product(crew.buyer, "plain", case_size: 6, lead_days: 2)
    placed = crew.try_place("S1", [("plain", 18), ("greek", 1)])
    expect placed.status() == 201 and placed.text_at("ref") == "S1"
    expect placed.json_at("is_open") == "true"
    expect tally(placed) == ["greek 1 0 0 1", "plain 18 0 0 18"]
    expect moment_at(placed, "placed_at") == Date.now()
    expect moment_at(placed, "items.0.due_at") == Date.now()
    expect moment_at(placed, "items.1.due_at") == Date.now() + 48h

    Date.advance(1h)
    _ = scene.put_product(crew.buyer, "plain", case_size: 4, lead_days: 9)
    expect show(crew, "S1").body == placed.body
    expect show(crew, "S2").status() == 404
  })
}

test "an order needs whole cases of known products, a new ref and a buyer" {
  with_depot(crew => {
    _ = scene.put_product(crew.buyer, "plain", case_size: 6)
    expect is_conflict(crew.try_place("S1", [("plain", 7)]), "not_whole_cases")
    expect is_conflict(crew.try_place("S1", [("greek", 1), ("plain", 7)]), "not_whole_cases")
    expect crew.try_place("S1", [("plain", 6), ("lemon", 1)]).status() == 404
    expect crew.try_place("S1", [("plain", 7), ("lemon", 1)]).status() == 404
    expect crew.try_place("S1", []).status() == 400
    expect crew.try_place("S1", [("plain", 6), ("plain", 6)]).status() == 400
    expect crew.try_place("S1", [("plain", 0)]).status() == 400
    expect crew.try_place("S/1", [("plain", 6)]).status() == 400
    expect show(crew, "S1").status() == 404

    crew.place("S1", [("plain", 12)])
    for units in [12, 7] {
      expect is_conflict(crew.try_place("S1", [("plain", units)]), "already_placed")
    }

    expect tally(show(crew, "S1")) == ["plain 12 0 0 12"]
    body = `{"ref":"S2","items":[{"sku":"plain","units":6}]}`
    expect scene.post(crew.picker, "/supplier-orders", body).status() == 403
  })
}

test "each depot has its own refs" {
  with_depot(crew => {
    crew.place("S1", [("plain", 12)])
    _ = scene.add_depot("south")
    (_, sam) = scene.hire("south", "sam", "buyer")
    _ = sam.put("/depots/south/products/plain", `{"name":"Plain","case_size":1,"return_minutes":9}`)
    for depot in ["north", "south"] {
      expect sam.get("/depots/{depot}/supplier-orders/S1").status() == 404
    }

    body = `{"ref":"S1","items":[{"sku":"plain","units":5}]}`
    expect tally(sam.post("/depots/south/supplier-orders", body)) == ["plain 5 0 0 5"]
    expect tally(show(crew, "S1")) == ["plain 12 0 0 12"]
  })
}

test "of buyers who race for a ref, one gets it" {
  with_depot(crew => {
    replies = tasks.map_index(6, i => crew.try_place("S{i % 2}", [("plain", i + 1)]))
    expect replies.count(reply => is_conflict(reply, "already_placed")) == 4
    for placed in replies.filter(reply => reply.status() == 201) {
      expect show(crew, placed.text_at("ref")).body == placed.body
    }
  })
}

test "the database keeps what was ordered, and accounts for each unit" {
  with_depot(crew => {
    crew.place("S1", [("plain", 6)])
    expect breaks("each_unit_is_counted_once", "update supplier_item set closed = 1")
    expect breaks("each_unit_is_counted_once", "update supplier_item set outstanding = 5")
    expect breaks("supplier_item_is_fixed", "update supplier_item set units = 7, outstanding = 7")
    expect breaks("supplier_item_is_fixed", "update supplier_item set sku = 'greek'")
    expect breaks("supplier_item_is_fixed", "update supplier_item set due_at = due_at + '1 day'")
    expect breaks("supplier_item_is_kept", "delete from supplier_item")
  })
}
