import json
import keys
import tasks
import server/scenarios { Reply }
import ./scene { Crew, Date, StoppedDate, is_conflict, with_depot, with_stopped_clock }

with scenarios
with Keys, keys.KeyChecks = scene.test_keys()

fn show(crew: Crew, ref: Str) -> Reply { crew.picker.get("/depots/north/supplier-orders/{ref}") }

// Returns an order's items, each as its product and how many are ordered, received, closed and
// outstanding.
fn tally(order: Reply) -> List<Text> {
  List.filled_by(order.int_at("items.size"), at => {
    ["sku", "units", "received", "closed", "outstanding"]
      .map(field => order.text_at("items.{at}.{field}"))
      .join(" ")
  })
}

fn moment_at(reply: Reply, path: Str) -> Moment { json.decode<Moment>(reply.json_at(path)) }

test "an order shows its items by sku, each due after its own lead time" with Date = StoppedDate() {
  with_stopped_clock(crew => {
    _ = scene.put_product(crew.buyer, "plain", case_size: 6, lead_days: 2)
    placed = crew.try_place("S1", [("plain", 18), ("greek", 1)])
    expect placed.status() == 201 and placed.text_at("ref") == "S1"
    expect placed.json_at("is_open") == "true"
    expect tally(placed) == ["greek 1 0 0 1", "plain 18 0 0 18"]
    expect moment_at(placed, "placed_at") == Date.now()
    expect moment_at(placed, "items.0.due_at") == Date.now()
    expect moment_at(placed, "items.1.due_at") == Date.now() + 48h

    Date.advance(1h)
    _ = scene.put_product(crew.buyer, "plain", case_size: 4, lead_days: 9)
    expect show(crew, "S1").body == placed.body
    expect show(crew, "S2").status() == 404
  })
}

test "an order needs whole cases of known products, a new ref and a buyer" {
  with_depot(crew => {
    _ = scene.put_product(crew.buyer, "plain", case_size: 6)
    expect is_conflict(crew.try_place("S1", [("plain", 7)]), "not_whole_cases")
    expect is_conflict(crew.try_place("S1", [("greek", 1), ("plain", 7)]), "not_whole_cases")
    expect crew.try_place("S1", [("plain", 6), ("lemon", 1)]).status() == 404
    expect crew.try_place("S1", [("plain", 7), ("lemon", 1)]).status() == 404
    expect crew.try_place("S1", []).status() == 400
    expect crew.try_place("S1", [("plain", 6), ("plain", 6)]).status() == 400
    expect crew.try_place("S1", [("plain", 0)]).status() == 400
    expect crew.try_place("S/1", [("plain", 6)]).status() == 400
    expect show(crew, "S1").status() == 404

    crew.place("S1", [("plain", 12)])
    for units in [12, 7] {
      expect is_conflict(crew.try_place("S1", [("plain", units)]), "already_placed")
    }

    expect tally(show(crew, "S1")) == ["plain 12 0 0 12"]
    body = `{"ref":"S2","items":[{"sku":"plain","units":6}]}`
    expect scene.post(crew.picker, "/supplier-orders", body).status() == 403
  })
}

test "each depot has its own refs" {
  with_depot(crew => {
    crew.place("S1", [("plain", 12)])
    _ = scene.add_depot("south")
    (_, sam) = scene.hire("south", "sam", "buyer")
    _ = sam.put("/depots/south/products/plain", `{"name":"Plain","case_size":1,"return_minutes":9}`)
    for depot in ["north", "south"] {
      expect sam.get("/depots/{depot}/supplier-orders/S1").status() == 404
    }

    body = `{"ref":"S1","items":[{"sku":"plain","units":5}]}`
    expect tally(sam.post("/depots/south/supplier-orders", body)) == ["plain 5 0 0 5"]
    expect tally(show(crew, "S1")) == ["plain 12 0 0 12"]
  })
}

test "of buyers who race for a ref, one gets it" {
  with_depot(crew => {
    replies = tasks.map_index(6, i => crew.try_place("S{i % 2}", [("plain", i + 1)]))
    expect replies.count(reply => is_conflict(reply, "already_placed")) == 4
    for placed in replies.filter(reply => reply.status() == 201) {
      expect show(crew, placed.text_at("ref")).body == placed.body
    }
  })
}

// ## Receipts

fn ledger(crew: Crew, sku: Str) -> Reply {
  crew.picker.get("/depots/north/products/{sku}/movements")
}

test "goods come in several receipts and in broken cases, each written in the ledger" {
  with_depot(crew => {
    _ = scene.put_product(crew.buyer, "plain", case_size: 6)
    crew.place("S1", [("plain", 12), ("greek", 1)])
    first = crew.receive("S1", [("plain", 5)], key: "k")
    expect first.status() == 201 and tally(first) == ["greek 1 0 0 1", "plain 12 5 0 7"]

    crew.deliver("plain", 1)
    last = crew.receive("S1", [("plain", 7), ("greek", 1)])
    expect tally(last) == ["greek 1 1 0 0", "plain 12 12 0 0"]
      and last.json_at("is_open") == "false"
    expect crew.receive("S1", [("plain", 5)], key: "k").body == first.body
    expect crew.available("plain") == 13 and crew.available("greek") == 1

    entries = ledger(crew, "plain")
    expect entries.int_at("items.size") == 3
    expect entries.text_at("items.0.reason") == "delivery" and entries.int_at("items.0.change") == 7
    expect entries.text_at("items.0.supplier_order") == "S1"
    expect not entries.json_at("items.1").contains("supplier_order")
  })
}

test "a refused receipt changes nothing, not even its valid items" {
  with_depot(crew => {
    crew.place("S1", [("plain", 6), ("greek", 4)])
    expect is_conflict(crew.receive("S1", [("plain", 6), ("greek", 5)]), "more_than_outstanding")
    expect crew.receive("S1", [("plain", 6), ("vanilla", 1)]).status() == 404
    expect crew.receive("S1", [("plain", 7), ("lemon", 1)]).status() == 404
    expect crew.receive("S2", [("plain", 6)]).status() == 404
    expect crew.receive("S1", []).status() == 400
    expect crew.receive("S1", [("plain", 1), ("plain", 1)]).status() == 400
    body = `{"items":[{"sku":"plain","units":1}]}`
    expect crew.picker.post("/depots/north/supplier-orders/S1/receipts", body).status() == 400

    expect tally(show(crew, "S1")) == ["greek 4 0 0 4", "plain 6 0 0 6"]
    expect crew.available("plain") == 0 and ledger(crew, "plain").int_at("items.size") == 0
  })
}

test "of receipts that race, only those for outstanding units are taken" {
  with_depot(crew => {
    crew.place("S1", [("plain", 10)])
    replies = tasks.map_index(20, _ => crew.receive("S1", [("plain", 1)]))
    expect replies.count(reply => reply.status() == 201) == 10
    expect replies.count(reply => is_conflict(reply, "more_than_outstanding")) == 10
    expect crew.available("plain") == 10 and tally(show(crew, "S1")) == ["plain 10 10 0 0"]
    expect crew.line("plain", ["available", "on_order"]) == [10, 0]
  })
}

test "whatever fails, a receipt that's sent again is recorded once, and in full" {
  set_time_limit(5m)
  with_depot(crew => {
    crew.place("S1", [("plain", 6), ("greek", 4)])
    _ = simulate(() => crew.receive("S1", [("plain", 2), ("greek", 1)], key: "k"))

    expect crew.receive("S1", [("plain", 2), ("greek", 1)], key: "k").status() == 201
    expect tally(show(crew, "S1")) == ["greek 4 1 0 3", "plain 6 2 0 4"]
    expect crew.available("plain") == 2 and crew.available("greek") == 1
  })
}

// ## Closing

test "a buyer closes one item or all of them, and a repeat changes nothing" {
  with_depot(crew => {
    for ref in ["S1", "S2"] { crew.place(ref, [("plain", 6), ("greek", 4), ("cherry", 1)]) }
    _ = crew.receive("S1", [("plain", 2), ("greek", 1)])

    one = crew.close("S1", "greek")
    expect one.status() == 200 and one.json_at("is_open") == "true"
    expect tally(one) == ["cherry 1 0 0 1", "greek 4 1 3 0", "plain 6 2 0 4"]
    expect crew.close("S1", "greek").body == one.body
    expect is_conflict(crew.receive("S1", [("greek", 1)]), "more_than_outstanding")

    whole = crew.close("S1")
    expect whole.status() == 200 and whole.json_at("is_open") == "false"
    expect tally(whole) == ["cherry 1 0 1 0", "greek 4 1 3 0", "plain 6 2 4 0"]
    expect crew.close("S1").body == whole.body and show(crew, "S1").body == whole.body

    expect is_conflict(crew.try_place("S1", [("plain", 1)]), "already_placed")
    expect tally(show(crew, "S2")) == ["cherry 1 0 0 1", "greek 4 0 0 4", "plain 6 0 0 6"]
  })
}

test "closing needs a buyer, and a product on the order or plainly none" {
  with_depot(crew => {
    crew.place("S1", [("plain", 6)])
    path = "/depots/north/supplier-orders/S1/close"
    expect crew.picker.post(path, `{}`).status() == 403
    expect crew.close("S1", "greek").status() == 404 and crew.close("S2").status() == 404
    for body in ["", `{"sku":null}`, `{"sku":""}`, `{"skus":["plain"]}`] {
      expect crew.buyer.post(path, body).status() == 400
    }

    expect tally(show(crew, "S1")) == ["plain 6 0 0 6"]
  })
}

test "when a close races with receipts, each unit is received or closed" {
  closer = each(0, 3, 6)
  with_depot(crew => {
    crew.place("S1", [("plain", 10)])
    replies = tasks.map_index(7, i => {
      if i == closer { crew.close("S1") } else { crew.receive("S1", [("plain", 1)]) }
    })

    received = replies.count(reply => reply.status() == 201)
    expect replies.count(reply => is_conflict(reply, "more_than_outstanding")) == 6 - received
    expect tally(replies[closer]) == ["plain 10 {received} {10 - received} 0"]
    expect show(crew, "S1").body == replies[closer].body and crew.available("plain") == received
  })
}

// ## The list

fn list(crew: Crew, query: Str = "") -> Reply {
  crew.picker.get("/depots/north/supplier-orders{query}")
}

fn refs(page: Reply) -> List<Text> {
  List.filled_by(page.int_at("items.size"), at => page.text_at("items.{at}.ref"))
}

test "orders are listed newest first and in pages, even if they share an instant"
    with Date = StoppedDate() {
  with_stopped_clock(crew => {
    expect refs(list(crew)).is_empty()
    for ref in ["B", "D", "A", "C"] { crew.place(ref, [("plain", 2), ("greek", 1)]) }
    _ = crew.close("D")
    _ = crew.close("B", "plain")
    _ = crew.receive("C", [("plain", 2), ("greek", 1)])

    first = list(crew, "?limit=3")
    expect refs(first) == ["C", "A", "D"]
    for at, ref in refs(first) { expect first.json_at("items.{at}") == show(crew, ref).body }
    expect refs(list(crew, "?after={first.text_at("next")}")) == ["B"]
    expect refs(list(crew, "?open=false")) == ["C", "A", "D", "B"]

    open = list(crew, "?open=true&limit=1")
    expect refs(open) == ["A"]
    expect refs(list(crew, "?open=true&after={open.text_at("next")}")) == ["B"]
  })
}

// ## What's on order

test "placed advice isn't given again, until what didn't come is closed" {
  with_depot(crew => {
    _ = scene.put_product(crew.buyer, "plain", case_size: 6, lead_days: 2)
    crew.deliver("greek", 20)
    crew.substitute("plain", "greek", 14)
    expect crew.line("plain", ["lead_days", "order"]) == [2, 18]
    expect crew.line("greek", ["order", "uncorrected_order"]) == [0, 8]

    placed = crew.try_place("S1", [("plain", 18)])
    expect moment_at(placed, "items.0.due_at") == moment_at(placed, "placed_at") + 48h
    expect crew.line("plain", ["available", "on_order", "overdue", "order"]) == [0, 18, 0, 0]

    for _ in 0..2 {
      expect crew.receive("S1", [("plain", 10)], key: "k").status() == 201
    }

    expect crew.line("plain", ["available", "on_order", "order"]) == [10, 8, 0]
    entries = ledger(crew, "plain")
    expect entries.int_at("items.size") == 1 and entries.text_at("items.0.supplier_order") == "S1"
    expect entries.text_at("items.0.reason") == "delivery"
      and entries.int_at("items.0.change") == 10
    expect is_conflict(crew.receive("S1", [("plain", 9)]), "more_than_outstanding")

    closed = crew.close("S1")
    expect tally(closed) == ["plain 18 10 8 0"] and closed.json_at("is_open") == "false"
    expect crew.line("plain", ["order"]) == [12]
    expect crew.close("S1").body == closed.body
    expect is_conflict(crew.receive("S1", [("plain", 1)]), "more_than_outstanding")
  })
}

test "an ordinary delivery never counts against a supplier order" {
  with_depot(crew => {
    crew.place("S1", [("plain", 6), ("greek", 4)])
    crew.place("S2", [("vanilla", 1)])
    _ = crew.close("S1", "greek")
    crew.deliver("plain", 6)
    expect show(crew, "S1").json_at("is_open") == "true"
    expect crew.line("plain", ["available", "on_order"]) == [6, 6]
    expect crew.line("greek", ["on_order"]) == [0]

    _ = crew.receive("S1", [("plain", 6)])
    expect crew.available("plain") == 12
    expect refs(list(crew)) == ["S2", "S1"] and refs(list(crew, "?open=true")) == ["S2"]
  })
}

test "a new lead time only applies to later orders" {
  with_depot(crew => {
    _ = scene.put_product(crew.buyer, "plain", case_size: 6, lead_days: 3)
    due_at = moment_at(crew.try_place("S1", [("plain", 6)]), "items.0.due_at")
    _ = scene.put_product(crew.buyer, "plain", case_size: 4, lead_days: 0)
    crew.place("S2", [("plain", 4)])

    expect moment_at(show(crew, "S1"), "items.0.due_at") == due_at
    expect crew.line("plain", ["on_order", "overdue"]) == [10, 4]
  })
}
