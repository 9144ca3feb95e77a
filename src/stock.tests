import keys
import tasks
import server/scenarios
import ./scene { post, with_depot }

with scenarios
with Keys, keys.KeyChecks = scene.test_keys()

test "deliveries and counts are written in the ledger, newest first" {
  with_depot(crew => {
    crew.deliver("plain", 10)
    crew.count("plain", 7)
    expect crew.available("plain") == 7 and crew.available("greek") == 0

    ledger = crew.picker.get("/depots/north/products/plain/movements")
    expect ledger.int_at("items.size") == 2
    expect ledger.text_at("items.0.reason") == "count" and ledger.int_at("items.0.change") == -3
    expect ledger.text_at("items.1.reason") == "delivery" and ledger.int_at("items.1.balance") == 10
  })
}

test "a delivery needs a known product, some units and an idempotency key" {
  with_depot(crew => {
    expect post(crew.picker, "/products/lemon/deliveries", `{"units":1}`).status() == 404
    expect post(crew.picker, "/products/plain/deliveries", `{"units":0}`).status() == 400
    expect post(crew.picker, "/products/plain/counts", `{"units":-1}`).status() == 400
    expect crew.picker.post("/depots/north/products/plain/deliveries", `{"units":1}`).status()
      == 400
    expect crew.available("plain") == 0
  })
}

test "deliveries that arrive at once are all added" {
  with_depot(crew => {
    _ = tasks.map_index(5, i => crew.deliver("plain", i + 1))
    expect crew.available("plain") == 15
  })
}

test "a delivery is added once, even if a reply is lost" {
  with_depot(crew => {
    picker = crew.picker.with_header("idempotency-key", "k")
    path = "/depots/north/products/plain/deliveries"
    _ = simulate(only: [:lost_reply], () => picker.post(path, `{"units":4}`))
    expect picker.post(path, `{"units":4}`).int_at("available") == 4
    expect crew.available("plain") == 4
  })
}
