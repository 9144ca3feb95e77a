import keys
import tasks
import server/scenarios
import ./scene { post, with_depot }

with scenarios
with Keys, keys.KeyChecks = scene.test_keys()

test "a request is recorded for a product that the depot sells, even if it's out" {
  with_depot(crew => {
    id = post(crew.picker, "/requests", `{"order_ref":"A1","sku":"plain","units":2}`).int_at("id")
    _ = crew.request("greek", 1)
    shown = crew.buyer.get("/depots/north/requests/{id}")
    expect shown.int_at("units") == 2 and shown.int_at("first_units") == 2
    expect crew.buyer.get("/depots/north/requests").int_at("items.size") == 2

    of_order = crew.buyer.get("/depots/north/requests?order_ref=A1")
    expect of_order.int_at("items.size") == 1 and of_order.int_at("items.0.id") == id
    expect of_order.int_at("items.0.first_units") == 2

    expect post(crew.picker, "/requests", `{"order_ref":"A1","sku":"lemon","units":2}`).status()
      == 404
    expect post(crew.picker, "/requests", `{"order_ref":"A1","sku":"greek","units":0}`).status()
      == 400
  })
}

test "a line that's sent several times at once is recorded once" {
  with_depot(crew => {
    line = `{"order_ref":"A1","sku":"plain","units":2}`
    statuses = tasks.map_index(3, _ => post(crew.picker, "/requests", line).status())
    expect statuses.sorted() == [201, 409, 409]
    expect crew.buyer.get("/depots/north/requests").int_at("items.size") == 1
  })
}
