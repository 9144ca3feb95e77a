import keys
import tasks
import server/scenarios
import ./scene { is_conflict, with_depot }

with scenarios
with Keys, keys.KeyChecks = scene.test_keys()

test "stock comes off the products that were picked" {
  with_depot(crew => {
    crew.deliver("plain", 1)
    crew.deliver("greek", 10)
    request = crew.request("plain", 4)
    expect crew.try_pick(request, [("plain", 1), ("greek", 3)]).int_at("picks.size") == 2
    expect crew.available("plain") == 0 and crew.available("greek") == 7

    picks = crew.buyer.get("/depots/north/requests/{request}/picks")
    expect picks.text_at("items.1.sku") == "greek" and picks.int_at("items.1.units") == 3
    ledger = crew.buyer.get("/depots/north/products/greek/movements")
    expect ledger.int_at("items.0.pick_id") == picks.int_at("items.1.id")
  })
}

test "a round that's refused changes nothing" {
  with_depot(crew => {
    crew.deliver("plain", 5)
    request = crew.request("plain", 4)
    expect crew.try_pick(request, [("plain", 5)]).contains("more_than_wanted")
    expect crew.try_pick(request, [("plain", 1), ("greek", 1)]).contains("not_enough_stock")
    expect crew.try_pick(request, [("plain", 1), ("lemon", 1)]).status() == 404
    expect crew.try_pick(request, [("plain", 1), ("plain", 1)]).status() == 400
    expect crew.try_pick(request + 1, [("plain", 1)]).status() == 404
    expect crew.available("plain") == 5
  })
}

test "an idempotency key remembers a round that was accepted, and not one that was refused" {
  with_depot(crew => {
    request = crew.request("plain", 2)
    expect is_conflict(crew.try_pick(request, [("plain", 2)], key: "K"), "not_enough_stock")

    crew.deliver("plain", 5)
    accepted = crew.try_pick(request, [("plain", 2)], key: "K")
    again = crew.try_pick(request, [("plain", 2)], key: "K")
    expect accepted.status() == 201 and again.status() == 201 and again.body == accepted.body
    expect is_conflict(crew.try_pick(request, [("plain", 1)], key: "K"), "key_reused")
    expect crew.available("plain") == 3
  })
}

test "when pickers reach for the last unit at once, one gets it" {
  with_depot(crew => {
    crew.deliver("greek", 1)
    requests = [crew.request("plain", 1), crew.request("greek", 1), crew.request("vanilla", 1)]
    statuses = tasks.map_index(3, i => crew.try_pick(requests[i], [("greek", 1)]).status())
    expect statuses.sorted() == [201, 409, 409] and crew.available("greek") == 0
  })
}

test "when pickers fill the same request at once, it's filled once" {
  with_depot(crew => {
    skus = ["greek", "vanilla"]
    for sku in skus { crew.deliver(sku, 2) }
    request = crew.request("plain", 2)
    statuses = tasks.map_index(2, i => crew.try_pick(request, [(skus[i], 2)]).status())
    expect statuses.sorted() == [201, 409]
    expect crew.available("greek") + crew.available("vanilla") == 2
  })
}
