import json
import keys
import tasks
import server/scenarios { day, move_clock }
import ./scene { Crew, breaks, is_conflict, post, with_depot }

with scenarios
with Keys, keys.KeyChecks = scene.test_keys()

const figures: List<Str> = ["available", "demand", "waiting", "order"]

fn shown(crew: Crew, id: Int) -> Request {
  json.decode<Request>(crew.buyer.get("/depots/north/requests/{id}").body)
}

test "a request counts at its latest quantity, in the order and in what a round may pick" {
  with_depot(crew => {
    crew.deliver("plain", 5)
    id = crew.request("plain", 100)
    expect crew.line("plain", ["order"]) == [195]

    expected = Request { ..shown(crew, id), units: 1, first_units: 100 }
    for _ in 0..2 {
      reply = crew.try_correct(id, 1)
      expect reply.status() == 200 and json.decode<Request>(reply.body) == expected
      expect shown(crew, id) == expected and crew.line("plain", figures) == [5, 1, 1, 0]
    }

    expect is_conflict(crew.try_pick(id, [("plain", 2)]), "more_than_wanted")
    expect crew.try_correct(id, 3).int_at("first_units") == 100
    _ = crew.pick(id, "plain", 3)
    expect crew.line("plain", figures) == [2, 3, 0, 1]
  })
}

test "a request that's raised after its round can be picked again, and isn't waiting" {
  with_depot(crew => {
    crew.deliver("plain", 10)
    id = crew.request("plain", 2)
    _ = crew.pick(id, "plain", 2)
    for units in [50, 5] { crew.correct(id, units) }
    expect crew.line("plain", ["available", "demand", "waiting"]) == [8, 5, 0]

    _ = crew.pick(id, "plain", 3)
    expect crew.available("plain") == 5
    expect is_conflict(crew.try_pick(id, [("plain", 1)]), "more_than_wanted")
  })
}

test "a corrected request stays in its own report periods" {
  with_depot(crew => {
    id = crew.request("plain", 3)
    move_clock(day * 8)
    crew.correct(id, 9)
    expect crew.line("plain", ["demand", "waiting"]) == [0, 0]

    longer = crew.buyer.get("/depots/north/corrected-order?days=9")
    expect longer.text_at("items.2.sku") == "plain"
    expect longer.int_at("items.2.demand") == 9 and longer.int_at("items.2.waiting") == 9
  })
}

test "a correction that's malformed or isn't the depot's changes nothing" {
  with_depot(crew => {
    id = crew.request("plain", 3)
    before = shown(crew, id)
    expect before.units == 3 and before.first_units == 3

    path = "/depots/north/requests/{id}/units"
    for body in [`{"units":-1}`, `{"units":1.5}`, `{"units":1000001}`, `{"units":null}`, `{}`] {
      expect crew.picker.put(path, body).status() == 400
    }

    _ = scene.add_depot("south")
    (_, outsider) = scene.hire("south", "sam", "buyer")
    expect crew.try_correct(id + 1, 1).status() == 404
    expect outsider.put(path, `{"units":1}`).status() == 404
    expect outsider.put("/depots/south/requests/{id}/units", `{"units":1}`).status() == 404
    expect shown(crew, id) == before

    expect crew.try_correct(id, 1_000_000).status() == 200
    expect crew.buyer.put(path, `{"units":4}`).int_at("units") == 4
  })
}

test "a request can't be lowered below what the customer holds, until they refuse the rest" {
  with_depot(crew => {
    for sku in ["plain", "greek"] { crew.deliver(sku, 5) }
    id = crew.request("plain", 9)
    greek = crew.try_pick(id, [("plain", 2), ("greek", 3)]).int_at("picks.1.id")

    expect is_conflict(crew.try_correct(id, 4), "less_than_held")
    expect shown(crew, id).units == 9
    expect breaks("customer_holds_no_extra", "update request set units = 4")
    crew.correct(id, 5)

    expect crew.answer(greek, kept: 1).status() == 204
    expect crew.try_correct(id, 2).status() == 409
    crew.correct(id, 3)
    expect crew.line("plain", ["available", "demand"]) == [3, 3] and crew.available("greek") == 2
  })
}

test "a line for the wrong product is corrected to 0, and stays on its order" {
  with_depot(crew => {
    crew.deliver("greek", 4)
    mistake = `{"order_ref":"A1","sku":"greek","units":4}`
    crew.correct(post(crew.picker, "/requests", mistake).int_at("id"), 0)
    plain = post(crew.picker, "/requests", `{"order_ref":"A1","sku":"plain","units":4}`)
    _ = crew.pick(plain.int_at("id"), "greek", 4)
    expect crew.line("greek", ["demand", "order"]) == [0, 0]
    expect crew.line("plain", ["demand", "order"]) == [4, 4]

    listed = crew.picker.get("/depots/north/requests?order_ref=A1").json_at("items")
    expect json.decode<List<Request>>(listed)
        .map(each => "{each.units}/{each.first_units} {each.sku}")
      == ["4/4 plain", "0/4 greek"]
    expect is_conflict(post(crew.picker, "/requests", mistake), "already_requested")
  })
}

test "a request that's corrected to 0 counts for nothing, until it's corrected back" {
  with_depot(crew => {
    id = crew.request("plain", 6)
    crew.correct(id, 0)
    expect crew.line("plain", figures) == [0, 0, 0, 0]
    expect crew.try_correct(id, 2).int_at("first_units") == 6
    expect crew.line("plain", figures) == [0, 2, 2, 4]
    expect breaks("request_units_check", "update request set units = -1")
  })
}

test "a request for 0 can only have an empty round, which ends its wait" {
  with_depot(crew => {
    crew.deliver("plain", 1)
    id = crew.request("plain", 6)
    crew.correct(id, 0)
    expect crew.try_pick(id, [("plain", 1)]).text_at("code") == "more_than_wanted"
    expect crew.try_pick(id, []).status() == 201
    crew.correct(id, 2)
    expect crew.line("plain", figures) == [1, 2, 0, 1]
  })
}

test "a wrong line that was picked goes to 0 once it's refused, and only its return moves stock" {
  with_depot(crew => {
    crew.deliver("greek", 4)
    id = crew.request("greek", 4)
    pick = crew.pick(id, "greek", 4)
    expect crew.try_correct(id, 0).text_at("code") == "less_than_held"

    _ = crew.answer(pick, kept: 0)
    crew.correct(id, 0)
    expect crew.line("greek", figures) == [0, 0, 0, 0]
    expect crew.bring_back(pick, 4, unopened: true).int_at("available") == 4
  })
}

test "when a round and a correction that rules it out come at once, just one goes through" {
  correction_at = each(0, 1)
  with_depot(crew => {
    crew.deliver("plain", 5)
    id = crew.request("plain", 5)
    statuses = tasks.map_index(2, i => {
      if i == correction_at {
        crew.try_correct(id, 1).status()
      } else {
        crew.try_pick(id, [("plain", 5)]).status()
      }
    })

    outcome = (statuses.sorted(), crew.line("plain", ["available", "demand"]))
    expect outcome == ([200, 409], [5, 1]) or outcome == ([201, 409], [0, 5])
  })
}

test "whatever fails, a correction that's sent again counts once" {
  set_time_limit(120s)
  with_depot(crew => {
    crew.deliver("plain", 5)
    id = crew.request("plain", 100)
    _ = simulate(() => crew.try_correct(id, 1))

    expect crew.try_correct(id, 1).int_at("first_units") == 100
    expect crew.line("plain", figures) == [5, 1, 1, 0]
  })
}
