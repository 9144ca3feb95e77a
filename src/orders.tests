import keys
import server/scenarios { day, move_clock }
import ./scene { Date, StoppedDate, with_depot, with_stopped_clock }

with scenarios
with Keys, keys.KeyChecks = scene.test_keys()

test "the order buys the yogurt that was wanted, and not its substitute" {
  with_depot(crew => {
    _ = scene.put_product(crew.buyer, "plain", case_size: 6)
    crew.deliver("greek", 12)
    crew.substitute("plain", "greek", 10)
    _ = crew.pick(crew.request("greek", 2), "greek", 2)

    expect crew.column("demand") == [0, 2, 10, 0]
    expect crew.column("order") == [0, 2, 12, 0]
    expect crew.column("outflow") == [0, 12, 0, 0]
    expect crew.column("uncorrected_order") == [0, 12, 0, 0]
    expect crew.picker.get("/depots/north/corrected-order").status() == 403
  })
}

test "a unit counts once, whether it's refused, replaced or never picked" {
  with_depot(crew => {
    for sku in ["greek", "vanilla"] { crew.deliver(sku, 2) }
    request = crew.request("plain", 2)
    refused = crew.pick(request, "greek", 2)
    _ = crew.answer(refused, kept: 0)
    _ = crew.bring_back(refused, 1, unopened: true)
    _ = crew.pick(request, "vanilla", 2)
    _ = crew.request("cherry", 3)

    expect crew.column("demand") == [3, 0, 2, 0]
    expect crew.column("outflow") == [0, 1, 0, 2]
    expect crew.column("waiting") == [3, 0, 0, 0]
    expect crew.column("order") == [6, 0, 2, 0]
  })
}

test "the buyer chooses how far to look back, and how long stock should last" {
  with_depot(crew => {
    _ = crew.request("plain", 20)
    move_clock(day * 8)
    _ = crew.request("plain", 7)
    crew.deliver("plain", 1)

    expect crew.column("order") == [0, 0, 13, 0]
    expect crew.column("order", "?days=9&cover_days=2") == [0, 0, 32, 0]
    expect crew.column("order", "?limit=3") == [0, 0, 13]
    expect crew.buyer.get("/depots/north/corrected-order?days=0").status() == 400
  })
}

test "a request and its pick each count until they're exactly a period old"
    with Date = StoppedDate() {
  (query, days) = each(("", 7), ("?days=1", 1), ("?days=366", 366))
  with_stopped_clock(crew => {
    crew.deliver("greek", 2)
    request = crew.request("plain", 3)
    Date.advance(1us)
    _ = crew.pick(request, "greek", 2)

    Date.advance(day * days - 2us)
    for (demand, outflow) in [(3, 2), (0, 2), (0, 0)] {
      expect crew.column("demand", query) == [0, 0, demand, 0]
      expect crew.column("outflow", query) == [0, outflow, 0, 0]
      Date.advance(1us)
    }
  })
}

test "a unit is overdue from the instant that it's due, and stays on order however old"
    with Date = StoppedDate() {
  with_stopped_clock(crew => {
    _ = scene.put_product(crew.buyer, "plain", lead_days: 2)
    crew.place("S1", [("plain", 5), ("greek", 1)])
    _ = crew.receive("S1", [("plain", 2)])

    Date.advance(48h - 1us)
    for (overdue, pause) in [(0, 1us), (3, day * 400), (3, 0s)] {
      expect crew.column("on_order") == [0, 1, 3, 0]
      expect crew.column("overdue") == [0, 1, overdue, 0]
      Date.advance(pause)
    }

    _ = crew.close("S1", "plain")
    expect crew.column("on_order") == [0, 1, 0, 0] and crew.column("overdue") == [0, 1, 0, 0]
  })
}

test "stock that customers are waiting for isn't free, until their first round" {
  with_depot(crew => {
    figures: List<Str> = ["waiting", "order", "uncorrected_order"]
    crew.deliver("plain", 10)
    first = crew.request("plain", 10)
    expect crew.line("plain", figures) == [10, 10, 0]
    pick = crew.pick(first, "plain", 10)
    expect crew.line("plain", figures) == [0, 10, 10]

    second = crew.request("plain", 4)
    expect crew.line("plain", figures) == [4, 18, 14]
    expect crew.try_pick(second, [("plain", 1)]).status() == 409
    expect crew.line("plain", figures) == [4, 18, 14]
    expect crew.try_pick(second, []).status() == 201 and crew.answer(pick, kept: 0).status() == 204
    expect crew.line("plain", figures) == [0, 14, 10]
  })
}

test "a request that's never picked waits until it's exactly a period old"
    with Date = StoppedDate() {
  with_stopped_clock(crew => {
    _ = crew.request("plain", 3)
    Date.advance(day * 7 - 1us)
    expect crew.line("plain", ["waiting", "order"]) == [3, 6]
    Date.advance(1us)
    expect crew.line("plain", ["waiting", "order"]) == [0, 0]
  })
}
