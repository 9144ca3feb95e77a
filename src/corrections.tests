import json
import keys
import random
import tasks
import server/scenarios { day, move_clock }
import ./scene {
  Crew, Date, StoppedDate, breaks, is_conflict, post, with_depot, with_stopped_clock,
}

with scenarios
with Keys, keys.KeyChecks = scene.test_keys()

// ## A request's quantity

const figures: List<Str> = ["available", "demand", "waiting", "order"]

fn shown(crew: Crew, id: Int) -> Request {
  json.decode<Request>(crew.buyer.get("/depots/north/requests/{id}").body)
}

test "a request counts at its latest quantity, in the order and in what a round may pick" {
  with_depot(crew => {
    crew.deliver("plain", 5)
    id = crew.request("plain", 100)
    expect crew.line("plain", ["order"]) == [195]

    expected = Request { ..shown(crew, id), units: 1, first_units: 100 }
    for _ in 0..2 {
      reply = crew.try_correct(id, 1)
      expect reply.status() == 200 and json.decode<Request>(reply.body) == expected
      expect shown(crew, id) == expected and crew.line("plain", figures) == [5, 1, 1, 0]
    }

    expect is_conflict(crew.try_pick(id, [("plain", 2)]), "more_than_wanted")
    expect crew.try_correct(id, 3).int_at("first_units") == 100
    _ = crew.pick(id, "plain", 3)
    expect crew.line("plain", figures) == [2, 3, 0, 1]
  })
}

test "a request that's raised after its round can be picked again, and isn't waiting" {
  with_depot(crew => {
    crew.deliver("plain", 10)
    id = crew.request("plain", 2)
    _ = crew.pick(id, "plain", 2)
    for units in [50, 5] { crew.correct(id, units) }
    expect crew.line("plain", ["available", "demand", "waiting"]) == [8, 5, 0]

    _ = crew.pick(id, "plain", 3)
    expect crew.available("plain") == 5
    expect is_conflict(crew.try_pick(id, [("plain", 1)]), "more_than_wanted")
  })
}

test "a corrected request stays in its own report periods" {
  with_depot(crew => {
    id = crew.request("plain", 3)
    move_clock(day * 8)
    crew.correct(id, 9)
    expect crew.line("plain", ["demand", "waiting"]) == [0, 0]

    longer = crew.buyer.get("/depots/north/corrected-order?days=9")
    expect longer.text_at("items.2.sku") == "plain"
    expect longer.int_at("items.2.demand") == 9 and longer.int_at("items.2.waiting") == 9
  })
}

test "a correction that's malformed or isn't the depot's changes nothing" {
  with_depot(crew => {
    id = crew.request("plain", 3)
    before = shown(crew, id)
    expect before.units == 3 and before.first_units == 3

    path = "/depots/north/requests/{id}/units"
    for body in [`{"units":-1}`, `{"units":1.5}`, `{"units":1000001}`, `{"units":null}`, `{}`] {
      expect crew.picker.put(path, body).status() == 400
    }

    _ = scene.add_depot("south")
    (_, outsider) = scene.hire("south", "sam", "buyer")
    expect crew.try_correct(id + 1, 1).status() == 404
    expect outsider.put(path, `{"units":1}`).status() == 404
    expect outsider.put("/depots/south/requests/{id}/units", `{"units":1}`).status() == 404
    expect shown(crew, id) == before

    expect crew.try_correct(id, 1_000_000).status() == 200
    expect crew.buyer.put(path, `{"units":4}`).int_at("units") == 4
  })
}

test "a request can't be lowered below what the customer holds, until they refuse the rest" {
  with_depot(crew => {
    for sku in ["plain", "greek"] { crew.deliver(sku, 5) }
    id = crew.request("plain", 9)
    greek = crew.try_pick(id, [("plain", 2), ("greek", 3)]).int_at("picks.1.id")

    expect is_conflict(crew.try_correct(id, 4), "less_than_held")
    expect shown(crew, id).units == 9
    expect breaks("customer_holds_no_extra", "update request set units = 4")
    crew.correct(id, 5)

    expect crew.answer(greek, kept: 1).status() == 204
    expect crew.try_correct(id, 2).status() == 409
    crew.correct(id, 3)
    expect crew.line("plain", ["available", "demand"]) == [3, 3] and crew.available("greek") == 2
  })
}

test "a line for the wrong product is corrected to 0, and stays on its order" {
  with_depot(crew => {
    crew.deliver("greek", 4)
    mistake = `{"order_ref":"A1","sku":"greek","units":4}`
    crew.correct(post(crew.picker, "/requests", mistake).int_at("id"), 0)
    plain = post(crew.picker, "/requests", `{"order_ref":"A1","sku":"plain","units":4}`)
    _ = crew.pick(plain.int_at("id"), "greek", 4)
    expect crew.line("greek", ["demand", "order"]) == [0, 0]
    expect crew.line("plain", ["demand", "order"]) == [4, 4]

    listed = crew.picker.get("/depots/north/requests?order_ref=A1").json_at("items")
    expect json.decode<List<Request>>(listed)
        .map(each => "{each.units}/{each.first_units} {each.sku}")
      == ["4/4 plain", "0/4 greek"]
    expect is_conflict(post(crew.picker, "/requests", mistake), "already_requested")
  })
}

test "a request that's corrected to 0 counts for nothing, until it's corrected back" {
  with_depot(crew => {
    id = crew.request("plain", 6)
    crew.correct(id, 0)
    expect crew.line("plain", figures) == [0, 0, 0, 0]
    expect crew.try_correct(id, 2).int_at("first_units") == 6
    expect crew.line("plain", figures) == [0, 2, 2, 4]
    expect breaks("request_units_check", "update request set units = -1")
  })
}

test "a request for 0 can only have an empty round, which ends its wait" {
  with_depot(crew => {
    crew.deliver("plain", 1)
    id = crew.request("plain", 6)
    crew.correct(id, 0)
    expect crew.try_pick(id, [("plain", 1)]).text_at("code") == "more_than_wanted"
    expect crew.try_pick(id, []).status() == 201
    crew.correct(id, 2)
    expect crew.line("plain", figures) == [1, 2, 0, 1]
  })
}

test "a wrong line that was picked goes to 0 once it's refused, and only its return moves stock" {
  with_depot(crew => {
    crew.deliver("greek", 4)
    id = crew.request("greek", 4)
    pick = crew.pick(id, "greek", 4)
    expect crew.try_correct(id, 0).text_at("code") == "less_than_held"

    _ = crew.answer(pick, kept: 0)
    crew.correct(id, 0)
    expect crew.line("greek", figures) == [0, 0, 0, 0]
    expect crew.bring_back(pick, 4, unopened: true).int_at("available") == 4
  })
}

test "when a round and a correction that rules it out come at once, just one goes through" {
  correction_at = each(0, 1)
  with_depot(crew => {
    crew.deliver("plain", 5)
    id = crew.request("plain", 5)
    statuses = tasks.map_index(2, i => {
      if i == correction_at {
        crew.try_correct(id, 1).status()
      } else {
        crew.try_pick(id, [("plain", 5)]).status()
      }
    })

    outcome = (statuses.sorted(), crew.line("plain", ["available", "demand"]))
    expect outcome == ([200, 409], [5, 1]) or outcome == ([201, 409], [0, 5])
  })
}

test "whatever fails, a correction that's sent again counts once" {
  set_time_limit(120s)
  with_depot(crew => {
    crew.deliver("plain", 5)
    id = crew.request("plain", 100)
    _ = simulate(() => crew.try_correct(id, 1))

    expect crew.try_correct(id, 1).int_at("first_units") == 100
    expect crew.line("plain", figures) == [5, 1, 1, 0]
  })
}

// ## What a lowered request is short by

test "a round is short by its request's corrected quantity" {
  with_depot(crew => {
    crew.deliver("greek", 6)
    request = crew.request("plain", 60)
    crew.correct(request, 6)
    _ = crew.pick(request, "greek", 6)
    _ = crew.go_without("greek", 2)

    expect crew.shortages() == ["plain: 6 short, 2 knock-on", "greek for plain 6/2"]
  })
}

test "only a lower quantity changes a shortfall, and a later round adds what's newly missing" {
  with_depot(crew => {
    crew.deliver("greek", 6)
    request = crew.request("plain", 8)
    _ = crew.pick(request, "greek", 6)

    for (units, at_once, after_round) in [(6, 6, 6), (8, 6, 8), (11, 8, 11), (7, 7, 7)] {
      crew.correct(request, units)
      expect crew.shortages() == ["plain: {at_once} short, 0 knock-on", "greek for plain 6/0"]
      expect crew.try_pick(request, []).status() == 201
      expect crew.shortages() == ["plain: {after_round} short, 0 knock-on", "greek for plain 6/0"]
    }
  })
}

test "a lowered request is short by its new quantity, until a round finds more missing" {
  with_depot(crew => {
    crew.deliver("greek", 2)
    request = crew.request("plain", 6)
    _ = crew.pick(request, "greek", 2)
    for units in [2, 2, 6] {
      crew.correct(request, units)
      expect crew.shortages() == ["plain: 2 short, 0 knock-on", "greek for plain 2/0"]
    }

    expect crew.try_pick(request, []).status() == 201
    expect crew.shortages() == ["plain: 6 short, 0 knock-on", "greek for plain 2/0"]
  })
}

test "a lowered request's units are owed to their shelf again" {
  with_depot(crew => {
    _ = crew.empty_greek_for_plain(10)
    crew.correct(crew.go_without("greek", 10), 0)
    expect crew.shortages() == ["plain: 10 short, 0 knock-on", "greek for plain 10/0"]

    _ = crew.go_without("greek", 4)
    expect crew.shortages() == ["plain: 10 short, 4 knock-on", "greek for plain 10/4"]
  })
}

test "a lowered request's units aren't owed to a shelf that has had a delivery since" {
  with_depot(crew => {
    _ = crew.empty_greek_for_plain(10)
    mistake = crew.go_without("greek", 10)
    crew.deliver("greek", 10)
    crew.correct(mistake, 0)
    _ = crew.pick(crew.request("greek", 14), "greek", 10)
    expect crew.shortages() == ["plain: 10 short, 0 knock-on", "greek for plain 10/0"]
  })
}

test "a shelf stays listed, though only a slip that's been put right made it seem empty" {
  with_depot(crew => {
    crew.deliver("greek", 10)
    crew.substitute("plain", "greek", 2)
    mistake = crew.request("greek", 100)
    _ = crew.pick(mistake, "greek", 1)
    crew.correct(mistake, 1)

    expect crew.shortages() == ["plain: 2 short, 0 knock-on", "greek for plain 2/0"]
    expect crew.available("greek") == 7
  })
}

test "a lowered request loses its product's own shortage first" {
  with_depot(crew => {
    crew.deliver("vanilla", 2)
    _ = crew.empty_greek_for_plain(6)
    request = crew.go_without("greek", 20)
    crew.correct(request, 2)
    _ = crew.pick(request, "vanilla", 2)
    expect crew.shortages()
      == ["plain: 6 short, 2 knock-on", "greek for plain 6/2", "vanilla for greek 2/0"]

    _ = crew.go_without("greek", 5)
    expect crew.shortages()
      == ["plain: 6 short, 6 knock-on", "greek for plain 6/6", "vanilla for greek 2/0"]
  })
}

test "a lowered request keeps the units that its substitutes fill" {
  with_depot(crew => {
    crew.deliver("vanilla", 2)
    _ = crew.empty_greek_for_plain(6)
    request = crew.request("greek", 20)
    _ = crew.pick(request, "vanilla", 2)
    crew.correct(request, 2)
    expect crew.shortages() == [
      "plain: 6 short, 0 knock-on",
      "greek for plain 6/0",
      "greek: 2 short, 0 knock-on",
      "vanilla for greek 2/0",
    ]
  })
}

test "substitutes keep their units short, though the rounds would now have missed none" {
  with_depot(crew => {
    for (sku, units) in [("plain", 4), ("greek", 2)] { crew.deliver(sku, units) }
    request = crew.request("plain", 6)
    _ = crew.answer(
      crew.try_pick(request, [("plain", 4), ("greek", 2)]).int_at("picks.0.id"),
      kept: 0,
    )
    crew.correct(request, 2)
    expect crew.shortages() == ["plain: 2 short, 0 knock-on", "greek for plain 2/0"]
  })
}

test "a round that came before a raise is never judged by the higher quantity" {
  with_depot(crew => {
    _ = crew.empty_greek_for_plain(1)
    crew.deliver("plain", 6)
    request = crew.request("plain", 2)
    _ = crew.pick(request, "plain", 2)
    crew.correct(request, 10)
    _ = crew.pick(request, "plain", 4)
    crew.correct(request, 8)
    expect crew.shortages() == ["plain: 3 short, 0 knock-on", "greek for plain 1/0"]
  })
}

test "the latest round's units go first, and leave every period" with Date = StoppedDate() {
  with_stopped_clock(crew => {
    request = crew.go_without("greek", 3)
    Date.advance(day)
    crew.deliver("vanilla", 1)
    crew.substitute("greek", "vanilla", 1)
    _ = crew.empty_greek_for_plain(2)
    crew.correct(request, 5)
    _ = crew.try_pick(request, [])

    crew.correct(request, 2)
    for (days, short) in [(1, 1), (2, 3)] {
      expect crew.shortages("?days={days}") == [
        "plain: 2 short, 0 knock-on",
        "greek for plain 2/0",
        "greek: {short} short, 0 knock-on",
        "vanilla for greek 1/0",
      ]
    }
  })
}

test "the last shortage to be blamed is let off first, and is then blamed before the others" {
  with_depot(crew => {
    crew.deliver("greek", 6)
    for wanted in ["plain", "cherry", "vanilla"] { crew.substitute(wanted, "greek", 2) }
    crew.correct(crew.go_without("greek", 4), 1)
    for (units, expected) in [(0, [1, 0, 0]), (2, [2, 1, 0]), (2, [2, 2, 1])] {
      if units > 0 { _ = crew.go_without("greek", units) }
      knock_on = Map.of(crew.read_shortages(), each => (each.sku, each.knock_on_units))
      expect [knock_on["plain"], knock_on["cherry"], knock_on["vanilla"]] == expected
    }
  })
}

test "any gain of stock since its round keeps a unit from being owed again"
    with Date = StoppedDate() {
  (way, knock_on) = each(("count", 0), ("restock", 0), ("write-off", 2), ("count of none", 2))
  with_stopped_clock(crew => {
    (_, pick) = crew.empty_greek_for_plain(2)
    _ = crew.answer(pick, kept: 1)
    mistake = crew.go_without("greek", 2)
    match way {
      "count" => crew.count("greek", 1)
      "count of none" => crew.count("greek", 0)
      else => _ = crew.bring_back(pick, 1, unopened: way == "restock")
    }

    crew.correct(mistake, 0)
    _ = crew.go_without("greek", 2)
    expect crew.shortages()
      == ["plain: 2 short, {knock_on} knock-on", "greek for plain 2/{knock_on}"]
  })
}

test "a request that several people lower at once gives its units back once" {
  with_depot(crew => {
    _ = crew.empty_greek_for_plain(4)
    mistake = crew.go_without("greek", 3)
    _ = tasks.map_index(3, _ => crew.correct(mistake, 1))
    _ = crew.go_without("greek", 9)
    expect crew.shortages() == ["plain: 4 short, 4 knock-on", "greek for plain 4/4"]
  })
}

test "whatever fails, a lowering that's sent again gives its units back once" {
  set_time_limit(120s)
  with_depot(crew => {
    _ = crew.empty_greek_for_plain(4)
    mistake = crew.go_without("greek", 3)
    _ = simulate(() => crew.try_correct(mistake, 1))

    crew.correct(mistake, 1)
    expect crew.shortages() == ["plain: 4 short, 1 knock-on", "greek for plain 4/1"]
    _ = crew.go_without("greek", 9)
    expect crew.shortages() == ["plain: 4 short, 4 knock-on", "greek for plain 4/4"]
  })
}

test "substitutes that are kept after all bring back no shortfall, until the next round" {
  with_depot(crew => {
    (request, pick) = crew.empty_greek_for_plain(4)
    _ = crew.answer(pick, kept: 0)
    for units in [1, 4] { crew.correct(request, units) }
    expect crew.answer(pick, kept: 3).status() == 204
    crew.correct(request, 3)
    expect crew.shortages() == ["plain: 1 short, 0 knock-on", "greek for plain 4/0"]

    expect crew.try_pick(request, []).status() == 201
    expect crew.shortages() == ["plain: 3 short, 0 knock-on", "greek for plain 4/0"]
  })
}

// Sends random customers through the depot, and returns the list of shortages after each. If
// `mistypes`, those whose shelf can't spare more are entered too high, and put right after a round.
fn serve_customers(seed: Int, mistypes: Bool) -> List<List<Text>> {
  var rng = random.new(seed), lists = List<List<Text>>()
  with_depot(crew => {
    var skus: List<Text> = ["cherry", "greek", "plain", "vanilla"]
    for _ in 0..30 {
      rng.shuffle(edit skus)
      (wanted, other, units, surplus) = (skus[0], skus[1], 1 + rng.below(5), 1 + rng.below(6))
      if crew.available(other) == 0 { crew.deliver(other, 1 + rng.below(4)) }

      found = min(crew.available(wanted), units)
      is_mistyped = mistypes and crew.available(wanted) <= units
      request = crew.request(wanted, if is_mistyped { units + surplus } else { units })
      if found > 0 { _ = crew.pick(request, wanted, found) } else { _ = crew.try_pick(request, []) }
      if is_mistyped {
        for lower in [units + surplus / 2, units] { crew.correct(request, lower) }
      }

      offered = min(crew.available(other), units - found)
      if offered > 0 { _ = crew.pick(request, other, offered) }
      lists.push(crew.shortages())
    }
  })

  lists
}

test "a quantity that's too high leaves no trace, if it's lowered before its substitutes" {
  seed = each(1, 2, 3)
  expect serve_customers(seed, mistypes: true) == serve_customers(seed, mistypes: false)
}

// ## What a raised request is short by

test "a raised request's new units aren't put down to a shortage that had ended" {
  with_depot(crew => {
    for sku in ["vanilla", "cherry"] { crew.deliver(sku, 2) }
    request = crew.go_without("greek", 2)
    crew.deliver("greek", 4)
    _ = crew.pick(request, "greek", 2)
    crew.substitute("plain", "greek", 2)
    crew.correct(request, 4)
    expect crew.shortages() == ["plain: 2 short, 0 knock-on", "greek for plain 2/0"]

    vanilla = crew.pick(request, "vanilla", 2)
    chain: List<Text> = [
      "plain: 2 short, 2 knock-on",
      "greek for plain 2/2",
      "vanilla for greek 2/0",
    ]
    expect crew.shortages() == chain

    _ = crew.answer(vanilla, kept: 0)
    _ = crew.pick(request, "cherry", 2)
    expect crew.shortages() == chain + ["cherry for greek 2/0"]
  })
}

// Returns a request for 2 Greek that was short of both, until the Greek came.
fn serve_greek_late(crew: Crew) -> Int {
  request = crew.go_without("greek", 2)
  crew.deliver("greek", 2)
  _ = crew.pick(request, "greek", 2)
  request
}

// What Greek is short by. One more unit is asked for and substituted, so that it's listed.
fn greek_short(crew: Crew) -> Int {
  crew.deliver("cherry", 1)
  crew.substitute("greek", "cherry", 1)
  greek =
    crew.read_shortages().first_where(each => each.sku == "greek") else panic("it emptied cherry")
  greek.units_short - 1
}

test "shortfall that has ended stays in the reports, and a refusal doesn't count it twice" {
  (kept, found, short) = each((2, 0, 4), (2, 2, 2), (0, 0, 4), (0, 2, 2), (1, 2, 2))
  with_depot(crew => {
    request = serve_greek_late(crew)
    pick = crew.buyer.get("/depots/north/requests/{request}/picks").int_at("items.0.id")
    crew.correct(request, 4)
    _ = crew.answer(pick, kept)
    crew.count("greek", found)
    _ = crew.try_pick(request, if found > 0 { [("greek", found)] } else { [] })
    expect greek_short(crew) == short
  })
}

test "a shortfall hasn't ended if the product only comes after the raise" {
  with_depot(crew => {
    request = crew.go_without("greek", 2)
    crew.correct(request, 4)
    crew.deliver("greek", 2)
    _ = crew.pick(request, "greek", 2)
    expect greek_short(crew) == 2
  })
}

test "a second raise ends only the shortfall that's no longer missing, whatever is then refused" {
  is_refused = each(false, true)
  with_depot(crew => {
    crew.deliver("greek", 1)
    request = crew.go_without("plain", 2)
    crew.correct(request, 3)
    crew.deliver("plain", 2)
    plain = crew.pick(request, "plain", 2)
    crew.correct(request, 4)
    if is_refused { expect crew.answer(plain, kept: 1).status() == 204 }
    _ = crew.pick(request, "greek", 1)

    expect crew.shortages() == ["plain: 3 short, 0 knock-on", "greek for plain 1/0"]
  })
}

test "added units that are refused aren't covered by a shortfall that has ended" {
  with_depot(crew => {
    request = serve_greek_late(crew)
    crew.correct(request, 4)
    crew.deliver("greek", 2)
    _ = crew.answer(crew.pick(request, "greek", 2), kept: 0)
    _ = crew.try_pick(request, [])
    expect greek_short(crew) == 4
  })
}

test "lowering a raised request keeps the added units that its substitutes fill" {
  with_depot(crew => {
    crew.deliver("vanilla", 2)
    request = serve_greek_late(crew)
    _ = crew.empty_greek_for_plain(2)
    crew.correct(request, 6)
    _ = crew.pick(request, "vanilla", 2)
    crew.correct(request, 4)
    expect crew.shortages() == [
      "plain: 2 short, 0 knock-on",
      "greek for plain 2/0",
      "greek: 4 short, 0 knock-on",
      "vanilla for greek 2/0",
    ]
  })
}

data Served { id: Int, units: Int }

// Sends random customers through the depot, and returns the list of shortages after each. If
// `raises`, a customer's units are added to the last request for that product.
fn serve_again(seed: Int, raises: Bool) -> List<List<Text>> {
  var rng = random.new(seed), lists = List<List<Text>>()
  with_depot(crew => {
    var skus: List<Text> = ["cherry", "greek", "plain", "vanilla"], served = Map<Text, Served>()
    for _ in 0..30 {
      rng.shuffle(edit skus)
      (wanted, units) = (skus[0], 1 + rng.below(4))
      request = if served.swap_remove(wanted) is some(last) and raises {
        crew.correct(last.id, last.units + units)
        Served { id: last.id, units: last.units + units }
      } else {
        Served { id: crew.request(wanted, units), units }
      }

      var left = units - min(crew.available(wanted), units)
      _ = crew.try_pick(request.id, if left < units { [(wanted[..], units - left)] } else { [] })

      // The rest comes later, as substitutes or as the product itself. Some substitutes are
      // refused.
      while left > 0 {
        (sku, sent) = (skus[rng.below(3)], 1 + rng.below(left))
        if crew.available(sku) < sent { crew.deliver(sku, sent + rng.below(2)) }
        pick = crew.pick(request.id, sku, sent)
        if sku != wanted and rng.below(4) == 0 {
          _ = crew.answer(pick, kept: 0)
        } else {
          left -= sent
        }
      }

      served[wanted] = request
      lists.push(crew.shortages())
    }
  })

  lists
}

test "units that are added to a request that's been served are traced as a new request's would be" {
  seed = each(1, 2, 3)
  expect serve_again(seed, raises: true) == serve_again(seed, raises: false)
}
