import keys
import random
import tasks
import server/scenarios { day, move_clock }
import ./scene { Crew, Date, StoppedDate, with_depot, with_stopped_clock }

with scenarios
with Keys, keys.KeyChecks = scene.test_keys()

test "a chain of empty shelves is listed under the shortage that began it" {
  with_depot(crew => {
    for (sku, units) in [("vanilla", 3), ("cherry", 9)] { crew.deliver(sku, units) }
    _ = crew.empty_greek_for_plain(5)
    crew.substitute("greek", "vanilla", 3)
    crew.substitute("vanilla", "cherry", 1)

    expected: List<Text> = [
      "plain: 5 short, 4 knock-on",
      "greek for plain 5/3",
      "vanilla for greek 3/1",
    ]
    expect crew.shortages() == expected
    expect crew.picker.get("/depots/north/shortages").status() == 403

    move_clock(day * 8)
    expect crew.shortages().is_empty() and crew.shortages("?days=9") == expected
  })
}

test "a shortage is listed once the other shelf is empty, whoever took its last unit" {
  with_depot(crew => {
    crew.deliver("greek", 3)
    crew.substitute("plain", "greek", 2)
    expect crew.shortages().is_empty()

    _ = crew.pick(crew.request("greek", 1), "greek", 1)
    expect crew.shortages() == ["plain: 2 short, 0 knock-on", "greek for plain 2/0"]
  })
}

test "shortages that share a shelf are each blamed for their part, the worst first" {
  with_depot(crew => {
    crew.deliver("greek", 5)
    crew.substitute("plain", "greek", 3)
    crew.substitute("cherry", "greek", 2)
    _ = crew.go_without("greek", 9)
    first: List<Text> = ["plain: 3 short, 3 knock-on", "greek for plain 3/3"]
    second: List<Text> = ["cherry: 2 short, 2 knock-on", "greek for cherry 2/2"]
    expect crew.shortages() == first + second

    next = crew.buyer.get("/depots/north/shortages?limit=1").text_at("next")
    expect crew.shortages("?after={next}") == second
  })
}

test "a chain that comes back to its root ends there" {
  with_depot(crew => {
    _ = crew.empty_greek_for_plain(1)
    crew.deliver("plain", 1)
    crew.substitute("greek", "plain", 1)
    _ = crew.go_without("plain", 1)

    expect crew.shortages() == ["plain: 2 short, 1 knock-on", "greek for plain 1/1"]
  })
}

test "a restocked substitute clears the shortage that it was picked for, and no other" {
  with_depot(crew => {
    crew.deliver("vanilla", 10)
    _ = crew.empty_greek_for_plain(5)
    crew.substitute("greek", "vanilla", 5)

    // Plain can't explain any more, so these are for Greek's own shortage. They all come back.
    refused = crew.pick(crew.request("greek", 4), "vanilla", 4)
    _ = crew.answer(refused, kept: 0)
    _ = crew.bring_back(refused, 4, unopened: true)
    _ = crew.pick(crew.request("vanilla", 9), "vanilla", 5)

    expect crew.shortages()
      == ["plain: 5 short, 9 knock-on", "greek for plain 5/5", "vanilla for greek 5/4"]
  })
}

test "a restocked substitute for a refused original clears only its own unit" {
  with_depot(crew => {
    crew.deliver("greek", 3)
    crew.substitute("plain", "greek", 1)

    // This customer refuses the plain that they asked for, and then its replacement.
    crew.deliver("plain", 1)
    request = crew.request("plain", 1)
    _ = crew.answer(crew.pick(request, "plain", 1), kept: 0)
    refused = crew.pick(request, "greek", 1)
    _ = crew.answer(refused, kept: 0)
    _ = crew.bring_back(refused, 1, unopened: true)

    _ = crew.pick(crew.request("greek", 3), "greek", 2)
    expect crew.shortages() == ["plain: 2 short, 1 knock-on", "greek for plain 1/1"]
  })
}

test "a replacement is for the same shortage as the substitute that was refused" {
  with_depot(crew => {
    expect scene.put_product(crew.buyer, "lemon").status() == 204
    for (sku, units) in [("greek", 1), ("vanilla", 9), ("cherry", 1), ("lemon", 1)] {
      crew.deliver(sku, units)
    }

    // The vanilla is for Greek's own shortage, and the cherry is for the unit that plain took.
    crew.substitute("plain", "greek", 1)
    request = crew.request("greek", 2)
    vanilla = crew.try_pick(request, [("vanilla", 1), ("cherry", 1)]).int_at("picks.0.id")
    _ = crew.answer(vanilla, kept: 0)
    _ = crew.pick(request, "lemon", 1)

    expect crew.shortages() == [
      "plain: 1 short, 1 knock-on",
      "greek for plain 1/1",
      "cherry for greek 1/0",
      "greek: 1 short, 0 knock-on",
      "lemon for greek 1/0",
    ]
  })
}

test "a substitute that's back before its shelf runs out isn't counted as taken" {
  with_depot(crew => {
    _ = crew.empty_greek_for_plain(5)
    crew.deliver("greek", 2)

    refused = crew.pick(crew.request("plain", 1), "greek", 1)
    _ = crew.answer(refused, kept: 0)
    _ = crew.bring_back(refused, 1, unopened: true)

    _ = crew.pick(crew.request("greek", 2), "greek", 2)
    expect crew.shortages() == ["plain: 6 short, 0 knock-on", "greek for plain 5/0"]
  })
}

test "a substitute that's back in time isn't counted as taken, though another shelf ran out" {
  with_depot(crew => {
    crew.deliver("vanilla", 1)
    _ = crew.empty_greek_for_plain(5)
    crew.deliver("greek", 2)

    refused = crew.pick(crew.request("plain", 1), "greek", 1)
    crew.substitute("plain", "vanilla", 1)
    _ = crew.answer(refused, kept: 0)
    _ = crew.bring_back(refused, 1, unopened: true)
    _ = crew.pick(crew.request("greek", 2), "greek", 2)

    expect crew.shortages()
      == ["plain: 7 short, 0 knock-on", "greek for plain 5/0", "vanilla for plain 1/0"]
  })
}

test "a shelf that a round finds empty passes on the blame, though the books show stock" {
  with_depot(crew => {
    for (sku, units) in [("greek", 7), ("vanilla", 4)] { crew.deliver(sku, units) }
    crew.substitute("plain", "greek", 6)
    crew.substitute("greek", "vanilla", 4)

    expect crew.shortages()
      == ["plain: 6 short, 4 knock-on", "greek for plain 6/4", "vanilla for greek 4/0"]
    expect crew.available("greek") == 1
    expect crew.column("order") == [0, 3, 6, 0]

    // Plain took only 6, so one of these is Greek's own shortage.
    _ = crew.go_without("greek", 3)
    expect crew.shortages()
      == ["plain: 6 short, 6 knock-on", "greek for plain 6/6", "vanilla for greek 4/0"]
  })
}

test "a chain is traced to the shortage that began it, whatever is refused or in the books" {
  var rng = random.new(each(1..=12))
  with_depot(crew => {
    var chain: List<Text> = ["cherry", "greek", "plain", "vanilla"]
    rng.shuffle(edit chain)

    // Each product's customer gets all that the next shelf can spare, and the last gets nothing.
    // Nobody asks for more than was taken from their own, so the first product explains it all.
    var asked: List<Int> = [6 + rng.below(4)]
    for at in 1..chain.size { asked.push(asked[at - 1] - rng.below(2)) }

    // Some customers are first sent a few of what they asked for, or all of it, and refuse them.
    refused = asked.map(units => [0, 0, 1 + rng.below(units), units][rng.below(4)])
    for at, sku in chain {
      crew.count(sku, refused[at] + rng.below(3) + if at > 0 { asked[at] } else { 0 })
    }

    for at, sku in chain {
      request = crew.request(sku, asked[at])
      if refused[at] > 0 {
        _ = crew.answer(crew.pick(request, sku, refused[at]), kept: 0)
      }

      if chain.get(at + 1) is some(next) {
        _ = crew.pick(request, next, asked[at + 1])
      } else {
        expect crew.try_pick(request, []).status() == 201
      }
    }

    heading: List<Text> = ["{chain[0]}: {asked[0]} short, {asked[1..].sum()} knock-on"]
    links = [1, 2, 3].map(at => "{chain[at]} for {chain[at - 1]} {asked[at]}/{asked[at]}")
    expect crew.shortages() == heading + links
  })
}

// Requests `units` of a product, which the customer gets and refuses. Returns the request's id.
fn refuse_original(crew: Crew, sku: Str, units: Int) -> Int {
  request = crew.request(sku, units)
  expect crew.answer(crew.pick(request, sku, units), kept: 0).status() == 204
  request
}

test "a refused original that the shelf can't replace is a shortage, once" {
  with_depot(crew => {
    for sku in ["plain", "greek"] { crew.deliver(sku, 2) }
    request = refuse_original(crew, "plain", 2)
    greek = crew.pick(request, "greek", 2)
    _ = crew.go_without("greek", 2)

    expected: List<Text> = ["plain: 2 short, 2 knock-on", "greek for plain 2/2"]
    expect crew.shortages() == expected

    _ = crew.answer(greek, kept: 0)
    expect crew.try_pick(request, []).status() == 201
    expect crew.shortages() == expected
    expect crew.column("demand") == [0, 2, 2, 0]
  })
}

test "a refused original is blamed on the shortage that took its replacement" {
  with_depot(crew => {
    for (sku, units) in [("greek", 5), ("vanilla", 2)] { crew.deliver(sku, units) }
    crew.substitute("plain", "greek", 3)
    _ = crew.pick(refuse_original(crew, "greek", 2), "vanilla", 2)

    expect crew.shortages()
      == ["plain: 3 short, 2 knock-on", "greek for plain 3/2", "vanilla for greek 2/0"]
  })
}

test "a refused original that its own shelf replaces is no shortage" {
  with_depot(crew => {
    crew.deliver("greek", 9)
    crew.substitute("plain", "greek", 3)
    _ = crew.pick(refuse_original(crew, "greek", 2), "greek", 2)
    crew.count("greek", 1)
    expect crew.shortages().is_empty()
  })
}

test "a later round never lowers a shortfall" {
  with_depot(crew => {
    for (sku, units) in [("plain", 2), ("greek", 3)] { crew.deliver(sku, units) }
    request = crew.request("plain", 5)
    _ = crew.pick(request, "greek", 3)
    _ = crew.pick(request, "plain", 2)

    expect crew.shortages() == ["plain: 5 short, 0 knock-on", "greek for plain 3/0"]
  })
}

test "units that a later round adds count from that round" with Date = StoppedDate() {
  with_stopped_clock(crew => {
    for sku in ["plain", "greek"] { crew.deliver(sku, 2) }
    request = crew.request("plain", 3)
    _ = crew.answer(crew.pick(request, "plain", 2), kept: 0)
    Date.advance(day)
    _ = crew.pick(request, "greek", 2)

    expect crew.shortages("?days=1") == ["plain: 2 short, 0 knock-on", "greek for plain 2/0"]
    expect crew.shortages("?days=2") == ["plain: 3 short, 0 knock-on", "greek for plain 2/0"]
  })
}

test "a count of zero lists the shelf, once, and a delivery doesn't undo that" {
  with_depot(crew => {
    crew.deliver("greek", 7)
    crew.substitute("plain", "greek", 6)
    crew.count("greek", 0)

    expected: List<Text> = ["plain: 6 short, 0 knock-on", "greek for plain 6/0"]
    expect crew.shortages() == expected

    crew.count("greek", 0)
    crew.deliver("greek", 12)
    expect crew.shortages() == expected
  })
}

test "rounds and counts that find a shelf empty at once count each unit once" {
  with_depot(crew => {
    crew.deliver("greek", 6)
    crew.substitute("plain", "greek", 3)
    request = refuse_original(crew, "greek", 2)

    _ = tasks.map_index(4, i => {
      if i % 2 == 0 {
        crew.count("greek", 0)
      } else {
        expect crew.try_pick(request, []).status() == 201
      }
    })

    expect crew.shortages() == ["plain: 3 short, 2 knock-on", "greek for plain 3/2"]
  })
}

// A pick, with the units that are still off its shelf.
data Away { pick: Int, in_place_of: Text, units: Int, is_counted: Bool = false }

data Lender { sku: Text, stock: Int = 0, away: List<Away> = [] }

test "a unit counts as taken, once, exactly if it's away when its own shelf runs out" {
  var rng = random.new(each(1, 2, 3))
  with_depot(crew => {
    var shelves = [Lender { sku: "greek" }, Lender { sku: "vanilla" }]
    var taken = Map<(Text, Text), Int>()

    for _ in 0..120 {
      edit shelf = shelves[rng.below(2)]

      // Stock only arrives while nothing is away, so that it makes nothing good.
      if shelf.away.is_empty() {
        shelf.stock = 8
        crew.count(shelf.sku, shelf.stock)
      }

      if shelf.stock == 0 or (not shelf.away.is_empty() and rng.below(2) == 0) {
        edit refused = shelf.away[rng.below(shelf.away.size)]
        units = 1 + rng.below(refused.units)
        refused.units -= units
        shelf.stock += units
        _ = crew.answer(refused.pick, kept: refused.units)
        expect crew.bring_back(refused.pick, units, unopened: true).int_at("available")
          == shelf.stock
        shelf.away.retain(each => each.units > 0)
        continue
      }

      in_place_of = ["cherry", "plain"][rng.below(2)]
      units = 1 + rng.below(min(shelf.stock, 3))
      pick = crew.pick(crew.request(in_place_of, units), shelf.sku, units)
      shelf.away.push(Away { pick, in_place_of, units })
      shelf.stock -= units

      // The shelf runs out with this pick, or sometimes because the rest isn't there.
      if rng.below(5) == 0 {
        shelf.stock = 0
        crew.count(shelf.sku, 0)
      }

      if shelf.stock > 0 { continue }
      for edit each in shelf.away {
        if not each.is_counted {
          taken.get_or_insert((shelf.sku, each.in_place_of), 0) += each.units
        }

        each.is_counted = true
      }

      links = crew.read_shortages().flat_map(each => each.emptied)
      expect Map.of(links, each => ((each.sku, each.in_place_of), each.units_taken)) == taken
    }

    expect taken.size == 4
  })
}

test "each part of a chain counts until it's exactly a period old" with Date = StoppedDate() {
  (query, days) = each(("", 7), ("?days=1", 1), ("?days=366", 366))
  with_stopped_clock(crew => {
    // Plain is short, then Greek runs out, and then its customers go without.
    crew.deliver("greek", 4)
    crew.substitute("plain", "greek", 3)
    Date.advance(1us)
    _ = crew.pick(crew.request("greek", 1), "greek", 1)
    Date.advance(1us)
    _ = crew.go_without("greek", 2)

    Date.advance(day * days - 3us)
    for (short, taken) in [(3, 3), (0, 3), (0, 0)] {
      expect crew.shortages(query)
        == ["plain: {short} short, 2 knock-on", "greek for plain {taken}/2"]
      Date.advance(1us)
    }

    expect crew.shortages(query).is_empty()
  })
}

test "a shortage shows what's on order of its own product, and a receipt makes good what it took" {
  with_depot(crew => {
    _ = crew.empty_greek_for_plain(6)
    crew.place("S1", [("plain", 5), ("greek", 6)])
    _ = crew.go_without("greek", 2)

    expected: List<Text> = [
      "plain: 6 short, 2 knock-on, 5 on order, 5 overdue",
      "greek for plain 6/2",
    ]
    expect crew.shortages() == expected

    _ = crew.receive("S1", [("greek", 6)])
    _ = crew.pick(crew.request("greek", 9), "greek", 6)
    expect crew.shortages() == expected

    _ = scene.put_product(crew.buyer, "plain", lead_days: 1)
    crew.place("S2", [("plain", 3)])
    expect crew.shortages()
      == ["plain: 6 short, 2 knock-on, 8 on order, 5 overdue", "greek for plain 6/2"]
  })
}

test "a round is short by its request's corrected quantity" {
  with_depot(crew => {
    crew.deliver("greek", 6)
    request = crew.request("plain", 60)
    crew.correct(request, 6)
    _ = crew.pick(request, "greek", 6)
    _ = crew.go_without("greek", 2)

    expect crew.shortages() == ["plain: 6 short, 2 knock-on", "greek for plain 6/2"]
  })
}

test "only a lower quantity changes a shortfall, and a later round adds what's newly missing" {
  with_depot(crew => {
    crew.deliver("greek", 6)
    request = crew.request("plain", 8)
    _ = crew.pick(request, "greek", 6)

    for (units, at_once, after_round) in [(6, 6, 6), (8, 6, 8), (11, 8, 11), (7, 7, 7)] {
      crew.correct(request, units)
      expect crew.shortages() == ["plain: {at_once} short, 0 knock-on", "greek for plain 6/0"]
      expect crew.try_pick(request, []).status() == 201
      expect crew.shortages() == ["plain: {after_round} short, 0 knock-on", "greek for plain 6/0"]
    }
  })
}

// ## Lowered requests

test "a lowered request is short by its new quantity, until a round finds more missing" {
  with_depot(crew => {
    crew.deliver("greek", 2)
    request = crew.request("plain", 6)
    _ = crew.pick(request, "greek", 2)
    for units in [2, 2, 6] {
      crew.correct(request, units)
      expect crew.shortages() == ["plain: 2 short, 0 knock-on", "greek for plain 2/0"]
    }

    expect crew.try_pick(request, []).status() == 201
    expect crew.shortages() == ["plain: 6 short, 0 knock-on", "greek for plain 2/0"]
  })
}

test "a lowered request's units are owed to their shelf again" {
  with_depot(crew => {
    _ = crew.empty_greek_for_plain(10)
    crew.correct(crew.go_without("greek", 10), 0)
    expect crew.shortages() == ["plain: 10 short, 0 knock-on", "greek for plain 10/0"]

    _ = crew.go_without("greek", 4)
    expect crew.shortages() == ["plain: 10 short, 4 knock-on", "greek for plain 10/4"]
  })
}

test "a lowered request's units aren't owed to a shelf that has had a delivery since" {
  with_depot(crew => {
    _ = crew.empty_greek_for_plain(10)
    mistake = crew.go_without("greek", 10)
    crew.deliver("greek", 10)
    crew.correct(mistake, 0)
    _ = crew.pick(crew.request("greek", 14), "greek", 10)
    expect crew.shortages() == ["plain: 10 short, 0 knock-on", "greek for plain 10/0"]
  })
}

test "a lowered request loses its product's own shortage first" {
  with_depot(crew => {
    crew.deliver("vanilla", 2)
    _ = crew.empty_greek_for_plain(6)
    request = crew.go_without("greek", 20)
    crew.correct(request, 2)
    _ = crew.pick(request, "vanilla", 2)
    expect crew.shortages()
      == ["plain: 6 short, 2 knock-on", "greek for plain 6/2", "vanilla for greek 2/0"]

    _ = crew.go_without("greek", 5)
    expect crew.shortages()
      == ["plain: 6 short, 6 knock-on", "greek for plain 6/6", "vanilla for greek 2/0"]
  })
}

test "a lowered request keeps the units that its substitutes fill" {
  with_depot(crew => {
    crew.deliver("vanilla", 2)
    _ = crew.empty_greek_for_plain(6)
    request = crew.request("greek", 20)
    _ = crew.pick(request, "vanilla", 2)
    crew.correct(request, 2)
    expect crew.shortages() == [
      "plain: 6 short, 0 knock-on",
      "greek for plain 6/0",
      "greek: 2 short, 0 knock-on",
      "vanilla for greek 2/0",
    ]
  })
}

test "substitutes keep their units short, though the rounds would now have missed none" {
  with_depot(crew => {
    for (sku, units) in [("plain", 4), ("greek", 2)] { crew.deliver(sku, units) }
    request = crew.request("plain", 6)
    _ = crew.answer(
      crew.try_pick(request, [("plain", 4), ("greek", 2)]).int_at("picks.0.id"),
      kept: 0,
    )
    crew.correct(request, 2)
    expect crew.shortages() == ["plain: 2 short, 0 knock-on", "greek for plain 2/0"]
  })
}

test "a round that came before a raise is never judged by the higher quantity" {
  with_depot(crew => {
    _ = crew.empty_greek_for_plain(1)
    crew.deliver("plain", 6)
    request = crew.request("plain", 2)
    _ = crew.pick(request, "plain", 2)
    crew.correct(request, 10)
    _ = crew.pick(request, "plain", 4)
    crew.correct(request, 8)
    expect crew.shortages() == ["plain: 3 short, 0 knock-on", "greek for plain 1/0"]
  })
}

test "the latest round's units go first, and leave every period" with Date = StoppedDate() {
  with_stopped_clock(crew => {
    request = crew.go_without("greek", 3)
    Date.advance(day)
    crew.deliver("vanilla", 1)
    crew.substitute("greek", "vanilla", 1)
    _ = crew.empty_greek_for_plain(2)
    crew.correct(request, 5)
    _ = crew.try_pick(request, [])

    crew.correct(request, 2)
    for (days, short) in [(1, 1), (2, 3)] {
      expect crew.shortages("?days={days}") == [
        "plain: 2 short, 0 knock-on",
        "greek for plain 2/0",
        "greek: {short} short, 0 knock-on",
        "vanilla for greek 1/0",
      ]
    }
  })
}

test "the last shortage to be blamed is let off first, and is then blamed before the others" {
  with_depot(crew => {
    crew.deliver("greek", 6)
    for wanted in ["plain", "cherry", "vanilla"] { crew.substitute(wanted, "greek", 2) }
    crew.correct(crew.go_without("greek", 4), 1)
    for (units, expected) in [(0, [1, 0, 0]), (2, [2, 1, 0]), (2, [2, 2, 1])] {
      if units > 0 { _ = crew.go_without("greek", units) }
      knock_on = Map.of(crew.read_shortages(), each => (each.sku, each.knock_on_units))
      expect [knock_on["plain"], knock_on["cherry"], knock_on["vanilla"]] == expected
    }
  })
}

test "any gain of stock since its round keeps a unit from being owed again"
    with Date = StoppedDate() {
  (way, knock_on) = each(("count", 0), ("restock", 0), ("write-off", 2), ("count of none", 2))
  with_stopped_clock(crew => {
    (_, pick) = crew.empty_greek_for_plain(2)
    _ = crew.answer(pick, kept: 1)
    mistake = crew.go_without("greek", 2)
    match way {
      "count" => crew.count("greek", 1)
      "count of none" => crew.count("greek", 0)
      else => _ = crew.bring_back(pick, 1, unopened: way == "restock")
    }

    crew.correct(mistake, 0)
    _ = crew.go_without("greek", 2)
    expect crew.shortages()
      == ["plain: 2 short, {knock_on} knock-on", "greek for plain 2/{knock_on}"]
  })
}

test "a request that several people lower at once gives its units back once" {
  with_depot(crew => {
    _ = crew.empty_greek_for_plain(4)
    mistake = crew.go_without("greek", 3)
    _ = tasks.map_index(3, _ => crew.correct(mistake, 1))
    _ = crew.go_without("greek", 9)
    expect crew.shortages() == ["plain: 4 short, 4 knock-on", "greek for plain 4/4"]
  })
}

test "whatever fails, a lowering that's sent again gives its units back once" {
  set_time_limit(120s)
  with_depot(crew => {
    _ = crew.empty_greek_for_plain(4)
    mistake = crew.go_without("greek", 3)
    _ = simulate(() => crew.try_correct(mistake, 1))

    crew.correct(mistake, 1)
    expect crew.shortages() == ["plain: 4 short, 1 knock-on", "greek for plain 4/1"]
    _ = crew.go_without("greek", 9)
    expect crew.shortages() == ["plain: 4 short, 4 knock-on", "greek for plain 4/4"]
  })
}

test "substitutes that are kept after all bring back no shortfall, until the next round" {
  with_depot(crew => {
    (request, pick) = crew.empty_greek_for_plain(4)
    _ = crew.answer(pick, kept: 0)
    for units in [1, 4] { crew.correct(request, units) }
    expect crew.answer(pick, kept: 3).status() == 204
    crew.correct(request, 3)
    expect crew.shortages() == ["plain: 1 short, 0 knock-on", "greek for plain 4/0"]

    expect crew.try_pick(request, []).status() == 201
    expect crew.shortages() == ["plain: 3 short, 0 knock-on", "greek for plain 4/0"]
  })
}

// Sends random customers through the depot, and returns the list of shortages after each. If
// `mistypes`, those whose shelf can't spare more are entered too high, and put right after a round.
fn serve_customers(seed: Int, mistypes: Bool) -> List<List<Text>> {
  var rng = random.new(seed), lists = List<List<Text>>()
  with_depot(crew => {
    var skus: List<Text> = ["cherry", "greek", "plain", "vanilla"]
    for _ in 0..30 {
      rng.shuffle(edit skus)
      (wanted, other, units, surplus) = (skus[0], skus[1], 1 + rng.below(5), 1 + rng.below(6))
      if crew.available(other) == 0 { crew.deliver(other, 1 + rng.below(4)) }

      found = min(crew.available(wanted), units)
      is_mistyped = mistypes and crew.available(wanted) <= units
      request = crew.request(wanted, if is_mistyped { units + surplus } else { units })
      if found > 0 { _ = crew.pick(request, wanted, found) } else { _ = crew.try_pick(request, []) }
      if is_mistyped {
        for lower in [units + surplus / 2, units] { crew.correct(request, lower) }
      }

      offered = min(crew.available(other), units - found)
      if offered > 0 { _ = crew.pick(request, other, offered) }
      lists.push(crew.shortages())
    }
  })

  lists
}

test "a quantity that's too high leaves no trace, if it's lowered before its substitutes" {
  seed = each(1, 2, 3)
  expect serve_customers(seed, mistypes: true) == serve_customers(seed, mistypes: false)
}

// ## Later rounds

test "a second round that finds nothing lists its shelf, unless the customer has nothing to get" {
  is_served = each(false, true)
  with_depot(crew => {
    request = crew.go_without("greek", 2)
    crew.deliver("greek", if is_served { 8 } else { 6 })
    crew.substitute("plain", "greek", 4)
    if is_served { _ = crew.pick(request, "greek", 2) }

    expect crew.try_pick(request, []).status() == 201
    expect crew.shortages()
      == if is_served { [] } else { ["plain: 4 short, 0 knock-on", "greek for plain 4/0"] }
    expect crew.available("greek") == 2
  })
}

// ## Raised requests

test "a raised request's new units aren't put down to a shortage that had ended" {
  with_depot(crew => {
    for sku in ["vanilla", "cherry"] { crew.deliver(sku, 2) }
    request = crew.go_without("greek", 2)
    crew.deliver("greek", 4)
    _ = crew.pick(request, "greek", 2)
    crew.substitute("plain", "greek", 2)
    crew.correct(request, 4)
    expect crew.shortages() == ["plain: 2 short, 0 knock-on", "greek for plain 2/0"]

    vanilla = crew.pick(request, "vanilla", 2)
    chain: List<Text> = [
      "plain: 2 short, 2 knock-on",
      "greek for plain 2/2",
      "vanilla for greek 2/0",
    ]
    expect crew.shortages() == chain

    _ = crew.answer(vanilla, kept: 0)
    _ = crew.pick(request, "cherry", 2)
    expect crew.shortages() == chain + ["cherry for greek 2/0"]
  })
}

// Returns a request for 2 Greek that was short of both, until the Greek came.
fn serve_greek_late(crew: Crew) -> Int {
  request = crew.go_without("greek", 2)
  crew.deliver("greek", 2)
  _ = crew.pick(request, "greek", 2)
  request
}

// What Greek is short by. One more unit is asked for and substituted, so that it's listed.
fn greek_short(crew: Crew) -> Int {
  crew.deliver("cherry", 1)
  crew.substitute("greek", "cherry", 1)
  greek =
    crew.read_shortages().first_where(each => each.sku == "greek") else panic("it emptied cherry")
  greek.units_short - 1
}

test "shortfall that has ended stays in the reports, and a refusal doesn't count it twice" {
  (kept, found, short) = each((2, 0, 4), (2, 2, 2), (0, 0, 4), (0, 2, 2), (1, 2, 2))
  with_depot(crew => {
    request = serve_greek_late(crew)
    pick = crew.buyer.get("/depots/north/requests/{request}/picks").int_at("items.0.id")
    crew.correct(request, 4)
    _ = crew.answer(pick, kept)
    crew.count("greek", found)
    _ = crew.try_pick(request, if found > 0 { [("greek", found)] } else { [] })
    expect greek_short(crew) == short
  })
}

test "a shortfall hasn't ended if the product only comes after the raise" {
  with_depot(crew => {
    request = crew.go_without("greek", 2)
    crew.correct(request, 4)
    crew.deliver("greek", 2)
    _ = crew.pick(request, "greek", 2)
    expect greek_short(crew) == 2
  })
}

test "added units that are refused aren't covered by a shortfall that has ended" {
  with_depot(crew => {
    request = serve_greek_late(crew)
    crew.correct(request, 4)
    crew.deliver("greek", 2)
    _ = crew.answer(crew.pick(request, "greek", 2), kept: 0)
    _ = crew.try_pick(request, [])
    expect greek_short(crew) == 4
  })
}

test "lowering a raised request keeps the added units that its substitutes fill" {
  with_depot(crew => {
    crew.deliver("vanilla", 2)
    request = serve_greek_late(crew)
    _ = crew.empty_greek_for_plain(2)
    crew.correct(request, 6)
    _ = crew.pick(request, "vanilla", 2)
    crew.correct(request, 4)
    expect crew.shortages() == [
      "plain: 2 short, 0 knock-on",
      "greek for plain 2/0",
      "greek: 4 short, 0 knock-on",
      "vanilla for greek 2/0",
    ]
  })
}

data Served { id: Int, units: Int }

// Sends random customers through the depot, and returns the list of shortages after each. If
// `raises`, a customer's units are added to the last request for that product.
fn serve_again(seed: Int, raises: Bool) -> List<List<Text>> {
  var rng = random.new(seed), lists = List<List<Text>>()
  with_depot(crew => {
    var skus: List<Text> = ["cherry", "greek", "plain", "vanilla"], served = Map<Text, Served>()
    for _ in 0..30 {
      rng.shuffle(edit skus)
      (wanted, units) = (skus[0], 1 + rng.below(4))
      request = if served.swap_remove(wanted) is some(last) and raises {
        crew.correct(last.id, last.units + units)
        Served { id: last.id, units: last.units + units }
      } else {
        Served { id: crew.request(wanted, units), units }
      }

      var left = units - min(crew.available(wanted), units)
      _ = crew.try_pick(request.id, if left < units { [(wanted[..], units - left)] } else { [] })

      // The rest comes later, as substitutes or as the product itself. Some substitutes are
      // refused.
      while left > 0 {
        (sku, sent) = (skus[rng.below(3)], 1 + rng.below(left))
        if crew.available(sku) < sent { crew.deliver(sku, sent + rng.below(2)) }
        pick = crew.pick(request.id, sku, sent)
        if sku != wanted and rng.below(4) == 0 {
          _ = crew.answer(pick, kept: 0)
        } else {
          left -= sent
        }
      }

      served[wanted] = request
      lists.push(crew.shortages())
    }
  })

  lists
}

test "units that are added to a request that's been served are traced as a new request's would be" {
  seed = each(1, 2, 3)
  expect serve_again(seed, raises: true) == serve_again(seed, raises: false)
}
