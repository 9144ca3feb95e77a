// Tests of what the list of shortages shows. tracing.tests has which shortage is blamed.
import keys
import random
import tasks
import server/scenarios { day, move_clock }
import ./scene { Date, StoppedDate, with_depot, with_stopped_clock }

with scenarios
with Keys, keys.KeyChecks = scene.test_keys()

// ## The list

test "a chain of empty shelves is listed under the shortage that began it" {
  with_depot(crew => {
    for (sku, units) in [("vanilla", 3), ("cherry", 9)] { crew.deliver(sku, units) }
    _ = crew.empty_greek_for_plain(5)
    crew.substitute("greek", "vanilla", 3)
    crew.substitute("vanilla", "cherry", 1)

    expected: List<Text> = [
      "plain: 5 short, 4 knock-on",
      "greek for plain 5/3",
      "vanilla for greek 3/1",
    ]
    expect crew.shortages() == expected
    expect crew.picker.get("/depots/north/shortages").status() == 403

    move_clock(day * 8)
    expect crew.shortages().is_empty() and crew.shortages("?days=9") == expected
  })
}

test "shortages that share a shelf are each blamed for their part, the worst first" {
  with_depot(crew => {
    crew.deliver("greek", 5)
    crew.substitute("plain", "greek", 3)
    crew.substitute("cherry", "greek", 2)
    _ = crew.go_without("greek", 9)
    first: List<Text> = ["plain: 3 short, 3 knock-on", "greek for plain 3/3"]
    second: List<Text> = ["cherry: 2 short, 2 knock-on", "greek for cherry 2/2"]
    expect crew.shortages() == first + second

    next = crew.buyer.get("/depots/north/shortages?limit=1").text_at("next")
    expect crew.shortages("?after={next}") == second
  })
}

test "each part of a chain counts until it's exactly a period old" with Date = StoppedDate() {
  (query, days) = each(("", 7), ("?days=1", 1), ("?days=366", 366))
  with_stopped_clock(crew => {
    // Plain is short, then Greek runs out, and then its customers go without.
    crew.deliver("greek", 4)
    crew.substitute("plain", "greek", 3)
    Date.advance(1us)
    _ = crew.pick(crew.request("greek", 1), "greek", 1)
    Date.advance(1us)
    _ = crew.go_without("greek", 2)

    Date.advance(day * days - 3us)
    for (short, taken) in [(3, 3), (0, 3), (0, 0)] {
      expect crew.shortages(query)
        == ["plain: {short} short, 2 knock-on", "greek for plain {taken}/2"]
      Date.advance(1us)
    }

    expect crew.shortages(query).is_empty()
  })
}

test "units that a later round adds count from that round" with Date = StoppedDate() {
  with_stopped_clock(crew => {
    for sku in ["plain", "greek"] { crew.deliver(sku, 2) }
    request = crew.request("plain", 3)
    _ = crew.answer(crew.pick(request, "plain", 2), kept: 0)
    Date.advance(day)
    _ = crew.pick(request, "greek", 2)

    expect crew.shortages("?days=1") == ["plain: 2 short, 0 knock-on", "greek for plain 2/0"]
    expect crew.shortages("?days=2") == ["plain: 3 short, 0 knock-on", "greek for plain 2/0"]
  })
}

test "a shortage shows what's on order of its own product, and a receipt makes good what it took" {
  with_depot(crew => {
    _ = crew.empty_greek_for_plain(6)
    crew.place("S1", [("plain", 5), ("greek", 6)])
    _ = crew.go_without("greek", 2)

    expected: List<Text> = [
      "plain: 6 short, 2 knock-on, 5 on order, 5 overdue",
      "greek for plain 6/2",
    ]
    expect crew.shortages() == expected

    _ = crew.receive("S1", [("greek", 6)])
    _ = crew.pick(crew.request("greek", 9), "greek", 6)
    expect crew.shortages() == expected

    _ = scene.put_product(crew.buyer, "plain", lead_days: 1)
    crew.place("S2", [("plain", 3)])
    expect crew.shortages()
      == ["plain: 6 short, 2 knock-on, 8 on order, 5 overdue", "greek for plain 6/2"]
  })
}

// ## When a shelf has run out

test "a shortage is listed once the other shelf is empty, whoever took its last unit" {
  with_depot(crew => {
    crew.deliver("greek", 3)
    crew.substitute("plain", "greek", 2)
    expect crew.shortages().is_empty()

    _ = crew.pick(crew.request("greek", 1), "greek", 1)
    expect crew.shortages() == ["plain: 2 short, 0 knock-on", "greek for plain 2/0"]
  })
}

test "a shelf that a round finds empty passes on the blame, though the books show stock" {
  with_depot(crew => {
    for (sku, units) in [("greek", 7), ("vanilla", 4)] { crew.deliver(sku, units) }
    crew.substitute("plain", "greek", 6)
    crew.substitute("greek", "vanilla", 4)

    expect crew.shortages()
      == ["plain: 6 short, 4 knock-on", "greek for plain 6/4", "vanilla for greek 4/0"]
    expect crew.available("greek") == 1
    expect crew.column("order") == [0, 3, 6, 0]

    // Plain took only 6, so one of these is Greek's own shortage.
    _ = crew.go_without("greek", 3)
    expect crew.shortages()
      == ["plain: 6 short, 6 knock-on", "greek for plain 6/6", "vanilla for greek 4/0"]
  })
}

test "a second round that finds nothing lists its shelf, unless the customer has nothing to get" {
  is_served = each(false, true)
  with_depot(crew => {
    request = crew.go_without("greek", 2)
    crew.deliver("greek", if is_served { 8 } else { 6 })
    crew.substitute("plain", "greek", 4)
    if is_served { _ = crew.pick(request, "greek", 2) }

    expect crew.try_pick(request, []).status() == 201
    expect crew.shortages()
      == if is_served { [] } else { ["plain: 4 short, 0 knock-on", "greek for plain 4/0"] }
    expect crew.available("greek") == 2
  })
}

test "a round that's sent in parts lists a shelf that never ran out, but buys nothing for it" {
  with_depot(crew => {
    crew.deliver("greek", 10)
    crew.substitute("plain", "greek", 2)
    request = crew.request("greek", 4)
    for _ in 0..2 { _ = crew.pick(request, "greek", 2) }

    expect crew.shortages() == ["plain: 2 short, 2 knock-on", "greek for plain 2/2"]
    expect crew.line("greek", ["available", "demand", "order"]) == [4, 4, 0]
  })
}

test "a count of zero lists the shelf, once, and a delivery doesn't undo that" {
  with_depot(crew => {
    crew.deliver("greek", 7)
    crew.substitute("plain", "greek", 6)
    crew.count("greek", 0)

    expected: List<Text> = ["plain: 6 short, 0 knock-on", "greek for plain 6/0"]
    expect crew.shortages() == expected

    crew.count("greek", 0)
    crew.deliver("greek", 12)
    expect crew.shortages() == expected
  })
}

test "rounds and counts that find a shelf empty at once count each unit once" {
  with_depot(crew => {
    crew.deliver("greek", 6)
    crew.substitute("plain", "greek", 3)
    request = crew.refuse_original("greek", 2)

    _ = tasks.map_index(4, i => {
      if i % 2 == 0 {
        crew.count("greek", 0)
      } else {
        expect crew.try_pick(request, []).status() == 201
      }
    })

    expect crew.shortages() == ["plain: 3 short, 2 knock-on", "greek for plain 3/2"]
  })
}

// ## Which units count as taken

test "a substitute that's back before its shelf runs out isn't counted as taken" {
  with_depot(crew => {
    _ = crew.empty_greek_for_plain(5)
    crew.deliver("greek", 2)

    refused = crew.pick(crew.request("plain", 1), "greek", 1)
    _ = crew.answer(refused, kept: 0)
    _ = crew.bring_back(refused, 1, unopened: true)

    _ = crew.pick(crew.request("greek", 2), "greek", 2)
    expect crew.shortages() == ["plain: 6 short, 0 knock-on", "greek for plain 5/0"]
  })
}

test "a substitute that's back in time isn't counted as taken, though another shelf ran out" {
  with_depot(crew => {
    crew.deliver("vanilla", 1)
    _ = crew.empty_greek_for_plain(5)
    crew.deliver("greek", 2)

    refused = crew.pick(crew.request("plain", 1), "greek", 1)
    crew.substitute("plain", "vanilla", 1)
    _ = crew.answer(refused, kept: 0)
    _ = crew.bring_back(refused, 1, unopened: true)
    _ = crew.pick(crew.request("greek", 2), "greek", 2)

    expect crew.shortages()
      == ["plain: 7 short, 0 knock-on", "greek for plain 5/0", "vanilla for plain 1/0"]
  })
}

test "units aren't taken again when their shelf is partly refilled, and runs out again" {
  with_depot(crew => {
    _ = crew.empty_greek_for_plain(6)
    move_clock(day * 8)
    crew.deliver("greek", 2)
    _ = crew.pick(crew.request("greek", 2), "greek", 2)
    crew.count("greek", 0)
    expect crew.shortages().is_empty()
    expect crew.shortages("?days=9") == ["plain: 6 short, 0 knock-on", "greek for plain 6/0"]

    _ = crew.go_without("greek", 5)
    expect crew.shortages() == ["plain: 0 short, 4 knock-on", "greek for plain 0/4"]
  })
}

// A pick, with the units that are still off its shelf.
data Away { pick: Int, in_place_of: Text, units: Int, is_counted: Bool = false }

data Lender { sku: Text, stock: Int = 0, away: List<Away> = [] }

test "a unit counts as taken, once, exactly if it's away when its own shelf runs out" {
  var rng = random.new(each(1, 2, 3))
  with_depot(crew => {
    var shelves = [Lender { sku: "greek" }, Lender { sku: "vanilla" }]
    var taken = Map<(Text, Text), Int>()

    for _ in 0..120 {
      edit shelf = shelves[rng.below(2)]

      // Stock only arrives while nothing is away, so that it makes nothing good.
      if shelf.away.is_empty() {
        shelf.stock = 8
        crew.count(shelf.sku, shelf.stock)
      }

      if shelf.stock == 0 or (not shelf.away.is_empty() and rng.below(2) == 0) {
        edit refused = shelf.away[rng.below(shelf.away.size)]
        units = 1 + rng.below(refused.units)
        refused.units -= units
        shelf.stock += units
        _ = crew.answer(refused.pick, kept: refused.units)
        expect crew.bring_back(refused.pick, units, unopened: true).int_at("available")
          == shelf.stock
        shelf.away.retain(each => each.units > 0)
        continue
      }

      in_place_of = ["cherry", "plain"][rng.below(2)]
      units = 1 + rng.below(min(shelf.stock, 3))
      pick = crew.pick(crew.request(in_place_of, units), shelf.sku, units)
      shelf.away.push(Away { pick, in_place_of, units })
      shelf.stock -= units

      // The shelf runs out with this pick, or sometimes because the rest isn't there.
      if rng.below(5) == 0 {
        shelf.stock = 0
        crew.count(shelf.sku, 0)
      }

      if shelf.stock > 0 { continue }
      for edit each in shelf.away {
        if not each.is_counted {
          taken.get_or_insert((shelf.sku, each.in_place_of), 0) += each.units
        }

        each.is_counted = true
      }

      links = crew.read_shortages().flat_map(each => each.emptied)
      expect Map.of(links, each => ((each.sku, each.in_place_of), each.units_taken)) == taken
    }

    expect taken.size == 4
  })
}
