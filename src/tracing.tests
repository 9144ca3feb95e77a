// Tests of which shortage is blamed for each missing unit and each substitute.
import keys
import random
import server/scenarios
import ./scene { Crew, query_texts, shortfalls, with_depot }

with scenarios
with Keys, keys.KeyChecks = scene.test_keys()

// ## Chains

test "a shelf that substitutes emptied passes on the blame for as much as it lent" {
  with_depot(crew => {
    crew.deliver("greek", 3)
    crew.substitute("plain", "greek", 2)
    _ = crew.pick(crew.request("greek", 4), "greek", 1)
    expect shortfalls() == ["2 plain < plain", "1 greek < greek", "2 greek < plain"]
  })
}

test "a chain that comes back to its root ends there" {
  with_depot(crew => {
    _ = crew.empty_greek_for_plain(1)
    crew.deliver("plain", 1)
    crew.substitute("greek", "plain", 1)
    _ = crew.go_without("plain", 1)

    expect crew.shortages() == ["plain: 2 short, 1 knock-on", "greek for plain 1/1"]
  })
}

test "a chain is traced to the shortage that began it, whatever is refused or in the books" {
  var rng = random.new(each(1..=12))
  with_depot(crew => {
    var chain: List<Text> = ["cherry", "greek", "plain", "vanilla"]
    rng.shuffle(edit chain)

    // Each product's customer gets all that the next shelf can spare, and the last gets nothing.
    // Nobody asks for more than was taken from their own, so the first product explains it all.
    var asked: List<Int> = [6 + rng.below(4)]
    for at in 1..chain.size { asked.push(asked[at - 1] - rng.below(2)) }

    // Some customers are first sent a few of what they asked for, or all of it, and refuse them.
    refused = asked.map(units => [0, 0, 1 + rng.below(units), units][rng.below(4)])
    for at, sku in chain {
      crew.count(sku, refused[at] + rng.below(3) + if at > 0 { asked[at] } else { 0 })
    }

    for at, sku in chain {
      request = crew.request(sku, asked[at])
      if refused[at] > 0 {
        _ = crew.answer(crew.pick(request, sku, refused[at]), kept: 0)
      }

      if chain.get(at + 1) is some(next) {
        _ = crew.pick(request, next, asked[at + 1])
      } else {
        expect crew.try_pick(request, []).status() == 201
      }
    }

    heading: List<Text> = ["{chain[0]}: {asked[0]} short, {asked[1..].sum()} knock-on"]
    links = [1, 2, 3].map(at => "{chain[at]} for {chain[at - 1]} {asked[at]}/{asked[at]}")
    expect crew.shortages() == heading + links
  })
}

// ## Making a shelf good

test "a shelf that's been made good has only itself to blame" {
  for way in ["delivery", "count", "return"] {
    with_depot(crew => {
      (_, pick) = crew.empty_greek_for_plain(2)
      _ = crew.answer(pick, kept: 0)

      match way {
        "delivery" => crew.deliver("greek", 2)
        "count" => crew.count("greek", 2)
        else => _ = crew.bring_back(pick, 2, unopened: true)
      }

      _ = crew.pick(crew.request("greek", 3), "greek", 2)
      expect shortfalls() == ["2 plain < plain", "1 greek < greek"]
    })
  }
}

test "a mistyped count makes good as much as it adds, and a recount doesn't undo that" {
  slip = each(40, 0)
  with_depot(crew => {
    crew.deliver("greek", 10)
    crew.substitute("plain", "greek", 6)
    for units in [slip, 4] { crew.count("greek", units) }
    _ = crew.pick(crew.request("greek", 10), "greek", 4)

    listed: List<Text> = ["plain: 6 short, 2 knock-on", "greek for plain 6/2"]
    expect crew.shortages() == if slip == 40 { [] } else { listed }
  })
}

test "a substitute that's written off is still missed" {
  with_depot(crew => {
    (_, pick) = crew.empty_greek_for_plain(2)
    _ = crew.answer(pick, kept: 0)
    _ = crew.bring_back(pick, 2, unopened: false)
    _ = crew.go_without("greek", 1)
    expect shortfalls() == ["2 plain < plain", "1 greek < plain"]
  })
}

test "a restocked substitute clears the shortage that it was picked for, and no other" {
  with_depot(crew => {
    crew.deliver("vanilla", 10)
    _ = crew.empty_greek_for_plain(5)
    crew.substitute("greek", "vanilla", 5)

    // Plain can't explain any more, so these are for Greek's own shortage. They all come back.
    refused = crew.pick(crew.request("greek", 4), "vanilla", 4)
    _ = crew.answer(refused, kept: 0)
    _ = crew.bring_back(refused, 4, unopened: true)
    _ = crew.pick(crew.request("vanilla", 9), "vanilla", 5)

    expect crew.shortages()
      == ["plain: 5 short, 9 knock-on", "greek for plain 5/5", "vanilla for greek 5/4"]
  })
}

test "a restocked substitute for a refused original clears only its own unit" {
  with_depot(crew => {
    crew.deliver("greek", 3)
    crew.substitute("plain", "greek", 1)

    // This customer refuses the plain that they asked for, and then its replacement.
    crew.deliver("plain", 1)
    request = crew.request("plain", 1)
    _ = crew.answer(crew.pick(request, "plain", 1), kept: 0)
    refused = crew.pick(request, "greek", 1)
    _ = crew.answer(refused, kept: 0)
    _ = crew.bring_back(refused, 1, unopened: true)

    _ = crew.pick(crew.request("greek", 3), "greek", 2)
    expect crew.shortages() == ["plain: 2 short, 1 knock-on", "greek for plain 1/1"]
  })
}

test "a shortage keeps its place in the order of blame, though its earliest unit comes back" {
  with_depot(crew => {
    crew.deliver("greek", 6)
    first = crew.pick(crew.request("plain", 1), "greek", 1)
    for wanted in ["cherry", "plain"] { crew.substitute(wanted, "greek", 2) }
    _ = crew.answer(first, kept: 0)
    expect crew.bring_back(first, 1, unopened: true).text_at("verdict") == "restocked"
    _ = crew.pick(crew.request("greek", 4), "greek", 2)

    expect crew.shortages() == [
      "plain: 3 short, 2 knock-on",
      "greek for plain 2/2",
      "cherry: 2 short, 0 knock-on",
      "greek for cherry 2/0",
    ]
  })
}

// ## Refused originals

test "a refused original that the shelf can't replace is a shortage, once" {
  with_depot(crew => {
    for sku in ["plain", "greek"] { crew.deliver(sku, 2) }
    request = crew.refuse_original("plain", 2)
    greek = crew.pick(request, "greek", 2)
    _ = crew.go_without("greek", 2)

    expected: List<Text> = ["plain: 2 short, 2 knock-on", "greek for plain 2/2"]
    expect crew.shortages() == expected

    _ = crew.answer(greek, kept: 0)
    expect crew.try_pick(request, []).status() == 201
    expect crew.shortages() == expected
    expect crew.column("demand") == [0, 2, 2, 0]
  })
}

test "a refused original is blamed on the shortage that took its replacement" {
  with_depot(crew => {
    for (sku, units) in [("greek", 5), ("vanilla", 2)] { crew.deliver(sku, units) }
    crew.substitute("plain", "greek", 3)
    _ = crew.pick(crew.refuse_original("greek", 2), "vanilla", 2)

    expect crew.shortages()
      == ["plain: 3 short, 2 knock-on", "greek for plain 3/2", "vanilla for greek 2/0"]
  })
}

test "a refused original that its own shelf replaces is no shortage" {
  with_depot(crew => {
    crew.deliver("greek", 9)
    crew.substitute("plain", "greek", 3)
    _ = crew.pick(crew.refuse_original("greek", 2), "greek", 2)
    crew.count("greek", 1)
    expect crew.shortages().is_empty()
  })
}

// ## Later rounds and replacements

test "a later round never lowers a shortfall" {
  with_depot(crew => {
    for (sku, units) in [("plain", 2), ("greek", 3)] { crew.deliver(sku, units) }
    request = crew.request("plain", 5)
    _ = crew.pick(request, "greek", 3)
    _ = crew.pick(request, "plain", 2)

    expect crew.shortages() == ["plain: 5 short, 0 knock-on", "greek for plain 3/0"]
  })
}

test "a replacement for a refusal has the same root, and adds no shortfall" {
  with_depot(crew => {
    for sku in ["greek", "vanilla", "cherry"] { crew.deliver(sku, 1) }
    crew.substitute("plain", "greek", 1)
    request = crew.go_without("greek", 1)
    _ = crew.answer(crew.pick(request, "vanilla", 1), kept: 0)
    _ = crew.pick(request, "cherry", 1)
    _ = crew.go_without("cherry", 1)
    expect shortfalls() == ["1 plain < plain", "1 greek < plain", "1 cherry < plain"]
  })
}

test "a replacement is for the same shortage as the substitute that was refused" {
  with_depot(crew => {
    expect scene.put_product(crew.buyer, "lemon").status() == 204
    for (sku, units) in [("greek", 1), ("vanilla", 9), ("cherry", 1), ("lemon", 1)] {
      crew.deliver(sku, units)
    }

    // The vanilla is for Greek's own shortage, and the cherry is for the unit that plain took.
    crew.substitute("plain", "greek", 1)
    request = crew.request("greek", 2)
    vanilla = crew.try_pick(request, [("vanilla", 1), ("cherry", 1)]).int_at("picks.0.id")
    _ = crew.answer(vanilla, kept: 0)
    _ = crew.pick(request, "lemon", 1)

    expect crew.shortages() == [
      "plain: 1 short, 1 knock-on",
      "greek for plain 1/1",
      "cherry for greek 1/0",
      "greek: 1 short, 0 knock-on",
      "lemon for greek 1/0",
    ]
  })
}

fn loans_of_cherry() -> List<Text> {
  query_texts("select units || ' < ' || root from loan where sku = 'cherry' order by place")
}

test "a later round skips the causes that the customer's substitutes have used, and no others" {
  with_depot(crew => {
    for (sku, units) in [("greek", 2), ("vanilla", 9), ("cherry", 9)] { crew.deliver(sku, units) }
    crew.substitute("plain", "greek", 1)
    request = crew.request("greek", 4)
    vanilla = crew.try_pick(request, [("greek", 1), ("vanilla", 2)]).int_at("picks.1.id")
    expect shortfalls() == ["1 plain < plain", "2 greek < greek", "1 greek < plain"]

    // They still hold one Greek and one vanilla, and only the vanilla is a substitute.
    _ = crew.answer(vanilla, kept: 1)
    _ = crew.pick(request, "cherry", 2)
    expect loans_of_cherry() == ["1 < greek", "1 < plain"]
  })
}

test "substitutes fill the units that a later round adds after the request's earlier ones" {
  with_depot(crew => {
    for (sku, units) in [("greek", 2), ("cherry", 9)] { crew.deliver(sku, units) }
    crew.substitute("plain", "greek", 1)
    request = crew.request("greek", 2)
    _ = crew.answer(crew.pick(request, "greek", 1), kept: 0)
    expect shortfalls() == ["1 plain < plain", "1 greek < plain"]

    _ = crew.pick(request, "cherry", 1)
    expect shortfalls() == ["1 plain < plain", "1 greek < plain", "1 greek < greek"]
    expect loans_of_cherry() == ["1 < plain"]
    _ = crew.pick(request, "cherry", 1)
    expect loans_of_cherry() == ["1 < plain", "1 < greek"]
  })
}

// Sends substitutes until the customer has `units` of them. On the way they refuse any part of any
// pick, and those units go back on the shelf.
fn fill_with_refusals(crew: Crew, edit rng: random.Rng, request: Int, units: Int) {
  var held = List<(Int, Int)>(), waiting = units
  while waiting > 0 {
    sent = 1 + rng.below(min(waiting, 3))
    held.push((crew.pick(request, "vanilla", sent), sent))
    waiting -= sent

    edit pick = held[rng.below(held.size)]
    refused = rng.below(pick.1 + 1)
    if refused == 0 { continue }
    pick.1 -= refused
    waiting += refused
    expect crew.answer(pick.0, kept: pick.1).status() == 204
    expect crew.bring_back(pick.0, refused, unopened: true).text_at("verdict") == "restocked"
  }
}

test "whatever is refused and replaced, each shortage ends up with just the substitutes it caused" {
  var rng = random.new(each(1, 2, 3))
  with_depot(crew => {
    crew.deliver("vanilla", 1000)
    var caused = Map<Text, Int>()
    for _ in 0..5 {
      // Cherry and plain take all of the Greek, and then a customer asks for more than they took.
      (cherry, plain, own) = (1 + rng.below(3), 1 + rng.below(3), 1 + rng.below(3))
      crew.deliver("greek", cherry + plain)
      crew.substitute("cherry", "greek", cherry)
      crew.substitute("plain", "greek", plain)
      wanted = cherry + plain + own
      fill_with_refusals(crew, edit rng, crew.request("greek", wanted), wanted)

      for (root, units) in [("cherry", cherry), ("greek", own), ("plain", plain)] {
        caused.get_or_insert(root, 0) += units
      }

      lent = query_texts("select units || ' < ' || root from loan order by root")
      expect lent == caused.map((root, units) => "{units} < {root}")
    }
  })
}
