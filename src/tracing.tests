import keys
import random
import server/scenarios
import ./scene { Crew, query_texts, shortfalls, with_depot }

with scenarios
with Keys, keys.KeyChecks = scene.test_keys()

test "a shelf that substitutes emptied passes on the blame for as much as it lent" {
  with_depot(crew => {
    crew.deliver("greek", 3)
    crew.substitute("plain", "greek", 2)
    _ = crew.pick(crew.request("greek", 4), "greek", 1)
    expect shortfalls() == ["2 plain < plain", "1 greek < greek", "2 greek < plain"]
  })
}

test "a shelf that's been made good has only itself to blame" {
  for way in ["delivery", "count", "return"] {
    with_depot(crew => {
      (_, pick) = crew.empty_greek_for_plain(2)
      _ = crew.answer(pick, kept: 0)

      match way {
        "delivery" => crew.deliver("greek", 2)
        "count" => crew.count("greek", 2)
        else => _ = crew.bring_back(pick, 2, unopened: true)
      }

      _ = crew.pick(crew.request("greek", 3), "greek", 2)
      expect shortfalls() == ["2 plain < plain", "1 greek < greek"]
    })
  }
}

test "a substitute that's written off is still missed" {
  with_depot(crew => {
    (_, pick) = crew.empty_greek_for_plain(2)
    _ = crew.answer(pick, kept: 0)
    _ = crew.bring_back(pick, 2, unopened: false)
    _ = crew.go_without("greek", 1)
    expect shortfalls() == ["2 plain < plain", "1 greek < plain"]
  })
}

test "a replacement for a refusal has the same root, and adds no shortfall" {
  with_depot(crew => {
    for sku in ["greek", "vanilla", "cherry"] { crew.deliver(sku, 1) }
    crew.substitute("plain", "greek", 1)
    request = crew.go_without("greek", 1)
    _ = crew.answer(crew.pick(request, "vanilla", 1), kept: 0)
    _ = crew.pick(request, "cherry", 1)
    _ = crew.go_without("cherry", 1)
    expect shortfalls() == ["1 plain < plain", "1 greek < plain", "1 cherry < plain"]
  })
}

fn loans_of_cherry() -> List<Text> {
  query_texts("select units || ' < ' || root from loan where sku = 'cherry' order by place")
}

test "a later round skips the causes that the customer's substitutes have used, and no others" {
  with_depot(crew => {
    for (sku, units) in [("greek", 2), ("vanilla", 9), ("cherry", 9)] { crew.deliver(sku, units) }
    crew.substitute("plain", "greek", 1)
    request = crew.request("greek", 4)
    vanilla = crew.try_pick(request, [("greek", 1), ("vanilla", 2)]).int_at("picks.1.id")
    expect shortfalls() == ["1 plain < plain", "2 greek < greek", "1 greek < plain"]

    // They still hold one Greek and one vanilla, and only the vanilla is a substitute.
    _ = crew.answer(vanilla, kept: 1)
    _ = crew.pick(request, "cherry", 2)
    expect loans_of_cherry() == ["1 < greek", "1 < plain"]
  })
}

test "substitutes fill the units that a later round adds after the request's earlier ones" {
  with_depot(crew => {
    for (sku, units) in [("greek", 2), ("cherry", 9)] { crew.deliver(sku, units) }
    crew.substitute("plain", "greek", 1)
    request = crew.request("greek", 2)
    _ = crew.answer(crew.pick(request, "greek", 1), kept: 0)
    expect shortfalls() == ["1 plain < plain", "1 greek < plain"]

    _ = crew.pick(request, "cherry", 1)
    expect shortfalls() == ["1 plain < plain", "1 greek < plain", "1 greek < greek"]
    expect loans_of_cherry() == ["1 < plain"]
    _ = crew.pick(request, "cherry", 1)
    expect loans_of_cherry() == ["1 < plain", "1 < greek"]
  })
}

// Sends substitutes until the customer has `units` of them. On the way they refuse any part of any
// pick, and those units go back on the shelf.
fn fill_with_refusals(crew: Crew, edit rng: random.Rng, request: Int, units: Int) {
  var held = List<(Int, Int)>(), waiting = units
  while waiting > 0 {
    sent = 1 + rng.below(min(waiting, 3))
    held.push((crew.pick(request, "vanilla", sent), sent))
    waiting -= sent

    edit pick = held[rng.below(held.size)]
    refused = rng.below(pick.1 + 1)
    if refused == 0 { continue }
    pick.1 -= refused
    waiting += refused
    expect crew.answer(pick.0, kept: pick.1).status() == 204
    expect crew.bring_back(pick.0, refused, unopened: true).text_at("verdict") == "restocked"
  }
}

test "whatever is refused and replaced, each shortage ends up with just the substitutes it caused" {
  var rng = random.new(each(1, 2, 3))
  with_depot(crew => {
    crew.deliver("vanilla", 1000)
    var caused = Map<Text, Int>()
    for _ in 0..5 {
      // Cherry and plain take all of the Greek, and then a customer asks for more than they took.
      (cherry, plain, own) = (1 + rng.below(3), 1 + rng.below(3), 1 + rng.below(3))
      crew.deliver("greek", cherry + plain)
      crew.substitute("cherry", "greek", cherry)
      crew.substitute("plain", "greek", plain)
      wanted = cherry + plain + own
      fill_with_refusals(crew, edit rng, crew.request("greek", wanted), wanted)

      for (root, units) in [("cherry", cherry), ("greek", own), ("plain", plain)] {
        caused.get_or_insert(root, 0) += units
      }

      lent = query_texts("select units || ' < ' || root from loan order by root")
      expect lent == caused.map((root, units) => "{units} < {root}")
    }
  })
}
