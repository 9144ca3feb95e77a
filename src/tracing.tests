import keys
import random
import sql
import server/scenarios
import ./scene { Crew, breaks, query_texts, with_depot }

with scenarios
with Keys, keys.KeyChecks = scene.test_keys()

// Returns each shortfall that's been recorded, as "units sku < root".
fn shortfalls() -> List<Text> {
  query_texts("select units || ' ' || sku || ' < ' || root from shortfall order by id")
}

test "a shelf that substitutes emptied passes on the blame for as much as it lent" {
  with_depot(crew => {
    crew.deliver("greek", 3)
    crew.substitute("plain", "greek", 2)
    _ = crew.pick(crew.request("greek", 4), "greek", 1)
    expect shortfalls() == ["2 plain < plain", "1 greek < greek", "2 greek < plain"]
  })
}

test "a shelf that's been made good has only itself to blame" {
  for way in ["delivery", "count", "return"] {
    with_depot(crew => {
      (_, pick) = crew.empty_greek_for_plain(2)
      _ = crew.answer(pick, kept: 0)

      match way {
        "delivery" => crew.deliver("greek", 2)
        "count" => crew.count("greek", 2)
        else => _ = crew.bring_back(pick, 2, unopened: true)
      }

      _ = crew.pick(crew.request("greek", 3), "greek", 2)
      expect shortfalls() == ["2 plain < plain", "1 greek < greek"]
    })
  }
}

test "a substitute that's written off is still missed" {
  with_depot(crew => {
    (_, pick) = crew.empty_greek_for_plain(2)
    _ = crew.answer(pick, kept: 0)
    _ = crew.bring_back(pick, 2, unopened: false)
    _ = crew.go_without("greek", 1)
    expect shortfalls() == ["2 plain < plain", "1 greek < plain"]
  })
}

test "a replacement for a refusal has the same root, and adds no shortfall" {
  with_depot(crew => {
    for sku in ["greek", "vanilla", "cherry"] { crew.deliver(sku, 1) }
    crew.substitute("plain", "greek", 1)
    request = crew.go_without("greek", 1)
    _ = crew.answer(crew.pick(request, "vanilla", 1), kept: 0)
    _ = crew.pick(request, "cherry", 1)
    _ = crew.go_without("cherry", 1)
    expect shortfalls() == ["1 plain < plain", "1 greek < plain", "1 cherry < plain"]
  })
}

fn loans_of_cherry() -> List<Text> {
  query_texts("select units || ' < ' || root from loan where sku = 'cherry' order by place")
}

test "a later round skips the causes that the customer's substitutes have used, and no others" {
  with_depot(crew => {
    for (sku, units) in [("greek", 2), ("vanilla", 9), ("cherry", 9)] { crew.deliver(sku, units) }
    crew.substitute("plain", "greek", 1)
    request = crew.request("greek", 4)
    vanilla = crew.try_pick(request, [("greek", 1), ("vanilla", 2)]).int_at("picks.1.id")
    expect shortfalls() == ["1 plain < plain", "2 greek < greek", "1 greek < plain"]

    // They still hold one Greek and one vanilla, and only the vanilla is a substitute.
    _ = crew.answer(vanilla, kept: 1)
    _ = crew.pick(request, "cherry", 2)
    expect loans_of_cherry() == ["1 < greek", "1 < plain"]
  })
}

test "substitutes fill the units that a later round adds after the request's earlier ones" {
  with_depot(crew => {
    for (sku, units) in [("greek", 2), ("cherry", 9)] { crew.deliver(sku, units) }
    crew.substitute("plain", "greek", 1)
    request = crew.request("greek", 2)
    _ = crew.answer(crew.pick(request, "greek", 1), kept: 0)
    expect shortfalls() == ["1 plain < plain", "1 greek < plain"]

    _ = crew.pick(request, "cherry", 1)
    expect shortfalls() == ["1 plain < plain", "1 greek < plain", "1 greek < greek"]
    expect loans_of_cherry() == ["1 < plain"]
    _ = crew.pick(request, "cherry", 1)
    expect loans_of_cherry() == ["1 < plain", "1 < greek"]
  })
}

// Sends substitutes until the customer has `units` of them. On the way they refuse any part of any
// pick, and those units go back on the shelf.
fn fill_with_refusals(crew: Crew, edit rng: random.Rng, request: Int, units: Int) {
  var held = List<(Int, Int)>(), waiting = units
  while waiting > 0 {
    sent = 1 + rng.below(min(waiting, 3))
    held.push((crew.pick(request, "vanilla", sent), sent))
    waiting -= sent

    edit pick = held[rng.below(held.size)]
    refused = rng.below(pick.1 + 1)
    if refused == 0 { continue }
    pick.1 -= refused
    waiting += refused
    expect crew.answer(pick.0, kept: pick.1).status() == 204
    expect crew.bring_back(pick.0, refused, unopened: true).text_at("verdict") == "restocked"
  }
}

test "whatever is refused and replaced, each shortage ends up with just the substitutes it caused" {
  var rng = random.new(each(1, 2, 3))
  with_depot(crew => {
    crew.deliver("vanilla", 1000)
    var caused = Map<Text, Int>()
    for _ in 0..5 {
      // Cherry and plain take all of the Greek, and then a customer asks for more than they took.
      (cherry, plain, own) = (1 + rng.below(3), 1 + rng.below(3), 1 + rng.below(3))
      crew.deliver("greek", cherry + plain)
      crew.substitute("cherry", "greek", cherry)
      crew.substitute("plain", "greek", plain)
      wanted = cherry + plain + own
      fill_with_refusals(crew, edit rng, crew.request("greek", wanted), wanted)

      for (root, units) in [("cherry", cherry), ("greek", own), ("plain", plain)] {
        caused.get_or_insert(root, 0) += units
      }

      lent = query_texts("select units || ' < ' || root from loan order by root")
      expect lent == caused.map((root, units) => "{units} < {root}")
    }
  })
}

// Picks the last 2 Greek for a request, and puts `explained` units down to plain's shortage.
fn add_substitute(request: Int, explained: Int) -> sql.Statement {
  """
    with added as (
      insert into pick (id, depot_id, request_id, round_number, sku, units, picked_at, return_by)
      values (1, 'north', {request}, 1, 'greek', 2, now(), now() + interval '1 hour')
    ), cause as (
      insert into pick_cause select 'north', 1, place, 'plain', 'plain', 1
      from generate_series(1, {explained}::int) place
    )
    insert into movement (depot_id, sku, number, reason, change, balance, pick_id, at)
    values ('north', 'greek', 2, 'pick', -2, 0, 1, now())
    """
}

test "the database refuses a substitute unless each unit is for one shortage" {
  with_depot(crew => {
    crew.deliver("greek", 2)
    request = crew.go_without("plain", 2)

    rule = "substitute_is_for_a_shortage"
    for explained in [0, 1, 3] { expect breaks(rule, add_substitute(request, explained)) }
    expect not breaks(rule, add_substitute(request, 2)) and crew.available("greek") == 0
  })
}

fn add_shortfall(request: Int, sku: Str, units: Int) -> sql.Statement {
  """
    with first_round as (
      insert into round select depot_id, id, 1, units, units, 0 from request where id = {request}
      on conflict do nothing)
    insert into shortfall (depot_id, request_id, round_number, sku, root, via, units, at, last_movement)
    values ('north', {request}, 1, {sku}, {sku}, {sku}, {units}, now(), 0)
    """
}

const too_little: Str = "shortfall_covers_each_round"
const too_much: Str = "shortfall_is_what_a_round_missed"

test "the database refuses a shortfall that isn't exactly what was missing" {
  with_depot(crew => {
    crew.deliver("plain", 2)
    (half_found, unpicked) = (crew.request("plain", 4), crew.request("plain", 3))
    _ = crew.pick(half_found, "plain", 2)

    expect breaks(too_much, add_shortfall(half_found, "plain", 1))
    expect breaks(too_little, add_shortfall(unpicked, "plain", 2))
    expect breaks(too_much, add_shortfall(unpicked, "plain", 4))
    expect breaks(too_little, "insert into round values ('north', {unpicked}, 1, 3, 3, 0)")
    expect breaks("shortfall_is_of_its_product", add_shortfall(unpicked, "greek", 3))
    expect not breaks(too_much, add_shortfall(unpicked, "plain", 3))
    expect shortfalls() == ["2 plain < plain", "3 plain < plain"]

    expect breaks("shortfall_only_shrinks", "update shortfall set root = 'greek'")
    expect breaks("shortfall_only_shrinks", "update shortfall set units = units + 1")
    expect breaks(too_little, "update shortfall set units = units - 1")
    expect breaks(too_little, "delete from shortfall where request_id = {unpicked}")
    expect breaks(
      "round_is_kept",
      """
        with undone as (delete from round where request_id = {unpicked})
        delete from shortfall where request_id = {unpicked}
        """,
    )
  })
}

// Records a round of a request for 4 that says it left `missing` units missing, and adds `added` to
// the shortfall.
fn add_round(request: Int, number: Int, missing: Int?, added: Int) -> sql.Statement {
  """
    with later as (
      insert into round values ('north', {request}, {number}, {missing}, 4, {4 - (missing else 0)}))
    insert into shortfall (depot_id, request_id, round_number, sku, root, via, units, at, last_movement)
    select 'north', {request}, {number}, 'plain', 'plain', 'plain', {added}, now(), 0 where {added} > 0
    """
}

test "the database lets only a round add to a shortfall, and by just what's newly missing" {
  with_depot(crew => {
    crew.deliver("plain", 3)
    request = crew.request("plain", 4)
    _ = crew.answer(crew.pick(request, "plain", 3), kept: 1)

    expect breaks(too_much, add_shortfall(request, "plain", 2))
    for added in [0, 1] { expect breaks(too_little, add_round(request, 2, 3, added)) }
    expect breaks(too_much, add_round(request, 2, 3, 3))
    expect breaks("round_says_what_is_missing", add_round(request, 2, none, 0))
    expect breaks("round_says_what_is_missing", add_round(request, 2, 2, 1))
    expect breaks("round_says_what_is_missing", add_round(request, 2, 4, 3))
    for (asked, served) in [(3, 2), (4, 3)] {
      expect breaks(
        "round_says_what_was_asked",
        "insert into round values ('north', {request}, 2, 3, {asked}, {served})",
      )
    }

    expect not breaks(too_much, add_round(request, 2, 3, 2))
    expect shortfalls() == ["1 plain < plain", "2 plain < plain"]

    expect breaks(too_much, add_round(request, 3, 3, 1))
    expect breaks("round_is_only_lowered", "update round set units_missing = 0 where number = 1")
    expect breaks("round_is_only_lowered", "update round set units_asked = 3")
  })
}

// Lowers the only request to 2, and says that its round `asked` for so many and left it `short`.
fn lower_to_2(asked: Int, short: Int) -> sql.Statement {
  """
    with lowered as (update request set units = 2),
      judged as (update round set units_asked = {asked} where units_asked <> {asked})
    update shortfall set units = {short} where units <> {short}
    """
}

test "the database has a lower quantity take back just what its rounds would no longer miss" {
  with_depot(crew => {
    _ = crew.go_without("plain", 5)
    rule = "lowering_takes_back_shortfall"
    expect breaks(rule, lower_to_2(asked: 5, short: 5))
      and breaks(rule, lower_to_2(asked: 2, short: 3))
    expect breaks(too_little, lower_to_2(asked: 2, short: 1))
    expect not breaks(rule, lower_to_2(asked: 2, short: 2)) and shortfalls() == ["2 plain < plain"]
  })
}
