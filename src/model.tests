// Runs long, busy days on the server and on a plain model, and compares them. The model follows
// SPEC.md and NOTES.md one unit at a time, and calls none of the server's code.
import json { Json }
import keys
import random
import server/scenarios { move_clock }
import ./scene { Crew, with_depot }

with scenarios
with Keys, keys.KeyChecks = scene.test_keys()

const skus: List<Text> = ["cherry", "greek", "plain", "vanilla"]

data Lent { shelf: Text, root: Text, via: Text, is_missed: Bool = false }
data Effect { shelf: Text, root: Text, via: Text, is_short: Bool }
data Asked { id: Int, sku: Text, units: Int, roots: List<Text>? = none }
data Sent { id: Int, request: Int, sku: Text, units: Int, minute: Int, kept: Int, back: Int = 0 }

data Model {
  minute: Int = 0,
  stock: Map<Text, Int> = Map.of(skus, sku => (sku, 0)),
  requests: List<Asked> = [],
  picks: List<Sent> = [],
  lent: List<Lent> = [],
  effects: List<Effect> = [],
}

fn Model.add_unit(edit self, sku: Text, via: Text? = none) {
  @stock[sku] += 1
  oldest = @lent.find_where(unit => unit.shelf == sku and (via is none or via == unit.via))
  if oldest is some(at) { _ = @lent.remove(at) }
}

fn Model.look_at_shelf(edit self, sku: Text) {
  if @stock[sku] > 0 { return }
  for edit unit in @lent {
    if unit.shelf != sku or unit.is_missed { continue }
    unit.is_missed = true
    @effects.push(Effect { shelf: sku, root: unit.root, via: unit.via, is_short: false })
  }
}

// Returns the root of the shortage that one missing unit is blamed on.
fn Model.go_without(edit self, sku: Text) -> Text {
  var cause = Lent { shelf: sku, root: sku, via: sku }
  if @stock[sku] == 0 and @lent.find_where(unit => unit.shelf == sku) is some(at) {
    cause = @lent.remove(at)
  }

  @effects.push(Effect { shelf: sku, root: cause.root, via: cause.via, is_short: true })
  cause.root
}

// Returns false if the round should be refused.
fn Model.round(edit self, index: Int, items: [(Text, Int)]) -> Bool {
  request = copy @requests[index]
  earlier = @picks.filter(pick => pick.request == index)
  if earlier.sum(pick => pick.kept) + items.sum(item => item.1) > request.units { return false }
  if items.any(((sku, units)) => units > @stock[sku]) { return false }
  for (sku, units) in items { @stock[sku] -= units }

  found = items.filter(item => item.0 == request.sku).sum(item => item.1)
  if request.roots is none or found > 0 { @look_at_shelf(request.sku) }
  if request.roots is none {
    has_loans = @stock[request.sku] == 0
    explained = if has_loans { @lent.count(unit => unit.shelf == request.sku) } else { 0 }
    var roots = List<Text>()
    for missing in 0..request.units - found {
      root = @go_without(request.sku)
      if missing < explained { roots.push(root) } else { roots.insert(0, root) }
    }

    @requests[index].roots = roots
  }

  var next = earlier.filter(pick => pick.sku != request.sku).sum(pick => pick.kept)
  for (sku, units) in items {
    if sku == request.sku { continue }
    for _ in 0..units {
      root = @requests[index].roots?.get(next) else break
      unit = Lent { shelf: sku, root, via: request.sku }
      @lent.insert((@lent.find_last_where(other => other == unit) else @lent.size - 1) + 1, unit)
      next += 1
    }

    @look_at_shelf(sku)
  }

  true
}

fn send_round(crew: Crew, edit model: Model, edit rng: random.Rng, request: Int) {
  var items = List<(Text, Int)>(), left = model.requests[request].units
  wanted = copy model.requests[request].sku

  // Pickers usually offer the next product along, which is how chains form.
  var others = skus.filter(sku => sku > wanted) + skus.filter(sku => sku < wanted)
  if rng.below(4) == 0 { rng.shuffle(edit others) }

  // Mostly take all that's there, the requested product first, and sometimes any amount at all.
  for sku in [copy wanted] + others[..1 + rng.below(2)] {
    units = if rng.below(5) == 0 { rng.below(3) } else { min(max(left, 0), model.stock[sku]) }
    if units > 0 { items.push((copy sku, units)) }
    left -= units
  }

  reply = crew.try_pick(model.requests[request].id, items.map(item => (item.0[..], item.1)))
  if not model.round(request, items) {
    expect reply.status() == 409
    return
  }

  for at, (sku, units) in items {
    id = reply.int_at("picks.{at}.id")
    model.picks.push(Sent { id, request, sku, units, minute: model.minute, kept: units })
  }
}

// Has the customer answer one of the last few picks, and brings some of it back.
fn send_refusal(crew: Crew, edit model: Model, edit rng: random.Rng) {
  if model.picks.is_empty() { return }
  index = model.picks.size - 1 - rng.below(min(model.picks.size, 6))
  var pick = copy model.picks[index]

  kept = rng.below(pick.units + 1)
  expect crew.answer(pick.id, kept).status() == if kept <= pick.kept { 204 } else { 409 }
  pick.kept = min(kept, pick.kept)

  (units, unopened) = (1 + rng.below(2), rng.below(4) > 0)
  is_accepted = pick.kept + pick.back + units <= pick.units
  expect crew.bring_back(pick.id, units, unopened).status() == if is_accepted { 201 } else { 409 }
  if is_accepted { pick.back += units }
  if is_accepted and unopened and model.minute - pick.minute <= 60 {
    for _ in 0..units {
      model.add_unit(pick.sku, via: copy model.requests[pick.request].sku)
    }
  }

  model.picks[index] = pick
  if rng.below(2) == 0 { send_round(crew, edit model, edit rng, pick.request) }
}

fn take_step(crew: Crew, edit model: Model, edit rng: random.Rng) {
  (sku, units) = (skus[rng.below(skus.size)], 1 + rng.below(4))
  match rng.below(20) {
    0 => for rank, each_sku in skus {
      // The shelves get unequal amounts, so that they run out one after another.
      delivered = 1 + rank * 3 + rng.below(3)
      crew.deliver(each_sku, delivered)
      for _ in 0..delivered { model.add_unit(each_sku) }
    }
    1 => {
      crew.count(sku, units - 1)
      while model.stock[sku] < units - 1 { model.add_unit(sku) }
      model.stock[sku] = units - 1
    }
    2 => {
      move_clock(45m)
      model.minute += 45
    }
    3..=6 => send_refusal(crew, edit model, edit rng)
    else => {
      model.requests.push(Asked { id: crew.request(sku, units), sku, units })
      if rng.below(8) > 0 {
        send_round(crew, edit model, edit rng, model.requests.size - 1)
      }
    }
  }
}

data ListedLink { sku: Text, in_place_of: Text, units_taken: Int, units_short: Int }
data Listed is Json { sku: Text, units_short: Int, knock_on_units: Int, emptied: List<ListedLink> }

fn compare(crew: Crew, model: Model) {
  order = crew.buyer.get("/depots/north/corrected-order")
  for at, sku in skus {
    demand = model.requests.filter(each => each.sku == sku).sum(each => each.units)
    expect order.int_at("items.{at}.demand") == demand
    expect order.int_at("items.{at}.available") == model.stock[sku]
    expect order.int_at("items.{at}.order") == max(demand - model.stock[sku], 0)
  }

  listed = json.decode<List<Listed>>(crew.buyer.get("/depots/north/shortages").json_at("items"))
  for root in skus {
    (own, others) = (
      model.effects.filter(each => each.root == root and each.shelf == root),
      model.effects.filter(each => each.root == root and each.shelf != root),
    )

    shortage = listed.first_where(each => each.sku == root) else {
      expect others.is_empty()
      continue
    }

    expect shortage.units_short == own.count(each => each.is_short)
    expect shortage.knock_on_units == others.count(each => each.is_short)
    expect shortage.emptied.sum(link => link.units_taken + link.units_short) == others.size
    for link in shortage.emptied {
      effects = others.filter(each => each.shelf == link.sku and each.via == link.in_place_of)
      expect link.units_short == effects.count(each => each.is_short)
      expect link.units_taken == effects.count(each => not each.is_short)
    }
  }
}

test "the server agrees with a model that follows each unit" {
  set_time_limit(120s)
  var rng = random.new(each(1, 2, 3, 4, 5, 6))

  with_depot(crew => {
    var model = Model {}
    for step in 1..=400 {
      take_step(crew, edit model, edit rng)
      if step % 10 == 0 { compare(crew, model) }
    }

    // The day was busy enough for a shortage to reach a third shelf.
    expect model.effects.any(
      each => each.is_short and each.root != each.via and each.root != each.shelf
    )
  })
}
