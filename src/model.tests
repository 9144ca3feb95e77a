// Runs long, busy weeks on the server and on a plain model, and compares them. The model follows
// SPEC.md and NOTES.md one unit at a time, and calls none of the server's code.
import json { Json }
import keys
import random
import server/scenarios
import ./scene { Crew, Date, Link, Shortage, StoppedDate, query_texts, with_stopped_clock }

with scenarios
with Keys, keys.KeyChecks = scene.test_keys()
with Date = StoppedDate()

const skus: List<Text> = ["cherry", "greek", "plain", "vanilla"]

data Lent { shelf: Text, root: Text, via: Text, is_missed: Bool = false }
data Effect { shelf: Text, root: Text, via: Text, is_short: Bool, at: Moment, serial: Int = 0 }
data Cause { root: Text, via: Text }

// One unit that a customer went without. `serial` is its effect's.
data Missing {
  cause: Cause,
  round: Int,
  serial: Int,
  is_made_good: Bool = false,
  has_ended: Bool = false,
}

data Tried { asked: Int, held: Int }  // `held` leaves out the originals that ended a shortfall.

data Asked {
  id: Int,
  sku: Text,
  units: Int,
  at: Moment,
  rounds: List<Tried> = [],
  missing: List<Missing> = [],
}

data Terms { case_size: Int = 1, return_minutes: Int = 60, lead_days: Int = 0 }
data Awaited { ref: Text, sku: Text, due_at: Moment }  // One outstanding unit.

data Sent {
  id: Int = 0,
  request: Int,
  round: Int,
  sku: Text,
  units: Int,
  at: Moment,
  return_minutes: Int,
  causes: List<Cause>,  // For a substitute: the shortage that each unit was picked for.
  kept: Int,
  back: Int = 0,
  restocked: Int = 0,
  is_missed: Bool = false,
}

data Model {
  terms: Map<Text, Terms> = Map.of(skus, sku => (sku, Terms {})),
  stock: Map<Text, Int> = Map.of(skus, sku => (sku, 0)),
  requests: List<Asked> = [],
  picks: List<Sent> = [],
  lent: List<Lent> = [],
  effects: List<Effect> = [],
  last_serial: Int = 0,
  supplier_orders: Map<Text, List<Text>> = Map(),  // The products on each.
  awaited: List<Awaited> = [],
}

fn Model.gain_unit(edit self, sku: Text) {
  @stock[sku] += 1
  for edit request in @requests {
    if request.sku != sku { continue }
    for edit unit in request.missing { unit.is_made_good = true }
  }
}

fn Model.add_unit(edit self, sku: Text) {
  @gain_unit(sku)
  if @lent.find_where(unit => unit.shelf == sku) is some(at) { _ = @lent.remove(at) }
}

// Puts back the last unit of a pick that's still off its shelf.
fn Model.restock_unit(edit self, edit pick: Sent) {
  @gain_unit(pick.sku)
  pick.restocked += 1
  root = pick.causes.get(pick.units - pick.restocked)?.root else return
  via = @requests[pick.request].sku
  own_loan = @lent.find_where(unit => {
    unit.shelf == pick.sku
      and unit.root == root
      and unit.via == via
      and (pick.is_missed or not unit.is_missed)
  })

  if own_loan is some(at) { _ = @lent.remove(at) }
}

fn Model.run_out(edit self, sku: Text) {
  for edit pick in @picks {
    if pick.sku == sku { pick.is_missed = true }
  }

  for edit unit in @lent {
    if unit.shelf != sku or unit.is_missed { continue }
    unit.is_missed = true
    at = Date.now()
    @effects.push(Effect { shelf: sku, root: unit.root, via: unit.via, is_short: false, at })
  }
}

// Returns what one missing unit is blamed on. The picker is believed, whatever the books show.
fn Model.go_without(edit self, sku: Text, round: Int) -> Missing {
  @run_out(sku)
  var cause = Lent { shelf: sku, root: sku, via: sku }
  if @lent.find_where(unit => unit.shelf == sku) is some(at) { cause = @lent.remove(at) }

  @last_serial += 1
  @effects.push(Effect {
    shelf: sku,
    root: cause.root,
    via: cause.via,
    is_short: true,
    at: Date.now(),
    serial: @last_serial,
  })

  Missing { cause: Cause { root: cause.root, via: cause.via }, round, serial: @last_serial }
}

// A request's missing units that the customer holds no substitute for. Those that the product
// itself filled before a raise have ended.
fn Model.unfilled(self, index: Int) -> List<Missing> {
  request = @requests[index]
  var units = copy request.missing, originals = 0
  for number, round in request.rounds {
    for pick in @picks.filter(pick => pick.request == index and pick.round == number) {
      if pick.sku == request.sku { originals += pick.kept }
      for cause in pick.causes.first_items(pick.kept) {
        // It has none if that was taken back while the substitute was recorded as refused.
        at = units.find_where(unit => unit.cause == cause and not unit.has_ended) else continue
        _ = units.remove(at)
      }
    }

    if (request.rounds.get(number + 1)?.asked else request.units) <= round.asked { continue }
    short = request.missing.count(unit => unit.round <= number)
    while short - units.count(unit => unit.has_ended) + originals > round.asked {
      at = units.find_last_where(unit => unit.round <= number and not unit.has_ended) else break
      units[at].has_ended = true
    }
  }

  units
}

fn Model.correct(edit self, index: Int, units: Int) {
  is_lowered = units < @requests[index].units
  @requests[index].units = units
  if not is_lowered { return }

  for edit round in @requests[index].rounds { round.asked = min(round.asked, units) }
  short = max(@requests[index].rounds.map(round => round.asked - round.held).max() else 0, 0)

  sku = copy @requests[index].sku
  var spare = @unfilled(index)
  while @requests[index].missing.size > short {
    latest = spare.last()?.round else return
    own = spare.find_last_where(unit => unit.round == latest and unit.cause.via == sku)
    unit = spare.remove(own else spare.size - 1)
    @requests[index].missing.retain(other => other.serial != unit.serial)
    @effects.retain(effect => effect.serial != unit.serial)
    if own is none and not unit.is_made_good {
      @lent.insert(0, Lent {
        shelf: sku,
        root: unit.cause.root,
        via: unit.cause.via,
        is_missed: true,
      })
    }
  }
}

// Returns false if the round should be refused.
fn Model.round(edit self, index: Int, items: [(Text, Int)]) -> Bool {
  request = copy @requests[index]
  earlier = @picks.filter(pick => pick.request == index)
  if earlier.sum(pick => pick.kept) + items.sum(item => item.1) > request.units { return false }
  if items.any(((sku, units)) => units > @stock[sku]) { return false }
  for (sku, units) in items { @stock[sku] -= units }

  found = items.filter(item => item.0 == request.sku).sum(item => item.1)
  yet_to_get = request.units - earlier.sum(pick => pick.kept)
  if found < yet_to_get or @stock[request.sku] == 0 { @run_out(request.sku) }

  // Each requested unit that the customer doesn't hold is missing, and none is counted twice.
  ended = @unfilled(index).count(unit => unit.has_ended)
  held = found + earlier.filter(pick => pick.sku == request.sku).sum(pick => pick.kept) - ended
  var missing = copy request.missing
  while missing.size + held < request.units {
    is_explained = @lent.any(unit => unit.shelf == request.sku)
    missing.insert(
      if is_explained { missing.size } else { request.missing.size },
      @go_without(request.sku, request.rounds.size),
    )
  }

  @requests[index].missing = missing
  @requests[index].rounds.push(Tried { asked: request.units, held })

  var waiting = @unfilled(index).filter(unit => not unit.has_ended)
  for (sku, units) in items {
    var causes = List<Cause>()
    if sku != request.sku {
      for _ in 0..units {
        cause = waiting.remove(0).cause
        unit = Lent { shelf: sku, root: cause.root, via: request.sku }
        @lent.insert((@lent.find_last_where(other => other == unit) else @lent.size - 1) + 1, unit)
        causes.push(cause)
      }
    }

    return_minutes = @terms[sku].return_minutes
    @picks.push(Sent {
      request: index,
      round: request.rounds.size,
      sku,
      units,
      at: Date.now(),
      return_minutes,
      causes,
      kept: units,
    })

    if sku != request.sku and @stock[sku] == 0 { @run_out(sku) }
  }

  true
}

fn send_round(crew: Crew, edit model: Model, edit rng: random.Rng, request: Int, held: Int = 0) {
  var items = List<(Text, Int)>(), left = model.requests[request].units - held
  wanted = copy model.requests[request].sku

  // Pickers usually offer the next product along, which is how chains form.
  var others = skus.filter(sku => sku > wanted) + skus.filter(sku => sku < wanted)
  if rng.below(4) == 0 { rng.shuffle(edit others) }

  // Mostly take all that's there, the requested product first, and sometimes any amount at all.
  for sku in [copy wanted] + others[..1 + rng.below(2)] {
    units = if rng.below(5) == 0 { rng.below(3) } else { min(max(left, 0), model.stock[sku]) }
    if units > 0 { items.push((copy sku, units)) }
    left -= units
  }

  reply = crew.try_pick(model.requests[request].id, items.map(item => (item.0[..], item.1)))
  if not model.round(request, items) {
    expect reply.status() == 409
    return
  }

  first = model.picks.size - items.size
  for at in 0..items.size { model.picks[first + at].id = reply.int_at("picks.{at}.id") }
}

fn Model.held(self, request: Int) -> Int {
  @picks.filter(pick => pick.request == request).sum(pick => pick.kept)
}

fn send_answer(crew: Crew, edit model: Model, index: Int, kept: Int) {
  pick = copy model.picks[index]
  request = copy model.requests[pick.request]
  may_be_raised = pick.round == request.rounds.size - 1
    and kept + pick.back <= pick.units
    and model.held(pick.request) - pick.kept + kept <= request.units
  is_accepted = kept <= pick.kept or may_be_raised

  before = if kept > pick.kept { stock_and_links() + blame() } else { [] }
  expect crew.answer(pick.id, kept).status() == if is_accepted { 204 } else { 409 }
  if kept > pick.kept { expect stock_and_links() + blame() == before }
  if is_accepted { model.picks[index].kept = kept }
}

// Has the customer answer one of the last few picks, and brings some of it back.
fn send_refusal(crew: Crew, edit model: Model, edit rng: random.Rng) {
  if model.picks.is_empty() { return }
  index = model.picks.size - 1 - rng.below(min(model.picks.size, 6))
  units_picked = model.picks[index].units

  // Sometimes the first answer is a slip, and another follows.
  for _ in 0..=rng.below(2) {
    send_answer(crew, edit model, index, rng.below(units_picked + 1))
  }

  var pick = copy model.picks[index]

  (units, unopened) = (1 + rng.below(2), rng.below(4) > 0)
  is_accepted = pick.kept + pick.back + units <= pick.units
  expect crew.bring_back(pick.id, units, unopened).status() == if is_accepted { 201 } else { 409 }
  if is_accepted { pick.back += units }
  if is_accepted and unopened and Date.now() - pick.at <= 1m * pick.return_minutes {
    for _ in 0..units { model.restock_unit(edit pick) }
  }

  model.picks[index] = pick
  if rng.below(2) == 0 { send_round(crew, edit model, edit rng, pick.request) }
}

fn send_count(crew: Crew, edit model: Model, sku: Text, units: Int) {
  crew.count(sku, units)
  while model.stock[sku] < units { model.add_unit(sku) }
  model.stock[sku] = units
  if units == 0 { model.run_out(sku) }
}

// Time mostly moves in round amounts, so that reports and returns often fall right on a limit.
const pauses: List<Duration> = [30m, 30m, 1h, 1us, 12h, 24h, 24h, 72h]

fn take_step(crew: Crew, edit model: Model, edit rng: random.Rng) {
  (sku, units) = (skus[rng.below(skus.size)], 1 + rng.below(4))
  match rng.below(22) {
    0 => for rank, each_sku in skus {
      // The shelves get unequal amounts, so that they run out one after another.
      delivered = 1 + rank * 3 + rng.below(3)
      crew.deliver(each_sku, delivered)
      for _ in 0..delivered { model.add_unit(each_sku) }
    }
    1 => send_count(crew, edit model, sku, units - 1)
    2 | 3 => Date.advance(pauses[rng.below(pauses.size)])
    4 => {
      terms = Terms {
        ..model.terms[sku],
        case_size: 1 + rng.below(12),
        return_minutes: [30, 60, 1440][rng.below(3)],
      }

      expect scene.put_product(crew.buyer, sku, terms.case_size, terms.return_minutes).status()
        == 204
      model.terms[sku] = terms
    }
    5..=8 => send_refusal(crew, edit model, edit rng)
    else => {
      model.requests.push(Asked { id: crew.request(sku, units), sku, units, at: Date.now() })
      if rng.below(8) > 0 {
        send_round(crew, edit model, edit rng, model.requests.size - 1)
      }
    }
  }
}

// ## Corrections

// Corrects one of the last few requests, sometimes twice over, and often picks the rest of it.
// Returns the reply's status.
fn send_correction(crew: Crew, edit model: Model, edit rng: random.Rng) -> Int {
  index = model.requests.size - 1 - rng.below(min(model.requests.size, 6))
  held = model.held(index)
  units = rng.below(7)
  status = if units >= held { 200 } else { 409 }

  // Only the first of these may take back blame, and only if it lowers the quantity.
  var may_take_back = status == 200 and units < model.requests[index].units
  for _ in 0..=rng.below(2) {
    before = (stock_and_links(), blame())
    expect crew.try_correct(model.requests[index].id, units).status() == status
    expect stock_and_links() == before.0 and (may_take_back or blame() == before.1)
    may_take_back = false
  }

  if status == 200 { model.correct(index, units) }
  if rng.below(2) == 0 { send_round(crew, edit model, edit rng, index, held) }
  status
}

fn expect_no_request_is_short_by_more_than_it_asks() {
  expect query_texts("""
    select id from request where units < (select sum(units) from shortfall where request_id = request.id)
    """)
    .is_empty()
}

// ## Supplier orders

fn send_order(crew: Crew, edit model: Model, ref: Text, items: [(Text, Int)]) {
  reply = crew.try_place(ref, items.map(item => (item.0[..], item.1)))
  is_accepted = not model.supplier_orders.has(ref)
    and items.all(((sku, units)) => units % model.terms[sku].case_size == 0)
  expect reply.status() == if is_accepted { 201 } else { 409 }
  if not is_accepted { return }

  model.supplier_orders[ref] = items.map(item => item.0)
  for (sku, units) in items {
    due_at = Date.now() + 24h * model.terms[sku].lead_days
    model.awaited.grow_by(units, Awaited { ref, sku, due_at })
  }
}

fn send_receipt(crew: Crew, edit model: Model, ref: Text, items: [(Text, Int)]) {
  status = crew.receive(ref, items.map(item => (item.0[..], item.1))).status()
  if items.any(item => not model.supplier_orders[ref].has(item.0)) {
    expect status == 404
    return
  }

  var after = copy model
  for (sku, units) in items {
    for _ in 0..units {
      at = after.awaited.find_where(unit => unit.ref == ref and unit.sku == sku) else {
        expect status == 409
        return
      }

      _ = after.awaited.remove(at)
      after.add_unit(sku)
    }
  }

  expect status == 201
  model = after
}

fn send_close(crew: Crew, edit model: Model, ref: Text, only: Str?) {
  is_on_order = model.supplier_orders[ref].any(sku => sku == (only else sku))
  expect crew.close(ref, only).status() == if is_on_order { 200 } else { 404 }
  model.awaited.retain(unit => unit.ref != ref or unit.sku != (only else unit.sku))
}

fn take_supplier_step(crew: Crew, edit model: Model, edit rng: random.Rng) {
  count = model.supplier_orders.size
  ref = "S{max(count - 1 - rng.below(3), 0)}"

  // Receipts are mostly of what's on one of the last few orders.
  var some_skus = copy skus
  kind = if count == 0 { 0 } else { rng.below(10) }
  if kind >= 5 and rng.below(6) > 0 { some_skus = copy model.supplier_orders[ref] }
  rng.shuffle(edit some_skus)
  some_skus.truncate(1 + rng.below(3))

  match kind {
    0..=2 => {
      var items = List<(Text, Int)>()
      for sku in some_skus {
        spare = if rng.below(10) == 0 { 1 } else { 0 }
        items.push((copy sku, model.terms[sku].case_size * (1 + rng.below(2)) + spare))
      }

      send_order(crew, edit model, if rng.below(8) == 0 { ref } else { "S{count}" }, items)
    }
    3 => {
      sku = some_skus[0]
      edit terms = model.terms[sku]
      terms.lead_days = rng.below(4)
      expect scene.put_product(
        crew.buyer, sku, terms.case_size, terms.return_minutes, terms.lead_days,
      ).status() == 204
    }
    4 | 5 =>
      send_close(crew, edit model, ref, if rng.below(3) == 0 { none } else { some_skus[0][..] })
    else => {
      units = 1 + rng.below(3)
      send_receipt(crew, edit model, ref, some_skus.map(sku => (sku, units)))
    }
  }
}

fn Model.on_order(self, sku: Text) -> Int { @awaited.count(unit => unit.sku == sku) }

fn Model.overdue(self, sku: Text) -> Int {
  @awaited.count(unit => unit.sku == sku and Date.now() >= unit.due_at)
}

// ## The reports

data Line is Json {
  sku: Text,
  lead_days: Int,
  available: Int,
  on_order: Int,
  overdue: Int,
  waiting: Int,
  demand: Int,
  order: Int,
  outflow: Int,
  uncorrected_order: Int,
}

fn is_in_period(at: Moment, days: Int) -> Bool { Date.now() - at < 24h * days }

fn Model.waiting(self, sku: Text, days: Int) -> Int {
  @requests
    .filter(each => each.sku == sku and is_in_period(each.at, days) and each.rounds.is_empty())
    .sum(each => each.units)
}

// Buys a case at a time, until the stock would last for the lead time and `cover_days` at that
// rate.
fn Model.order(self, sku: Text, used: Int, days: Int, cover_days: Int) -> Int {
  var order = 0
  free = @stock[sku] + @on_order(sku) - @waiting(sku, days)
  while (free + order) * days < used * (@terms[sku].lead_days + cover_days) {
    order += @terms[sku].case_size
  }

  order
}

fn Model.line(self, sku: Text, days: Int, cover_days: Int) -> Line {
  demand = @requests
    .filter(each => each.sku == sku and is_in_period(each.at, days))
    .sum(each => each.units)
  outflow = @picks
    .filter(each => each.sku == sku and is_in_period(each.at, days))
    .sum(each => each.units - each.restocked)

  Line {
    sku,
    lead_days: @terms[sku].lead_days,
    available: @stock[sku],
    on_order: @on_order(sku),
    overdue: @overdue(sku),
    waiting: @waiting(sku, days),
    demand,
    order: @order(sku, demand, days, cover_days),
    outflow,
    uncorrected_order: @order(sku, outflow, days, cover_days),
  }
}

fn Model.shortage(self, root: Text, days: Int) -> Shortage {
  var shortage = Shortage {
    sku: root,
    units_short: 0,
    knock_on_units: 0,
    on_order: @on_order(root),
    overdue: @overdue(root),
    emptied: [],
  }

  effects = @effects.filter(each => each.root == root and is_in_period(each.at, days))

  for effect in effects.sorted_by(each => (each.at, each.shelf[..], each.via[..])) {
    if effect.shelf == root {
      if effect.is_short { shortage.units_short += 1 }
      continue
    }

    at = shortage.emptied.find_where(
      link => link.sku == effect.shelf and link.in_place_of == effect.via
    ) else shortage.emptied.size
    shortage.emptied.grow_to(at + 1, Link {
      sku: effect.shelf,
      in_place_of: effect.via,
      units_taken: 0,
      units_short: 0,
    })

    if effect.is_short {
      shortage.emptied[at].units_short += 1
      shortage.knock_on_units += 1
    } else {
      shortage.emptied[at].units_taken += 1
    }
  }

  shortage
}

fn Model.shortages(self, days: Int) -> List<Shortage> {
  skus
    .map(root => @shortage(root, days))
    .filter(each => not each.emptied.is_empty())
    .sorted_by(
      each => (each.knock_on_units, each.emptied.sum(link => link.units_taken), each.sku[..])
    )
    .reversed()
}

data Page<T> { items: List<T>, next: Text? }
Page<T: Json> is Json

fn read_all_pages<T: Json + Owned>(crew: Crew, query: Str) -> List<T> {
  var items = List<T>(), after = ""
  loop {
    page = json.decode<Page<T>>(crew.buyer.get("/depots/north/{query}&after={after}").body)
    items.append(page.items)
    after = page.next else return items
  }
}

fn compare(crew: Crew, model: Model, days: Int, cover_days: Int, limit: Int) {
  query = "days={days}&limit={limit}"
  expect read_all_pages<Line>(crew, "corrected-order?{query}&cover_days={cover_days}")
    == skus.map(sku => model.line(sku, days, cover_days))
  expect read_all_pages<Shortage>(crew, "shortages?{query}") == model.shortages(days)
}

test "the server agrees with a model that follows each unit" {
  set_time_limit(120s)
  var rng = random.new(each(1, 2, 3, 4, 5, 6))

  with_stopped_clock(crew => {
    var model = Model {}
    for step in 1..=440 {
      take_step(crew, edit model, edit rng)
      if step % 10 == 0 {
        compare(crew, model, days: 366, cover_days: 366, limit: 50)
        compare(
          crew,
          model,
          days: 1 + rng.below(8),
          cover_days: 1 + rng.below(14),
          limit: 1 + rng.below(4),
        )
      }
    }

    // The run was busy enough for a shortage to reach a third shelf, and outlasted any short
    // period.
    expect model.effects.any(
      each => each.is_short and each.root != each.via and each.root != each.shelf
    )
    expect not is_in_period(model.requests[0].at, days: 8)
  })
}

test "the server agrees with the model when goods are also ordered, received and closed" {
  set_time_limit(120s)
  var rng = random.new(each(11, 12, 13))

  with_stopped_clock(crew => {
    var model = Model {}, was_partly_overdue = false
    for step in 1..=300 {
      take_step(crew, edit model, edit rng)
      if step % 3 == 0 { take_supplier_step(crew, edit model, edit rng) }
      if step % 6 != 0 { continue }

      compare(
        crew,
        model,
        days: 1 + rng.below(8),
        cover_days: 1 + rng.below(14),
        limit: 2 + rng.below(3),
      )
      if skus.any(sku => 0 < model.overdue(sku) < model.on_order(sku)) { was_partly_overdue = true }
    }

    compare(crew, model, days: 366, cover_days: 366, limit: 50)
    expect was_partly_overdue
      and model.effects.any(each => each.is_short and each.root != each.shelf)
  })
}

// Corrects, answers and picks the latest request over and over, so that it gets a long
// history.
fn rework(crew: Crew, edit model: Model, edit rng: random.Rng) {
  index = model.requests.size - 1
  request = copy model.requests[index]
  match rng.below(7) {
    0 | 1 | 2 => {
      units = max(request.units + rng.below(9) - 3, model.held(index))
      crew.correct(request.id, units)
      model.correct(index, units)
    }
    3 => send_refusal(crew, edit model, edit rng)
    else => {
      // The shelf has often run out, or had a little more, since the last round.
      stock = [0, 0, 1, 2, 3][rng.below(5)]
      send_count(crew, edit model, request.sku, stock)
      send_round(crew, edit model, edit rng, index, model.held(index))
    }
  }
}

test "the server agrees with the model when the same requests are raised and lowered again and again" {
  set_time_limit(120s)
  var rng = random.new(each(21, 22, 23))

  with_stopped_clock(crew => {
    var model = Model {}, times_ended = 0
    for _ in 0..30 {
      for _ in 0..2 { take_step(crew, edit model, edit rng) }
      if model.requests.is_empty() { continue }

      for _ in 0..12 {
        rework(crew, edit model, edit rng)
        expect_no_request_is_short_by_more_than_it_asks()
      }

      if model.unfilled(model.requests.size - 1).any(unit => unit.has_ended) { times_ended += 1 }
      compare(crew, model, days: 366, cover_days: 7, limit: 50)
      for link in model.shortages(366).flat_map(each => each.emptied) {
        expect link.units_short <= link.units_taken
      }
    }

    expect times_ended >= 3
  })
}

test "the server agrees with the model when requests are also corrected, which moves no stock" {
  set_time_limit(120s)
  var rng = random.new(each(16, 17, 18))

  with_stopped_clock(crew => {
    var model = Model {}, statuses = Set<Int>()
    for step in 1..=240 {
      take_step(crew, edit model, edit rng)
      if step % 2 == 0 and not model.requests.is_empty() {
        statuses.add(send_correction(crew, edit model, edit rng))
        expect_no_request_is_short_by_more_than_it_asks()
      }

      if step % 6 == 0 {
        compare(crew, model, days: 1 + rng.below(8), cover_days: 7, limit: 50)
      }
    }

    compare(crew, model, days: 366, cover_days: 366, limit: 50)

    // Some were refused, and some took back units that their rounds had found missing.
    expect statuses == Set.of([200, 409])
    expect model.effects.count(each => each.is_short) < model.last_serial
  })
}

// ## Laws that don't depend on the model's rules for blame

// What each shelf is missing, and for which shortage.
fn loans() -> List<Text> {
  query_texts("""
    select concat_ws(' ', sku, root, via, sum(units)) from loan group by sku, root, via order by 1
    """)
}

test "a substitute that comes straight back changes no shortage's blame" {
  set_time_limit(120s)
  var rng = random.new(each(1, 2, 3))

  with_stopped_clock(crew => {
    var model = Model {}, tries = 0
    for _ in 0..300 {
      take_step(crew, edit model, edit rng)

      // Offer any other product to one of the last few customers, if they're still waiting.
      index = Size.of(model.requests.size - 1 - rng.below(6)) else continue
      (request, sku) = (model.requests[index], skus[rng.below(skus.size)])
      held = model.held(index)
      units = min(request.units - held, model.stock[sku])
      if request.rounds.is_empty() or sku == request.sku or units == 0 { continue }

      // The round itself may add to the shortfall, so let one with no substitute do that first.
      expect crew.try_pick(request.id, []).status() == 201
      expect model.round(index, [])
      before = loans()
      pick = crew.pick(request.id, sku, units)
      _ = crew.answer(pick, kept: 0)
      for _ in 0..units { _ = crew.bring_back(pick, 1, unopened: true) }
      expect loans() == before
      tries += 1
    }

    expect tries >= 10
  })
}

test "a shortage is never blamed for more units than it took from a shelf" {
  set_time_limit(120s)
  var rng = random.new(each(7, 8))

  with_stopped_clock(crew => {
    var model = Model {}, links = List<Link>()
    for step in 1..=300 {
      take_step(crew, edit model, edit rng)
      if step % 10 != 0 { continue }

      links = read_all_pages<Shortage>(crew, "shortages?days=366").flat_map(each => each.emptied)
      for link in links {
        picked = model.picks
          .filter(
            pick => pick.sku == link.sku and model.requests[pick.request].sku == link.in_place_of
          )
          .sum(pick => pick.units)
        blamed = links
          .filter(other => other.sku == link.sku and other.in_place_of == link.in_place_of)
          .sum(other => other.units_taken)
        expect link.units_short <= link.units_taken and blamed <= picked
      }
    }

    expect links.any(link => link.units_short > 0)
  })
}

fn stock_and_links() -> List<Text> {
  query_texts("""
    select movement::text from movement
    union all select emptying::text from emptying union all select pick_cause::text from pick_cause
    order by 1
    """)
}

fn blame() -> List<Text> {
  query_texts(
    "select loan::text from loan union all select shortfall::text from shortfall order by 1"
  )
}

// The rows behind stock, demand and blame.
fn books() -> List<Text> {
  stock_and_links() + blame() + query_texts("select request::text from request order by 1")
}

test "advice that's placed stays away as it's received, and placing or closing moves nothing" {
  set_time_limit(120s)
  var rng = random.new(each(14, 15))

  with_stopped_clock(crew => {
    var model = Model {}, tries = 0
    for step in 1..=240 {
      take_step(crew, edit model, edit rng)
      if step % 4 == 0 { take_supplier_step(crew, edit model, edit rng) }
      if step % 20 != 0 { continue }

      report = "corrected-order?days={1 + rng.below(8)}&cover_days={1 + rng.below(4)}"
      advice = read_all_pages<Line>(crew, report)
        .filter(line => line.order > 0)
        .map(line => (line.sku, line.order))
      if advice.is_empty() { continue }

      (ref, before_placing) = ("S{model.supplier_orders.size}", books())
      send_order(crew, edit model, ref, advice)
      expect books() == before_placing
      expect read_all_pages<Line>(crew, report).all(line => line.order == 0)

      for (sku, units) in advice {
        send_receipt(crew, edit model, ref, [(copy sku, 1 + rng.below(units))])
        expect read_all_pages<Line>(crew, report).all(line => line.order == 0)
      }

      before_closing = books()
      send_close(crew, edit model, ref, none)
      expect books() == before_closing
      tries += 1
    }

    expect tries >= 5
  })
}
