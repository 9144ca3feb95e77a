// Random work for a depot. Each driver does the same thing on the server and on the model, and
// expects the server to accept just what the model would.
import json { Json }
import random
import ./model { Asked, Awaited, Model, Terms, skus }
import ./scene { Crew, Date, query_texts }

// ## Reading the server

data Page<T> { items: List<T>, next: Text? }
Page<T: Json> is Json

pub fn read_all_pages<T: Json + Owned>(crew: Crew, query: Str) -> List<T> {
  var items = List<T>(), after = ""
  loop {
    page = json.decode<Page<T>>(crew.buyer.get("/depots/north/{query}&after={after}").body)
    items.append(page.items)
    after = page.next else return items
  }
}

pub fn stock_and_links() -> List<Text> {
  query_texts("""
    select movement::text from movement
    union all select emptying::text from emptying union all select pick_cause::text from pick_cause
    order by 1
    """)
}

pub fn blame() -> List<Text> {
  query_texts(
    "select loan::text from loan union all select shortfall::text from shortfall order by 1"
  )
}

// ## Everyday work

fn send_round(crew: Crew, edit model: Model, edit rng: random.Rng, request: Int, held: Int = 0) {
  var items = List<(Text, Int)>(), left = model.requests[request].units - held
  wanted = copy model.requests[request].sku

  // Pickers usually offer the next product along, which is how chains form.
  var others = skus.filter(sku => sku > wanted) + skus.filter(sku => sku < wanted)
  if rng.below(4) == 0 { rng.shuffle(edit others) }

  // Mostly take all that's there, the requested product first, and sometimes any amount at all.
  for sku in [copy wanted] + others[..1 + rng.below(2)] {
    units = if rng.below(5) == 0 { rng.below(3) } else { min(max(left, 0), model.stock[sku]) }
    if units > 0 { items.push((copy sku, units)) }
    left -= units
  }

  reply = crew.try_pick(model.requests[request].id, items.map(item => (item.0[..], item.1)))
  if not model.round(request, items) {
    expect reply.status() == 409
    return
  }

  first = model.picks.size - items.size
  for at in 0..items.size { model.picks[first + at].id = reply.int_at("picks.{at}.id") }
}

fn send_answer(crew: Crew, edit model: Model, index: Int, kept: Int) {
  pick = copy model.picks[index]
  request = copy model.requests[pick.request]
  may_be_raised = pick.round == request.rounds.size - 1
    and kept + pick.back <= pick.units
    and model.held(pick.request) - pick.kept + kept <= request.units
  is_accepted = kept <= pick.kept or may_be_raised

  before = if kept > pick.kept { stock_and_links() + blame() } else { [] }
  expect crew.answer(pick.id, kept).status() == if is_accepted { 204 } else { 409 }
  if kept > pick.kept { expect stock_and_links() + blame() == before }
  if is_accepted { model.picks[index].kept = kept }
}

// Has the customer answer one of the last few picks, and brings some of it back.
fn send_refusal(crew: Crew, edit model: Model, edit rng: random.Rng) {
  if model.picks.is_empty() { return }
  index = model.picks.size - 1 - rng.below(min(model.picks.size, 6))
  units_picked = model.picks[index].units

  // Sometimes the first answer is a slip, and another follows.
  for _ in 0..=rng.below(2) {
    send_answer(crew, edit model, index, rng.below(units_picked + 1))
  }

  var pick = copy model.picks[index]

  (units, unopened) = (1 + rng.below(2), rng.below(4) > 0)
  is_accepted = pick.kept + pick.back + units <= pick.units
  expect crew.bring_back(pick.id, units, unopened).status() == if is_accepted { 201 } else { 409 }
  if is_accepted { pick.back += units }
  if is_accepted and unopened and Date.now() - pick.at <= 1m * pick.return_minutes {
    for _ in 0..units { model.restock_unit(edit pick) }
  }

  model.picks[index] = pick
  if rng.below(2) == 0 { send_round(crew, edit model, edit rng, pick.request) }
}

fn send_count(crew: Crew, edit model: Model, sku: Text, units: Int) {
  crew.count(sku, units)
  while model.stock[sku] < units { model.add_unit(sku) }
  model.stock[sku] = units
  if units == 0 { model.run_out(sku) }
}

// Time mostly moves in round amounts, so that reports and returns often fall right on a limit.
const pauses: List<Duration> = [30m, 30m, 1h, 1us, 12h, 24h, 24h, 72h]

pub fn take_step(crew: Crew, edit model: Model, edit rng: random.Rng) {
  (sku, units) = (skus[rng.below(skus.size)], 1 + rng.below(4))
  match rng.below(22) {
    0 => for rank, each_sku in skus {
      // The shelves get unequal amounts, so that they run out one after another.
      delivered = 1 + rank * 3 + rng.below(3)
      crew.deliver(each_sku, delivered)
      for _ in 0..delivered { model.add_unit(each_sku) }
    }
    1 => send_count(crew, edit model, sku, units - 1)
    2 | 3 => Date.advance(pauses[rng.below(pauses.size)])
    4 => {
      terms = Terms {
        ..model.terms[sku],
        case_size: 1 + rng.below(12),
        return_minutes: [30, 60, 1440][rng.below(3)],
      }

      expect scene.put_product(crew.buyer, sku, terms.case_size, terms.return_minutes).status()
        == 204
      model.terms[sku] = terms
    }
    5..=8 => send_refusal(crew, edit model, edit rng)
    else => {
      model.requests.push(Asked { id: crew.request(sku, units), sku, units, at: Date.now() })
      if rng.below(8) > 0 {
        send_round(crew, edit model, edit rng, model.requests.size - 1)
      }
    }
  }
}

// ## Corrections

// Corrects one of the last few requests, sometimes twice over, and often picks the rest of it.
// Returns the reply's status.
pub fn send_correction(crew: Crew, edit model: Model, edit rng: random.Rng) -> Int {
  index = model.requests.size - 1 - rng.below(min(model.requests.size, 6))
  held = model.held(index)
  units = rng.below(7)
  status = if units >= held { 200 } else { 409 }

  // Only the first of these may take back blame, and only if it lowers the quantity.
  var may_take_back = status == 200 and units < model.requests[index].units
  for _ in 0..=rng.below(2) {
    before = (stock_and_links(), blame())
    expect crew.try_correct(model.requests[index].id, units).status() == status
    expect stock_and_links() == before.0 and (may_take_back or blame() == before.1)
    may_take_back = false
  }

  if status == 200 { model.correct(index, units) }
  if rng.below(2) == 0 { send_round(crew, edit model, edit rng, index, held) }
  status
}

// Corrects, answers and picks the latest request over and over, so that it gets a long
// history.
pub fn rework(crew: Crew, edit model: Model, edit rng: random.Rng) {
  index = model.requests.size - 1
  request = copy model.requests[index]
  match rng.below(7) {
    0 | 1 | 2 => {
      units = max(request.units + rng.below(9) - 3, model.held(index))
      crew.correct(request.id, units)
      model.correct(index, units)
    }
    3 => send_refusal(crew, edit model, edit rng)
    else => {
      // The shelf has often run out, or had a little more, since the last round.
      stock = [0, 0, 1, 2, 3][rng.below(5)]
      send_count(crew, edit model, request.sku, stock)
      send_round(crew, edit model, edit rng, index, model.held(index))
    }
  }
}

// ## Supplier orders

pub fn send_order(crew: Crew, edit model: Model, ref: Text, items: [(Text, Int)]) {
  reply = crew.try_place(ref, items.map(item => (item.0[..], item.1)))
  is_accepted = not model.supplier_orders.has(ref)
    and items.all(((sku, units)) => units % model.terms[sku].case_size == 0)
  expect reply.status() == if is_accepted { 201 } else { 409 }
  if not is_accepted { return }

  model.supplier_orders[ref] = items.map(item => item.0)
  for (sku, units) in items {
    due_at = Date.now() + 24h * model.terms[sku].lead_days
    model.awaited.grow_by(units, Awaited { ref, sku, due_at })
  }
}

pub fn send_receipt(crew: Crew, edit model: Model, ref: Text, items: [(Text, Int)]) {
  status = crew.receive(ref, items.map(item => (item.0[..], item.1))).status()
  if items.any(item => not model.supplier_orders[ref].has(item.0)) {
    expect status == 404
    return
  }

  var after = copy model
  for (sku, units) in items {
    for _ in 0..units {
      at = after.awaited.find_where(unit => unit.ref == ref and unit.sku == sku) else {
        expect status == 409
        return
      }

      _ = after.awaited.remove(at)
      after.add_unit(sku)
    }
  }

  expect status == 201
  model = after
}

pub fn send_close(crew: Crew, edit model: Model, ref: Text, only: Str?) {
  is_on_order = model.supplier_orders[ref].any(sku => sku == (only else sku))
  expect crew.close(ref, only).status() == if is_on_order { 200 } else { 404 }
  model.awaited.retain(unit => unit.ref != ref or unit.sku != (only else unit.sku))
}

pub fn take_supplier_step(crew: Crew, edit model: Model, edit rng: random.Rng) {
  count = model.supplier_orders.size
  ref = "S{max(count - 1 - rng.below(3), 0)}"

  // Receipts are mostly of what's on one of the last few orders.
  var some_skus = copy skus
  kind = if count == 0 { 0 } else { rng.below(10) }
  if kind >= 5 and rng.below(6) > 0 { some_skus = copy model.supplier_orders[ref] }
  rng.shuffle(edit some_skus)
  some_skus.truncate(1 + rng.below(3))

  match kind {
    0..=2 => {
      var items = List<(Text, Int)>()
      for sku in some_skus {
        spare = if rng.below(10) == 0 { 1 } else { 0 }
        items.push((copy sku, model.terms[sku].case_size * (1 + rng.below(2)) + spare))
      }

      send_order(crew, edit model, if rng.below(8) == 0 { ref } else { "S{count}" }, items)
    }
    3 => {
      sku = some_skus[0]
      edit terms = model.terms[sku]
      terms.lead_days = rng.below(4)
      expect scene.put_product(
        crew.buyer, sku, terms.case_size, terms.return_minutes, terms.lead_days,
      ).status() == 204
    }
    4 | 5 =>
      send_close(crew, edit model, ref, if rng.below(3) == 0 { none } else { some_skus[0][..] })
    else => {
      units = 1 + rng.below(3)
      send_receipt(crew, edit model, ref, some_skus.map(sku => (sku, units)))
    }
  }
}
