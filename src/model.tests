// A plain model of one depot. It follows SPEC.md, README.md and NOTES.md one unit at a time, and
// calls none of the server's code. drivers.tests gives it work, and agreement.tests compares it
// with the server.
import json { Json }
import ./scene { Date, Link, Shortage }

pub const skus: List<Text> = ["cherry", "greek", "plain", "vanilla"]

// One unit that left a shelf as a substitute, and hasn't been made good.
data Lent { shelf: Text, root: Text, via: Text, is_missed: Bool = false }

// One unit in the list of shortages. Either a customer went without it, or it was away when its
// shelf ran out. Only the first kind has an id.
pub data Effect { shelf: Text, root: Text, via: Text, is_short: Bool, at: Moment, id: Int = 0 }

data Cause { root: Text, via: Text }

// One unit that a customer went without, as its request sees it. The same unit is an Effect in the
// list of shortages, and a lowering that takes it back has to remove both.
pub data Missing {
  cause: Cause,
  round: Int,
  effect_id: Int,
  is_made_good: Bool = false,
  has_ended: Bool = false,
}

data Tried { asked: Int, held: Int }  // `held` leaves out the originals that ended a shortfall.

pub data Asked {
  id: Int,
  sku: Text,
  units: Int,
  at: Moment,
  rounds: List<Tried> = [],
  missing: List<Missing> = [],
}

pub data Terms { case_size: Int = 1, return_minutes: Int = 60, lead_days: Int = 0 }
pub data Awaited { ref: Text, sku: Text, due_at: Moment }  // One outstanding unit.

pub data Sent {
  id: Int = 0,
  request: Int,
  round: Int,
  sku: Text,
  units: Int,
  at: Moment,
  return_minutes: Int,
  causes: List<Cause>,  // For a substitute: the shortage that each unit was picked for.
  kept: Int,
  back: Int = 0,
  restocked: Int = 0,
  is_missed: Bool = false,
}

pub data Model {
  terms: Map<Text, Terms> = Map.of(skus, sku => (sku, Terms {})),
  stock: Map<Text, Int> = Map.of(skus, sku => (sku, 0)),
  requests: List<Asked> = [],
  picks: List<Sent> = [],
  lent: List<Lent> = [],
  effects: List<Effect> = [],
  last_effect_id: Int = 0,
  supplier_orders: Map<Text, List<Text>> = Map(),  // The products on each.
  awaited: List<Awaited> = [],
}

// ## Stock, rounds and corrections

fn Model.gain_unit(edit self, sku: Text) {
  @stock[sku] += 1
  for edit request in @requests {
    if request.sku != sku { continue }
    for edit unit in request.missing { unit.is_made_good = true }
  }
}

pub fn Model.add_unit(edit self, sku: Text) {
  @gain_unit(sku)
  if @lent.find_where(unit => unit.shelf == sku) is some(at) { _ = @lent.remove(at) }
}

// Puts back the last unit of a pick that's still off its shelf.
pub fn Model.restock_unit(edit self, edit pick: Sent) {
  @gain_unit(pick.sku)
  pick.restocked += 1
  root = pick.causes.get(pick.units - pick.restocked)?.root else return
  via = @requests[pick.request].sku
  own_loan = @lent.find_where(unit => {
    unit.shelf == pick.sku
      and unit.root == root
      and unit.via == via
      and (pick.is_missed or not unit.is_missed)
  })

  if own_loan is some(at) { _ = @lent.remove(at) }
}

pub fn Model.run_out(edit self, sku: Text) {
  for edit pick in @picks {
    if pick.sku == sku { pick.is_missed = true }
  }

  for edit unit in @lent {
    if unit.shelf != sku or unit.is_missed { continue }
    unit.is_missed = true
    at = Date.now()
    @effects.push(Effect { shelf: sku, root: unit.root, via: unit.via, is_short: false, at })
  }
}

// Returns what one missing unit is blamed on. The picker is believed, whatever the books show.
fn Model.go_without(edit self, sku: Text, round: Int) -> Missing {
  @run_out(sku)
  var cause = Lent { shelf: sku, root: sku, via: sku }
  if @lent.find_where(unit => unit.shelf == sku) is some(at) { cause = @lent.remove(at) }

  @last_effect_id += 1
  @effects.push(Effect {
    shelf: sku,
    root: cause.root,
    via: cause.via,
    is_short: true,
    at: Date.now(),
    id: @last_effect_id,
  })

  Missing { cause: Cause { root: cause.root, via: cause.via }, round, effect_id: @last_effect_id }
}

// A request's missing units that the customer holds no substitute for. Those that the product
// itself filled before a raise have ended.
pub fn Model.unfilled(self, index: Int) -> List<Missing> {
  request = @requests[index]
  var units = copy request.missing, originals = 0
  for number, round in request.rounds {
    for pick in @picks.filter(pick => pick.request == index and pick.round == number) {
      if pick.sku == request.sku { originals += pick.kept }
      for cause in pick.causes.first_items(pick.kept) {
        // It has none if that was taken back while the substitute was recorded as refused.
        at = units.find_where(unit => unit.cause == cause and not unit.has_ended) else continue
        _ = units.remove(at)
      }
    }

    if (request.rounds.get(number + 1)?.asked else request.units) <= round.asked { continue }
    short = request.missing.count(unit => unit.round <= number)
    while short - units.count(unit => unit.has_ended) + originals > round.asked {
      at = units.find_last_where(unit => unit.round <= number and not unit.has_ended) else break
      units[at].has_ended = true
    }
  }

  units
}

pub fn Model.correct(edit self, index: Int, units: Int) {
  is_lowered = units < @requests[index].units
  @requests[index].units = units
  if not is_lowered { return }

  for edit round in @requests[index].rounds { round.asked = min(round.asked, units) }
  short = max(@requests[index].rounds.map(round => round.asked - round.held).max() else 0, 0)

  sku = copy @requests[index].sku
  var spare = @unfilled(index)
  while @requests[index].missing.size > short {
    latest = spare.last()?.round else return
    own = spare.find_last_where(unit => unit.round == latest and unit.cause.via == sku)
    unit = spare.remove(own else spare.size - 1)
    @requests[index].missing.retain(other => other.effect_id != unit.effect_id)
    @effects.retain(effect => effect.id != unit.effect_id)
    if own is none and not unit.is_made_good {
      @lent.insert(0, Lent {
        shelf: sku,
        root: unit.cause.root,
        via: unit.cause.via,
        is_missed: true,
      })
    }
  }
}

// Returns false if the round should be refused.
pub fn Model.round(edit self, index: Int, items: [(Text, Int)]) -> Bool {
  request = copy @requests[index]
  earlier = @picks.filter(pick => pick.request == index)
  if earlier.sum(pick => pick.kept) + items.sum(item => item.1) > request.units { return false }
  if items.any(((sku, units)) => units > @stock[sku]) { return false }
  for (sku, units) in items { @stock[sku] -= units }

  found = items.filter(item => item.0 == request.sku).sum(item => item.1)
  yet_to_get = request.units - earlier.sum(pick => pick.kept)
  if found < yet_to_get or @stock[request.sku] == 0 { @run_out(request.sku) }

  // Each requested unit that the customer doesn't hold is missing, and none is counted twice.
  ended = @unfilled(index).count(unit => unit.has_ended)
  held = found + earlier.filter(pick => pick.sku == request.sku).sum(pick => pick.kept) - ended
  var missing = copy request.missing
  while missing.size + held < request.units {
    is_explained = @lent.any(unit => unit.shelf == request.sku)
    missing.insert(
      if is_explained { missing.size } else { request.missing.size },
      @go_without(request.sku, request.rounds.size),
    )
  }

  @requests[index].missing = missing
  @requests[index].rounds.push(Tried { asked: request.units, held })

  var waiting = @unfilled(index).filter(unit => not unit.has_ended)
  for (sku, units) in items {
    var causes = List<Cause>()
    if sku != request.sku {
      for _ in 0..units {
        cause = waiting.remove(0).cause
        unit = Lent { shelf: sku, root: cause.root, via: request.sku }
        @lent.insert((@lent.find_last_where(other => other == unit) else @lent.size - 1) + 1, unit)
        causes.push(cause)
      }
    }

    return_minutes = @terms[sku].return_minutes
    @picks.push(Sent {
      request: index,
      round: request.rounds.size,
      sku,
      units,
      at: Date.now(),
      return_minutes,
      causes,
      kept: units,
    })

    if sku != request.sku and @stock[sku] == 0 { @run_out(sku) }
  }

  true
}

pub fn Model.held(self, request: Int) -> Int {
  @picks.filter(pick => pick.request == request).sum(pick => pick.kept)
}

// ## The reports

pub fn Model.on_order(self, sku: Text) -> Int { @awaited.count(unit => unit.sku == sku) }

pub fn Model.overdue(self, sku: Text) -> Int {
  @awaited.count(unit => unit.sku == sku and Date.now() >= unit.due_at)
}

pub data Line is Json {
  sku: Text,
  lead_days: Int,
  available: Int,
  on_order: Int,
  overdue: Int,
  waiting: Int,
  demand: Int,
  order: Int,
  outflow: Int,
  uncorrected_order: Int,
}

pub fn is_in_period(at: Moment, days: Int) -> Bool { Date.now() - at < 24h * days }

fn Model.waiting(self, sku: Text, days: Int) -> Int {
  @requests
    .filter(each => each.sku == sku and is_in_period(each.at, days) and each.rounds.is_empty())
    .sum(each => each.units)
}

// Buys a case at a time, until the stock would last for the lead time and `cover_days` at that
// rate.
fn Model.order(self, sku: Text, used: Int, days: Int, cover_days: Int) -> Int {
  var order = 0
  free = @stock[sku] + @on_order(sku) - @waiting(sku, days)
  while (free + order) * days < used * (@terms[sku].lead_days + cover_days) {
    order += @terms[sku].case_size
  }

  order
}

pub fn Model.line(self, sku: Text, days: Int, cover_days: Int) -> Line {
  demand = @requests
    .filter(each => each.sku == sku and is_in_period(each.at, days))
    .sum(each => each.units)
  outflow = @picks
    .filter(each => each.sku == sku and is_in_period(each.at, days))
    .sum(each => each.units - each.restocked)

  Line {
    sku,
    lead_days: @terms[sku].lead_days,
    available: @stock[sku],
    on_order: @on_order(sku),
    overdue: @overdue(sku),
    waiting: @waiting(sku, days),
    demand,
    order: @order(sku, demand, days, cover_days),
    outflow,
    uncorrected_order: @order(sku, outflow, days, cover_days),
  }
}

fn Model.shortage(self, root: Text, days: Int) -> Shortage {
  var shortage = Shortage {
    sku: root,
    units_short: 0,
    knock_on_units: 0,
    on_order: @on_order(root),
    overdue: @overdue(root),
    emptied: [],
  }

  effects = @effects.filter(each => each.root == root and is_in_period(each.at, days))

  for effect in effects.sorted_by(each => (each.at, each.shelf[..], each.via[..])) {
    if effect.shelf == root {
      if effect.is_short { shortage.units_short += 1 }
      continue
    }

    at = shortage.emptied.find_where(
      link => link.sku == effect.shelf and link.in_place_of == effect.via
    ) else shortage.emptied.size
    shortage.emptied.grow_to(at + 1, Link {
      sku: effect.shelf,
      in_place_of: effect.via,
      units_taken: 0,
      units_short: 0,
    })

    if effect.is_short {
      shortage.emptied[at].units_short += 1
      shortage.knock_on_units += 1
    } else {
      shortage.emptied[at].units_taken += 1
    }
  }

  shortage
}

pub fn Model.shortages(self, days: Int) -> List<Shortage> {
  skus
    .map(root => @shortage(root, days))
    .filter(each => not each.emptied.is_empty())
    .sorted_by(
      each => (each.knock_on_units, each.emptied.sum(link => link.units_taken), each.sku[..])
    )
    .reversed()
}
