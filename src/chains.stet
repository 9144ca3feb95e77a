// The rules for what a round of picking adds to the chains of shortages. They join up the steps in
// loans.stet, and tracing.stet saves the result.
import ./loans { Loans, Share, among_first, due_to, is_left_after, total, with_cause }
import ./picking { Item, Round, units_of }
import ./shelf { Shelf }
import ./values { Sku }

// What a round or a count did to one shelf.
pub data Visit {
  sku: Sku,
  loans: Loans,
  picked_for: List<Share> = [],  // For a substitute: the part of the shortfall that it fills.
  emptied_by: List<Share> = [],  // The loans that it has just run out for lack of.
}

pub data Trace {
  requested: Visit,
  shortfall: List<Share>,  // What the round adds to the request's shortfall, and why.
  substitutes: List<Visit>,
}

// Whether a visit lent the `units` of `causes` that follow the first `skipped`, in place of
// `wanted`, and says that it was picked for those.
spec fn lends(
  visit: Visit,
  before: Loans,
  wanted: Sku,
  causes: [Share],
  skipped: Int,
  units: Int,
) -> Bool {
  every root: Sku, via: Sku {
    lent = among_first(causes, skipped + units, root) - among_first(causes, skipped, root)
    due_to(visit.picked_for, root) == lent
      and with_cause(visit.emptied_by + visit.loans.recent, root, via)
        == with_cause(before.recent, root, via) + if via == wanted { lent } else { 0 }
  }
}

// Whether a visit listed all of the shelf's recent loans if it's empty, and none otherwise.
spec fn notes_emptying(visit: Visit, before: Loans, shelf: Shelf) -> Bool {
  visit.loans.missed == before.missed + visit.emptied_by
    and if shelf.available == 0 {
      visit.loans.recent.is_empty()
    } else {
      visit.emptied_by.is_empty()
    }
}

// `shelves` and `lent` have the requested product and each item's, with the shelves as the round
// has left them.
pub fn follow_round(round: Round, shelves: Map<Sku, Shelf>, lent: Map<Sku, Loans>) -> Trace {
  require round.items.sum(item => item.units) <= round.standing.request.units

  spec standing = round.standing
  spec requested = standing.request
  spec items = round.items
  spec was_short = round.shortfall.parts.sum(part => part.share.units)
  spec ended = round.shortfall.parts.sum(part => part.ended)
  spec originals = standing.originals_held + units_of(items, requested.sku)
  spec short = max(ended + requested.units - originals, was_short)
  spec added = short - was_short
  spec had_lent = lent[requested.sku]
  spec owed = had_lent.missed + had_lent.recent
  spec found_too_few = units_of(items, requested.sku) < requested.units - standing.units_held
  spec has_run_out = found_too_few or added > 0 or shelves[requested.sku].available == 0
  spec others = items.filter(item => item.sku != requested.sku)

  // The request is short by what the customer doesn't hold of its product, on top of any shortfall
  // that has ended, unless it was already short by more. Each unit is blamed exactly once, by the
  // round that adds it.
  claim was_short + total(result.shortfall) == short

  // No round leaves a request short of more than it asks for.
  claim if was_short <= requested.units and ended <= standing.originals_held {
    was_short + total(result.shortfall) <= requested.units
  }

  // Whatever the books show, the shelf's loans take the blame, oldest first. The rest is the
  // product's own.
  claim every root: Sku {
    root == requested.sku or due_to(result.shortfall, root) == among_first(owed, added, root)
  }

  // No other product is blamed for more than it took, or left to be blamed again for the same unit.
  // The blame also keeps its link in the chain.
  claim every root: Sku, via: Sku {
    left = result.requested.loans
    root == requested.sku
      or with_cause(result.shortfall, root, via) + with_cause(left.missed + left.recent, root, via)
        == with_cause(owed, root, via)
  }

  // The requested shelf's loans are used up only by that blame, and are listed once if it's empty.
  claim total(result.requested.loans.missed + result.requested.loans.recent)
    == max(total(owed) - added, 0)
  claim result.requested.sku == requested.sku
  claim result.requested.emptied_by == if has_run_out { had_lent.recent } else { [] }
  claim result.requested.loans.recent == if has_run_out { [] } else { had_lent.recent }

  // A customer is never left wanting while their shelf is owed a unit that hasn't been listed.
  claim if found_too_few { result.requested.loans.recent.is_empty() }

  // Each substitute is lent from its own shelf, for the next causes of this request's shortfall.
  // Those that this round adds come last.
  claim result.substitutes.size == others.size
  claim every at, item in others {
    visit = result.substitutes[at]
    reasons = round.shortfall.unfilled() + result.shortfall
    skipped = others[..at].sum(other => other.units)
    visit.sku == item.sku
      and lends(visit, lent[item.sku], requested.sku, reasons, skipped, item.units)
      and notes_emptying(visit, lent[item.sku], shelves[item.sku])
  }

  wanted = round.standing.request.sku
  newly_short = round.newly_short()

  // A picker who comes back short has found the shelf empty, whatever the books show.
  var own = Visit { sku: wanted, loans: lent[wanted] }
  if round.found_too_few() or newly_short > 0 or shelves[wanted].available == 0 {
    own.emptied_by = own.loans.run_out()
  }

  blamed = own.loans.blame(wanted, newly_short)

  var causes = round.shortfall.unfilled() + blamed
  spec all_causes = causes

  var substitutes = List<Visit>()
  spec var used: Int = 0
  for done, item in round.items.filter(item => item.sku != wanted) {
    invariant substitutes.size == done
    invariant used == others[..done].sum(other => other.units)
    invariant is_left_after(causes, all_causes, used)
    invariant every at in 0..done {
      visit = substitutes[at]
      skipped = others[..at].sum(other => other.units)
      visit.sku == others[at].sku
        and lends(visit, lent[others[at].sku], wanted, all_causes, skipped, others[at].units)
        and notes_emptying(visit, lent[others[at].sku], shelves[others[at].sku])
    }

    prove others[..done + 1].sum(other => other.units)
      <= others.sum(other => other.units)
      <= items.sum(other => other.units)
    prove used + item.units <= requested.units
    spec unused = causes
    visit = lend_from(item, lent[item.sku], shelves[item.sku], wanted, edit causes)
    proof uses_add_up(all_causes, used, unused, item.units, causes)
    prove every root: Sku {
      among_first(unused, item.units, root)
        == among_first(all_causes, used + item.units, root) - among_first(all_causes, used, root)
    }

    prove lends(visit, lent[item.sku], wanted, all_causes, used, item.units)
    spec used += item.units
    substitutes.push(visit)
  }

  Trace { requested: own, shortfall: blamed, substitutes }
}

fn lend_from(
  item: Item,
  before: Loans,
  shelf: Shelf,
  wanted: Sku,
  edit causes: List<Share>,
) -> Visit {
  claim result.sku == item.sku and notes_emptying(result, before, shelf)
  claim lends(result, before, wanted, old causes, 0, item.units)
  claim is_left_after(causes, old causes, item.units)

  var visit = Visit { sku: item.sku, loans: before }
  visit.picked_for = visit.loans.lend(item.units, wanted, edit causes)
  if shelf.available == 0 { visit.emptied_by = visit.loans.run_out() }
  visit
}

proof fn uses_add_up(all: [Share], used: Int, rest: [Share], more: Int, last: [Share]) {
  require used >= 0, more >= 0, is_left_after(rest, all, used), is_left_after(last, rest, more)
  claim is_left_after(last, all, used + more)
}
