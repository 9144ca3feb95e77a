// The rules for what a round of picking adds to the chains of shortages. They join up the steps in
// loans.stet, and tracing.stet saves the result.
import ./loans { Loans, Share }
import ./picking { EarlierPicks, Item }
import ./shelf { Shelf }
import ./values { Sku }

// What a round did to one shelf.
pub data Visit {
  sku: Sku,
  loans: Loans,
  emptied_by: List<Share> = [],  // The loans that it has just run out for lack of.
}

pub data Trace {
  requested: Visit,
  shortfall: List<Share>,  // Why the customer went without, if this is the first round.
  substitutes: List<Visit>,
}

// `recorded` is the shortfall of an earlier round. `shelves` and `lent` have the requested product
// and each item's, with the shelves as the round has left them.
pub fn follow_round(
  requested: Item,
  earlier: EarlierPicks,
  recorded: [Share],
  items: [Item],
  shelves: Map<Sku, Shelf>,
  lent: Map<Sku, Loans>,
) -> Trace {
  // Only the first round says how short the product was, so replacing a refusal doesn't add to it.
  is_first = earlier.rounds == 0
  found = items.sum(item => if item.sku == requested.sku { item.units } else { 0 })
  is_empty = shelves[requested.sku].available == 0

  var own = Visit { sku: requested.sku, loans: lent[requested.sku] }
  if is_empty and (is_first or found > 0) { own.emptied_by = own.loans.run_out() }

  var shortfall = List<Share>()
  if is_first {
    shortfall = own.loans.blame(requested.sku, requested.units - found, is_empty)
  }

  // The substitutes that the customer still holds have used up the first of the causes.
  var causes = if is_first { copy shortfall } else { copy recorded }
  _ = loans.draw(edit causes, earlier.substitutes_held)

  var substitutes = List<Visit>()
  for item in items.filter(item => item.sku != requested.sku) {
    var visit = Visit { sku: item.sku, loans: lent[item.sku] }
    visit.loans.lend(item.units, requested.sku, edit causes)
    if shelves[item.sku].available == 0 { visit.emptied_by = visit.loans.run_out() }
    substitutes.push(visit)
  }

  Trace { requested: own, shortfall, substitutes }
}
