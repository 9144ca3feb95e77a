// The rules for a round of picking: all that a picker took for one request, in one go.
import json { Json }
import sql { Row }
import ./shelf { Shelf }
import ./values { Sku, Units, UnitsOrZero }

pub data Item is Json { sku: Sku, units: Units }

pub fn has_repeats(items: [Item]) -> Bool { Set.of(items.map(item => item.sku)).size < items.size }

// What a request asks for. Unlike an item, it can be nothing, once it has been corrected.
pub data Requested { sku: Sku, units: UnitsOrZero }

// What earlier rounds did for a request. A unit is held unless the customer has refused it.
pub data EarlierPicks is Row {
  rounds: Size,
  units_held: Size,
  originals_held: Size,  // Those that are of the requested product.
  units_short: Size,
}

pub type Refusal = more_than_wanted | not_enough_stock

pub spec fn units_of(items: [Item], sku: Sku) -> Int {
  items.sum(item => if item.sku == sku { item.units } else { 0 })
}

// How many units of the requested product the customer is without, once they have a round's
// `items`.
pub fn units_missing(requested: Requested, earlier: EarlierPicks, items: [Item]) -> Int {
  found = items.sum(item => if item.sku == requested.sku { item.units } else { 0 })
  requested.units - earlier.originals_held - found
}

// Takes each item off its own shelf. `wanted` is how many units the customer is still waiting for.
// After a failure the shelves may be partly changed, and mustn't be saved.
pub fn take_items(edit shelves: Map<Sku, Shelf>, items: [Item], wanted: Int) {
  require items.all(item => shelves.has(item.sku))

  // Each shelf loses exactly what was picked from it, whichever product was requested.
  claim every sku, before in old shelves {
    if succeeds {
      shelves.get(sku) is some(after) and after.available == before.available - units_of(items, sku)
    }
  }

  // A round is accepted exactly when the customer wants that many, and the shelves have them.
  claim succeeds
    == (items.sum(item => item.units) <= wanted
      and every sku, before in old shelves { units_of(items, sku) <= before.available })

  if items.sum(item => item.units) > wanted { fail Refusal.more_than_wanted }

  for item in items {
    edit shelf = shelves.get(item.sku) else panic("the caller loads each item's shelf")
    if not shelf.remove(item.units) { fail Refusal.not_enough_stock }
  }
}
