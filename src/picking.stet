// The rules for a round of picking: all that a picker took for one request, in one go.
import json { Json }
import sql { Row }
import ./requests { Request }
import ./shelf { Shelf }
import ./shortfall { Shortfall }
import ./values { Sku, Units }

pub data Item is Json { sku: Sku, units: Units }

pub fn has_repeats(items: [Item]) -> Bool { Set.of(items.map(item => item.sku)).size < items.size }

// How a request stands. The customer holds a unit unless they've refused it.
pub data Standing is Row {
  request: Request,
  rounds: Size,
  units_held: Size,
  originals_held: Size,  // Those that are of the requested product.
}

// How many more units the customer may be sent, of any product.
pub fn Standing.yet_to_get(self) -> Int { @request.units - @units_held }

// A new round's items, with its request's standing and shortfall from before it.
//
// It's recorded with three figures. Say that a request for 2 was short of both until they came, so
// that shortfall has ended, and was then raised to 5. A round that finds 1 more has `units_asked`
// 5, `units_missing` 2 and `units_served` 1. The request is then short by 4, which is what was
// asked less what was served: the 2 that ended, and the 2 that are missing.
pub data Round { standing: Standing, shortfall: Shortfall, items: List<Item> }

pub fn Round.number(self) -> Int { @standing.rounds + 1 }

// The request's quantity.
pub fn Round.units_asked(self) -> Int { @standing.request.units }

// How much of the requested product the customer is without, whatever substitutes they hold.
pub fn Round.units_missing(self) -> Int { @units_asked() - @originals_held() }

// How much of the requested product they hold, apart from what filled shortfall that has ended.
pub fn Round.units_served(self) -> Int { @originals_held() - @shortfall.units_ended() }

// What the round adds to the request's shortfall.
pub fn Round.newly_short(self) -> Size {
  max(@units_asked() - @units_served() - @shortfall.units(), 0)
}

pub fn Round.found_too_few(self) -> Bool { @originals_found() < @standing.yet_to_get() }

fn Round.originals_held(self) -> Int { @standing.originals_held + @originals_found() }

fn Round.originals_found(self) -> Int {
  @items.sum(item => if item.sku == @standing.request.sku { item.units } else { 0 })
}

pub type Refusal = more_than_wanted | not_enough_stock

pub spec fn units_of(items: [Item], sku: Sku) -> Int {
  items.sum(item => if item.sku == sku { item.units } else { 0 })
}

// Takes each item off its own shelf. `wanted` is how many units the customer is still waiting for.
// After a failure the shelves may be partly changed, and mustn't be saved.
pub fn take_items(edit shelves: Map<Sku, Shelf>, items: [Item], wanted: Int) {
  require items.all(item => shelves.has(item.sku))

  // Each shelf loses exactly what was picked from it, whichever product was requested.
  claim every sku, before in old shelves {
    if succeeds {
      shelves.get(sku) is some(after) and after.available == before.available - units_of(items, sku)
    }
  }

  // A round is accepted exactly when the customer wants that many, and the shelves have them.
  claim succeeds
    == (items.sum(item => item.units) <= wanted
      and every sku, before in old shelves { units_of(items, sku) <= before.available })

  if items.sum(item => item.units) > wanted { fail Refusal.more_than_wanted }

  for item in items {
    edit shelf = shelves.get(item.sku) else panic("the caller loads each item's shelf")
    if not shelf.remove(item.units) { fail Refusal.not_enough_stock }
  }
}
