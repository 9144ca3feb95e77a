// The ledger of stock movements. A shelf's stock is the balance of its latest entry.
import json { Json }
import sql { Row }
import server/db { Tx }
import ./access { Worker }
import ./products
import ./shelf { Shelf }
import ./values { Sku, SupplierOrderRef }

pub type Reason = delivery | count | pick | restock
pub Reason is Json
pub Reason is Row

// Fails with 404 if the depot doesn't sell the product.
pub fn load_shelf(worker: Worker, edit tx: Tx, sku: Sku) -> Shelf {
  Shelf(products.find(worker, edit tx, sku).available)
}

// The number of the latest entry in a shelf's ledger, or 0 if it has none.
pub fn last_movement(worker: Worker, edit tx: Tx, sku: Sku) -> Int {
  tx.one<Int>("select number from {worker.ledger()} where sku = {sku} order by number desc limit 1")
    else 0
}

// The same for the entries that added stock, whether by a delivery, a count or a restock.
pub fn last_gain(worker: Worker, edit tx: Tx, sku: Sku) -> Int {
  tx.one<Int>(
    "select number from {worker.ledger()} where sku = {sku} and change > 0 order by number desc limit 1"
  ) else 0
}

// Why stock moved, with what the ledger keeps for that reason.
pub type Event =
  | delivery(supplier_order: SupplierOrderRef?)
  | count
  | pick(pick_id: Int)
  | restock(pick_id: Int, is_unopened: Bool)  // What the picker said, for the database to check.

data EventColumns {
  reason: Reason,
  pick_id: Int? = none,
  is_unopened: Bool? = none,
  supplier_order: SupplierOrderRef? = none,
}

fn Event.columns(self) -> EventColumns {
  match self {
    :delivery(supplier_order) => EventColumns { reason: :delivery, supplier_order }
    :count => EventColumns { reason: :count }
    :pick(pick_id) => EventColumns { reason: :pick, pick_id }
    :restock(pick_id, is_unopened) => EventColumns { reason: :restock, pick_id, is_unopened }
  }
}

pub data Change { sku: Sku, before: Shelf, after: Shelf, event: Event, at: Moment }

// Saves a change to a shelf, as one movement in its ledger.
pub fn add(worker: Worker, edit tx: Tx, change: Change) {
  last = last_movement(worker, edit tx, change.sku)
  balance = change.after.available
  why = change.event.columns()
  tx.execute("""
    insert into {worker.movements()}
      (sku, number, reason, change, balance, pick_id, is_unopened, supplier_order, at)
    values ({change.sku}, {last + 1}, {why.reason}, {balance - change.before.available},
      {balance}, {why.pick_id}, {why.is_unopened}, {why.supplier_order}, {change.at})
    """)
}
