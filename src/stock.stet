// The ledger of stock movements, and the deliveries and counts that are written in it.
import json { Json }
import sql { Row }
import server/db { Page, Tx }
import server/http { Created }
import server/owned
import server/verbs { Verbs }
import ./access { Worker }
import ./products
import ./shelf { Shelf }
import ./tracing
import ./values { Sku, SupplierOrderRef, Units, UnitsOrZero }

// A write that would move stock again if it were sent twice has to have an idempotency key.
pub fn add_routes(edit router: http.Router<Text>) {
  router.change("POST /depots/:depot/products/:sku/deliveries", add_delivery, key: :required)
  router.change("POST /depots/:depot/products/:sku/counts", add_count, key: :required)
  router.query("GET /depots/:depot/products/:sku/movements", list_movements)
}

pub type Reason = delivery | count | pick | restock
pub Reason is Json
pub Reason is Row

// Fails with 404 if the depot doesn't sell the product.
pub fn load(worker: Worker, edit tx: Tx, sku: Sku) -> Shelf {
  Shelf(products.find(worker, edit tx, sku).available)
}

// The number of the latest entry in a shelf's ledger, or 0 if it has none.
pub fn last_movement(worker: Worker, edit tx: Tx, sku: Sku) -> Int {
  tx.one<Int>("select number from {worker.ledger()} where sku = {sku} order by number desc limit 1")
    else 0
}

// The same for the entries that added stock, whether by a delivery, a count or a restock.
pub fn last_gain(worker: Worker, edit tx: Tx, sku: Sku) -> Int {
  tx.one<Int>(
    "select number from {worker.ledger()} where sku = {sku} and change > 0 order by number desc limit 1"
  ) else 0
}

// Saves a change to a shelf, as one movement in its ledger.
pub fn save(
  worker: Worker,
  edit tx: Tx,
  sku: Sku,
  before: Shelf,
  after: Shelf,
  reason: Reason,
  at: Moment,
  pick_id: Int? = none,
  is_unopened: Bool? = none,  // For a restock: what the picker said, for the database to check.
  supplier_order: SupplierOrderRef? = none,
) {
  last = last_movement(worker, edit tx, sku)
  tx.execute("""
    insert into {worker.movements()}
      (sku, number, reason, change, balance, pick_id, is_unopened, supplier_order, at)
    values ({sku}, {last + 1}, {reason}, {after.available - before.available},
      {after.available}, {pick_id}, {is_unopened}, {supplier_order}, {at})
    """)
}

pub data Level is Json { available: Size }

fn update(
  worker: Worker,
  edit tx: Tx,
  sku: Sku,
  reason: Reason,
  supplier_order: SupplierOrderRef?,
  change: fn(edit Shelf),
) -> Level {
  before = load(worker, edit tx, sku)
  var after = copy before
  change(edit after)
  save(worker, edit tx, sku, before, after, reason, Clock.now(), supplier_order: supplier_order)

  if after.available > before.available {
    tracing.repay(worker, edit tx, sku, after.available - before.available)
  } else if after.available == 0 {
    tracing.record_empty_shelf(worker, edit tx, sku)
  }

  Level { available: after.available }
}

// Books a delivery. `supplier_order` is the order that it was received on, if any.
pub fn deliver(
  worker: Worker,
  edit tx: Tx,
  sku: Sku,
  units: Units,
  supplier_order: SupplierOrderRef? = none,
) -> Level {
  update(worker, edit tx, sku, :delivery, supplier_order, shelf => shelf.receive(units))
}

data Delivery is Json { units: Units }

fn add_delivery(worker: Worker, edit tx: Tx, sku: Sku, delivery: Delivery) -> Created<Level> {
  Created(deliver(worker, edit tx, sku, delivery.units))
}

data Count is Json { units: UnitsOrZero }

fn add_count(worker: Worker, edit tx: Tx, sku: Sku, count: Count) -> Created<Level> {
  Created(
    update(worker, edit tx, sku, :count, supplier_order: none, shelf => shelf.recount(count.units))
  )
}

data Movement is Json, Row {
  number: Int,
  reason: Reason,
  change: Int,
  balance: Int,
  pick_id: Int?,
  supplier_order: SupplierOrderRef?,
  at: Moment,
}

fn list_movements(
  worker: Worker,
  edit tx: Tx,
  sku: Sku,
  paging: owned.Wanted<200>,
) -> Page<Movement> {
  _ = products.find(worker, edit tx, sku)
  tx.page<Movement>(worker.movements().where("sku = {sku}"), "number desc", paging.page())
}
