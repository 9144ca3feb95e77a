// Deliveries, counts and the list of a product's movements.
import json { Json }
import sql { Row }
import server/db { Page, Tx }
import server/http { Created }
import server/owned
import server/verbs { Verbs }
import ./access { Worker }
import ./ledger { Change, Event, Reason }
import ./products
import ./shelf { Shelf }
import ./tracing
import ./values { Sku, SupplierOrderRef, Units, UnitsOrZero }

// A write that would move stock again if it were sent twice has to have an idempotency key.
pub fn add_routes(edit router: http.Router<Text>) {
  router.change("POST /depots/:depot/products/:sku/deliveries", add_delivery, key: :required)
  router.change("POST /depots/:depot/products/:sku/counts", add_count, key: :required)
  router.query("GET /depots/:depot/products/:sku/movements", list_movements)
}

pub data Level is Json { available: Size }

fn update(worker: Worker, edit tx: Tx, sku: Sku, event: Event, change: fn(edit Shelf)) -> Level {
  before = ledger.load_shelf(worker, edit tx, sku)
  var after = copy before
  change(edit after)
  ledger.add(worker, edit tx, Change { sku, before, after, event, at: Clock.now() })

  if after.available > before.available {
    tracing.repay(worker, edit tx, sku, after.available - before.available)
  } else if after.available == 0 {
    tracing.record_empty_shelf(worker, edit tx, sku)
  }

  Level { available: after.available }
}

// Books a delivery. `supplier_order` is the order that it was received on, if any.
pub fn deliver(
  worker: Worker,
  edit tx: Tx,
  sku: Sku,
  units: Units,
  supplier_order: SupplierOrderRef? = none,
) -> Level {
  update(worker, edit tx, sku, :delivery(supplier_order), shelf => shelf.receive(units))
}

data Delivery is Json { units: Units }

fn add_delivery(worker: Worker, edit tx: Tx, sku: Sku, delivery: Delivery) -> Created<Level> {
  Created(deliver(worker, edit tx, sku, delivery.units))
}

data Count is Json { units: UnitsOrZero }

fn add_count(worker: Worker, edit tx: Tx, sku: Sku, count: Count) -> Created<Level> {
  Created(update(worker, edit tx, sku, :count, shelf => shelf.recount(count.units)))
}

data Movement is Json, Row {
  number: Int,
  reason: Reason,
  change: Int,
  balance: Int,
  pick_id: Int?,
  supplier_order: SupplierOrderRef?,
  at: Moment,
}

fn list_movements(
  worker: Worker,
  edit tx: Tx,
  sku: Sku,
  paging: owned.Wanted<200>,
) -> Page<Movement> {
  _ = products.find(worker, edit tx, sku)
  tx.page<Movement>(worker.movements().where("sku = {sku}"), "number desc", paging.page())
}
