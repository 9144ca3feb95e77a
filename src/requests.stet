// What customers asked for. A request is one line of an order, and is the only source of demand.
import error
import json { Json }
import sql { Row }
import server/db { Page, Tx }
import server/http { Created }
import server/owned
import server/row_ids
import server/verbs { Verbs }
import ./access { Worker }
import ./products
import ./values { CustomerOrderRef, Sku, Units, UnitsOrZero }

pub fn add_routes(edit router: http.Router<Text>) {
  router.change("POST /depots/:depot/requests", add_request)
  router.query("GET /depots/:depot/requests/:id", find)
  router.query("GET /depots/:depot/requests", list_requests)
}

data NewRequest is Json { order_ref: CustomerOrderRef, sku: Sku, units: Units }
data Added is Json, Row { id: Int }

// An order asks for each product once, so a line that's sent again is never counted again.
fn add_request(worker: Worker, edit tx: Tx, new: NewRequest) -> Created<Added> {
  _ = products.find(worker, edit tx, new.sku)

  added = tx.execute_one<Added>("""
    insert into {worker.requests()} (id, order_ref, sku, units, first_units, requested_at)
    values (
      (select greatest(id_base, (select max(id) from {worker.requests()})) + 1 from {worker.own_depot()}),
      {new.order_ref}, {new.sku}, {new.units}, {new.units}, {Clock.now()})
    on conflict (depot_id, order_ref, sku) do nothing returning id
    """)
    else fail error.conflict(
      "that order has already asked for this product",
      code: "already_requested",
    )

  Created(added)
}

pub data Request is Json, Row {
  id: Int,
  order_ref: Text,
  sku: Sku,
  units: UnitsOrZero,  // The latest quantity, which is the one that counts.
  first_units: Units,
  requested_at: Moment,
}

// A request is never deleted, so a repeated reply can't show text that's gone.
pub Request is row_ids.Searchable { skip order_ref, sku }

// Fails with 404 if the depot has no such request.
pub fn find(worker: Worker, edit tx: Tx, id: Int) -> Request {
  error.found(tx.find<Request>(worker.requests(), id))
}

data Filter is http.Query { order_ref: CustomerOrderRef? = none }

fn list_requests(
  worker: Worker,
  edit tx: Tx,
  filter: Filter,
  paging: owned.Wanted<200>,
) -> Page<Request> {
  var rows = worker.requests()
  if filter.order_ref is some(order_ref) { rows = rows.where("order_ref = {order_ref}") }
  tx.page<Request>(rows, "id desc", paging.page())
}
