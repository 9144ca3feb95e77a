// What a depot sells.
import error
import json { Json }
import sql { Row }
import server/db { Page, Tx }
import server/http
import server/owned
import server/verbs { Verbs }
import ./access { Buyer, Worker }
import ./values { DaysOrZero, Minutes, Name, Sku, Units }

pub fn add_routes(edit router: http.Router<Text>) {
  router.change("PUT /depots/:depot/products/:sku", put_product)
  router.query("GET /depots/:depot/products/:sku", show_product)
  router.query("GET /depots/:depot/products", list_products)
}

data Details {
  name: Name,
  case_size: Units,         // The supplier only sells whole cases.
  return_minutes: Minutes,  // How long a unit may be off the shelf and still be sold again.
  lead_days: DaysOrZero?,   // How long the supplier takes. It stays as it was if it's left out.
}

Details is Json { null_is_none = false }

fn put_product(buyer: Buyer, edit tx: Tx, sku: Sku, details: Details) {
  tx.execute("""
    insert into {buyer.editable_products()} (sku, name, case_size, return_minutes, lead_days)
    values (
      {sku}, {details.name}, {details.case_size}, {details.return_minutes}, {details.lead_days else 0})
    on conflict (depot_id, sku) do update
    set name = excluded.name, case_size = excluded.case_size, return_minutes = excluded.return_minutes,
      lead_days = coalesce({details.lead_days}, product.lead_days)
    """)
}

pub data Product {
  sku: Sku,
  name: Text,
  case_size: Units,
  return_minutes: Minutes,
  lead_days: DaysOrZero,
  available: Size,
}

pub Product is Json
pub Product is Row { keyed_by = ["sku"] }

pub fn with_stock(worker: Worker) -> sql.Rows<Product> {
  """
    select sku, name, case_size, return_minutes, lead_days, coalesce((
      select balance from {worker.movements()} where movement.sku = product.sku
      order by number desc limit 1), 0) as available
    from {worker.products()}
    """
}

// Fails with 404 if the depot doesn't sell it.
pub fn find(worker: Worker, edit tx: Tx, sku: Str) -> Product {
  tx.find<Product>(with_stock(worker), sku)
    else fail error.not_found("the depot has no such product")
}

fn show_product(worker: Worker, edit tx: Tx, sku: Sku) -> Product { find(worker, edit tx, sku) }

fn list_products(worker: Worker, edit tx: Tx, paging: owned.Wanted<200>) -> Page<Product> {
  tx.page<Product>(with_stock(worker), "sku", paging.page())
}
