// What buyers have ordered from suppliers, and what has become of it.
import error
import json { Json }
import sql { Row }
import server/db { Page, Tx }
import server/http { Created }
import server/owned
import server/row_ids
import server/verbs { Verbs }
import ./access { Buyer, Worker }
import ./picking { Item }
import ./products
import ./stock
import ./supply { OrderItem, Refusal }
import ./values { Sku, SupplierOrderRef }

pub fn add_routes(edit router: http.Router<Text>) {
  router.change("POST /depots/:depot/supplier-orders", place_order)
  router.query("GET /depots/:depot/supplier-orders/:ref", find)
  router.change("POST /depots/:depot/supplier-orders/:ref/receipts", add_receipt, key: :required)
  router.change("POST /depots/:depot/supplier-orders/:ref/close", close_items)

  // A page can have 40,000 items, which takes about half of the usual limit.
  router.with(http.Options { cpu: 2s }, group => {
    group.query("GET /depots/:depot/supplier-orders", list_orders)
  })
}

data Order is Json {
  ref: SupplierOrderRef,
  placed_at: Moment,
  is_open: Bool,
  items: List<OrderItem>,
}

// An order and its items are never deleted, so a repeated reply can't show text that's gone.
Order is row_ids.Searchable { skip ref, items }

// `number` counts a depot's orders, so it says which came first even where clocks disagree.
data Heading { ref: SupplierOrderRef, number: Int, placed_at: Moment }
Heading is Row { keyed_by = ["ref"] }

data ItemRow { ref: SupplierOrderRef, item: OrderItem }
ItemRow is Row { keyed_by = ["ref", "sku"] }

fn with_items(worker: Worker, edit tx: Tx, headings: [Heading]) -> List<Order> {
  refs = headings.map(heading => heading.ref)
  rows =
    tx.all<ItemRow>("select * from {worker.supplier_items()} where ref = any({refs}) order by sku")
  by_ref = rows.group_by(row => row.ref)

  headings.map(heading => {
    items = by_ref[heading.ref].map(row => row.item)
    is_open = items.any(item => item.outstanding > 0)
    Order { ref: heading.ref, placed_at: heading.placed_at, is_open, items }
  })
}

// Fails with 404 if the depot has no such order.
fn find(worker: Worker, edit tx: Tx, ref: SupplierOrderRef) -> Order {
  heading = error.found(tx.find<Heading>(worker.supplier_orders(), ref))
  with_items(worker, edit tx, [heading])[0]
}

data Filter is http.Query { open: Bool = false }

fn list_orders(
  worker: Worker,
  edit tx: Tx,
  filter: Filter,
  paging: owned.Wanted<200>,
) -> Page<Order> {
  var rows = worker.supplier_orders()
  if filter.open {
    rows = rows.where(
      "ref in (select supplier_item.ref from {worker.supplier_items()} where outstanding > 0)"
    )
  }

  page = tx.page<Heading>(rows, "number desc", paging.page())
  Page { items: with_items(worker, edit tx, page.items), next: page.next }
}

// Fails with 404 if the product isn't on the order.
fn Order.row_for(self, sku: Sku) -> ItemRow {
  item = @items.first_where(each => each.sku == sku)
    else fail error.not_found("that product isn't on the order")
  ItemRow { ref: @ref, item }
}

type Items = List<Item>
  where 1 <= it.size <= 200 and not picking.has_repeats(it), "must have 1 to 200 different products"

data NewOrder is Json { ref: SupplierOrderRef, items: Items }

fn place_order(buyer: Buyer, edit tx: Tx, new: NewOrder) -> Created<Order> {
  worker = buyer.worker
  now = Clock.now()
  wanted = new.items.map(item => (products.find(worker, edit tx, item.sku), item.units))

  _ = tx.execute_one<Heading>("""
    insert into {buyer.editable_supplier_orders()} (ref, number, placed_at)
    values ({new.ref}, (select coalesce(max(number), 0) + 1 from {worker.supplier_orders()}), {now})
    on conflict (depot_id, ref) do nothing returning *
    """)
    else fail error.conflict("the depot has already used that ref", code: "already_placed")

  items = wanted.map(((product, units)) => OrderItem.place(product, units, now)) catch refusal {
    fail explain(refusal)
  }

  _ = tx.insert_all(worker.supplier_items(), items.map(item => ItemRow { ref: new.ref, item }))
  Created(find(worker, edit tx, new.ref))
}

data Receipt is Json { items: Items }

fn add_receipt(
  worker: Worker,
  edit tx: Tx,
  ref: SupplierOrderRef,
  receipt: Receipt,
) -> Created<Order> {
  order = find(worker, edit tx, ref)
  arrived = receipt.items.map(item => (order.row_for(item.sku), item.units))

  for (before, units) in arrived {
    var after = copy before
    after.item.receive(units) catch refusal { fail explain(refusal) }
    tx.save(worker.supplier_items(), before, after)
    _ = stock.deliver(worker, edit tx, after.item.sku, units, ref)
  }

  Created(find(worker, edit tx, ref))
}

// With no `sku` it closes every item. That can't be undone, so a null isn't taken to mean it.
data Closing { sku: Sku? }
Closing is Json { null_is_none = false }

fn close_items(buyer: Buyer, edit tx: Tx, ref: SupplierOrderRef, closing: Closing) -> Order {
  worker = buyer.worker
  order = find(worker, edit tx, ref)
  rows: List<ItemRow> = match closing.sku {
    some(sku) => [order.row_for(sku)]
    none => order.items.map(item => ItemRow { ref, item })
  }

  for before in rows {
    var after = copy before
    after.item.close()
    tx.save(worker.supplier_items(), before, after)
  }

  find(worker, edit tx, ref)
}

fn explain(refusal: Refusal) -> error.Error {
  match refusal {
    :not_whole_cases =>
      error.conflict("the supplier only sells whole cases", code: "not_whole_cases")
    :more_than_outstanding => error.conflict(
      "that's more than is outstanding, so book the surplus as an ordinary delivery",
      code: "more_than_outstanding",
    )
  }
}

// All of a product's outstanding units, and those of them whose date has come.
pub data Incoming is Row { sku: Sku, on_order: Size, overdue: Size }

// Has an entry for each of these products, even if none of it is on order.
pub fn incoming(worker: Worker, edit tx: Tx, skus: [Sku], now: Moment) -> Map<Sku, Incoming> {
  rows = tx.all<Incoming>("""
    select product.sku, coalesce(sum(outstanding), 0)::bigint as on_order,
      coalesce(sum(outstanding) filter (where due_at <= {now}), 0)::bigint as overdue
    from {worker.products()}
      left join {worker.supplier_items()} on supplier_item.sku = product.sku and outstanding > 0
    where product.sku = any({skus}) group by product.sku
    """)

  Map.of(rows, row => (row.sku, row))
}
