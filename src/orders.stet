// The buyers' corrected orders.
import json { Json }
import sql { Row }
import server/db { Page, Tx }
import server/http
import server/owned
import server/verbs { Verbs }
import ./access { Buyer }
import ./products { Product }
import ./reorder { Position }
import ./supplier_orders { Incoming }
import ./values { Days, DaysOrZero, Sku, Units }

pub fn add_routes(edit router: http.Router<Text>) {
  router.query("GET /depots/:depot/corrected-order", show_order)
}

// Look back over `days`, and buy enough for each product's lead time and `cover_days` more.
data Plan is http.Query { days: Days = 7, cover_days: Days = 7 }

data Totals is Row {
  sku: Sku,
  name: Text,
  case_size: Units,
  lead_days: DaysOrZero,
  available: Size,
  demand: Size,
  waiting: Size,
  outflow: Size,
}

data Line is Json {
  sku: Sku,
  name: Text,
  lead_days: DaysOrZero,
  available: Size,
  on_order: Size,
  overdue: Size,
  waiting: Size,  // The part of the demand whose requests have had no round yet.
  demand: Size,   // What customers asked for, whether or not they got it.
  order: Int,
  outflow: Size,           // What left the shelf and wasn't restocked, whoever it went to.
  uncorrected_order: Int,  // What ordinary reordering would buy, by taking the outflow for demand.
}

fn Totals.line(self, incoming: Incoming, plan: Plan) -> Line {
  require @waiting <= @demand

  // What nobody asked for is never bought, however much of it has left as substitutes.
  claim if result.demand == 0 { result.order == 0 }

  // There's enough for the customers who are waiting.
  claim result.available + result.on_order + result.order >= result.waiting

  position = Position {
    available: @available,
    on_order: incoming.on_order,
    waiting: @waiting,
    lead_days: @lead_days,
    case_size: @case_size,
  }

  Line {
    sku: @sku,
    name: @name,
    lead_days: @lead_days,
    available: @available,
    on_order: incoming.on_order,
    overdue: incoming.overdue,
    waiting: @waiting,
    demand: @demand,
    order: reorder.units_to_order(@demand, plan.days, plan.cover_days, position),
    outflow: @outflow,
    uncorrected_order: reorder.units_to_order(@outflow, plan.days, plan.cover_days, position),
  }
}

fn show_order(buyer: Buyer, edit tx: Tx, plan: Plan, paging: owned.Wanted<200>) -> Page<Line> {
  worker = buyer.worker
  now = Clock.now()
  since = now - 24h * plan.days

  totals: sql.Rows<Totals> = """
    select sku, name, case_size, lead_days, available,
      (select coalesce(sum(units), 0)::bigint from {worker.requests()}
        where request.sku = stocked.sku and requested_at > {since}) as demand,
      (select coalesce(sum(units), 0)::bigint from {worker.requests()}
        where request.sku = stocked.sku and requested_at > {since}
          and not exists (select 1 from {worker.rounds()} where request_id = request.id)) as waiting,
      (select coalesce(sum(units - restocked), 0)::bigint from {worker.picks()}
        where pick.sku = stocked.sku and picked_at > {since}) as outflow
    from {products.with_stock(worker)} stocked
    """

  page = tx.page<Totals>(totals, "sku", paging.page())
  incoming = supplier_orders.incoming(worker, edit tx, page.items.map(each => each.sku), now)
  Page { items: page.items.map(each => each.line(incoming[each.sku], plan)), next: page.next }
}
