// The buyers' list of the shortages that emptied other shelves.
import json { Json }
import sql { Row }
import server/db { Page, Tx }
import server/http
import server/owned
import server/verbs { Verbs }
import ./access { Buyer, Worker }
import ./query_plans
import ./supplier_orders
import ./values { Days, Sku }

pub fn add_routes(edit router: http.Router<Text>) {
  router.query("GET /depots/:depot/shortages", list_shortages)
}

data Period is http.Query { days: Days = 7 }

// One link of a chain: a shelf that ran out after its units were picked in place of another
// product.
data Link is Json, Row {
  sku: Sku,
  in_place_of: Sku,
  units_taken: Int,  // The substitutes that were missing from it when it ran out.
  units_short: Int,  // What its own customers then went without, for lack of those.
}

data Shortage is Json {
  sku: Sku,
  units_short: Int,
  knock_on_units: Int,  // The total of its links' `units_short`.
  on_order: Int,        // Of its own product, as is `overdue`.
  overdue: Int,
  emptied: List<Link>,  // In the order that they began.
}

data RootedLink is Row { root: Sku, link: Link, first_at: Moment }

// A chain that comes back around to its root isn't a link, since that isn't another shelf.
fn links_since(worker: Worker, since: Moment) -> sql.Rows<RootedLink> {
  """
    select root, sku, via as in_place_of, sum(taken)::bigint as units_taken,
      sum(short)::bigint as units_short, min(at) as first_at
    from (
      select root, sku, via, units as taken, 0 as short, at from {worker.emptyings()}
      where at > {since}
      union all
      select root, sku, via, 0, units, at from {worker.shortfalls()} where at > {since}
    ) effect
    where sku <> root group by root, sku, via
    """
}

data Root is Row { root: Sku, knock_on_units: Int, units_taken: Int }
data OwnShortfall is Row { sku: Sku, units: Int }

// The shortages that did the most harm come first.
fn list_shortages(
  buyer: Buyer,
  edit tx: Tx,
  period: Period,
  paging: owned.Wanted<50>,
) -> Page<Shortage> {
  worker = buyer.worker
  now = Clock.now()
  since = now - 24h * period.days
  links = links_since(worker, since)

  // The best way to add these up depends on the period's length.
  query_plans.plan_by_values(edit tx)
  ranked: sql.Rows<Root> = """
    select root, sum(units_short)::bigint as knock_on_units, sum(units_taken)::bigint as units_taken
    from {links} link group by root
    """

  page = tx.page<Root>(ranked, "knock_on_units desc, units_taken desc, root desc", paging.page())
  roots = page.items.map(each => each.root)

  chains = tx.all<RootedLink>(
    "select * from {links} link where root = any({roots}) order by first_at, sku, in_place_of"
  )

  own = tx.all<OwnShortfall>("""
    select sku, sum(units)::bigint as units from {worker.shortfalls()}
    where sku = root and root = any({roots}) and at > {since} group by sku
    """)

  query_plans.plan_for_any_depot(edit tx)
  incoming = supplier_orders.incoming(worker, edit tx, roots, now)
  items = page.items.map(each => Shortage {
    sku: each.root,
    units_short: own.first_where(short => short.sku == each.root)?.units else 0,
    knock_on_units: each.knock_on_units,
    on_order: incoming[each.root].on_order,
    overdue: incoming[each.root].overdue,
    emptied: chains.filter(chain => chain.root == each.root).map(chain => chain.link),
  })

  Page { items, next: page.next }
}
