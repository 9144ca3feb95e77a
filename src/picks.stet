// What pickers took for each request. A pick of any product but the requested one is a substitute.
import error
import json { Json }
import server/db { Page, Tx }
import server/http { Created }
import server/owned
import server/row
import server/verbs { Verbs }
import ./access { Worker }
import ./ledger { Change }
import ./pick_rows { Pick }
import ./picking { EarlierPicks, Item, Refusal }
import ./requests { Request }
import ./shelf { Shelf }
import ./tracing
import ./values { Sku }

pub fn add_routes(edit router: http.Router<Text>) {
  router.change("POST /depots/:depot/requests/:id/picks", add_round, key: :required)
  router.query("GET /depots/:depot/requests/:id/picks", list_picks)
}

type Items = List<Item>
  where it.size <= 50 and not picking.has_repeats(it), "must have up to 50 different products"

data NewRound is Json { items: Items }
data Picked is Json { picks: List<Pick> }

fn add_round(worker: Worker, edit tx: Tx, id: Int, round: NewRound) -> Created<Picked> {
  request = requests.find(worker, edit tx, id)
  var before = Map<Sku, Shelf>()
  before[request.sku] = ledger.load_shelf(worker, edit tx, request.sku)
  for item in round.items {
    before[item.sku] = ledger.load_shelf(worker, edit tx, item.sku)
  }

  var after = copy before
  earlier = earlier_picks(worker, edit tx, request)
  wanted = request.units - earlier.units_held
  picking.take_items(edit after, round.items, wanted) catch refusal { fail explain(refusal) }

  number = earlier.rounds + 1
  missing = picking.units_missing(request.requested(), earlier, round.items)
  standing = tracing.load_standing(worker, edit tx, request, earlier)
  served = request.units - missing - standing.units_ended
  tx.execute("""
    insert into {worker.rounds()} (request_id, number, units_missing, units_asked, units_served)
    values ({request.id}, {number}, {missing}, {request.units}, {served})
    """)

  var picks = List<Pick>()
  for item in round.items {
    pick = pick_rows.add(worker, edit tx, request, number, item)
    ledger.add(worker, edit tx, Change {
      sku: item.sku,
      before: before[item.sku],
      after: after[item.sku],
      event: :pick(pick.id.value),
      at: pick.picked_at,
    })

    picks.push(pick)
  }

  tracing.record_round(worker, edit tx, request, earlier, standing, picks, after)
  Created(Picked { picks })
}

fn explain(refusal: Refusal) -> error.Error {
  match refusal {
    :more_than_wanted =>
      error.conflict("that's more than the customer is waiting for", code: "more_than_wanted")
    :not_enough_stock => error.conflict(
      "the books show less than that, so count the shelf first",
      code: "not_enough_stock",
    )
  }
}

pub fn earlier_picks(worker: Worker, edit tx: Tx, request: Request) -> EarlierPicks {
  row.required(tx.one<EarlierPicks>("""
    select (select count(*) from {worker.rounds()} where request_id = {request.id}) as rounds,
      coalesce(sum(coalesce(kept, units)), 0)::bigint as units_held,
      coalesce(sum(coalesce(kept, units)) filter (where sku = {request.sku}), 0)::bigint
        as originals_held,
      (select coalesce(sum(units), 0)::bigint from {worker.shortfalls()}
        where request_id = {request.id}) as units_short
    from {worker.picks()} where request_id = {request.id}
    """))
}

fn list_picks(worker: Worker, edit tx: Tx, id: Int, paging: owned.Wanted<200>) -> Page<Pick> {
  request = requests.find(worker, edit tx, id)
  tx.page<Pick>(worker.picks().where("request_id = {request.id}"), "id", paging.page())
}
