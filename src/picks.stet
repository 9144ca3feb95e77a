// What pickers took for each request. A pick of any product but the requested one is a substitute.
import error
import json { Json }
import server/db { Page, Tx }
import server/http { Created }
import server/owned
import server/verbs { Verbs }
import ./access { Worker }
import ./ledger { Change }
import ./pick_rows { Pick }
import ./picking { Item, Refusal, Round }
import ./requests
import ./round_rows
import ./shelf { Shelf }
import ./shortfall_rows
import ./tracing
import ./values { Sku }

pub fn add_routes(edit router: http.Router<Text>) {
  router.change("POST /depots/:depot/requests/:id/picks", add_round, key: :required)
  router.query("GET /depots/:depot/requests/:id/picks", list_picks)
}

type Items = List<Item>
  where it.size <= 50 and not picking.has_repeats(it), "must have up to 50 different products"

data NewRound is Json { items: Items }
data Picked is Json { picks: List<Pick> }

fn add_round(worker: Worker, edit tx: Tx, id: Int, new: NewRound) -> Created<Picked> {
  standing = round_rows.load_standing(worker, edit tx, id)
  request = standing.request
  var before = Map<Sku, Shelf>()
  before[request.sku] = ledger.load_shelf(worker, edit tx, request.sku)
  for item in new.items {
    before[item.sku] = ledger.load_shelf(worker, edit tx, item.sku)
  }

  var after = copy before
  picking.take_items(edit after, new.items, standing.yet_to_get()) catch refusal {
    fail explain(refusal)
  }

  shortfall = shortfall_rows.load(worker, edit tx, request)
  round = Round { standing, shortfall, items: new.items }
  round_rows.add(worker, edit tx, round)

  var picks = List<Pick>()
  for item in round.items {
    pick = pick_rows.add(worker, edit tx, round, item)
    ledger.add(worker, edit tx, Change {
      sku: item.sku,
      before: before[item.sku],
      after: after[item.sku],
      event: :pick(pick.id.value),
      at: pick.picked_at,
    })

    picks.push(pick)
  }

  tracing.record_round(worker, edit tx, round, picks, after)
  Created(Picked { picks })
}

fn explain(refusal: Refusal) -> error.Error {
  match refusal {
    :more_than_wanted =>
      error.conflict("that's more than the customer is waiting for", code: "more_than_wanted")
    :not_enough_stock => error.conflict(
      "the books show less than that, so count the shelf first",
      code: "not_enough_stock",
    )
  }
}

fn list_picks(worker: Worker, edit tx: Tx, id: Int, paging: owned.Wanted<200>) -> Page<Pick> {
  request = requests.find(worker, edit tx, id)
  tx.page<Pick>(worker.picks().where("request_id = {request.id}"), "id", paging.page())
}
