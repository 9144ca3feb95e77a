// Customers' answers to what was picked, and the refused units that come back.
import error
import json { Json }
import sql { Row }
import server/db { Tx }
import server/http { Created }
import server/verbs { Verbs }
import ./access { Worker }
import ./ledger { Change }
import ./outcome { Outcome, Refusal, Verdict }
import ./pick_rows { Pick }
import ./round_rows
import ./tracing
import ./values { Units, UnitsOrZero }

pub fn add_routes(edit router: http.Router<Text>) {
  router.change("PUT /depots/:depot/picks/:id/answer", set_answer)
  router.change("POST /depots/:depot/picks/:id/returns", add_return, key: :required)
}

data Answer is Json { kept: UnitsOrZero }

data Origin is Row { id: Int, request_id: Int, round_number: Int }

fn set_answer(worker: Worker, edit tx: Tx, id: Int, answer: Answer) {
  // A refused unit hasn't come back yet, so an answer moves no stock.
  claim Worker.movements never called

  before = error.found(tx.find<Outcome>(worker.picks(), id))
  origin = error.found(tx.find<Origin>(worker.picks(), id))
  standing = round_rows.load_standing(worker, edit tx, origin.request_id)
  has_later_round = origin.round_number < standing.rounds

  var after = copy before
  after.answer(answer.kept, standing.yet_to_get(), has_later_round) catch refusal {
    fail explain(refusal)
  }

  tx.save(worker.picks(), before, after)
}

data NewReturn is Json { units: Units, unopened: Bool }
data Returned is Json { verdict: Verdict, available: Size }

fn add_return(worker: Worker, edit tx: Tx, id: Int, new: NewReturn) -> Created<Returned> {
  now = Clock.now()
  pick = error.found(tx.find<Pick>(worker.picks(), id))
  before = error.found(tx.find<Outcome>(worker.picks(), id))
  shelf_before = ledger.load_shelf(worker, edit tx, pick.sku)

  var after = copy before, shelf = copy shelf_before
  verdict = after.take_back(edit shelf, new.units, new.unopened, now) catch refusal {
    fail explain(refusal)
  }

  tx.save(worker.picks(), before, after)
  if verdict is :restocked {
    ledger.add(worker, edit tx, Change {
      sku: pick.sku,
      before: shelf_before,
      after: shelf,
      event: :restock(id, new.unopened),
      at: now,
    })

    tracing.record_restock(worker, edit tx, pick, new.units)
  }

  Created(Returned { verdict, available: shelf.available })
}

fn explain(refusal: Refusal) -> error.Error {
  match refusal {
    :more_than_held =>
      error.conflict("that's more than the customer still has", code: "more_than_held")
    :more_than_refused =>
      error.conflict("that's more than was refused and is still out", code: "more_than_refused")
  }
}
