// Putting right the quantity of a request.
import error
import json { Json }
import server/db { Tx }
import server/http
import server/verbs { Verbs }
import ./access { Worker }
import ./requests { Request }
import ./round_rows
import ./tracing
import ./values { UnitsOrZero }

pub fn add_routes(edit router: http.Router<Text>) {
  router.change("PUT /depots/:depot/requests/:id/units", set_units)
}

type LessThanHeld {}

// `units_held` is what the customer has been sent for the request, and hasn't refused.
fn corrected(request: Request, units: UnitsOrZero, units_held: Size) -> Request {
  claim succeeds == (units >= units_held)
  claim if succeeds { result == Request { ..request, units } }

  // Nobody is left holding more than they asked for.
  claim if succeeds { units_held <= result.units }

  if units < units_held { fail LessThanHeld {} }
  Request { ..request, units }
}

data Correction is Json { units: UnitsOrZero }

// A lower quantity takes back shortfall at once. A higher one adds none until the next round.
fn set_units(worker: Worker, edit tx: Tx, id: Int, correction: Correction) -> Request {
  // Stock is the balance of the ledger, which a correction can only read.
  claim Worker.movements never called

  standing = round_rows.load_standing(worker, edit tx, id)
  before = standing.request
  after = corrected(before, correction.units, standing.units_held) catch _ {
    fail error.conflict(
      "the customer holds more than that, so record what they refused first",
      code: "less_than_held",
    )
  }

  tx.save(worker.requests(), before, after)
  if after.units < before.units { tracing.record_lowering(worker, edit tx, after) }
  after
}
