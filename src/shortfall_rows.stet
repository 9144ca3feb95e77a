// Loads and saves the units that customers went without, and the shortage that each is blamed on.
import sql { Row }
import server/db { Tx }
import ./access { Worker }
import ./ledger
import ./loans { Share }
import ./pick_rows
import ./picking { Round }
import ./requests { Request }
import ./round_rows
import ./shortfall { Cut, Part, Shortfall }
import ./values { Sku }

// Most requests are short of nothing, and then their history isn't needed.
pub fn load(worker: Worker, edit tx: Tx, request: Request) -> Shortfall {
  parts =
    tx.all<Part>("select * from {worker.shortfalls()} where request_id = {request.id} order by id")
  if parts.is_empty() { return Shortfall { sku: request.sku, rounds: [], parts: [] } }

  rounds = round_rows.load_all(worker, edit tx, request)
  substitutes = pick_rows.load_substitutes(worker, edit tx, request)
  Shortfall(request, parts, rounds, substitutes)
}

data NewShortfall is Row {
  request_id: Int,
  round_number: Int,
  sku: Sku,
  share: Share,
  at: Moment,
  last_movement: Int,
}

// The ledger's numbers say which came first, even where two copies' clocks disagree.
pub fn add(worker: Worker, edit tx: Tx, round: Round, causes: [Share]) {
  if causes.is_empty() { return }

  request = round.standing.request
  at = Clock.now()
  last_movement = ledger.last_movement(worker, edit tx, request.sku)
  rows = causes.map(share => {
    NewShortfall {
      request_id: request.id,
      round_number: round.number(),
      sku: request.sku,
      share,
      at,
      last_movement,
    }
  })

  _ = tx.insert_all(worker.shortfalls(), rows)
}

pub fn take_back(worker: Worker, edit tx: Tx, cut: Cut) {
  id = cut.part.id
  if cut.units == cut.part.share.units {
    tx.must_change("delete from {worker.shortfalls()} where id = {id}")
  } else {
    tx.must_change("update {worker.shortfalls()} set units = units - {cut.units} where id = {id}")
  }
}
