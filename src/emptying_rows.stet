// Records the loans that were out when a shelf ran empty.
import sql { Row }
import server/db { Tx }
import server/row
import ./access { Worker }
import ./loans { Share }
import ./pick_rows { Pick }
import ./values { Sku }

// Pick ids say which came first, even where two copies' clocks disagree.
data Emptying is Row { sku: Sku, share: Share, at: Moment, last_pick_id: Int }

pub fn add(worker: Worker, edit tx: Tx, sku: Sku, lent: [Share]) {
  if lent.is_empty() { return }

  at = Clock.now()
  last_pick_id =
    row.required(tx.one<Int>("select id from {worker.picks()} order by id desc limit 1"))
  _ = tx.insert_all(
    worker.emptyings(),
    lent.map(share => Emptying { sku, share, at, last_pick_id }),
  )
}

pub fn has_run_out_since(worker: Worker, edit tx: Tx, pick: Pick) -> Bool {
  row.required(tx.one<Bool>("""
    select exists (
      select 1 from {worker.emptyings()} where sku = {pick.sku} and last_pick_id >= {pick.id.value})
    """))
}
