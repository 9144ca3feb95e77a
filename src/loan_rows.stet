// Loads and saves what each shelf has lent, and not had made good.
import sql { Row }
import server/db { Tx }
import ./access { Worker }
import ./loans { Loans, Share }
import ./values { Sku }

data Loan is Row { sku: Sku, place: Int, is_missed: Bool, share: Share }

pub fn load(worker: Worker, edit tx: Tx, sku: Sku) -> Loans {
  rows = tx.all<Loan>("select * from {worker.loans()} where sku = {sku} order by place")

  Loans {
    missed: rows.filter(loan => loan.is_missed).map(loan => loan.share),
    recent: rows.filter(loan => not loan.is_missed).map(loan => loan.share),
  }
}

pub fn save(worker: Worker, edit tx: Tx, sku: Sku, before: Loans, after: Loans) {
  if after == before { return }

  var rows = List<Loan>()
  for place, share in after.missed + after.recent {
    rows.push(Loan { sku, place, is_missed: place < after.missed.size, share })
  }

  tx.execute("delete from {worker.loans()} where sku = {sku}")
  _ = tx.insert_all(worker.loans(), rows)
}

pub fn update(worker: Worker, edit tx: Tx, sku: Sku, change: fn(edit Loans)) {
  before = load(worker, edit tx, sku)
  var after = copy before
  change(edit after)
  save(worker, edit tx, sku, before, after)
}
