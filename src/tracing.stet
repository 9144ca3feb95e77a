// Applies the rules in loans.stet as stock moves, and records what each shortage has caused.
import sql { Row }
import server/db { Tx }
import ./access { Worker }
import ./loans { Loans, Share }
import ./picking { EarlierPicks, Item }
import ./requests { Request }
import ./shelf { Shelf }
import ./values { Sku }

// `shelves` has the requested product's shelf and each item's, as the round has left them.
pub fn follow_round(
  worker: Worker,
  edit tx: Tx,
  request: Request,
  earlier: EarlierPicks,
  items: [Item],
  shelves: Map<Sku, Shelf>,
) {
  var causes = tx.all<Share>(
    "select root, via, units from {worker.shortfalls()} where request_id = {request.id} order by id"
  )

  // Only the first round says how short the product was, so replacing a refusal doesn't add to it.
  is_first = earlier.rounds == 0
  found = items.first_where(item => item.sku == request.sku)?.units else 0

  if is_first or found > 0 {
    is_empty = shelves[request.sku].available == 0
    before = load_loans(worker, edit tx, request.sku)
    var after = copy before
    if is_empty {
      record_emptying(worker, edit tx, request.sku, after.run_out())
    }

    if is_first {
      causes = after.blame(request.sku, request.units - found, is_empty)
      record_shortfalls(worker, edit tx, request, causes)
    }

    save_loans(worker, edit tx, request.sku, before, after)
  }

  // The substitutes that the customer still holds have used up the first of the causes.
  _ = loans.draw(edit causes, earlier.substitutes_held)

  for item in items {
    if item.sku == request.sku { continue }
    before = load_loans(worker, edit tx, item.sku)
    var after = copy before
    after.lend(item.units, request.sku, edit causes)
    if shelves[item.sku].available == 0 {
      record_emptying(worker, edit tx, item.sku, after.run_out())
    }

    save_loans(worker, edit tx, item.sku, before, after)
  }
}

// Notes that a shelf has gained units, from a delivery, a count or a return.
pub fn repay(worker: Worker, edit tx: Tx, sku: Sku, units: Size, in_place_of: Sku? = none) {
  before = load_loans(worker, edit tx, sku)
  var after = copy before
  after.repay(units, in_place_of)
  save_loans(worker, edit tx, sku, before, after)
}

data Loan is Row { sku: Sku, place: Int, is_missed: Bool, share: Share }

fn load_loans(worker: Worker, edit tx: Tx, sku: Sku) -> Loans {
  rows = tx.all<Loan>("select * from {worker.loans()} where sku = {sku} order by place")

  Loans {
    missed: rows.filter(loan => loan.is_missed).map(loan => loan.share),
    recent: rows.filter(loan => not loan.is_missed).map(loan => loan.share),
  }
}

fn save_loans(worker: Worker, edit tx: Tx, sku: Sku, before: Loans, after: Loans) {
  if after == before { return }

  var rows = List<Loan>()
  for place, share in after.missed + after.recent {
    rows.push(Loan { sku, place, is_missed: place < after.missed.size, share })
  }

  tx.execute("delete from {worker.loans()} where sku = {sku}")
  _ = tx.insert_all(worker.loans(), rows)
}

data Shortfall is Row { request_id: Int, sku: Sku, share: Share, at: Moment }

fn record_shortfalls(worker: Worker, edit tx: Tx, request: Request, causes: [Share]) {
  at = Clock.now()
  rows = causes.map(share => Shortfall { request_id: request.id, sku: request.sku, share, at })
  _ = tx.insert_all(worker.shortfalls(), rows)
}

data Emptying is Row { sku: Sku, share: Share, at: Moment }

fn record_emptying(worker: Worker, edit tx: Tx, sku: Sku, lent: [Share]) {
  at = Clock.now()
  _ = tx.insert_all(worker.emptyings(), lent.map(share => Emptying { sku, share, at }))
}
