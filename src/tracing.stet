// Applies the rules in loans.stet and chains.stet as stock moves, and records what each shortage
// has caused.
import sql { Row }
import server/db { Tx }
import ./access { Worker }
import ./chains { Visit }
import ./loans { Loans, Share }
import ./picking { EarlierPicks, Item }
import ./requests { Request }
import ./shelf { Shelf }
import ./values { Sku }

// `shelves` has the requested product's shelf and each item's, as the round has left them.
pub fn record_round(
  worker: Worker,
  edit tx: Tx,
  request: Request,
  earlier: EarlierPicks,
  items: [Item],
  shelves: Map<Sku, Shelf>,
) {
  recorded = if earlier.rounds > 0 { load_shortfall(worker, edit tx, request) } else { [] }
  var before = Map<Sku, Loans>()
  for sku, _ in shelves { before[sku] = load_loans(worker, edit tx, sku) }

  requested = Item { sku: request.sku, units: request.units }
  trace = chains.follow_round(requested, earlier, recorded, items, shelves, before)

  // A chain's links are listed by their times, so the shelf that was short is recorded first.
  save_visit(worker, edit tx, before[request.sku], trace.requested)
  record_shortfalls(worker, edit tx, request, trace.shortfall)
  for visit in trace.substitutes { save_visit(worker, edit tx, before[visit.sku], visit) }
}

fn save_visit(worker: Worker, edit tx: Tx, before: Loans, visit: Visit) {
  record_emptying(worker, edit tx, visit.sku, visit.emptied_by)
  save_loans(worker, edit tx, visit.sku, before, visit.loans)
}

// Notes that a shelf has gained units, from a delivery, a count or a return.
pub fn repay(worker: Worker, edit tx: Tx, sku: Sku, units: Size, in_place_of: Sku? = none) {
  before = load_loans(worker, edit tx, sku)
  var after = copy before
  after.repay(units, in_place_of)
  save_loans(worker, edit tx, sku, before, after)
}

data Loan is Row { sku: Sku, place: Int, is_missed: Bool, share: Share }

fn load_loans(worker: Worker, edit tx: Tx, sku: Sku) -> Loans {
  rows = tx.all<Loan>("select * from {worker.loans()} where sku = {sku} order by place")

  Loans {
    missed: rows.filter(loan => loan.is_missed).map(loan => loan.share),
    recent: rows.filter(loan => not loan.is_missed).map(loan => loan.share),
  }
}

fn save_loans(worker: Worker, edit tx: Tx, sku: Sku, before: Loans, after: Loans) {
  if after == before { return }

  var rows = List<Loan>()
  for place, share in after.missed + after.recent {
    rows.push(Loan { sku, place, is_missed: place < after.missed.size, share })
  }

  tx.execute("delete from {worker.loans()} where sku = {sku}")
  _ = tx.insert_all(worker.loans(), rows)
}

data Shortfall is Row { request_id: Int, sku: Sku, share: Share, at: Moment }

fn load_shortfall(worker: Worker, edit tx: Tx, request: Request) -> List<Share> {
  tx.all<Share>(
    "select root, via, units from {worker.shortfalls()} where request_id = {request.id} order by id"
  )
}

fn record_shortfalls(worker: Worker, edit tx: Tx, request: Request, causes: [Share]) {
  at = Clock.now()
  rows = causes.map(share => Shortfall { request_id: request.id, sku: request.sku, share, at })
  _ = tx.insert_all(worker.shortfalls(), rows)
}

data Emptying is Row { sku: Sku, share: Share, at: Moment }

fn record_emptying(worker: Worker, edit tx: Tx, sku: Sku, lent: [Share]) {
  at = Clock.now()
  _ = tx.insert_all(worker.emptyings(), lent.map(share => Emptying { sku, share, at }))
}
