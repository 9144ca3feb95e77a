// Keeps the chains of shortages up to date as stock moves. It applies the rules in loans.stet,
// chains.stet and shortfall.stet to what the files named *_rows.stet load and save.
import server/db { Tx }
import ./access { Worker }
import ./chains { Visit }
import ./emptying_rows
import ./ledger
import ./loan_rows
import ./loans { Loans, Restock }
import ./pick_rows { Pick }
import ./picking { Round }
import ./requests { Request }
import ./round_rows
import ./shelf { Shelf }
import ./shortfall
import ./shortfall_rows
import ./values { Sku }

// `shelves` has the requested product's shelf and each pick's, as the round has left them.
pub fn record_round(
  worker: Worker,
  edit tx: Tx,
  round: Round,
  picks: [Pick],
  shelves: Map<Sku, Shelf>,
) {
  var before = Map<Sku, Loans>()
  for sku, _ in shelves { before[sku] = loan_rows.load(worker, edit tx, sku) }
  trace = chains.follow_round(round, shelves, before)

  // A chain's links are listed by their times, so the shelf that was short is recorded first.
  wanted = round.standing.request.sku
  save_visit(worker, edit tx, before[wanted], trace.requested)
  shortfall_rows.add(worker, edit tx, round, trace.shortfall)
  for at, pick in picks.filter(pick => pick.sku != wanted) {
    visit = trace.substitutes[at]
    save_visit(worker, edit tx, before[visit.sku], visit)
    pick_rows.add_causes(worker, edit tx, pick, visit.picked_for)
  }
}

fn save_visit(worker: Worker, edit tx: Tx, before: Loans, visit: Visit) {
  emptying_rows.add(worker, edit tx, visit.sku, visit.emptied_by)
  loan_rows.save(worker, edit tx, visit.sku, before, visit.loans)
}

// Takes back what a request is no longer short by. `request` has its new, lower quantity.
pub fn record_lowering(worker: Worker, edit tx: Tx, request: Request) {
  cuts = shortfall_rows.load(worker, edit tx, request).cuts(request.units)
  round_rows.lower(worker, edit tx, request)
  if cuts.is_empty() { return }

  for cut in cuts { shortfall_rows.take_back(worker, edit tx, cut) }
  owed = shortfall.owed_again(request.sku, cuts, ledger.last_gain(worker, edit tx, request.sku))
  loan_rows.update(worker, edit tx, request.sku, lent => lent.owe_again(owed))
}

// Notes that a shelf has gained units, from a delivery or a count.
pub fn repay(worker: Worker, edit tx: Tx, sku: Sku, units: Size) {
  loan_rows.update(worker, edit tx, sku, lent => lent.repay(units))
}

// Notes that a count has found nothing on a shelf.
pub fn record_empty_shelf(worker: Worker, edit tx: Tx, sku: Sku) {
  before = loan_rows.load(worker, edit tx, sku)
  var visit = Visit { sku, loans: before }
  visit.emptied_by = visit.loans.run_out()
  save_visit(worker, edit tx, before, visit)
}

// Notes that `units` of a pick are back on its shelf. `pick` is as it was before they came.
pub fn record_restock(worker: Worker, edit tx: Tx, pick: Pick, units: Size) {
  restock = Restock {
    units,
    still_out: pick.units - pick.restocked - units,
    in_place_of: requests.find(worker, edit tx, pick.request_id).sku,
    picked_for: pick_rows.load_causes(worker, edit tx, pick),
    was_missed: emptying_rows.has_run_out_since(worker, edit tx, pick),
  }

  loan_rows.update(worker, edit tx, pick.sku, lent => lent.take_back(restock))
}
