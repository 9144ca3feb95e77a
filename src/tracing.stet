// Applies the rules in loans.stet, chains.stet and shortfall.stet, and records what each shortage
// has caused.
import sql { Row }
import server/db { Tx }
import ./access { Worker }
import ./chains { Visit }
import ./emptying_rows
import ./ledger
import ./loan_rows
import ./loans { Loans, Restock, Share }
import ./pick_rows { Pick }
import ./picking { EarlierPicks, Item }
import ./requests { Request }
import ./shelf { Shelf }
import ./shortfall { Part, Round, Shortfall, Standing }
import ./values { Sku }

pub fn load_standing(
  worker: Worker,
  edit tx: Tx,
  request: Request,
  earlier: EarlierPicks,
) -> Standing {
  if earlier.units_short == 0 { return Standing {} }
  load_shortfall(worker, edit tx, request).standing()
}

// `shelves` has the requested product's shelf and each pick's, as the round has left them.
pub fn record_round(
  worker: Worker,
  edit tx: Tx,
  request: Request,
  earlier: EarlierPicks,
  standing: Standing,
  picks: [Pick],
  shelves: Map<Sku, Shelf>,
) {
  var before = Map<Sku, Loans>()
  for sku, _ in shelves { before[sku] = loan_rows.load(worker, edit tx, sku) }

  items = picks.map(pick => Item { sku: pick.sku, units: pick.units })
  trace = chains.follow_round(request.requested(), earlier, standing, items, shelves, before)

  // A chain's links are listed by their times, so the shelf that was short is recorded first.
  save_visit(worker, edit tx, before[request.sku], trace.requested)
  record_shortfalls(worker, edit tx, request, earlier.rounds + 1, trace.shortfall)
  for at, pick in picks.filter(pick => pick.sku != request.sku) {
    visit = trace.substitutes[at]
    save_visit(worker, edit tx, before[visit.sku], visit)
    pick_rows.add_causes(worker, edit tx, pick, visit.picked_for)
  }
}

fn save_visit(worker: Worker, edit tx: Tx, before: Loans, visit: Visit) {
  emptying_rows.add(worker, edit tx, visit.sku, visit.emptied_by)
  loan_rows.save(worker, edit tx, visit.sku, before, visit.loans)
}

// Takes back what a request is no longer short by. `request` has its new, lower quantity.
pub fn record_lowering(worker: Worker, edit tx: Tx, request: Request) {
  cuts = load_shortfall(worker, edit tx, request).cuts(request.units)
  tx.execute("""
    update {worker.rounds()} set units_asked = {request.units}
    where request_id = {request.id} and units_asked > {request.units}
    """)

  if cuts.is_empty() { return }
  for cut in cuts {
    id = cut.part.id
    if cut.units == cut.part.share.units {
      tx.must_change("delete from {worker.shortfalls()} where id = {id}")
    } else {
      tx.must_change("update {worker.shortfalls()} set units = units - {cut.units} where id = {id}")
    }
  }

  owed = shortfall.owed_again(request.sku, cuts, ledger.last_gain(worker, edit tx, request.sku))
  loan_rows.update(worker, edit tx, request.sku, lent => lent.owe_again(owed))
}

// Notes that a shelf has gained units, from a delivery or a count.
pub fn repay(worker: Worker, edit tx: Tx, sku: Sku, units: Size) {
  loan_rows.update(worker, edit tx, sku, lent => lent.repay(units))
}

// Notes that a count has found nothing on a shelf.
pub fn record_empty_shelf(worker: Worker, edit tx: Tx, sku: Sku) {
  before = loan_rows.load(worker, edit tx, sku)
  var visit = Visit { sku, loans: before }
  visit.emptied_by = visit.loans.run_out()
  save_visit(worker, edit tx, before, visit)
}

// Notes that `units` of a pick are back on its shelf. `pick` is as it was before they came.
pub fn record_restock(worker: Worker, edit tx: Tx, pick: Pick, units: Size) {
  restock = Restock {
    units,
    still_out: pick.units - pick.restocked - units,
    in_place_of: requests.find(worker, edit tx, pick.request_id).sku,
    picked_for: pick_rows.load_causes(worker, edit tx, pick),
    was_missed: emptying_rows.has_run_out_since(worker, edit tx, pick),
  }

  loan_rows.update(worker, edit tx, pick.sku, lent => lent.take_back(restock))
}

data ShortfallRow is Row { id: Int, round_number: Int, last_movement: Int, share: Share }
data RoundRow is Row { number: Int, units_asked: Size, units_served: Size, originals: Size }
data HeldCause is Row { pick_id: Int, round_number: Int, units_held: Size, share: Share }

fn load_shortfall(worker: Worker, edit tx: Tx, request: Request) -> Shortfall {
  parts = tx.all<ShortfallRow>(
    "select * from {worker.shortfalls()} where request_id = {request.id} order by id"
  )
  rounds = tx.all<RoundRow>("""
    select number, units_asked, units_served, coalesce(originals, 0)::bigint as originals
    from {worker.rounds()} left join (
      select round_number, sum(coalesce(kept, units)) as originals from {worker.picks()}
      where request_id = {request.id} and sku = {request.sku} group by round_number
    ) found on round_number = number
    where request_id = {request.id} order by number
    """)
  held = tx.all<HeldCause>("""
    select pick_id, round_number, coalesce(kept, pick.units) as units_held, root, via, pick_cause.units
    from {worker.picks()} join {worker.pick_causes()} on pick_id = pick.id
    where request_id = {request.id} order by pick_id, place
    """)

  // A pick's last units are the first to be refused.
  var substitutes = Map.of(rounds, round => (round.number, List<Share>()))
  for pick in held.chunks_by(cause => cause.pick_id) {
    var causes = pick.map(cause => cause.share)
    substitutes[pick[0].round_number].append(loans.draw(edit causes, pick[0].units_held))
  }

  Shortfall(
    request.requested(),
    rounds.map(round => Round {
      number: round.number,
      units_asked: round.units_asked,
      units_served: round.units_served,
      originals: round.originals,
      substitutes: substitutes[round.number],
    }),
    parts.map(part => Part {
      id: part.id,
      round: part.round_number,
      last_movement: part.last_movement,
      share: part.share,
    }),
  )
}

data NewShortfall is Row {
  request_id: Int,
  round_number: Int,
  sku: Sku,
  share: Share,
  at: Moment,
  last_movement: Int,
}

// The ledger's numbers say which came first, even where two copies' clocks disagree.
fn record_shortfalls(
  worker: Worker,
  edit tx: Tx,
  request: Request,
  round_number: Int,
  causes: [Share],
) {
  if causes.is_empty() { return }

  at = Clock.now()
  last_movement = ledger.last_movement(worker, edit tx, request.sku)
  rows = causes.map(share => {
    NewShortfall {
      request_id: request.id,
      round_number,
      sku: request.sku,
      share,
      at,
      last_movement,
    }
  })

  _ = tx.insert_all(worker.shortfalls(), rows)
}
