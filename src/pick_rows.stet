// Records picks, and the shortages that each substitute was picked for.
import json { Json }
import sql { Row }
import server/db { Tx }
import server/row
import server/row_ids { Id }
import ./access { Picks, Worker }
import ./loans { Share }
import ./picking { Item, Round }
import ./products
import ./requests { Request }
import ./shortfall { Substitute }
import ./values { Sku, Units }

pub data Pick is Row {
  id: Id<Picks>,
  request_id: Int,
  sku: Sku,
  units: Units,
  picked_at: Moment,
  return_by: Moment,
  kept: Int?,  // None until the customer has answered.
  restocked: Int,
  written_off: Int,
}

pub Pick is Json { writes_null = true }

// The deadline is fixed here, so that a later change to the product can't revive a spoiled unit.
pub fn add(worker: Worker, edit tx: Tx, round: Round, item: Item) -> Pick {
  now = Clock.now()
  return_by = now + 1m * products.find(worker, edit tx, item.sku).return_minutes

  row.required(tx.execute_one<Pick>("""
    insert into {worker.picks()} (id, request_id, round_number, sku, units, picked_at, return_by)
    values (
      (select greatest(id_base, (select max(id) from {worker.picks()})) + 1 from {worker.own_depot()}),
      {round.standing.request.id}, {round.number()}, {item.sku}, {item.units}, {now}, {return_by})
    returning *
    """))
}

data PickCause is Row { pick_id: Int, place: Int, share: Share }

pub fn add_causes(worker: Worker, edit tx: Tx, pick: Pick, causes: [Share]) {
  var rows = List<PickCause>()
  for place, share in causes {
    rows.push(PickCause { pick_id: pick.id.value, place, share })
  }

  _ = tx.insert_all(worker.pick_causes(), rows)
}

pub fn load_causes(worker: Worker, edit tx: Tx, pick: Pick) -> List<Share> {
  tx.all<Share>(
    "select root, via, units from {worker.pick_causes()} where pick_id = {pick.id.value} order by place"
  )
}

data HeldCause is Row { pick_id: Int, round_number: Int, units_held: Size, share: Share }

pub fn load_substitutes(worker: Worker, edit tx: Tx, request: Request) -> List<Substitute> {
  rows = tx.all<HeldCause>("""
    select pick_id, round_number, coalesce(kept, pick.units) as units_held, root, via, pick_cause.units
    from {worker.picks()} join {worker.pick_causes()} on pick_id = pick.id
    where request_id = {request.id} order by pick_id, place
    """)

  rows.chunks_by(cause => cause.pick_id).map(causes => Substitute {
    round_number: causes[0].round_number,
    units_held: causes[0].units_held,
    picked_for: causes.map(cause => cause.share),
  })
}
