// Loads and saves a request's rounds, and how it stands after them.
import error
import server/db { Tx }
import ./access { Worker }
import ./picking { Round, Standing }
import ./requests { Request }
import ./shortfall { PastRound }

// Fails with 404 if the depot has no such request.
pub fn load_standing(worker: Worker, edit tx: Tx, request_id: Int) -> Standing {
  error.found(tx.one<Standing>("""
    select request.*, held.*,
      (select count(*) from {worker.rounds()} where request_id = {request_id}) as rounds
    from {worker.requests()}, lateral (
      select coalesce(sum(coalesce(kept, pick.units)), 0)::bigint as units_held,
        coalesce(sum(coalesce(kept, pick.units)) filter (where pick.sku = request.sku), 0)::bigint
          as originals_held
      from {worker.picks()} where request_id = {request_id}) held
    where request.id = {request_id}
    """))
}

pub fn add(worker: Worker, edit tx: Tx, round: Round) {
  tx.execute("""
    insert into {worker.rounds()} (request_id, number, units_missing, units_asked, units_served)
    values ({round.standing.request.id}, {round.number()}, {round.units_missing()},
      {round.units_asked()}, {round.units_served()})
    """)
}

pub fn load_all(worker: Worker, edit tx: Tx, request: Request) -> List<PastRound> {
  tx.all<PastRound>("""
    select number, units_asked, units_served, coalesce(originals, 0)::bigint as originals_held
    from {worker.rounds()} left join (
      select round_number, sum(coalesce(kept, units)) as originals from {worker.picks()}
      where request_id = {request.id} and sku = {request.sku} group by round_number
    ) found on round_number = number
    where request_id = {request.id} order by number
    """)
}

// Has no round ask for more than the request's new, lower quantity.
pub fn lower(worker: Worker, edit tx: Tx, request: Request) {
  tx.execute("""
    update {worker.rounds()} set units_asked = {request.units}
    where request_id = {request.id} and units_asked > {request.units}
    """)
}
