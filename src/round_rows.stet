// Loads and saves a request's rounds.
import server/db { Tx }
import ./access { Worker }
import ./requests { Request }
import ./shortfall { PastRound }

pub fn load_all(worker: Worker, edit tx: Tx, request: Request) -> List<PastRound> {
  tx.all<PastRound>("""
    select number, units_asked, units_served, coalesce(originals, 0)::bigint as originals_held
    from {worker.rounds()} left join (
      select round_number, sum(coalesce(kept, units)) as originals from {worker.picks()}
      where request_id = {request.id} and sku = {request.sku} group by round_number
    ) found on round_number = number
    where request_id = {request.id} order by number
    """)
}

// Has no round ask for more than the request's new, lower quantity.
pub fn lower(worker: Worker, edit tx: Tx, request: Request) {
  tx.execute("""
    update {worker.rounds()} set units_asked = {request.units}
    where request_id = {request.id} and units_asked > {request.units}
    """)
}
