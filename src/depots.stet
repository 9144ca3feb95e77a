// Staff open depots, and say who works at each.
import error
import json { Json }
import sql
import server/db { Tx }
import server/http { Staff }
import server/verbs { Verbs }
import ./access { Job, Worker }
import ./values { DepotId, Name }

pub fn add_routes(edit router: http.Router<Text>) {
  router.change("POST /depots", add_depot)
  router.query("GET /depots/:depot", show_depot)
  router.change("PUT /depots/:depot/workers/:account", set_job)
  router.change("DELETE /depots/:depot/workers/:account", remove_worker)
}

data NewDepot is Json { id: DepotId, name: Name }

fn add_depot(staff: Staff<Text>, edit tx: Tx, new: NewDepot) -> http.Response {
  _ = tx.execute_one<Text>("""
    insert into {access.depots_for_staff(staff)} (id, name) values ({new.id}, {new.name})
    on conflict (id) do nothing returning id
    """)
    else fail error.conflict("another depot has that id", code: "id_taken")

  http.empty(201)
}

data Depot is Json, sql.Row { id: Text, name: Text }

fn show_depot(worker: Worker, edit tx: Tx) -> Depot {
  error.found(tx.one<Depot>("select id, name from {worker.own_depot()}"))
}

data NewJob is Json { job: Job }

fn set_job(staff: Staff<Text>, edit tx: Tx, depot: DepotId, account: Int, new: NewJob) {
  _ = error.found(tx.find<Depot>(access.depots_for_staff(staff), depot))
  _ = error.found(
    tx.one<Int>("select id from {access.accounts_for_staff(staff)} where id = {account}")
  )

  tx.execute("""
    insert into {access.memberships_for_staff(staff)} (depot_id, account_id, job)
    values ({depot}, {account}, {new.job})
    on conflict (depot_id, account_id) do update set job = excluded.job
    """)
}

fn remove_worker(staff: Staff<Text>, edit tx: Tx, depot: DepotId, account: Int) {
  tx.must_change("""
    delete from {access.memberships_for_staff(staff)}
    where depot_id = {depot} and account_id = {account}
    """)
}
