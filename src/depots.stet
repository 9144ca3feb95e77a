// Staff open depots.
import error
import json { Json }
import server/db { Tx }
import server/http { Staff }
import server/verbs { Verbs }
import ./access
import ./values { Code, Name }

pub fn add_routes(edit router: http.Router<Text>) { router.change("POST /depots", add_depot) }

data NewDepot is Json { id: Code, name: Name }

fn add_depot(staff: Staff<Text>, edit tx: Tx, new: NewDepot) -> http.Response {
  _ = tx.execute_one<Text>("""
    insert into {access.depots_for_staff(staff)} (id, name) values ({new.id}, {new.name})
    on conflict (id) do nothing returning id
    """)
    else fail error.conflict("another depot has that id", code: "id_taken")

  http.empty(201)
}
