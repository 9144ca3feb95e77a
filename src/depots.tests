import keys
import server/scenarios { anonymous }
import ./scene { add_account, admin, with_server }

with scenarios
with Keys, keys.KeyChecks = scene.test_keys()

test "only staff open depots, and each has its own id" {
  with_server(() => {
    (_, ann) = add_account("ann")
    body = `{"id":"north","name":"North"}`
    expect anonymous().post("/depots", body).status() == 401
    expect ann.post("/depots", body).status() == 403
    expect scene.add_depot("north").status() == 201
    expect scene.add_depot("north").status() == 409
    expect scene.add_depot("north/east").status() == 400
  })
}

test "only staff hand out tokens, and a new token ends the last one" {
  with_server(() => {
    (id, ann) = add_account("ann")
    expect ann.post("/accounts/{id}/token", "").status() == 403
    expect admin().post("/accounts/{id}/token", "").status() == 201
    expect ann.post("/accounts/{id}/token", "").status() == 401
  })
}
