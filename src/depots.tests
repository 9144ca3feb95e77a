import keys
import server/scenarios { anonymous }
import ./scene { add_account, admin, with_server }

with scenarios
with Keys, keys.KeyChecks = scene.test_keys()

test "only staff open depots, and each has its own id" {
  with_server(() => {
    (_, ann) = add_account("ann")
    body = `{"id":"north","name":"North"}`
    expect anonymous().post("/depots", body).status() == 401
    expect ann.post("/depots", body).status() == 403
    expect scene.add_depot("north").status() == 201
    expect scene.add_depot("north").status() == 409
    expect scene.add_depot("north/east").status() == 400
  })
}

test "only staff hand out tokens, and a new token ends the last one" {
  with_server(() => {
    (id, ann) = add_account("ann")
    expect ann.post("/accounts/{id}/token", "").status() == 403
    expect admin().post("/accounts/{id}/token", "").status() == 201
    expect ann.post("/accounts/{id}/token", "").status() == 401
  })
}

test "a depot is open to those who work there, until they leave" {
  with_server(() => {
    for depot in ["north", "south"] { _ = scene.add_depot(depot) }
    (id, ann) = scene.hire("north", "ann", "picker")
    expect ann.get("/depots/north").text_at("name") == "The north depot"
    expect ann.get("/depots/south").status() == 404
    expect ann.put("/depots/north/workers/{id}", `{"job":"buyer"}`).status() == 403
    expect admin().put("/depots/west/workers/{id}", `{"job":"buyer"}`).status() == 404
    expect admin().put("/depots/north/workers/999", `{"job":"buyer"}`).status() == 404

    expect admin().delete("/depots/north/workers/{id}").status() == 204
    expect ann.get("/depots/north").status() == 404
  })
}
