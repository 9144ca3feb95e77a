import keys
import sql
import server/db { Schema }
import server/scenarios
import server/test_db
import ./main
import ./scene { Crew }

with scenarios
with Keys, keys.KeyChecks = scene.test_keys()

const steps_in_first_release = 24

// Each request is for 2 plain. The first rounds of requests 1 to 4 found 2, 1, 0 and 0 of them.
// Later rounds sent more to 2 and 3, and 5 hasn't been picked. One unit has been restocked.
const rows_of_first_release: Sql = """
  insert into depot values ('north', 'North');
  insert into product values ('north', 'plain', 'Plain', 1, 60);
  insert into request (depot_id, order_ref, sku, units, requested_at)
    select 'north', n, 'plain', 2, now() from generate_series(1, 5) n;
  insert into shortfall (depot_id, request_id, sku, root, via, units, at)
    select 'north', request, 'plain', 'plain', 'plain', units, now()
    from (values (2, 1), (3, 2), (4, 2)) missing (request, units);
  with added as (
    insert into pick (depot_id, request_id, sku, units, kept, restocked, picked_at, return_by)
      select 'north', request, 'plain', units, kept, restocked, now(), now() + interval '1 hour'
      from (values (1, 2, 1, 1), (2, 1, 1, 0), (2, 1, 1, 0), (3, 2, 2, 0))
        picked (request, units, kept, restocked))
  insert into movement (depot_id, sku, number, reason, change, balance, pick_id, at)
    select 'north', 'plain', *, now() from (values
      (1, 'delivery', 9, 9, null), (2, 'pick', -2, 7, 1), (3, 'pick', -1, 6, 2),
      (4, 'pick', -1, 5, 3), (5, 'pick', -2, 3, 4), (6, 'restock', 1, 4, 1)) moved
  """

fn column(query: Sql) -> List<Text> { test_db.rows(query).filter_map(row => row[0]) }

test "the first release's picks are given rounds, and picking goes on from there" {
  steps = Migrations.steps[..steps_in_first_release]
  test_db.run(main.main, steps, inserts: [rows_of_first_release], () => {
    expect column("select round_number from pick order by id") == ["1", "1", "2", "2"]

    (_, buyer) = scene.hire("north", "bea", "buyer")
    crew = Crew { picker: copy buyer, buyer }
    expect crew.request("plain", 1) == 10_000_000_001
    for request in [1, 4, 5] { _ = crew.pick(request, "plain", 1) }
    expect column("select request_id || ': ' || units from shortfall order by id")
      == ["2: 1", "3: 2", "4: 2", "5: 1"]
  })
}
