// Starts the server on databases that earlier releases wrote.
import keys
import sql
import server/scenarios
import server/test_db
import ./database
import ./main
import ./scene { Crew, hire, query_texts }

with scenarios
with Keys, keys.KeyChecks = scene.test_keys()

// Starts the server on a database that an earlier release made, which has `rows` for the depot
// "north".
fn with_upgraded_depot(release: Size, rows: [Sql], scene: fn(Crew)) {
  test_db.run(main.main, database.steps_of_releases(release), inserts: rows, () => {
    (_, buyer) = hire("north", "bea", "buyer")
    scene(Crew { picker: copy buyer, buyer })
  })
}

// Each request is for 2 plain. The first rounds of requests 1 to 4 found 2, 1, 0 and 0 of them.
// Later rounds sent more to 2 and 3, and 5 hasn't been picked. One unit has been restocked.
const rows_of_first_release: Sql = """
  insert into depot values ('north', 'North');
  insert into product values ('north', 'plain', 'Plain', 1, 60);
  insert into request (depot_id, order_ref, sku, units, requested_at)
    select 'north', n, 'plain', 2, now() from generate_series(1, 5) n;
  insert into shortfall (depot_id, request_id, sku, root, via, units, at)
    select 'north', request, 'plain', 'plain', 'plain', units, now()
    from (values (2, 1), (3, 2), (4, 2)) missing (request, units);
  with added as (
    insert into pick (depot_id, request_id, sku, units, kept, restocked, picked_at, return_by)
      select 'north', request, 'plain', units, kept, restocked, now(), now() + interval '1 hour'
      from (values (1, 2, 1, 1), (2, 1, 1, 0), (2, 1, 1, 0), (3, 2, 2, 0))
        picked (request, units, kept, restocked))
  insert into movement (depot_id, sku, number, reason, change, balance, pick_id, at)
    select 'north', 'plain', *, now() from (values
      (1, 'delivery', 9, 9, null), (2, 'pick', -2, 7, 1), (3, 'pick', -1, 6, 2),
      (4, 'pick', -1, 5, 3), (5, 'pick', -2, 3, 4), (6, 'restock', 1, 4, 1)) moved
  """

test "the first release's picks are given rounds, and picking goes on from there" {
  with_upgraded_depot(release: 1, rows: [rows_of_first_release], crew => {
    expect query_texts("select round_number from pick order by id") == ["1", "1", "2", "2"]

    expect crew.line("plain", ["demand", "waiting"]) == [10, 2]
    expect crew.request("plain", 1) == 10_000_000_001
    for request in [1, 4, 5] { _ = crew.pick(request, "plain", 1) }
    expect query_texts("select request_id || ': ' || units from shortfall order by id")
      == ["2: 1", "3: 2", "4: 2", "5: 1"]
  })
}

// Both requests are for 3 Greek: one for its own shortage, and then two for plain's. Request 1 got
// picks 1 and 2 in a round, and then 3 in place of a refusal. Request 2 is as the first release
// left it, with pick 5 in place of pick 4, though both are in round 1. The cherry shelf is empty,
// and still misses the three units that it lent for plain.
const rows_of_second_release: Sql = """
  insert into depot values ('north', 'North');
  insert into product
    select 'north', unnest(array['plain', 'greek', 'vanilla', 'cherry']), 'Yogurt', 1, 60;
  with asked as (
    insert into request select n, 'north', n, 'greek', 3, now() from generate_series(1, 2) n
  ), rounds as (
    insert into round values ('north', 1, 1), ('north', 1, 2), ('north', 2, 1)
  ), missing as (
    insert into shortfall (depot_id, request_id, sku, root, via, units, at)
      select 'north', request, 'greek', root, root, units, now()
      from (values (1, 'greek', 1), (1, 'plain', 2), (2, 'greek', 1), (2, 'plain', 2))
        short (request, root, units)
  ), lent as (
    insert into loan values ('north', 'cherry', 0, true, 'plain', 'greek', 3)
  ), emptied as (
    insert into emptying (depot_id, sku, root, via, units, at)
      values ('north', 'cherry', 'plain', 'greek', 3, now())
  ), added as (
    insert into pick (id, request_id, round_number, sku, units, kept, depot_id, picked_at, return_by)
      select *, 'north', now() + interval '1 hour', now() + interval '2 hours' from (values
        (1, 1, 1, 'vanilla', 2, 2), (2, 1, 1, 'cherry', 1, 0), (3, 1, 2, 'vanilla', 1, null),
        (4, 2, 1, 'vanilla', 3, 0), (5, 2, 1, 'cherry', 3, null)) picked
  )
  insert into movement (sku, number, reason, change, balance, pick_id, depot_id, at)
    select *, 'north', now() from (values
      ('vanilla', 1, 'delivery', 6, 6, null), ('vanilla', 2, 'pick', -2, 4, 1),
      ('vanilla', 3, 'pick', -1, 3, 3), ('vanilla', 4, 'pick', -3, 0, 4),
      ('cherry', 1, 'delivery', 4, 4, null), ('cherry', 2, 'pick', -1, 3, 2),
      ('cherry', 3, 'pick', -3, 0, 5)) moved
  """

test "the earlier releases' substitutes are given their causes, and clear them if they come back" {
  with_upgraded_depot(release: 2, rows: [rows_of_second_release], crew => {
    expect query_texts("""
      select string_agg(units || ' ' || root, ', ' order by place) from pick_cause
      group by pick_id order by pick_id
      """)
      == ["1 greek, 1 plain", "1 plain", "1 plain", "1 greek, 2 plain", "1 greek, 2 plain"]

    _ = crew.answer(5, kept: 1)
    expect crew.bring_back(5, 2, unopened: true).text_at("verdict") == "restocked"
    expect query_texts("select units || ' ' || root from loan") == ["1 plain"]
  })
}

// Request 1 was for 2 plain, which the customer refused. In a second round they got one Greek,
// which was put down to no shortage. Request 2 was for one plain, and got a Greek for plain's
// shortage.
const rows_of_third_release: Sql = """
  insert into depot values ('north', 'North');
  insert into product select 'north', unnest(array['plain', 'greek']), 'Yogurt', 1, 60;
  with asked as (
    insert into request select n, 'north', n, 'plain', 3 - n, now() from generate_series(1, 2) n
  ), rounds as (
    insert into round values ('north', 1, 1), ('north', 1, 2), ('north', 2, 1)
  ), missing as (
    insert into shortfall (depot_id, request_id, sku, root, via, units, at)
      values ('north', 2, 'plain', 'plain', 'plain', 1, now())
  ), lent as (
    insert into loan values ('north', 'greek', 0, false, 'plain', 'plain', 1)
  ), caused as (
    insert into pick_cause values ('north', 3, 0, 'plain', 'plain', 1)
  ), added as (
    insert into pick (id, request_id, round_number, sku, units, kept, depot_id, picked_at, return_by)
      select *, 'north', now() + interval '1 hour', now() + interval '2 hours' from (values
        (1, 1, 1, 'plain', 2, 0), (2, 1, 2, 'greek', 1, null), (3, 2, 1, 'greek', 1, null)) picked
  )
  insert into movement (sku, number, reason, change, balance, pick_id, depot_id, at)
    select *, 'north', now() from (values
      ('plain', 1, 'delivery', 2, 2, null), ('plain', 2, 'pick', -2, 0, 1),
      ('greek', 1, 'delivery', 5, 5, null), ('greek', 2, 'pick', -1, 4, 2),
      ('greek', 3, 'pick', -1, 3, 3)) moved
  """

test "an older request's refused originals are counted from its next round" {
  with_upgraded_depot(release: 3, rows: [rows_of_third_release], crew => {
    shortfalls: Sql = "select request_id || ': ' || units from shortfall order by id"
    expect query_texts(shortfalls) == ["2: 1"]

    _ = crew.pick(1, "greek", 1)
    expect query_texts(shortfalls) == ["2: 1", "1: 2"]
    expect query_texts("select units from loan") == ["2"]

    // The older substitute is still for no shortage, so it clears none. Its replacement is for one.
    _ = crew.answer(2, kept: 0)
    expect crew.bring_back(2, 1, unopened: true).text_at("verdict") == "restocked"
    expect query_texts("select units from loan") == ["2"]
    _ = crew.pick(1, "greek", 1)
    expect query_texts(shortfalls) == ["2: 1", "1: 2"]
    expect query_texts("select units from loan") == ["3"]
  })
}

test "an older release's products have no lead time" {
  with_upgraded_depot(release: 3, rows: [rows_of_third_release], crew => {
    expect crew.buyer.get("/depots/north/products/plain").int_at("lead_days") == 0
  })
}

test "an older release's requests were first for the units that they have" {
  with_upgraded_depot(release: 3, rows: [rows_of_third_release], crew => {
    expect [1, 2].map(id => crew.buyer.get("/depots/north/requests/{id}").int_at("first_units"))
      == [2, 1]
  })
}

test "a request that an older release picked can be corrected, and picked again" {
  with_upgraded_depot(release: 3, rows: [rows_of_third_release], crew => {
    crew.correct(1, 1)
    crew.correct(2, 3)
    _ = crew.pick(2, "greek", 2)
    expect query_texts("select request_id || ': ' || units from shortfall order by id")
      == ["2: 1", "2: 2"]
  })
}

// Plain took the only 7 Greek. Request 2 was for 3 Greek and found none, was raised to 9, and found
// none again. Request 3 was for 4 plain and found none, and was lowered to 1. Both shelves are
// empty, but Greek was counted up and back down between request 2's rounds.
const rows_of_sixth_release: Sql = """
  insert into depot values ('north', 'North');
  insert into product select 'north', unnest(array['plain', 'greek']), 'Yogurt', 1, 60;
  with asked as (
    insert into request (id, sku, units, first_units, depot_id, order_ref, requested_at)
      select *, 'north', id, now()
      from (values (1, 'plain', 7, 7), (2, 'greek', 3, 3), (3, 'plain', 4, 4)) line (id)
  ), rounds as (
    insert into round values ('north', 1, 1, 7), ('north', 2, 1, 3), ('north', 3, 1, 4)
  ), missing as (
    insert into shortfall (request_id, sku, units, depot_id, root, via, at)
      select *, 'north', 'plain', 'plain', now()
      from (values (1, 'plain', 7), (2, 'greek', 3), (3, 'plain', 4)) short
  ), caused as (
    insert into pick_cause values ('north', 1, 0, 'plain', 'plain', 7)
  ), added as (
    insert into pick (id, depot_id, request_id, round_number, sku, units, picked_at, return_by)
      values (1, 'north', 1, 1, 'greek', 7, now(), now() + interval '1 hour')
  )
  insert into movement (number, reason, change, balance, pick_id, at, depot_id, sku)
    select *, 'north', 'greek' from (values
      (1, 'delivery', 7, 7, null, now()), (2, 'pick', -7, 0, 1, now()),
      (3, 'count', 1, 1, null, now() + interval '1s'), (4, 'count', -1, 0, null, now() + interval '2s')) moved
  """

const corrections_of_sixth_release: Sql = """
  with corrected as (update request set units = case id when 2 then 9 else 1 end where id > 1),
    again as (insert into round values ('north', 2, 2, 9))
  insert into shortfall (root, via, units, depot_id, request_id, sku, at)
    select *, 'north', 2, 'greek', now() + interval '3s'
    from (values ('greek', 'greek', 3), ('plain', 'plain', 3)) short
  """

test "lowering an older release's request takes back its shortfall, round by round" {
  with_upgraded_depot(
    release: 6,
    rows: [rows_of_sixth_release, corrections_of_sixth_release],
    crew => {
      shortfalls: Sql = """
        select concat_ws(' ', request_id, units, root) from shortfall where request_id > 1 order by id
        """

      // An earlier correction isn't redone.
      expect query_texts(shortfalls) == ["2 3 plain", "3 4 plain", "2 3 greek", "2 3 plain"]

      crew.correct(2, 4)
      expect query_texts(shortfalls) == ["2 3 plain", "3 4 plain", "2 1 plain"]
      crew.correct(2, 1)
      crew.correct(3, 0)
      expect query_texts(shortfalls) == ["2 1 plain"]

      // Only the second round's units are owed again, since the shelf has gained stock since the
      // first.
      expect query_texts("select sum(units) from loan") == ["3"]
    },
  )
}
