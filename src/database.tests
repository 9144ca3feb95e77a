// Tests of the database's tables and rules, by statements that go around the server.
import keys
import sql
import server/scenarios
import server/test_db
import ./main
import ./scene { breaks, query_texts, shortfalls, with_depot, with_server }

with scenarios
with Keys, keys.KeyChecks = scene.test_keys()

// ## What holds today

const todays_tables: Sql = embed "tables.sql"
const todays_rules: [u8] = embed "database.stet"

// Each column, constraint and index, apart from those of the libraries' tables.
fn describe_tables() -> List<Text> {
  query_texts("""
    select table_name || ': ' || detail from (
      select table_name::text, concat_ws(' ', column_name, data_type, is_nullable, column_default) as detail
      from information_schema.columns where table_schema = current_schema()
      union all select conrelid::regclass::text, conname || ' ' || pg_get_constraintdef(oid)
      from pg_constraint where connamespace = current_schema()::regnamespace and contype <> 't'
      union all select tablename::text, indexdef from pg_indexes where schemaname = current_schema()
    ) described
    where table_name !~ '^(st_|acted_once)' order by 1
    """)
}

test "tables.sql has just the tables that the migrations leave" {
  var written = List<Text>()
  test_db.run(main.main, [], autostart: false, existing: [todays_tables], () => {
    written = describe_tables()
  })

  expect written.has("request: units bigint NO")
  with_server(() => expect describe_tables() == written)
}

test "database.stet has just the rules that the migrations leave" {
  written = todays_rules.utf8_lossy()
    .lines()
    .filter_map(line => line.strip_prefix("const "))
    .map(rest => copy rest.cut(' ').0)

  with_server(() => {
    // A rule is a few triggers, which are numbered.
    enforced = query_texts("""
      select distinct substring(tgname from '^st_rule_(.*)_[0-9]+$') from pg_trigger
      where tgname ~ '^st_rule_'
      """)
    expect enforced.sorted() == written.sorted()
  })
}

// ## Stock and requests

test "the database keeps the ledger whole" {
  with_depot(crew => {
    crew.deliver("plain", 10)
    expect breaks("movement_is_final", "update movement set change = 11, balance = 11")
    expect breaks("movement_is_kept", "delete from movement")
    for (rule, number, change, balance) in [
      ("movement_follows_the_last", 2, -1, 8),
      ("movement_follows_the_last", 3, -1, 9),
      ("movement_balance_check", 2, -11, -1),
    ] {
      expect breaks(
        rule,
        "insert into movement values ('north', 'plain', {number}, 'count', {change}, {balance}, now())",
      )
    }
  })
}

test "the database won't let demand move to another product, or vanish" {
  with_depot(crew => {
    _ = crew.request("plain", 2)
    rule = "request_is_fixed_but_for_units"
    expect breaks(rule, "update request set sku = 'greek'")
    expect breaks(rule, "update request set id = 1")
    expect breaks(rule, "update request set order_ref = 'B2'")
    expect breaks(rule, "update request set first_units = 3")
    expect breaks(rule, "update request set requested_at = requested_at + interval '1us'")
    expect breaks("request_is_kept", "delete from request")
  })
}

// ## Picks and returns

test "the database refuses a pick that doesn't match its shelf or its request" {
  with_depot(crew => {
    crew.deliver("greek", 5)
    (filled, small) = (crew.request("plain", 2), crew.request("plain", 1))
    _ = crew.pick(filled, "greek", 2)
    _ = crew.try_pick(small, [])
    expect breaks("pick_leaves_its_own_shelf", "update pick set units = 1")
    expect breaks("movement_depot_id_pick_id_sku_fkey", "update pick set sku = 'plain'")
    expect breaks("customer_holds_no_extra", "update pick set request_id = {small}")
  })
}

test "the database refuses a restock that's late, or of a unit that was kept" {
  with_depot(crew => {
    (_, pick) = crew.empty_greek_for_plain(3)
    _ = crew.answer(pick, kept: 2)
    _ = crew.bring_back(pick, 1, unopened: true)
    expect breaks("only_refused_units_return", "update pick set kept = 3")
    expect breaks("restocked_in_time", "update pick set return_by = picked_at - interval '1s'")
    expect breaks(
      "no_late_restock",
      """
        insert into movement (depot_id, sku, number, reason, change, balance, at, pick_id, is_unopened)
        values ('north', 'greek', 4, 'restock', 1, 2, now() + interval '2 hours', {pick}, true)
        """,
    )
  })
}

fn restock_one(pick: Int, is_unopened: Bool?) -> sql.Statement {
  """
    with counted as (update pick set restocked = 1)
    insert into movement (depot_id, sku, number, reason, change, balance, at, pick_id, is_unopened)
    values ('north', 'greek', 3, 'restock', 1, 1, now(), {pick}, {is_unopened})
    """
}

test "the database refuses a restock unless it's told that the unit is unopened" {
  with_depot(crew => {
    (_, pick) = crew.empty_greek_for_plain(3)
    _ = crew.answer(pick, kept: 0)
    expect breaks("no_opened_restock", restock_one(pick, is_unopened: false))
    expect breaks("no_opened_restock", restock_one(pick, is_unopened: none))
    expect not breaks("no_opened_restock", restock_one(pick, is_unopened: true))
    expect crew.available("greek") == 1
  })
}

test "the database holds a pick to its product's deadline" {
  with_depot(crew => {
    (_, pick) = crew.empty_greek_for_plain(3)
    expect breaks(
      "deadline_is_never_extended",
      "update pick set return_by = return_by + interval '1us'",
    )

    // This is a whole pick, with its movement and its cause, and only its deadline is wrong.
    crew.deliver("greek", 1)
    _ = crew.answer(pick, kept: 0)
    for microseconds in [-1, 1] {
      expect breaks(
        "deadline_is_the_products",
        """
          with added as (
            insert into pick (id, depot_id, request_id, round_number, sku, units, picked_at, return_by)
            select id + 1, depot_id, request_id, 1, sku, 1, picked_at,
              return_by + interval '1us' * {microseconds}::int
            from pick returning id
          ), cause as (insert into pick_cause select 'north', id, 0, 'plain', 'plain', 1 from added)
          insert into movement (depot_id, sku, number, reason, change, balance, at, pick_id)
          select 'north', 'greek', 4, 'pick', -1, 0, now(), id from added
          """,
      )
    }
  })
}

test "the database won't undo a write-off, or a refusal after the next round" {
  with_depot(crew => {
    (request, pick) = crew.empty_greek_for_plain(3)
    _ = crew.answer(pick, kept: 1)
    expect breaks("refusal_is_final_after_a_round", "update pick set kept = null")
    _ = crew.try_pick(request, [])
    expect breaks("refusal_is_final_after_a_round", "update pick set kept = 2")
    _ = crew.bring_back(pick, 1, unopened: false)
    expect breaks("write_off_is_final", "update pick set written_off = 0")
  })
}

// ## Rounds, shortfalls and their causes

// Picks the last 2 Greek for a request, and puts `explained` units down to plain's shortage.
fn add_substitute(request: Int, explained: Int) -> sql.Statement {
  """
    with added as (
      insert into pick (id, depot_id, request_id, round_number, sku, units, picked_at, return_by)
      values (1, 'north', {request}, 1, 'greek', 2, now(), now() + interval '1 hour')
    ), cause as (
      insert into pick_cause select 'north', 1, place, 'plain', 'plain', 1
      from generate_series(1, {explained}::int) place
    )
    insert into movement (depot_id, sku, number, reason, change, balance, pick_id, at)
    values ('north', 'greek', 2, 'pick', -2, 0, 1, now())
    """
}

test "the database refuses a substitute unless each unit is for one shortage" {
  with_depot(crew => {
    crew.deliver("greek", 2)
    request = crew.go_without("plain", 2)

    rule = "substitute_is_for_a_shortage"
    for explained in [0, 1, 3] { expect breaks(rule, add_substitute(request, explained)) }
    expect not breaks(rule, add_substitute(request, 2)) and crew.available("greek") == 0
  })
}

fn add_shortfall(request: Int, sku: Str, units: Int) -> sql.Statement {
  """
    with first_round as (
      insert into round select depot_id, id, 1, units, units, 0 from request where id = {request}
      on conflict do nothing)
    insert into shortfall (depot_id, request_id, round_number, sku, root, via, units, at, last_movement)
    values ('north', {request}, 1, {sku}, {sku}, {sku}, {units}, now(), 0)
    """
}

const too_little: Str = "shortfall_covers_each_round"
const too_much: Str = "shortfall_is_what_a_round_missed"

test "the database refuses a shortfall that isn't exactly what was missing" {
  with_depot(crew => {
    crew.deliver("plain", 2)
    (half_found, unpicked) = (crew.request("plain", 4), crew.request("plain", 3))
    _ = crew.pick(half_found, "plain", 2)

    expect breaks(too_much, add_shortfall(half_found, "plain", 1))
    expect breaks(too_little, add_shortfall(unpicked, "plain", 2))
    expect breaks(too_much, add_shortfall(unpicked, "plain", 4))
    expect breaks(too_little, "insert into round values ('north', {unpicked}, 1, 3, 3, 0)")
    expect breaks("shortfall_is_of_its_product", add_shortfall(unpicked, "greek", 3))
    expect not breaks(too_much, add_shortfall(unpicked, "plain", 3))
    expect shortfalls() == ["2 plain < plain", "3 plain < plain"]

    expect breaks("shortfall_only_shrinks", "update shortfall set root = 'greek'")
    expect breaks("shortfall_only_shrinks", "update shortfall set units = units + 1")
    expect breaks(too_little, "update shortfall set units = units - 1")
    expect breaks(too_little, "delete from shortfall where request_id = {unpicked}")
    expect breaks(
      "round_is_kept",
      """
        with undone as (delete from round where request_id = {unpicked})
        delete from shortfall where request_id = {unpicked}
        """,
    )
  })
}

// Records a round of a request for 4 that says it left `missing` units missing, and adds `added` to
// the shortfall.
fn add_round(request: Int, number: Int, missing: Int?, added: Int) -> sql.Statement {
  """
    with later as (
      insert into round values ('north', {request}, {number}, {missing}, 4, {4 - (missing else 0)}))
    insert into shortfall (depot_id, request_id, round_number, sku, root, via, units, at, last_movement)
    select 'north', {request}, {number}, 'plain', 'plain', 'plain', {added}, now(), 0 where {added} > 0
    """
}

test "the database lets only a round add to a shortfall, and by just what's newly missing" {
  with_depot(crew => {
    crew.deliver("plain", 3)
    request = crew.request("plain", 4)
    _ = crew.answer(crew.pick(request, "plain", 3), kept: 1)

    expect breaks(too_much, add_shortfall(request, "plain", 2))
    for added in [0, 1] { expect breaks(too_little, add_round(request, 2, 3, added)) }
    expect breaks(too_much, add_round(request, 2, 3, 3))
    expect breaks("round_says_what_is_missing", add_round(request, 2, none, 0))
    expect breaks("round_says_what_is_missing", add_round(request, 2, 2, 1))
    expect breaks("round_says_what_is_missing", add_round(request, 2, 4, 3))
    for (asked, served) in [(3, 2), (4, 3)] {
      expect breaks(
        "round_says_what_was_asked",
        "insert into round values ('north', {request}, 2, 3, {asked}, {served})",
      )
    }

    expect not breaks(too_much, add_round(request, 2, 3, 2))
    expect shortfalls() == ["1 plain < plain", "2 plain < plain"]

    expect breaks(too_much, add_round(request, 3, 3, 1))
    expect breaks("round_is_only_lowered", "update round set units_missing = 0 where number = 1")
    expect breaks("round_is_only_lowered", "update round set units_asked = 3")
  })
}

// Lowers the only request to 2, and says that its round `asked` for so many and left it `short`.
fn lower_to_2(asked: Int, short: Int) -> sql.Statement {
  """
    with lowered as (update request set units = 2),
      judged as (update round set units_asked = {asked} where units_asked <> {asked})
    update shortfall set units = {short} where units <> {short}
    """
}

test "the database has a lower quantity take back just what its rounds would no longer miss" {
  with_depot(crew => {
    _ = crew.go_without("plain", 5)
    rule = "lowering_takes_back_shortfall"
    expect breaks(rule, lower_to_2(asked: 5, short: 5))
      and breaks(rule, lower_to_2(asked: 2, short: 3))
    expect breaks(too_little, lower_to_2(asked: 2, short: 1))
    expect not breaks(rule, lower_to_2(asked: 2, short: 2)) and shortfalls() == ["2 plain < plain"]
  })
}

// ## Supplier orders

test "the database keeps what was ordered, and accounts for each unit" {
  with_depot(crew => {
    crew.place("S1", [("plain", 6)])
    expect breaks("each_unit_is_counted_once", "update supplier_item set closed = 1")
    expect breaks("each_unit_is_counted_once", "update supplier_item set outstanding = 5")
    expect breaks("supplier_item_is_fixed", "update supplier_item set units = 7, outstanding = 7")
    expect breaks("supplier_item_is_fixed", "update supplier_item set sku = 'greek'")
    expect breaks("supplier_item_is_fixed", "update supplier_item set due_at = due_at + '1 day'")
    expect breaks("supplier_item_is_kept", "delete from supplier_item")
  })
}

test "the database puts each received unit on the shelf once" {
  with_depot(crew => {
    crew.place("S1", [("plain", 6)])
    _ = crew.receive("S1", [("plain", 2)])
    once = "received_units_reach_the_shelf_once"
    for received in [1, 3] {
      expect breaks(
        once,
        "update supplier_item set received = {received}, outstanding = {6 - received}",
      )
    }

    for (rule, reason, change) in [
      (once, "delivery", 1),
      ("receipt_is_a_delivery", "count", 1),
      ("receipt_is_a_delivery", "delivery", -1),
    ] {
      expect breaks(rule, """
        insert into movement (depot_id, sku, number, reason, change, balance, at, supplier_order)
        values ('north', 'plain', 2, {reason}, {change}, {2 + change}, now(), 'S1')
        """)
    }
  })
}

test "the database never reopens an item" {
  with_depot(crew => {
    crew.place("S1", [("plain", 6)])
    _ = crew.close("S1")
    expect breaks("closing_is_final", "update supplier_item set closed = 5, outstanding = 1")
  })
}
