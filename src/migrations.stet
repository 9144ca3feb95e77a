// The history of the database, a release at a time. For what holds today, read tables.sql and
// database.stet.
//
// To change the database, add steps at the end and bring those two files up to date. Never edit a
// step that has run.
part of database

const releases: List<List<db.Step>> = [
  first_release,
  second_release,
  third_release,
  fourth_release,
  fifth_release,
  sixth_release,
  seventh_release,
]

// The steps of the first `count` releases.
pub fn steps_of_releases(count: Size) -> List<db.Step> {
  releases[..count].flat_map(steps => steps)
}

// Stock, requests, picks, returns and the tracing of shortages.
const first_release: List<db.Step> = [
  // Another app has another id, so neither starts on the other's database.
  db.app_id("b2b86329fa14a220"),
  idempotency_sql.create_table,
  db.step(
    "create_account",
    """
      create table account (
        id bigserial primary key,
        name text not null,
        role text not null,
        token_hash bytea unique);
      insert into account (name, role) values ('admin', 'staff')
      """,
  ),
  db.step("create_depot", "create table depot (id text primary key, name text not null)"),
  db.step(
    "create_membership",
    """
      create table membership (
        depot_id text not null references depot,
        account_id bigint not null references account,
        job text not null check (job in ('picker', 'buyer')),
        primary key (depot_id, account_id));
      create index membership_by_account on membership (account_id)
      """,
  ),
  db.step(
    "create_product",
    """
      create table product (
        depot_id text not null references depot,
        sku text not null,
        name text not null,
        case_size bigint not null check (case_size > 0),
        return_minutes bigint not null check (return_minutes > 0),
        primary key (depot_id, sku))
      """,
  ),
  db.step(
    "create_movement",
    """
      create table movement (
        depot_id text not null,
        sku text not null,
        number bigint not null check (number > 0),
        reason text not null,
        change bigint not null,
        balance bigint not null check (balance >= 0),
        at timestamptz not null,
        primary key (depot_id, sku, number),
        foreign key (depot_id, sku) references product)
      """,
  ),
  movement_follows_the_last,
  movement_is_final,
  movement_is_kept,
  db.step(
    "create_request",
    """
      create table request (
        id bigserial primary key,
        depot_id text not null,
        order_ref text not null,
        sku text not null,
        units bigint not null check (units > 0),
        requested_at timestamptz not null,
        constraint requested_once unique (depot_id, order_ref, sku),
        unique (depot_id, id),
        foreign key (depot_id, sku) references product);
      create index request_by_product on request (depot_id, sku, requested_at) include (units)
      """,
  ),
  request_is_final,
  request_is_kept,
  db.step(
    "create_pick",
    """
      create table pick (
        id bigserial primary key,
        depot_id text not null,
        request_id bigint not null,
        sku text not null,
        units bigint not null check (units > 0),
        picked_at timestamptz not null,
        unique (depot_id, id, sku),
        foreign key (depot_id, request_id) references request (depot_id, id),
        foreign key (depot_id, sku) references product);
      create index pick_by_request on pick (request_id, id);

      alter table movement
        add pick_id bigint,
        add foreign key (depot_id, pick_id, sku) references pick (depot_id, id, sku);
      create index movement_by_pick on movement (pick_id) where pick_id is not null
      """,
  ),
  pick_leaves_its_own_shelf,
  request_is_not_overfilled,
  db.step(
    "add_pick_outcome",
    """
      alter table pick
        add return_by timestamptz not null,
        add kept bigint check (kept between 0 and units),
        add restocked bigint not null default 0 check (restocked >= 0),
        add written_off bigint not null default 0 check (written_off >= 0),
        add constraint only_refused_units_return
          check (restocked + written_off <= units - coalesce(kept, units))
      """,
  ),
  restocked_in_time,

  // Units that were refused may be replaced.
  db_rules.drop("request_is_not_overfilled"),
  customer_holds_no_extra,
  db.step(
    "index_pick_by_product",
    "create index pick_by_product on pick (depot_id, sku, picked_at) include (units, restocked)",
  ),
  db.step(
    "create_tracing",
    """
      create table loan (
        depot_id text not null,
        sku text not null,
        place bigint not null,
        is_missed boolean not null,
        root text not null,
        via text not null,
        units bigint not null check (units > 0),
        primary key (depot_id, sku, place),
        foreign key (depot_id, sku) references product,
        foreign key (depot_id, root) references product,
        foreign key (depot_id, via) references product);

      create table shortfall (
        id bigserial primary key,
        depot_id text not null,
        request_id bigint not null,
        sku text not null,
        root text not null,
        via text not null,
        units bigint not null check (units > 0),
        at timestamptz not null,
        foreign key (depot_id, request_id) references request (depot_id, id),
        foreign key (depot_id, sku) references product,
        foreign key (depot_id, root) references product,
        foreign key (depot_id, via) references product);
      create index shortfall_by_request on shortfall (request_id, id);
      create index shortfall_by_time on shortfall (depot_id, at);

      create table emptying (
        id bigserial primary key,
        depot_id text not null,
        sku text not null,
        root text not null,
        via text not null,
        units bigint not null check (units > 0),
        at timestamptz not null,
        foreign key (depot_id, sku) references product,
        foreign key (depot_id, root) references product,
        foreign key (depot_id, via) references product);
      create index emptying_by_time on emptying (depot_id, at)
      """,
  ),
  shortfall_is_within_request,
  no_late_restock,
]

// Rounds, and stricter rules for returns.
const second_release: List<db.Step> = [
  deadline_is_the_products,
  deadline_is_never_extended,
  refusal_is_final,
  write_off_is_final,

  // Earlier restocks didn't say, so `not valid` leaves them out. An older build can't restock.
  db.step(
    "add_movement_is_unopened",
    """
      alter table movement
        add is_unopened boolean,
        add constraint no_opened_restock check (reason <> 'restock' or is_unopened is true) not valid
      """,
  ).block_rollback(),

  // A round has a row even if it found nothing. An older build can't record one.
  //
  // Earlier picks are put in round 1, unless they're of the requested product and the shortfall
  // shows that the first round didn't find them.
  db.step(
    "create_round",
    """
      create table round (
        depot_id text not null,
        request_id bigint not null,
        number bigint not null check (number > 0),
        primary key (depot_id, request_id, number),
        foreign key (depot_id, request_id) references request (depot_id, id));
      insert into round
        select depot_id, request_id, 1 from pick union select depot_id, request_id, 1 from shortfall;

      alter table pick add round_number bigint not null default 1;
      alter table pick
        alter round_number drop default,
        add foreign key (depot_id, request_id, round_number) references round;

      with later as (
        update pick set round_number = 2 from request
        where request.id = pick.request_id and request.sku = pick.sku and (
          request.units = (select sum(units) from shortfall where request_id = request.id)
          or exists (
            select 1 from pick earlier
            where earlier.request_id = request.id and earlier.sku = pick.sku and earlier.id < pick.id))
        returning pick.depot_id, pick.request_id)
      insert into round select distinct depot_id, request_id, 2 from later
      """,
  ).block_rollback(),
  shortfall_is_what_was_missing,
  db_rules.drop("shortfall_is_within_request"),
  shortfall_is_of_its_product,
  shortfall_is_final,
  shortfall_is_kept,

  // Each depot counts its requests and picks in a range of its own. With one counter for all, the
  // gaps in a depot's ids told its workers how busy the others were.
  db.step(
    "add_depot_id_base",
    """
      create sequence depot_id_base start 10000000000 increment 10000000000;
      alter table depot add id_base bigint unique;
      update depot set id_base = nextval('depot_id_base');
      alter table depot alter id_base set default nextval('depot_id_base'), alter id_base set not null;
      alter table request alter id drop default;
      alter table pick alter id drop default
      """,
  ).block_rollback(),
]

// The shortages that each substitute was picked for.
const third_release: List<db.Step> = [
  // An older build doesn't say what its substitutes are for.
  //
  // Each earlier substitute is given the units of its request's shortfall that follow those of
  // its own round, and those kept from the rounds before. One that would run past the end is
  // moved back, since the first release's replacements are all in round 1.
  db.step(
    "create_pick_cause",
    """
      create unique index pick_in_depot on pick (depot_id, id);
      create table pick_cause (
        depot_id text not null,
        pick_id bigint not null,
        place bigint not null,
        root text not null,
        via text not null,
        units bigint not null check (units > 0),
        primary key (depot_id, pick_id, place),
        foreign key (depot_id, pick_id) references pick (depot_id, id),
        foreign key (depot_id, root) references product,
        foreign key (depot_id, via) references product);

      with cause as (
        select *, row_number() over in_order - 1 as place, sum(units) over in_order as reach,
          sum(units) over (partition by request_id) as units_short
        from shortfall window in_order as (partition by request_id order by id)
      ), substitute as (
        select pick.id, pick.request_id, pick.units, (
          select coalesce(sum(case when earlier.round_number = pick.round_number
            then earlier.units else coalesce(earlier.kept, earlier.units) end), 0)
          from pick earlier
          where earlier.request_id = request.id and earlier.sku <> request.sku and earlier.id < pick.id
        ) as units_before
        from pick join request on request.id = pick.request_id where pick.sku <> request.sku
      )
      insert into pick_cause
        select cause.depot_id, substitute.id, place, root, via, overlap
        from substitute join cause using (request_id),
          least(units_before, greatest(units_short - substitute.units, 0)) as skipped,
          lateral (
            select least(reach, skipped + substitute.units) - greatest(reach - cause.units, skipped)
          ) shared (overlap)
        where overlap > 0
      """,
  ).block_rollback(),

  // An older build doesn't say which picks came before an emptying. Its rows are taken to follow
  // them all, which is how it treated a restock.
  db.step(
    "add_emptying_last_pick_id",
    """
      alter table emptying add last_pick_id bigint;
      update emptying set last_pick_id = (select max(id) from pick where depot_id = emptying.depot_id);
      alter table emptying alter last_pick_id set not null;
      create index emptying_by_shelf on emptying (depot_id, sku, last_pick_id)
      """,
  ).block_rollback(),
]

// Any round can add to a shortfall.
const fourth_release: List<db.Step> = [
  substitute_is_for_a_shortage,

  // Each new round says how many units of the requested product it left the customer without.
  // Earlier rounds don't say, and an older build can't record one.
  db.step("add_round_units_missing", "alter table round add units_missing bigint").block_rollback(),
  round_says_what_is_missing,
  round_is_final,
  shortfall_is_the_most_missing,
  db_rules.drop("shortfall_is_what_was_missing"),
]

// Lead times and supplier orders.
const fifth_release: List<db.Step> = [
  db.step(
    "add_product_lead_days",
    "alter table product add lead_days bigint not null default 0 check (lead_days >= 0)",
  ),

  // An older build would advise buying again what's on order.
  db.step(
    "create_supplier_order",
    """
      create table supplier_order (
        depot_id text not null references depot,
        ref text not null,
        number bigint not null check (number > 0),
        placed_at timestamptz not null,
        primary key (depot_id, ref),
        unique (depot_id, number));

      create table supplier_item (
        depot_id text not null,
        ref text not null,
        sku text not null,
        units bigint not null check (units > 0),
        received bigint not null check (received >= 0),
        closed bigint not null check (closed >= 0),
        outstanding bigint not null check (outstanding >= 0),
        due_at timestamptz not null,
        constraint each_unit_is_counted_once check (outstanding + received + closed = units),
        primary key (depot_id, ref, sku),
        foreign key (depot_id, ref) references supplier_order,
        foreign key (depot_id, sku) references product);
      create index supplier_item_outstanding on supplier_item (depot_id, sku) where outstanding > 0
      """,
  ).block_rollback(),
  supplier_item_is_fixed,
  supplier_item_is_kept,
  db.step(
    "add_movement_supplier_order",
    """
      alter table movement
        add supplier_order text,
        add foreign key (depot_id, supplier_order, sku) references supplier_item,
        add constraint receipt_is_a_delivery
          check (supplier_order is null or (reason = 'delivery' and change > 0));
      create index movement_by_supplier_item on movement (depot_id, supplier_order, sku)
        where supplier_order is not null
      """,
  ),
  received_units_reach_the_shelf_once,
  closing_is_final,
]

// A request's quantity can be corrected.
const sixth_release: List<db.Step> = [
  // No request could be updated yet, so the column is generated to fill it without an update. An
  // older build can't record a request.
  db.step(
    "add_request_first_units",
    """
      alter table request add first_units bigint not null generated always as (units) stored;
      alter table request alter first_units drop expression, add check (first_units > 0)
      """,
  ).block_rollback(),
  request_is_fixed_but_for_units,
  shortfall_is_the_most_a_round_missed,
  db_rules.drop("shortfall_is_the_most_missing"),
  db_rules.drop("request_is_final"),
  db.step(
    "let_request_units_be_zero",
    """
      alter table request
        drop constraint request_units_check,
        add constraint request_units_check check (units >= 0)
      """,
  ),
]

// A lowering takes back shortfall, and an answer can be raised.
const seventh_release: List<db.Step> = [
  // The list of shortages is planned by its values, so for a new depot it would use any index
  // that begins with the depot. Leave it only those that go on to the time.
  db.step(
    "index_emptying_by_sku",
    "create index concurrently if not exists emptying_by_sku on emptying (sku, depot_id, last_pick_id)",
  ),
  db.step("drop_emptying_by_shelf", "drop index concurrently if exists emptying_by_shelf"),

  // A lower quantity takes back some of a request's shortfall. An older build doesn't record what
  // that needs.
  db.step(
    "add_columns_for_lowering",
    """
      alter table round add units_asked bigint, add units_served bigint;
      alter table shortfall add round_number bigint, add last_movement bigint
      """,
  ).block_rollback(),
  db_rules.drop("round_is_final"),
  db_rules.drop("shortfall_is_final"),
  db_rules.drop("shortfall_is_kept"),
  db_rules.drop("shortfall_is_the_most_a_round_missed"),

  // An earlier round is taken to be at today's quantity, as far as its picks allow. That can only
  // be wrong if the request has been both corrected and refused its own product. Of the rounds
  // that don't say what they left missing, only the first counts, and it came before any
  // correction.
  db.step(
    "fill_columns_for_lowering",
    """
      with originals as (
        select request_id, round_number as number, sum(pick.units) as picked,
          sum(coalesce(kept, pick.units)) as kept
        from pick join request on request.id = request_id and request.sku = pick.sku
        group by request_id, round_number
      ), known as (
        select request_id, number, units_missing, first_units, case
          when units_missing is not null then least(
            greatest(units - units_missing, coalesce(sum(kept) over so_far + coalesce(picked - kept, 0), 0)),
            coalesce(sum(picked) over so_far, 0))
          when number = 1 then coalesce(picked, 0)
          else first_units end as served
        from round join request on request.id = request_id left join originals using (request_id, number)
        window so_far as (partition by request_id order by number)
      )
      update round
      set units_served = served, units_asked = coalesce(served + known.units_missing, first_units)
      from known where (known.request_id, known.number) = (round.request_id, round.number);

      with added as (
        select id, min(number) as round_number
        from (select id, request_id, sum(units) over (partition by request_id order by id) as reach
          from shortfall) part
        join round using (request_id) where units_asked - units_served >= reach group by id
      ), ledger as (
        select id, max(number) over (partition by depot_id, sku order by at, number nulls last) as number
        from (
          select null as id, depot_id, sku, at, number from movement
          union all select id, depot_id, sku, at, null from shortfall) entry
      )
      update shortfall set round_number = added.round_number, last_movement = coalesce(ledger.number, 0)
      from added join ledger using (id) where added.id = shortfall.id
      """,
  ),

  // That leaves both tables twice the size and out of order, which would slow the reports.
  db.step(
    "compact_round_and_shortfall",
    """
      cluster round using round_pkey;
      cluster shortfall using shortfall_pkey;
      alter table round set without cluster;
      alter table shortfall set without cluster
      """,
  ),
  db.step(
    "require_columns_for_lowering",
    """
      alter table round
        alter units_asked set not null, add check (units_asked >= 0),
        alter units_served set not null, add check (units_served >= 0);
      alter table shortfall
        alter round_number set not null, alter last_movement set not null,
        add foreign key (depot_id, request_id, round_number) references round
      """,
  ),
  round_says_what_was_asked,
  round_is_only_lowered,
  round_is_kept,
  shortfall_only_shrinks,
  shortfall_covers_each_round,
  shortfall_is_what_a_round_missed,
  lowering_takes_back_shortfall,
  refusal_is_final_after_a_round,
  db_rules.drop("refusal_is_final"),
]

// ## Dropped rules
//
// None of these holds today. Each is added by one step above, and dropped by a later one.

// Replaced by customer_holds_no_extra.
const request_is_not_overfilled = db_rules.always(
  "request_is_not_overfilled",
  "request",
  """
    units >= (select coalesce(sum(units), 0) from pick where request_id = request.id)
    """,
)

// Replaced by request_is_fixed_but_for_units.
const request_is_final = db_rules.on_update("request_is_final", "request", "false")

// Replaced by refusal_is_final_after_a_round.
const refusal_is_final = db_rules.on_update(
  "refusal_is_final",
  "pick",
  "coalesce(new.kept, new.units) <= coalesce(old.kept, old.units)",
)

// Replaced by round_is_only_lowered.
const round_is_final = db_rules.on_update("round_is_final", "round", "false")

// Replaced by shortfall_only_shrinks and shortfall_covers_each_round.
const shortfall_is_final = db_rules.on_update("shortfall_is_final", "shortfall", "false")
const shortfall_is_kept = db_rules.on_delete("shortfall_is_kept", "shortfall", "false")

// Four versions of the rule on what a request is short by, oldest first. Today it's
// shortfall_covers_each_round, shortfall_is_what_a_round_missed and lowering_takes_back_shortfall.
const shortfall_is_within_request = db_rules.always(
  "shortfall_is_within_request",
  "request",
  """
    units >= (select coalesce(sum(units), 0) from shortfall where request_id = request.id)
    """,
)

const shortfall_is_what_was_missing = db_rules.always(
  "shortfall_is_what_was_missing",
  "request",
  """
    (select coalesce(sum(units), 0) from shortfall where request_id = request.id) = case
      when exists (
        select 1 from round where depot_id = request.depot_id and request_id = request.id)
      then units - (
        select coalesce(sum(units), 0) from pick
        where request_id = request.id and sku = request.sku and round_number = 1)
      else 0 end
    """,
)

const shortfall_is_the_most_missing = db_rules.always(
  "shortfall_is_the_most_missing",
  "request",
  """
    (select coalesce(sum(units), 0) from shortfall where request_id = request.id) = (
      select coalesce(max(case when number = 1
        then request.units - (
          select coalesce(sum(units), 0) from pick
          where request_id = request.id and sku = request.sku and round_number = 1)
        else units_missing end), 0)
      from round where depot_id = request.depot_id and request_id = request.id)
    """,
)

const shortfall_is_the_most_a_round_missed = db_rules.always(
  "shortfall_is_the_most_a_round_missed",
  "request",
  """
    (select coalesce(sum(units), 0) from shortfall where request_id = request.id) = (
      select coalesce(max(case when number = 1 and units_missing is null
        then request.first_units - (
          select coalesce(sum(units), 0) from pick
          where request_id = request.id and sku = request.sku and round_number = 1)
        else units_missing end), 0)
      from round where depot_id = request.depot_id and request_id = request.id)
    """,
)
