// The tables, and the rules that the database itself enforces.
import server/db
import server/db_rules
import server/idempotency_sql

pub type Migrations {}

// At startup the server runs any of these that it hasn't run before. To change a table, add a step
// at the end, and never edit one that has run.
pub Migrations is db.Schema {
  steps = [
    // Another app has another id, so neither starts on the other's database.
    db.app_id("b2b86329fa14a220"),
    idempotency_sql.create_table,
    db.step(
      "create_account",
      """
        create table account (
          id bigserial primary key,
          name text not null,
          role text not null,
          token_hash bytea unique);
        insert into account (name, role) values ('admin', 'staff')
        """,
    ),
    db.step("create_depot", "create table depot (id text primary key, name text not null)"),
    db.step(
      "create_membership",
      """
        create table membership (
          depot_id text not null references depot,
          account_id bigint not null references account,
          job text not null check (job in ('picker', 'buyer')),
          primary key (depot_id, account_id));
        create index membership_by_account on membership (account_id)
        """,
    ),
    db.step(
      "create_product",
      """
        create table product (
          depot_id text not null references depot,
          sku text not null,
          name text not null,
          case_size bigint not null check (case_size > 0),
          return_minutes bigint not null check (return_minutes > 0),
          primary key (depot_id, sku))
        """,
    ),
    db.step(
      "create_movement",
      """
        create table movement (
          depot_id text not null,
          sku text not null,
          number bigint not null check (number > 0),
          reason text not null,
          change bigint not null,
          balance bigint not null check (balance >= 0),
          at timestamptz not null,
          primary key (depot_id, sku, number),
          foreign key (depot_id, sku) references product)
        """,
    ),

    // A product's stock is the balance of its last movement, so it always agrees with its history.
    db_rules.on_insert(
      "movement_follows_the_last",
      "movement",
      """
        new.balance - new.change = case when new.number = 1 then 0 else (
          select earlier.balance from movement earlier
          where earlier.depot_id = new.depot_id and earlier.sku = new.sku
            and earlier.number = new.number - 1) end
        """,
    ),
    db_rules.on_update("movement_is_final", "movement", "false"),
    db_rules.on_delete("movement_is_kept", "movement", "false"),
    db.step(
      "create_request",
      """
        create table request (
          id bigserial primary key,
          depot_id text not null,
          order_ref text not null,
          sku text not null,
          units bigint not null check (units > 0),
          requested_at timestamptz not null,
          constraint requested_once unique (depot_id, order_ref, sku),
          unique (depot_id, id),
          foreign key (depot_id, sku) references product);
        create index request_by_product on request (depot_id, sku, requested_at) include (units)
        """,
    ),

    // Demand is the sum of these rows, so nothing that happens later can move it or add to it.
    db_rules.on_update("request_is_final", "request", "false"),
    db_rules.on_delete("request_is_kept", "request", "false"),
    db.step(
      "create_pick",
      """
        create table pick (
          id bigserial primary key,
          depot_id text not null,
          request_id bigint not null,
          sku text not null,
          units bigint not null check (units > 0),
          picked_at timestamptz not null,
          unique (depot_id, id, sku),
          foreign key (depot_id, request_id) references request (depot_id, id),
          foreign key (depot_id, sku) references product);
        create index pick_by_request on pick (request_id, id);

        alter table movement
          add pick_id bigint,
          add foreign key (depot_id, pick_id, sku) references pick (depot_id, id, sku);
        create index movement_by_pick on movement (pick_id) where pick_id is not null
        """,
    ),
    db_rules.always(
      "pick_leaves_its_own_shelf",
      "pick",
      """
        -units = (select sum(change) from movement where pick_id = pick.id and reason = 'pick')
        """,
    ),
    db_rules.always(
      "request_is_not_overfilled",
      "request",
      """
        units >= (select coalesce(sum(units), 0) from pick where request_id = request.id)
        """,
    ),
    db.step(
      "add_pick_outcome",
      """
        alter table pick
          add return_by timestamptz not null,
          add kept bigint check (kept between 0 and units),
          add restocked bigint not null default 0 check (restocked >= 0),
          add written_off bigint not null default 0 check (written_off >= 0),
          add constraint only_refused_units_return
            check (restocked + written_off <= units - coalesce(kept, units))
        """,
    ),
    db_rules.always(
      "restocked_in_time",
      "pick",
      """
        restocked = (
          select coalesce(sum(change), 0) from movement
          where pick_id = pick.id and reason = 'restock' and at <= pick.return_by)
        """,
    ),

    // Units that were refused may be replaced.
    db_rules.drop("request_is_not_overfilled"),
    db_rules.always(
      "customer_holds_no_extra",
      "request",
      """
        units >= (select coalesce(sum(coalesce(kept, units)), 0) from pick where request_id = request.id)
        """,
    ),
    db.step(
      "index_pick_by_product",
      "create index pick_by_product on pick (depot_id, sku, picked_at) include (units, restocked)",
    ),
    db.step(
      "create_tracing",
      """
        create table loan (
          depot_id text not null,
          sku text not null,
          place bigint not null,
          is_missed boolean not null,
          root text not null,
          via text not null,
          units bigint not null check (units > 0),
          primary key (depot_id, sku, place),
          foreign key (depot_id, sku) references product,
          foreign key (depot_id, root) references product,
          foreign key (depot_id, via) references product);

        create table shortfall (
          id bigserial primary key,
          depot_id text not null,
          request_id bigint not null,
          sku text not null,
          root text not null,
          via text not null,
          units bigint not null check (units > 0),
          at timestamptz not null,
          foreign key (depot_id, request_id) references request (depot_id, id),
          foreign key (depot_id, sku) references product,
          foreign key (depot_id, root) references product,
          foreign key (depot_id, via) references product);
        create index shortfall_by_request on shortfall (request_id, id);
        create index shortfall_by_time on shortfall (depot_id, at);

        create table emptying (
          id bigserial primary key,
          depot_id text not null,
          sku text not null,
          root text not null,
          via text not null,
          units bigint not null check (units > 0),
          at timestamptz not null,
          foreign key (depot_id, sku) references product,
          foreign key (depot_id, root) references product,
          foreign key (depot_id, via) references product);
        create index emptying_by_time on emptying (depot_id, at)
        """,
    ),
    db_rules.always(
      "shortfall_is_within_request",
      "request",
      """
        units >= (select coalesce(sum(units), 0) from shortfall where request_id = request.id)
        """,
    ),

    // restocked_in_time leaves out a late movement that its pick doesn't count.
    db_rules.on_insert(
      "no_late_restock",
      "movement",
      """
        new.reason <> 'restock'
          or exists (select 1 from pick where pick.id = new.pick_id and new.at <= pick.return_by)
        """,
    ),

    // The rules above trust a pick's deadline and its totals, so none of those may be loosened.
    db_rules.on_insert(
      "deadline_is_the_products",
      "pick",
      """
        new.return_by = new.picked_at + interval '1 minute' * (
          select return_minutes from product
          where product.depot_id = new.depot_id and product.sku = new.sku)
        """,
    ),
    db_rules.on_update("deadline_is_never_extended", "pick", "new.return_by <= old.return_by"),
    db_rules.on_update(
      "refusal_is_final",
      "pick",
      "coalesce(new.kept, new.units) <= coalesce(old.kept, old.units)",
    ),
    db_rules.on_update("write_off_is_final", "pick", "new.written_off >= old.written_off"),

    // Earlier restocks didn't say, so `not valid` leaves them out. An older build can't restock.
    db.step(
      "add_movement_is_unopened",
      """
        alter table movement
          add is_unopened boolean,
          add constraint no_opened_restock check (reason <> 'restock' or is_unopened is true) not valid
        """,
    ).block_rollback(),

    // A round has a row even if it found nothing. An older build can't record one.
    //
    // Earlier picks are put in round 1, unless they're of the requested product and the shortfall
    // shows that the first round didn't find them.
    db.step(
      "create_round",
      """
        create table round (
          depot_id text not null,
          request_id bigint not null,
          number bigint not null check (number > 0),
          primary key (depot_id, request_id, number),
          foreign key (depot_id, request_id) references request (depot_id, id));
        insert into round
          select depot_id, request_id, 1 from pick union select depot_id, request_id, 1 from shortfall;

        alter table pick add round_number bigint not null default 1;
        alter table pick
          alter round_number drop default,
          add foreign key (depot_id, request_id, round_number) references round;

        with later as (
          update pick set round_number = 2 from request
          where request.id = pick.request_id and request.sku = pick.sku and (
            request.units = (select sum(units) from shortfall where request_id = request.id)
            or exists (
              select 1 from pick earlier
              where earlier.request_id = request.id and earlier.sku = pick.sku and earlier.id < pick.id))
          returning pick.depot_id, pick.request_id)
        insert into round select distinct depot_id, request_id, 2 from later
        """,
    ).block_rollback(),

    // Once a request has been picked, each unit that its first round didn't find is blamed once.
    db_rules.always(
      "shortfall_is_what_was_missing",
      "request",
      """
        (select coalesce(sum(units), 0) from shortfall where request_id = request.id) = case
          when exists (
            select 1 from round where depot_id = request.depot_id and request_id = request.id)
          then units - (
            select coalesce(sum(units), 0) from pick
            where request_id = request.id and sku = request.sku and round_number = 1)
          else 0 end
        """,
    ),
    db_rules.drop("shortfall_is_within_request"),
    db_rules.on_insert(
      "shortfall_is_of_its_product",
      "shortfall",
      "new.sku = (select sku from request where request.id = new.request_id)",
    ),
    db_rules.on_update("shortfall_is_final", "shortfall", "false"),
    db_rules.on_delete("shortfall_is_kept", "shortfall", "false"),

    // Each depot counts its requests and picks in a range of its own. With one counter for all, the
    // gaps in a depot's ids told its workers how busy the others were.
    db.step(
      "add_depot_id_base",
      """
        create sequence depot_id_base start 10000000000 increment 10000000000;
        alter table depot add id_base bigint unique;
        update depot set id_base = nextval('depot_id_base');
        alter table depot alter id_base set default nextval('depot_id_base'), alter id_base set not null;
        alter table request alter id drop default;
        alter table pick alter id drop default
        """,
    ).block_rollback(),

    // An older build doesn't say what its substitutes are for.
    //
    // Each earlier substitute is given the units of its request's shortfall that follow those of
    // its own round, and those kept from the rounds before. One that would run past the end is
    // moved back, since the first release's replacements are all in round 1.
    db.step(
      "create_pick_cause",
      """
        create unique index pick_in_depot on pick (depot_id, id);
        create table pick_cause (
          depot_id text not null,
          pick_id bigint not null,
          place bigint not null,
          root text not null,
          via text not null,
          units bigint not null check (units > 0),
          primary key (depot_id, pick_id, place),
          foreign key (depot_id, pick_id) references pick (depot_id, id),
          foreign key (depot_id, root) references product,
          foreign key (depot_id, via) references product);

        with cause as (
          select *, row_number() over in_order - 1 as place, sum(units) over in_order as reach,
            sum(units) over (partition by request_id) as units_short
          from shortfall window in_order as (partition by request_id order by id)
        ), substitute as (
          select pick.id, pick.request_id, pick.units, (
            select coalesce(sum(case when earlier.round_number = pick.round_number
              then earlier.units else coalesce(earlier.kept, earlier.units) end), 0)
            from pick earlier
            where earlier.request_id = request.id and earlier.sku <> request.sku and earlier.id < pick.id
          ) as units_before
          from pick join request on request.id = pick.request_id where pick.sku <> request.sku
        )
        insert into pick_cause
          select cause.depot_id, substitute.id, place, root, via, overlap
          from substitute join cause using (request_id),
            least(units_before, greatest(units_short - substitute.units, 0)) as skipped,
            lateral (
              select least(reach, skipped + substitute.units) - greatest(reach - cause.units, skipped)
            ) shared (overlap)
          where overlap > 0
        """,
    ).block_rollback(),

    // An older build doesn't say which picks came before an emptying. Its rows are taken to follow
    // them all, which is how it treated a restock.
    db.step(
      "add_emptying_last_pick_id",
      """
        alter table emptying add last_pick_id bigint;
        update emptying set last_pick_id = (select max(id) from pick where depot_id = emptying.depot_id);
        alter table emptying alter last_pick_id set not null;
        create index emptying_by_shelf on emptying (depot_id, sku, last_pick_id)
        """,
    ).block_rollback(),

    // Each unit of a new substitute is put down to one shortage. Earlier ones may have none.
    db_rules.on_insert(
      "substitute_is_for_a_shortage",
      "pick",
      """
        new.sku = (select sku from request where request.id = new.request_id)
          or new.units = (
            select coalesce(sum(units), 0) from pick_cause
            where depot_id = new.depot_id and pick_id = new.id)
        """,
    ),

    // Each new round says how many units of the requested product it left the customer without.
    // Earlier rounds don't say, and an older build can't record one.
    db.step("add_round_units_missing", "alter table round add units_missing bigint")
      .block_rollback(),
    db_rules.on_insert(
      "round_says_what_is_missing",
      "round",
      """
        new.units_missing = (
          select units - (
            select coalesce(sum(coalesce(kept, units)), 0) from pick
            where request_id = request.id and sku = request.sku)
          from request where request.id = new.request_id)
        """,
    ),
    db_rules.on_update("round_is_final", "round", "false"),

    // A request is short by the most that any round left missing, and each unit is blamed once. The
    // first round is judged by its picks, since an earlier release's doesn't say.
    db_rules.always(
      "shortfall_is_the_most_missing",
      "request",
      """
        (select coalesce(sum(units), 0) from shortfall where request_id = request.id) = (
          select coalesce(max(case when number = 1
            then request.units - (
              select coalesce(sum(units), 0) from pick
              where request_id = request.id and sku = request.sku and round_number = 1)
            else units_missing end), 0)
          from round where depot_id = request.depot_id and request_id = request.id)
        """,
    ),
    db_rules.drop("shortfall_is_what_was_missing"),
    db.step(
      "add_product_lead_days",
      "alter table product add lead_days bigint not null default 0 check (lead_days >= 0)",
    ),

    // An older build would advise buying again what's on order.
    db.step(
      "create_supplier_order",
      """
        create table supplier_order (
          depot_id text not null references depot,
          ref text not null,
          number bigint not null check (number > 0),
          placed_at timestamptz not null,
          primary key (depot_id, ref),
          unique (depot_id, number));

        create table supplier_item (
          depot_id text not null,
          ref text not null,
          sku text not null,
          units bigint not null check (units > 0),
          received bigint not null check (received >= 0),
          closed bigint not null check (closed >= 0),
          outstanding bigint not null check (outstanding >= 0),
          due_at timestamptz not null,
          constraint each_unit_is_counted_once check (outstanding + received + closed = units),
          primary key (depot_id, ref, sku),
          foreign key (depot_id, ref) references supplier_order,
          foreign key (depot_id, sku) references product);
        create index supplier_item_outstanding on supplier_item (depot_id, sku) where outstanding > 0
        """,
    ).block_rollback(),
    db_rules.on_update(
      "supplier_item_is_fixed",
      "supplier_item",
      "(new.ref, new.sku, new.units, new.due_at) = (old.ref, old.sku, old.units, old.due_at)",
    ),
    db_rules.on_delete("supplier_item_is_kept", "supplier_item", "false"),
    db.step(
      "add_movement_supplier_order",
      """
        alter table movement
          add supplier_order text,
          add foreign key (depot_id, supplier_order, sku) references supplier_item,
          add constraint receipt_is_a_delivery
            check (supplier_order is null or (reason = 'delivery' and change > 0));
        create index movement_by_supplier_item on movement (depot_id, supplier_order, sku)
          where supplier_order is not null
        """,
    ),

    // The ledger is final, so a unit that has been received can't be outstanding again.
    db_rules.always(
      "received_units_reach_the_shelf_once",
      "supplier_item",
      """
        received = (
          select coalesce(sum(change), 0) from movement
          where depot_id = supplier_item.depot_id and supplier_order = supplier_item.ref
            and sku = supplier_item.sku)
        """,
    ),
    db_rules.on_update("closing_is_final", "supplier_item", "new.closed >= old.closed"),

    // A request is final, so the column is generated to fill it without an update. An older build
    // can't record a request.
    db.step(
      "add_request_first_units",
      """
        alter table request add first_units bigint not null generated always as (units) stored;
        alter table request alter first_units drop expression, add check (first_units > 0)
        """,
    ).block_rollback(),

    // Only a request's quantity can be corrected, so its demand stays with its product and period.
    db_rules.on_update(
      "request_is_fixed_but_for_units",
      "request",
      """
        (new.id, new.depot_id, new.order_ref, new.sku, new.first_units, new.requested_at)
          = (old.id, old.depot_id, old.order_ref, old.sku, old.first_units, old.requested_at)
        """,
    ),

    // A round is judged by the quantity that its request had then. An earlier release's first round
    // doesn't say what it left missing, but it came before any correction.
    db_rules.always(
      "shortfall_is_the_most_a_round_missed",
      "request",
      """
        (select coalesce(sum(units), 0) from shortfall where request_id = request.id) = (
          select coalesce(max(case when number = 1 and units_missing is null
            then request.first_units - (
              select coalesce(sum(units), 0) from pick
              where request_id = request.id and sku = request.sku and round_number = 1)
            else units_missing end), 0)
          from round where depot_id = request.depot_id and request_id = request.id)
        """,
    ),
    db_rules.drop("shortfall_is_the_most_missing"),
    db_rules.drop("request_is_final"),
    db.step(
      "let_request_units_be_zero",
      """
        alter table request
          drop constraint request_units_check,
          add constraint request_units_check check (units >= 0)
        """,
    ),

    // The list of shortages is planned by its values, so for a new depot it would use any index
    // that begins with the depot. Leave it only those that go on to the time.
    db.step(
      "index_emptying_by_sku",
      "create index concurrently if not exists emptying_by_sku on emptying (sku, depot_id, last_pick_id)",
    ),
    db.step("drop_emptying_by_shelf", "drop index concurrently if exists emptying_by_shelf"),

    // A lower quantity takes back some of a request's shortfall. An older build doesn't record what
    // that needs.
    db.step(
      "add_columns_for_lowering",
      """
        alter table round add units_asked bigint, add units_served bigint;
        alter table shortfall add round_number bigint, add last_movement bigint
        """,
    ).block_rollback(),
    db_rules.drop("round_is_final"),
    db_rules.drop("shortfall_is_final"),
    db_rules.drop("shortfall_is_kept"),
    db_rules.drop("shortfall_is_the_most_a_round_missed"),

    // An earlier round is taken to be at today's quantity, as far as its picks allow. That can only
    // be wrong if the request has been both corrected and refused its own product. Of the rounds
    // that don't say what they left missing, only the first counts, and it came before any
    // correction.
    db.step(
      "fill_columns_for_lowering",
      """
        with originals as (
          select request_id, round_number as number, sum(pick.units) as picked,
            sum(coalesce(kept, pick.units)) as kept
          from pick join request on request.id = request_id and request.sku = pick.sku
          group by request_id, round_number
        ), known as (
          select request_id, number, units_missing, first_units, case
            when units_missing is not null then least(
              greatest(units - units_missing, coalesce(sum(kept) over so_far + coalesce(picked - kept, 0), 0)),
              coalesce(sum(picked) over so_far, 0))
            when number = 1 then coalesce(picked, 0)
            else first_units end as served
          from round join request on request.id = request_id left join originals using (request_id, number)
          window so_far as (partition by request_id order by number)
        )
        update round
        set units_served = served, units_asked = coalesce(served + known.units_missing, first_units)
        from known where (known.request_id, known.number) = (round.request_id, round.number);

        with added as (
          select id, min(number) as round_number
          from (select id, request_id, sum(units) over (partition by request_id order by id) as reach
            from shortfall) part
          join round using (request_id) where units_asked - units_served >= reach group by id
        ), ledger as (
          select id, max(number) over (partition by depot_id, sku order by at, number nulls last) as number
          from (
            select null as id, depot_id, sku, at, number from movement
            union all select id, depot_id, sku, at, null from shortfall) entry
        )
        update shortfall set round_number = added.round_number, last_movement = coalesce(ledger.number, 0)
        from added join ledger using (id) where added.id = shortfall.id
        """,
    ),

    // That leaves both tables twice the size and out of order, which would slow the reports.
    db.step(
      "compact_round_and_shortfall",
      """
        cluster round using round_pkey;
        cluster shortfall using shortfall_pkey;
        alter table round set without cluster;
        alter table shortfall set without cluster
        """,
    ),
    db.step(
      "require_columns_for_lowering",
      """
        alter table round
          alter units_asked set not null, add check (units_asked >= 0),
          alter units_served set not null, add check (units_served >= 0);
        alter table shortfall
          alter round_number set not null, alter last_movement set not null,
          add foreign key (depot_id, request_id, round_number) references round
        """,
    ),

    // Shortfall that ended before a raise comes off what a round served, so it covers no added
    // unit.
    db_rules.on_insert(
      "round_says_what_was_asked",
      "round",
      """
        new.units_asked = (select units from request where request.id = new.request_id)
          and new.units_served <= new.units_asked - new.units_missing
          and (new.units_served = new.units_asked - new.units_missing or exists (
            select 1 from round
            where depot_id = new.depot_id and request_id = new.request_id and units_asked <> new.units_asked))
        """,
    ),
    db_rules.on_update(
      "round_is_only_lowered",
      "round",
      """
        (new.depot_id, new.request_id, new.number, new.units_served)
            = (old.depot_id, old.request_id, old.number, old.units_served)
          and new.units_missing is not distinct from old.units_missing
          and new.units_asked < old.units_asked
          and new.units_asked = (select units from request where request.id = new.request_id)
        """,
    ),
    db_rules.on_delete("round_is_kept", "round", "false"),
    db_rules.on_update(
      "shortfall_only_shrinks",
      "shortfall",
      """
        (new.id, new.depot_id, new.request_id, new.round_number, new.sku, new.root, new.via, new.at,
            new.last_movement)
          = (old.id, old.depot_id, old.request_id, old.round_number, old.sku, old.root, old.via, old.at,
            old.last_movement)
          and new.units < old.units
        """,
    ),

    // A request is short by the most that any round left missing. It can only be short by more if
    // it has been lowered, and substitutes filled those units.
    db_rules.always(
      "shortfall_covers_each_round",
      "request",
      """
        (select coalesce(sum(units), 0) from shortfall where request_id = request.id) >= (
          select coalesce(max(units_asked - units_served), 0) from round
          where depot_id = request.depot_id and request_id = request.id)
        """,
    ),
    db_rules.on_insert(
      "shortfall_is_what_a_round_missed",
      "shortfall",
      """
        (select sum(units) from shortfall where request_id = new.request_id) = (
          select units_asked - units_served from round
          where depot_id = new.depot_id and request_id = new.request_id and number = new.round_number)
        """,
    ),
    db_rules.on_update(
      "lowering_takes_back_shortfall",
      "request",
      """
        new.units >= old.units or (
          not exists (
            select 1 from round
            where depot_id = new.depot_id and request_id = new.id and units_asked > new.units)
          and (select coalesce(sum(units), 0) from shortfall where request_id = new.id) <= greatest(
            (select max(units_asked - units_served) from round
              where depot_id = new.depot_id and request_id = new.id),
            (select coalesce(sum(coalesce(kept, units)), 0) from pick
              where request_id = new.id and sku <> new.sku)))
        """,
    ),

    // Other rules keep the answer within what's asked for, and what hasn't come back.
    db_rules.on_update(
      "refusal_is_final_after_a_round",
      "pick",
      """
        coalesce(new.kept, new.units) <= coalesce(old.kept, old.units)
          or (new.kept is not null and not exists (
            select 1 from round
            where depot_id = old.depot_id and request_id = old.request_id and number > old.round_number))
        """,
    ),
    db_rules.drop("refusal_is_final"),
  ]
}
