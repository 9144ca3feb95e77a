-- The tables as they are today, apart from those that Stet's libraries keep. database.stet has the
-- rules that a constraint can't state.
--
-- The server never runs this file. It runs the steps in migrations.stet, and a test checks that
-- they lead to just these columns, constraints and indexes.

-- ## People and products

create table account (
  id bigserial primary key,
  name text not null,
  role text not null,
  token_hash bytea unique);

-- Each depot counts its requests and picks in a range of its own, from id_base. With one counter
-- for all, the gaps in a depot's ids would tell its workers how busy the others are.
create sequence depot_id_base start 10000000000 increment 10000000000;
create table depot (
  id text primary key,
  name text not null,
  id_base bigint not null unique default nextval('depot_id_base'));

create table membership (
  depot_id text not null references depot,
  account_id bigint not null references account,
  job text not null check (job in ('picker', 'buyer')),
  primary key (depot_id, account_id));
create index membership_by_account on membership (account_id);

create table product (
  depot_id text not null references depot,
  sku text not null,
  name text not null,
  case_size bigint not null check (case_size > 0),
  return_minutes bigint not null check (return_minutes > 0),
  lead_days bigint not null default 0 check (lead_days >= 0),
  primary key (depot_id, sku));

-- ## Requests, rounds and picks

-- Demand is the sum of these rows' units.
create table request (
  id bigint primary key,
  depot_id text not null,
  order_ref text not null,
  sku text not null,
  units bigint not null check (units >= 0),
  first_units bigint not null check (first_units > 0),
  requested_at timestamptz not null,
  constraint requested_once unique (depot_id, order_ref, sku),
  unique (depot_id, id),
  foreign key (depot_id, sku) references product);
create index request_by_product on request (depot_id, sku, requested_at) include (units);

-- A round has a row even if it found nothing. picking.Round explains its three figures.
create table round (
  depot_id text not null,
  request_id bigint not null,
  number bigint not null check (number > 0),
  units_asked bigint not null check (units_asked >= 0),  -- Lowered along with its request.
  units_missing bigint,                                  -- Null before the fourth release.
  units_served bigint not null check (units_served >= 0),
  primary key (depot_id, request_id, number),
  foreign key (depot_id, request_id) references request (depot_id, id));

create table pick (
  id bigint primary key,
  depot_id text not null,
  request_id bigint not null,
  round_number bigint not null,
  sku text not null,
  units bigint not null check (units > 0),
  picked_at timestamptz not null,
  return_by timestamptz not null,
  kept bigint check (kept between 0 and units),  -- Null until the customer has answered.
  restocked bigint not null default 0 check (restocked >= 0),
  written_off bigint not null default 0 check (written_off >= 0),
  constraint only_refused_units_return
    check (restocked + written_off <= units - coalesce(kept, units)),
  unique (depot_id, id, sku),
  foreign key (depot_id, request_id) references request (depot_id, id),
  foreign key (depot_id, request_id, round_number) references round,
  foreign key (depot_id, sku) references product);
create unique index pick_in_depot on pick (depot_id, id);
create index pick_by_request on pick (request_id, id);
create index pick_by_product on pick (depot_id, sku, picked_at) include (units, restocked);

-- ## Supplier orders

create table supplier_order (
  depot_id text not null references depot,
  ref text not null,
  number bigint not null check (number > 0),
  placed_at timestamptz not null,
  primary key (depot_id, ref),
  unique (depot_id, number));

create table supplier_item (
  depot_id text not null,
  ref text not null,
  sku text not null,
  units bigint not null check (units > 0),
  received bigint not null check (received >= 0),
  closed bigint not null check (closed >= 0),
  outstanding bigint not null check (outstanding >= 0),
  due_at timestamptz not null,
  constraint each_unit_is_counted_once check (outstanding + received + closed = units),
  primary key (depot_id, ref, sku),
  foreign key (depot_id, ref) references supplier_order,
  foreign key (depot_id, sku) references product);
create index supplier_item_outstanding on supplier_item (depot_id, sku) where outstanding > 0;

-- ## The ledger

create table movement (
  depot_id text not null,
  sku text not null,
  number bigint not null check (number > 0),
  reason text not null,
  change bigint not null,
  balance bigint not null check (balance >= 0),
  at timestamptz not null,
  pick_id bigint,       -- For a pick or a restock.
  is_unopened boolean,  -- For a restock.
  supplier_order text,  -- For a receipt.
  constraint receipt_is_a_delivery
    check (supplier_order is null or (reason = 'delivery' and change > 0)),
  primary key (depot_id, sku, number),
  foreign key (depot_id, sku) references product,
  foreign key (depot_id, pick_id, sku) references pick (depot_id, id, sku),
  foreign key (depot_id, supplier_order, sku) references supplier_item);
create index movement_by_pick on movement (pick_id) where pick_id is not null;
create index movement_by_supplier_item on movement (depot_id, supplier_order, sku)
  where supplier_order is not null;

-- The first release's restocks didn't say, so `not valid` leaves them out.
alter table movement
  add constraint no_opened_restock check (reason <> 'restock' or is_unopened is true) not valid;

-- ## Tracing
--
-- In each of these, root, via and units are a loans.Share.

-- What each shelf has lent, and not had made good.
create table loan (
  depot_id text not null,
  sku text not null,
  place bigint not null,
  is_missed boolean not null,
  root text not null,
  via text not null,
  units bigint not null check (units > 0),
  primary key (depot_id, sku, place),
  foreign key (depot_id, sku) references product,
  foreign key (depot_id, root) references product,
  foreign key (depot_id, via) references product);

-- The units that customers went without, and the shortage that each is blamed on.
create table shortfall (
  id bigserial primary key,
  depot_id text not null,
  request_id bigint not null,
  round_number bigint not null,
  sku text not null,
  root text not null,
  via text not null,
  units bigint not null check (units > 0),
  at timestamptz not null,
  last_movement bigint not null,
  foreign key (depot_id, request_id) references request (depot_id, id),
  foreign key (depot_id, request_id, round_number) references round,
  foreign key (depot_id, sku) references product,
  foreign key (depot_id, root) references product,
  foreign key (depot_id, via) references product);
create index shortfall_by_request on shortfall (request_id, id);
create index shortfall_by_time on shortfall (depot_id, at);

-- The part of its request's shortfall that each substitute was picked for.
create table pick_cause (
  depot_id text not null,
  pick_id bigint not null,
  place bigint not null,
  root text not null,
  via text not null,
  units bigint not null check (units > 0),
  primary key (depot_id, pick_id, place),
  foreign key (depot_id, pick_id) references pick (depot_id, id),
  foreign key (depot_id, root) references product,
  foreign key (depot_id, via) references product);

-- The loans that were out when a shelf ran empty.
create table emptying (
  id bigserial primary key,
  depot_id text not null,
  sku text not null,
  root text not null,
  via text not null,
  units bigint not null check (units > 0),
  at timestamptz not null,
  last_pick_id bigint not null,
  foreign key (depot_id, sku) references product,
  foreign key (depot_id, root) references product,
  foreign key (depot_id, via) references product);
create index emptying_by_time on emptying (depot_id, at);

-- This mustn't begin with the depot, or a new depot's list of shortages would be read through it.
create index emptying_by_sku on emptying (sku, depot_id, last_pick_id);
