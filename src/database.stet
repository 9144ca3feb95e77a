// The rules that the database enforces today, beside the constraints of the tables in tables.sql.
// migrations.stet has the steps that lead here.
//
// Each rule is also one of those steps, so it mustn't be edited. To change one, move it to the
// dropped rules there, and add steps that drop it and add another.
import server/db
import server/db_rules
import server/idempotency_sql

part migrations

pub type Migrations {}

// At startup the server runs any of these that it hasn't run before.
pub Migrations is db.Schema { steps = steps_of_releases(releases.size) }

// ## Movements

// A product's stock is the balance of its last movement, so it always agrees with its history.
const movement_follows_the_last = db_rules.on_insert(
  "movement_follows_the_last",
  "movement",
  """
    new.balance - new.change = case when new.number = 1 then 0 else (
      select earlier.balance from movement earlier
      where earlier.depot_id = new.depot_id and earlier.sku = new.sku
        and earlier.number = new.number - 1) end
    """,
)

const movement_is_final = db_rules.on_update("movement_is_final", "movement", "false")
const movement_is_kept = db_rules.on_delete("movement_is_kept", "movement", "false")

// restocked_in_time leaves out a late movement that its pick doesn't count.
const no_late_restock = db_rules.on_insert(
  "no_late_restock",
  "movement",
  """
    new.reason <> 'restock'
      or exists (select 1 from pick where pick.id = new.pick_id and new.at <= pick.return_by)
    """,
)

// ## Requests

// Only a request's quantity can be corrected, so its demand stays with its product and period.
const request_is_fixed_but_for_units = db_rules.on_update(
  "request_is_fixed_but_for_units",
  "request",
  """
    (new.id, new.depot_id, new.order_ref, new.sku, new.first_units, new.requested_at)
      = (old.id, old.depot_id, old.order_ref, old.sku, old.first_units, old.requested_at)
    """,
)

const request_is_kept = db_rules.on_delete("request_is_kept", "request", "false")

// Units that were refused may be replaced.
const customer_holds_no_extra = db_rules.always(
  "customer_holds_no_extra",
  "request",
  """
    units >= (select coalesce(sum(coalesce(kept, units)), 0) from pick where request_id = request.id)
    """,
)

// ## Picks

const pick_leaves_its_own_shelf = db_rules.always(
  "pick_leaves_its_own_shelf",
  "pick",
  """
    -units = (select sum(change) from movement where pick_id = pick.id and reason = 'pick')
    """,
)

const restocked_in_time = db_rules.always(
  "restocked_in_time",
  "pick",
  """
    restocked = (
      select coalesce(sum(change), 0) from movement
      where pick_id = pick.id and reason = 'restock' and at <= pick.return_by)
    """,
)

// The rules for restocks trust a pick's deadline and its totals, so none of those may be loosened.
const deadline_is_the_products = db_rules.on_insert(
  "deadline_is_the_products",
  "pick",
  """
    new.return_by = new.picked_at + interval '1 minute' * (
      select return_minutes from product
      where product.depot_id = new.depot_id and product.sku = new.sku)
    """,
)

const deadline_is_never_extended =
  db_rules.on_update("deadline_is_never_extended", "pick", "new.return_by <= old.return_by")

const write_off_is_final =
  db_rules.on_update("write_off_is_final", "pick", "new.written_off >= old.written_off")

// Other rules keep the answer within what's asked for, and what hasn't come back.
const refusal_is_final_after_a_round = db_rules.on_update(
  "refusal_is_final_after_a_round",
  "pick",
  """
    coalesce(new.kept, new.units) <= coalesce(old.kept, old.units)
      or (new.kept is not null and not exists (
        select 1 from round
        where depot_id = old.depot_id and request_id = old.request_id and number > old.round_number))
    """,
)

// Each unit of a new substitute is put down to one shortage. An earlier release's may have none.
const substitute_is_for_a_shortage = db_rules.on_insert(
  "substitute_is_for_a_shortage",
  "pick",
  """
    new.sku = (select sku from request where request.id = new.request_id)
      or new.units = (
        select coalesce(sum(units), 0) from pick_cause
        where depot_id = new.depot_id and pick_id = new.id)
    """,
)

// ## Rounds

const round_says_what_is_missing = db_rules.on_insert(
  "round_says_what_is_missing",
  "round",
  """
    new.units_missing = (
      select units - (
        select coalesce(sum(coalesce(kept, units)), 0) from pick
        where request_id = request.id and sku = request.sku)
      from request where request.id = new.request_id)
    """,
)

// Shortfall that ended before a raise comes off what a round served, so it covers no added unit.
// How much had ended isn't checked, except that it's none if every round was for the same quantity.
const round_says_what_was_asked = db_rules.on_insert(
  "round_says_what_was_asked",
  "round",
  """
    new.units_asked = (select units from request where request.id = new.request_id)
      and new.units_served <= new.units_asked - new.units_missing
      and (new.units_served = new.units_asked - new.units_missing or exists (
        select 1 from round
        where depot_id = new.depot_id and request_id = new.request_id and units_asked <> new.units_asked))
    """,
)

const round_is_only_lowered = db_rules.on_update(
  "round_is_only_lowered",
  "round",
  """
    (new.depot_id, new.request_id, new.number, new.units_served)
        = (old.depot_id, old.request_id, old.number, old.units_served)
      and new.units_missing is not distinct from old.units_missing
      and new.units_asked < old.units_asked
      and new.units_asked = (select units from request where request.id = new.request_id)
    """,
)

const round_is_kept = db_rules.on_delete("round_is_kept", "round", "false")

// ## Shortfalls

const shortfall_is_of_its_product = db_rules.on_insert(
  "shortfall_is_of_its_product",
  "shortfall",
  "new.sku = (select sku from request where request.id = new.request_id)",
)

const shortfall_only_shrinks = db_rules.on_update(
  "shortfall_only_shrinks",
  "shortfall",
  """
    (new.id, new.depot_id, new.request_id, new.round_number, new.sku, new.root, new.via, new.at,
        new.last_movement)
      = (old.id, old.depot_id, old.request_id, old.round_number, old.sku, old.root, old.via, old.at,
        old.last_movement)
      and new.units < old.units
    """,
)

// A request is short by the most that any round left it short. It can only be short by more if it
// has been lowered, and substitutes filled those units.
const shortfall_covers_each_round = db_rules.always(
  "shortfall_covers_each_round",
  "request",
  """
    (select coalesce(sum(units), 0) from shortfall where request_id = request.id) >= (
      select coalesce(max(units_asked - units_served), 0) from round
      where depot_id = request.depot_id and request_id = request.id)
    """,
)

const shortfall_is_what_a_round_missed = db_rules.on_insert(
  "shortfall_is_what_a_round_missed",
  "shortfall",
  """
    (select sum(units) from shortfall where request_id = new.request_id) = (
      select units_asked - units_served from round
      where depot_id = new.depot_id and request_id = new.request_id and number = new.round_number)
    """,
)

const lowering_takes_back_shortfall = db_rules.on_update(
  "lowering_takes_back_shortfall",
  "request",
  """
    new.units >= old.units or (
      not exists (
        select 1 from round
        where depot_id = new.depot_id and request_id = new.id and units_asked > new.units)
      and (select coalesce(sum(units), 0) from shortfall where request_id = new.id) <= greatest(
        (select max(units_asked - units_served) from round
          where depot_id = new.depot_id and request_id = new.id),
        (select coalesce(sum(coalesce(kept, units)), 0) from pick
          where request_id = new.id and sku <> new.sku)))
    """,
)

// ## Supplier orders

const supplier_item_is_fixed = db_rules.on_update(
  "supplier_item_is_fixed",
  "supplier_item",
  "(new.ref, new.sku, new.units, new.due_at) = (old.ref, old.sku, old.units, old.due_at)",
)

const supplier_item_is_kept = db_rules.on_delete("supplier_item_is_kept", "supplier_item", "false")

// The ledger is final, so a unit that has been received can't be outstanding again.
const received_units_reach_the_shelf_once = db_rules.always(
  "received_units_reach_the_shelf_once",
  "supplier_item",
  """
    received = (
      select coalesce(sum(change), 0) from movement
      where depot_id = supplier_item.depot_id and supplier_order = supplier_item.ref
        and sku = supplier_item.sku)
    """,
)

const closing_is_final =
  db_rules.on_update("closing_is_final", "supplier_item", "new.closed >= old.closed")
