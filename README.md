# Demand Behind the Substitutes

An HTTP service on Postgres that untangles the stock movements caused by substitutions. It records
what was requested, what was picked and whether the customer kept it. Each depot's buyers get an order
for what customers wanted in the first place, and a list of the shortages that emptied other shelves.
The order allows for lead times, waiting customers and what suppliers have yet to send.
NOTES.md has the open questions and the finer rules.

## Running it
Build it with `stet build`, and give it a database on Postgres 14 or later. It creates its own tables,
and any number of copies can share them.

    export ADMIN_TOKEN=$(openssl rand -hex 16)
    DATABASE_URL=postgres://user@localhost/depots tmp/main &

It listens on 127.0.0.1:8080, unless you set HOST or PORT. Set HOSTS to the names that it answers to.

To upgrade, stop the older release's copies before you start this one. They don't record all that it
needs, and won't start on its tables. The first two releases didn't record which shortage a substitute
was for, so the upgrade infers that from its request's shortfall. Shortages that an older release missed
aren't traced in hindsight, but its requests follow today's rules from their next round or lowering. Its
rounds didn't record their request's quantity, so the upgrade infers that from their picks. That can be
wrong only for a request that was both corrected and refused some of its own product.

## An example
Plain yogurt is out. Its customers get the last of the Greek, so a Greek customer gets vanilla.

```sh
send() { curl -s -X "$1" "127.0.0.1:8080$2" ${3:+--json "$3"} \
  -H "Authorization: Bearer $TOKEN" -H "Idempotency-Key: $(openssl rand -hex 16)"; }

TOKEN=$ADMIN_TOKEN
send POST /depots '{"id": "north", "name": "North Street"}'
send POST /accounts '{"name": "Bea", "role": "member"}'
send PUT /depots/north/workers/2 '{"job": "buyer"}'
TOKEN=$(send POST /accounts/2/token | cut -d '"' -f 4)

for sku in plain greek vanilla; do
  send PUT /depots/north/products/$sku '{"name": "Yogurt", "case_size": 1, "return_minutes": 60}'
done
send POST /depots/north/products/greek/deliveries '{"units": 6}'
send POST /depots/north/products/vanilla/deliveries '{"units": 2}'

send POST /depots/north/requests '{"order_ref": "A1", "sku": "plain", "units": 6}'
send POST /depots/north/requests/10000000001/picks '{"items": [{"sku": "greek", "units": 6}]}'
send POST /depots/north/requests '{"order_ref": "A2", "sku": "greek", "units": 2}'
send POST /depots/north/requests/10000000002/picks '{"items": [{"sku": "vanilla", "units": 2}]}'
send PUT /depots/north/picks/10000000002/answer '{"kept": 1}'
send POST /depots/north/picks/10000000002/returns '{"units": 1, "unopened": true}'

send GET /depots/north/corrected-order
send GET /depots/north/shortages
```

The order is for 6 plain and 2 Greek, where ordinary reordering would buy 6 Greek and no plain. Both
empty shelves are traced to plain:

```json
{"items": [{"sku": "plain", "units_short": 6, "knock_on_units": 2, "on_order": 0, "overdue": 0, "emptied": [
  {"sku": "greek", "in_place_of": "plain", "units_taken": 6, "units_short": 2},
  {"sku": "vanilla", "in_place_of": "greek", "units_taken": 2, "units_short": 0}]}]}
```

`units_taken` is the substitutes that were missing from a shelf when it ran out, and `units_short` is
what that shelf's own customers then went without. `knock_on_units` adds those up for the whole chain.

A shelf has run out when a pick takes its last unit, when a count finds none, or when a round finds
less of it than the customer has yet to get. The picker is believed whatever the books show, but only a
count corrects them.

## Correcting a request
`PUT /requests/:id/units` sets what the customer really asked for. From then on that's what counts in
`demand`, in `waiting` and in what a round may pick. It moves no stock, and can be corrected again.

A lower quantity also takes back what the request was short by, down to what its rounds would have left
missing at that quantity. Units that the customer holds a substitute for always stay. A higher quantity
changes no shortage until the request's next round. Then the added units are short in their own right,
even if the request was once short of others that the product itself has since filled.

For a line with the wrong product, correct it to 0 and request the right one. A request can't go below
what its customer holds, so if too much has been picked, first record the surplus as refused.

## Ordering from a supplier
The buyer places what was advised, which brings the advice to zero. Here 4 plain arrive, and the buyer
gives up on the other 2, so the order advises those again.

```sh
send POST /depots/north/supplier-orders \
  '{"ref": "S1", "items": [{"sku": "plain", "units": 6}, {"sku": "greek", "units": 2}]}'
send POST /depots/north/supplier-orders/S1/receipts '{"items": [{"sku": "plain", "units": 4}]}'
send POST /depots/north/supplier-orders/S1/close '{"sku": "plain"}'
```

A line's `order` is the fewest whole cases that bring `available` + `on_order` − `waiting` up to the
demand of `lead_days` + `cover_days`, at the period's rate. `uncorrected_order` does the same at the rate
of the outflow.
- `on_order` is all of the product's outstanding units, however old.
- `overdue` is those of them whose `due_at` has come. They stay on order until they're received or closed.
- `waiting` is the units of the period's requests that have had no round yet.

## Limits that can mislead a buyer
- **Ordered goods that are booked as an ordinary delivery count twice,** as `available` and as
  `on_order`, until their item is closed. The advice is too low meanwhile. So book them as a receipt, and
  only a surplus as a delivery.
- **A delivery makes good what substitutes took, even if it was coming anyway.** So a shelf that runs
  out after a routine delivery may not be blamed on the shortage that drew on it.
- **A mistyped count that finds more makes good what substitutes took,** and a recount doesn't undo that.
- **Each missing substitute is listed once,** even if its shelf is partly refilled and runs out again. So a
  period that begins after the shelf first ran out may not show it.
- **A shortage keeps its place in a shelf's order of blame,** even if its earliest units come back.
- **The days before a depot began count as days of no demand.** After one day, the default order covers
  a seventh of a week's demand. If your depot has less than a week's history, set `days` to the number
  of days that it has, as in `/corrected-order?days=2`.
- **A round is taken as all that the picker could find.** Sending it in parts overstates the shortage,
  and can list a shelf that never ran out. Orders aren't affected.
- **Lowering a request traces nothing else again.** Other requests keep their blame, substitutes that
  have been picked keep their shortage, and a shelf that was listed stays listed, even if only the slip
  made it seem empty. So it's still best to correct a request before it's picked. A correction that an
  earlier release recorded isn't redone. The corrected order is right either way.
- **A refused call isn't remembered under its idempotency key.** If it's sent again, it's judged afresh. So a
  round that got 409 `not_enough_stock` can go through after a delivery.

## Routes
Send a token as `Authorization: Bearer …`. Staff, such as the holder of ADMIN_TOKEN, set things up:

| Route | Body |
|-|-|
| `POST /accounts` | `name`, and `role`: member or staff |
| `POST /accounts/:id/token` | None. Returns a token, and ends the last one |
| `POST /depots` | `id`, `name` |
| `PUT`, `DELETE /depots/:depot/workers/:account` | For PUT, `job`: picker or buyer |

The rest are under `/depots/:depot`, which gives its name, and are only for those who work there. A
buyer may do all that a picker may. The routes marked † need an `Idempotency-Key` header, and for a day
a repeat of an accepted call with the same key gets the first reply and moves nothing.

| Route | Who | What it does |
|-|-|-|
| `PUT /products/:sku` | Buyer | Sets `name`, `case_size` and `return_minutes`, the time limit for a refused unit. `lead_days`, from 0 to 366, begins at 0 and stays as it was if it's left out |
| `GET /products`, `/products/:sku` | Picker | Shows products, with what's `available` |
| `POST /products/:sku/deliveries` † | Picker | Adds `units`. It never counts against a supplier order |
| `POST /products/:sku/counts` † | Picker | Sets the stock to the `units` that were counted |
| `GET /products/:sku/movements` | Picker | Shows the stock's ledger, newest first. A receipt's entry gives its `supplier_order` |
| `POST /requests` | Picker | Records `order_ref`, `sku` and `units`. The same order and product again gets 409 |
| `GET /requests?order_ref=`, `/requests/:id` | Picker | Shows requests, newest first, each with its latest `units` and the `first_units` that were recorded |
| `PUT /requests/:id/units` | Picker | Corrects `units`, which may be 0, and replies with the request. Fewer than the customer holds get 409 `less_than_held` |
| `POST /requests/:id/picks` † | Picker | Records a round of `items`, each a `sku` and `units`. Send all that was found in one round, or `[]` for nothing. A later round fills what's missing or was refused |
| `GET /requests/:id/picks` | Picker | Shows the picks, and what became of each |
| `PUT /picks/:id/answer` | Picker | Records how many units the customer `kept`. It can be raised until the request's next round, up to the units that haven't come back, so long as the customer then holds no more than they asked for. Otherwise it gets 409 `more_than_held` |
| `POST /picks/:id/returns` † | Picker | Takes back refused `units`, `unopened` or not. The `verdict` is restocked, opened or late |
| `POST /supplier-orders` | Buyer | Places an order of `items`, each a `sku` and `units`, under a `ref` of your choice. A used ref gets 409 `already_placed`, and a broken case 409 `not_whole_cases` |
| `GET /supplier-orders?open=true`, `/supplier-orders/:ref` | Picker | Shows orders, newest first, with `placed_at` and `is_open`. Each item has its `units`, how many are `received`, `closed` and `outstanding`, and its `due_at`. Leave out `open` to list them all |
| `POST /supplier-orders/:ref/receipts` † | Picker | Takes in `items`, each as a delivery. Too many get 409 `more_than_outstanding` |
| `POST /supplier-orders/:ref/close` | Buyer | Gives up for good on what's outstanding of one `sku`, or of every item if the body is `{}` |
| `GET /corrected-order?days=7&cover_days=7` | Buyer | For each product, the `demand` of the last `days` and the `order` that covers its lead time and `cover_days`, beside its `outflow` and the `uncorrected_order` for that |
| `GET /shortages?days=7` | Buyer | Lists the shortages that emptied other shelves, the worst first, each with its own product's `on_order` and `overdue` |

A list has `items`, and a `next` to pass as `?after=` if there's more. It also takes `limit`. A quantity
is at most 1,000,000, so larger advice has to be placed as several supplier orders. A round has up to 50
products, and a supplier order or a receipt up to 200. A period or a time limit is at most 366 days.
An id that you choose has up to 64 letters, digits, hyphens and underscores. `GET /healthz` is public.

## What's proved, checked and tested
**Proved.** Each rule below is proved for the figures that it's given, unless the call crashes. Finding
those figures, passing them to the rule and saving its answer are only tested. That includes what a
customer holds, a product's demand, and adding up both reports.

Stock and requests:
- A round takes from each shelf exactly what was picked of that product. It's accepted exactly when the
  shelves have that much and it's no more than the customer has yet to get (picking.stet).
- A correction is accepted exactly when the customer holds no more than the new quantity. It changes only
  that quantity, and its route never touches stock (corrections.stet). That the order and later rounds go
  by the new quantity is only tested.
- An answer can always be lowered. It can be raised exactly when the request has had no later round, those
  units haven't come back and the customer has yet to get that many (outcome.stet). Its route never touches
  stock (returns.stet).
- A returned unit goes back on the shelf exactly when it's unopened and no later than its deadline. No
  more come back than were refused (outcome.stet).

Orders:
- The formula for an order gives the fewest whole cases that, with the stock and what's on order, cover
  the waiting customers and the demand of the lead time and the days of cover. If nothing else changes,
  placing that order brings it to zero, and it stays zero as the goods arrive (reorder.stet).
- A corrected order is nothing if there's no demand, and always leaves enough for the waiting customers
  (orders.stet). That it gives the formula the right demand, days, lead time and case size is only tested.
- An item of a supplier order can be placed exactly when it's whole cases, and is due after its product's
  lead time. Each of its units is exactly one of outstanding, received and closed. Units are received
  exactly when that many are outstanding. Closing gives up on just the rest, and closing again changes
  nothing (supply.stet).

Shortages (chains.stet, loans.stet and shortfall.stet). A shelf is *owed* each unit that left it as a
substitute, until that unit is made good or a customer has gone without for lack of it.
- After a round, a request is short by the units of its product that the customer doesn't hold, on top of
  any shortfall that had ended before a raise, unless it was already short by more. Each newly missing unit
  is blamed on exactly one shortage. That never takes it above its quantity, so long as no more has ended
  than the customer holds of the product.
- A lowered request is short by the most that a round would have left missing at the new quantity, but never
  by more than before. Units that a held substitute fills stay. So it's short by no more than the new
  quantity, if those fit within it.
- Of the units that a lowering takes back, just those that were blamed on what the shelf was owed are owed
  again, unless it has gained stock since their round. They go ahead of the others, and aren't recorded as
  taken again.
- Whatever the books show, those units are blamed on the shortages that owe their shelf, once for each
  unit that's owed. The rest are the product's own shortage.
- A substitute is put down to the shortage behind the request's next missing unit that has no substitute,
  however long the chain is. The database checks that there always is such a unit.
- When a round leaves a shelf at zero, finds less of the requested product than the customer has yet to
  get, or adds to what they're short by, each unit that the shelf is owed is recorded as taken, unless it
  has been already. A round that does none of those records none.
- A restocked substitute makes good one owed unit that stood in for the same product and shortage, if
  there is one. If the shelf hasn't run out since its pick, that's never a unit already recorded as taken.
- A delivery makes good any owed units, one for one, beginning with those already recorded as taken.

These parts of the tracing are only tested:
- Which shortage a refused or restocked unit was picked for, and whether its shelf has run out since.
- The order in which shortages that share a shelf or a request are blamed, filled, made good and
  taken back.
- Which of a request's shortfall had ended before a raise.
- That a count of zero lists its shelf.

**Checked by the database at each commit** (database.stet), and not proved:
- An order asks for a product once, and a request is never deleted. Only its quantity can change.
- Each pick is deducted in full from its own product. Each balance follows from the last one, and none
  is below zero.
- A customer never holds more than they asked for.
- A new pick's deadline is its product's limit after the pick, and is never moved later.
- Only refused units come back, and a write-off is never undone. Nor is a refusal, once its request has had
  another round. No unit is restocked after its deadline, or unless it's recorded as unopened. The
  first release's restocks don't record that.
- A request is short by at least what each round left the customer without, on top of any shortfall that
  had ended, and a round that adds to it brings it to just that. A round is judged by its request's quantity
  then, or the least that it's been lowered to since. Of the first three releases' rounds, only the first
  counts. How much had ended isn't checked, except that it's none if every round was for the same quantity.
- Lowering a request leaves it short by no more than its rounds would have, or than the substitutes that
  the customer holds.
- A shortfall is for its request's own product, and can only shrink. What it's blamed on isn't checked.
- Each unit of a new substitute is put down to one shortage. Which one isn't checked.
- A supplier order's outstanding, received and closed units add up to what was ordered. Those received
  are exactly its deliveries in the ledger. An item is never reopened or deleted, and its units and its
  date never change.

**Only tested:**
- Every number in both reports, and their order, against a model that follows each unit through busy
  random weeks, with several periods, case sizes, return limits, lead times, supplier orders and corrections.
- That placing or closing a supplier order changes no stock, demand or blame, and that a refused order or
  receipt changes nothing.
- That random runs of refusals, replacements and restocks leave each shortage with just the substitutes
  that it caused, and that `units_taken` counts just the units that were away when their own shelf ran
  out, by a pick or a count.
- That random chains are traced to the shortage that began them, though the books are wrong or customers
  refuse what they asked for, and that the list never blames a shortage for more than it took.
- The edge of each report's period, a return's deadline and an item's due date, to the microsecond.
- That depots and jobs are kept apart on every route, and that one depot's replies are the same whether
  or not another has been picking. How long a reply takes isn't compared.
- That pickers who race, and a round or a receipt that's sent again after a crash or a lost reply, move
  stock once.
- That a quantity which is too high, and is lowered before its substitutes are picked, leaves no trace on
  a shelf that was really empty.
- That units which are added to a request that's been served are traced as a new request's would be.
- That an answer changes no blame. If raising it races with a replacement or a return, only those that fit
  go through.
- That a raise changes no blame, and that a correction counts once if it's sent again after a crash or
  a lost reply. If it races with a round that it rules out, just one of them goes through.
- The upgrade of earlier releases' rows.
- The largest inputs, on the built program.
- That a depot which has opened since Postgres last analyzed the tables gets its order at once, and costs
  about as much to serve as an established one.
