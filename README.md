# Demand Behind the Substitutes

When a grocery depot runs out of one yogurt, its pickers offer another, and ordinary reordering then buys
more of the wrong one. This HTTP service records what each customer requested, what was picked and whether
they kept it. It gives each depot's buyers an order for what customers wanted in the first place, and a
list of the shortages that emptied other shelves. It keeps its data in Postgres.

## An example
You need Stet, Postgres 14 or later, curl and openssl. The example needs an empty database, because it
expects the first ids that the service gives out. With DATABASE_URL unset, these lines start the service
on a new one, and `kill $!` stops it.

```sh
stet build
export ADMIN_TOKEN=$(openssl rand -hex 16)
DATA=$(mktemp -d) kit/bin/with-database tmp/main > service.log 2>&1 &
curl -s --retry 30 --retry-delay 1 --retry-connrefused 127.0.0.1:8080/healthz
```

Now open a depot where plain yogurt is out. A plain customer gets the last of the Greek, so a Greek
customer gets vanilla.

```sh
send() { curl -s -X "$1" "127.0.0.1:8080$2" ${3:+--json "$3"} \
  -H "Authorization: Bearer $TOKEN" -H "Idempotency-Key: $(openssl rand -hex 16)"; echo; }

TOKEN=$ADMIN_TOKEN
send POST /depots '{"id": "north", "name": "North Street"}'
send POST /accounts '{"name": "Bea", "role": "member"}'
send PUT /depots/north/workers/2 '{"job": "buyer"}'
TOKEN=$(send POST /accounts/2/token | cut -d '"' -f 4)

for sku in plain greek vanilla; do
  send PUT /depots/north/products/$sku '{"name": "Yogurt", "case_size": 1, "return_minutes": 60}'
done
send POST /depots/north/products/greek/deliveries '{"units": 6}'
send POST /depots/north/products/vanilla/deliveries '{"units": 2}'

send POST /depots/north/requests '{"order_ref": "A1", "sku": "plain", "units": 6}'
send POST /depots/north/requests/10000000001/picks '{"items": [{"sku": "greek", "units": 6}]}'
send POST /depots/north/requests '{"order_ref": "A2", "sku": "greek", "units": 2}'
send POST /depots/north/requests/10000000002/picks '{"items": [{"sku": "vanilla", "units": 2}]}'
send PUT /depots/north/picks/10000000002/answer '{"kept": 1}'
send POST /depots/north/picks/10000000002/returns '{"units": 1, "unopened": true}'

send GET /depots/north/corrected-order
send GET /depots/north/shortages
```

The order is for 6 plain and 2 Greek, where ordinary reordering would buy 6 Greek and no plain. Both
empty shelves are traced to plain:

```json
{"items": [{"sku": "plain", "units_short": 6, "knock_on_units": 2, "on_order": 0, "overdue": 0, "emptied": [
  {"sku": "greek", "in_place_of": "plain", "units_taken": 6, "units_short": 2},
  {"sku": "vanilla", "in_place_of": "greek", "units_taken": 2, "units_short": 0}]}]}
```

Each entry of `emptied` is a link in the chain. Its `units_taken` is the substitutes that were missing from
the shelf when it ran out, and its `units_short` is what that shelf's own customers then went without.
`knock_on_units` adds up the links' `units_short`.

## How the reports are worked out
A *request* is one line of a customer's order. A *round* is all that a picker found for it in one go, and
each product in a round is a *pick*. The customer *holds* each picked unit, substitute or not, unless their
*answer* refuses it. A request is *short* by the units of its own product that its rounds left the customer
without. Those are its *shortfall*.

A shelf is *owed* each unit that left it as a substitute. A delivery, or a count that finds more, *makes
good* one such unit for each that it adds, and so does a substitute that's restocked. If the shelf runs out
while it's still owed some, it's listed under the shortages that took them. They're also blamed for what
its own customers then go without, once for each unit.

A shelf has *run out* when a pick takes its last unit or a count finds none. It also has when a round for
that product finds less of it than the customer has yet to get, or adds to their shortfall. The picker is
believed whatever the books show, but only a count corrects them.

In the corrected order, a line's `order` is the fewest whole cases that bring `available` + `on_order` −
`waiting` up to the demand of `lead_days` + `cover_days`, at the period's rate. `uncorrected_order` does the
same at the rate of the `outflow`, which is what left the shelf and wasn't restocked.
- `on_order` is all of the product's outstanding units, however old.
- `overdue` is those of them whose `due_at` has come. They stay on order until they're received or closed.
- `waiting` is the units of the period's requests that have had no round yet, not even an empty one.

## Ordering from a supplier
The buyer places what was advised, which brings the advice to zero. Here 4 plain arrive, and the buyer
gives up on the other 2, so the order advises those again.

```sh
send POST /depots/north/supplier-orders \
  '{"ref": "S1", "items": [{"sku": "plain", "units": 6}, {"sku": "greek", "units": 2}]}'
send POST /depots/north/supplier-orders/S1/receipts '{"items": [{"sku": "plain", "units": 4}]}'
send POST /depots/north/supplier-orders/S1/close '{"sku": "plain"}'
```

## Correcting a request
`PUT /requests/:id/units` sets what the customer really asked for. From then on that's what counts in
`demand`, in `waiting` and in what a round may pick. It moves no stock, and can be corrected again.

A lower quantity also takes back what the request was short by, down to what its rounds would have left
missing at that quantity. Units that the customer holds a substitute for always stay. A higher quantity
changes no shortage until the request's next round. Then the added units are short in their own right,
even if the request was once short of others that the product itself has since filled.

For a line with the wrong product, correct it to 0 and request the right one. A request can't go below
what its customer holds, so if too much has been picked, first record the surplus as refused.

## Limits that can mislead a buyer
- **Ordered goods that are booked as an ordinary delivery count twice,** as `available` and as
  `on_order`, until their item is closed. The advice is too low meanwhile. So book them as a receipt, and
  only a surplus as a delivery.
- **A delivery makes good what substitutes took, even if it was coming anyway.** So a shelf that runs
  out after a routine delivery may not be blamed on the shortage that drew on it.
- **A mistyped count that finds more makes good what substitutes took,** and a recount doesn't undo that.
- **Each missing substitute is listed once,** even if its shelf is partly refilled and runs out again. So a
  period that begins after the shelf first ran out may not show it.
- **A shortage keeps its place in a shelf's order of blame,** even if its earliest units come back.
- **The days before a depot began count as days of no demand.** After one day, the default order covers
  a seventh of a week's demand. If your depot has less than a week's history, set `days` to the number
  of days that it has, as in `/corrected-order?days=2`.
- **A round is taken as all that the picker could find.** Sending it in parts overstates the shortage,
  and can list a shelf that never ran out. Orders aren't affected.
- **Lowering a request traces nothing else again.** Other requests keep their blame, substitutes that
  have been picked keep their shortage, and a shelf that was listed stays listed, even if only the slip
  made it seem empty. So it's still best to correct a request before it's picked. A correction that an
  earlier release recorded isn't redone. The corrected order is right either way.
- **A refused call isn't remembered under its idempotency key.** If it's sent again, it's judged afresh. So a
  round that got 409 `not_enough_stock` can go through after a delivery.

## Routes
Send a token as `Authorization: Bearer …`. Staff, such as the holder of ADMIN_TOKEN, set things up:

| Route | Body |
|-|-|
| `POST /accounts` | `name`, and `role`: member or staff |
| `POST /accounts/:id/token` | None. Returns a token, and ends the last one |
| `POST /depots` | `id`, `name` |
| `PUT`, `DELETE /depots/:depot/workers/:account` | For PUT, `job`: picker or buyer |

The rest are under `/depots/:depot`, which gives its name, and are only for those who work there. A
buyer may do all that a picker may. The routes marked † need an `Idempotency-Key` header, and for a day
a repeat of an accepted call with the same key gets the first reply and moves nothing.

| Route | Who | What it does |
|-|-|-|
| `PUT /products/:sku` | Buyer | Sets `name`, `case_size` and `return_minutes`, the time limit for a refused unit. `lead_days`, from 0 to 366, begins at 0 and stays as it was if it's left out |
| `GET /products`, `/products/:sku` | Picker | Shows products, with what's `available` |
| `POST /products/:sku/deliveries` † | Picker | Adds `units`. It never counts against a supplier order |
| `POST /products/:sku/counts` † | Picker | Sets the stock to the `units` that were counted |
| `GET /products/:sku/movements` | Picker | Shows the stock's ledger, newest first. A receipt's entry gives its `supplier_order` |
| `POST /requests` | Picker | Records `order_ref`, `sku` and `units`. The same order and product again gets 409 |
| `GET /requests?order_ref=`, `/requests/:id` | Picker | Shows requests, newest first, each with its latest `units` and the `first_units` that were recorded |
| `PUT /requests/:id/units` | Picker | Corrects `units`, which may be 0, and replies with the request. Fewer than the customer holds get 409 `less_than_held` |
| `POST /requests/:id/picks` † | Picker | Records a round of `items`, each a `sku` and `units`. Send all that was found in one round, or `[]` for nothing. A later round fills what's missing or was refused. More than the books show gets 409 `not_enough_stock`, so count the shelf first |
| `GET /requests/:id/picks` | Picker | Shows the picks, and what became of each |
| `PUT /picks/:id/answer` | Picker | Records how many units the customer `kept`. It can be raised until the request's next round, up to the units that haven't come back, so long as the customer then holds no more than they asked for. Otherwise it gets 409 `more_than_held` |
| `POST /picks/:id/returns` † | Picker | Takes back refused `units`, `unopened` or not. The `verdict` is restocked, opened or late |
| `POST /supplier-orders` | Buyer | Places an order of `items`, each a `sku` and `units`, under a `ref` of your choice. A ref that has ever been used gets 409 `already_placed`, and a broken case 409 `not_whole_cases` |
| `GET /supplier-orders?open=true`, `/supplier-orders/:ref` | Picker | Shows orders, newest first, with `placed_at` and `is_open`. Each item has its `units`, how many are `received`, `closed` and `outstanding`, and its `due_at`. Leave out `open` to list them all |
| `POST /supplier-orders/:ref/receipts` † | Picker | Takes in `items`, each as a delivery. Too many get 409 `more_than_outstanding` |
| `POST /supplier-orders/:ref/close` | Buyer | Gives up for good on what's outstanding of one `sku`, or of every item if the body is `{}` |
| `GET /corrected-order?days=7&cover_days=7` | Buyer | For each product, the `demand` of the last `days` and the `order` that covers its lead time and `cover_days`, beside its `outflow` and the `uncorrected_order` for that |
| `GET /shortages?days=7` | Buyer | Lists the shortages that emptied other shelves, the worst first, each with its own product's `on_order` and `overdue` |

A list has `items`, and a `next` to pass as `?after=` if there's more. It also takes `limit`. A quantity
is at most 1,000,000, so larger advice has to be placed as several supplier orders. A round has up to 50
products, and a supplier order or a receipt up to 200. A period or a time limit is at most 366 days.
An id that you choose has up to 64 letters, digits, hyphens and underscores. `GET /healthz` is public.

## Running it for a depot
Start tmp/main with ADMIN_TOKEN set to a secret of at least 16 bytes, and DATABASE_URL set to an address
such as `postgres://user@localhost/depots`. It creates its own tables, and any number of copies can share
them. It listens on 127.0.0.1:8080, unless you set HOST or PORT. Set HOSTS to the names that it answers to.

It also upgrades the database of any earlier release, and src/migrations.stet lists those. Stop the older
copies first, since they don't record all that this one needs. What they recorded stays as it is, so a
shortage that they missed isn't traced in hindsight. Their requests follow today's rules from their next
round or lowering. The upgrade infers what they didn't record: a pick's round, a substitute's shortage and a
round's quantity. The quantity can be wrong only for a request that was both corrected and refused some of
its own product.

## What's proved and what's tested
Run `stet prove` for the proofs, and `stet test --scripts` for the tests. NOTES.md lists the rules that must
always hold.

**These rules are proved,** for the figures that each is given, unless the call crashes.
`stet prove --list-claims` prints them exactly.
- A round takes from each shelf exactly what was picked of that product. It's accepted exactly when the
  shelves have that much and it's no more than the customer has yet to get.
- A correction is accepted exactly when the customer holds no more than the new quantity. An answer never
  leaves them holding more than they asked for. Neither route moves stock.
- A returned unit goes back on the shelf exactly when it's unopened and in time. No more come back than
  were refused.
- The formula for an order gives the fewest whole cases that are enough. If nothing else changes, placing
  that order brings it to zero, and it stays zero as the goods arrive. A corrected order is nothing if
  there's no demand.
- Each unit of a supplier order is exactly one of outstanding, received and closed.
- Each unit that a round adds to a shortfall is blamed on exactly one shortage. Other shortages are blamed
  once for each unit that they owe the shelf, and the rest is the product's own. A substitute is put down
  to the shortage behind the unit that it fills, however long the chain is.
- When a round shows that a shelf has run out, each unit that the shelf is owed is counted as taken, unless
  it has been already. A delivery makes good owed units one for one, and a restocked substitute only those
  of its own shortage.
- Lowering a request leaves it short by no more than the new quantity, so long as its substitutes fit
  within that.

**The database checks these at each commit** (src/database.stet and src/tables.sql).
- Stock follows from a ledger that can't be changed, and is never below zero. Each pick comes off its own
  product, and each unit that's received from a supplier reaches the shelf once.
- A request is never deleted, only its quantity can change, and its customer never holds more than that.
- Only refused units come back, and none is restocked late or opened.
- A request's shortfall agrees with its recorded rounds, and each unit of a new substitute is put down to
  one shortage. Which shortage isn't checked.

**The rest is only tested.** That includes:
- Finding the figures for each proved rule and saving its answer, and adding up both reports. Every number
  in them is compared with a model that follows each unit through busy random weeks.
- The order in which shortages that share a shelf or a request are blamed and made good, which shortage a
  refused unit was for, and that a count of zero lists its shelf.
- Which of a raised request's shortfall the product itself had filled before the raise.
- That depots and jobs are kept apart on every route. How long a reply takes isn't compared.
- That workers who race, and a call that's sent again after a crash or a lost reply, move stock once.
- Upgrades, the largest inputs, and that a new depot costs about as much to serve as an established one.
