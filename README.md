# Demand Behind the Substitutes

An HTTP service on Postgres that untangles the stock movements caused by substitutions. It records
what was requested, what was picked and whether the customer kept it. Each depot's buyers get an order
for what customers wanted in the first place, and a list of the shortages that emptied other shelves.
NOTES.md has the open questions and the finer rules.

## Running it
Build it with `stet build`, and give it a database on Postgres 14 or later. It creates its own tables,
and any number of copies can share them.

    export ADMIN_TOKEN=$(openssl rand -hex 16)
    DATABASE_URL=postgres://user@localhost/depots tmp/main &

It listens on 127.0.0.1:8080, unless you set HOST or PORT. Set HOSTS to the names that it answers to.

## An example
Plain yogurt is out. Its customers get the last of the Greek, so a Greek customer gets vanilla.

```sh
send() { curl -s -X "$1" "127.0.0.1:8080$2" ${3:+--json "$3"} \
  -H "Authorization: Bearer $TOKEN" -H "Idempotency-Key: $(openssl rand -hex 16)"; }

TOKEN=$ADMIN_TOKEN
send POST /depots '{"id": "north", "name": "North Street"}'
send POST /accounts '{"name": "Bea", "role": "member"}'
send PUT /depots/north/workers/2 '{"job": "buyer"}'
TOKEN=$(send POST /accounts/2/token | cut -d '"' -f 4)

for sku in plain greek vanilla; do
  send PUT /depots/north/products/$sku '{"name": "Yogurt", "case_size": 1, "return_minutes": 60}'
done
send POST /depots/north/products/greek/deliveries '{"units": 6}'
send POST /depots/north/products/vanilla/deliveries '{"units": 2}'

send POST /depots/north/requests '{"order_ref": "A1", "sku": "plain", "units": 6}'
send POST /depots/north/requests/1/picks '{"items": [{"sku": "greek", "units": 6}]}'
send POST /depots/north/requests '{"order_ref": "A2", "sku": "greek", "units": 2}'
send POST /depots/north/requests/2/picks '{"items": [{"sku": "vanilla", "units": 2}]}'
send PUT /depots/north/picks/2/answer '{"kept": 1}'
send POST /depots/north/picks/2/returns '{"units": 1, "unopened": true}'

send GET /depots/north/corrected-order
send GET /depots/north/shortages
```

The order is for 6 plain and 2 Greek, where ordinary reordering would buy 6 Greek and no plain. Both
empty shelves are traced to plain:

```json
{"items": [{"sku": "plain", "units_short": 6, "knock_on_units": 2, "emptied": [
  {"sku": "greek", "in_place_of": "plain", "units_taken": 6, "units_short": 2},
  {"sku": "vanilla", "in_place_of": "greek", "units_taken": 2, "units_short": 0}]}]}
```

`units_taken` is the substitutes that were missing from a shelf when it ran out, and `units_short` is
what that shelf's own customers then went without. `knock_on_units` adds those up for the whole chain.

## Routes
Send a token as `Authorization: Bearer …`. Staff, such as the holder of ADMIN_TOKEN, set things up:

| Route | Body |
|-|-|
| `POST /accounts` | `name`, and `role`: member or staff |
| `POST /accounts/:id/token` | None. Returns a token, and ends the last one |
| `POST /depots` | `id`, `name` |
| `PUT`, `DELETE /depots/:depot/workers/:account` | For PUT, `job`: picker or buyer |

The rest are under `/depots/:depot`, which gives its name, and are only for those who work there. A
buyer may do all that a picker may. The routes marked † need an `Idempotency-Key` header, and for a day
a repeat with the same key gets the first reply and moves nothing.

| Route | Who | What it does |
|-|-|-|
| `PUT /products/:sku` | Buyer | Sets `name`, `case_size` and `return_minutes`, the time limit for a refused unit |
| `GET /products`, `/products/:sku` | Picker | Shows products, with what's `available` |
| `POST /products/:sku/deliveries` † | Picker | Adds `units` |
| `POST /products/:sku/counts` † | Picker | Sets the stock to the `units` that were counted |
| `GET /products/:sku/movements` | Picker | Shows the stock's ledger, newest first |
| `POST /requests` | Picker | Records `order_ref`, `sku` and `units`. The same order and product again gets 409 |
| `GET /requests?order_ref=`, `/requests/:id` | Picker | Shows requests, newest first |
| `POST /requests/:id/picks` † | Picker | Records a round of `items`, each a `sku` and `units`. Send all that was found in the first round, or `[]` for nothing. A later round fills what's missing or was refused |
| `GET /requests/:id/picks` | Picker | Shows the picks, and what became of each |
| `PUT /picks/:id/answer` | Picker | Records how many units the customer `kept` |
| `POST /picks/:id/returns` † | Picker | Takes back refused `units`, `unopened` or not. The `verdict` is restocked, opened or late |
| `GET /corrected-order?days=7&cover_days=7` | Buyer | For each product, the `demand` of the last `days` and the `order` that covers `cover_days`, beside its `outflow` and the `uncorrected_order` for that |
| `GET /shortages?days=7` | Buyer | Lists the shortages that emptied other shelves, the worst first |

A list has `items`, and a `next` to pass as `?after=` if there's more. It also takes `limit`. A quantity
is at most 1,000,000, a round has up to 50 products, and a period or a time limit is at most 366 days.
An id that you choose has up to 64 letters, digits, hyphens and underscores. `GET /healthz` is public.

## What's proved, checked and tested
**Proved,** of the rules that the routes call. Loading their inputs and saving their results is only tested.
- A round takes from each shelf exactly what was picked of that product. It's accepted exactly when the
  shelves have that much and the customer is waiting for that many (picking.stet).
- A returned unit goes back on the shelf exactly when it's unopened and no later than its deadline. No
  more come back than were refused (outcome.stet). Working out the deadline is only tested.
- An order is the fewest whole cases that cover the demand it's given, and is nothing if there's no
  demand (reorder.stet). Adding up the demand is only tested.
- A shortfall's causes add up to the missing units. No other product is blamed for more than the shelf
  lent because of it, and lending a substitute keeps the root of the shortage (loans.stet). Which cause
  comes first, and linking these steps into chains, are only tested.

**Checked by the database at each commit** (database.stet):
- An order asks for a product once, and a request is never changed or deleted.
- Each pick is deducted in full from its own product. Each balance follows from the last one, and none
  is below zero.
- A customer never holds more than they asked for.
- Only refused units come back, and none is restocked after its deadline.

**Only tested:** the totals in both reports, against a model that follows each unit through busy random
days; that depots and jobs are kept apart, on every route; that pickers who race, and a round that's
sent again after a crash or a lost reply, move stock once; and the largest inputs, on the built program.
