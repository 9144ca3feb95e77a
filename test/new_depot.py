#!/usr/bin/env python3
"""Opens a depot beside three busy ones, after Postgres last analyzed the tables. Its statistics then
say that the new depot has no rows, so it will choose any plan that reads all of them."""
import os
import subprocess
import time

from service import open_depot, running

CALLS = 3
ANALYZE = "set client_min_messages = error; analyze"


def sql(statements):
    command = ["psql", os.environ["DATABASE_URL"], "-qAtX", "-v", "ON_ERROR_STOP=1"]
    return subprocess.run(command, input=statements, stdout=subprocess.PIPE, text=True, check=True).stdout


def on_each_table(change):
    return f"""
        select format('alter table %I {change}', tablename) from pg_tables
        where schemaname = 'public' and tablename not like 'st\\_%' \\gexec
        """


def load(statements):
    """Adds rows as the server would have. Its calls, or the rules, would take many minutes."""
    off, on = on_each_table("disable trigger user"), on_each_table("enable trigger user")
    sql(f"{off} {statements}; {on}")


def open_busy_depot(name, requests, shift=0):
    """Each request is for one unit, and was picked in full during the last few days. If `shift` is 1,
    it got the next product along, and its own is on order."""
    depot = open_depot(name)
    load(f"""
        create temporary table line as
          select id as depot_id, id_base + n as id, n, 'p' || n % 200 as sku,
            'p' || (n + {shift}) % 200 as picked,
            now() - interval '1 second' * ({requests} - n) as at
          from depot, generate_series(1, {requests}) n where id = '{name}';
        insert into product (depot_id, sku, name, case_size, return_minutes)
          select '{name}', 'p' || n, 'Yogurt', 1, 60 from generate_series(0, 199) n;
        insert into movement (depot_id, sku, number, reason, change, balance, at)
          select depot_id, picked, 1, 'delivery', 1000, 1000, at from line where n <= 200;
        insert into request (id, depot_id, order_ref, sku, units, first_units, requested_at)
          select id, depot_id, n, sku, 1, 1, at from line;
        insert into round (depot_id, request_id, number, units_missing, units_asked, units_served)
          select depot_id, id, 1, {shift}, 1, 1 - {shift} from line;
        insert into pick (id, depot_id, request_id, round_number, sku, units, picked_at, return_by)
          select id, depot_id, id, 1, picked, 1, at, at + interval '1 hour' from line;
        insert into movement (depot_id, sku, number, reason, change, balance, pick_id, at)
          select depot_id, picked, 2 + (n - 1) / 200, 'pick', -1, 999 - (n - 1) / 200, id, at from line;

        delete from line where picked = sku;
        insert into shortfall (depot_id, request_id, round_number, sku, root, via, units, at, last_movement)
          select depot_id, id, 1, sku, sku, sku, 1, at, 1 from line;
        insert into pick_cause (depot_id, pick_id, place, root, via, units)
          select depot_id, id, 0, sku, sku, 1 from line;
        insert into emptying (depot_id, sku, root, via, units, at, last_pick_id)
          select depot_id, picked, sku, sku, 1, at, id from line;
        insert into supplier_order (depot_id, ref, number, placed_at)
          select depot_id, n, n, at from line where n <= 200;
        insert into supplier_item (depot_id, ref, sku, units, received, closed, outstanding, due_at)
          select depot_id, 1 + (n - 1) / 200, sku, 1, 0, 0, 1, at from line
        """)
    return depot


def order_comes_quickly(depot, demand):
    began = time.monotonic()
    lines = depot("GET", "/corrected-order")["items"]
    took = time.monotonic() - began
    print(f"an order for {demand} requests took {took:.2f} s")
    assert sum(line["demand"] for line in lines) == demand
    assert sum(line["outflow"] for line in lines) == demand
    assert sum(line["waiting"] for line in lines) == 0
    assert took < 2


def pages_read():
    """How many pages of tables and indexes have been read, by connections that have ended."""
    others = "select count(*) from pg_stat_activity where datname = current_database() and usename = user"
    while int(sql(others)) > 1:
        time.sleep(0.02)
    return int(sql("""
        select sum(heap_blks_hit + heap_blks_read + idx_blks_hit + idx_blks_read)
        from pg_statio_user_tables
        """))


def work_of_each_route(depot):
    """Takes some requests through every route that reads a depot's history. Returns the pages that
    Postgres read for each call, which unlike its time doesn't depend on the machine."""
    work = {}

    def send(method, route, values=({},) * CALLS, body=lambda each: None):
        before = pages_read()
        with running():
            replies = [depot(method, route.format(**each), body(each)) for each in values]
        work[f"{method} {route}"] = (pages_read() - before) // CALLS
        return replies

    lines = [{"order_ref": f"A{n}", "sku": "p1", "units": 3} for n in range(CALLS)]
    requests = send("POST", "/requests", lines, lambda line: line)
    items = {"items": [{"sku": "p2", "units": 1}]}
    send("POST", "/requests/{id}/picks", requests, lambda _: items)
    rounds = send("POST", "/requests/{id}/picks?again", requests, lambda _: items)
    picks = [each["picks"][0] for each in rounds]
    send("PUT", "/picks/{id}/answer", picks, lambda _: {"kept": 0})
    send("POST", "/picks/{id}/returns", picks, lambda _: {"units": 1, "unopened": True})
    send("PUT", "/requests/{id}/units", requests, lambda _: {"units": 2})
    send("POST", "/products/p2/counts", body=lambda _: {"units": 0})
    send("POST", "/products/p2/deliveries", body=lambda _: {"units": 1})
    orders = [{"ref": f"S{n}", **items} for n in range(CALLS)]
    send("POST", "/supplier-orders", orders, lambda order: order)
    send("POST", "/supplier-orders/{ref}/receipts", orders, lambda _: items)
    send("POST", "/supplier-orders/{ref}/close", orders, lambda _: {})
    send("GET", "/supplier-orders?open=true&limit=10")
    send("GET", "/requests/{id}", requests)
    send("GET", "/requests/{id}/picks", requests)
    send("GET", "/requests?order_ref={order_ref}", lines)
    for route in ["/requests", "/products", "/products/p2/movements", "/shortages", "/corrected-order"]:
        send("GET", route)
    return work


with running():
    sql(on_each_table("set (autovacuum_enabled = false)"))
    for name in ["east", "north", "west"]:
        open_busy_depot(name, 103_000)
    sql(ANALYZE)
    order_comes_quickly(open_busy_depot("newtown", 20_000), 20_000)

    established = open_busy_depot("south", 4_000, shift=1)
    sql(ANALYZE)
    new = open_busy_depot("uptown", 4_000, shift=1)

# With the same history, a new depot costs about what one that Postgres knows of does.
usual, work = work_of_each_route(established), work_of_each_route(new)
for route in work:
    print(f"{route}: {work[route]} pages, against {usual[route]}")
costly = [route for route in work if work[route] > 2 * usual[route] + 50]
assert not costly, costly
