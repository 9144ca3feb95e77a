#!/usr/bin/env python3
"""Opens a depot beside three busy ones, after Postgres last analyzed the tables. Its statistics then
say that the new depot has no rows, so it will choose any plan that reads all of them."""
import os
import subprocess
import time

from service import open_depot, running

SKUS = [f"p{n}" for n in range(200)]


def sql(statements):
    command = ["psql", os.environ["DATABASE_URL"], "-qAtX", "-v", "ON_ERROR_STOP=1"]
    return subprocess.run(command, input=statements, stdout=subprocess.PIPE, text=True, check=True).stdout


def on_each_table(change):
    return f"""
        select format('alter table %I {change}', tablename) from pg_tables
        where schemaname = 'public' and tablename not like 'st\\_%' \\gexec
        """


def load(statements):
    """Adds rows as the server would have. Its calls, or the rules, would take many minutes."""
    off, on = on_each_table("disable trigger user"), on_each_table("enable trigger user")
    sql(f"{off} {statements}; {on}")


def open_busy_depot(name, requests):
    """Each request is for one unit, and was picked in full during the last few days."""
    depot = open_depot(name)
    load(f"""
        create temporary table line as
          select id as depot_id, id_base + n as id, n, 'p' || n % 200 as sku,
            now() - interval '1 second' * ({requests} - n) as at
          from depot, generate_series(1, {requests}) n where id = '{name}';
        insert into product (depot_id, sku, name, case_size, return_minutes)
          select '{name}', 'p' || n, 'Yogurt', 1, 60 from generate_series(0, 199) n;
        insert into movement (depot_id, sku, number, reason, change, balance, at)
          select depot_id, sku, 1, 'delivery', 1000, 1000, at from line where n <= 200;
        insert into request (id, depot_id, order_ref, sku, units, first_units, requested_at)
          select id, depot_id, n, sku, 1, 1, at from line;
        insert into round (depot_id, request_id, number, units_missing)
          select depot_id, id, 1, 0 from line;
        insert into pick (id, depot_id, request_id, round_number, sku, units, picked_at, return_by)
          select id, depot_id, id, 1, sku, 1, at, at + interval '1 hour' from line;
        insert into movement (depot_id, sku, number, reason, change, balance, pick_id, at)
          select depot_id, sku, 2 + (n - 1) / 200, 'pick', -1, 999 - (n - 1) / 200, id, at from line
        """)
    return depot


def order_comes_quickly(depot, demand):
    began = time.monotonic()
    lines = depot("GET", "/corrected-order")["items"]
    took = time.monotonic() - began
    print(f"an order for {demand} requests took {took:.2f} s")
    assert sum(line["demand"] for line in lines) == demand
    assert sum(line["outflow"] for line in lines) == demand
    assert sum(line["waiting"] for line in lines) == 0
    assert took < 2


with running():
    sql(on_each_table("set (autovacuum_enabled = false)"))
    for name in ["east", "north", "west"]:
        open_busy_depot(name, 103_000)
    sql("analyze")
    order_comes_quickly(open_busy_depot("newtown", 20_000), 20_000)
