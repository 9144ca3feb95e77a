#!/usr/bin/env python3
"""Runs two copies of the built server on one database, and has workers race through both."""
from concurrent.futures import ThreadPoolExecutor

from service import open_depot, running


def race_for_a_shelf():
    depot = open_depot("race")
    for sku in ["greek", "plain"]:
        depot("PUT", f"/products/{sku}", {"name": sku, "case_size": 1, "return_minutes": 60})
    depot("POST", "/products/greek/deliveries", {"units": 100})

    def substitute(n):
        line = {"order_ref": str(n), "sku": "plain", "units": 1}
        path = f"/requests/{depot('POST', '/requests', line, n % 2)['id']}/picks"
        reply = depot("POST", path, {"items": [{"sku": "greek", "units": 1}]}, n % 2, (201, 409))
        return reply.get("code", "picked")

    with ThreadPoolExecutor(16) as pickers:
        outcomes = list(pickers.map(substitute, range(150)))
    assert (outcomes.count("picked"), outcomes.count("not_enough_stock")) == (100, 50)

    greek, plain = depot("GET", "/corrected-order")["items"]
    assert (greek["available"], greek["order"], greek["uncorrected_order"]) == (0, 0, 100)
    assert (plain["demand"], plain["waiting"], plain["order"]) == (150, 50, 200)
    [shortage] = depot("GET", "/shortages")["items"]
    assert shortage["emptied"] == [
        {"sku": "greek", "in_place_of": "plain", "units_taken": 100, "units_short": 0}
    ]


def race_to_receive():
    depot = open_depot("receipts")
    depot("PUT", "/products/plain", {"name": "Plain", "case_size": 1, "return_minutes": 60})
    depot("POST", "/supplier-orders", {"ref": "S1", "items": [{"sku": "plain", "units": 10}]})

    def receive(n):
        receipt = {"items": [{"sku": "plain", "units": 1}]}
        reply = depot("POST", "/supplier-orders/S1/receipts", receipt, n % 2, (201, 409))
        return reply.get("code", "received")

    with ThreadPoolExecutor(20) as pickers:
        outcomes = list(pickers.map(receive, range(20)))
    assert (outcomes.count("received"), outcomes.count("more_than_outstanding")) == (10, 10)
    [plain] = depot("GET", "/corrected-order")["items"]
    assert (plain["available"], plain["on_order"]) == (10, 0)


def race_to_correct():
    """Each request for 2 is picked through one copy, while the other corrects it to 1."""
    depot = open_depot("corrections")
    depot("PUT", "/products/plain", {"name": "Plain", "case_size": 1, "return_minutes": 60})
    depot("POST", "/products/plain/deliveries", {"units": 100})

    picked = 0
    with ThreadPoolExecutor(2) as workers:
        for n in range(50):
            request = depot("POST", "/requests", {"order_ref": str(n), "sku": "plain", "units": 2})
            path, items = f"/requests/{request['id']}", [{"sku": "plain", "units": 2}]
            calls = [
                ("POST", f"{path}/picks", {"items": items}, 0, (201, 409)),
                ("PUT", f"{path}/units", {"units": 1}, 1, (200, 409)),
            ]
            codes = [reply.get("code") for reply in workers.map(lambda each: depot(*each), calls)]
            assert codes in ([None, "less_than_held"], ["more_than_wanted", None]), codes
            picked += codes[0] is None

    [plain] = depot("GET", "/corrected-order")["items"]
    assert (plain["available"], plain["demand"]) == (100 - 2 * picked, 50 + picked)


with running(copies=2):
    race_for_a_shelf()
    race_to_receive()
    race_to_correct()
