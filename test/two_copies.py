#!/usr/bin/env python3
"""Runs two copies of the built server on one database. Pickers race through both, and then each
route gets the largest input that it allows."""
from concurrent.futures import ThreadPoolExecutor

from service import open_depot, running

MOST = 1_000_000


def race_for_a_shelf():
    depot = open_depot("race")
    for sku in ["greek", "plain"]:
        depot("PUT", f"/products/{sku}", {"name": sku, "case_size": 1, "return_minutes": 60})
    depot("POST", "/products/greek/deliveries", {"units": 100})

    def substitute(n):
        line = {"order_ref": str(n), "sku": "plain", "units": 1}
        path = f"/requests/{depot('POST', '/requests', line, n % 2)['id']}/picks"
        reply = depot("POST", path, {"items": [{"sku": "greek", "units": 1}]}, n % 2, (201, 409))
        return reply.get("code", "picked")

    with ThreadPoolExecutor(16) as pickers:
        outcomes = list(pickers.map(substitute, range(150)))
    assert (outcomes.count("picked"), outcomes.count("not_enough_stock")) == (100, 50)

    greek, plain = depot("GET", "/corrected-order")["items"]
    assert (greek["available"], greek["order"], greek["uncorrected_order"]) == (0, 0, 100)
    assert (plain["demand"], plain["waiting"], plain["order"]) == (150, 50, 200)
    [shortage] = depot("GET", "/shortages")["items"]
    assert shortage["emptied"] == [
        {"sku": "greek", "in_place_of": "plain", "units_taken": 100, "units_short": 0}
    ]


def race_to_receive():
    depot = open_depot("receipts")
    depot("PUT", "/products/plain", {"name": "Plain", "case_size": 1, "return_minutes": 60})
    depot("POST", "/supplier-orders", {"ref": "S1", "items": [{"sku": "plain", "units": 10}]})

    def receive(n):
        receipt = {"items": [{"sku": "plain", "units": 1}]}
        reply = depot("POST", "/supplier-orders/S1/receipts", receipt, n % 2, (201, 409))
        return reply.get("code", "received")

    with ThreadPoolExecutor(20) as pickers:
        outcomes = list(pickers.map(receive, range(20)))
    assert (outcomes.count("received"), outcomes.count("more_than_outstanding")) == (10, 10)
    [plain] = depot("GET", "/corrected-order")["items"]
    assert (plain["available"], plain["on_order"]) == (10, 0)


def race_to_correct():
    """Each request for 2 is picked through one copy, while the other corrects it to 1."""
    depot = open_depot("corrections")
    depot("PUT", "/products/plain", {"name": "Plain", "case_size": 1, "return_minutes": 60})
    depot("POST", "/products/plain/deliveries", {"units": 100})

    picked = 0
    with ThreadPoolExecutor(2) as workers:
        for n in range(50):
            request = depot("POST", "/requests", {"order_ref": str(n), "sku": "plain", "units": 2})
            path, items = f"/requests/{request['id']}", [{"sku": "plain", "units": 2}]
            calls = [
                ("POST", f"{path}/picks", {"items": items}, 0, (201, 409)),
                ("PUT", f"{path}/units", {"units": 1}, 1, (200, 409)),
            ]
            codes = [reply.get("code") for reply in workers.map(lambda each: depot(*each), calls)]
            assert codes in ([None, "less_than_held"], ["more_than_wanted", None]), codes
            picked += codes[0] is None

    [plain] = depot("GET", "/corrected-order")["items"]
    assert (plain["available"], plain["demand"]) == (100 - 2 * picked, 50 + picked)


def send_the_largest_inputs():
    depot = open_depot("d" * 64)
    wanted, *others = [str(n).zfill(64) for n in range(201)]
    for sku in [wanted] + others:
        details = {"name": "é" * 200, "case_size": MOST, "return_minutes": 366 * 24 * 60}
        depot("PUT", f"/products/{sku}", details)
    depot("POST", f"/products/{others[-1]}/deliveries", {"units": MOST})
    assert depot("POST", f"/products/{others[-1]}/counts", {"units": MOST})["available"] == MOST

    items = [{"sku": sku, "units": MOST // 50} for sku in others[:50]]
    for item in items:
        depot("POST", f"/products/{item['sku']}/deliveries", {"units": item["units"]})
    request = depot("POST", "/requests", {"order_ref": "o" * 64, "sku": wanted, "units": MOST})
    pick = depot("POST", f"/requests/{request['id']}/picks", {"items": items})["picks"][49]
    depot("PUT", f"/picks/{pick['id']}/answer", {"kept": 0})
    back = depot("POST", f"/picks/{pick['id']}/returns", {"units": MOST // 50, "unopened": True})
    assert back == {"verdict": "restocked", "available": MOST // 50}

    path, held = f"/requests/{request['id']}/units", MOST - MOST // 50
    assert depot("PUT", path, {"units": held - 1}, statuses=(409,))["code"] == "less_than_held"
    for units in [held, MOST]:
        corrected = depot("PUT", path, {"units": units})
        assert (corrected["units"], corrected["first_units"]) == (units, MOST)

    order = depot("GET", "/corrected-order?days=1&cover_days=366")
    assert len(order["items"]) == 200 and order["items"][0]["order"] == 366 * MOST
    assert len(depot("GET", "/shortages?days=366")["items"][0]["emptied"]) == 50


def find_the_largest_hidden_shortage():
    """A customer refuses the most that they can ask for, and gets it from 50 other shelves. The books
    show one unit too many on each, so it takes a count to list them."""
    depot = open_depot("hidden")
    wanted, *others = [str(n).zfill(64) for n in range(51)]
    for sku in [wanted] + others:
        depot("PUT", f"/products/{sku}", {"name": "Yogurt", "case_size": 1, "return_minutes": 60})
        units = MOST if sku == wanted else MOST // 50 + 1
        depot("POST", f"/products/{sku}/deliveries", {"units": units})

    request = depot("POST", "/requests", {"order_ref": "A1", "sku": wanted, "units": MOST})
    path = f"/requests/{request['id']}/picks"
    [pick] = depot("POST", path, {"items": [{"sku": wanted, "units": MOST}]})["picks"]
    depot("PUT", f"/picks/{pick['id']}/answer", {"kept": 0})
    depot("POST", path, {"items": [{"sku": sku, "units": MOST // 50} for sku in others]})
    assert depot("GET", "/shortages")["items"] == []

    for sku in others:
        depot("POST", f"/products/{sku}/counts", {"units": 0})
    [shortage] = depot("GET", "/shortages")["items"]
    assert shortage["units_short"] == MOST
    assert [link["units_taken"] for link in shortage["emptied"]] == [MOST // 50] * 50


def lower_the_largest_slip():
    """Fifty shortages empty one shelf. Its own customer is then entered for the most that they can ask
    for, gets it from the other 50 shelves, and is put right, as are their answers."""
    depot = open_depot("slips")
    shared, *others = [str(n).zfill(64) for n in range(51)]
    for sku in [shared] + others:
        depot("PUT", f"/products/{sku}", {"name": "Yogurt", "case_size": 1, "return_minutes": 60})
    depot("POST", f"/products/{shared}/deliveries", {"units": MOST})

    def request(sku, units, items):
        id = depot("POST", "/requests", {"order_ref": "A1", "sku": sku, "units": units})["id"]
        return id, depot("POST", f"/requests/{id}/picks", {"items": items})["picks"]

    def knock_on_units():
        return sum(each["knock_on_units"] for each in depot("GET", "/shortages")["items"])

    for sku in others:
        request(sku, MOST // 50, [{"sku": shared, "units": MOST // 50}])
        depot("POST", f"/products/{sku}/deliveries", {"units": MOST})
    slip, picks = request(shared, MOST, [{"sku": sku, "units": MOST // 50} for sku in others])
    assert knock_on_units() == MOST

    for pick in picks:
        depot("PUT", f"/picks/{pick['id']}/answer", {"kept": 0})
    depot("PUT", f"/picks/{picks[-1]['id']}/answer", {"kept": MOST // 50})
    depot("PUT", f"/requests/{slip}/units", {"units": MOST // 50})
    assert knock_on_units() == MOST // 50

    depot("PUT", f"/requests/{slip}/units", {"units": MOST})
    depot("POST", f"/requests/{slip}/picks", {"items": []})
    assert knock_on_units() == MOST


def place_the_largest_supplier_orders():
    """Fills a page with orders that each have the most of 200 products."""
    depot = open_depot("suppliers")
    skus = [str(n).zfill(64) for n in range(200)]
    for sku in skus:
        details = {"name": "Yogurt", "case_size": MOST, "return_minutes": 60, "lead_days": 366}
        depot("PUT", f"/products/{sku}", details)
    depot("POST", "/requests", {"order_ref": "A1", "sku": skus[0], "units": MOST})

    refs = [str(n).zfill(64) for n in range(200)]
    items = [{"sku": sku, "units": MOST} for sku in skus]
    for ref in refs:
        depot("POST", "/supplier-orders", {"ref": ref, "items": items})
    page = depot("GET", "/supplier-orders?open=true")["items"]
    assert [order["ref"] for order in page] == refs[::-1]
    assert all([item["sku"] for item in order["items"]] == skus for order in page)

    received = depot("POST", f"/supplier-orders/{refs[0]}/receipts", {"items": items})
    assert [item["received"] for item in received["items"]] == [MOST] * 200
    closed = depot("POST", f"/supplier-orders/{refs[1]}/close", {})
    assert [item["closed"] for item in closed["items"]] == [MOST] * 200

    lines = depot("GET", "/corrected-order?days=1&cover_days=366")["items"]
    assert [(line["available"], line["on_order"]) for line in lines] == [(MOST, 198 * MOST)] * 200
    assert (lines[0]["waiting"], lines[0]["order"]) == (MOST, (732 + 1 - 199) * MOST)


with running(copies=2):
    race_for_a_shelf()
    race_to_receive()
    race_to_correct()
    send_the_largest_inputs()
    find_the_largest_hidden_shortage()
    lower_the_largest_slip()
    place_the_largest_supplier_orders()
