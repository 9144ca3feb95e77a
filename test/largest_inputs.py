#!/usr/bin/env python3
"""Sends each route of the built server the largest input that it allows."""
from service import open_depot, running

MOST = 1_000_000


def send_the_largest_inputs():
    depot = open_depot("d" * 64)
    wanted, *others = [str(n).zfill(64) for n in range(201)]
    for sku in [wanted] + others:
        details = {"name": "é" * 200, "case_size": MOST, "return_minutes": 366 * 24 * 60}
        depot("PUT", f"/products/{sku}", details)
    depot("POST", f"/products/{others[-1]}/deliveries", {"units": MOST})
    assert depot("POST", f"/products/{others[-1]}/counts", {"units": MOST})["available"] == MOST

    items = [{"sku": sku, "units": MOST // 50} for sku in others[:50]]
    for item in items:
        depot("POST", f"/products/{item['sku']}/deliveries", {"units": item["units"]})
    request = depot("POST", "/requests", {"order_ref": "o" * 64, "sku": wanted, "units": MOST})
    pick = depot("POST", f"/requests/{request['id']}/picks", {"items": items})["picks"][49]
    depot("PUT", f"/picks/{pick['id']}/answer", {"kept": 0})
    back = depot("POST", f"/picks/{pick['id']}/returns", {"units": MOST // 50, "unopened": True})
    assert back == {"verdict": "restocked", "available": MOST // 50}

    path, held = f"/requests/{request['id']}/units", MOST - MOST // 50
    assert depot("PUT", path, {"units": held - 1}, statuses=(409,))["code"] == "less_than_held"
    for units in [held, MOST]:
        corrected = depot("PUT", path, {"units": units})
        assert (corrected["units"], corrected["first_units"]) == (units, MOST)

    order = depot("GET", "/corrected-order?days=1&cover_days=366")
    assert len(order["items"]) == 200 and order["items"][0]["order"] == 366 * MOST
    assert len(depot("GET", "/shortages?days=366")["items"][0]["emptied"]) == 50


def find_the_largest_hidden_shortage():
    """A customer refuses the most that they can ask for, and gets it from 50 other shelves. The books
    show one unit too many on each, so it takes a count to list them."""
    depot = open_depot("hidden")
    wanted, *others = [str(n).zfill(64) for n in range(51)]
    for sku in [wanted] + others:
        depot("PUT", f"/products/{sku}", {"name": "Yogurt", "case_size": 1, "return_minutes": 60})
        units = MOST if sku == wanted else MOST // 50 + 1
        depot("POST", f"/products/{sku}/deliveries", {"units": units})

    request = depot("POST", "/requests", {"order_ref": "A1", "sku": wanted, "units": MOST})
    path = f"/requests/{request['id']}/picks"
    [pick] = depot("POST", path, {"items": [{"sku": wanted, "units": MOST}]})["picks"]
    depot("PUT", f"/picks/{pick['id']}/answer", {"kept": 0})
    depot("POST", path, {"items": [{"sku": sku, "units": MOST // 50} for sku in others]})
    assert depot("GET", "/shortages")["items"] == []

    for sku in others:
        depot("POST", f"/products/{sku}/counts", {"units": 0})
    [shortage] = depot("GET", "/shortages")["items"]
    assert shortage["units_short"] == MOST
    assert [link["units_taken"] for link in shortage["emptied"]] == [MOST // 50] * 50


def lower_the_largest_slip():
    """Fifty shortages empty one shelf. Its own customer is then entered for the most that they can ask
    for, gets it from the other 50 shelves, and is put right, as are their answers."""
    depot = open_depot("slips")
    shared, *others = [str(n).zfill(64) for n in range(51)]
    for sku in [shared] + others:
        depot("PUT", f"/products/{sku}", {"name": "Yogurt", "case_size": 1, "return_minutes": 60})
    depot("POST", f"/products/{shared}/deliveries", {"units": MOST})

    def request(sku, units, items):
        id = depot("POST", "/requests", {"order_ref": "A1", "sku": sku, "units": units})["id"]
        return id, depot("POST", f"/requests/{id}/picks", {"items": items})["picks"]

    def knock_on_units():
        return sum(each["knock_on_units"] for each in depot("GET", "/shortages")["items"])

    for sku in others:
        request(sku, MOST // 50, [{"sku": shared, "units": MOST // 50}])
        depot("POST", f"/products/{sku}/deliveries", {"units": MOST})
    slip, picks = request(shared, MOST, [{"sku": sku, "units": MOST // 50} for sku in others])
    assert knock_on_units() == MOST

    for pick in picks:
        depot("PUT", f"/picks/{pick['id']}/answer", {"kept": 0})
    depot("PUT", f"/picks/{picks[-1]['id']}/answer", {"kept": MOST // 50})
    depot("PUT", f"/requests/{slip}/units", {"units": MOST // 50})
    assert knock_on_units() == MOST // 50

    depot("PUT", f"/requests/{slip}/units", {"units": MOST})
    depot("POST", f"/requests/{slip}/picks", {"items": []})
    assert knock_on_units() == MOST


def place_the_largest_supplier_orders():
    """Fills a page with orders that each have the most of 200 products."""
    depot = open_depot("suppliers")
    skus = [str(n).zfill(64) for n in range(200)]
    for sku in skus:
        details = {"name": "Yogurt", "case_size": MOST, "return_minutes": 60, "lead_days": 366}
        depot("PUT", f"/products/{sku}", details)
    depot("POST", "/requests", {"order_ref": "A1", "sku": skus[0], "units": MOST})

    refs = [str(n).zfill(64) for n in range(200)]
    items = [{"sku": sku, "units": MOST} for sku in skus]
    for ref in refs:
        depot("POST", "/supplier-orders", {"ref": ref, "items": items})
    page = depot("GET", "/supplier-orders?open=true")["items"]
    assert [order["ref"] for order in page] == refs[::-1]
    assert all([item["sku"] for item in order["items"]] == skus for order in page)

    received = depot("POST", f"/supplier-orders/{refs[0]}/receipts", {"items": items})
    assert [item["received"] for item in received["items"]] == [MOST] * 200
    closed = depot("POST", f"/supplier-orders/{refs[1]}/close", {})
    assert [item["closed"] for item in closed["items"]] == [MOST] * 200

    lines = depot("GET", "/corrected-order?days=1&cover_days=366")["items"]
    assert [(line["available"], line["on_order"]) for line in lines] == [(MOST, 198 * MOST)] * 200
    assert (lines[0]["waiting"], lines[0]["order"]) == (MOST, (732 + 1 - 199) * MOST)


with running():
    send_the_largest_inputs()
    find_the_largest_hidden_shortage()
    lower_the_largest_slip()
    place_the_largest_supplier_orders()
