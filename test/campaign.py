#!/usr/bin/env python3
"""Runs a busy campaign through two copies of the built server that share one database.

Usage: campaign.py [LINES], where LINES is how many lines the popular wine is sold in.
Each scene has a wine of its own and looks only at that, so they can run in any order.
"""
import json
import os
import subprocess
import sys
import time
import urllib.error
import urllib.request
from concurrent.futures import ThreadPoolExecutor

LINES = int(sys.argv[1]) if len(sys.argv) > 1 else 1000
ADMIN = "a token for the campaign script"
PORTS = [int(os.environ["PORT"]), int(os.environ["PORT"]) + 1]


def call(method, path, body=None, token=ADMIN, copy=0):
    request = urllib.request.Request(
        f"http://127.0.0.1:{PORTS[copy]}{path}",
        data=None if body is None else json.dumps(body).encode(),
        headers={"authorization": f"Bearer {token}", "content-type": "application/json"},
        method=method,
    )
    try:
        with urllib.request.urlopen(request, timeout=60) as reply:
            return reply.status, json.loads(reply.read() or "null")
    except urllib.error.HTTPError as reply:
        return reply.code, json.loads(reply.read())


def ok(method, path, body=None, token=ADMIN, copy=0):
    started = time.monotonic()
    status, reply = call(method, path, body, token, copy)
    assert status < 300, (method, path, status, reply)
    if (took := time.monotonic() - started) > 0.5:
        print(f"{method} {path} took {took:.1f} s")
    return reply


def all_pages(path):
    page = ok("GET", path)
    items = page["items"]
    while page.get("next"):
        page = ok("GET", f"{path}{'&' if '?' in path else '?'}after={page['next']}")
        items += page["items"]
    return items


def wait_until_up(port):
    for _ in range(600):
        try:
            return urllib.request.urlopen(f"http://127.0.0.1:{port}/healthz", timeout=5).close()
        except OSError:
            time.sleep(0.1)
    sys.exit("the server didn't start")


def add_customer(name):
    account = ok("POST", "/accounts", {"name": name, "role": "customer"})
    return ok("POST", f"/accounts/{account['id']}/token")["token"]


def add_wine(name, price=5001, **more):
    estate = ok("POST", "/estates", {"name": name})
    wine = {"estate_id": estate["id"], "name": name, "vintage": 2026, "bottle_price_cents": price}
    return ok("POST", "/wines", {**wine, **more})["id"]


def buy(wine, bottles, reference="first"):
    lot = ok("POST", f"/wines/{wine}/purchases", {"reference": reference, "bottles": bottles})
    return ok("POST", f"/purchases/{lot['id']}/confirmation")["id"]


def lines_of(wine, count, bottles=12, packing="cases"):
    return {"lines": [{"wine_id": wine, "bottles": bottles, "packing": packing}] * count}


def pay(order):
    return ok("POST", f"/orders/{order['id']}/payment")


def settle(wine, copy=0):
    return ok("POST", f"/wines/{wine}/settlement", copy=copy)


def cut_to_nothing(lots):
    for lot in lots:
        ok("PUT", f"/purchases/{lot}/release", {"released_ml": 0})


def place_largest_order(name, customer, bottles=1_000_000, packing="loose", **more):
    """Lists the dearest wine, buys 100 of the largest lots, and orders 100 of the largest lines."""
    wine = add_wine(name, price=10_000_000, **more)
    lots = [buy(wine, 1_000_000, f"lot {n}") for n in range(100)]
    return wine, lots, ok("POST", "/orders", lines_of(wine, 100, bottles, packing), customer)


def sell_popular_wine(wine, customers, bottles=12):
    """Sells LINES lines, in paid orders of 100 that the customers place in turn. Returns them."""
    lines = []
    for n in range(LINES // 100):
        customer = customers[n % len(customers)]
        order = ok("POST", "/orders", lines_of(wine, 100, bottles), customer)
        lines += pay(order)["lines"]
    return lines


def unconfirmed(wine):
    items = all_pages("/instructions/unconfirmed")
    return [(each["status"], each["needed"]) for each in items if each["wine"]["id"] == wine]


def owed_ml(wine):
    return [total["owed_ml"] for total in all_pages("/owed/wines") if total["wine_id"] == wine]


def check_nothing_is_outstanding(wine):
    assert all_pages(f"/owed/lines?wine_id={wine}") == []
    assert owed_ml(wine) == [] and unconfirmed(wine) == []


def rush_for_a_scarce_wine(customers):
    wine = add_wine("Scarce")
    buy(wine, 12 * 50)

    def try_order(n):
        return call("POST", "/orders", lines_of(wine, 1), customers[n % len(customers)], n % 2)[0]

    with ThreadPoolExecutor(16) as pool:
        statuses = sorted(pool.map(try_order, range(120)))
    assert statuses == [201] * 50 + [409] * 70, statuses
    assert ok("GET", f"/wines/{wine}/cover")["sold_ml"] == 50 * 9000
    check_nothing_is_outstanding(wine)  # since nobody has paid


def largest_order(customer):
    wine, lots, order = place_largest_order("Dearest", customer)
    assert pay(order)["total_cents"] == 10**15
    change = {"from": "bottle", "to": "half", "count": 1_000_000}
    ok("POST", f"/lines/{order['lines'][0]['id']}/size-changes", change, customer)
    cut_to_nothing(lots)
    refunds = settle(wine)["refunds"]
    assert sum(refund["cents"] for refund in refunds) == 10**15
    check_nothing_is_outstanding(wine)


def short_delivery_of_a_popular_wine(customers):
    wine = add_wine("Popular")
    lot = buy(wine, 12 * LINES)
    lines = sell_popular_wine(wine, customers)

    # A line of the last order ranks too low for a case, whatever its size.
    last_customer = customers[(LINES // 100 - 1) % len(customers)]
    change = {"from": "bottle", "to": "magnum", "count": 12}
    ok("POST", f"/lines/{lines[-100]['id']}/size-changes", change, last_customer)
    assert unconfirmed(wine) == [("to_send", {"halves": 0, "magnums": 6})]
    assert len(all_pages(f"/owed/lines?wine_id={wine}")) == LINES
    assert owed_ml(wine) == [9000 * LINES]

    sealed = LINES * 3 // 4
    note = {"reference": "note", "size": "bottle", "sealed_cases": sealed, "broken_cases": 10}
    ok("POST", f"/purchases/{lot}/deliveries", note)
    ok("PUT", f"/purchases/{lot}/release", {"released_ml": 9000 * (sealed + 10)})
    assert len(ok("GET", f"/wines/{wine}/assignment-plan")["assignments"]) == sealed
    settled = settle(wine)
    assert [(each["cases"], each["loose"]) for each in settled["assignments"]] == [(1, 0)] * sealed
    assert [refund["cents"] for refund in settled["refunds"]] == [12 * 5001] * (LINES - sealed)
    check_nothing_is_outstanding(wine)


def largest_order_dropped(customer):
    wine, _, order = place_largest_order("Dropped", customer)

    def drop(line):
        return call("DELETE", f"/lines/{line['id']}", None, customer, line["id"] % 2)[0]

    with ThreadPoolExecutor(4) as pool:
        statuses = list(pool.map(drop, order["lines"]))
    assert statuses == [204] * 100, statuses
    assert call("GET", f"/orders/{order['id']}")[0] == 404
    assert ok("GET", f"/wines/{wine}/cover")["sold_ml"] == 0


def largest_breakage():
    wine = add_wine("Flooded")
    lots = [buy(wine, 1_000_000, f"lot {n}") for n in range(24)]
    note = {"reference": "note", "size": "magnum", "sealed_cases": 1_000_000, "rest_from": lots}
    ok("POST", f"/purchases/{lots[0]}/deliveries", note)
    found = {"size": "magnum", "broken_cases": 1_000_000, "broken_bottles": 1_000_000}
    breakage = ok("POST", f"/wines/{wine}/breakages", found)
    assert ok("GET", f"/wines/{wine}/stock")["magnum"] == {"cases": 0, "loose": 5_000_000}
    assert ok("GET", f"/wines/{wine}/cover")["covered_ml"] == 22_000_000 * 750
    ok("DELETE", f"/breakages/{breakage['id']}")
    assert ok("GET", f"/wines/{wine}/stock")["magnum"] == {"cases": 1_000_000, "loose": 0}


def breakages_in_a_wine_that_is_held_up(customers):
    wine = add_wine("Held up")
    lot = buy(wine, 12 * LINES + 1)
    pay(ok("POST", "/orders", lines_of(wine, 1, 1, "loose"), customers[0]))
    sell_popular_wine(wine, customers[:1])
    sealed = LINES // 2
    note = {"reference": "note", "size": "bottle", "sealed_cases": sealed + 10}
    ok("POST", f"/purchases/{lot}/deliveries", note)
    assert ok("POST", f"/wines/{wine}/assignments")["assignments"] == []
    assert len(ok("GET", f"/wines/{wine}/assignment-plan?hold_back=false")["unfilled"]) > 0

    # Staff report whole cases smashed, on both copies, while the rest are given out.
    def act(n):
        if n == 10:
            return call("POST", f"/wines/{wine}/assignments?hold_back=false")
        found = {"size": "bottle", "broken_cases": 1, "broken_bottles": 12}
        return call("POST", f"/wines/{wine}/breakages", found, copy=n % 2)

    with ThreadPoolExecutor(4) as pool:
        replies = list(pool.map(act, range(20)))
    status, plan = replies.pop(10)
    assert status == 200, plan
    for status, reply in replies:
        assert status == 201 or reply["code"] == "not_in_stock", reply
    broken = sum(status == 201 for status, _ in replies)
    assert len(all_pages(f"/wines/{wine}/breakages")) == broken
    given = [(each["cases"], each["loose"]) for each in plan["assignments"]]
    assert given == [(0, 1)] + [(1, 0)] * (sealed + 9 - broken)
    assert ok("GET", f"/wines/{wine}/stock")["bottle"] == {"cases": 0, "loose": 11}


def largest_substitutes(customer):
    wine, lots, order = place_largest_order("All in halves", customer)
    pay(order)
    for line in order["lines"]:
        sizes = {"sizes": ["bottle", "magnum", "half"]}
        ok("PUT", f"/lines/{line['id']}/accepted-sizes", sizes, customer)
    for n in range(10):
        note = {"reference": f"{n}", "size": "half", "sealed_cases": 833_333, "loose_bottles": 8}
        ok("POST", f"/purchases/{lots[0]}/deliveries", {**note, "rest_from": lots})
    settled = settle(wine)
    assert [each["loose"] for each in settled["assignments"]] == [2_000_000] * 100
    assert settled["refunds"] == []


def wrong_sizes_of_a_popular_wine(customer):
    wine = add_wine("Wrong sizes")
    lot = buy(wine, 24 * LINES)
    lines = sell_popular_wine(wine, [customer], bottles=24)
    for line in lines:
        ok("PUT", f"/lines/{line['id']}/accepted-sizes", {"sizes": ["magnum", "half"]}, customer)
    for size in ["half", "magnum"]:
        note = {"reference": "note", "size": size, "sealed_cases": LINES * 3 // 4}
        ok("POST", f"/purchases/{lot}/deliveries", note)
    ok("PUT", f"/purchases/{lot}/release", {"released_ml": 9000 * LINES * 3 // 2})
    plan = ok("GET", f"/wines/{wine}/settlement-plan")
    given = [(each["size"], each["cases"], each["substitute"]) for each in plan["assignments"]]
    served = LINES * 3 // 8
    assert given == [("magnum", 2, True)] * served + [("half", 2, True)] * served
    assert [refund["cents"] for refund in plan["refunds"]] == [24 * 5001] * (LINES // 4)

    # Staff settle on both copies at once, and only one of them gives anything.
    with ThreadPoolExecutor(2) as pool:
        replies = list(pool.map(lambda n: settle(wine, copy=n), [0, 1]))
    for part in ["assignments", "refunds"]:
        assert sorted((reply[part] for reply in replies), key=len) == [[], plan[part]]
    assert ok("GET", f"/wines/{wine}/stock") == plan["stock_left"]


def largest_order_passed_on(customer):
    wine, lots, order = place_largest_order("Heirloom", customer)
    path = f"/orders/{order['id']}"
    paid = pay(order)
    cut_to_nothing(lots)
    heirs = [ok("POST", "/accounts", {"name": "heir", "role": "customer"})["id"] for _ in range(20)]
    owner = {"customer_id": heirs[0]}
    passed = {**paid, **owner, "lines": [{**line, **owner} for line in paid["lines"]]}
    assert ok("PUT", f"{path}/customer", owner) == passed
    assert call("GET", path, token=customer)[0] == 404

    # Staff go on passing it, on both copies, while its wine is settled.
    def act(n):
        if n == 5:
            return call("POST", f"/wines/{wine}/settlement")
        return call("PUT", f"{path}/customer", {"customer_id": heirs[n]}, copy=n % 2)

    with ThreadPoolExecutor(3) as pool:
        replies = list(pool.map(act, range(20)))
    status, settled = replies.pop(5)
    assert status == 200, settled
    for status, reply in replies:
        assert status == 200 or reply["code"] == "already_assigned", reply
    last_owner = ok("GET", path)["customer_id"]
    refunds = [(refund["customer_id"], refund["cents"]) for refund in settled["refunds"]]
    assert refunds == [(last_owner, 10**13)] * 100


def one_note_entered_on_every_lot():
    wine = add_wine("Counted once")
    lots = [buy(wine, 12, f"lot {n}") for n in range(100)] + [buy(wine, 1_000_000, "last")]
    note = {"reference": "BL 1", "size": "bottle", "sealed_cases": 101}

    # Each entry needs some of the last lot, so they all share it.
    def enter(n):
        body = {**note, "rest_from": lots[:n] + lots[n + 1 :]}
        return call("POST", f"/purchases/{lots[n]}/deliveries", body, copy=n % 2)

    with ThreadPoolExecutor(4) as pool:
        replies = list(pool.map(enter, range(101)))
    assert sorted(reply.get("code", "") for _, reply in replies) == [""] + ["reference_taken"] * 100
    assert ok("GET", f"/wines/{wine}/stock")["bottle"] == {"cases": 101, "loose": 0}


def largest_lines_of_mixed_sizes(customer):
    per_case = {"half": 47, "bottle": 48, "magnum": 43}
    wine, lots, order = place_largest_order("Mixed", customer, 999_984, "cases", per_case=per_case)
    pay(order)
    for line in order["lines"]:
        for size, count in [("half", 48 * 47 * 100), ("magnum", 48 * 43 * 200)]:
            change = {"from": "bottle", "to": size, "count": count}
            ok("POST", f"/lines/{line['id']}/size-changes", change, customer)
    cut_to_nothing(lots[:49])
    ok("PUT", f"/purchases/{lots[49]}/release", {"released_ml": 375 * 800_001})

    # Fifty lines are served in full, and the next can use all that's left, to the last half.
    left = 2 * 50 * 16 + 800_001
    magnums, halves = next(
        (magnums, rest - 2 * bottles)
        for magnums in reversed(range(0, left // 4 + 1, 43))
        for rest in [left - 4 * magnums]
        for bottles in reversed(range(0, rest // 2 + 1, 48))
        if (rest - 2 * bottles) % 47 == 0
    )
    needed = {"halves": 50 * 451_200 + halves, "magnums": 50 * 206_400 + magnums}
    assert unconfirmed(wine) == [("to_send", needed)]
    assert ok("POST", f"/wines/{wine}/instructions")["bottling"] == needed


def broken_cases_of_a_popular_wine(customer):
    wine = add_wine("Assign first")
    lot = buy(wine, 12 * LINES)
    lines = sell_popular_wine(wine, [customer])
    for line in lines[:50]:
        ok("PUT", f"/lines/{line['id']}/loose-agreement", {"agrees": True}, customer)
    note = {"reference": "first", "size": "bottle", "broken_cases": 50}
    ok("POST", f"/purchases/{lot}/deliveries", note)
    assert unconfirmed(wine) == [("assign_first", {"halves": 0, "magnums": 0})]
    assert call("POST", f"/wines/{wine}/instructions")[1]["code"] == "assign_first"
    ok("POST", f"/wines/{wine}/assignments?hold_back=false")
    assert unconfirmed(wine) == []

    note = {"reference": "rest", "size": "bottle", "sealed_cases": LINES - 50}
    ok("POST", f"/purchases/{lot}/deliveries", note)
    assert settle(wine)["refunds"] == []
    assert ok("GET", f"/refunds?wine_id={wine}")["items"] == []


def main():
    servers = []
    try:
        for port in PORTS:
            settings = {**os.environ, "PORT": str(port), "ADMIN_TOKEN": ADMIN}
            with open(f"server-{port}.log", "w") as log:
                servers.append(subprocess.Popen([os.environ["PROGRAM"]], env=settings, stderr=log))
            wait_until_up(port)

        customers = [add_customer(f"customer {n}") for n in range(20)]
        rush_for_a_scarce_wine(customers)
        largest_order(customers[0])
        short_delivery_of_a_popular_wine(customers)
        largest_order_dropped(customers[0])
        largest_breakage()
        breakages_in_a_wine_that_is_held_up(customers)
        largest_substitutes(customers[0])
        wrong_sizes_of_a_popular_wine(customers[0])
        largest_order_passed_on(customers[0])
        one_note_entered_on_every_lot()
        largest_lines_of_mixed_sizes(customers[0])
        broken_cases_of_a_popular_wine(customers[0])
    finally:
        for server in servers:
            server.terminate()
            server.wait()


main()
