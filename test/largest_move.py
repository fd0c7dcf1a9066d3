#!/usr/bin/env python3
"""Takes the largest move that the limits allow through the built server, and kills it at the end."""
import json
import os
import re
import subprocess
import time
import urllib.request

OFFICE = "office-token-for-this-script"
ITEMS = range(1, 2001)
KINDS = ["scratch", "dent", "chip", "crack", "tear", "stain", "water", "broken_part"]
AREAS = ["top", "bottom", "front", "back", "left", "right", "inside"]
SPOTS = [(kind, area) for kind in KINDS for area in AREAS] + [("malfunction", "inside")]
WIDE = "\U0001F4E6"  # a character that takes 4 bytes to store, and 12 in this script's JSON

slowest = {}


def start():
    env = {**os.environ, "OFFICE_TOKENS": f"office:{OFFICE}"}
    with open("server.log", "a") as log:
        server = subprocess.Popen([env["PROGRAM"]], env=env, stdout=subprocess.PIPE, stderr=log)
    assert server.stdout.readline(), "the server didn't start"
    return server


def call(token, method, path, body=None):
    data = None if body is None else json.dumps(body).encode()
    headers = {"authorization": f"Bearer {token}", "content-type": "application/json"}
    request = urllib.request.Request(os.environ["URL"] + path, data, headers, method=method)
    began = time.monotonic()
    with urllib.request.urlopen(request, timeout=60) as response:
        reply = response.read()

    route = method + " " + re.sub(r"/[0-9a-f]+(?=/|$)", "/*", path.partition("?")[0])
    slowest[route] = max(slowest.get(route, 0), time.monotonic() - began)
    return json.loads(reply) if reply else None


def all_pages(token, path):
    items, cursor = [], ""
    while cursor is not None:
        page = call(token, "GET", f"{path}?limit=200&from={cursor}")
        items, cursor = items + page["items"], page["next"]
    return items


def all_marks(severity):
    return [{"kind": kind, "area": area, "severity": severity} for kind, area in SPOTS]


def conditions(severity):
    condition = {"marks": all_marks(severity), "remark": WIDE * 200}
    return [{"item": item, "condition": condition, "drops_marks": False} for item in ITEMS]


def enroll(role):
    return call(OFFICE, "POST", "/people", {"name": WIDE * 100, "role": role})


def book(customer, crew):
    terms = {
        "pays": {"by": "declared_value"},
        "deductible": 10_000_000,
        "damage_percent": {"minor": 10, "moderate": 30, "severe": 60},
    }
    plan = call(OFFICE, "POST", "/plans", {"name": "Full value", "terms": terms})
    booking = {"customer": customer["id"], "origin": WIDE * 300, "destination": WIDE * 300}
    move = "/moves/" + call(OFFICE, "POST", "/moves", booking)["id"]
    items = [{"name": WIDE * 100, "weight_lb": 20_000} for _ in ITEMS]
    call(crew, "POST", f"{move}/items", {"items": items})
    values = [{"item": item, "value": 10_000_000} for item in ITEMS]
    call(customer["token"], "POST", f"{move}/declared-values", {"values": values})
    call(customer["token"], "PUT", f"{move}/plan", {"plan": plan["id"]})
    assert len(call(crew, "GET", f"{move}/items")["items"]) == len(ITEMS)
    return move


def deliver(move, customer, crew, adjuster):
    before, after = conditions("moderate"), conditions("severe")
    reason = {"reason": WIDE * 2000}
    call(crew, "POST", f"{move}/records", {"from": "old_home", "to": "truck", "items": before})
    call(customer, "POST", f"{move}/records/1/refusal", reason)
    weights = [{"item": item, "weight_lb": 19_999} for item in ITEMS]
    ruling = {**reason, "corrections": before, "weights": weights}
    call(adjuster, "POST", f"{move}/records/1/ruling", ruling)
    pickup = call(customer, "GET", f"{move}/records/1")["items"]
    assert [item["ruled_weight_lb"] for item in pickup] == [19_999] * len(ITEMS)
    call(crew, "POST", f"{move}/records", {"from": "truck", "to": "warehouse", "items": before})
    call(crew, "POST", f"{move}/records/2/withdrawal", reason)
    call(crew, "POST", f"{move}/records", {"from": "truck", "to": "truck", "items": before})
    call(customer, "POST", f"{move}/records/3/countersignature")
    call(adjuster, "POST", f"{move}/records", {"from": "truck", "to": "new_home", "items": before})
    call(customer, "POST", f"{move}/records/4/refusal", reason)
    assert len(call(adjuster, "GET", "/disputes")["items"]) == 1
    call(adjuster, "POST", f"{move}/records/4/ruling", {**reason, "corrections": after})
    changes = call(customer, "GET", f"{move}/changes?from=1&to=4")["items"]
    assert [len(item["change"]["marks"]) for item in changes] == [len(SPOTS)] * len(ITEMS)


def carry_over(move, customer, crew, adjuster):
    """Every item is carried over from a ruling, then listed again, and then all but one carried over."""
    before, ruled = conditions("moderate"), conditions("severe")
    call(crew, "POST", f"{move}/records", {"from": "old_home", "to": "truck", "items": before})
    call(customer, "POST", f"{move}/records/1/refusal", {"reason": "No."})
    call(adjuster, "POST", f"{move}/records/1/ruling", {"reason": "So.", "corrections": ruled})
    repaired = {"item": 1, "condition": {}, "drops_marks": True}
    for to, items in [("truck", []), ("truck", ruled), ("new_home", [repaired])]:
        handover = {"from": "truck", "to": to, "items": items, "rest_unchanged": True}
        call(crew, "POST", f"{move}/records", handover)

    delivery = call(customer, "GET", f"{move}/records/4")["items"]
    assert [item["carried_over"] for item in delivery] == [item != 1 for item in ITEMS]
    assert [item["item"] for item in call(customer, "GET", f"{move}/changes?from=1&to=4")["items"]] == [1]


def claim(move, customer, adjuster):
    whole = call(customer, "POST", f"{move}/claims", {"items": list(ITEMS)})
    assert (whole["amount"], whole["payout"]) == (20_000_000_000, 19_990_000_000)
    assert len(call(adjuster, "GET", f"{move}/claims/1")["items"]) == len(ITEMS)
    call(adjuster, "POST", f"{move}/claims/1/denial", {"reason": WIDE * 2000})

    # With ITEMS_PER_CLAIM=1 there are as many claims as can be, which takes half a minute.
    batch = int(os.environ.get("ITEMS_PER_CLAIM", 100))
    for first in ITEMS[::batch]:
        call(customer, "POST", f"{move}/claims", {"items": list(range(first, first + batch))})
    for pending in call(adjuster, "GET", "/reviews")["items"][0]["claims"]:
        call(adjuster, "POST", f"{move}/claims/{pending['number']}/approval")


def unpack(move, customer, crew, adjuster):
    """Every item is approved for nothing, and then some are found ruined and claimed again."""
    items = conditions("moderate")
    for number, (source, to) in enumerate([("old_home", "truck"), ("truck", "new_home")], 1):
        call(crew, "POST", f"{move}/records", {"from": source, "to": to, "items": items})
        call(customer, "POST", f"{move}/records/{number}/countersignature")
    call(customer, "POST", f"{move}/claims", {"items": list(ITEMS)})
    call(adjuster, "POST", f"{move}/claims/1/approval")

    # With REPORTS=2000 every item is reported.
    reported = list(ITEMS[: int(os.environ.get("REPORTS", 200))])
    seen = {"marks": all_marks("ruined"), "reason": WIDE * 2000}
    for item in reported:
        call(customer, "POST", f"{move}/reports", {"item": item, **seen})
    assert len(all_pages(adjuster, "/inspections")) == len(reported)
    for number in reported:
        call(adjuster, "POST", f"{move}/reports/{number}/finding", seen)
    assert [report["item"] for report in all_pages(customer, f"{move}/reports")] == reported

    call(customer, "POST", f"{move}/claims", {"items": reported})
    assert call(adjuster, "POST", f"{move}/claims/2/approval")["amount"] == len(reported) * 10_000_000


server = start()
try:
    person, crew, adjuster = enroll("customer"), enroll("crew")["token"], enroll("adjuster")["token"]
    customer = person["token"]
    move = book(person, crew)
    deliver(move, customer, crew, adjuster)
    claim(move, customer, adjuster)
    delivery = call(customer, "GET", f"{move}/records/4")
    carry_over(book(person, crew), customer, crew, adjuster)
    unpacked = book(person, crew)
    unpack(unpacked, customer, crew, adjuster)
    second_claim = call(customer, "GET", f"{unpacked}/claims/2")

    server.kill()
    server.wait()
    server = start()
    assert call(customer, "GET", f"{move}/records/4") == delivery
    assert call(customer, "GET", f"{unpacked}/claims/2") == second_claim
    totals = call(customer, "GET", f"{move}/claims")
    assert (totals["deducted"], totals["payout"]) == (10_000_000, 19_990_000_000)

    server.terminate()
    assert server.wait(20) == 0, "the server didn't stop cleanly"
finally:
    server.kill()

for route, seconds in slowest.items():
    print(f"{seconds:6.3f} s  {route}")
