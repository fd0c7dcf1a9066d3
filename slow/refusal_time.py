#!/usr/bin/env python3
"""A stranger's 404 mustn't take longer for a move that exists, or for a larger one.

This compares times, so it needs a quiet machine and the gate doesn't run it:

    stet build && python3 slow/refusal_time.py
"""
import http.client
import json
import os
import statistics
import subprocess
import tempfile
import time

OFFICE = "office-token-for-this-script"
PORT = os.environ.get("PORT", "8091")
connection = http.client.HTTPConnection("127.0.0.1", int(PORT), timeout=30)


def call(token, method, path, body=None):
    headers = {"authorization": f"Bearer {token}", "content-type": "application/json"}
    connection.request(method, path, body and json.dumps(body), headers)
    return json.loads(connection.getresponse().read())


def enroll(role):
    return call(OFFICE, "POST", "/people", {"name": role, "role": role})


def book_largest_move():
    booking = {"customer": enroll("customer")["id"], "origin": "Elm", "destination": "Oak"}
    move = call(OFFICE, "POST", "/moves", booking)["id"]
    items = [{"name": "\U0001F4E6" * 100, "weight_lb": 1}] * 2000
    listed = call(enroll("crew")["token"], "POST", f"/moves/{move}/items", {"items": items})
    assert len(listed["items"]) == len(items)
    return move


def time_refusal(token, move):
    began = time.perf_counter()
    assert call(token, "GET", f"/moves/{move}")["error"] == "not_found"
    return time.perf_counter() - began


with tempfile.TemporaryDirectory() as data:
    env = {**os.environ, "OFFICE_TOKENS": f"office:{OFFICE}", "PORT": PORT, "DATA": data}
    server = subprocess.Popen("tmp/main", env=env, stdout=subprocess.PIPE, stderr=subprocess.DEVNULL)
    try:
        assert server.stdout.readline(), "the server didn't start"
        move, stranger = book_largest_move(), enroll("customer")["token"]
        ratio = statistics.median(
            time_refusal(stranger, move) / time_refusal(stranger, "0" * len(move))
            for _ in range(3000)
        )
    finally:
        server.kill()
        server.wait()

print(f"Refusing a real move takes {ratio:.2f} times as long.")
assert ratio < 1.1
