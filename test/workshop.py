#!/usr/bin/env python3
"""Runs two copies of the built server on one database: races between many callers, and then
the largest requests that the limits allow."""

import json
import os
import subprocess
import time
import urllib.error
import urllib.request
from concurrent.futures import ThreadPoolExecutor
from decimal import Decimal

TOKEN = "a token for this script"
PORTS = [int(os.environ["PORT"]), int(os.environ["PORT"]) + 1]
MAX_BODY = 65_536
MAX_PIECES = 1_000_000
MAX_RATE = 1_000_000
LONGEST_NOTE = "क" * 2000
MOST_PIECES = {"pieces": MAX_PIECES, "note": LONGEST_NOTE}
RATES = {"carving": 150, "inlay": 80.5, "polishing": 40}
STAGES = [{"craft": craft, "rate": rate} for craft, rate in RATES.items()]
FINDING = {"after_stage": "inlay", "stage": "carving", "redo_from": "inlay"}


def encode(body):
    return json.dumps(body, separators=(",", ":")).encode()


def call(path, body=None, copy=0):
    request = urllib.request.Request(
        f"http://127.0.0.1:{PORTS[copy % 2]}{path}",
        data=None if body is None else encode(body),
        headers={"authorization": f"Bearer {TOKEN}", "content-type": "application/json"},
    )
    try:
        with urllib.request.urlopen(request, timeout=60) as reply:
            return reply.status, json.load(reply, parse_float=Decimal)
    except urllib.error.HTTPError as refusal:
        return refusal.code, refusal.read()


def ok(path, body=None):
    status, reply = call(path, body)
    assert status == (200 if body is None else 201), (path, status, reply)
    return reply


def race(path, body, callers, winners):
    """Sends one request many times at once, to both copies. Returns the replies that succeeded."""
    with ThreadPoolExecutor(12) as pool:
        replies = list(pool.map(lambda at: call(path, body, at), range(callers)))
    statuses = sorted(status for status, _ in replies)
    assert statuses == [201] * winners + [409] * (callers - winners), (path, statuses)
    return [reply for status, reply in replies if status == 201]


def wait_until_up(port):
    for _ in range(600):
        try:
            return urllib.request.urlopen(f"http://127.0.0.1:{port}/healthz", timeout=5).close()
        except OSError:
            time.sleep(0.1)
    raise SystemExit("the server didn't start")


def add_artisan():
    return ok("/artisans", {"name": "Ramesh", "crafts": list(RATES)})["id"]


def add_order(pieces, stages):
    line = {"item": "panel", "pieces": pieces, "stages": stages}
    order = ok("/orders", {"customer": "Hotel Amber", "lines": [line]})
    return order["id"], order["lines"][0]["id"]


def send(artisan, line, stage, pieces):
    """Returns the slip's path."""
    slip = ok("/slips", {"line_id": line, "stage": stage, "artisan_id": artisan, "pieces": pieces})
    return f"/slips/{slip['number']}"


def inlaid_line(pieces):
    """Adds a line whose pieces are all carved and inlaid. Returns its artisan, order and line."""
    artisan = add_artisan()
    order, line = add_order(pieces, STAGES)
    for stage in ["carving", "inlay"]:
        ok(f"{send(artisan, line, stage, pieces)}/returns", {"accepted": pieces})
    return artisan, order, line


def largest_slip(rate):
    """Sends all of the largest line for its only stage. Returns the artisan, line and slip's path."""
    artisan = add_artisan()
    _, line = add_order(MAX_PIECES, [{"craft": "carving", "rate": rate}])
    return artisan, line, send(artisan, line, "carving", MAX_PIECES)


def race_slips_returns_payments_and_corrections():
    artisan = add_artisan()
    order, line = add_order(20, STAGES)
    ok(f"/artisans/{artisan}/advances", {"amount": 410})
    for stage in RATES:
        slip = {"line_id": line, "stage": stage, "artisan_id": artisan, "pieces": 2}
        race("/slips", slip, callers=16, winners=10)
        returned = {"line_id": line, "stage": stage, "accepted": 1}
        race(f"/artisans/{artisan}/returns", returned, callers=30, winners=20)

    assert ok(f"/orders/{order}")["finished"] == 20
    race(f"/artisans/{artisan}/payments", {"amount": 1000}, callers=12, winners=5)
    account = ok(f"/artisans/{artisan}/account")
    assert (account["earned"], account["due"]) == (5410, 0), account

    race(f"/artisans/{artisan}/payment-corrections", {"amount": 1500}, callers=12, winners=3)
    last_slip = ok(f"/slips?line_id={line}")["items"][-1]["number"]
    race(f"/slips/{last_slip}/corrections", {"accepted": 1}, callers=12, winners=2)
    account = ok(f"/artisans/{artisan}/account")
    assert (account["earned"], account["paid"]) == (5330, 500), account
    assert ok(f"/orders/{order}")["finished"] == 18


def race_faults_releases_and_repairs():
    artisan, order, line = inlaid_line(20)
    found = {**FINDING, "pieces": 8}
    fault = race(f"/lines/{line}/faults", found, callers=12, winners=2)[0]["id"]
    race(f"/faults/{fault}/slips", {"artisan_id": artisan, "pieces": 3}, callers=12, winners=2)
    race(f"/faults/{fault}/releases", {"pieces": 1}, callers=12, winners=2)
    returned = {"line_id": line, "stage": "carving", "fault_id": fault, "accepted": 1}
    race(f"/artisans/{artisan}/returns", returned, callers=12, winners=6)

    shown = ok(f"/orders/{order}")["lines"][0]
    assert (shown["in_repair"], [stage["ready"] for stage in shown["stages"]]) == (8, [0, 6, 6]), shown


def race_cancellations():
    _, order, line = inlaid_line(20)
    ok(f"/lines/{line}/spoilage", {"after_stage": "inlay", "pieces": 5})
    race(f"/lines/{line}/cancellations", {"pieces": 3}, callers=16, winners=6)

    shown = ok(f"/orders/{order}")["lines"][0]
    assert (shown["canceled"], shown["to_restart"], shown["stages"][2]["ready"]) == (18, 0, 2), shown


def race_spoilage_corrections_and_fault_cancellations():
    _, order, line = inlaid_line(20)
    ok(f"/lines/{line}/spoilage", {"after_stage": "inlay", "pieces": 10})
    fault = ok(f"/lines/{line}/faults", {**FINDING, "pieces": 10})["id"]
    race(f"/lines/{line}/spoilage-corrections", {"after_stage": "inlay", "pieces": 3}, callers=12, winners=3)
    race(f"/lines/{line}/cancellations", {"fault_id": fault, "pieces": 4}, callers=12, winners=2)

    shown = ok(f"/orders/{order}")["lines"][0]
    counts = [shown["to_restart"], shown["in_repair"], shown["canceled"], shown["stages"][2]["ready"]]
    assert counts == [1, 2, 8, 9], shown


def largest_return_payment_spoilage_and_restart():
    artisan, line, slip = largest_slip(MAX_RATE - 0.01)
    receipt = ok(f"{slip}/returns", {"accepted": MAX_PIECES, "note": LONGEST_NOTE})
    assert receipt["earned"] == 999_999_990_000
    ok(f"/artisans/{artisan}/payments", {"amount": 999_999_990_000})
    ok(f"/lines/{line}/spoilage", {"after_stage": "carving", **MOST_PIECES})
    assert ok(f"/lines/{line}/restarts", MOST_PIECES)["line"]["to_restart"] == 0


def largest_slip_and_payment_corrections():
    artisan, _, slip = largest_slip(MAX_RATE)
    for count in ["accepted", "written_off"]:
        pieces = {count: MAX_PIECES, "note": LONGEST_NOTE}
        earned = ok(f"{slip}/returns", pieces)["earned"]
        if earned > 0:
            ok(f"/artisans/{artisan}/payments", {"amount": int(earned)})
            ok(f"/artisans/{artisan}/payment-corrections", {"amount": int(earned)})
        receipt = ok(f"{slip}/corrections", pieces)
        assert (receipt["slip"]["still_out"], receipt["account"]["earned"]) == (MAX_PIECES, 0)


def largest_fault_release_and_repair():
    artisan, order, line = inlaid_line(MAX_PIECES)
    found = {**FINDING, **MOST_PIECES}
    false_alarm = ok(f"/lines/{line}/faults", found)["id"]
    ok(f"/faults/{false_alarm}/releases", {"pieces": MAX_PIECES})

    fault = ok(f"/lines/{line}/faults", found)["id"]
    slip = ok(f"/faults/{fault}/slips", {"artisan_id": artisan, "rate": MAX_RATE, "pieces": MAX_PIECES})
    for count in ["accepted", "written_off"]:
        ok(f"/slips/{slip['number']}/returns", {count: MAX_PIECES})
        assert ok(f"/orders/{order}")["in_repair"] == 0
        ok(f"/slips/{slip['number']}/corrections", {count: MAX_PIECES})
        assert ok(f"/faults/{fault}")["still_out"] == MAX_PIECES


def largest_cancellation():
    _, order, line = inlaid_line(MAX_PIECES)
    ok(f"/lines/{line}/spoilage", {"after_stage": "inlay", "pieces": 600_000})
    ok(f"/lines/{line}/restarts", {"pieces": 300_000})
    ok(f"/lines/{line}/cancellations", MOST_PIECES)
    assert ok(f"/orders/{order}")["canceled"] == MAX_PIECES
    assert ok(f"/work?order_id={order}")["items"] == []


def largest_spoilage_correction_and_fault_cancellation():
    _, order, line = inlaid_line(MAX_PIECES)
    for path in ["spoilage", "spoilage-corrections"]:
        ok(f"/lines/{line}/{path}", {"after_stage": "inlay", **MOST_PIECES})
    fault = ok(f"/lines/{line}/faults", {**FINDING, **MOST_PIECES})["id"]
    ok(f"/lines/{line}/cancellations", {"fault_id": fault, **MOST_PIECES})
    assert ok(f"/orders/{order}")["canceled"] == ok(f"/faults/{fault}")["canceled"] == MAX_PIECES


def largest_order(stages):
    line = {"item": "p", "pieces": 1, "stages": stages}
    count = (MAX_BODY - 30) // (len(encode(line)) + 1)
    order = ok("/orders", {"customer": "A", "lines": [line] * count})
    assert len(ok(f"/orders/{order['id']}")["lines"]) == count
    assert call("/orders", {"customer": "A", "lines": [line] * (count + 2)})[0] == 413


def return_across_many_slips(count):
    artisan = add_artisan()
    order, line = add_order(count * 2, STAGES)
    for _ in range(count):
        send(artisan, line, "carving", 2)
    assert len(ok(f"/orders/{order}")["lines"][0]["holders"][0]["slips"]) == count

    returned = {"line_id": line, "stage": "carving", "accepted": count, "rework": count}
    assert len(ok(f"/artisans/{artisan}/returns", returned)["returns"]) == count
    assert ok(f"/artisans/{artisan}/account")["due"] == count * RATES["carving"]


def repair_across_many_slips(count):
    artisan, order, line = inlaid_line(count * 2)
    fault = ok(f"/lines/{line}/faults", {**FINDING, "pieces": count * 2})["id"]
    for _ in range(count):
        ok(f"/faults/{fault}/slips", {"artisan_id": artisan, "pieces": 2})

    returned = {"line_id": line, "stage": "carving", "accepted": count, "rework": count}
    status, refusal = call(f"/artisans/{artisan}/returns", returned)
    assert (status, json.loads(refusal)["code"]) == (409, "holds_repairs")
    assert len(ok(f"/artisans/{artisan}/returns", {**returned, "fault_id": fault})["returns"]) == count
    assert ok(f"/orders/{order}")["in_repair"] == count


def timed(step, *arguments):
    began = time.monotonic()
    step(*arguments)
    print(f"{step.__name__}: {time.monotonic() - began:.2f} s", flush=True)


servers = []
try:
    for port in PORTS:
        settings = {**os.environ, "PORT": str(port), "OWNER_TOKEN": TOKEN}
        with open(f"server-{port}.log", "w") as log:
            servers.append(subprocess.Popen([os.environ["PROGRAM"]], env=settings, stderr=log))
        wait_until_up(port)

    timed(race_slips_returns_payments_and_corrections)
    timed(race_faults_releases_and_repairs)
    timed(race_cancellations)
    timed(race_spoilage_corrections_and_fault_cancellations)
    timed(largest_return_payment_spoilage_and_restart)
    timed(largest_slip_and_payment_corrections)
    timed(largest_fault_release_and_repair)
    timed(largest_cancellation)
    timed(largest_spoilage_correction_and_fault_cancellation)
    timed(largest_order, STAGES[:1])
    timed(largest_order, STAGES)
    timed(return_across_many_slips, 1000)
    timed(repair_across_many_slips, 1000)
finally:
    for server in servers:
        server.terminate()
        server.wait()
