#!/usr/bin/env python3
"""Tries the built server on real sockets and files, with the largest inputs that it allows.

PROGRAM is its path, and PORT is free. Each check works with people and orders of its own, kills the
server, and sees what's left. They share the data folder, so the later ones run on a large store.
"""
import http.client
import itertools
import json
import os
import secrets
import subprocess
from collections import Counter
from concurrent.futures import ThreadPoolExecutor
from contextlib import closing

OWNER = secrets.token_hex(16)
LONGEST_REASON = "🪟" * 2_000
MENDED_ADDRESS = "🚪" * 500
LARGEST_RULES = [{"name": "🪟" * 100, "min_area_cm2": 4_000_000}] * 100


class Server:
    def __enter__(self):
        self.start()
        return self

    def __exit__(self, *_):
        self.kill()

    def start(self):
        self.process = subprocess.Popen(
            [os.environ["PROGRAM"]], stdout=subprocess.PIPE, env={**os.environ, "OWNER_TOKEN": OWNER}
        )
        assert self.process.stdout.readline(), "the server didn't start"

    def kill(self):
        self.process.kill()
        self.process.wait()

    def crash_and_restart(self):
        """Leaves the server with only what had reached the disk."""
        self.kill()
        self.start()

    def send(self, token, method, path, body):
        headers = {"authorization": f"Bearer {token}", "content-type": "application/json"}
        sent = None if body is None else json.dumps(body, ensure_ascii=False).encode()
        with closing(http.client.HTTPConnection("127.0.0.1", os.environ["PORT"], timeout=60)) as link:
            link.request(method, path, sent, headers)
            response = link.getresponse()
            text = response.read()
        return response.status, json.loads(text) if text else None

    def call(self, token, method, path, body=None, status=200):
        got, reply = self.send(token, method, path, body)
        assert got == status, (method, path, got, reply)
        return reply

    def list(self, token, path):
        cursor = ""
        while cursor is not None:
            page = self.call(token, "GET", f"{path}?limit=200&from={cursor}")
            yield from page["items"]
            cursor = page.get("next")

    def hire(self, role):
        return self.call(OWNER, "POST", "/people", {"name": "🪟" * 100, "role": role}, 201)["token"]

    def set_rules(self, staff, rules, status=200):
        _, shown = self.send(staff, "GET", "/hazard-rules", None)
        self.call(staff, "PUT", "/hazard-rules", {"revision": shown.get("revision", 0), "rules": rules}, status)

    def submit(self, installer):
        return self.call(installer, "POST", "/orders", details(20_000), 201)["id"]

    def step(self, token, order_id, name, revision, status=200, **body):
        return self.call(token, "POST", f"/orders/{order_id}/{name}", {"revision": revision, **body}, status)

    def confirm_and_cut(self, surveyor, staff, order_id, revision):
        """Returns the cut order's revision."""
        self.step(surveyor, order_id, "confirm", revision)
        self.step(staff, order_id, "approve", revision + 1)
        return self.step(staff, order_id, "cut", revision + 2)["revision"]


def size(width):
    return {"width_mm": width, "height_mm": 20_000}


def details(width):
    location = {"address": "🪟" * 500, "setting": "overhead", "sill_mm": 0, "door_distance_mm": 1_000_000}
    return {"opening": {"kind": "door", "size": size(width), "location": location}, "glass": "laminated"}


def check_limit_on_waiting_orders(server):
    installer, surveyor = server.hire("installer"), server.hire("surveyor")
    with ThreadPoolExecutor(16) as pool:
        order_ids = list(pool.map(server.submit, [installer] * 10_000))
    server.call(installer, "POST", "/orders", details(20_000), 409)

    # A survey makes room for just one more.
    surveyed_id, mended_id = order_ids[:2]
    server.step(surveyor, surveyed_id, "confirm", 1)
    order_ids.append(server.submit(installer))
    server.call(installer, "POST", "/orders", details(20_000), 409)

    # An installer who is at the limit can still mend an address.
    server.step(installer, mended_id, "readdress", 1, address=MENDED_ADDRESS)

    server.crash_and_restart()
    assert [order["id"] for order in server.list(installer, "/orders")] == sorted(order_ids)
    mended = server.call(installer, "GET", f"/orders/{mended_id}")
    assert mended["details"]["opening"]["location"]["address"] == MENDED_ADDRESS


def check_largest_page(server):
    """Orders this large fill a page before it has 200 of them."""
    installer, surveyor, staff = map(server.hire, ["installer", "surveyor", "staff"])
    for _ in range(201):
        server.submit(installer)
    server.set_rules(staff, LARGEST_RULES + LARGEST_RULES[:1], 400)
    server.set_rules(staff, LARGEST_RULES)

    server.crash_and_restart()
    page = server.call(surveyor, "GET", "/orders?stage=submitted&limit=200")
    assert {len(order["hazards"]) for order in page["items"]} == {100} and page["next"]


def check_largest_debit(server):
    installer, surveyor, staff = map(server.hire, ["installer", "surveyor", "staff"])
    server.set_rules(staff, LARGEST_RULES)
    order_id = server.submit(installer)
    revision = server.confirm_and_cut(surveyor, staff, order_id, 1)
    remade = server.step(staff, order_id, "remake", revision, 201, details=details(1), measured_pane=size(20_000))
    server.call(installer, "POST", f"/debits/{order_id}/dispute", {"reason": LONGEST_REASON})

    server.crash_and_restart()
    assert [order["id"] for order in server.list(installer, "/orders")] == [order_id, remade["replacement"]["id"]]
    assert server.call(installer, "GET", f"/accounts/{remade['debit']['payer']}")["total"] == 56_000
    assert server.call(OWNER, "GET", "/disputes")["items"][0]["id"] == order_id


def check_long_history(server):
    """A debit is passed to a surveyor who is named only in the second of 1,004 entries."""
    installer, first_surveyor, last_surveyor, staff = map(server.hire, ["installer", "surveyor", "surveyor", "staff"])
    server.set_rules(staff, [])
    order_id = server.submit(installer)
    first_surveyor_id = server.step(first_surveyor, order_id, "confirm", 1)["surveyor"]
    for width in range(2, 1_000):
        server.step(staff, order_id, "amend", revision=width, details=details(width))

    revision = server.confirm_and_cut(last_surveyor, staff, order_id, 1_000)
    tempered = {**details(999), "glass": "tempered"}
    remade = server.step(staff, order_id, "remake", revision, 201, details=tempered, measured_pane=size(999))
    server.call(installer, "POST", f"/debits/{order_id}/dispute", {"reason": LONGEST_REASON})
    server.call(OWNER, "POST", f"/debits/{order_id}/ruling", {"ruling": "passed", "to": first_surveyor_id})

    server.crash_and_restart()
    history = server.list(installer, f"/orders/{order_id}/history")
    assert [entry["revision"] for entry in history] == list(range(1, 1_005))
    account = server.call(first_surveyor, "GET", f"/accounts/{first_surveyor_id}")
    assert account["total"] == remade["debit"]["amount"]


def check_flood_of_changes(server):
    """One installer changes 16 orders at once, each until it's refused, and holds up nobody else."""
    flooder, bystander = server.hire("installer"), server.hire("installer")
    changes = [("readdress", {"address": MENDED_ADDRESS}), ("amend", {"details": details(20_000)})]

    def flood(_):
        order_id = server.submit(flooder)
        for revision, (step, body) in enumerate(itertools.cycle(changes), start=1):
            status, reply = server.send(flooder, "POST", f"/orders/{order_id}/{step}", {"revision": revision, **body})
            if status != 200:
                assert (status, reply["error"]) == (409, "too_many_changes"), reply
                return order_id

    with ThreadPoolExecutor(16) as pool:
        order_ids = list(pool.map(flood, range(16)))
    server.step(bystander, server.submit(bystander), "readdress", 1, address=MENDED_ADDRESS)

    # The flood may have run past midnight, so this goes by each entry's day.
    server.crash_and_restart()
    entries = [entry for order_id in order_ids for entry in server.list(flooder, f"/orders/{order_id}/history")]
    by_day = Counter(entry["at"][:10] for entry in entries if entry["step"] != "submit")
    assert by_day[max(by_day)] == max(by_day.values()) == 1_000, by_day


def main():
    with Server() as server:
        check_limit_on_waiting_orders(server)
        check_largest_page(server)
        check_largest_debit(server)
        check_long_history(server)
        check_flood_of_changes(server)

        server.process.terminate()
        assert server.process.wait(20) == 0, "the server didn't stop cleanly"


main()
