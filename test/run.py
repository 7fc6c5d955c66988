#!/usr/bin/env python3
"""Tries the built server on real sockets and files, with the largest inputs that it allows.

PROGRAM is its path, and PORT is free.
"""
import http.client
import itertools
import json
import os
import secrets
import subprocess
from collections import Counter
from concurrent.futures import ThreadPoolExecutor
from contextlib import closing

OWNER = secrets.token_hex(16)
AMENDED = 1_000  # the revision at which the long history's amendments end


class Server:
    def __init__(self):
        self.process = subprocess.Popen(
            [os.environ["PROGRAM"]], stdout=subprocess.PIPE, env={**os.environ, "OWNER_TOKEN": OWNER}
        )
        assert self.process.stdout.readline(), "the server didn't start"

    def __enter__(self):
        return self

    def __exit__(self, *_):
        self.process.kill()
        self.process.wait()

    def send(self, token, method, path, body):
        headers = {"authorization": f"Bearer {token}", "content-type": "application/json"}
        sent = None if body is None else json.dumps(body, ensure_ascii=False).encode()
        with closing(http.client.HTTPConnection("127.0.0.1", os.environ["PORT"], timeout=60)) as link:
            link.request(method, path, sent, headers)
            response = link.getresponse()
            text = response.read()
        return response.status, json.loads(text) if text else None

    def call(self, token, method, path, body=None, status=200):
        got, reply = self.send(token, method, path, body)
        assert got == status, (method, path, got, reply)
        return reply

    def list(self, token, path):
        cursor = ""
        while cursor is not None:
            page = self.call(token, "GET", f"{path}?limit=200&from={cursor}")
            yield from page["items"]
            cursor = page.get("next")

    def hire(self, role):
        return self.call(OWNER, "POST", "/people", {"name": "🪟" * 100, "role": role}, 201)["token"]


def size(width):
    return {"width_mm": width, "height_mm": 20_000}


def details(width):
    location = {"address": "🪟" * 500, "setting": "overhead", "sill_mm": 0, "door_distance_mm": 1_000_000}
    return {"opening": {"kind": "door", "size": size(width), "location": location}, "glass": "laminated"}


with Server() as server:
    installer, surveyor, staff = map(server.hire, ["installer", "surveyor", "staff"])

    def submit(_):
        return server.call(installer, "POST", "/orders", details(20_000), 201)["id"]

    with ThreadPoolExecutor(16) as pool:
        ids = list(pool.map(submit, range(10_000)))
    server.call(installer, "POST", "/orders", details(20_000), 409)

    rules = [{"name": "🪟" * 100, "min_area_cm2": 4_000_000}] * 100
    server.call(staff, "PUT", "/hazard-rules", {"revision": 0, "rules": rules + rules[:1]}, 400)
    server.call(staff, "PUT", "/hazard-rules", {"revision": 0, "rules": rules})
    page = server.call(surveyor, "GET", "/orders?stage=submitted&limit=200")
    assert len(page["items"][0]["hazards"]) == 100 and page["next"]

    order, debit = f"/orders/{ids[0]}", f"/debits/{ids[0]}"
    server.call(surveyor, "POST", f"{order}/confirm", {"revision": 1})
    server.call(staff, "POST", f"{order}/approve", {"revision": 2})
    server.call(staff, "POST", f"{order}/cut", {"revision": 3})
    remake = {"revision": 4, "details": details(1), "measured_pane": size(20_000)}
    payer = server.call(staff, "POST", f"{order}/remake", remake, 201)["debit"]["payer"]
    server.call(installer, "POST", f"{debit}/dispute", {"reason": "🪟" * 2_000})
    server.call(staff, "PUT", "/hazard-rules", {"revision": 1, "rules": []})

    # An order with a long history, whose surveyor is then named only in its second entry.
    long_id = ids[1]
    order, debit = f"/orders/{long_id}", f"/debits/{long_id}"
    surveyor_id = server.call(surveyor, "POST", f"{order}/confirm", {"revision": 1})["surveyor"]
    for revision in range(2, AMENDED):
        server.call(staff, "POST", f"{order}/amend", {"revision": revision, "details": details(revision)})
    server.call(server.hire("surveyor"), "POST", f"{order}/confirm", {"revision": AMENDED})
    server.call(staff, "POST", f"{order}/approve", {"revision": AMENDED + 1})
    server.call(staff, "POST", f"{order}/cut", {"revision": AMENDED + 2})
    tempered = {**details(AMENDED - 1), "glass": "tempered"}
    remake = {"revision": AMENDED + 3, "details": tempered, "measured_pane": size(AMENDED - 1)}
    amount = server.call(staff, "POST", f"{order}/remake", remake, 201)["debit"]["amount"]
    server.call(installer, "POST", f"{debit}/dispute", {"reason": "🪟" * 2_000})
    server.call(OWNER, "POST", f"{debit}/ruling", {"ruling": "passed", "to": surveyor_id})

    # An installer who is at the limit on waiting orders can still mend an address.
    ids.append(submit(None))
    server.call(installer, "POST", "/orders", details(20_000), 409)
    mended = {"revision": 1, "address": "🚪" * 500}
    server.call(installer, "POST", f"/orders/{ids[2]}/readdress", mended)

    # Another installer changes 16 orders at once, each until it's refused.
    flooder = server.hire("installer")

    def flood(_):
        order = "/orders/" + server.call(flooder, "POST", "/orders", details(20_000), 201)["id"]
        for revision in itertools.count(1):
            if revision % 2:
                step, body = "readdress", {"address": "🚪" * 500}
            else:
                step, body = "amend", {"details": details(20_000)}
            status, reply = server.send(flooder, "POST", f"{order}/{step}", {"revision": revision, **body})
            if status != 200:
                assert (status, reply["error"]) == (409, "too_many_changes"), reply
                return order

    with ThreadPoolExecutor(16) as pool:
        flooded = list(pool.map(flood, range(16)))
    server.call(installer, "POST", f"/orders/{ids[3]}/readdress", mended)

# The first server was killed, so this one has only what reached the disk.
with Server() as server:
    assert [item["id"] for item in server.list(installer, "/orders") if "replaces" not in item] == sorted(ids)
    history = server.list(installer, f"/orders/{long_id}/history")
    assert [entry["revision"] for entry in history] == list(range(1, AMENDED + 5))
    assert server.call(surveyor, "GET", f"/accounts/{surveyor_id}")["total"] == amount
    assert server.call(installer, "GET", f"/accounts/{payer}")["total"] == 56_000
    shown = server.call(installer, "GET", f"/orders/{ids[2]}")
    assert shown["details"]["opening"]["location"]["address"] == mended["address"]
    assert server.call(OWNER, "GET", "/disputes")["items"][0]["id"] == ids[0]

    # The flood may have run past midnight, so this goes by each entry's day.
    entries = [entry for order in flooded for entry in server.list(flooder, f"{order}/history")]
    by_day = Counter(entry["at"][:10] for entry in entries if entry["step"] != "submit")
    assert by_day[max(by_day)] == max(by_day.values()) == 1_000, by_day

    server.process.terminate()
    assert server.process.wait(20) == 0, "the server didn't stop cleanly"
