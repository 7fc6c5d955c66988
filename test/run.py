#!/usr/bin/env python3
"""Tries the built server on real sockets and files. PROGRAM is its path, and PORT is free."""
import http.client
import json
import os
import secrets
import subprocess

OWNER = secrets.token_hex(16)


class Server:
    def __init__(self):
        self.process = subprocess.Popen(
            [os.environ["PROGRAM"]], stdout=subprocess.PIPE, env={**os.environ, "OWNER_TOKEN": OWNER}
        )
        assert self.process.stdout.readline(), "the server didn't start"
        self.connection = http.client.HTTPConnection("127.0.0.1", os.environ["PORT"], timeout=60)

    def __enter__(self):
        return self

    def __exit__(self, *_):
        self.process.kill()
        self.process.wait()

    def call(self, token, method, path, body=None, status=200):
        headers = {"authorization": f"Bearer {token}", "content-type": "application/json"}
        sent = None if body is None else json.dumps(body, ensure_ascii=False).encode()
        self.connection.request(method, path, sent, headers)
        response = self.connection.getresponse()
        text = response.read()
        assert response.status == status, (method, path, response.status, text)
        return json.loads(text) if text else None

    def hire(self, role):
        return self.call(OWNER, "POST", "/people", {"name": "🪟" * 100, "role": role}, 201)["token"]


with Server() as server:
    staff = server.hire("staff")

# The first server was killed, so this one has only what reached the disk.
with Server() as server:
    server.call(staff, "POST", "/people", {"name": "Bo", "role": "staff"}, 403)
    server.process.terminate()
    assert server.process.wait(20) == 0, "the server didn't stop cleanly"
