#!/usr/bin/env python3
"""Reads a dictionary, and then an entry, many times as it grows, so that some reads end just as
they reach the CPU limit.

Run it as: stet build && slow/large_reads.py tmp/main
"""
import contextlib
import json
import random
import socket
import subprocess
import sys
import tempfile
import urllib.request
from concurrent.futures import ThreadPoolExecutor

ADMIN = {"name": "admin", "password": "a long password"}
LONGEST_TEXT = "\x01" * 2000  # JSON takes six bytes for each of these.

with socket.create_server(("127.0.0.1", 0)) as probe:
    port = probe.getsockname()[1]
headers = {"content-type": "application/json"}


def call(method, path, body=None):
    """Returns the reply's body, and raises an error unless its status is 2xx."""
    data = None if body is None else json.dumps(body).encode()
    sent = {} if method == "GET" else headers  # Readers needn't sign in.
    request = urllib.request.Request(f"http://127.0.0.1:{port}{path}", data, sent, method=method)
    with urllib.request.urlopen(request, timeout=60) as reply:
        return reply.read()


def read_as_entry_grows():
    entry = json.loads(call("POST", "/entries", {"headword": "yaku", "meanings": [{"gloss": "a"}]}))
    content = {"type": "example", "sentence": LONGEST_TEXT, "translation": LONGEST_TEXT}
    example = {"meaning": entry["meanings"][0]["id"], "content": content}
    for batch in range(40):
        items = [{"key": f"{batch} {i}", **example} for i in range(125)]
        call("POST", "/contributions", {"contributions": items})
        for path in ["/editions/quito", f"/entries/{entry['id']}"] * 3:
            call("GET", path)


def read_as_dictionary_grows():
    def add_entry(_):
        headword = "".join(random.choices("achiklmnpqrstuwy", k=6))
        call("POST", "/entries", {"headword": headword, "meanings": [{"gloss": "water"}]})

    size = 0
    for wanted in range(30_000, 100_001, 5_000):
        with ThreadPoolExecutor(16) as pool:
            list(pool.map(add_entry, range(wanted - size)))
        size = wanted
        for _ in range(40):
            assert json.loads(call("GET", "/editions/quito"))["total"] == size


@contextlib.contextmanager
def new_dictionary():
    with tempfile.TemporaryDirectory() as folder:
        settings = {
            "PORT": str(port),
            "DATA": folder,
            "ADMIN_NAME": ADMIN["name"],
            "ADMIN_PASSWORD": ADMIN["password"],
        }
        with subprocess.Popen([sys.argv[1]], env=settings, stdout=subprocess.PIPE) as server:
            try:
                server.stdout.readline()  # It says that it's ready.
                token = json.loads(call("POST", "/login", ADMIN))["token"]
                headers["authorization"] = "Bearer " + token
                call("PUT", "/regions/quito", {"name": "Quito"})
                yield
            finally:
                server.terminate()
                headers.pop("authorization", None)


with new_dictionary():
    read_as_dictionary_grows()
with new_dictionary():
    read_as_entry_grows()
