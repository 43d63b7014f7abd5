#!/usr/bin/env python3
"""Reads an entry many times as it grows, so that some reads end just short of the CPU limit.

Run it as: stet build && slow/large_reads.py tmp/main
"""
import json
import socket
import subprocess
import sys
import tempfile
import urllib.request

ADMIN = {"name": "admin", "password": "a long password"}
LONGEST_TEXT = "\x01" * 2000  # JSON takes six bytes for each of these.

with socket.create_server(("127.0.0.1", 0)) as probe:
    port = probe.getsockname()[1]
headers = {"content-type": "application/json"}


def call(method, path, body=None):
    """Returns the reply's body, and raises an error unless its status is 2xx."""
    data = None if body is None else json.dumps(body).encode()
    request = urllib.request.Request(f"http://127.0.0.1:{port}{path}", data, headers, method=method)
    with urllib.request.urlopen(request, timeout=60) as reply:
        return reply.read()


def read_as_it_grows():
    headers["authorization"] = "Bearer " + json.loads(call("POST", "/login", ADMIN))["token"]
    call("PUT", "/regions/quito", {"name": "Quito"})
    entry = json.loads(call("POST", "/entries", {"headword": "yaku", "meanings": [{"gloss": "a"}]}))
    content = {"type": "example", "sentence": LONGEST_TEXT, "translation": LONGEST_TEXT}
    example = {"meaning": entry["meanings"][0]["id"], "content": content}
    for batch in range(40):
        items = [{"key": f"{batch} {i}", **example} for i in range(125)]
        call("POST", "/contributions", {"contributions": items})
        for path in ["/editions/quito", f"/entries/{entry['id']}"] * 3:
            call("GET", path)


with tempfile.TemporaryDirectory() as folder:
    settings = {
        "PORT": str(port),
        "DATA": folder,
        "ADMIN_NAME": ADMIN["name"],
        "ADMIN_PASSWORD": ADMIN["password"],
    }
    with subprocess.Popen([sys.argv[1]], env=settings, stdout=subprocess.PIPE) as server:
        try:
            server.stdout.readline()  # It says that it's ready.
            read_as_it_grows()
        finally:
            server.terminate()
