#!/usr/bin/env python3
"""Reads a dictionary, and then an entry, many times as it grows, so that some reads end just as
they reach the CPU limit.

Run it as: stet build && slow/large_reads.py tmp/main
"""
import contextlib
import pathlib
import random
import socket
import sys
import tempfile
from concurrent.futures import ThreadPoolExecutor

sys.path.insert(0, str(pathlib.Path(__file__).parent.parent / "test"))
from serving import ADDS_ADMIN, LONGEST_TEXT, server


def read_as_entry_grows(admin):
    entry = admin.post("/entries", {"headword": "yaku", "meanings": [{"gloss": "a"}]})
    content = {"type": "example", "sentence": LONGEST_TEXT, "translation": LONGEST_TEXT}
    example = {"meaning": entry["meanings"][0]["id"], "content": content}
    for batch in range(40):
        items = [{"key": f"{batch} {i}", **example} for i in range(125)]
        admin.post("/contributions", {"contributions": items})
        for path in ["/editions/quito", f"/entries/{entry['id']}"] * 3:
            admin.anonymous().send("GET", path)


def read_as_dictionary_grows(admin):
    def add_entry(_):
        headword = "".join(random.choices("achiklmnpqrstuwy", k=6))
        admin.post("/entries", {"headword": headword, "meanings": [{"gloss": "water"}]})

    size = 0
    for wanted in range(30_000, 100_001, 5_000):
        with ThreadPoolExecutor(16) as pool:
            list(pool.map(add_entry, range(wanted - size)))
        size = wanted
        for _ in range(40):
            assert admin.anonymous().get("/editions/quito")["total"] == size


@contextlib.contextmanager
def new_dictionary():
    with socket.create_server(("127.0.0.1", 0)) as probe:
        port = probe.getsockname()[1]
    with tempfile.TemporaryDirectory() as folder:
        with server(sys.argv[1], PORT=str(port), DATA=folder, **ADDS_ADMIN) as admin:
            admin.put("/regions/quito", {"name": "Quito"})
            yield admin


with new_dictionary() as admin:
    read_as_dictionary_grows(admin)
with new_dictionary() as admin:
    read_as_entry_grows(admin)
