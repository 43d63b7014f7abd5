#!/usr/bin/env python3
"""Has a part keep the most that it can, in the built server, where a change has a limit on its time.

The meaning was merged from 899 others, and its 100 parts fill the entry's history. It has 5,000 of
the longest examples, and 5,000 cross-references point at it. The examples name the last of the
keeping part's 200 regions.
"""
import contextlib
import json
import os
import subprocess
import urllib.request

ADMIN = {"name": "admin", "password": "a long password"}
LONGEST_TEXT = "\x01" * 2000  # JSON takes six bytes for each of these.
GLOSS = {"gloss": LONGEST_TEXT}
REGIONS = [f"{i:032}" for i in range(200)]
headers = {"content-type": "application/json"}


def call(path, body=None, method=None):
    data = None if body is None else json.dumps(body).encode()
    request = urllib.request.Request(os.environ["URL"] + path, data, headers, method=method)
    with urllib.request.urlopen(request, timeout=60) as reply:
        return json.load(reply)


@contextlib.contextmanager
def server():
    env = {**os.environ, "ADMIN_NAME": ADMIN["name"], "ADMIN_PASSWORD": ADMIN["password"]}
    with subprocess.Popen([os.environ["PROGRAM"]], env=env, stdout=subprocess.PIPE) as process:
        try:
            process.stdout.readline()  # It says that it's ready.
            headers["authorization"] = "Bearer " + call("/login", ADMIN)["token"]
            yield
        finally:
            process.kill()
            headers.pop("authorization", None)


def meaning_ids(entry):
    return [meaning["id"] for meaning in entry["meanings"]]


def entry_with_899_meanings():
    entry = call("/entries", {"headword": "qucha", "meanings": [{"gloss": "a"}] * 99})
    for _ in range(8):
        other = call("/entries", {"headword": "qocha", "meanings": [{"gloss": "a"}] * 100})
        entry = call(f"/entries/{other['id']}/join", {"into": entry["id"]})
    return entry


with server():
    for code in REGIONS:
        call(f"/regions/{code}", {"name": "a"}, "PUT")
    qucha = entry_with_899_meanings()
    yaku = call("/entries", {"headword": "yaku", "meanings": [GLOSS]})
    sources, [water] = meaning_ids(qucha), meaning_ids(yaku)
    whole = call(f"/entries/{qucha['id']}/merge", {"meanings": sources, **GLOSS})

    example = {"type": "example", "sentence": LONGEST_TEXT, "translation": LONGEST_TEXT}
    example["region"] = REGIONS[-1]
    items = []
    for i in range(5000):
        source = sources[i % len(sources)]
        reference = {"type": "reference", "target": source}
        items.append({"key": f"{i}".rjust(200, "e"), "meaning": source, "content": example})
        items.append({"key": f"{i}".rjust(200, "r"), "meaning": water, "content": reference})
    for at in range(0, len(items), 250):
        call("/contributions", {"contributions": items[at : at + 250]})

    parts = [GLOSS] * 99 + [{**GLOSS, "regions": REGIONS, "keeps": True}]
    call(f"/meanings/{meaning_ids(whole)[0]}/split", {"parts": parts})

# All of it is really on the disk.
with server():
    assert call("/waiting")["contributions"] == []
    assert len(call(f"/entries/{qucha['id']}")["meanings"][99]["examples"]) == 5000
    references = call(f"/entries/{yaku['id']}")["meanings"][0]["references"]
    assert [reference["target"]["number"] for reference in references] == [100] * 5000
