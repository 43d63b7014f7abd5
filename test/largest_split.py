#!/usr/bin/env python3
"""Has a part keep the most that it can, in the built server, where a change has a limit on its time.

The meaning was merged from 899 others, and its 100 parts fill the entry's history. It has 5,000 of
the longest examples, and 5,000 cross-references point at it. The examples name the last of the
keeping part's 200 regions.
"""
import os

from serving import ADDS_ADMIN, LONGEST_TEXT, server

GLOSS = {"gloss": LONGEST_TEXT}
REGIONS = [f"{i:032}" for i in range(200)]


def meaning_ids(entry):
    return [meaning["id"] for meaning in entry["meanings"]]


def entry_with_899_meanings(admin):
    entry = admin.post("/entries", {"headword": "qucha", "meanings": [{"gloss": "a"}] * 99})
    for _ in range(8):
        other = admin.post("/entries", {"headword": "qocha", "meanings": [{"gloss": "a"}] * 100})
        entry = admin.post(f"/entries/{other['id']}/join", {"into": entry["id"]})
    return entry


with server(os.environ["PROGRAM"], **ADDS_ADMIN) as admin:
    for code in REGIONS:
        admin.put(f"/regions/{code}", {"name": "a"})
    qucha = entry_with_899_meanings(admin)
    yaku = admin.post("/entries", {"headword": "yaku", "meanings": [GLOSS]})
    sources, [water] = meaning_ids(qucha), meaning_ids(yaku)
    whole = admin.post(f"/entries/{qucha['id']}/merge", {"meanings": sources, **GLOSS})

    example = {"type": "example", "sentence": LONGEST_TEXT, "translation": LONGEST_TEXT}
    example["region"] = REGIONS[-1]
    items = []
    for i in range(5000):
        source = sources[i % len(sources)]
        reference = {"type": "reference", "target": source}
        items.append({"key": f"{i}".rjust(200, "e"), "meaning": source, "content": example})
        items.append({"key": f"{i}".rjust(200, "r"), "meaning": water, "content": reference})
    for at in range(0, len(items), 250):
        admin.post("/contributions", {"contributions": items[at : at + 250]})

    parts = [GLOSS] * 99 + [{**GLOSS, "regions": REGIONS, "keeps": True}]
    admin.post(f"/meanings/{meaning_ids(whole)[0]}/split", {"parts": parts})

# All of it is really on the disk.
with server(os.environ["PROGRAM"], **ADDS_ADMIN) as admin:
    assert admin.get("/waiting")["contributions"] == []
    assert len(admin.get(f"/entries/{qucha['id']}")["meanings"][99]["examples"]) == 5000
    references = admin.get(f"/entries/{yaku['id']}")["meanings"][0]["references"]
    assert [reference["target"]["number"] for reference in references] == [100] * 5000
