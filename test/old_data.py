#!/usr/bin/env python3
"""Opens a dictionary that was saved before meanings could travel, and expects the same answers.

old_data/data.zip is that version's data folder. It has merges, splits, a withdrawal, a renumbering,
and contributions of each kind and status. Each line of old_data/answers.txt is a path, and then
that version's reply to it.
"""
import os
import pathlib
import zipfile

from serving import server

SAVED = pathlib.Path(__file__).parent / "old_data"
ANSWERS = dict(line.split(" ", 1) for line in (SAVED / "answers.txt").read_text().splitlines())

os.mkdir("data", 0o700)
zipfile.ZipFile(SAVED / "data.zip").extractall("data")

# The second start reads whatever the first one saved.
for _ in range(2):
    with server(os.environ["PROGRAM"]) as admin:
        for path, answer in ANSWERS.items():
            reply = admin.send("GET", path).decode().strip()
            assert reply == answer, (path, reply, answer)
