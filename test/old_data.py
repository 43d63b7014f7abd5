#!/usr/bin/env python3
"""Opens a dictionary that was saved before meanings could travel, and expects the same answers.

old_data/data.zip is that version's data folder. It has merges, splits, a withdrawal, a renumbering,
and contributions of each kind and status. Each line of old_data/answers.txt is a path, and then
that version's reply to it.
"""
import contextlib
import json
import os
import pathlib
import subprocess
import urllib.request
import zipfile

SAVED = pathlib.Path(__file__).parent / "old_data"
ANSWERS = dict(line.split(" ", 1) for line in (SAVED / "answers.txt").read_text().splitlines())
headers = {"content-type": "application/json"}


def call(path, body=None):
    data = None if body is None else json.dumps(body).encode()
    request = urllib.request.Request(os.environ["URL"] + path, data, headers)
    with urllib.request.urlopen(request, timeout=60) as reply:
        return reply.read().decode().strip()


@contextlib.contextmanager
def server():
    with subprocess.Popen([os.environ["PROGRAM"]], stdout=subprocess.PIPE) as process:
        try:
            process.stdout.readline()  # It says that it's ready.
            session = json.loads(call("/login", {"name": "admin", "password": "a long password"}))
            headers["authorization"] = "Bearer " + session["token"]
            yield
        finally:
            process.kill()
            headers.pop("authorization", None)


os.mkdir("data", 0o700)
zipfile.ZipFile(SAVED / "data.zip").extractall("data")

# The second start reads whatever the first one saved.
for _ in range(2):
    with server():
        for path, answer in ANSWERS.items():
            assert call(path) == answer, (path, call(path), answer)
