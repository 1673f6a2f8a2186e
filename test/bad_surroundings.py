#!/usr/bin/env python3
"""Checks what the dispatcher says with no PAGER_URL, and with a folder as its standard input."""
import json
import os
import subprocess

COMMAND = [os.environ["PROGRAM"], "roster.json", "bookings.jsonl", "--rest", "10h"]


def run(stdin, **settings):
    environment = {name: value for name, value in os.environ.items() if name != "PAGER_URL"}
    environment.update(settings, PAGER_TOKEN="placeholder-token")
    return subprocess.run(COMMAND, env=environment, stdin=stdin, capture_output=True, text=True, timeout=30)


with open("roster.json", "w") as file:
    json.dump([{"name": "ann", "classes": ["cargo"]}], file)

unset = run(subprocess.DEVNULL)
assert unset.returncode == 2 and "PAGER_URL" in unset.stderr and unset.stdout == "", unset
assert not os.path.exists("bookings.jsonl")

unreadable = run(os.open(".", os.O_RDONLY), PAGER_URL=os.environ["URL"])
assert unreadable.returncode == 3 and "can't read arrivals" in unreadable.stderr and unreadable.stdout == "", unreadable
