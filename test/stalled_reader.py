#!/usr/bin/env python3
"""Checks that offers expire and are withdrawn while nobody reads the log, as after `2>&1 | less`."""
import json
import os
import signal
import subprocess
import sys
import threading
import time

sys.dont_write_bytecode = True
from fake_pager import FakePager

COMMAND = [os.environ["PROGRAM"], "roster.json", "bookings.jsonl", "--rest", "10h", "--offer-time", "2s"]
ENVIRONMENT = {**os.environ, "PAGER_URL": os.environ["URL"], "PAGER_TOKEN": "placeholder-token"}
SHIP = {"id": "v1", "ship": "Aurora", "class": "cargo", "start": "2099-03-01T10:00:00Z", "end": "2099-03-01T12:00:00Z"}


def full_pipe():
    reader, writer = os.pipe()
    os.set_blocking(writer, False)
    try:
        while True:
            os.write(writer, b"\n")
    except BlockingIOError:
        os.set_blocking(writer, True)
    return reader, writer


def wait_until(is_true):
    deadline = time.monotonic() + 30
    while not is_true():
        assert time.monotonic() < deadline, "timed out"
        time.sleep(0.05)


with open("roster.json", "w") as file:
    json.dump([{"name": f"pilot{n}", "classes": ["cargo"]} for n in range(50)], file)

pager = FakePager(int(os.environ["PORT"]), answer=lambda page: None)
pager.puts_to_fail = 1  # This gives the dispatcher something to log.
threading.Thread(target=pager.serve_forever, daemon=True).start()

reader, writer = full_pipe()
process = subprocess.Popen(COMMAND, env=ENVIRONMENT, text=True, stdin=subprocess.PIPE, stdout=writer, stderr=writer)
os.close(writer)
try:
    process.stdin.write(json.dumps(SHIP) + "\n")
    process.stdin.close()
    wait_until(lambda: pager.pages("withdrawn") and pager.pages("open"))
    process.send_signal(signal.SIGTERM)
    wait_until(lambda: not pager.pages("open"))
    with open(reader) as pipe:
        output = pipe.read()
    assert process.wait(timeout=30) == 1, process.returncode
finally:
    process.kill()

assert "callout: can't page pilot0 about v1" in output and '"reason":"shutdown"' in output, output.strip()
