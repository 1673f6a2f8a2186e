#!/usr/bin/env python3
"""Runs the built dispatcher over real sockets and pipes, for a port far busier than any real one."""
import collections
import datetime
import json
import os
import random
import signal
import subprocess
import sys
import threading
import time

sys.dont_write_bytecode = True
from fake_pager import FakePager

PILOTS, PAST_BOOKINGS, SHIPS, BACKLOG = 300, 100_000, 2_000, 10_000
HOUR = datetime.timedelta(hours=1)
REST = 10 * HOUR
NOW = datetime.datetime.now(datetime.timezone.utc)
COMMAND = [os.environ["PROGRAM"], "roster.json", "bookings.jsonl", "--rest", "10h", "--offer-time", "1s"]
ENVIRONMENT = {**os.environ, "PAGER_URL": os.environ["URL"], "PAGER_TOKEN": "placeholder-token"}
dice = random.Random(1)


def job(name, start, ship_class="cargo"):
    end = start + dice.randint(1, 4) * HOUR
    return {"id": name, "ship": name, "class": ship_class, "start": start.isoformat(), "end": end.isoformat()}


def json_lines(values):
    return "".join(json.dumps(value) + "\n" for value in values)


def ids(output, kind):
    return [event["job"]["id"] for event in map(json.loads, output.splitlines()) if event["event"] == kind]


def wait_until(is_true):
    deadline = time.monotonic() + 60
    while not is_true():
        assert time.monotonic() < deadline, "timed out"
        time.sleep(0.05)


def write_roster_and_history():
    with open("roster.json", "w") as file:
        json.dump([{"name": f"pilot{n}", "classes": ["cargo"] + ["tanker"] * (n % 3 == 0)} for n in range(PILOTS)], file)
    with open("bookings.jsonl", "w") as file:
        file.write(json_lines(
            {"offer": f"past-{n}", "pilot": f"pilot{n % PILOTS}", "rest_seconds": 36000,
             "job": job(f"past{n}", NOW - (2 + n // PILOTS) * 24 * HOUR)}
            for n in range(PAST_BOOKINGS)))


def check_a_flood_of_ships(pager):
    pager.answer = lambda page: dice.choices(["accepted", "declined", None], [18, 1, 1])[0]
    jobs = [job(f"ship{n}", NOW + dice.randint(1, 200) * HOUR, dice.choice(["cargo"] * 9 + ["tanker"]))
            for n in range(SHIPS)]
    run = subprocess.run(COMMAND, env=ENVIRONMENT, input=json_lines(jobs), text=True, stdout=subprocess.PIPE, timeout=200)

    confirmed, unfilled = pager.pages("confirmed"), ids(run.stdout, "unfilled")
    assert run.returncode == (1 if unfilled else 0), run.returncode
    assert sorted([page["job"]["id"] for page in confirmed] + unfilled) == sorted(each["id"] for each in jobs)
    assert len(confirmed) > SHIPS * 0.9 and not pager.pages("open")
    check_pilots_are_qualified_and_rested(confirmed)


def check_pilots_are_qualified_and_rested(confirmed):
    spans = collections.defaultdict(list)
    for page in confirmed:
        assert page["job"]["class"] == "cargo" or int(page["pilot"].removeprefix("pilot")) % 3 == 0
        times = [page["job"][key].replace("Z", "+00:00") for key in ("start", "end")]
        spans[page["pilot"]].append([datetime.datetime.fromisoformat(each) for each in times])
    for worked in map(sorted, spans.values()):
        assert all(before[1] + REST <= after[0] for before, after in zip(worked, worked[1:])), worked


def check_a_storm_that_moves_or_cancels_every_ship(pager):
    pager.answer = lambda page: "accepted"
    booked = [page["job"] for page in pager.pages("confirmed")]
    # The half hour keeps a move from repeating its job's times.
    moves = [{"action": "move", **job(each["id"], NOW + (dice.randint(1, 200) + 0.5) * HOUR, each["class"])}
             for each in booked[::2]]
    cancels = [{"action": "cancel", "id": each["id"]} for each in booked[1::2]]
    run = subprocess.run(COMMAND, env=ENVIRONMENT, input=json_lines(cancels + moves), text=True,
                         stdout=subprocess.PIPE, timeout=200, check=True)

    confirmed, moved = pager.pages("confirmed"), sorted(each["id"] for each in moves)
    assert sorted(page["job"]["id"] for page in confirmed) == moved
    assert len(pager.pages("released")) == len(booked) and len(ids(run.stdout, "canceled")) == len(cancels)
    check_pilots_are_qualified_and_rested(confirmed)

    restart = subprocess.run(COMMAND, env=ENVIRONMENT, input="", text=True, stdout=subprocess.PIPE, timeout=200, check=True)
    assert sorted(ids(restart.stdout, "confirmed")) == moved
    assert sorted(ids(restart.stdout, "release_sent")) == sorted(each["id"] for each in booked)


def check_a_fog_that_extends_the_latest_jobs(pager):
    # Only a pilot's last job can run until now, and only if that leaves them rest before their next.
    resting = {page["pilot"] for page in pager.pages("confirmed")
               if datetime.datetime.fromisoformat(page["job"]["start"].replace("Z", "+00:00")) < NOW + REST}
    lines = json_lines({"action": "extend", "id": f"past{n}", "end": NOW.isoformat()} for n in range(2 * PILOTS))
    made = [f"past{n}" for n in range(PILOTS) if f"pilot{n}" not in resting]
    for kind in ("extended", "repeated"):
        run = subprocess.run(COMMAND, env=ENVIRONMENT, input=lines, text=True, stdout=subprocess.PIPE, timeout=200)
        assert run.returncode == 1 and made and ids(run.stdout, kind) == made
        assert run.stdout.count("pilot_not_free") == 2 * PILOTS - len(made)


def check_a_shutdown_while_nobody_reads_the_output(pager):
    pager.answer = lambda page: None
    jobs = [job(f"waiting{n}", NOW + (1000 + n) * HOUR) for n in range(BACKLOG)]
    process = subprocess.Popen(COMMAND, env=ENVIRONMENT, text=True, stdin=subprocess.PIPE, stdout=subprocess.PIPE)
    try:
        process.stdin.write(json_lines(jobs))
        process.stdin.flush()
        expired_before = len(pager.pages("withdrawn"))
        wait_until(lambda: len(pager.pages("withdrawn")) >= expired_before + PILOTS)
        process.send_signal(signal.SIGTERM)
        time.sleep(1)
        wait_until(lambda: not pager.pages("open"))
        output, _ = process.communicate(timeout=60)
    finally:
        process.kill()

    assert process.returncode == 1, process.returncode
    assert sorted(ids(output, "unfilled")) == sorted(each["id"] for each in jobs)
    assert not pager.pages("open")


def check_an_edit_that_keeps_the_size_and_the_time(pager):
    pager.answer = lambda page: "accepted"
    process = subprocess.Popen(COMMAND, env=ENVIRONMENT, text=True, stdin=subprocess.PIPE, stdout=subprocess.PIPE)
    try:
        process.stdin.write(json_lines([job("edited", NOW + 500 * HOUR)]))
        process.stdin.flush()
        wait_until(lambda: any(page["job"]["id"] == "edited" for page in pager.pages("confirmed")))
        time.sleep(1)
        before = os.stat("bookings.jsonl")
        with open("bookings.jsonl", "r+b") as file:
            edited = file.read().replace(b'"pilot0"', b'"pilot1"', 1)
            file.seek(0)
            file.write(edited)
        os.utime("bookings.jsonl", ns=(before.st_atime_ns, before.st_mtime_ns))
        output, _ = process.communicate(json_lines([{"action": "cancel", "id": "edited"}]), timeout=60)
    finally:
        process.kill()

    assert process.returncode == 3 and '"id":"edited","reason":"not_saved"' in output, process.returncode
    with open("bookings.jsonl", "rb") as file:
        assert file.read() == edited


service = FakePager(int(os.environ["PORT"]), answer=None)
threading.Thread(target=service.serve_forever, daemon=True).start()
write_roster_and_history()
for check in (check_a_flood_of_ships, check_a_storm_that_moves_or_cancels_every_ship,
              check_a_fog_that_extends_the_latest_jobs, check_a_shutdown_while_nobody_reads_the_output,
              check_an_edit_that_keeps_the_size_and_the_time):
    began = time.monotonic()
    check(service)
    print(f"{check.__name__}: {time.monotonic() - began:.1f} s")
