#!/usr/bin/env python3
"""Times rounds after two years of hourly ones, in which neighbors are read in turn and markers are
often replaced. The building has alert levels, so each round makes a forecast. Then it discards the
oldest readings in reach, adds many walls, and tries a read that takes minutes and a crash while a
round catches up. It takes five to ten minutes.

After `stet build`, run `slow/years.py tmp/main 7400`."""
import os
import secrets
import socket
import statistics
import subprocess
import sys
import tempfile
import time
from concurrent.futures import ThreadPoolExecutor
from datetime import datetime, timedelta

PROGRAM, PORT = sys.argv[1], int(sys.argv[2])
TOKENS = {name: secrets.token_hex(16) for name in ["INSTRUMENT_TOKEN", "ENGINEER_TOKEN"]}
HOURS, MARKERS = 2 * 365 * 24, 60


def connect(role):
    file = socket.create_connection(("127.0.0.1", PORT), timeout=900).makefile("rw")

    def send(request):
        print(request, file=file, flush=True)
        reply = file.readline()
        assert reply.startswith("OK"), f"{request[:60]} gave {reply!r}"
        if request.startswith("SHOW "):
            return [file.readline().strip() for _ in range(int(reply[3:]))]
        return reply

    send("AUTH " + TOKENS[f"{role}_TOKEN"])
    return send


def hours_in(hours):
    return (datetime(2020, 1, 1) + timedelta(hours=hours)).isoformat() + "Z"


def time_round(hour):
    """The building sinks evenly. Each round reads M0 and every other one of the rest."""
    markers = [f"M{n}={-hour / 100:.2f}" for n in range(MARKERS) if n == 0 or (n + hour) % 2]
    began = time.monotonic()
    reply = instrument(f"ROUND {hours_in(hour)} R1=0 R2=0 {' '.join(markers)} R3=0")
    assert " exceeded=0 " in reply, reply
    return time.monotonic() - began


def start(data):
    command = [PROGRAM, "--listen", f"127.0.0.1:{PORT}", "--data", data]
    server = subprocess.Popen(command, stdout=subprocess.PIPE, env=os.environ | TOKENS)
    assert server.stdout.readline().startswith(b"listening"), "the server didn't start"
    return server


def time_show(request):
    began = time.monotonic()
    return connect("ENGINEER")(request), time.monotonic() - began


with tempfile.TemporaryDirectory() as data, ThreadPoolExecutor() as background:
    server = start(data)
    try:
        engineer, instrument = connect("ENGINEER"), connect("INSTRUMENT")
        engineer("BUILDING tower settlement=1000 rate=5 tilt=0")
        engineer("ALERT tower - settlement=900 rate=4 tilt=- days=7")
        for n in range(3):
            engineer(f"REFERENCE R{n + 1} 0")
        for n in range(MARKERS):
            engineer(f"MARKER M{n} tower")
        engineer("WALL north " + " ".join(f"M{n}@{n}" for n in range(MARKERS)))
        for n in range(1000):
            engineer(f"REPLACE M0 {hours_in(17 * n)}")

        times = [time_round(hour) for hour in range(HOURS)]
        early, late = statistics.median(times[100:600]), statistics.median(times[-500:])
        print(f"a round: {early * 1000:.1f} ms at first, and {late * 1000:.1f} ms after two years")
        assert late < 5 * early, "rounds got slower"

        # Until hour 17,000, each M0 keeps the rate of the one before it.
        replaced = statistics.median(times[16000:16500])
        print(f"a round after 950 replacements in a row: {replaced * 1000:.1f} ms")
        assert replaced < 5 * early, "rounds went back through the replacements"

        # M0 has hundreds of replacements since then, and M3 is never read with its neighbors.
        for marker, hour in [("M0", HOURS - 10_000), ("M3", 0)]:
            began = time.monotonic()
            engineer(f"DISCARD {marker} {hours_in(hour)}")
            print(f"DISCARD {marker}: {time.monotonic() - began:.2f} s")
        print(f"SHOW after them: {time_show('SHOW tower')[1]:.2f} s")

        # Comparing these from the start takes longer than the store allows one change.
        for near in range(2, MARKERS, 2):
            for far in range(1, MARKERS, 2):
                engineer(f"WALL w{near}-{far} M{near}@0 M{far}@1")

        # A read has no such limit, and writes go on while it runs.
        slow_read = background.submit(time_show, "SHOW tower")
        time.sleep(5)
        engineer(f"STAGE dig {hours_in(0)} 3")
        assert not slow_read.done(), "the write waited for the read"
        shown, took = slow_read.result()
        print(f"SHOW with 870 new walls: {took:.1f} s")
        assert took > 60, "this machine needs more walls for a read to last a minute"
        assert len(shown) == 2 * MARKERS + 870

        # The server is killed partway through catching up, after another write has come between.
        cut_off = background.submit(time_round, HOURS)
        time.sleep(10)
        engineer(f"STAGE dig {hours_in(0)} 4")
        server.kill()
        server.wait()
        assert cut_off.exception(), "the round was acknowledged"

        server = start(data)
        instrument = connect("INSTRUMENT")
        first, second = time_round(HOURS), time_round(HOURS + 1)
        print(f"the resent round: {first:.1f} s, and then {second * 1000:.1f} ms")
        assert second < 1, "the round went through the history again"

        # The new walls' markers were never read together, so their saved progress can answer.
        again, took = time_show(f"SHOW tower {hours_in(HOURS - 1)}")
        print(f"the same SHOW now: {took:.2f} s")
        assert again == shown
    finally:
        server.kill()
        server.wait()
