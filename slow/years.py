#!/usr/bin/env python3
"""Times rounds after two years of hourly ones, in which neighbors are read in turn and markers are
often replaced. It takes a few minutes. After `stet build`, run `slow/years.py tmp/main 7400`."""
import os
import secrets
import socket
import statistics
import subprocess
import sys
import tempfile
import time
from datetime import datetime, timedelta

PROGRAM, PORT = sys.argv[1], int(sys.argv[2])
TOKENS = {name: secrets.token_hex(16) for name in ["INSTRUMENT_TOKEN", "ENGINEER_TOKEN"]}
HOURS, MARKERS = 2 * 365 * 24, 60


def connect(role):
    file = socket.create_connection(("127.0.0.1", PORT), timeout=900).makefile("rw")

    def send(request):
        print(request, file=file, flush=True)
        reply = file.readline()
        assert reply.startswith("OK"), f"{request[:60]} gave {reply!r}"
        return reply

    send("AUTH " + TOKENS[f"{role}_TOKEN"])
    return send


def hours_in(hours):
    return (datetime(2020, 1, 1) + timedelta(hours=hours)).isoformat() + "Z"


def time_round(hour):
    """The building sinks evenly. Each round reads M0 and every other one of the rest."""
    markers = [f"M{n}={-hour / 100:.2f}" for n in range(MARKERS) if n == 0 or (n + hour) % 2]
    began = time.monotonic()
    reply = instrument(f"ROUND {hours_in(hour)} R1=0 R2=0 {' '.join(markers)} R3=0")
    assert " exceeded=0 " in reply, reply
    return time.monotonic() - began


with tempfile.TemporaryDirectory() as data:
    command = [PROGRAM, "--listen", f"127.0.0.1:{PORT}", "--data", data]
    server = subprocess.Popen(command, stdout=subprocess.PIPE, env=os.environ | TOKENS)
    try:
        assert server.stdout.readline().startswith(b"listening"), "the server didn't start"
        engineer, instrument = connect("ENGINEER"), connect("INSTRUMENT")
        engineer("BUILDING tower settlement=1000 rate=5 tilt=0")
        for n in range(3):
            engineer(f"REFERENCE R{n + 1} 0")
        for n in range(MARKERS):
            engineer(f"MARKER M{n} tower")
        engineer("WALL north " + " ".join(f"M{n}@{n}" for n in range(MARKERS)))
        for n in range(1000):
            engineer(f"REPLACE M0 {hours_in(17 * n)}")

        times = [time_round(hour) for hour in range(HOURS)]
        early, late = statistics.median(times[100:600]), statistics.median(times[-500:])
        print(f"a round: {early * 1000:.1f} ms at first, and {late * 1000:.1f} ms after two years")
        assert late < 5 * early, "rounds got slower"

        # Comparing these from the start takes longer than the store allows one change.
        for near in range(2, MARKERS, 2):
            for far in range(1, MARKERS, 2):
                engineer(f"WALL w{near}-{far} M{near}@0 M{far}@1")
        first, second = time_round(HOURS), time_round(HOURS + 1)
        print(f"with 870 new walls: {first:.1f} s, and then {second * 1000:.1f} ms")
        assert second < 1, "the round went through the history again"
    finally:
        server.kill()
        server.wait()
