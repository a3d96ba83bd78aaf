#!/usr/bin/env python3
"""Runs the built server on the largest site, and kills it once. The runner sets PROGRAM and PORT."""
import os
import secrets
import socket
import subprocess
import time
from datetime import datetime, timedelta

PORT = int(os.environ["PORT"])
TOKENS = {name: secrets.token_hex(16) for name in ["INSTRUMENT_TOKEN", "ENGINEER_TOKEN"]}


def start():
    command = [os.environ["PROGRAM"], "--listen", f"127.0.0.1:{PORT}"]
    server = subprocess.Popen(command, stdout=subprocess.PIPE, env=os.environ | TOKENS)
    assert server.stdout.readline().startswith(b"listening"), "the server didn't start"
    return server


class Client:
    def __init__(self, role):
        self.file = socket.create_connection(("127.0.0.1", PORT), timeout=300).makefile("rw")
        self.send("AUTH " + TOKENS[f"{role.upper()}_TOKEN"])

    def send(self, request):
        """Returns what follows OK in the reply."""
        print(request, file=self.file, flush=True)
        reply = self.file.readline()
        assert reply.startswith("OK"), f"{request[:60]} gave {reply!r}"
        return reply[2:].strip()

    def report(self, request):
        return [self.file.readline().strip() for _ in range(int(self.send(request)))]


def name(prefix, number):
    return f"{prefix}{number}".ljust(32, "_")


def hours_in(hours):
    return (datetime(2020, 1, 1) + timedelta(hours=hours)).isoformat() + "Z"


def timed(what, work):
    began = time.monotonic()
    result = work()
    print(f"{what}: {time.monotonic() - began:.2f} s")
    return result


REFERENCES = [name("R", n) for n in range(100)]
MARKERS = [name("M", n) for n in range(1000)]
ROUNDS = int(os.environ.get("ROUNDS", 100))


def set_up_largest_site(engineer):
    """Every quota is full, in one building whose limits are all exceeded at once."""
    engineer.send("BUILDING tower settlement=0 rate=0 tilt=0")
    for reference in REFERENCES:
        engineer.send(f"REFERENCE {reference} -9000000")
    for marker in MARKERS:
        engineer.send(f"MARKER {marker} tower")
    for wall in ["north", "south"]:
        engineer.send(f"WALL {wall} " + " ".join(f"{m}@{n}" for n, m in enumerate(MARKERS)))
    for n in range(100):
        engineer.send(f"STAGE s{n} {hours_in(24 * (n * ROUNDS // 100))} {n}")


def send_round(instrument, day, repeats=0):
    """The instrument is bumped before every round, and marker n sinks n + 1 mm a day."""
    zero = -9000000 + day % 7 * 13
    references = [f"{reference}={zero}.00" for reference in REFERENCES]
    markers = [f"{marker}={zero - day * (n + 1)}.00" for n, marker in enumerate(MARKERS)]
    markers += markers[:repeats]
    return instrument.send(" ".join(["ROUND", hours_in(24 * day)] + references + markers + references))


def check_alerts(engineer, instrument):
    """With the highest limits, and levels of zero in every stage, nearly everything is on alert."""
    engineer.send("BUILDING tower settlement=10000 rate=10000 tilt=10000")
    for stage in ["-"] + [f"s{n}" for n in range(100)]:
        engineer.send(f"ALERT tower {stage} settlement=0 rate=0 tilt=0 days=365")
    assert len(timed("ALERTS", lambda: engineer.report("ALERTS tower"))) == 101

    reply = timed("a round with alerts", lambda: send_round(instrument, ROUNDS))
    dues = [10000 // rate - ROUNDS for rate in range(1, 10000 // ROUNDS + 1)]
    alerts = 3000 + len(dues) + sum(due < 365 for due in dues)
    assert reply.endswith(f" exceeded={1000 - len(dues)} unread=0 ignored=0 alerts={alerts}"), reply

    # REPORT has been tried with all the stages, which is slow.
    for n in range(99):
        engineer.send(f"RETIRE s{n}")
    assert len(engineer.report("ALERTS tower")) == 2
    for request in ["STATUS", "REPORT tower"]:
        lines = timed(request, lambda: engineer.report(request))
        assert sum(line.startswith("alert ") for line in lines) == alerts, request

    forecasts = timed("FORECAST", lambda: engineer.report("FORECAST tower"))
    shown = [str(due) if due <= 365 else "-" for due in dues] + ["-"] * (1000 - len(dues))
    expected = {m: [f"trend={n + 1}.00", f"due={shown[n]}"] for n, m in enumerate(MARKERS)}
    assert {line.split()[1]: line.split()[3:5] for line in forecasts} == expected


def check_discards(engineer):
    """Without its first reading, marker n has sunk n + 1 mm less."""
    timed("1,000 DISCARDs", lambda: [engineer.send(f"DISCARD {m} {hours_in(0)}") for m in MARKERS])
    shown = timed("SHOW after them", lambda: engineer.report("SHOW tower"))
    expected = {m: f"settlement={(ROUNDS - 1) * (n + 1)}.00" for n, m in enumerate(MARKERS)}
    assert {line.split()[1]: line.split()[2] for line in shown[:1000]} == expected

    lines = timed("REPORT after them", lambda: engineer.report("REPORT tower"))
    discarded = [line for line in lines if line.startswith("discarded ")]
    assert discarded == [f"discarded {m} at=2020-01-01T00:00:00.000Z" for m in sorted(MARKERS)]


def check_warnings(engineer, instrument):
    """After a gap, every marker but the last is read twice. Then the walls and the datum change."""
    reply = timed("a round with repeats", lambda: send_round(instrument, ROUNDS + 30, repeats=999))
    assert " unread=999 ignored=0" in reply, reply
    timed("a round after a gap", lambda: send_round(instrument, ROUNDS + 31))
    forecasts = timed("FORECAST after it", lambda: engineer.report("FORECAST tower"))
    expected = {m: f"trend={n + 1}.00" for n, m in enumerate(MARKERS)}
    assert {line.split()[1]: line.split()[3] for line in forecasts} == expected

    latest = hours_in(24 * (ROUNDS + 31)).replace("Z", ".000Z")
    for wall in ["north", "south"]:
        engineer.send(f"RETIRE {wall}")
    status = engineer.report("STATUS")
    assert status[1] == f"stale last={latest}" and status[-1] == "unwalled tower"

    changes = [(r, -9000000 + n) for n in range(1, 11) for r in REFERENCES]
    timed("1,000 new levels", lambda: [engineer.send(f"REFERENCE {r} {mm}") for r, mm in changes])
    lines = timed("REPORT after them", lambda: engineer.report("REPORT tower"))
    expected = [f"reference {r} level={mm}.00 was={mm - 1}.00 after={latest}" for r, mm in changes]
    assert lines[-1000:] == expected


server = start()
try:
    engineer, instrument = Client("engineer"), Client("instrument")
    timed("setup", lambda: set_up_largest_site(engineer))
    replies = timed("rounds", lambda: [send_round(instrument, day) for day in range(ROUNDS)])
    assert replies[0].startswith("safe ") and " exceeded=4000 unread=0 " in replies[-1]

    server.kill()
    server.wait()
    server = timed("restart", start)
    engineer = Client("engineer")
    assert send_round(Client("instrument"), ROUNDS - 1) == replies[-1]

    timed("REPLACE", lambda: engineer.send(f"REPLACE {MARKERS[0]} {hours_in(1)}"))
    for request, size in [
        ("STATUS", 4002),
        ("SHOW tower", 3000),
        ("REFERENCES", 100),
        ("ROUNDS", min(ROUNDS, 1000)),
        (f"READINGS {hours_in(0)}", 1200),
        ("REPORT tower", 201 + 4000 * (99 if ROUNDS < 200 else 100)),
    ]:
        assert len(timed(request, lambda: engineer.report(request))) == size, request

    history = timed("HISTORY", lambda: engineer.report(f"HISTORY {MARKERS[0]}"))
    assert f" settlement={ROUNDS - 2}.00 rate=1.00 acceleration=0.00 " in history[-1]

    timed("UNREPLACE", lambda: engineer.send(f"UNREPLACE {MARKERS[0]} {hours_in(1)}"))
    assert f" settlement={ROUNDS - 1}.00 " in engineer.report(f"HISTORY {MARKERS[0]}")[-1]

    check_alerts(engineer, Client("instrument"))
    check_discards(engineer)
    check_warnings(engineer, Client("instrument"))

    server.terminate()
    assert server.wait(10) == 0, "the server didn't stop cleanly"
finally:
    server.kill()
