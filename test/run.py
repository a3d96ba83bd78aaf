#!/usr/bin/env python3
"""Runs the built server on real sockets and a real disk. The runner sets PROGRAM and PORT."""
import os
import secrets
import socket
import subprocess

PORT = int(os.environ["PORT"])
TOKENS = {name: secrets.token_hex(16) for name in ["INSTRUMENT_TOKEN", "ENGINEER_TOKEN"]}


def start():
    command = [os.environ["PROGRAM"], "--listen", f"127.0.0.1:{PORT}"]
    server = subprocess.Popen(command, stdout=subprocess.PIPE, env=os.environ | TOKENS)
    assert server.stdout.readline().startswith(b"listening"), "the server didn't start"
    return server


class Client:
    def __init__(self, role):
        self.file = socket.create_connection(("127.0.0.1", PORT), timeout=60).makefile("rw")
        self.send("AUTH " + TOKENS[f"{role.upper()}_TOKEN"])

    def send(self, request):
        """Returns what follows OK in the reply."""
        print(request, file=self.file, flush=True)
        reply = self.file.readline()
        assert reply.startswith("OK"), f"{request[:60]} gave {reply!r}"
        return reply[2:].strip()

    def report(self, request):
        return [self.file.readline().strip() for _ in range(int(self.send(request)))]


server = start()
try:
    Client("engineer").send("REFERENCE R1 5")

    server.kill()
    server.wait()
    server = start()
    assert Client("engineer").report("REFERENCES") == ["reference R1 level=5.00 trusted settlement=-"]

    server.terminate()
    assert server.wait(10) == 0, "the server didn't stop cleanly"
finally:
    server.kill()
