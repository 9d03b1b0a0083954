#!/usr/bin/env python3
"""Runs the built server on the largest site, with the longest closures and many callers."""
import contextlib
import json
import os
import socket
import subprocess
import time

PORT = int(os.environ["PORT"])
NAMES = [f"{n:032}" for n in range(64)]


@contextlib.contextmanager
def server(speed, tube_m):
    chambers = [{"name": name, "tube_m": tube_m, "lid_limit_s": 3600} for name in NAMES]
    with open("site.json", "w") as file:
        json.dump({"chambers": chambers}, file)
    options = ["--listen", f"127.0.0.1:{PORT}", "--site", "site.json", "--speed", str(speed)]
    process = subprocess.Popen([os.environ["PROGRAM"], *options], stdout=subprocess.PIPE)
    try:
        assert process.stdout.readline().startswith(b"listening")
        yield
        process.terminate()
        assert process.wait(20) == 0
    finally:
        process.kill()


class Caller:
    def __init__(self):
        self.file = socket.create_connection(("127.0.0.1", PORT), timeout=60).makefile("rw")

    def ask_all(self, requests):
        self.file.write("".join(f"{request}\n" for request in requests))
        self.file.flush()
        replies = [self.file.readline().strip() for _ in requests]
        assert all(reply.startswith("OK") for reply in replies), replies
        return [reply[3:] for reply in replies]

    def ask(self, request):
        return self.ask_all([request])[0]

    def listing(self, request):
        return [self.file.readline().strip() for _ in range(int(self.ask(request)))]


def fields(line):
    return dict(word.split("=") for word in line.split() if "=" in word)


def longest_round():
    with server(speed=0, tube_m=200):
        caller = Caller()
        caller.ask_all([f"ROUND {','.join(NAMES)} 3600"] * 100 + ["ADVANCE 86400"] * 3)
        assert len(caller.listing("ROUNDS")) == 99
        for n, line in enumerate(caller.listing("RESULTS")[:64]):
            result = fields(line)
            assert abs(float(result["flux"]) - (2 + 0.5 * (n % 8))) < 0.01, line
            assert result["flags"] == "-", line
        assert len(caller.listing("SAMPLES 1")) == 3600 - 15 - 8 + 1


def full_logbook():
    with server(speed=0, tube_m=1):
        caller = Caller()
        for _ in range(1600):
            caller.ask_all([f"LID {name} CLOSE 1" for name in NAMES] + ["ADVANCE 31"])
        assert caller.listing("RESULTS")[0].startswith(f"{1600 * 64 - 100_000 + 1} ")


def many_callers_at_top_speed():
    with server(speed=3600, tube_m=200):
        callers = [Caller() for _ in range(200)]
        callers[0].ask("ROUND * 120 EVERY 0")
        deadline = time.monotonic() + 60
        while len(callers[0].listing("RESULTS")) < 20:
            assert time.monotonic() < deadline
            for caller in callers:
                assert fields(caller.ask("STATUS"))["pump"] == "on"


for check in (longest_round, full_logbook, many_callers_at_top_speed):
    started = time.monotonic()
    check()
    print(f"{check.__name__}: {time.monotonic() - started:.1f} s")
