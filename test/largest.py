#!/usr/bin/env python3
"""Runs the built server on the largest site, with the longest closures and many callers."""
import time

from client import Caller, fields, serve

NAMES = [f"{n:032}" for n in range(64)]


def server(speed, tube_m):
    chambers = [{"name": name, "tube_m": tube_m, "lid_limit_s": 3600} for name in NAMES]
    return serve({"chambers": chambers}, speed)


def longest_round():
    with server(speed=0, tube_m=200):
        caller = Caller()
        caller.ask_all([f"ROUND {','.join(NAMES)} 3600"] * 100 + ["ADVANCE 86400"] * 3)
        assert len(caller.listing("ROUNDS")) == 99
        for n, line in enumerate(caller.listing("RESULTS")[:64]):
            result = fields(line)
            assert abs(float(result["flux"]) - (2 + 0.5 * (n % 8))) < 0.01, line
            assert result["flags"] == "-", line
        assert len(caller.listing("SAMPLES 1")) == 3600 - 15 - 8 + 1


def most_extensions():
    """Every lid is extended a second at a time, in its last second, until it's at its limit."""
    def closures(first_seconds, each_second):
        with server(speed=0, tube_m=200):
            caller = Caller()
            caller.ask_all([f"LID {name} CLOSE {first_seconds}" for name in NAMES])
            for _ in range(3599):
                caller.ask_all(each_second + ["ADVANCE 1"])
            assert caller.refusal(f"LID {NAMES[0]} EXTEND 1") == "limit"
            caller.ask("ADVANCE 100")
            return caller.listing("RESULTS"), caller.listing("SAMPLES 1")

    results, samples = closures(1, [f"LID {name} EXTEND 1" for name in NAMES])
    assert [fields(line)["opened"] for line in results] == ["3600"] * 64
    assert (results, samples) == closures(3600, [])


def full_logbook():
    with server(speed=0, tube_m=1):
        caller = Caller()
        for _ in range(1600):
            caller.ask_all([f"LID {name} CLOSE 1" for name in NAMES] + ["ADVANCE 31"])
        assert caller.listing("RESULTS")[0].startswith(f"{1600 * 64 - 100_000 + 1} ")


def totals_of_full_logbook():
    """The analyzer sees one chamber at a time, so each has a rate for one closure in 64."""
    with server(speed=0, tube_m=1):
        caller = Caller()
        caller.ask_all([f"PLOT {name} FLUX 50" for name in NAMES])
        for first in range(0, 100_000, 64):
            lids = [f"LID {name} CLOSE 60" for name in NAMES[:100_000 - first]]
            caller.ask_all([f"VALVE {NAMES[first // 64 % 64]} OPEN", *lids, "ADVANCE 90"])

        started = time.monotonic()
        totals = [fields(line) for line in caller.listing("TOTAL *")]
        assert time.monotonic() - started < 1
        assert sum(int(total["used"]) + int(total["skipped"]) for total in totals) == 100_000
        assert all(abs(float(total["mean"]) - 50) < 0.5 for total in totals), totals

        caller.ask_all(["ROUND * 1 EVERY 0", "ADVANCE 10000"])
        shut = int(fields(caller.listing("RESULTS")[0])["shut"])
        assert caller.refusal(f"TOTAL {NAMES[0]}") == "forgotten"
        assert caller.refusal(f"TOTAL {NAMES[0]} GAP 600 FROM {shut + 599}") == "forgotten"
        assert len(caller.listing(f"TOTAL {NAMES[0]} GAP 600 FROM {shut + 600}")) == 1


def many_callers_at_top_speed():
    with server(speed=3600, tube_m=200):
        callers = [Caller() for _ in range(200)]
        callers[0].ask("ROUND * 120 EVERY 0")
        deadline = time.monotonic() + 60
        while len(callers[0].listing("RESULTS")) < 20:
            assert time.monotonic() < deadline
            for caller in callers:
                assert fields(caller.ask("STATUS"))["pump"] == "on"


for check in (longest_round, most_extensions, full_logbook, totals_of_full_logbook,
              many_callers_at_top_speed):
    started = time.monotonic()
    check()
    print(f"{check.__name__}: {time.monotonic() - started:.1f} s")
