#!/usr/bin/env python3
"""Repeats closures that mild gusts can mislead, thousands of times each, and counts the misses."""
from client import Caller, serve
from misses import count_leaks, count_misses, count_past_error


def results_of(setup, requests, times, site=None):
    with serve(site, speed=0):
        caller = Caller()
        caller.ask_all(setup)
        return caller.repeat(requests, times)


def short_after_long():
    wide = {"name": "a", "tube_m": 6, "volume_ml": 25000, "area_cm2": 1000, "lid_limit_s": 3600}
    for site, name, flux, long, short in [(None, "p1", 15, 300, 45),
                                          ({"chambers": [wide]}, "a", 2, 2400, 180),
                                          (None, "p4", 20, 300, 40)]:
        pair = [f"ROUND {name} {long}", f"ROUND {name} {short}", f"ADVANCE {long + short + 500}"]
        results = results_of([f"PLOT {name} FLUX {flux}", f"PLOT {name} WIND 1"], pair, 5000, site)
        assert len(results) == 10_000
        misses = count_misses(results[1::2], flux, flux / 10)
        print(f"{long} s and then {short} s on {name}: {misses} misses")
        assert misses <= 5


def curve_seen_at_ends():
    closure = ["LID p1 CLOSE 300", "ADVANCE 20", "VALVE p2 OPEN", "ADVANCE 235", "VALVE p1 OPEN",
               "ADVANCE 445"]
    results = results_of(["ADVANCE 560", "PLOT p1 FLUX 5", "PLOT p1 WIND 2"], closure, 5000)
    assert [result["samples"] for result in results] == ["21"] * 5000
    misses = count_misses(results, 5, 0.5)
    print(f"seen at its ends: {misses} misses")
    assert misses <= 5


def faint_seen_at_ends():
    tall = {"name": "a", "tube_m": 100, "volume_ml": 100000, "area_cm2": 1000, "lid_limit_s": 600}
    closure = ["LID a CLOSE 450", "ADVANCE 71", "PUMP OFF", "ADVANCE 342", "PUMP ON", "ADVANCE 437"]
    setup = ["ADVANCE 930", "PLOT a FLUX 0.95", "PLOT a WIND 1"]
    results = results_of(setup, closure, 5000, {"chambers": [tall]})
    assert [result["samples"] for result in results] == ["17"] * 5000
    misses = count_misses(results, 0.95, 0.1)
    print(f"faint and seen at its ends: {misses} misses")
    assert misses <= 5


def short_and_tight():
    results = results_of(["PLOT p8 WIND 1", "ROUND p8 60 EVERY 1000 TIMES 5000"], ["ADVANCE 86400"], 58)
    assert len(results) == 5000 and all(result["error"] != "-" for result in results)
    leaks, past_error = count_leaks(results), count_past_error(results, 5.5)
    print(f"60 s on p8: {leaks} leaks, and {past_error} over three errors off")
    assert leaks <= 50 and past_error <= 100


def good_closures():
    """Flagging everything would pass the checks above."""
    for requests, flags in [
        (["ROUND * 120 EVERY 2000 TIMES 125"], "-"),
        (["ROUND p1 120 EVERY 0 TIMES 1000"], "-"),
        (["PLOT p1 WIND 1", "ROUND p1 300 EVERY 1000 TIMES 1000"], "-"),
        (["PLOT p1 FLUX 0.3", "ROUND p1 120 EVERY 1000 TIMES 1000"], "faint"),
        (["PLOT p2 LEAK 40", "ROUND p2 120 EVERY 1000 TIMES 1000"], "leak"),
    ]:
        results = results_of(requests, ["ADVANCE 86400"], 12)
        assert len(results) == 1000
        count = sum(result["flags"] == flags for result in results)
        print(f"{requests}: {count} have flags={flags}")
        assert count >= 980


if __name__ == "__main__":
    short_after_long()
    curve_seen_at_ends()
    faint_seen_at_ends()
    short_and_tight()
    good_closures()
