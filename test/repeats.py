#!/usr/bin/env python3
"""Repeats closures that mild gusts can mislead, thousands of times each, and counts the misses."""
from client import Caller, serve

BUILT_IN = [{"name": f"p{n + 1}", "tube_m": tube_m}
            for n, tube_m in enumerate([10, 20, 30, 40, 50, 60, 80, 100])]


def results_of(setup, requests, times, chambers=BUILT_IN):
    with serve({"chambers": chambers}, speed=0):
        caller = Caller()
        caller.ask_all(setup)
        return caller.repeat(requests, times)


def count_misses(results, flux, tolerance):
    """Counts the usable rates that are further than `tolerance` from the truth."""
    return sum(result["flags"] in ("-", "leak", "faint")
               and abs(float(result["flux"]) - flux) > tolerance for result in results)


def short_after_long():
    wide = [{"name": "a", "tube_m": 6, "volume_ml": 25000, "area_cm2": 1000, "lid_limit_s": 3600}]
    for chambers, name, flux, long, short in [(BUILT_IN, "p1", 15, 300, 45), (wide, "a", 2, 2400, 180),
                                              (BUILT_IN, "p4", 20, 300, 40)]:
        pair = [f"ROUND {name} {long}", f"ROUND {name} {short}", f"ADVANCE {long + short + 500}"]
        results = results_of([f"PLOT {name} FLUX {flux}", f"PLOT {name} WIND 1"], pair, 5000, chambers)
        assert len(results) == 10_000
        misses = count_misses(results[1::2], flux, flux / 10)
        assert misses <= 5, (name, misses)


def seen_at_ends():
    closure = ["LID p1 CLOSE 300", "ADVANCE 20", "VALVE p2 OPEN", "ADVANCE 235", "VALVE p1 OPEN",
               "ADVANCE 445"]
    results = results_of(["ADVANCE 560", "PLOT p1 FLUX 5", "PLOT p1 WIND 2"], closure, 5000)
    assert [result["samples"] for result in results] == ["21"] * 5000
    misses = count_misses(results, 5, 0.5)
    assert misses <= 5, misses


if __name__ == "__main__":
    short_after_long()
    seen_at_ends()
