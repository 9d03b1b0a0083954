#!/usr/bin/env python3
"""Checks random setups in gusts, each repeated, where a wrong rate is likeliest to pass for a good one.

Closures that are drawn at random are nearly all plainly good or plainly poor. So each setup is tried
first, and its flux is then set where noise takes many of its rates just too far. The plots are steady
and the chambers are tight. The seeds are fixed. For a longer search, set SETUPS.
"""
import collections
import math
import os
import random
import statistics

from client import Caller, serve
from closures import random_chamber, spread
from misses import count_leaks, count_misses, count_past_error

SETUPS = int(os.environ.get("SETUPS", 40))
REPEATS = 500
AIRING = "ADVANCE 400"

# How long a lid is shut, and the requests that make that closure.
Closure = collections.namedtuple("Closure", ["seconds", "requests"])


# Each of these returns a Closure.


def short_and_whole(rng, delay):
    seconds = int(spread(rng, 32, 150))
    return Closure(seconds, [f"LID plot CLOSE {seconds}", f"ADVANCE {seconds}", AIRING])


def with_gap(seconds, first, last):
    return Closure(seconds, [f"LID plot CLOSE {seconds}", f"ADVANCE {first}", "PUMP OFF",
                             f"ADVANCE {seconds - first - last}", "PUMP ON", f"ADVANCE {last}", AIRING])


def long_with_gap(rng, delay):
    """The first sample comes 15 s after the tube's delay. A large rise is slow to clear the line."""
    first = delay + 14 + int(spread(rng, 1, 20))
    return with_gap(int(spread(rng, 200, 1500)), first, last=rng.randint(47, 75))


def glimpsed_at_ends(rng, delay):
    """A faint rise clears the line quickly, so this has about 10 to 25 samples."""
    first = delay + 14 + rng.randint(3, 12)
    return with_gap(rng.randint(250, 700), first, last=rng.randint(34, 40))


def mostly_missed_closure(rng, delay):
    """The lid stays open after it for as short a time as it may. The analyzer misses most of it."""
    seconds = int(spread(rng, 200, 1500))
    return Closure(seconds, ["PUMP OFF", f"LID plot CLOSE {seconds}", f"ADVANCE {seconds - delay - 20}",
                             "PUMP ON", f"ADVANCE {delay + 20 + max(30, delay - 7)}"])


def setups(chamber_height, viewings):
    """Yields a caller on a fresh server, and the setup's random numbers, tube delay and closure."""
    for seed in range(SETUPS):
        rng = random.Random(seed)
        chamber = random_chamber(rng, "plot", chamber_height)
        delay = (chamber["tube_m"] + 1) // 2
        with serve({"chambers": [chamber]}, speed=0):
            caller = Caller()
            caller.ask(AIRING)
            yield caller, rng, delay, viewings[seed % len(viewings)](rng, delay)


def typical_miss(caller, closure, flux):
    caller.ask(f"PLOT plot FLUX {flux}")
    results = caller.repeat(closure.requests, 30)
    return statistics.pstdev((float(result["flux"]) for result in results), flux)


def share_lost(seconds):
    """How much of a tight chamber's rise the soil takes back during a closure of this length."""
    loss = 0.0003 * seconds
    return 1 + math.expm1(-loss) / loss


def check_counts(name, counts, most_in_one, most_in_all):
    print(f"{name}: {sum(counts)} in {len(counts) * REPEATS}, and at most {max(counts)} in one setup")
    assert max(counts) <= most_in_one * REPEATS, f"seed {counts.index(max(counts))}"
    assert sum(counts) <= most_in_all * REPEATS * len(counts)


def rates_are_close_or_poor():
    misses, usable = [], 0
    for caller, rng, delay, closure in setups(12, [short_and_whole, long_with_gap]):
        caller.ask(f"PLOT plot WIND {spread(rng, 0.2, 4)}")
        flux = min(typical_miss(caller, closure, 10) / rng.uniform(0.025, 0.06), 100)
        caller.ask(f"PLOT plot FLUX {flux:.3f}")
        if rng.random() < 2 / 3:
            earlier = mostly_missed_closure(rng, delay)
            results = caller.repeat(earlier.requests + closure.requests, REPEATS)[1::2]
        else:
            results = caller.repeat(closure.requests, REPEATS)
        curves = [result for result in results if result["flags"] != "faint"]
        misses.append(count_misses(curves, flux, flux / 10))
        usable += sum(result["flags"] == "-" for result in results)

    check_counts("usable and over 10% off", misses, most_in_one=1 / 500, most_in_all=1 / 10_000)

    # Flagging everything would pass that.
    print(f"{usable} had no flag")
    assert usable > SETUPS * REPEATS / 20


def faint_rates_are_close_or_poor():
    misses, faint = [], 0
    for caller, rng, delay, closure in setups(100, [glimpsed_at_ends, glimpsed_at_ends, long_with_gap]):
        caller.ask(f"PLOT plot WIND {spread(rng, 0.3, 1.2)}")

        # The soil's own loss flattens a line, so its miss grows with the flux.
        flux = rng.choice([1, -1]) * min(rng.uniform(0.06, 0.09) / share_lost(closure.seconds), 1.05)
        caller.ask(f"PLOT plot FLUX {flux:.3f}")
        results = caller.repeat(closure.requests, REPEATS)
        lines = [result for result in results if result["flags"] == "faint"]
        misses.append(count_misses(lines, flux, 0.1))
        faint += len(lines)

    check_counts("faint and over 0.1 off", misses, most_in_one=1 / 500, most_in_all=1 / 10_000)
    print(f"{faint} were faint")
    assert faint > SETUPS * REPEATS / 100


def leaks_and_errors_are_honest():
    leaks, past_error, sizes = [], [], []
    for caller, rng, delay, closure in setups(12, [short_and_whole, short_and_whole, long_with_gap]):
        flux = round(spread(rng, 2, 10), 3)
        caller.ask_all([f"PLOT plot WIND {spread(rng, 0.2, 10)}", f"PLOT plot FLUX {flux}"])
        results = caller.repeat(closure.requests, REPEATS)
        leaks.append(count_leaks(results))

        # A line's error leaves out what the soil took from it.
        curves = [result for result in results if result["flags"] != "faint"]
        past_error.append(count_past_error(curves, flux))
        sizes += [abs(float(result["flux"]) - flux) / float(result["error"])
                  for result in curves if result["error"] != "-"]

    check_counts("called leaky", leaks, most_in_one=1 / 100, most_in_all=1 / 700)
    check_counts("over three errors off", past_error, most_in_one=1 / 20, most_in_all=1 / 100)

    # Huge errors would pass that. Half of all misses are under 0.67 of a true standard error.
    print(f"half were under {statistics.median(sizes):.2f} errors off")
    assert statistics.median(sizes) > 0.67 / 2


if __name__ == "__main__":
    rates_are_close_or_poor()
    faint_rates_are_close_or_poor()
    leaks_and_errors_are_honest()
