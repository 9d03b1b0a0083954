#!/usr/bin/env python3
"""Checks that a rate with no flag, or only `leak`, is within a tenth of the truth, over random closures.

They vary in all that a site or a caller can choose. The seeds are fixed. For a longer search, set
SITES.
"""
import collections
import math
import os
import random

from client import Caller, fields, serve

SITES = int(os.environ.get("SITES", 15))
CLOSURES_PER_SITE = 400
LONGEST_DELAY = 100


def spread(rng, low, high):
    """Draws each order of magnitude equally often."""
    return math.exp(rng.uniform(math.log(low), math.log(high)))


def random_chamber(rng, name, common_height):
    area = int(spread(rng, 20, 10_000))
    height = rng.choice([common_height, spread(rng, 5, 100)])
    return {
        "name": name,
        "tube_m": int(spread(rng, 1, 201)),
        "area_cm2": area,
        "volume_ml": int(area * height),
        "lid_limit_s": 3600,
    }


def random_site(rng, common_height):
    return {
        "chambers": [random_chamber(rng, name, common_height) for name in ("plot", "other")],
        "temperature_c": rng.uniform(-50, 60),
        "pressure_kpa": rng.uniform(50, 110),
    }


# What happens before the lid of the chamber "plot" shuts.


def cleared_line(rng, flux):
    return ["VALVE plot OPEN", f"ADVANCE {LONGEST_DELAY + 20}"]


def hot_neighbor(rng, flux):
    return ["PLOT other FLUX 100", "VALVE other OPEN", "LID other CLOSE",
            f"ADVANCE {int(spread(rng, 100, 3600))}"]


def earlier_closure(rng, flux):
    seconds = int(spread(rng, 100, 3600))
    return [f"PLOT plot FLUX {rng.choice([flux, 100])}", "PLOT plot LEAK 0", "VALVE plot OPEN",
            f"LID plot CLOSE {seconds}", f"ADVANCE {seconds + 30}"]


# What happens during the closure, before the analyzer goes back to the plot for good.


def seen_whole(rng, seconds):
    return []


def seen_late(rng, seconds):
    return ["VALVE other OPEN", f"ADVANCE {seconds - int(spread(rng, 30, seconds))}"]


def seen_with_gap(rng, seconds):
    seen = rng.randint(1, seconds // 2)
    return ["VALVE plot OPEN", f"ADVANCE {seen}", rng.choice(["VALVE other OPEN", "PUMP OFF"]),
            f"ADVANCE {rng.randint(1, seconds - seen)}", "PUMP ON"]


def seen_in_turns(rng, seconds):
    seen, missed = int(spread(rng, 21, 200)), int(spread(rng, 1, seconds))
    turn = ["VALVE plot OPEN", f"ADVANCE {seen}", "VALVE other OPEN", f"ADVANCE {missed}"]
    return turn * (seconds // (seen + missed))


def leak_changes(rng, seconds):
    return ["VALVE plot OPEN", f"ADVANCE {rng.randint(1, seconds - 1)}",
            f"PLOT plot LEAK {rng.choice([0, rng.uniform(0, 12), spread(rng, 1, 1000)])}"]


def any_plot(rng):
    flux = round(spread(rng, 0.02, 100) * rng.choice([1, 1, -1]), 3)
    leak = rng.choice([0, 0, rng.uniform(0, 12), spread(rng, 1, 1000)])
    wind = rng.choice([0, 0, spread(rng, 0.1, 100)])
    return flux, leak, wind


def measure(caller, rng, prelude, viewing, plot=any_plot):
    """Makes one closure, and returns the true flux and the result's line."""
    flux, leak, wind = plot(rng)
    seconds = int(spread(rng, 32, 3600))

    caller.ask_all(prelude(rng, flux))
    while "lid=airing" in caller.listing("CHAMBERS")[0]:
        caller.ask("ADVANCE 10")
    caller.ask_all([f"PLOT plot FLUX {flux}", f"PLOT plot LEAK {leak}", f"PLOT plot WIND {wind}"])
    closure = caller.ask(f"LID plot CLOSE {seconds}")
    caller.ask_all(viewing(rng, seconds) + ["VALVE plot OPEN", f"ADVANCE {seconds + LONGEST_DELAY}"])
    caller.ask_all(["LID other OPEN", f"ADVANCE {LONGEST_DELAY}"])
    return flux, caller.ask(f"RESULT {closure}")


def sweep(viewings, least_trusted=1 / 5):
    """Returns, for each rate that isn't poor, the share that it's off by and a description."""
    made, trusted, misses = collections.Counter(), collections.Counter(), []
    for seed in range(SITES):
        rng = random.Random(seed)
        with serve(random_site(rng, common_height=5), speed=0):
            caller = Caller()
            for _ in range(CLOSURES_PER_SITE):
                prelude = rng.choice([cleared_line, hot_neighbor, earlier_closure])
                viewing = rng.choice(viewings)
                flux, line = measure(caller, rng, prelude, viewing)
                kind = f"{prelude.__name__}, {viewing.__name__}"
                made[kind] += 1
                if fields(line)["flags"] == "-":
                    trusted[kind] += 1
                if fields(line)["flags"] in ("-", "leak"):
                    miss = abs(float(fields(line)["flux"]) - flux) / abs(flux)
                    misses.append((miss, f"seed {seed}, {kind}, true flux {flux}: {line}"))

    for kind in sorted(made):
        print(f"{kind}: {trusted[kind]} of {made[kind]} had no flag")

    # Flagging everything would pass the checks on the misses.
    assert all(trusted[kind] > made[kind] / 15 for kind in made)
    assert sum(trusted.values()) > sum(made.values()) * least_trusted
    return misses


def check(misses, off_by, allowed=0):
    wrong = [description for miss, description in misses if miss > off_by]
    assert len(wrong) <= allowed, f"{len(wrong)} of {len(misses)} were off:\n" + "\n".join(wrong[:10])


if __name__ == "__main__":
    check(sweep([seen_whole, seen_late, seen_with_gap]), off_by=0.1)
    check(sweep([seen_in_turns]), off_by=0.1)

    # A change to the plot can be too faint for the readings to show (see NOTES.md).
    changed = sweep([leak_changes], least_trusted=1 / 10)
    check(changed, off_by=0.1, allowed=len(changed) // 100)
    check(changed, off_by=0.25)
