#!/usr/bin/env python3
"""Checks that a faint rate from a tight chamber up to a meter tall is within 0.1 of the truth.

The closures are random, as in trust.py. The seeds are fixed. For a longer search, set SITES.
"""
import collections
import random

import trust
from client import Caller, fields, serve


def faint_tight_plot(rng):
    """A line can show a flux of up to 1.7 as under 1, and mild gusts can pass for noise."""
    return round(rng.uniform(-1.7, 1.7), 3), 0, rng.choice([0, 0, rng.uniform(0, 0.7)])


def seen_at_ends(rng, seconds):
    first, last = (min(rng.randint(20, 150), seconds // 3) for _ in range(2))
    return ["VALVE plot OPEN", f"ADVANCE {first}", "PUMP OFF", f"ADVANCE {seconds - first - last}",
            "PUMP ON"]


PRELUDES = [trust.cleared_line, trust.hot_neighbor, trust.earlier_closure]
VIEWINGS = [trust.seen_whole, trust.seen_late, trust.seen_with_gap, trust.seen_in_turns, seen_at_ends]

faint, misses = collections.Counter(), []
for seed in range(trust.SITES):
    rng = random.Random(seed)
    with serve(trust.random_site(rng, common_height=100), speed=0):
        caller = Caller()
        for _ in range(trust.CLOSURES_PER_SITE):
            viewing = rng.choice(VIEWINGS)
            flux, line = trust.measure(caller, rng, rng.choice(PRELUDES), viewing, faint_tight_plot)
            if fields(line)["flags"] == "faint":
                faint[viewing.__name__] += 1
                miss = abs(float(fields(line)["flux"]) - flux)
                misses.append((miss, f"seed {seed}, {viewing.__name__}, true flux {flux}: {line}"))

print(f"faint rates: {dict(faint)}, of which the worst is {max(misses)}")
trust.check(misses, off_by=0.1)

# Calling nothing faint would pass that.
assert all(faint[viewing.__name__] > trust.SITES for viewing in VIEWINGS)
