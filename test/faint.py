#!/usr/bin/env python3
"""Checks that a faint rate from a tight chamber up to a meter tall is within 0.1 of the truth.

The closures are random, as in trust.py. The seeds are fixed. For a longer search, set SITES.
"""
import collections
import random

from client import Caller, fields, serve
from closures import (CLOSURES_PER_SITE, PRELUDES, SITES, measure, random_site, seen_at_ends,
                      seen_in_turns, seen_late, seen_whole, seen_with_gap)
from misses import check_misses

VIEWINGS = [seen_whole, seen_late, seen_with_gap, seen_in_turns, seen_at_ends]


def faint_tight_plot(rng):
    """A line can show a flux of up to 1.7 as under 1, and mild gusts can pass for noise."""
    return round(rng.uniform(-1.7, 1.7), 3), 0, rng.choice([0, 0, rng.uniform(0, 0.7)])


faint, misses = collections.Counter(), []
for seed in range(SITES):
    rng = random.Random(seed)
    with serve(random_site(rng, common_height=100), speed=0):
        caller = Caller()
        for _ in range(CLOSURES_PER_SITE):
            viewing = rng.choice(VIEWINGS)
            flux, line = measure(caller, rng, rng.choice(PRELUDES), viewing, faint_tight_plot)
            if fields(line)["flags"] == "faint":
                faint[viewing.__name__] += 1
                miss = abs(float(fields(line)["flux"]) - flux)
                misses.append((miss, f"seed {seed}, {viewing.__name__}, true flux {flux}: {line}"))

print(f"faint rates: {dict(faint)}, of which the worst is {max(misses)}")
check_misses(misses, off_by=0.1)

# Calling nothing faint would pass that.
assert all(faint[viewing.__name__] > SITES for viewing in VIEWINGS)
