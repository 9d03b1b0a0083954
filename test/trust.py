#!/usr/bin/env python3
"""Checks that a rate with no flag, or only `leak`, is within a tenth of the truth, over random closures.

They vary in all that a site or a caller can choose. The seeds are fixed. For a longer search, set
SITES.
"""
import collections
import random

from client import Caller, fields, serve
from closures import (CLOSURES_PER_SITE, PRELUDES, SITES, leak_changes, measure, random_site,
                      seen_in_turns, seen_late, seen_whole, seen_with_gap, spread)
from misses import check_misses


def any_plot(rng):
    flux = round(spread(rng, 0.02, 100) * rng.choice([1, 1, -1]), 3)
    leak = rng.choice([0, 0, rng.uniform(0, 12), spread(rng, 1, 1000)])
    wind = rng.choice([0, 0, spread(rng, 0.1, 100)])
    return flux, leak, wind


def sweep(viewings, least_trusted=1 / 5):
    """Returns, for each rate that isn't poor, the share that it's off by and a description."""
    made, trusted, misses = collections.Counter(), collections.Counter(), []
    for seed in range(SITES):
        rng = random.Random(seed)
        with serve(random_site(rng, common_height=5), speed=0):
            caller = Caller()
            for _ in range(CLOSURES_PER_SITE):
                prelude = rng.choice(PRELUDES)
                viewing = rng.choice(viewings)
                flux, line = measure(caller, rng, prelude, viewing, any_plot)
                kind = f"{prelude.__name__}, {viewing.__name__}"
                made[kind] += 1
                if fields(line)["flags"] == "-":
                    trusted[kind] += 1
                if fields(line)["flags"] in ("-", "leak"):
                    miss = abs(float(fields(line)["flux"]) - flux) / abs(flux)
                    misses.append((miss, f"seed {seed}, {kind}, true flux {flux}: {line}"))

    for kind in sorted(made):
        print(f"{kind}: {trusted[kind]} of {made[kind]} had no flag")

    # Flagging everything would pass the checks on the misses.
    assert all(trusted[kind] > made[kind] / 15 for kind in made)
    assert sum(trusted.values()) > sum(made.values()) * least_trusted
    return misses


if __name__ == "__main__":
    check_misses(sweep([seen_whole, seen_late, seen_with_gap]), off_by=0.1)
    check_misses(sweep([seen_in_turns]), off_by=0.1)

    # A change to the plot can be too faint for the readings to show (see NOTES.md).
    changed = sweep([leak_changes], least_trusted=1 / 10)
    check_misses(changed, off_by=0.1, allowed=len(changed) // 100)
    check_misses(changed, off_by=0.25)
