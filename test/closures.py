"""Draws random sites and closures, for the scripts in this folder."""
import math
import os

SITES = int(os.environ.get("SITES", 15))
CLOSURES_PER_SITE = 400
LONGEST_DELAY = 100


def spread(rng, low, high):
    """Draws each order of magnitude equally often."""
    return math.exp(rng.uniform(math.log(low), math.log(high)))


def random_chamber(rng, name, common_height):
    area = int(spread(rng, 20, 10_000))
    height = rng.choice([common_height, spread(rng, 5, 100)])
    return {
        "name": name,
        "tube_m": int(spread(rng, 1, 201)),
        "area_cm2": area,
        "volume_ml": int(area * height),
        "lid_limit_s": 3600,
    }


def random_site(rng, common_height):
    return {
        "chambers": [random_chamber(rng, name, common_height) for name in ("plot", "other")],
        "temperature_c": rng.uniform(-50, 60),
        "pressure_kpa": rng.uniform(50, 110),
    }


# What happens before the lid of the chamber "plot" shuts.


def cleared_line(rng, flux):
    return ["VALVE plot OPEN", f"ADVANCE {LONGEST_DELAY + 20}"]


def hot_neighbor(rng, flux):
    return ["PLOT other FLUX 100", "VALVE other OPEN", "LID other CLOSE",
            f"ADVANCE {int(spread(rng, 100, 3600))}"]


def earlier_closure(rng, flux):
    seconds = int(spread(rng, 100, 3600))
    return [f"PLOT plot FLUX {rng.choice([flux, 100])}", "PLOT plot LEAK 0", "VALVE plot OPEN",
            f"LID plot CLOSE {seconds}", f"ADVANCE {seconds + 30}"]


PRELUDES = [cleared_line, hot_neighbor, earlier_closure]


# What happens during the closure, before the analyzer goes back to the plot for good.


def seen_whole(rng, seconds):
    return []


def seen_late(rng, seconds):
    return ["VALVE other OPEN", f"ADVANCE {seconds - int(spread(rng, 30, seconds))}"]


def seen_with_gap(rng, seconds):
    seen = rng.randint(1, seconds // 2)
    return ["VALVE plot OPEN", f"ADVANCE {seen}", rng.choice(["VALVE other OPEN", "PUMP OFF"]),
            f"ADVANCE {rng.randint(1, seconds - seen)}", "PUMP ON"]


def seen_at_ends(rng, seconds):
    first, last = (min(rng.randint(20, 150), seconds // 3) for _ in range(2))
    return ["VALVE plot OPEN", f"ADVANCE {first}", "PUMP OFF", f"ADVANCE {seconds - first - last}",
            "PUMP ON"]


def seen_in_turns(rng, seconds):
    seen, missed = int(spread(rng, 21, 200)), int(spread(rng, 1, seconds))
    turn = ["VALVE plot OPEN", f"ADVANCE {seen}", "VALVE other OPEN", f"ADVANCE {missed}"]
    return turn * (seconds // (seen + missed))


def leak_changes(rng, seconds):
    return ["VALVE plot OPEN", f"ADVANCE {rng.randint(1, seconds - 1)}",
            f"PLOT plot LEAK {rng.choice([0, rng.uniform(0, 12), spread(rng, 1, 1000)])}"]


def measure(caller, rng, prelude, viewing, plot):
    """Makes one closure on the plot that `plot` draws. Returns its true flux and the result's line."""
    flux, leak, wind = plot(rng)
    seconds = int(spread(rng, 32, 3600))

    caller.ask_all(prelude(rng, flux))
    while "lid=airing" in caller.listing("CHAMBERS")[0]:
        caller.ask("ADVANCE 10")
    caller.ask_all([f"PLOT plot FLUX {flux}", f"PLOT plot LEAK {leak}", f"PLOT plot WIND {wind}"])
    closure = caller.ask(f"LID plot CLOSE {seconds}")
    caller.ask_all(viewing(rng, seconds) + ["VALVE plot OPEN", f"ADVANCE {seconds + LONGEST_DELAY}"])
    caller.ask_all(["LID other OPEN", f"ADVANCE {LONGEST_DELAY}"])
    return flux, caller.ask(f"RESULT {closure}")
