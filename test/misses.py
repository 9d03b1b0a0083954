"""Counts the results that are wrong, for the scripts in this folder."""


def count_misses(results, flux, tolerance):
    """Counts the usable rates that are further than `tolerance` from the truth."""
    return sum(result["flags"] in ("-", "leak", "faint")
               and abs(float(result["flux"]) - flux) > tolerance for result in results)


def count_leaks(results):
    return sum("leak" in result["flags"] for result in results)


def count_past_error(results, flux):
    """Counts the rates that are more than three times their own error from the truth."""
    return sum(result["error"] != "-" and abs(float(result["flux"]) - flux) > 3 * float(result["error"])
               for result in results)


def check_misses(misses, off_by, allowed=0):
    """Each miss is how far off a rate was, with a description of its closure."""
    wrong = [description for miss, description in misses if miss > off_by]
    assert len(wrong) <= allowed, f"{len(wrong)} of {len(misses)} were off:\n" + "\n".join(wrong[:10])
