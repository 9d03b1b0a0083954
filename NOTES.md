# Notes

## Open questions
- **Does "exactly one chamber" hold with the pump off?** SPEC.md also speaks of closed valves, so
  it's read as: never more than one valve is open, and exactly one while the pump runs. With the
  pump off, nothing feeds the analyzer, and a caller may close the last valve.
- **When has air "cleared"?** Mixing never removes the last trace. It's read as: less than a
  thousandth of the air in the analyzer is left over from before the valve switched.
- **What's the rate of a closure that the analyzer hardly saw?** SPEC.md wants a rate for every
  closure. One with too few samples to fit gets a result with a flag, and no made-up rate.
- **Must results outlive the server?** SPEC.md doesn't say so, and they're kept in memory only.

## Rules that must always hold
1. The analyzer never gets air from two chambers at once, and gets it from exactly one whenever the
   pump runs.
2. The pump never pulls against closed valves.
3. No sample that was taken before the previous chamber's air had cleared enters a fit.
4. No lid stays shut past its limit, whatever callers do or forget to do.
5. Every closure gets exactly one result.
6. A rate with no flag can be trusted: it's close to what the soil really gave off.
