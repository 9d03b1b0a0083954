# Notes

## Open questions
None.

## Rules that must always hold
1. The analyzer never gets air from two chambers at once, and gets it from exactly one whenever the
   pump runs. With the pump off, nothing feeds it, and a caller may close the last valve.
2. The pump never pulls against closed valves.
3. No sample that was taken before the previous chamber's air had cleared enters a fit. It has cleared
   once it's under a thousandth of the analyzer's air, and moves a reading by less than the noise.
4. No lid stays shut past its limit, whatever callers do or forget to do.
5. Every closure gets exactly one result. One with too few samples gets a flag, and no made-up rate.
6. A rate with no flag can be trusted: it's close to what the soil really gave off. From a steady plot
   in a tight chamber, one with no flag or only `leak` is within 10% of the true flux, whatever came
   before it and however little of it was seen.
7. A faint rate from a steady plot, in a tight chamber up to a meter tall, is within 0.1 of the true
   flux.
8. A `poor`, `few` or pending closure, or another plot's, never adds to a plot's carbon, and forgotten
   results never silently change a total.
9. Totals add up: splitting a window at any second gives two whose covered seconds and carbon sum to
   the whole's, apart from rounding.
10. Extending never shuts a lid that has opened, and never changes when another shut lid opens.
11. An extended closure gives the same result as one that was set for that long from the start.
12. By default, a total covers all the time between a plot's usable rates that are at most seven hours
    apart.

Flags come from readings alone. So a plot that changes under a shut lid is outside rules 6 and 7, as
is a rare miss from noise.

## Other rules that a user would notice
- The instrument starts with every lid open, and the pump drawing from the first chamber.
- Outdoor air has 420 ppm. The plots start with fluxes of 2, 2.5 and so on to 5.5, and then repeat.
- A leak that the samples can't settle makes a closure `poor` alone, so a small enough rise can still
  be `faint`, and count in a total.
- A lid stays open for 30 s between closures, and until its last closure has its result.
- An `EXTEND` past the lid's limit is refused with `limit`, and isn't cut short. On a lid that isn't
  shut it's `open`, even if its seconds are also over the limit.
- Several lids may be shut at once. Shutting one by hand doesn't switch the valve to it.
- Stopping the pump, even for a second, starts the clearing time again.
- A round that's longer than the limit of any of its lids is refused, as is one that names a chamber
  twice.
- One round runs at a time, and the one that has been due longest goes first. It waits for closures
  in progress, and no lid may be shut by hand while a round is due.
- While a round runs, callers can't work the valves or the pump. Anyone may always open a lid, and
  the round then moves on.
- A round starts the pump if it has to, and leaves it drawing from the last chamber.
- A repeating round that overruns is due again as it ends, and doesn't make up the starts it missed.
- Canceling a round opens the lid that it had shut, and that closure still gets a result.
- Up to 100 rounds may be scheduled, with `IN` and `EVERY` of up to 366 days.
- The latest 100,000 results are kept, and the samples of the latest 500.
- `TOTAL` with a FROM in the future and no TO is `bad`, as is a time of 2^63 or more. Its options are
  checked first, and then its names. A mean or carbon that rounds to zero has no minus sign.
- A site's chamber has to be at least 5 cm tall, holding 0.1 to 1,000 L over 10 to 10,000 cm². The
  weather may be from -50 to 60 °C, and from 50 to 110 kPa.
- A line has at most 4,096 bytes, and a caller that's silent for two hours is disconnected.
