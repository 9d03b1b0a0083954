# Notes

## Open questions
- **Can a rate be trusted if its plot changed while the lid was shut?** The fit takes the flux and
  the leak to be steady, and sees only the readings. A change is flagged if it shows in them, but a
  faint one may not. Of the rates that aren't `poor`, about 1 in 100 is over 10% off when the leak
  changes, seldom by over 20% and at worst by about 35%. When the flux changes, about 1 in 250 is over
  10% outside both of its values. So rule 6 isn't met for those. The server could flag every closure
  that a `PLOT` command touched, but a real instrument couldn't, so it doesn't.
- **Should a chamber be aired for longer after a very high rise?** After 30 s it still holds a 400th
  of its last closure's excess. A much fainter closure that follows at once is then `poor`, by a
  check that takes outdoor air to be 420 ppm. Longer airing would save those rates, and slow rounds.
- **Does "exactly one chamber" hold with the pump off?** SPEC.md also speaks of closed valves, so
  it's read as: never more than one valve is open, and exactly one while the pump runs. With the
  pump off, nothing feeds the analyzer, and a caller may close the last valve.
- **When has air "cleared"?** Mixing never removes the last trace. It's read as: less than a
  thousandth of the air in the analyzer is left over from before the valve switched, and that
  moves a reading by less than the analyzer's noise.
- **What's the rate of a closure that the analyzer hardly saw?** SPEC.md wants a rate for every
  closure. One with too few samples to fit gets a result with a flag, and no made-up rate.
- **Must results outlive the server?** SPEC.md doesn't say so, and they're kept in memory only.

## Rules that must always hold
1. The analyzer never gets air from two chambers at once, and gets it from exactly one whenever the
   pump runs.
2. The pump never pulls against closed valves.
3. No sample that was taken before the previous chamber's air had cleared enters a fit.
4. No lid stays shut past its limit, whatever callers do or forget to do.
5. Every closure gets exactly one result.
6. A rate with no flag can be trusted: it's close to what the soil really gave off.

## Other rules that a user would notice
- The instrument starts with every lid open, and the pump drawing from the first chamber.
- Outdoor air has 420 ppm. The plots start with fluxes of 2, 2.5 and so on to 5.5, and then repeat.
- A lid stays open for 30 s between closures, and until its last closure has its result.
- Several lids may be shut at once. Shutting one by hand doesn't switch the valve to it.
- Stopping the pump, even for a second, starts the clearing time again.
- A round that's longer than the limit of any of its lids is refused, as is one that names a chamber
  twice.
- One round runs at a time, and the one that has been due longest goes first. It waits for closures
  in progress, and no lid may be shut by hand while a round is due.
- While a round runs, callers can't work the valves or the pump. Anyone may always open a lid, and
  the round then moves on.
- A round starts the pump if it has to, and leaves it drawing from the last chamber.
- A repeating round that overruns is due again as it ends, and doesn't make up the starts it missed.
- Canceling a round opens the lid that it had shut, and that closure still gets a result.
- Up to 100 rounds may be scheduled, with `IN` and `EVERY` of up to 366 days.
- The latest 100,000 results are kept, and the samples of the latest 500.
- A site's chamber has to be at least 5 cm tall, holding 0.1 to 1,000 L over 10 to 10,000 cm². The
  weather may be from -50 to 60 °C, and from 50 to 110 kPa.
- A line has at most 4,096 bytes, and a caller that's silent for two hours is disconnected.
