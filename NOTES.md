# Notes

## Rules that must always hold
1. At most one chamber feeds the analyzer, and exactly one whenever the pump runs, so the pump never
   pulls against closed valves. With the pump off, nothing feeds it.
2. No sample that was taken before the previous chamber's air had cleared enters a fit. It has cleared
   once it's under a thousandth of the analyzer's air, and moves a reading by less than the noise.
3. No lid stays shut past its limit, whatever callers do or forget to do.
4. Every closure gets exactly one result. One with too few samples gets a flag, and no made-up rate.
5. A rate with no flag is close to what the soil really gave off, whatever came before it and however
   little of it was seen. In a tight chamber that means within 10%, and holds with only `leak` too.
6. A faint rate from a tight chamber up to a meter tall is within 0.1 of the true flux.
7. A `poor`, `few` or pending closure, or another plot's, never adds to a plot's carbon, and forgotten
   results never silently change a total.
8. Totals add up: splitting a window at any second gives two whose covered seconds and carbon sum to
   the whole's, apart from rounding.
9. By default, a total covers all the time between a plot's usable rates that are at most seven hours
   apart.
10. An extended closure gives the same result as one that was set for that long from the start. So
    extending never shuts a lid that has opened, and never changes when another shut lid opens.

Rules 5 and 6 are about steady plots. Flags come from readings alone, so a plot that changes under a
shut lid is outside those two, as is a rare miss from noise.

## Other rules that a user would notice
- The instrument starts with every lid open, and the pump drawing from the first chamber.
- Outdoor air has 420 ppm. The plots start with fluxes of 2, 2.5 and so on to 5.5, and then repeat.
- A lid stays open for 30 s between closures, and until its last closure has its result.
- An `EXTEND` on a lid that isn't shut is refused with `open`, even if it's also over the limit.
- Several lids may be shut at once. Shutting one by hand doesn't switch the valve to it.
- Stopping the pump, even for a second, starts the clearing time again.
- A round that's longer than the limit of any of its lids is refused, as is a round or a total that
  names a chamber twice.
- The round that has been due longest goes first, or in a tie the one that was scheduled first. It
  waits for closures in progress, and no lid may be shut by hand while a round is due.
- While a round runs, callers can't work the valves or the pump. Anyone may always open a lid, and
  the round then moves on.
- A round starts the pump if it has to, and leaves it drawing from the last chamber.
- Canceling a round opens the lid that it had shut, and that closure still gets a result.
- Up to 100 rounds may be scheduled, with `IN` and `EVERY` of up to 366 days.
- Only the latest 500 results keep their samples.
- `TOTAL` with a FROM in the future and no TO is `bad`, as is a time of 2^63 or more. Its options are
  checked first, and then its names. A mean or carbon that rounds to zero has no minus sign.
- A site's chamber has to be at least 5 cm tall, holding 0.1 to 1,000 L over 10 to 10,000 cm². The
  weather may be from -50 to 60 °C, and from 50 to 110 kPa.
- A command is in capitals, and its line may end in a carriage return and a line feed. A line has at
  most 4,096 bytes, and a caller that's silent for two hours is disconnected.
